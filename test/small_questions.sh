#!/bin/sh
# Runs small_questions.stet in an optimized build, which is what its limits are for.
set -e
mkdir -p tmp
stet build bench/small_questions.stet -o tmp/small_questions
tmp/small_questions
