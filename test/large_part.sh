#!/bin/sh
# Runs large_part.stet in an optimized build. A .stet script isn't optimized, and so makes copies
# that a user's program doesn't.
set -e
mkdir -p tmp
stet build bench/large_part.stet -o tmp/large_part
tmp/large_part
