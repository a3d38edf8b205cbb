#!/bin/sh
# Releases a program that makes every call and has a claim of its own. Start it in the project's
# folder.
set -e
. test/helpers/user_project.sh
expect_every_call_to_release own_claim
