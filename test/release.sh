#!/bin/sh
# Releases a program that imports the package and makes every call.
set -e
. test/helpers/user_project.sh
cp "$package/test/helpers/every_call.txt" src/main.stet
expect_release_to_print "released"
