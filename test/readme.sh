#!/bin/sh
# Runs the example under "Questions" in README.md, and checks that it prints what its comments say.
set -e
mkdir -p tmp
sed -n '/^## Questions/,/^```$/p' README.md | sed '1,2d; $d; s|import local/facts|import facts|' > tmp/readme.stet
expected=$(sed -n 's|.*Console.print.*  // ||p' tmp/readme.stet)
printed=$(stet run tmp/readme.stet)
rm tmp/readme.stet
echo "$printed"
test -n "$expected" && test "$printed" = "$expected"
