#!/bin/sh
# Releases the example under "Questions" in README.md, as the only code of a new project, and checks
# that it prints what its comments say.
set -e
. test/helpers/user_project.sh
sed -n '/^## Questions/,/^```$/p' "$package/README.md" | sed '1,2d; $d' > src/main.stet
expected=$(sed -n 's|.*Console.print.*  // ||p' src/main.stet)
test -n "$expected"
expect_release_to_print "$expected"
