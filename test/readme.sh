#!/bin/sh
# Releases each example in README.md, as the only code of a new project, and checks that it prints
# just what its comments say.
set -e
. test/helpers/user_project.sh

# Prints the example that has this number, counting from 1.
example() {
  awk -v wanted="$1" '
    /^```/ { is_inside = $0 == "```stet" && ++seen == wanted; next }
    is_inside
  ' "$package/README.md"
}

# What a line prints is in a comment at its end, or in the comments right below it.
promised_output() {
  awk '
    /Console\.print/ { is_below = 1; if (sub(/.*  \/\/ /, "")) print; next }
    is_below && sub(/^ *\/\/ /, "") { print; next }
    { is_below = 0 }
  ' src/main.stet
}

examples=$(grep -c '^```stet$' "$package/README.md")
for number in $(seq "$examples"); do
  example "$number" > src/main.stet
  expected=$(promised_output)
  test -n "$expected"
  expect_release_to_print "$expected"
done
