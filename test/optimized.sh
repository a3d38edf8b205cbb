#!/bin/sh
# Builds and runs each program in optimized/, or just the one that's named, with any arguments
# that follow. Their limits are for an optimized build, which a .stet script in test/ doesn't get.
set -e

run() {
  name=$1
  shift
  mkdir -p tmp
  stet build "optimized/$name.stet" -o "tmp/$name"
  "tmp/$name" "$@"
}

if [ $# -gt 0 ]; then
  run "$@"
else
  for file in optimized/*.stet; do run "$(basename "$file" .stet)"; done
fi
