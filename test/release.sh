#!/bin/sh
# Releases a program that imports the package and makes every call.
set -e
. test/helpers/user_project.sh
expect_every_call_to_release no_claim

# A claim is proved for one choice of types at a time, and the search may not succeed for a user's.
# So a release mustn't need any of the package's claims. It would if a pub function in any module
# had a `proved require`, or if a guard could only be proved from a claim.
grep '^claims: [0-9]*, not proved here, because they all belong to packages' release.log || {
  cat release.log
  echo "the release needed some of the package's claims"
  exit 1
}
