#!/bin/sh
# Releases a program that makes every call and has a claim of its own. Its release then proves the
# package's rules again, so it only uses the proved types. Start it in the project's folder.
set -e
. test/helpers/user_project.sh
sed "/isn't proved for these/,/^$/d" "$package/test/helpers/every_call.txt" > src/main.stet
cat >> src/main.stet <<'END'

pub fn double(n: u8) -> Int {
  claim result == n + n

  2 * Int(n)
}
END
expect_release_to_print "released"
