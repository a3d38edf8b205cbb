# Moves the script that reads this into a new project, which has added the package as a user would.

package=$PWD
scratch=$(mktemp -d)
trap 'rm -rf "$scratch"' EXIT
stet new "$scratch/user" tool empty > /dev/null
cd "$scratch/user"
stet add "$package" local/facts

# Releases src/main.stet and runs it. What the release said is left in release.log.
expect_release_to_print() {
  stet release -v > release.log 2>&1 || { cat release.log; exit 1; }
  printed=$(out/main)
  echo "$printed"
  test "$printed" = "$1"
}

# Releases the program in test/helpers/user/ that has this name.
expect_every_call_to_release() {
  cp "$package/test/helpers/user/every_call.txt" src/every_call.stet
  cp "$package/test/helpers/user/$1.txt" src/main.stet
  expect_release_to_print "released"
}
