#!/bin/sh
# Releases programs that assert one fact, each with its own choice of types.
set -e
. test/helpers/user_project.sh

# Takes the types of the nodes and the relations, a value of each, and any declarations.
release_with() {
  cat > src/main.stet <<END
import local/facts { Store }
$4
fn main() {
  var world = Store<$1>.new()
  _ = world.assert($2, $3, $2)
  Console.print("{world.size()}")
}
END
  expect_release_to_print 1
}

release_with '(Text, Text), (Text, Text)' '("item", "key")' '("verb", "opens")'
release_with 'List<Int>, List<Int>' '[1, 2]' '[3]'
release_with 'Char, Char' "'a'" "'r'"
release_with 'Tag, Tag' 'Tag { id: 1, name: "key" }' 'Tag { id: 2, name: "opens" }' '
data Tag { id: Int, name: Text }
Tag is Ordered
'
release_with 'i128, Int' 1 2
