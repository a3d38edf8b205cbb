import facts { Branch, Step, Store, Tree, via }

fn house() -> Store<Text, Text> {
  var world = Store<Text, Text>.new()
  _ = world.declare_symmetric("adjoins")
  _ = world.assert("hall", "adjoins", "den")
  _ = world.assert("hall", "contains", "key")
  _ = world.assert("hall", "contains", "axe")
  _ = world.assert("key", "opens", "door")
  _ = world.assert("key", "opens", "chest")
  _ = world.assert("axe", "opens", "door")
  world
}

test "a tree has everything that the steps lead to, in their order" {
  found = house().follow("hall", [via("contains", [via("opens")]), via("adjoins")])
  expect "{found}" == """
    hall
      contains axe
        opens door
      contains key
        opens chest
        opens door
      adjoins den
    """
}

test "a step that leads nowhere leaves an empty branch" {
  found = house().follow("attic", [via("contains", [via("opens")])])
  expect found.node == "attic"
  expect found.branches is [Branch { relation: "contains", found: [] }]
  expect house().follow("hall", []).branches.is_empty()
}

test "a cycle is followed only as far as the steps go" {
  found = house().follow("hall", [via("adjoins", [via("adjoins", [via("adjoins")])])])
  expect "{found}" == "hall\n  adjoins den\n    adjoins hall\n      adjoins den"
}

test "a line break in a node is printed as it is" {
  var world = Store<Text, Text>.new()
  _ = world.assert("sign", "says", "keep\nout")
  expect "{world.follow("sign", [via("says")])}" == "sign\n  says keep\nout"
}

type Small = Int where 0 <= it <= 2

// Tries every node in place of a lookup.
fn plain_tree(triples: [(Int, Int, Int)], node: Int, steps: [Step<Int>]) -> Tree<Int, Int> {
  branches = steps.map(step => Branch {
    relation: step.relation,
    found: [0, 1, 2]
      .filter(next => triples.has((node, step.relation, next)))
      .map(next => plain_tree(triples, next, step.then)),
  })

  Tree { node, branches }
}

test "a tree agrees with a search of a plain list" (
  drawn: List<(Small, Small, Small)>,
  r: [Small; 5],
) {
  triples = drawn.map(((a, b, c)) => (Int(a), Int(b), Int(c)))
  var store = Store<Int, Int>.new()
  for (subject, relation, object) in triples { _ = store.assert(subject, relation, object) }

  steps: List<Step<Int>> = [via(r[0], [via(r[1], [via(r[2])]), via(r[3])]), via(r[4])]
  expect store.follow(0, steps) == plain_tree(triples, 0, steps)
}
