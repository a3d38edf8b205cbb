type World = Store<Text, Text>

// Writes facts as sentences, so that a test can be read aloud.
fn said(facts: [Fact<Text, Text, Text>]) -> List<Text> { facts.map(fact => "{fact}") }

test "a fact is stored once, and can be found by any of its parts" {
  var world = World.new()
  expect said(world.assert("key", "opens", "door").added) == ["key opens door"]
  expect world.assert("key", "opens", "door").added.is_empty()
  _ = world.assert("key", "opens", "chest")
  _ = world.assert("axe", "opens", "door")

  expect said(world.find("key")) == ["key opens chest", "key opens door"]
  expect said(world.find(object: "door")) == ["axe opens door", "key opens door"]
  expect world.count(relation: "opens") == 3 and world.size() == 3

  expect said(world.retract("key", "opens", "door")) == ["key opens door"]
  expect world.retract("key", "opens", "door").is_empty()
  expect not world.has("key", "opens", "door") and world.has("axe", "opens", "door")
}

test "a fact and its inverse appear and disappear together, from either side" {
  var world = World.new()
  _ = world.declare_inverse("opens", "yields to")
  expect said(world.assert("key", "opens", "door").added)
    == ["key opens door", "door yields to key"]
  expect world.assert("door", "yields to", "key").added.is_empty()
  expect said(world.retract("door", "yields to", "key")) == ["door yields to key", "key opens door"]
  expect world.size() == 0
}

test "a symmetric fact about one node is its own inverse" {
  var world = World.new()
  _ = world.declare_symmetric("adjoins")
  expect said(world.assert("hall", "adjoins", "den").added)
    == ["hall adjoins den", "den adjoins hall"]
  expect said(world.assert("maze", "adjoins", "maze").added) == ["maze adjoins maze"]
  expect said(world.retract("maze", "adjoins", "maze")) == ["maze adjoins maze"]
}

test "a late declaration adds the inverses that are missing" {
  var world = World.new()
  _ = world.assert("Ann", "holds", "key")
  _ = world.assert("key", "held by", "Ann")
  _ = world.assert("Ann", "holds", "map")
  _ = world.assert("axe", "held by", "Bob")

  expect said(world.declare_inverse("holds", "held by")) == ["Bob holds axe", "map held by Ann"]
  expect world.declare_inverse("held by", "holds").is_empty()
}

test "a relation has only one inverse" {
  var world = World.new()
  _ = world.declare_inverse("holds", "held by")
  _ = world.assert("Ann", "owns", "key")

  expect world.declare_inverse("holds", "owns") fails :has_inverse("holds", "held by")
  expect world.declare_inverse("owns", "held by") fails :has_inverse("held by", "holds")
  expect world.declare_symmetric("holds") fails :has_inverse("holds", "held by")
  expect world.inverse_of("owns") is none and world.size() == 1
}

test "a declaration keeps the earlier ones" {
  var world = World.new()
  _ = world.declare_inverse("holds", "held by")
  world.declare_single_valued("held by")
  _ = world.declare_symmetric("adjoins")
  _ = world.declare_inverse("opens", "yields to")
  world.declare_single_valued("is in")

  expect world.inverse_of("holds") == "held by" and world.inverse_of("held by") == "holds"
  expect world.inverse_of("adjoins") == "adjoins" and world.is_single_valued("held by")
}

test "a new value for a single-valued relation replaces the old one" {
  var world = World.new()
  world.declare_single_valued("is in")
  _ = world.assert("key", "is in", "hall")
  _ = world.assert("map", "is in", "hall")

  change = world.assert("key", "is in", "den")
  expect said(change.added) == ["key is in den"] and said(change.removed) == ["key is in hall"]
  expect world.assert("key", "is in", "den") == Change { added: [], removed: [] }
  expect said(world.find()) == ["key is in den", "map is in hall"]
}

test "a value is replaced even when it's asserted through the inverse" {
  var world = World.new()
  _ = world.declare_inverse("holds", "held by")
  world.declare_single_valued("held by")
  _ = world.assert("Ann", "holds", "key")
  _ = world.assert("Bob", "holds", "map")

  expect said(world.assert("Bob", "holds", "key").removed) == ["key held by Ann", "Ann holds key"]
  expect said(world.find(relation: "holds")) == ["Bob holds key", "Bob holds map"]
}

test "a new pairing ends both old ones, and reports all four facts" {
  var world = World.new()
  _ = world.declare_symmetric("with")
  world.declare_single_valued("with")
  _ = world.assert("Ann", "with", "Bob")
  _ = world.assert("Cy", "with", "Di")

  expect said(world.assert("Ann", "with", "Cy").removed)
    == ["Ann with Bob", "Bob with Ann", "Cy with Di", "Di with Cy"]
  expect said(world.assert("Ann", "with", "Ann").removed) == ["Ann with Cy", "Cy with Ann"]
  expect said(world.find()) == ["Ann with Ann"]
}

test "a relation that has two values can't be made single-valued" {
  var world = World.new()
  _ = world.assert("key", "is in", "hall")
  _ = world.assert("key", "is in", "den")

  expect world.declare_single_valued("is in") fails :two_values(
    Fact { object: "den", .. },
    Fact { object: "hall", .. },
  )
  expect not world.is_single_valued("is in") and world.size() == 2
}

test "an inverse is refused if it would give a single-valued relation a second value" {
  var world = World.new()
  world.declare_single_valued("held by")
  _ = world.assert("Ann", "holds", "key")
  _ = if each(true, false) {
    world.assert("Bob", "holds", "key")
  } else {
    world.assert("key", "held by", "Bob")
  }

  expect world.declare_inverse("holds", "held by") fails :two_values(_, _)
  expect world.inverse_of("holds") is none and world.size() == 2
}

test "a conflict says what's in the way" {
  hall = Fact<Text, Text, Text> { subject: "key", relation: "is in", object: "hall" }
  two_values: Conflict<Text, Text> = :two_values(hall, Fact { ..hall, object: "den" })
  has_inverse: Conflict<Text, Text> = :has_inverse("holds", "held by")

  expect "{two_values}" == `"key" would have two values for "is in": "hall" and "den"`
  expect "{has_inverse}" == `the inverse of "holds" is already "held by"`
}

data Square { row: Int, column: Int }
Square is Ordered

test "nodes and relations can be of any ordered type" {
  var board = Store<Square, (Int, Int)>.new()
  _ = board.declare_inverse((0, 1), (0, -1))
  _ = board.assert(Square { row: 2, column: 3 }, (0, 1), Square { row: 2, column: 4 })

  expect board.find(relation: (0, -1)).map(fact => fact.object) == [Square { row: 2, column: 3 }]
}

test "a graph whose one relation has no name keeps its rules" (pairs: List<(Bool, u8, u8)>) {
  var graph = Store<u8, ()>.new(), partners = Map<u8, u8>()
  _ = graph.declare_symmetric(())
  graph.declare_single_valued(())
  for (is_asserted, x, y) in pairs {
    (a, b) = (x % 4, y % 4)
    if is_asserted { _ = graph.assert(a, (), b) } else { _ = graph.retract(a, (), b) }
    if is_asserted or partners.get(a) == b {
      partners.retain((node, partner) => not [node, partner].any(n => n == a or n == b))
    }

    if is_asserted {
      partners[a] = b
      partners[b] = a
    }

    expect graph.find().map(fact => (fact.subject, fact.object))
      == partners.map((node, partner) => (node, partner)).sorted()
    expect graph.follow(a, [via(())]).branches[0].found.first()?.node == partners.get(a)
  }
}

type Verb = holds | held_by
type Kilograms = Decimal(3)

test "a variant's position and a Decimal can stand in for a variant and a float" {
  var world = Store<Text, Int>.new()
  _ = world.declare_inverse(Int(Verb.holds), Int(Verb.held_by))
  _ = world.assert("Ann", Int(Verb.holds), "key")
  expect world.find("key").map(fact => Verb.all[fact.relation]) == [Verb.held_by]

  var weights = Triples<Text, Text, Kilograms>.new()
  _ = weights.add("axe", "weighs", 1.5)
  _ = weights.add("key", "weighs", 0.025)
  expect weights.find(relation: "weighs").map(fact => fact.subject) == ["key", "axe"]
}
