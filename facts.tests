type World = Store<Text, Text>

// Writes facts as sentences, so that a test can be read aloud.
fn said(facts: [Fact<Text, Text, Text>]) -> List<Text> {
  facts.map(fact => "{fact.subject} {fact.relation} {fact.object}")
}

test "a fact is stored once, and can be found by any of its parts" {
  var world = World.new()
  expect said(world.assert("key", "opens", "door")) == ["key opens door"]
  expect world.assert("key", "opens", "door").is_empty()
  _ = world.assert("key", "opens", "chest")
  _ = world.assert("axe", "opens", "door")

  expect said(world.find("key")) == ["key opens chest", "key opens door"]
  expect said(world.find(object: "door")) == ["axe opens door", "key opens door"]
  expect world.count(relation: "opens") == 3 and world.size() == 3

  expect said(world.retract("key", "opens", "door")) == ["key opens door"]
  expect world.retract("key", "opens", "door").is_empty()
  expect not world.has("key", "opens", "door") and world.has("axe", "opens", "door")
}

test "a fact and its inverse appear and disappear together, from either side" {
  var world = World.new()
  _ = world.declare_inverse("opens", "yields to")
  expect said(world.assert("key", "opens", "door")) == ["key opens door", "door yields to key"]
  expect world.assert("door", "yields to", "key").is_empty()
  expect said(world.retract("door", "yields to", "key")) == ["door yields to key", "key opens door"]
  expect world.size() == 0
}

test "a symmetric fact about one node is its own inverse" {
  var world = World.new()
  _ = world.declare_symmetric("adjoins")
  expect said(world.assert("hall", "adjoins", "den")) == ["hall adjoins den", "den adjoins hall"]
  expect said(world.assert("maze", "adjoins", "maze")) == ["maze adjoins maze"]
  expect said(world.retract("maze", "adjoins", "maze")) == ["maze adjoins maze"]
}

test "a late declaration adds the inverses that are missing" {
  var world = World.new()
  _ = world.assert("Ann", "holds", "key")
  _ = world.assert("key", "held by", "Ann")
  _ = world.assert("Ann", "holds", "map")
  _ = world.assert("axe", "held by", "Bob")

  expect said(world.declare_inverse("holds", "held by")) == ["Bob holds axe", "map held by Ann"]
  expect world.declare_inverse("held by", "holds").is_empty()
}

test "a relation has only one inverse" {
  var world = World.new()
  _ = world.declare_inverse("holds", "held by")
  _ = world.assert("Ann", "owns", "key")

  expect world.declare_inverse("holds", "owns") fails :has_inverse("holds", "held by")
  expect world.declare_inverse("owns", "held by") fails :has_inverse("held by", "holds")
  expect world.declare_symmetric("holds") fails :has_inverse("holds", "held by")
  expect world.inverse_of("owns") is none and world.size() == 1
}
