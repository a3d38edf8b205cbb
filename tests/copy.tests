// Copies nodes in a small game world, as a user would.

import facts { CopyRefusal, Fact, Store, plain }

type World = Store<Text, Text>

fn dungeon() -> World {
  var world = World.new()
  world.declare_single_valued("is in")
  _ = world.declare_inverse("is in", "contains")
  _ = world.declare_symmetric("adjoins")

  _ = world.assert("goblin", "is in", "cave")
  _ = world.assert("goblin", "eats", "rat")
  _ = world.assert("Ann", "fears", "goblin")
  _ = world.assert("cave", "adjoins", "hall")
  _ = world.assert("hall", "adjoins", "yard")
  world
}

fn said(found: [Fact<Text, Text, Text>]) -> List<Text> { found.map(fact => "{fact}") }

// Expects a copy to be refused and to change nothing, and returns the refusal.
fn refusal(edit world: World, original: Text, new_name: Text) -> CopyRefusal<Text, Text> {
  before = world.find()
  _ = world.copy_node(original, new_name) catch refused {
    expect world.find() == before
    return refused
  }

  panic("the copy wasn't refused")
}

test "a copy has the original's facts at both ends, and the original keeps them" {
  var world = dungeon()
  before = world.find()
  added = world.copy_node("goblin", "orc")

  expect said(added) == ["Ann fears orc", "cave contains orc", "orc eats rat", "orc is in cave"]
  expect world.size() == 12 and world.find() == (before + added).sorted()
}

test "nothing ties a copy to its original" {
  var world = dungeon()
  _ = world.copy_node("goblin", "orc")

  _ = world.assert("orc", "is in", "yard")
  expect world.has("goblin", "is in", "cave")
  expect said(world.find("cave", "contains")) == ["cave contains goblin"]

  _ = world.retract("goblin", "eats", "rat")
  expect world.has("orc", "eats", "rat")

  feared = world.ask(["whom"], [plain(:value("Ann"), :value("fears"), :unknown("whom"))])
  expect "{feared}" == "[[goblin], [orc]]"
}

test "a symmetric fact is copied both ways, and doesn't join the copy to the original" {
  var world = dungeon()
  expect said(world.copy_node("hall", "porch"))
    == ["cave adjoins porch", "porch adjoins cave", "porch adjoins yard", "yard adjoins porch"]
  expect not world.has("hall", "adjoins", "porch")
}

test "a node that's only an object can be copied, and so can its copy" {
  var world = dungeon()
  expect said(world.copy_node("rat", "bat")) == ["goblin eats bat"]
  expect said(world.copy_node("bat", "newt")) == ["goblin eats newt"]
}

test "the original has to be in a fact, and the copy in none" {
  var world = dungeon()
  expect refusal(edit world, "goblin", "rat") == :already_in_a_fact("rat")
  expect refusal(edit world, "goblin", "Ann") == :already_in_a_fact("Ann")
  expect refusal(edit world, "goblin", "goblin") == :already_in_a_fact("goblin")
  expect refusal(edit world, "troll", each("orc", "rat", "troll")) == :in_no_fact("troll")
  expect world.size() == 8
}

test "the original is replaced at both ends, and never as a relation" {
  var world = World.new()
  _ = world.declare_symmetric("adjoins")
  _ = world.assert("echo", "adjoins", "echo")
  _ = world.assert("echo", "echo", "echo")

  expect said(world.copy_node("echo", "ghost")) == ["ghost adjoins ghost", "ghost echo ghost"]
  expect world.size() == 4
}

test "a name that's only a relation, or whose facts are gone, is in no fact" {
  var world = dungeon()
  _ = world.retract("goblin", "eats", "rat")

  name = each("fears", "rat")
  expect refusal(edit world, name, "orc") == :in_no_fact(name)
  expect said(world.copy_node("Ann", name)) == ["{name} fears goblin"]
}

test "a copy is refused if it would give another node a second value" {
  var world = dungeon()
  in_cave = Fact<Text, Text, Text> { subject: "goblin", relation: "is in", object: "cave" }
  expect refusal(edit world, "cave", "grotto")
    == :two_values(in_cave, Fact { ..in_cave, object: "grotto" })
  expect refusal(edit world, "cave", "hall") == :already_in_a_fact("hall")

  _ = world.retract("goblin", "is in", "cave")
  expect said(world.copy_node("cave", "grotto")) == ["grotto adjoins hall", "hall adjoins grotto"]
}

test "a node can't be copied while it's a single value through an inverse" {
  var world = World.new()
  _ = world.declare_inverse("holds", "is held by")
  world.declare_single_valued("is held by")
  _ = world.assert("goblin", "holds", "club")
  _ = world.assert("goblin", "eats", "rat")

  expect "{refusal(edit world, "goblin", "orc")}"
    == `"club" would have two values for "is held by": "goblin" and "orc"`
  expect world.size() == 3

  _ = world.retract("goblin", "holds", "club")
  expect said(world.copy_node("goblin", "orc")) == ["orc eats rat"]
}

test "a second value that a copy gave stands in the way of a later declaration" {
  var world = World.new()
  _ = world.assert("goblin", "is in", "cave")
  expect said(world.copy_node("cave", "grotto")) == ["goblin is in grotto"]

  var message = "accepted"
  world.declare_single_valued("is in") catch conflict { message = "{conflict}" }
  expect message == `"goblin" would have two values for "is in": "cave" and "grotto"`
  expect world.size() == 2 and not world.is_single_valued("is in")
}

test "neither half of a one-to-one pair can be copied" {
  var world = World.new()
  _ = world.declare_symmetric("with")
  world.declare_single_valued("with")
  _ = world.assert("Ann", "with", "Bob")

  expect refusal(edit world, each("Ann", "Bob"), "Cy") is :two_values(_, _)
}

test "of several second values, the least subject's is named, with its least relation" {
  var world = dungeon()
  for relation in ["sleeps in", "hides in"] {
    world.declare_single_valued(relation)
    _ = world.assert("bat", relation, "cave")
  }

  expect refusal(edit world, "cave", "grotto")
    is :two_values(Fact { subject: "bat", relation: "hides in", .. }, _)
}

test "a node that's its own single value can be copied" {
  var world = dungeon()
  _ = world.assert("maze", "is in", "maze")
  expect said(world.copy_node("maze", "web")) == ["web contains web", "web is in web"]
}

test "a refusal names the node and says why" {
  var world = dungeon()
  expect "{refusal(edit world, "troll", "orc")}" == `"troll" is in no fact`
  expect "{refusal(edit world, "goblin", "rat")}" == `"rat" is already in a fact`
  expect "{refusal(edit world, "cave", "grotto")}"
    == `"goblin" would have two values for "is in": "cave" and "grotto"`
}
