// Puts questions to a small game world, as a user would.

import facts { Clause, Part, Refusal, Store, chain, denied, plain }

type World = Store<Text, Text>

fn house() -> World {
  var world = World.new()
  world.declare_single_valued("is in")
  _ = world.declare_inverse("is in", "contains")
  _ = world.declare_symmetric("adjoins")

  _ = world.assert("key", "is in", "box")
  _ = world.assert("box", "is in", "chest")
  for thing in ["chest", "pick", "lamp"] { _ = world.assert(thing, "is in", "den") }
  _ = world.assert("card", "is in", "hall")
  for thing in ["key", "pick", "card"] { _ = world.assert(thing, "opens", "door") }
  _ = world.assert("pick", "opens", "chest")
  _ = world.assert("den", "adjoins", "hall")
  _ = world.assert("hall", "adjoins", "yard")
  for room in ["den", "hall", "yard", "vault"] { _ = world.assert(room, "is a", "room") }
  world
}

// Reads a clause such as "not ?t is in+ _". The relation is all that's between the two ends, and a
// + after it marks a chain.
fn parse(line: Str) -> Clause<Text, Text> {
  if line.strip_prefix("not ") is some(rest) { return denied(parse(rest)) }
  words = line.words().list()
  relation = words[1..words.size - 1].join(" ")
  subject = part(words[0])
  object = part(words[words.size - 1])
  if relation.strip_suffix("+") is some(name) { return chain(subject, name, object) }
  plain(subject, part(relation), object)
}

fn part(word: Str) -> Part<Text> {
  if word.strip_prefix("?") is some(name) { return :unknown(name) }
  if word == "_" { :blank } else { :value(word) }
}

// Asks with the clauses as they're given and reversed, and writes out the answers.
fn asked(world: World, wanted: [Text], lines: [Str]) -> Text {
  clauses = lines.map(parse)
  answers = world.ask(wanted, clauses)
  expect world.ask(wanted, clauses.reversed()) == answers
  "{answers}"
}

test "clauses are joined on their unknowns" {
  expect asked(house(), ["t"], ["?t is in den", "?t opens door"]) == "[[pick]]"
  expect asked(house(), ["t"], ["den contains ?t", "?t opens ?u", "?u is in den"]) == "[[pick]]"
}

test "answers come once, in the order of the unknowns that are wanted" {
  expect asked(house(), ["t"], ["?t opens ?u"]) == "[[card], [key], [pick]]"
  expect asked(house(), ["u", "t"], ["?t opens ?u"])
    == "[[chest, pick], [door, card], [door, key], [door, pick]]"
}

test "an unknown can stand for a relation" {
  expect asked(house(), ["how"], ["pick ?how _"]) == "[[is in], [opens]]"
}

test "an unknown has one value within a clause, and two unknowns may share one" {
  var world = house()
  _ = world.assert("yard", "adjoins", "yard")
  expect asked(world, ["x"], ["?x adjoins ?x"]) == "[[yard]]"
  expect asked(world, ["x", "y"], ["?x opens chest", "?y opens chest"]) == "[[pick, pick]]"
}

test "an unknown can be named by an underscore, by nothing, or like a value" {
  var world = World.new()
  _ = world.assert("key", "opens", "door")
  _ = world.assert("pick", "opens", "chest")

  expect asked(world, ["", "_"], ["?_ opens ?"]) == "[[chest, pick], [door, key]]"
  expect asked(world, ["key"], ["key opens ?key"]) == "[[door]]"
}

test "a denied clause holds if nothing fills its blanks" {
  expect asked(house(), ["t"], ["?t is in den", "not ?t opens _"]) == "[[chest], [lamp]]"
  expect asked(house(), ["t"], ["?t is in den", "not not ?t opens _"]) == "[[pick]]"
}

test "with nothing wanted, one empty answer is yes and none is no" {
  expect asked(house(), [], ["?t opens door"]) == "[[]]"
  expect asked(house(), [], ["?t opens den"]) == "[]"
  expect asked(house(), [], ["not _ opens den"]) == "[[]]"
  expect asked(World.new(), [], []) == "[[]]"
}

test "a chain goes through any number of boxes" {
  expect asked(house(), ["t"], ["?t is in+ den", "?t opens door"]) == "[[key], [pick]]"
  expect asked(house(), [], ["key is in+ den"]) == "[[]]"
  expect asked(house(), [], ["key is in+ hall"]) == "[]"
}

test "a chain follows the facts as they are now, and their inverses" {
  var world = house()
  expect asked(world, ["r"], ["key is in+ ?r", "?r is a room"]) == "[[den]]"
  _ = world.assert("box", "is in", "yard")
  expect asked(world, ["r"], ["key is in+ ?r", "?r is a room"]) == "[[yard]]"
  expect asked(world, ["t"], ["den contains+ ?t"]) == "[[chest], [lamp], [pick]]"
}

test "a chain follows the facts that a late declaration adds" {
  var world = World.new()
  _ = world.assert("key", "is in", "box")
  _ = world.assert("box", "is in", "den")

  expect asked(world, ["x"], ["den contains+ ?x"]) == "[]"
  expect "{world.declare_inverse("is in", "contains")}" == "[box contains key, den contains box]"
  expect asked(world, ["x"], ["den contains+ ?x"]) == "[[box], [key]]"
}

test "a node reaches itself only by a loop" {
  var world = house()
  expect asked(world, ["r"], ["den adjoins+ ?r"]) == "[[den], [hall], [yard]]"
  expect asked(world, ["x"], ["?x is in+ ?x"]) == "[]"
  _ = world.assert("den", "is in", "box")
  expect asked(world, ["x"], ["?x is in+ ?x"]) == "[[box], [chest], [den]]"
}

test "a denied chain finds the rooms that can't be reached" {
  expect asked(house(), ["r"], ["not den adjoins+ ?r", "?r is a room"]) == "[[vault]]"
  expect asked(house(), ["r"], ["not _ contains+ ?r", "not ?r contains+ _", "?r is a room"])
    == "[[vault], [yard]]"
}

test "both ends of a chain can be unknown" {
  lines: List<Str> = ["?t opens _", "?t is in+ ?r", "?r is a room"]
  expect asked(house(), ["r", "t"], lines) == "[[den, key], [den, pick], [hall, card]]"
  expect asked(house(), ["t", "r"], lines) == "[[card, hall], [key, den], [pick, den]]"
  expect asked(house(), ["r"], lines) == "[[den], [hall]]"
}

test "a chain from the corner of a grid gives each room once" {
  var grid = Store<Int, Text>.new()
  _ = grid.declare_symmetric("adjoins")
  for room in 0..400 {
    if room % 20 < 19 { _ = grid.assert(room, "adjoins", room + 1) }
    if room < 380 { _ = grid.assert(room, "adjoins", room + 20) }
  }

  answers = grid.ask(["room"], [chain(:value(0), "adjoins", :unknown("room"))])
  expect answers.filter_map(answer => answer[0].as_node()) == List.filled_by(400, room => room)
}

test "each value is read as the user's own type" {
  var floors = Store<Int, Char>.new()
  for n in [10, 9, -1] { _ = floors.assert(0, 'u', n) }

  answers = floors.ask(["how", "to"], [plain(:value(0), :unknown("how"), :unknown("to"))])
  expect answers.filter_map(answer => answer[1].as_node()) == [-1, 9, 10]
  expect answers[0][0].as_relation() == 'u'
  expect answers[0][0].as_node() is none and answers[0][1].as_relation() is none
}

test "a faulty question is refused whatever the facts, and its unknown is named" {
  world = if each(true, false) { World.new() } else { house() }
  expect asked(world, ["x"], ["?x ?x door"]) fails Refusal {
    unknown: "x",
    reason: :node_and_relation,
  }

  expect asked(world, ["x"], ["key opens ?y"]) fails Refusal {
    unknown: "x",
    reason: :in_no_undenied_clause,
  }

  expect asked(world, ["t"], ["?t is in den", "not ?t opens ?x"]) fails Refusal {
    unknown: "x",
    reason: :in_no_undenied_clause,
  }

  expect asked(world, ["x", "x"], ["?x opens door"]) fails Refusal {
    unknown: "x",
    reason: :wanted_twice,
  }
}
