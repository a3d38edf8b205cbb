// Times questions that concern few facts, though their smallest clause is a poor one to start from.

import facts { Clause, Store, chain, denied, plain }

import ../test/helpers/timing { check_answers }

type World = Store<Text, Text>
type Clauses = List<Clause<Text, Text>>

// Of 1,000 items, Ann wants the first few. Each attribute has 20 values, of which 8 are allowed.
fn shop(wanted: Size, attributes: Size, value_of: fn(Size, Size) -> Int) -> World {
  var world = World.new()
  for n in 0..wanted { _ = world.assert("Ann", "wants", "item {n}") }
  for a in 0..attributes {
    for n in 0..1000 {
      _ = world.assert("item {n}", "has {a}", "value {a}.{value_of(n, a)}")
    }

    for v in 0..8 { _ = world.assert("value {a}.{v}", "is", "allowed {a}") }
  }

  world
}

fn wanted_and_allowed(attributes: Size) -> Clauses {
  var clauses: Clauses = [plain(:value("Ann"), :value("wants"), :unknown("x"))]
  for a in 0..attributes {
    clauses.push(plain(:unknown("x"), :value("has {a}"), :unknown("v{a}")))
    clauses.push(plain(:unknown("v{a}"), :value("is"), :value("allowed {a}")))
  }

  clauses
}

fn check_shops() {
  var small = shop(20, 6, (n, a) => (n + a) % 20)
  check_answers("6 attributes", small, wanted_and_allowed(6), ["item 0", "item 1", "item 2"], 100ms)

  _ = small.assert("item 1", "is", "sold")
  is_sold = plain<Text, Text>(:unknown("x"), :value("is"), :value("sold"))
  unsold = wanted_and_allowed(6) + [denied(is_sold)]
  found: List<Text> = ["item 0", "value 5.5", "item 2", "value 5.7"]
  check_answers("6 attributes, unsold", small, unsold, found, 100ms, wanted: ["x", "v5"])

  large = shop(200, 12, (n, _) => n % 20)
  allowed = List.filled_by(80, i => "item {i / 8 * 20 + i % 8}").sorted()
  check_answers("12 attributes", large, wanted_and_allowed(12), allowed, 1s)
}

fn marked_line(marked: Text) -> World {
  var world = World.new()
  for n in 0..5000 { _ = world.assert("{n}", "next", "{n + 1}") }
  for n in 0..15_000 { _ = world.assert("other {n}", "is", "marked") }
  _ = world.assert(marked, "is", "marked")
  world
}

fn check_lines() {
  is_marked = plain<Text, Text>(:unknown("y"), :value("is"), :value("marked"))
  after: Clauses = [is_marked, chain(:unknown("y"), "next", :unknown("x"))]
  check_answers("all after a mark", marked_line("4997"), after, ["4998", "4999", "5000"], 1s)

  before: Clauses = [is_marked, chain(:unknown("x"), "next", :unknown("y"))]
  check_answers("all before a mark", marked_line("3"), before, ["0", "1", "2"], 1s)
}

fn main() {
  check_lines()
  check_shops()
}
