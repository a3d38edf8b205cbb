// Checks that a call doesn't pay for facts that it has nothing to do with. These count the bytes
// that it allocates, which unlike its time are the same on every machine.

import sim

import facts { Clause, Store, chain, denied, plain }

type World = Store<Text, Text>

fn declare_rules(edit world: World) {
  _ = world.declare_inverse("is in", "contains")
  _ = world.declare_symmetric("touches")
  world.declare_single_valued("is in")
}

fn catalog(items: Int) -> World {
  var world = World.new()
  declare_rules(edit world)
  for n in 0..items {
    _ = world.assert("item {n}", "is in", "hall")
    _ = world.assert("item {n}", "touches", "floor")
  }

  world
}

test "repeating declarations costs no more in a large catalog than in an empty one" {
  var empty = catalog(0), large = catalog(500)
  expect sim.bytes_allocated(() => declare_rules(edit large))
    == sim.bytes_allocated(() => declare_rules(edit empty))
}

// Each n from 0 has n + 1 as its next, and is in room -1. Only 2 is marked.
fn line(length: Int) -> Store<Int, Text> {
  var store = Store<Int, Text>.new()
  for n in 0..length {
    _ = store.assert(n, "next", n + 1)
    _ = store.assert(n, "is in", -1)
  }

  _ = store.assert(2, "is marked", -2)
  store
}

fn cost_of_asking(store: Store<Int, Text>, clauses: [Clause<Int, Text>]) -> Int {
  sim.bytes_allocated(() => { _ = store.ask(["x"], clauses) })
}

// In both stores, a broad clause has more facts than any of the question's tries may read.
fn expect_size_not_to_matter(clauses: [Clause<Int, Text>]) {
  small = line(2500)
  large = line(5000)
  expect not large.ask(["x"], clauses).is_empty()
  expect cost_of_asking(large, clauses) == cost_of_asking(small, clauses)
  expect cost_of_asking(large, clauses.reversed()) == cost_of_asking(small, clauses.reversed())
}

test "a question starts from its narrow clause, whichever kind that is and wherever it's written" {
  narrow: List<Clause<Int, Text>> = [
    plain(:unknown("x"), :value("is marked"), :blank),
    chain(:unknown("x"), "is marked", :unknown("mark")),
    chain(:unknown("x"), "next", :value(30)),
  ]
  broad: List<Clause<Int, Text>> = [
    plain(:unknown("x"), :value("is in"), :unknown("room")),
    plain(:unknown("x"), :unknown("how"), :blank),
    chain(:unknown("x"), "is in", :value(-1)),
    chain(:unknown("x"), "next", :blank),
    chain(:unknown("earlier"), "next", :unknown("x")),
    chain(:value(0), "next", :unknown("x")),
    denied(chain(:value(100), "next", :unknown("x"))),
  ]
  expect_size_not_to_matter([narrow[each(0..3)], broad[each(0..7)]])
}

test "a chain between two known nodes stops when it arrives, though both ends go on" {
  clauses: List<Clause<Int, Text>> = [
    plain(:value(1200), :value("next"), :unknown("x")),
    chain(:unknown("x"), "next", :value(1205)),
  ]
  expect cost_of_asking(line(2500), clauses) < 50_000
}

// Each of these would make 2^40 rows or more, if it took its clauses as they come and kept them
// all.
test "many clauses that each match a few facts don't multiply" {
  var store = Store<Int, Text>.new()
  for a in 0..2 {
    for b in 0..2 { _ = store.assert(a, "touches", b) }
  }

  _ = store.assert(1, "is lit", 1)

  steps = List.filled_by(
    40,
    n => plain<Int, Text>(:unknown("{n}"), :value("touches"), :unknown("{n + 1}")),
  )
  expect "{store.ask(["40"], steps)}" == "[[0], [1]]"

  spokes = List.filled_by(40, n => plain<Int, Text>(:value(0), :value("touches"), :unknown("{n}")))
  unlit =
    List.filled_by(40, n => denied(plain<Int, Text>(:unknown("{n}"), :value("is lit"), :blank)))
  expect "{store.ask(["7"], spokes + unlit)}" == "[[0]]"

  onward = List.filled_by(
    40,
    n => plain<Int, Text>(:unknown("{n}"), :value("touches"), :unknown("after {n}")),
  )
  expect "{store.ask(["7"], spokes + onward)}" == "[[0], [1]]"
}
