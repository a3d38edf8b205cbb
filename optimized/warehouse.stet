// Asks what contains each fragile item in a warehouse. Given `large`, it also asks in one with
// eight times the items, and fails if that takes more than twelve times as long.

import facts { Clause, Store, Value, chain, plain }

import ../test/helpers/timing { both_ways_round, time_of }

type World = Store<Text, Text>
type Clauses = List<Clause<Text, Text>>

fn warehouse(items: Size) -> World {
  var world = World.new()
  for n in 0..items { _ = world.assert("warehouse", "contains", "item {n}") }
  for n in 0..items / 2 { _ = world.assert("item {n}", "is", "fragile") }
  world
}

// Returns the best of three times, since the machine's other work can only add to one.
fn time_to_ask(world: World, clauses: Clauses) -> Duration {
  fragile = world.find(relation: "is")
  expected = fragile.map(fact => [Value<Text, Text>.node("warehouse"), :node(fact.subject)].list())

  var best = 1h
  for _ in 0..3 {
    var answers = List<List<Value<Text, Text>>>()
    best = min(best, time_of(() => { answers = world.ask(["p", "x"], clauses) }))
    if answers != expected { panic("the answers are wrong") }
  }

  best
}

fn main() {
  small = warehouse(250_000)
  large: World? = if Env.args().is_empty() { none } else { warehouse(2_000_000) }

  is_fragile = plain<Text, Text>(:unknown("x"), :value("is"), :value("fragile"))
  by_chain: Clauses = [is_fragile, chain(:unknown("p"), "contains", :unknown("x"))]
  with_anything: Clauses = [
    is_fragile,
    plain(:unknown("p"), :value("contains"), :unknown("x")),
    plain(:unknown("p"), :value("contains"), :blank),
  ]

  for clauses in both_ways_round(by_chain) + both_ways_round(with_anything) {
    short = time_to_ask(small, clauses)
    Console.print("{clauses.size} clauses: {short.ms()} ms")

    long = time_to_ask(large else continue, clauses)
    Console.print("  with eight times the items: {long.ms()} ms")
    if long > short * 12 { panic("the time grew faster than the facts") }
  }
}
