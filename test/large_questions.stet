// Asks questions of stores with a million facts, checks the answers and prints the times.

import facts { Clause, Part, Store, Value, chain, denied, plain }

type Clauses = List<Clause<Int, Text>>

const x: Part<Int> = :unknown("x")
const y: Part<Int> = :unknown("y")

// The time to look up all of a store's facts 20 times, which makes a limit that suits any machine.
fn limit_for<N: Key + Ordered + Copy + Owned>(store: Store<N, Text>) -> Duration {
  start = Clock.monotonic()
  for _ in 0..20 {
    if store.find().size != store.size() { panic("a fact is missing") }
  }

  Clock.monotonic() - start
}

// Asks for x some number of times within the limit, with the clauses as they're given and reversed.
fn check<N: Key + Ordered + Copy + Owned>(
  what: Str,
  store: Store<N, Text>,
  clauses: [Clause<N, Text>],
  expected: [N],
  times: Int,
  limit: Duration,
) {
  answers = expected.map(node => [Value<N, Text>.node(node)].list())
  orders = if clauses.size == 1 {
    [copy clauses].list()
  } else {
    [copy clauses, clauses.reversed()].list()
  }

  for order in orders {
    start = Clock.monotonic()
    for _ in 0..times {
      if store.ask(["x"], order) != answers { panic("{what}: the answers are wrong") }
      if Clock.monotonic() - start > limit { panic("{what}: it took more than its limit") }
    }

    Console.print("{what} x {times}: {(Clock.monotonic() - start).ms()} of {limit.ms()} ms")
  }
}

fn check_catalog() {
  var world = Store<Text, Text>.new()
  _ = world.declare_inverse("is in", "contains")
  for n in 0..500_000 { _ = world.assert("item {n}", "is in", "room {n % 1000}") }
  _ = world.assert("item 123456", "opens", "gate")

  limit = limit_for(world)
  opener = plain<Text, Text>(:unknown("t"), :value("opens"), :value("gate"))
  in_room = plain<Text, Text>(:unknown("t"), :value("is in"), :unknown("x"))
  check("the opener's room", world, [in_room, opener], ["room 456"], 10_000, limit)

  holder = chain<Text, Text>(:unknown("x"), "contains", :unknown("t"))
  check("all that holds the opener", world, [holder, opener], ["room 456"], 10_000, limit)
}

fn check_line() {
  var line = Store<Int, Text>.new()
  for n in 0..1_000_000 { _ = line.assert(n, "next", n + 1) }

  limit = limit_for(line)
  check("all before 3", line, [chain(x, "next", :value(3))], [0, 1, 2], 10_000, limit)

  // The first chain reaches a million nodes, though its first step matches only one fact.
  between: Clauses = [chain(:value(0), "next", x), chain(x, "next", :value(3))]
  check("all between 0 and 3", line, between, [1, 2], 1000, limit)

  // These read the whole line. One that read it again for each node would take hours.
  all = List.filled_by(1_000_000, n => n + 1)
  check("all after 0", line, [chain(:value(0), "next", x)], all, 1, limit * 20)
  check("all with a way in", line, [chain(:blank, "next", x)], all, 1, limit * 20)

  unreached: Clauses = [plain(x, :value("next"), :blank), denied(chain(:value(2), "next", x))]
  check("all not after 2", line, unreached, [0, 1, 2], 1, limit * 40)
}

fn check_grid() {
  side = 500
  var grid = Store<Int, Text>.new()
  _ = grid.declare_symmetric("adjoins") catch _ { panic("an empty store has no conflicts") }
  for room in 0..side * side {
    if room % side < side - 1 { _ = grid.assert(room, "adjoins", room + 1) }
    if room < side * (side - 1) { _ = grid.assert(room, "adjoins", room + side) }
  }

  _ = grid.assert(-1, "adjoins", -2)
  limit = limit_for(grid) * 20
  rooms = List.filled_by(side * side, room => room)
  check("all that a corner reaches", grid, [chain(:value(0), "adjoins", x)], rooms, 1, limit)

  cut_off: Clauses = [plain(x, :value("adjoins"), y), denied(chain(x, "adjoins", :value(0)))]
  check("all that can't reach it", grid, cut_off, [-2, -1], 1, limit * 2)
}

fn main() {
  check_catalog()
  check_line()
  check_grid()
}
