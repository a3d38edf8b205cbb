// Asks questions of stores with a million facts, checks the answers and prints the times.

import facts { Clause, Part, Store, chain, denied, plain }

import ./helpers/timing { check_answers, limit_for }

type Clauses = List<Clause<Int, Text>>

const x: Part<Int> = :unknown("x")
const y: Part<Int> = :unknown("y")

fn check_catalog() {
  var world = Store<Text, Text>.new()
  _ = world.declare_inverse("is in", "contains")
  for n in 0..500_000 { _ = world.assert("item {n}", "is in", "room {n % 1000}") }
  _ = world.assert("item 123456", "opens", "gate")

  limit = limit_for(world)
  opener = plain<Text, Text>(:unknown("t"), :value("opens"), :value("gate"))
  in_room = plain<Text, Text>(:unknown("t"), :value("is in"), :unknown("x"))
  check_answers("the opener's room", world, [in_room, opener], ["room 456"], limit, times: 10_000)

  holder = chain<Text, Text>(:unknown("x"), "contains", :unknown("t"))
  check_answers(
    "all that holds the opener",
    world,
    [holder, opener],
    ["room 456"],
    limit,
    times: 10_000,
  )
}

fn check_line() {
  var line = Store<Int, Text>.new()
  for n in 0..1_000_000 { _ = line.assert(n, "next", n + 1) }

  limit = limit_for(line)
  check_answers(
    "all before 3",
    line,
    [chain(x, "next", :value(3))],
    [0, 1, 2],
    limit,
    times: 10_000,
  )

  // The first chain reaches a million nodes, though its first step matches only one fact.
  between: Clauses = [chain(:value(0), "next", x), chain(x, "next", :value(3))]
  check_answers("all between 0 and 3", line, between, [1, 2], limit, times: 1000)

  // These read the whole line. One that read it again for each node would take hours.
  all = List.filled_by(1_000_000, n => n + 1)
  check_answers("all after 0", line, [chain(:value(0), "next", x)], all, limit * 20)
  check_answers("all with a way in", line, [chain(:blank, "next", x)], all, limit * 20)

  unreached: Clauses = [plain(x, :value("next"), :blank), denied(chain(:value(2), "next", x))]
  check_answers("all not after 2", line, unreached, [0, 1, 2], limit * 40)
}

fn check_grid() {
  side = 500
  var grid = Store<Int, Text>.new()
  _ = grid.declare_symmetric("adjoins") catch _ { panic("an empty store has no conflicts") }
  for room in 0..side * side {
    if room % side < side - 1 { _ = grid.assert(room, "adjoins", room + 1) }
    if room < side * (side - 1) { _ = grid.assert(room, "adjoins", room + side) }
  }

  _ = grid.assert(-1, "adjoins", -2)
  limit = limit_for(grid) * 20
  rooms = List.filled_by(side * side, room => room)
  check_answers("all that a corner reaches", grid, [chain(:value(0), "adjoins", x)], rooms, limit)

  cut_off: Clauses = [plain(x, :value("adjoins"), y), denied(chain(x, "adjoins", :value(0)))]
  check_answers("all that can't reach it", grid, cut_off, [-2, -1], limit * 2)
}

fn main() {
  check_catalog()
  check_line()
  check_grid()
}
