// Checks and times calls, for the programs in test/ and optimized/.

import facts { Clause, Store, Value, via }

pub fn check(what: Str, found: Int, expected: Int) {
  if found != expected { panic("{what}: found {found}, expected {expected}") }
}

pub fn time_of<E>(work: fn() fails E) -> Duration fails E {
  start = Clock.monotonic()
  work()
  Clock.monotonic() - start
}

// Does the work some number of times, and prints how long that took. It panics as soon as the total
// reaches the limit, since work that's too slow may have hours to go.
pub fn timed<E>(what: Str, work: fn() fails E, limit: Duration? = none, times: Int = 1) fails E {
  var taken = 0s
  for _ in 0..times {
    taken += time_of(work)
    if limit is some(most) and taken >= most {
      Log.line("{what} took more than {most}")
      panic("a call is too slow")
    }
  }

  repeats = if times > 1 { " x {times}" } else { "" }
  of_limit = if limit is some(most) { " of {most.ms()}" } else { "" }
  Console.print("{what}{repeats}: {taken.ms()}{of_limit} ms")
}

// The time to look up all of a store's facts repeatedly, which makes a limit that suits any
// machine.
pub fn limit_for<N: Key + Ordered + Copy + Owned>(
  store: Store<N, Text>,
  times: Int = 20,
) -> Duration {
  time_of(() => {
    for _ in 0..times { check("everything", store.find().size, store.size()) }
  })
}

// Repeats a call that concerns few facts. It takes a small part of the limit, unless it pays for
// other facts too.
pub fn check_quick(what: Str, expected: Int, limit: Duration, call: fn() -> Int) {
  timed(what, () => check(what, call(), expected), limit, times: 10_000)
}

// Looks up the fact "lever lifts gate", which has no part in common with any other, by each choice
// of its parts. Then it walks along it.
pub fn check_quick_lookups(world: Store<Text, Text>, limit: Duration) {
  subjects: List<Text?> = [none, "lever"]
  relations: List<Text?> = [none, "lifts"]
  objects: List<Text?> = [none, "gate"]
  for s in subjects {
    for r in relations {
      for o in objects {
        if s is none and r is none and o is none { continue }
        pattern = "({s else "_"}, {r else "_"}, {o else "_"})"
        check_quick("find{pattern}", 1, limit, () => world.find(s, r, o).size)
        check_quick("count{pattern}", 1, limit, () => world.count(s, r, o))
      }
    }
  }

  check_quick(
    "follow",
    1,
    limit,
    () => world.follow("lever", [via("lifts")]).branches[0].found.size,
  )
}

// Returns the clauses as they're given, and reversed if that's another order.
pub fn both_ways_round<T: Copy + Owned>(clauses: [T]) -> List<List<T>> {
  if clauses.size == 1 { [copy clauses] } else { [copy clauses, clauses.reversed()] }
}

// Asks some number of times within the limit, with the clauses both ways round. `expected` has the
// wanted nodes of each answer in turn.
pub fn check_answers<N: Key + Ordered + Copy + Owned>(
  what: Str,
  store: Store<N, Text>,
  clauses: [Clause<N, Text>],
  expected: [N],
  limit: Duration,
  times: Int = 1,
  wanted: [Text] = ["x"],
) {
  answers = expected.chunks(wanted.size).map(nodes => nodes.map(node => Value<N, Text>.node(node)))
  for order in both_ways_round(clauses) {
    timed(what, () => {
      if store.ask(wanted, order) != answers { panic("{what}: the answers are wrong") }
    }, limit, times)
  }
}
