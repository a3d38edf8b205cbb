// Checks that facts with very large parts don't slow down the calls that are about other facts.
// test/large_part.sh builds and runs it.

import facts { Store, via }

type World = Store<Text, Text>

// Repeats a call. It takes a small part of the limit, unless it copies a large part each time.
fn check_quick(what: Str, limit: Duration, call: fn() -> Int) {
  start = Clock.monotonic()
  for _ in 0..10_000 {
    if call() != 1 { panic("a call didn't find just its one fact") }
    if Clock.monotonic() - start > limit {
      Log.line("{what} took more than {limit}")
      panic("a call pays for a fact that it doesn't return")
    }
  }
}

fn main() {
  var world = World.new()
  world.declare_single_valued("lifts")
  _ = world.assert("lever", "lifts", "gate")

  // These are the first and last rows of every index.
  for letter in ["a", "z"] {
    large = letter.repeat(4_000_000)
    _ = world.assert(large, large, large)
  }

  // The limit comes from the time to copy them, so that it suits any machine.
  start = Clock.monotonic()
  for _ in 0..200 {
    if world.find().size != 3 { panic("a fact is missing") }
  }

  limit = Clock.monotonic() - start

  subjects: List<Text?> = [none, "lever"]
  relations: List<Text?> = [none, "lifts"]
  objects: List<Text?> = [none, "gate"]
  for s in subjects {
    for r in relations {
      for o in objects {
        if s is none and r is none and o is none { continue }
        pattern = "({s else "_"}, {r else "_"}, {o else "_"})"
        check_quick("find{pattern}", limit, () => world.find(s, r, o).size)
        check_quick("count{pattern}", limit, () => world.count(s, r, o))
      }
    }
  }

  check_quick("follow", limit, () => world.follow("lever", [via("lifts")]).branches[0].found.size)
  check_quick("assert", limit, () => {
    _ = world.assert("lever", "lifts", "grate")
    world.assert("lever", "lifts", "gate").removed.size
  })
}
