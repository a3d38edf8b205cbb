// Checks that one fact with very large parts doesn't slow down the calls that are about other
// facts. It's a script because `stet test` makes copies that a build leaves out.

import facts { Store }

type World = Store<Text, Text>

// Repeats a call. It takes a small part of the limit, unless it copies a large part each time.
fn check_quick(what: Str, limit: Duration, call: fn() -> Int) {
  start = Clock.monotonic()
  for _ in 0..10_000 {
    if call() != 1 { panic("a call didn't find just its one fact") }
    if Clock.monotonic() - start > limit {
      Log.line("{what} took more than {limit}")
      panic("a call pays for a fact that it doesn't return")
    }
  }
}

fn main() {
  var world = World.new()
  world.declare_single_valued("lifts")
  _ = world.assert("lever", "lifts", "gate")

  // These are the first and last rows of every index.
  for letter in ["a", "z"] {
    large = letter.repeat(4_000_000)
    _ = world.assert(large, large, large)
  }

  // The limit comes from the time to copy them, so that it suits any machine.
  start = Clock.monotonic()
  for _ in 0..200 {
    if world.find().size != 3 { panic("a fact is missing") }
  }

  limit = Clock.monotonic() - start
  check_quick("find", limit, () => world.find("lever").size)
}
