// Checks that facts with very large parts don't slow down the calls that are about other facts.

import facts { Store }

import ../test/helpers/timing { check, check_quick, check_quick_lookups, limit_for }

type World = Store<Text, Text>

fn main() {
  var world = World.new()
  world.declare_single_valued("lifts")
  _ = world.assert("lever", "lifts", "gate")

  // These are the first and last facts of every index.
  for letter in ["a", "z"] {
    large = letter.repeat(4_000_000)
    _ = world.assert(large, large, large)
  }

  // A call that copied a large part each time would take many times the limit.
  check("size", world.size(), 3)
  limit = limit_for(world, times: 200)
  check_quick_lookups(world, limit)
  check_quick("assert", 1, limit, () => {
    _ = world.assert("lever", "lifts", "grate")
    world.assert("lever", "lifts", "gate").removed.size
  })
}
