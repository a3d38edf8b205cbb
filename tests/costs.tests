// Checks that a call doesn't pay for facts that it has nothing to do with. These count the bytes
// that it allocates, which unlike its time are the same on every machine.

import sim

import facts { Store }

type World = Store<Text, Text>

fn declare_rules(edit world: World) {
  _ = world.declare_inverse("is in", "contains")
  _ = world.declare_symmetric("touches")
  world.declare_single_valued("is in")
}

fn catalog(items: Int) -> World {
  var world = World.new()
  declare_rules(edit world)
  for n in 0..items {
    _ = world.assert("item {n}", "is in", "hall")
    _ = world.assert("item {n}", "touches", "floor")
  }

  world
}

test "repeating declarations costs no more in a large catalog than in an empty one" {
  var empty = catalog(0), large = catalog(500)
  expect sim.bytes_allocated(() => declare_rules(edit large))
    == sim.bytes_allocated(() => declare_rules(edit empty))
}
