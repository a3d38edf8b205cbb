// Copies nodes in a store with a million facts, checks the results and prints the times.

import facts { Store }

import ./helpers/timing { check, limit_for, timed }

type World = Store<Text, Text>

const items = 500_000
const copies = 10_000

fn check_refused(edit world: World, original: Text, new_name: Text) {
  for _ in 0..copies {
    _ = world.copy_node(original, new_name) catch _ { continue }
    panic("{original} was copied to {new_name}")
  }
}

fn main() {
  var world = World.new()
  world.declare_single_valued("is in")
  _ = world.declare_inverse("is in", "contains")
  for n in 0..items { _ = world.assert("item {n}", "is in", "room {n % 1000}") }

  limit = limit_for(world)
  timed("copy an item 10,000 times", () => {
    for n in 0..copies {
      check("added", world.copy_node("item 123456", "copy {n}").size, 2)
    }
  }, limit)

  check("size", world.size(), 1_020_000)
  check("in its room", world.count("room 456", "contains"), 500 + copies)

  // The dealer has half a million facts. They aren't read to see that its name is taken.
  for n in 0..items { _ = world.assert("item {n}", "is sold by", "dealer") }
  timed("refuse a busy name 10,000 times", () => {
    check_refused(edit world, "item 1", "dealer")
  }, limit)

  // One that read the original's facts again for each of them would take hours.
  timed("copy a node with 500,000 facts", () => {
    check("added", world.copy_node("dealer", "rival").size, items)
  }, limit * 20)

  check("size", world.size(), 2_020_000)
}
