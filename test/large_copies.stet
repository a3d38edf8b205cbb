// Copies nodes in a store with a million facts, checks the results and prints the times.

import facts { Store }

type World = Store<Text, Text>

const items = 500_000
const copies = 10_000

fn check(what: Str, found: Int, expected: Int) {
  if found != expected { panic("{what}: found {found}, expected {expected}") }
}

fn check_time<E>(what: Str, limit: Duration, work: fn() fails E) fails E {
  start = Clock.monotonic()
  work()
  taken = Clock.monotonic() - start
  Console.print("{what}: {taken.ms()} of {limit.ms()} ms")
  if taken >= limit { panic("{what}: it took more than its limit") }
}

// The time to look up all of a store's facts 20 times, which makes a limit that suits any machine.
fn limit_for(world: World) -> Duration {
  start = Clock.monotonic()
  for _ in 0..20 { check("everything", world.find().size, world.size()) }
  Clock.monotonic() - start
}

fn check_refused(edit world: World, original: Text, new_name: Text) {
  for _ in 0..copies {
    _ = world.copy_node(original, new_name) catch _ { continue }
    panic("{original} was copied to {new_name}")
  }
}

fn main() {
  var world = World.new()
  world.declare_single_valued("is in")
  _ = world.declare_inverse("is in", "contains")
  for n in 0..items { _ = world.assert("item {n}", "is in", "room {n % 1000}") }

  limit = limit_for(world)
  check_time("copy an item 10,000 times", limit, () => {
    for n in 0..copies {
      check("added", world.copy_node("item 123456", "copy {n}").size, 2)
    }
  })

  check("size", world.size(), 1_020_000)
  check("in its room", world.count("room 456", "contains"), 500 + copies)

  // The dealer has half a million facts. They aren't read to see that its name is taken.
  for n in 0..items { _ = world.assert("item {n}", "is sold by", "dealer") }
  check_time("refuse a busy name 10,000 times", limit, () => {
    check_refused(edit world, "item 1", "dealer")
  })

  // One that read the original's facts again for each of them would take hours.
  check_time("copy a node with 500,000 facts", limit * 20, () => {
    check("added", world.copy_node("dealer", "rival").size, items)
  })

  check("size", world.size(), 2_020_000)
}
