// Runs a catalog of a million facts through each call, checks the answers and prints the times.

import facts { Store, via }

const items = 400_000
const rooms = 1000

// Scatters the items, so that they don't arrive in any index's order.
fn item(n: Int) -> Text { "item {n * 7919 % items}" }

fn room(n: Int) -> Text { "room {n % rooms}" }

fn check(what: Str, found: Int, expected: Int) {
  if found != expected { panic("{what}: found {found}, expected {expected}") }
}

fn timed<E>(what: Str, work: fn() fails E) fails E {
  start = Clock.monotonic()
  work()
  Console.print("{what}: {(Clock.monotonic() - start).ms()} ms")
}

fn main() {
  var world = Store<Text, Text>.new()
  timed("assert 600,000 plain facts", () => {
    for n in 0..items { _ = world.assert(item(n), "is in", room(n)) }
    for n in 0..items / 2 { _ = world.assert(item(n), "opens", item(n + 1)) }
  })

  timed("declare rules for 400,000 of them", () => {
    world.declare_single_valued("is in")
    check("inverses", world.declare_inverse("is in", "contains").size, items)
  })

  check("size", world.size(), 1_000_000)
  timed("look up 400,000 values", () => {
    for n in 0..items { check("places", world.find(item(n), "is in").size, 1) }
  })

  timed("replace 100,000 values", () => {
    for n in 0..items / 4 {
      check("removed", world.assert(item(n), "is in", room(n + 1)).removed.size, 2)
    }
  })

  timed("follow two relations from every room", () => {
    var opened = 0
    for n in 0..rooms {
      contents = world.follow(room(n), [via("contains", [via("opens")])]).branches[0].found
      opened += contents.sum(content => content.branches[0].found.size)
    }

    check("opened", opened, items / 2)
  })

  timed("find and retract everything", () => {
    for fact in world.find() { _ = world.retract(fact.subject, fact.relation, fact.object) }
  })

  check("size", world.size(), 0)
}
