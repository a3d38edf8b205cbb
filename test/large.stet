// Runs a catalog of a million facts through each call, checks the answers and prints the times.

import facts { Step, Store, via }

import ./helpers/timing { check, check_quick, check_quick_lookups, limit_for, timed }

const items = 400_000
const rooms = 1000

// Scatters the items, so that they don't arrive in any index's order.
fn item(n: Int) -> Text { "item {n * 7919 % items}" }

fn room(n: Int) -> Text { "room {n % rooms}" }

// Tries lookups, a walk and edits that concern one fact. Each would take many times the limit if it
// read a whole index.
fn check_small_calls(edit world: Store<Text, Text>) {
  _ = world.assert("lever", "lifts", "gate")
  limit = limit_for(world, times: 1) * 20
  check_quick_lookups(world, limit)
  check_quick("has", 1, limit, () => Int(world.has("lever", "lifts", "gate")))

  // Counting doesn't visit the facts, so it's quick even if they all match.
  check_quick("count(_, _, _)", world.size(), limit, () => world.count())
  _ = world.retract("lever", "lifts", "gate")

  // This relation has an inverse, is single-valued, and has 400,000 other facts.
  check_quick("assert, replace and retract", 4, limit, () => {
    _ = world.assert("lever", "is in", "shed")
    replaced = world.assert("lever", "is in", "yard").removed
    replaced.size + world.retract("lever", "is in", "yard").size
  })
}

// README.md says that a walk this deep fits on the stack.
fn check_deep_walk() {
  levels = 100_000
  var ring = Store<Int, Int>.new(), steps = List<Step<Int>>()
  for n in 0..3 { _ = ring.assert(n, 0, (n + 1) % 3) }
  for _ in 0..levels { steps = [via(0, steps)] }

  var tree = ring.follow(0, steps), depth = 0
  while tree.branches.pop() is some(branch) {
    var found = branch.found
    tree = found.pop() else panic("the ring has no end")
    depth += 1
    check("node", tree.node, depth % 3)
  }

  check("depth", depth, levels)
}

fn main() {
  var world = Store<Text, Text>.new()
  timed("assert 600,000 plain facts", () => {
    for n in 0..items { _ = world.assert(item(n), "is in", room(n)) }
    for n in 0..items / 2 { _ = world.assert(item(n), "opens", item(n + 1)) }
  })

  timed("declare rules for 400,000 of them", () => {
    world.declare_single_valued("is in")
    check("inverses", world.declare_inverse("is in", "contains").size, items)
  })

  check("size", world.size(), 1_000_000)
  timed("make each small call 10,000 times", () => check_small_calls(edit world))
  timed("look up 400,000 values", () => {
    for n in 0..items { check("places", world.find(item(n), "is in").size, 1) }
  })

  timed("find and count by each room as an object", () => {
    for n in 0..rooms {
      check("found", world.find(object: room(n)).size, items / rooms)
      check("counted", world.count(object: room(n)), items / rooms)
    }
  })

  timed("replace 100,000 values", () => {
    for n in 0..items / 4 {
      check("removed", world.assert(item(n), "is in", room(n + 1)).removed.size, 2)
    }
  })

  timed("follow two relations from every room", () => {
    var opened = 0
    for n in 0..rooms {
      contents = world.follow(room(n), [via("contains", [via("opens")])]).branches[0].found
      opened += contents.sum(content => content.branches[0].found.size)
    }

    check("opened", opened, items / 2)
  })

  timed("find and retract everything", () => {
    for fact in world.find() { _ = world.retract(fact.subject, fact.relation, fact.object) }
  })

  check("size", world.size(), 0)
  timed("follow a ring for 100,000 levels", () => check_deep_walk())
}
