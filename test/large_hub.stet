// Checks that seeing whether a node has any fact of some kind takes no longer if it has 500,000.

import facts { Clause, Part, Store, chain, denied, plain }

import ./helpers/timing { time_of }

type World = Store<Int, Text>

const busy = 0
const quiet = -1
const visitors = 5000

const p: Part<Int> = :unknown("p")

// Takes the best of ten times for each, in turn, since the machine's other work can only add to
// one.
fn check_alike<E>(what: Str, work: fn(Int) fails E) fails E {
  var short = 1h, long = 1h
  for _ in 0..10 {
    short = min(short, time_of(() => work(quiet)))
    long = min(long, time_of(() => work(busy)))
  }

  Console.print("{what}: {short.micros()} µs for the quiet node, {long.micros()} for the busy one")
  if long > short * 3 {
    panic("{what}: the time depends on facts that aren't needed")
  }
}

// Each of the node's visitors makes a partial answer in which p is that node.
fn ask_of_visitors(world: World, node: Int, clause: Clause<Int, Text>) {
  answers = world.ask(["x"], [plain(:unknown("x"), :value("visits {node}"), p), clause])
  if answers.size != (if clause.is_denied { 0 } else { visitors }) { panic("an answer is wrong") }
}

fn refuse_copies(edit world: World, new_name: Int) {
  for _ in 0..visitors {
    _ = world.copy_node(1, new_name) catch _ { continue }
    panic("a name was taken twice")
  }
}

fn main() {
  var world = World.new()
  _ = world.declare_inverse("contains", "is in")
  _ = world.assert(quiet, "contains", -2)
  for n in 1..=500_000 { _ = world.assert(busy, "contains", n) }
  for node in [quiet, busy] {
    for n in 1..=visitors { _ = world.assert(n, "visits {node}", node) }
  }

  clauses: List<Clause<Int, Text>> = [
    plain(p, :value("contains"), :blank),
    plain(p, :blank, :blank),
    plain(:blank, :value("is in"), p),
    plain(:blank, :blank, p),
    chain(p, "contains", :blank),
    chain(:blank, "is in", p),
  ]
  for at, clause in clauses {
    check_alike("clause {at}", node => ask_of_visitors(world, node, clause))
    check_alike("clause {at} denied", node => ask_of_visitors(world, node, denied(clause)))
  }

  check_alike("refuse a copy", node => refuse_copies(edit world, node))
}
