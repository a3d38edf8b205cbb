// Draws questions in which one clause matches few facts, and each of the others then matches few
// for each answer so far. Some other clause has fewer facts still. What `ask` allocates has to be
// in step with the facts that are reached from the right one, however the clauses are ordered.

import random
import sim

import facts { Clause, Store, chain, plain }

// At each turn `ask` may try every clause, and back out. Most questions need a twentieth of this.
const bytes_per_fact_and_clause = 20_000

// A question that's being drawn, its store, and how many facts the best order of clauses reaches.
data Draft {
  rng: random.Rng,
  store: Store<Int, Text> = Store.new(),
  clauses: List<Clause<Int, Text>> = [],
  reached: Int = 0,
}

// Adds a clause that only these values of the unknown meet.
fn Draft.allow(edit self, name: Text, values: [Int]) {
  for value in values { _ = @store.assert(value, "suits {name}", -1) }
  @clauses.push(plain(:unknown(name), :value("suits {name}"), :value(-1)))
}

// Adds a clause that leads from one unknown to another by these links. Its facts point either way.
fn Draft.lead(edit self, from: Text, to: Text, links: [(Int, Int)], is_chain: Bool) {
  relation = "{from} to {to}"
  is_turned = @rng.below(2) == 0
  for (a, b) in links {
    _ = if is_turned { @store.assert(b, relation, a) } else { @store.assert(a, relation, b) }
  }

  (subject, object) = if is_turned { (to, from) } else { (from, to) }
  @clauses.push(
    if is_chain {
      chain(:unknown(subject), relation, :unknown(object))
    } else {
      plain(:unknown(subject), :value(relation), :unknown(object))
    }
  )
}

fn Draft.expect_cheap_answers(edit self, expected: [Int]) {
  @rng.shuffle(edit @clauses)
  var answers = List<Int>()
  bytes = sim.bytes_allocated(() => {
    answers = @store.ask(["x"], @clauses).filter_map(answer => answer[0].as_node())
  })

  expect answers == expected
  expect bytes < @reached * @clauses.size * bytes_per_fact_and_clause
}

fn numbers(from: Int, size: Size) -> List<Int> { List.filled_by(size, n => from + n) }

const items = 100

// Adds some steps from an unknown, each of which leads every node to a few others, and then a short
// list of where they may end. Returns those of the wanted items that can end there.
fn Draft.add_attribute(edit self, root: Text, attribute: Int, wanted: [Int]) -> List<Int> {
  steps = 1 + @rng.below(2)
  var name = root, nodes = numbers(0, items), places = wanted.map(item => Set.of([item]))
  for step in 1..=steps {
    targets = numbers(1000 * step, if step == steps { 6 } else { items })
    spread = [1, 2, 2, 3, 10][@rng.below(5)]
    var leads_to = Map<Int, List<Int>>()
    for node in nodes {
      leads_to[node] = List.filled_by(spread, _ => targets[@rng.below(targets.size)])
    }

    links = nodes.flat_map(node => leads_to[node].map(target => (node, target)))
    @lead(name, "{root}.{attribute}.{step}", links, @rng.below(4) == 0)
    @reached += places.sum(own => own.size * spread)
    places = places.map(own => Set.of(own.keys().flat_map(node => leads_to[node])))
    name = "{root}.{attribute}.{step}"
    nodes = targets
  }

  allowed = nodes[1..]
  @allow(name, allowed)
  wanted.filter(item => allowed.any(node => places[item].has(node)))
}

// Narrows an unknown to a few items, and gives them attributes. Returns those that meet them all.
fn Draft.add_items(edit self, root: Text, attributes: Int) -> List<Int> {
  wanted = numbers(0, 8 + @rng.below(8))
  @allow(root, wanted)
  @reached += wanted.size

  var left = copy wanted
  for attribute in 0..attributes {
    suitable = @add_attribute(root, attribute, wanted)
    left.retain(item => suitable.has(item))
  }

  left
}

test "a few items with many attributes cost no more than their own facts" (seed: u32) {
  var draft = Draft { rng: random.new(seed) }
  expected = draft.add_items("x", 4 + draft.rng.below(11))
  draft.expect_cheap_answers(expected)
}

test "two such lots of items that share no unknown are cheap too" (seed: u32) {
  var draft = Draft { rng: random.new(seed) }
  expected = draft.add_items("x", 8)
  others = draft.add_items("y", 8)
  draft.expect_cheap_answers(if others.is_empty() { [] } else { expected })
}

// Each item has 1,000 links in and 1,000 out, so the link is only cheap if it's taken last.
test "two narrow clauses are paired, if what joins them is broad from both ends" {
  var draft = Draft { rng: random.new(1) }
  _ = draft.add_items("x", 0)
  _ = draft.add_items("y", 0)

  busy = numbers(0, 16).flat_map(n => numbers(100, 1000).flat_map(m => [(n, m), (m, n)].list()))
  draft.lead("x", "y", busy + [(2, 3)], false)
  draft.expect_cheap_answers([2])
}

test "a chain is followed from its cheaper end, even if that has more nodes" (seed: u32) {
  var draft = Draft { rng: random.new(seed) }
  length = 500 + draft.rng.below(500)
  draft.lead("y", "x", numbers(0, length).map(n => (n + 1, n)), true)

  // One value of y is a few facts from the end of the line, and the others aren't on it.
  near = draft.rng.below(5)
  starts = numbers(5000, length + draft.rng.below(length)) + [near]
  draft.allow("y", starts)
  draft.reached = starts.size + near

  if draft.rng.below(2) == 0 { draft.allow("x", numbers(0, length / 2)) }
  draft.expect_cheap_answers(numbers(0, near))
}
