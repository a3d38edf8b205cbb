// Compares a Store with a slow model that's written from the spec's words, and shares no code with
// it.

import facts { Store }

// With so few values, random steps often collide.
type Node = Int where 0 <= it <= 2
type Relation = Int where 0 <= it <= 2

// A copy has two more names to choose from, so that one is often free.
type Name = Int where 0 <= it <= 4

type Step =
  | assert(Node, Relation, Node)
  | retract(Node, Relation, Node)
  | copy_node(Name, Name)
  | declare_inverse(Relation, Relation)
  | declare_symmetric(Relation)
  | declare_single_valued(Relation)

type Triple = (Int, Int, Int)

data Model {
  triples: Set<Triple> = Set(),
  inverses: Set<(Int, Int)> = Set(),
  single_valued: Set<Int> = Set(),
}

// The triple, with whatever the declared inverses say comes with it.
fn Model.companions(self, triple: Triple) -> List<Triple> {
  (s, r, o) = triple
  [triple].list() + @inverses.filter_map(((a, b)) => if a == r { some((o, b, s)) } else { none })
}

fn Model.are_rivals(self, a: Triple, b: Triple) -> Bool {
  @single_valued.has(a.1) and a.0 == b.0 and a.1 == b.1 and a.2 != b.2
}

fn Model.mentions(self, node: Int) -> Bool { @triples.any(((s, _, o)) => s == node or o == node) }

// Returns the model after a step, or none if the step has to be refused.
fn Model.after(self, step: Step) -> Model? {
  var next = self
  match step {
    :assert(s, r, o) => {
      newcomers = @companions((s, r, o))
      next.triples.retain(
        triple => not @companions(triple).any(a => newcomers.any(b => @are_rivals(a, b)))
      )
      next.triples.extend(newcomers)
    }
    :retract(s, r, o) => next.triples.retain(triple => not @companions(triple).has((s, r, o)))
    :copy_node(original, name) => {
      if not @mentions(original) or @mentions(name) { return none }
      for (s, r, o) in @triples {
        if s == original and o == original {
          next.triples.add((name, r, name))
        } else if s == original {
          next.triples.add((name, r, o))
        } else if o == original {
          next.triples.add((s, r, name))
        }
      }
    }
    :declare_inverse(a, b) => {
      next.inverses.extend([(a, b), (b, a)])
      for triple in @triples { next.triples.extend(next.companions(triple)) }
    }
    :declare_symmetric(r) => return @after(:declare_inverse(r, r))
    :declare_single_valued(r) => next.single_valued.add(r)
  }

  has_two_inverses = next.inverses.any(a => next.inverses.any(b => a.0 == b.0 and a.1 != b.1))
  has_two_values = next.triples.any(a => next.triples.any(b => next.are_rivals(a, b)))
  if has_two_inverses or has_two_values { none } else { next }
}

// The facts that a step could report as added, in the order that NOTES.md gives.
fn Model.order_of_gains(self, step: Step) -> List<Triple> {
  match step {
    :assert(s, r, o) => @companions((s, r, o))
    :copy_node(_, _) => @triples.keys().sorted()
    :declare_inverse(a, b) => @search(none, a, none).sorted() + @search(none, b, none).sorted()
    :declare_symmetric(r) => @search(none, r, none).sorted()
    :retract(_, _, _) | :declare_single_valued(_) => []
  }
}

// The same, for those that it could report as removed.
fn Model.order_of_losses(self, step: Step) -> List<Triple> {
  match step {
    :assert(s, r, o) => @companions((s, r, o))
      .flat_map(newcomer => @triples.filter(triple => @are_rivals(triple, newcomer)).keys())
      .flat_map(rival => @companions(rival))
    :retract(s, r, o) => @companions((s, r, o))
    :copy_node(_, _)
      | :declare_inverse(_, _)
      | :declare_symmetric(_)
      | :declare_single_valued(_) => []
  }
}

// The facts that match, in the order that README.md gives.
fn Model.search(self, s: Int?, r: Int?, o: Int?) -> List<Triple> {
  found = @triples.keys()
    .filter(t => (s is none or s == t.0) and (r is none or r == t.1) and (o is none or o == t.2))

  if s is none and r is not none {
    found.sorted_by(t => (t.1, t.2, t.0))
  } else if r is none and o is not none {
    found.sorted_by(t => (t.2, t.0, t.1))
  } else {
    found.sorted()
  }
}

// Takes a step, and returns what the store reported, or none if it refused.
fn take_step(edit store: Store<Int, Int>, step: Step) -> facts.Change<Int, Int>? {
  var change = facts.Change<Int, Int> { added: [], removed: [] }
  match step {
    :assert(s, r, o) => change = store.assert(s, r, o)
    :retract(s, r, o) => change.removed = store.retract(s, r, o)
    :copy_node(a, b) => change.added = store.copy_node(a, b) catch _ { return none }
    :declare_inverse(a, b) => change.added = store.declare_inverse(a, b) catch _ { return none }
    :declare_symmetric(r) => change.added = store.declare_symmetric(r) catch _ { return none }
    :declare_single_valued(r) => store.declare_single_valued(r) catch _ { return none }
  }

  change
}

fn as_triples(found: [facts.Fact<Int, Int, Int>]) -> List<Triple> {
  found.map(fact => (fact.subject, fact.relation, fact.object))
}

fn in_order(triples: Set<Triple>, order: [Triple]) -> List<Triple> {
  triples.keys().sorted_by(triple => order.find(triple) else panic("{triple} has no place"))
}

const given_or_blank: List<Int?> = [none, 0, 1, 2]

fn expect_agreement(steps: [Step]) {
  var store = Store<Int, Int>.new(), model = Model {}
  for step in steps {
    next = model.after(step)
    report = take_step(edit store, step)
    expect (report is none) == (next is none)
    if next is some(after) and report is some(change) {
      gained = after.triples.difference(model.triples)
      lost = model.triples.difference(after.triples)
      expect as_triples(change.added) == in_order(gained, after.order_of_gains(step))
      expect as_triples(change.removed) == in_order(lost, model.order_of_losses(step))
      model = after
    }

    for r in 0..=2 {
      expect store.is_single_valued(r) == model.single_valued.has(r)
      for other in 0..=2 {
        expect (store.inverse_of(r) == other) == model.inverses.has((r, other))
      }
    }

    // Between them, these lookups read all of each index.
    expect as_triples(store.find()) == model.search(none, none, none)
    expect store.size() == model.triples.size
    for n in 0..=4 {
      expect as_triples(store.find(relation: n)) == model.search(none, n, none)
      expect as_triples(store.find(object: n)) == model.search(none, none, n)
    }
  }

  for s in given_or_blank {
    for r in given_or_blank {
      for o in given_or_blank {
        expect as_triples(store.find(s, r, o)) == model.search(s, r, o)
        expect store.count(s, r, o) == model.search(s, r, o).size
      }
    }
  }
}

test "a store agrees with the model, and reports every fact that comes or goes" (
  steps: List<Step>,
) {
  expect_agreement(steps)
}

// Random steps seldom build the state in which one assertion removes four facts.
test "it agrees on every short run of assertions, under each kind of declaration" {
  var steps: List<Step> = []
  if each(true, false) { steps.push(:declare_single_valued(0)) }
  if each(true, false) { steps.push(:declare_single_valued(1)) }
  if each(true, false) { steps.push(:declare_inverse(0, each(0, 1))) }

  steps.push(:assert(0, 0, 1))
  steps.push(:assert(each(0..3), each(0, 1), each(0..3)))
  steps.push(:assert(each(0..3), each(0, 1), each(0..3)))
  expect_agreement(steps)
}

// Random steps seldom leave facts for a late declaration to complete on both sides.
test "it agrees on a late declaration, whichever facts came before it" {
  expect_agreement([
    :assert(2, 0, 1),
    :assert(0, 1, 2),
    :assert(each(0..3), each(0, 1), each(0..3)),
    :assert(each(0..3), each(0, 1), each(0..3)),
    :declare_inverse(each(0, 1), each(0, 1)),
  ])
}

// Random steps seldom copy a node that's under several rules at once.
test "it agrees on a copy and the edit after it, under each kind of declaration" {
  var steps: List<Step> = []
  if each(true, false) { steps.push(:declare_single_valued(0)) }
  if each(true, false) { steps.push(:declare_single_valued(1)) }
  if each(true, false) { steps.push(:declare_inverse(0, each(0, 1))) }

  steps.push(:assert(1, 0, each(1, 2)))
  steps.push(:assert(each(1, 2), each(0, 1), each(1, 2)))
  steps.push(:copy_node(each(1, 2), each(0, 2, 3)))
  steps.push(:assert(0, 0, each(1, 2)))
  expect_agreement(steps)
}
