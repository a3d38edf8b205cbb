// Finds the nodes that a chain of facts leads to, or comes from.

import ./budget { Budget, find_within }
import ./triples { Triples }

// Forwards is from a fact's subject to its object.
pub type Direction = forwards | backwards

// Returns the nodes that one or more facts of the relation lead to from `start`. It searches with a
// queue, so a long chain uses no stack, and it queues a node only the first time that it's reached.
// Given goals, it stops once it has reached them all, and may then leave out other nodes.
pub fn reach<N: Key + Ordered + Copy + Owned, R: Key + Ordered + Copy + Owned>(
  triples: Triples<N, R, N>,
  start: N,
  relation: R,
  direction: Direction,
  goals: Set<N>?,
  edit budget: Budget,
) -> Set<N> {
  var reached = Set<N>(), missing = goals else Set<N>(), queue = Deque<N>()
  queue.push_back(start)
  while queue.pop_front() is some(node) {
    for next in neighbors(triples, node, relation, direction, edit budget) {
      if reached.add(next) { queue.push_back(next) }
      if missing.swap_remove(next) and missing.is_empty() { return reached }
    }
  }

  reached
}

fn neighbors<N: Key + Ordered + Copy + Owned, R: Key + Ordered + Copy + Owned>(
  triples: Triples<N, R, N>,
  node: N,
  relation: R,
  direction: Direction,
  edit budget: Budget,
) -> List<N> {
  match direction {
    :forwards => find_within(triples, node, relation, none, edit budget).map(fact => fact.object)
    :backwards => find_within(triples, none, relation, node, edit budget).map(fact => fact.subject)
  }
}
