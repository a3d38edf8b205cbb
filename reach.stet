// Finds the nodes that a chain of facts leads to, or comes from.

part proofs/chains

import ./budget { Budget, find_within }
import ./triples { Fact, Triples }

// Forwards is from a fact's subject to its object.
pub type Direction = forwards | backwards

// Returns the nodes that one or more facts of the relation lead to from `start`. It searches with a
// queue, so a long chain uses no stack, and it queues a node only the first time that it's reached.
// Given goals, it stops once it has reached them all, and may then leave out other nodes.
pub fn reach<N: Key + Ordered + Copy + Owned, R: Key + Ordered + Copy + Owned>(
  triples: Triples<N, R, N>,
  start: N,
  relation: R,
  direction: Direction,
  goals: Set<N>?,
  edit budget: Budget,
) -> Set<N> {
  claim if succeeds {
    every node: N {
      if goals is not some(sought) or sought.has(node) {
        result.has(node) == reaches(triples, start, relation, node, direction)
      }
    }
  }

  claim if (old budget).left is none { succeeds and budget.left is none }
  claim terminates

  var reached = Set<N>(), missing = goals else Set<N>(), queue: List<N> = [start], done = 0
  while done < queue.size {
    invariant 0 <= done <= queue.size and queue.size == reached.size + 1 and queue[0] == start
    invariant every node: N {
      reached.has(node) == any i in 1..queue.size { queue[i] == node }
    }

    invariant every node: N {
      if reached.has(node) { reaches(triples, start, relation, node, direction) }
    }

    invariant every i in 0..done {
      every next: N {
        if is_step(triples, queue[i], relation, next, direction) { reached.has(next) }
      }
    }

    invariant every node: N {
      missing.has(node) == (goals is some(sought) and sought.has(node) and not reached.has(node))
    }

    decreases (1 << 48) - done

    found = neighbors(triples, queue[done], relation, direction, edit budget)
    spec from = queue[done]
    prove every next in found { reaches(triples, start, relation, next, direction) } by {
      step_extends_chain(triples, start, from, relation, next, direction)
    }

    spec before = queue
    for at, next in found {
      invariant before.is_prefix_of(queue) and queue.size == reached.size + 1
      invariant every node: N {
        reached.has(node) == any i in 1..queue.size { queue[i] == node }
      }

      invariant every node: N {
        if reached.has(node) { reaches(triples, start, relation, node, direction) }
      }

      invariant every i in 0..done {
        every other: N {
          if is_step(triples, before[i], relation, other, direction) { reached.has(other) }
        }
      }

      invariant every i in 0..at { reached.has(found[i]) }
      invariant every node: N {
        missing.has(node) == (goals is some(sought) and sought.has(node) and not reached.has(node))
      }

      if reached.add(next) { queue.push(next) }
      if missing.swap_remove(next) and missing.is_empty() { return reached }
    }

    done += 1
  }

  prove every node: N {
    if reaches(triples, start, relation, node, direction) { reached.has(node) }
  } by {
    chains_stay_inside(triples, start, relation, node, direction, reached)
  }

  reached
}

fn neighbors<N: Key + Ordered + Copy + Owned, R: Key + Ordered + Copy + Owned>(
  triples: Triples<N, R, N>,
  node: N,
  relation: R,
  direction: Direction,
  edit budget: Budget,
) -> List<N> {
  claim if succeeds {
    every next: N {
      result.has(next) == is_step(triples, node, relation, next, direction)
    }
  }

  claim if (old budget).left is none { succeeds and budget.left is none }

  match direction {
    :forwards => {
      facts = find_within(triples, node, relation, none, edit budget)
      prove every object: N {
        if triples.has(node, relation, object) {
          facts.has(Fact { subject: node, relation, object })
        }
      }

      facts.map(fact => fact.object)
    }
    :backwards => {
      facts = find_within(triples, none, relation, node, edit budget)
      prove every subject: N {
        if triples.has(subject, relation, node) {
          facts.has(Fact { subject, relation, object: node })
        }
      }

      facts.map(fact => fact.subject)
    }
  }
}

// The claims are written in these terms, which are never compiled.

pub spec data Trail<N> { nodes: List<N> }

// Whether one or more facts of the relation lead, end to end, from the subject to the object.
pub spec fn leads<N: Key + Ordered + Copy + Owned, R: Key + Ordered + Copy + Owned>(
  triples: Triples<N, R, N>,
  subject: N,
  relation: R,
  object: N,
) -> Bool {
  opaque
  any trail: Trail<N> { is_chain(triples, subject, relation, object, trail) }
}

pub spec fn is_chain<N: Key + Ordered + Copy + Owned, R: Key + Ordered + Copy + Owned>(
  triples: Triples<N, R, N>,
  subject: N,
  relation: R,
  object: N,
  trail: Trail<N>,
) -> Bool {
  nodes = trail.nodes
  nodes.size >= 2
    and nodes[0] == subject
    and nodes[nodes.size - 1] == object
    and every i in 1..nodes.size { triples.has(nodes[i - 1], relation, nodes[i]) }
}

pub spec fn reaches<N: Key + Ordered + Copy + Owned, R: Key + Ordered + Copy + Owned>(
  triples: Triples<N, R, N>,
  near: N,
  relation: R,
  far: N,
  direction: Direction,
) -> Bool {
  match direction {
    :forwards => leads(triples, near, relation, far)
    :backwards => leads(triples, far, relation, near)
  }
}

spec fn is_step<N: Key + Ordered + Copy + Owned, R: Key + Ordered + Copy + Owned>(
  triples: Triples<N, R, N>,
  near: N,
  relation: R,
  far: N,
  direction: Direction,
) -> Bool {
  match direction {
    :forwards => triples.has(near, relation, far)
    :backwards => triples.has(far, relation, near)
  }
}
