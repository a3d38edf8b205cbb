// Lemmas about chains of facts.

part of reach

pub proof fn fact_is_chain<N: Key + Ordered + Copy + Owned, R: Key + Ordered + Copy + Owned>(
  triples: Triples<N, R, N>,
  subject: N,
  relation: R,
  object: N,
) {
  require triples.has(subject, relation, object)

  claim leads(triples, subject, relation, object)

  prove is_chain(triples, subject, relation, object, Trail { nodes: [subject, object] })
}

pub proof fn chain_has_ends<N: Key + Ordered + Copy + Owned, R: Key + Ordered + Copy + Owned>(
  triples: Triples<N, R, N>,
  subject: N,
  relation: R,
  object: N,
) {
  require leads(triples, subject, relation, object)

  claim any second: N { triples.has(subject, relation, second) }
  claim any last: N { triples.has(last, relation, object) }
}

proof fn chains_join<N: Key + Ordered + Copy + Owned, R: Key + Ordered + Copy + Owned>(
  triples: Triples<N, R, N>,
  subject: N,
  relation: R,
  middle: N,
  object: N,
) {
  require leads(triples, subject, relation, middle), leads(triples, middle, relation, object)

  claim leads(triples, subject, relation, object)

  prove every first: Trail<N>, second: Trail<N> {
    if is_chain(triples, subject, relation, middle, first)
        and is_chain(triples, middle, relation, object, second) {
      leads(triples, subject, relation, object)
    }
  } by {
    prove is_chain(triples, subject, relation, object, Trail {
      nodes: first.nodes + second.nodes[1..],
    })
  }
}

proof fn step_extends_chain<N: Key + Ordered + Copy + Owned, R: Key + Ordered + Copy + Owned>(
  triples: Triples<N, R, N>,
  start: N,
  from: N,
  relation: R,
  next: N,
  direction: Direction,
) {
  require from == start or reaches(triples, start, relation, from, direction)
  require is_step(triples, from, relation, next, direction)

  claim reaches(triples, start, relation, next, direction)

  if direction == :forwards {
    fact_is_chain(triples, from, relation, next)
    if from != start { chains_join(triples, start, relation, from, next) }
  } else {
    fact_is_chain(triples, next, relation, from)
    if from != start { chains_join(triples, next, relation, from, start) }
  }
}

// If no step leads out of a set, from the start or from inside it, then no chain does.
proof fn chains_stay_inside<N: Key + Ordered + Copy + Owned, R: Key + Ordered + Copy + Owned>(
  triples: Triples<N, R, N>,
  start: N,
  relation: R,
  end: N,
  direction: Direction,
  inside: Set<N>,
) {
  require is_closed(triples, start, relation, direction, inside)
  require reaches(triples, start, relation, end, direction)

  claim inside.has(end)

  if direction == :forwards {
    prove every trail: Trail<N> {
      if is_chain(triples, start, relation, end, trail) { inside.has(end) }
    } by {
      later_nodes_are_inside(triples, start, relation, end, trail, inside, trail.nodes.size - 1)
    }
  } else {
    prove every trail: Trail<N> {
      if is_chain(triples, end, relation, start, trail) { inside.has(end) }
    } by {
      earlier_nodes_are_inside(triples, end, relation, start, trail, inside, 0)
    }
  }
}

spec fn is_closed<N: Key + Ordered + Copy + Owned, R: Key + Ordered + Copy + Owned>(
  triples: Triples<N, R, N>,
  start: N,
  relation: R,
  direction: Direction,
  inside: Set<N>,
) -> Bool {
  every from: N, next: N {
    if (from == start or inside.has(from)) and is_step(triples, from, relation, next, direction) {
      inside.has(next)
    }
  }
}

proof fn later_nodes_are_inside<N: Key + Ordered + Copy + Owned, R: Key + Ordered + Copy + Owned>(
  triples: Triples<N, R, N>,
  subject: N,
  relation: R,
  object: N,
  trail: Trail<N>,
  inside: Set<N>,
  at: Int,
) {
  require is_chain(triples, subject, relation, object, trail), 1 <= at < trail.nodes.size
  require is_closed(triples, subject, relation, :forwards, inside)
  decreases at

  claim inside.has(trail.nodes[at])

  if at > 1 {
    later_nodes_are_inside(triples, subject, relation, object, trail, inside, at - 1)
  }
}

proof fn earlier_nodes_are_inside<N: Key + Ordered + Copy + Owned, R: Key + Ordered + Copy + Owned>(
  triples: Triples<N, R, N>,
  subject: N,
  relation: R,
  object: N,
  trail: Trail<N>,
  inside: Set<N>,
  at: Int,
) {
  require is_chain(triples, subject, relation, object, trail), 0 <= at < trail.nodes.size - 1
  require is_closed(triples, object, relation, :backwards, inside)
  decreases trail.nodes.size - at

  claim inside.has(trail.nodes[at])

  if at < trail.nodes.size - 2 {
    earlier_nodes_are_inside(triples, subject, relation, object, trail, inside, at + 1)
  }
}
