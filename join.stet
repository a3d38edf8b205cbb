// Applies one clause to a question's partial answers.

import ./budget { Budget, find_within }
import ./clause { Clause, Part }
import ./meaning { Guess, fits_node, holds, is_matched }
import ./reach { Direction, reach, reaches }
import ./row { Row, any_allows, is_bound_to }
import ./terms { fits }
import ./triples { Fact, Triples }

// Whether the row has the values that `join` needs. A denied clause needs all of its unknowns, and
// a chain needs the end that it starts from. A plain clause is only joined forwards.
pub fn is_ready<N: Key + Copy + Owned, R: Key + Copy + Owned>(
  row: Row<N, R>,
  clause: Clause<N, R>,
  direction: Direction,
) -> Bool {
  if clause.is_denied and not row.settles(clause) { return false }
  match clause.link {
    :plain(_) => direction == :forwards
    :chain(_) => row.node_for(clause.ends(direction).0) is not none
  }
}

// Returns each way of extending one of the rows so that the clause holds, or fails if that
// would go over the budget.
pub fn join<N: Key + Ordered + Copy + Owned, R: Key + Ordered + Copy + Owned>(
  triples: Triples<N, R, N>,
  rows: [Row<N, R>],
  clause: Clause<N, R>,
  direction: Direction,
  edit budget: Budget,
) -> List<Row<N, R>> {
  claim if succeeds {
    every guess: Guess<N, R> {
      any_allows(result, guess) == (any_allows(rows, guess) and holds(triples, clause, guess))
    }
  }

  claim if (old budget).left is none { succeeds and budget.left is none }

  match clause.link {
    :plain(_) => rows.flat_map(row => join_plain(triples, row, clause, edit budget))
    :chain(relation) => join_chain(triples, rows, clause, relation, direction, edit budget)
  }
}

fn join_plain<N: Key + Ordered + Copy + Owned, R: Key + Ordered + Copy + Owned>(
  triples: Triples<N, R, N>,
  row: Row<N, R>,
  clause: Clause<N, R>,
  edit budget: Budget,
) -> List<Row<N, R>> {
  proved require clause.link is :plain(_)

  claim if succeeds {
    every guess: Guess<N, R> {
      any_allows(result, guess) == (row.allows(guess) and holds(triples, clause, guess))
    }
  }

  claim if (old budget).left is none { succeeds and budget.left is none }

  subject = row.node_for(clause.subject)
  relation = row.relation_for(clause.relation())
  object = row.node_for(clause.object)
  if row.settles(clause) {
    budget.spend(1)
    has_match = triples.has_match(subject, relation, object)
    return if has_match != clause.is_denied { [row] } else { [] }
  }

  if clause.is_denied { panic("a denied clause waits for its unknowns") }
  facts = find_within(triples, subject, relation, object, edit budget)
  prove every s: N, r: R, o: N {
    if triples.has(s, r, o) and fits(subject, s) and fits(relation, r) and fits(object, o) {
      facts.has(Fact { subject: s, relation: r, object: o })
    }
  }

  prove every guess: Guess<N, R> {
    if row.allows(guess) {
      is_matched(triples, clause, guess) == any fact in facts { is_bound_to(clause, fact, guess) }
    }
  } by {
    unfold is_matched(triples, clause, guess)
  }

  var joined = List<Row<N, R>>()
  for at, fact in facts {
    invariant every guess: Guess<N, R> {
      any_allows(joined, guess)
        == (row.allows(guess) and any i in 0..at { is_bound_to(clause, facts[i], guess) })
    }

    if row.with_fact(clause, fact) is some(longer) { joined.push(longer) }
  }

  joined
}

// Rows that start the chain from the same node share one search.
fn join_chain<N: Key + Ordered + Copy + Owned, R: Key + Ordered + Copy + Owned>(
  triples: Triples<N, R, N>,
  rows: [Row<N, R>],
  clause: Clause<N, R>,
  relation: R,
  direction: Direction,
  edit budget: Budget,
) -> List<Row<N, R>> {
  proved require clause.link == :chain(relation)

  claim if succeeds {
    every guess: Guess<N, R> {
      any_allows(result, guess) == (any_allows(rows, guess) and holds(triples, clause, guess))
    }
  }

  claim if (old budget).left is none { succeeds and budget.left is none }

  near = clause.ends(direction).0
  groups = rows.group_by(row => row.node_for(near) else panic("a chain waits for its start"))

  var joined = List<Row<N, R>>()
  for start, group in groups {
    invariant every guess: Guess<N, R> {
      any_allows(joined, guess)
        == (holds(triples, clause, guess) and any row in rows {
          row.allows(guess) and row.node_for(near) is some(own) and not _rest.has(own)
        })
    }

    prove every row in group { rows.has(row) and row.node_for(near) == start }
    prove every row in rows {
      if row.node_for(near) == start { group.has(row) }
    }

    joined.append(join_group(triples, group, clause, relation, direction, start, edit budget))
  }

  joined
}

fn join_group<N: Key + Ordered + Copy + Owned, R: Key + Ordered + Copy + Owned>(
  triples: Triples<N, R, N>,
  rows: [Row<N, R>],
  clause: Clause<N, R>,
  relation: R,
  direction: Direction,
  start: N,
  edit budget: Budget,
) -> List<Row<N, R>> {
  proved require clause.link == :chain(relation)
  proved require every row in rows { row.node_for(clause.ends(direction).0) == start }

  claim if succeeds {
    every guess: Guess<N, R> {
      any_allows(result, guess) == (any_allows(rows, guess) and holds(triples, clause, guess))
    }
  }

  claim if (old budget).left is none { succeeds and budget.left is none }

  far = clause.ends(direction).1
  reached = reach(triples, start, relation, direction, goals_of(rows, far), edit budget)

  var joined = List<Row<N, R>>()
  for at, row in rows {
    invariant every guess: Guess<N, R> {
      any_allows(joined, guess)
        == (holds(triples, clause, guess) and any i in 0..at { rows[i].allows(guess) })
    }

    prove every guess: Guess<N, R> {
      if row.allows(guess) {
        is_matched(triples, clause, guess) == any node in reached { fits_node(far, node, guess) }
      }
    } by {
      prove fits_node(clause.ends(direction).0, start, guess)
      chain_from_known_end(triples, clause, relation, direction, start, guess)
      prove every node: N {
        if fits_node(far, node, guess) {
          reached.has(node) == reaches(triples, start, relation, node, direction)
        }
      }
    }

    if row.node_for(far) is some(goal) {
      if reached.has(goal) != clause.is_denied { joined.push(row) }
    } else {
      if clause.is_denied { panic("a denied clause waits for its unknowns") }
      budget.spend(reached.size)
      joined.append(reached.filter_map(node => row.with_node(far, node)))
    }
  }

  joined
}

// Returns the nodes that the rows have for a chain's far end, or none if that's still unknown.
fn goals_of<N: Key + Copy + Owned, R: Key + Copy + Owned>(
  rows: [Row<N, R>],
  far: Part<N>,
) -> Set<N>? {
  claim if result is some(goals) {
    every row in rows { row.node_for(far) is some(goal) and goals.has(goal) }
  }

  var goals = Set<N>()
  for row in rows { goals.add(try row.node_for(far)) }
  goals
}

proof fn chain_from_known_end<N: Key + Ordered + Copy + Owned, R: Key + Ordered + Copy + Owned>(
  triples: Triples<N, R, N>,
  clause: Clause<N, R>,
  relation: R,
  direction: Direction,
  start: N,
  guess: Guess<N, R>,
) {
  require clause.link == :chain(relation)
  require clause.ends(direction).0 is not :blank, fits_node(clause.ends(direction).0, start, guess)

  claim is_matched(triples, clause, guess) == any node: N {
    reaches(triples, start, relation, node, direction)
      and fits_node(clause.ends(direction).1, node, guess)
  }
}
