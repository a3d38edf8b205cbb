// Applies one clause to a question's partial answers.

import ./budget { Budget, find_within }
import ./clause { Clause, Part }
import ./reach { Direction, reach }
import ./row { Row }
import ./triples { Triples }

// Whether the row has the values that `join` needs. A denied clause needs all of its unknowns, and
// a chain needs the end that it starts from. A plain clause is only joined forwards.
pub fn is_ready<N: Key + Copy + Owned, R: Key + Copy + Owned>(
  row: Row<N, R>,
  clause: Clause<N, R>,
  direction: Direction,
) -> Bool {
  if clause.is_denied and not row.settles(clause) { return false }
  match clause.link {
    :plain(_) => direction == :forwards
    :chain(_) => row.node_for(clause.ends(direction).0) is not none
  }
}

// Returns each way of extending one of the rows so that the clause holds, or fails if that
// would go over the budget.
pub fn join<N: Key + Ordered + Copy + Owned, R: Key + Ordered + Copy + Owned>(
  triples: Triples<N, R, N>,
  rows: [Row<N, R>],
  clause: Clause<N, R>,
  direction: Direction,
  edit budget: Budget,
) -> List<Row<N, R>> {
  match clause.link {
    :plain(_) => rows.flat_map(row => join_plain(triples, row, clause, edit budget))
    :chain(relation) => join_chain(triples, rows, clause, relation, direction, edit budget)
  }
}

fn join_plain<N: Key + Ordered + Copy + Owned, R: Key + Ordered + Copy + Owned>(
  triples: Triples<N, R, N>,
  row: Row<N, R>,
  clause: Clause<N, R>,
  edit budget: Budget,
) -> List<Row<N, R>> {
  subject = row.node_for(clause.subject)
  relation = row.relation_for(clause.relation())
  object = row.node_for(clause.object)
  if row.settles(clause) {
    budget.spend(1)
    is_matched = triples.count(subject, relation, object) > 0
    return if is_matched != clause.is_denied { [row] } else { [] }
  }

  if clause.is_denied { panic("a denied clause waits for its unknowns") }
  find_within(triples, subject, relation, object, edit budget)
    .filter_map(fact => row.with_fact(clause, fact))
}

// Rows that start the chain from the same node share one search.
fn join_chain<N: Key + Ordered + Copy + Owned, R: Key + Ordered + Copy + Owned>(
  triples: Triples<N, R, N>,
  rows: [Row<N, R>],
  clause: Clause<N, R>,
  relation: R,
  direction: Direction,
  edit budget: Budget,
) -> List<Row<N, R>> {
  (near, far) = clause.ends(direction)
  groups = rows.group_by(row => row.node_for(near) else panic("a chain waits for its start"))

  var joined = List<Row<N, R>>()
  for start, group in groups {
    reached = reach(triples, start, relation, direction, goals_of(group, far), edit budget)
    for row in group {
      if row.node_for(far) is some(goal) {
        if reached.has(goal) != clause.is_denied { joined.push(row) }
      } else {
        if clause.is_denied { panic("a denied clause waits for its unknowns") }
        budget.spend(reached.size)
        joined.append(reached.filter_map(node => row.with_node(far, node)))
      }
    }
  }

  joined
}

// Returns the nodes that the rows have for a chain's far end, or none if that's still unknown.
fn goals_of<N: Key + Copy + Owned, R: Key + Copy + Owned>(
  rows: [Row<N, R>],
  far: Part<N>,
) -> Set<N>? {
  var goals = Set<N>()
  for row in rows { goals.add(try row.node_for(far)) }
  goals
}
