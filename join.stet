// Applies one clause to a question's partial answers.

import ./clause { Clause }
import ./row { Row }
import ./triples { Triples }

// Returns each way of extending one of the rows so that the clause holds.
pub fn join<N: Key + Ordered + Copy + Owned, R: Key + Ordered + Copy + Owned>(
  triples: Triples<N, R, N>,
  rows: [Row<N, R>],
  clause: Clause<N, R>,
) -> List<Row<N, R>> {
  var joined = List<Row<N, R>>()
  for row in rows {
    subject = row.nodes.value_of(clause.subject)
    relation = row.relations.value_of(clause.relation)
    object = row.nodes.value_of(clause.object)
    if row.settles(clause) {
      if (triples.count(subject, relation, object) > 0) != clause.is_denied { joined.push(row) }
    } else {
      if clause.is_denied { panic("a denied clause waits for its unknowns") }
      for fact in triples.find(subject, relation, object) {
        if row.with_fact(clause, fact) is some(longer) { joined.push(longer) }
      }
    }
  }

  joined
}
