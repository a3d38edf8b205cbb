// Answers a question by joining its clauses, one at a time, to a list of partial answers.

import ./clause { Clause, Refusal, check_question, is_acceptable }
import ./plan { Progress, advance }
import ./row { Row }
import ./triples { Triples }
import ./value { Value, sort_key }

pub fn ask<N: Key + Ordered + Copy + Owned, R: Key + Ordered + Copy + Owned>(
  triples: Triples<N, R, N>,
  wanted: [Text],
  clauses: [Clause<N, R>],
) -> List<List<Value<N, R>>> fails Refusal {
  claim succeeds == is_acceptable(wanted, clauses)
  claim if fails refusal { refusal.is_true_of(wanted, clauses) }

  check_question(wanted, clauses)

  pending = clauses.flat_map(clause => clause.simplified())
  var progress = Progress<N, R> { rows: [Row.new()], pending }
  while not progress.pending.is_empty() and not progress.rows.is_empty() {
    progress = advance(triples, wanted, progress)
  }

  var answers = progress.rows.map(row => answer_of(row, wanted))
  answers.sort_by(answer => answer.map(sort_key))
  answers
}

fn answer_of<N: Key + Copy + Owned, R: Key + Copy + Owned>(
  row: Row<N, R>,
  wanted: [Text],
) -> List<Value<N, R>> {
  wanted.map(name => row.get(name) else panic("a wanted unknown is in an undenied clause"))
}
