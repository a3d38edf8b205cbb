// Answers a question by joining its clauses, one at a time, to a list of partial answers.

import ./clause { Clause, Refusal, check_question }
import ./plan { Progress, advance }
import ./row { Row }
import ./triples { Triples }

// What an answer gives for one unknown.
pub type Value<N, R> = node(N) | relation(R)

pub fn Value.as_node<N: Copy + Owned, R>(self) -> N? {
  if self is :node(node) { node } else { none }
}

pub fn Value.as_relation<N, R: Copy + Owned>(self) -> R? {
  if self is :relation(relation) { relation } else { none }
}

pub Value<N: Shown, R: Shown> is Shown {
  fn text(self) -> Text {
    match self {
      :node(node) => "{node}"
      :relation(relation) => "{relation}"
    }
  }
}

pub fn ask<N: Key + Ordered + Copy + Owned, R: Key + Ordered + Copy + Owned>(
  triples: Triples<N, R, N>,
  wanted: [Text],
  clauses: [Clause<N, R>],
) -> List<List<Value<N, R>>> fails Refusal {
  check_question(wanted, clauses)

  pending = clauses.flat_map(clause => clause.simplified())
  var progress = Progress<N, R> { rows: [Row.new()], pending }
  while not progress.pending.is_empty() and not progress.rows.is_empty() {
    progress = advance(triples, wanted, progress)
  }

  var answers = progress.rows.map(row => wanted.map(name => value_in(row, name)))
  answers.sort_by(answer => answer.map(sort_key))
  answers
}

fn value_in<N: Copy + Owned, R: Copy + Owned>(row: Row<N, R>, name: Text) -> Value<N, R> {
  if row.nodes.get(name) is some(node) { return :node(node) }
  :relation(row.relations.get(name) else panic("a wanted unknown is in an undenied clause"))
}

// A variant has no order of its own. An unknown is of one kind in every answer, so only one of
// these lists decides.
fn sort_key<N: Copy + Owned, R: Copy + Owned>(value: Value<N, R>) -> (List<N>, List<R>) {
  match value {
    :node(node) => ([node], [])
    :relation(relation) => ([], [relation])
  }
}
