// Lemmas that say why a question can forget the unknowns that it has finished with.

part of progress

proof fn dropping_keeps_answers<N: Key + Ordered + Copy + Owned, R: Key + Ordered + Copy + Owned>(
  triples: Triples<N, R, N>,
  wanted: [Text],
  rows: [Row<N, R>],
  kept: [Row<N, R>],
  pending: [Clause<N, R>],
  needed: Set<Text>,
  answer: [Value<N, R>],
) {
  require kept.size == rows.size
  require every i, row in rows { is_cut_from(kept[i], row, needed) }
  require covers(needed, wanted, pending)

  claim can_give(triples, wanted, kept, pending, answer)
    == can_give(triples, wanted, rows, pending, answer)

  prove every guess: Guess<N, R> {
    if any_allows(rows, guess) { any_allows(kept, guess) }
  }

  // A guess that suits a shortened row can take back the values that were dropped.
  prove every guess: Guess<N, R> {
    every i in 0..rows.size {
      if kept[i].allows(guess)
          and all_hold(triples, pending, guess)
          and reads_as(guess, wanted, answer) {
        can_give(triples, wanted, rows, pending, answer)
      }
    }
  } by {
    restored = rows[i].imposed_on(guess)
    prove every name: Text {
      if needed.has(name) { restored.get(name) == guess.get(name) }
    }

    prove every clause in pending { holds(triples, clause, restored) } by {
      only_own_unknowns_matter(triples, clause, guess, restored)
    }

    prove rows[i].allows(restored)
    prove any_allows(rows, restored)
      and all_hold(triples, pending, restored)
      and reads_as(restored, wanted, answer)
  }
}

spec fn is_cut_from<N: Key + Copy + Owned, R: Key + Copy + Owned>(
  short: Row<N, R>,
  row: Row<N, R>,
  needed: Set<Text>,
) -> Bool {
  every name: Text {
    short.get(name) == if needed.has(name) { row.get(name) } else { none }
  }
}

spec fn covers<N, R>(needed: Set<Text>, wanted: [Text], pending: [Clause<N, R>]) -> Bool {
  every name: Text {
    if wanted.has(name) or any clause in pending { clause.mentions(name) } { needed.has(name) }
  }
}

proof fn only_own_unknowns_matter<N: Key + Ordered + Copy + Owned, R: Key + Ordered + Copy + Owned>(
  triples: Triples<N, R, N>,
  clause: Clause<N, R>,
  a: Guess<N, R>,
  b: Guess<N, R>,
) {
  require every name: Text {
    if clause.mentions(name) { a.get(name) == b.get(name) }
  }

  claim is_matched(triples, clause, a) == is_matched(triples, clause, b)
}
