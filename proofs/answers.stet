// Lemmas about how a question starts and ends.

part of question

proof fn one_fact_settles_blank_end<N: Key + Ordered + Copy + Owned, R: Key + Ordered + Copy + Owned>(
  triples: Triples<N, R, N>,
  clause: Clause<N, R>,
  relation: R,
  guess: Guess<N, R>,
) {
  require clause.link == :chain(relation), clause.subject is :blank or clause.object is :blank

  claim is_matched(triples, Clause { ..clause, link: :plain(:value(relation)) }, guess)
    == is_matched(triples, clause, guess)

  prove every s: N, o: N {
    if triples.has(s, relation, o) { leads(triples, s, relation, o) }
  } by {
    fact_is_chain(triples, s, relation, o)
  }

  // The other way round, a chain's first fact or its last one fits, since the blank takes any node.
  prove every s: N, o: N {
    if leads(triples, s, relation, o)
        and fits_node(clause.subject, s, guess)
        and fits_node(clause.object, o, guess) {
      is_matched(triples, Clause { ..clause, link: :plain(:value(relation)) }, guess)
    }
  } by {
    // This lemma is why a chain has a first fact and a last one.
    chain_has_ends(triples, s, relation, o)
  }
}

spec fn is_read_from<N: Key + Copy + Owned, R: Key + Copy + Owned>(
  answer: [Value<N, R>],
  row: Row<N, R>,
  wanted: [Text],
) -> Bool {
  answer.size == wanted.size and every i, name in wanted { row.get(name) == answer[i] }
}

proof fn finished_rows_are_answers<N: Key + Ordered + Copy + Owned, R: Key + Ordered + Copy + Owned>(
  triples: Triples<N, R, N>,
  wanted: [Text],
  rows: [Row<N, R>],
  pending: [Clause<N, R>],
  answers: [List<Value<N, R>>],
  answer: List<Value<N, R>>,
) {
  require pending.is_empty() or rows.is_empty(), answers.size == rows.size
  require every i, row in rows { is_read_from(answers[i], row, wanted) }

  claim answers.has(answer) == can_give(triples, wanted, rows, pending, answer)

  prove every i in 0..rows.size {
    if answers[i] == answer { can_give(triples, wanted, rows, pending, answer) }
  } by {
    guess = rows[i].imposed_on(Guess<N, R>())
    prove rows[i].allows(guess)
    prove any_allows(rows, guess)
      and all_hold(triples, pending, guess)
      and reads_as(guess, wanted, answer)
  }

  prove every guess: Guess<N, R> {
    every i in 0..rows.size {
      if rows[i].allows(guess) and reads_as(guess, wanted, answer) { answers[i] == answer }
    }
  }
}

proof fn one_comes_first<N: Ordered + Copy + Owned, R: Ordered + Copy + Owned>(
  a: [Value<N, R>],
  b: [Value<N, R>],
) {
  require a.size == b.size

  claim a == b or comes_before(a, b) or comes_before(b, a)
}

proof fn order_is_transitive<N: Ordered + Copy + Owned, R: Ordered + Copy + Owned>(
  a: [Value<N, R>],
  b: [Value<N, R>],
  c: [Value<N, R>],
) {
  require comes_before(a, b), comes_before(b, c)

  claim comes_before(a, c)
}
