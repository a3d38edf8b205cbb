// Answers a question by joining its clauses, one at a time, to a list of partial answers.

part proofs/answers

import ./clause { Clause, Refusal, check_question, is_acceptable }
import ./meaning {
  comes_before, is_less, Guess, all_hold, fits_node, holds, is_answer, is_in_answer_order,
  is_matched, reads_as,
}
import ./plan { finish }
import ./progress { Progress, can_give }
import ./reach { chain_has_ends, fact_is_chain, leads }
import ./row { Row, any_allows }
import ./terms { has_no_repeats }
import ./triples { Triples }
import ./value { Value }

pub fn ask<N: Key + Ordered + Copy + Owned, R: Key + Ordered + Copy + Owned>(
  triples: Triples<N, R, N>,
  wanted: [Text],
  clauses: [Clause<N, R>],
) -> List<List<Value<N, R>>> fails Refusal {
  claim succeeds == is_acceptable(wanted, clauses)
  claim if fails refusal { refusal.is_true_of(wanted, clauses) }
  claim if succeeds {
    every answer: List<Value<N, R>> {
      result.has(answer) == is_answer(triples, wanted, clauses, answer)
    }
  }

  claim if succeeds { has_no_repeats(result) and is_in_answer_order(result) }
  claim terminates

  check_question(wanted, clauses)

  start = Progress<N, R> { rows: [Row.new()], pending: all_simplified(clauses) }
  prove every guess: Guess<N, R> { any_allows(start.rows, guess) } by {
    prove start.rows[0].allows(guess)
  }

  prove every answer: List<Value<N, R>> {
    can_give(triples, wanted, start.rows, start.pending, answer)
      == is_answer(triples, wanted, clauses, answer)
  }

  last = finish(triples, wanted, start)
  answers = last.rows.map(row => answer_of(row, wanted))
  prove every answer: List<Value<N, R>> {
    answers.has(answer) == can_give(triples, wanted, last.rows, last.pending, answer)
  } by {
    finished_rows_are_answers(triples, wanted, last.rows, last.pending, answers, answer)
  }

  in_order(answers)
}

fn all_simplified<N: Key + Ordered + Copy + Owned, R: Key + Ordered + Copy + Owned>(
  clauses: [Clause<N, R>],
) -> List<Clause<N, R>> {
  claim every triples: Triples<N, R, N>, guess: Guess<N, R> {
    all_hold(triples, result, guess) == all_hold(triples, clauses, guess)
  }

  var simple = List<Clause<N, R>>()
  for at, clause in clauses {
    invariant every triples: Triples<N, R, N>, guess: Guess<N, R> {
      all_hold(triples, simple, guess) == every i in 0..at { holds(triples, clauses[i], guess) }
    }

    simple.append(simplified(clause))
  }

  simple
}

// Returns clauses that together hold just when this one does. No chain among them has a blank end,
// and a chain between two unknowns comes with a plain clause that finds where it can start.
fn simplified<N: Key + Ordered + Copy + Owned, R: Key + Ordered + Copy + Owned>(
  clause: Clause<N, R>,
) -> List<Clause<N, R>> {
  claim every triples: Triples<N, R, N>, guess: Guess<N, R> {
    all_hold(triples, result, guess) == holds(triples, clause, guess)
  }

  :chain(relation) = clause.link else return [clause]
  one_fact = Clause { ..clause, link: :plain(:value(relation)) }

  // Some chain leaves a node just if some fact does, and the same goes for arriving.
  if clause.subject is :blank or clause.object is :blank {
    prove every triples: Triples<N, R, N>, guess: Guess<N, R> {
      is_matched(triples, one_fact, guess) == is_matched(triples, clause, guess)
    } by {
      one_fact_settles_blank_end(triples, clause, relation, guess)
    }

    return [one_fact]
  }

  has_no_start =
    not clause.is_denied and clause.subject is :unknown(_) and clause.object is :unknown(_)
  if not has_no_start { return [clause] }

  first_fact = Clause { ..one_fact, object: :blank }
  prove every triples: Triples<N, R, N>, guess: Guess<N, R> {
    if is_matched(triples, clause, guess) { is_matched(triples, first_fact, guess) }
  } by {
    open_ended = Clause { ..clause, object: :blank }
    prove is_matched(triples, open_ended, guess)
    one_fact_settles_blank_end(triples, open_ended, relation, guess)
  }

  [clause, first_fact]
}

fn answer_of<N: Key + Copy + Owned, R: Key + Copy + Owned>(
  row: Row<N, R>,
  wanted: [Text],
) -> List<Value<N, R>> {
  claim is_read_from(result, row, wanted)

  wanted.map(name => row.get(name) else panic("a wanted unknown is in an undenied clause"))
}

fn in_order<N: Key + Ordered + Copy + Owned, R: Key + Ordered + Copy + Owned>(
  take answers: List<List<Value<N, R>>>,
) -> List<List<Value<N, R>>> {
  proved require every answer in answers { answer.size == answers[0].size }

  claim every answer: List<Value<N, R>> { result.has(answer) == (old answers).has(answer) }
  claim has_no_repeats(result) and is_in_answer_order(result)

  prove every a in answers {
    every b in answers { a == b or comes_before(a, b) or comes_before(b, a) }
  } by {
    one_comes_first(a, b)
  }

  prove every a in answers {
    every b in answers {
      every c in answers {
        if comes_before(a, b) and comes_before(b, c) { comes_before(a, c) }
      }
    }
  } by {
    order_is_transitive(a, b, c)
  }

  prove every a in answers { not comes_before(a, a) }

  var distinct = answers
  distinct.sort_with((a, b) => is_before(a, b))
  distinct.dedup()
  distinct
}

fn is_before<N: Ordered + Copy + Owned, R: Ordered + Copy + Owned>(
  a: [Value<N, R>],
  b: [Value<N, R>],
) -> Bool {
  claim result == comes_before(a, b)

  for at in 0..min(a.size, b.size) {
    invariant every i in 0..at { a[i] == b[i] }

    if a[at] != b[at] { return a[at].is_before(b[at]) }
  }

  false
}
