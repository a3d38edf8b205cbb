// Makes clauses, and answers questions about the facts. question.stet does the work.

part of facts

// Returns each choice of values for the wanted unknowns with which every clause can hold, once, in
// ascending order. An answer's values are in the order of `wanted`. The clauses can be in any
// order.
pub fn Store.ask(self, wanted: [Text], clauses: [Clause<N, R>]) -> List<List<Value<N, R>>>
    fails Refusal {
  claim succeeds == is_acceptable(wanted, clauses)
  claim if fails refusal { refusal.is_true_of(wanted, clauses) }
  claim if succeeds {
    every answer: List<Value<N, R>> {
      result.has(answer) == is_answer(@triples, wanted, clauses, answer)
    }
  }

  claim if succeeds { has_no_repeats(result) and is_in_answer_order(result) }
  claim terminates

  question.ask(@triples, wanted, clauses)
}

// Makes a clause that holds if the store has such a fact, as in
// `plain(:unknown("thing"), :value("opens"), :blank)`.
pub fn plain<N: Owned, R: Owned>(
  take subject: Part<N>,
  take relation: Part<R>,
  take object: Part<N>,
) -> Clause<N, R> {
  claim identical(result.subject, old subject) and identical(result.object, old object)
  claim result.link is :plain(kept) and identical(kept, old relation) and not result.is_denied

  Clause { subject, link: :plain(relation), object, is_denied: false }
}

// Makes a clause that holds if one or more facts of the relation lead, end to end, from the subject
// to the object.
pub fn chain<N: Owned, R: Owned>(
  take subject: Part<N>,
  take relation: R,
  take object: Part<N>,
) -> Clause<N, R> {
  claim identical(result.subject, old subject) and identical(result.object, old object)
  claim result.link is :chain(kept) and identical(kept, old relation) and not result.is_denied

  Clause { subject, link: :chain(relation), object, is_denied: false }
}

// Makes a clause that holds just when the given one doesn't.
pub fn denied<N: Owned, R: Owned>(take given: Clause<N, R>) -> Clause<N, R> {
  claim identical(result, Clause { ..old given, is_denied: not (old given).is_denied })

  Clause { ..given, is_denied: not given.is_denied }
}
