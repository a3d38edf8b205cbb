// Limits one try at a clause, so that a question can back out of a costly one and try another.

import ./triples { Fact, Triples }

// Work is counted in lookups, facts read and rows made. With none for `left`, there's no limit.
pub data Budget { left: Int? }

pub data OverBudget {}

// Pays for work that's about to be done.
pub fn Budget.spend(edit self, work: Int) fails OverBudget {
  proved require work >= 0

  left = @left else return
  if work > left { fail OverBudget {} }
  @left = left - work
}

// Returns the facts that match. It counts them first, so it fails without reading any.
pub fn find_within<N: Key + Ordered + Copy + Owned, R: Key + Ordered + Copy + Owned>(
  triples: Triples<N, R, N>,
  subject: N?,
  relation: R?,
  object: N?,
  edit budget: Budget,
) -> List<Fact<N, R, N>> fails OverBudget {
  if budget.left is not none { budget.spend(1 + triples.count(subject, relation, object)) }
  triples.find(subject, relation, object)
}
