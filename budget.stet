// Limits one try at a clause, so that a question can back out of a costly one and try another.

import ./triples { Fact, Triples, matches }

// Work is counted in lookups, facts read and rows made. With none for `left`, there's no limit.
pub data Budget { left: Int? }

pub data OverBudget {}

// Pays for work that's about to be done.
pub fn Budget.spend(edit self, work: Int) fails OverBudget {
  require work >= 0

  claim if (old self).left is none { succeeds and @left is none }

  left = @left else return
  if work > left { fail OverBudget {} }
  @left = left - work
}

// Returns the facts that match. It counts them first, so it fails without reading any.
pub fn find_within<N: Key + Ordered + Copy + Owned, R: Key + Ordered + Copy + Owned>(
  triples: Triples<N, R, N>,
  subject: N?,
  relation: R?,
  object: N?,
  edit budget: Budget,
) -> List<Fact<N, R, N>> fails OverBudget {
  claim if (old budget).left is none { succeeds and budget.left is none }
  claim if succeeds {
    every fact: Fact<N, R, N> {
      result.has(fact)
        == (triples.has(fact.subject, fact.relation, fact.object)
          and matches(fact, subject, relation, object))
    }
  }

  if budget.left is not none { budget.spend(1 + triples.count(subject, relation, object)) }
  triples.find(subject, relation, object)
}
