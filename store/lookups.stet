// Looks up facts, with any of their parts left blank.

part of facts

// Returns the number of facts. A fact and its inverse count as two.
pub fn Store.size(self) -> Size { @triples.size() }

pub fn Store.has(self, subject: N, relation: R, object: N) -> Bool {
  @triples.has(subject, relation, object)
}

// Returns the facts that have the given parts, as in `find(subject: "key")`. A part that's left out
// matches anything.
pub fn Store.find(
  self,
  subject: N? = none,
  relation: R? = none,
  object: N? = none,
) -> List<Fact<N, R, N>> {
  claim every fact: Fact<N, R, N> {
    result.has(fact) == (@holds(fact) and matches(fact, subject, relation, object))
  }

  claim has_no_repeats(result)
  claim is_in_lookup_order(result, subject, relation, object)
  claim reads_one_stretch<N, R, N>(result.size)

  @triples.find(subject, relation, object)
}

// Returns how many facts `find` would, without copying or visiting them.
pub fn Store.count(self, subject: N? = none, relation: R? = none, object: N? = none) -> Int {
  claim result == @find(subject, relation, object).size
  claim if subject is none and relation is none and object is none { result == @size() }
  claim reads_one_stretch<N, R, N>(result)

  @triples.count(subject, relation, object)
}
