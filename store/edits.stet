// Asserts and retracts facts, and keeps their inverses and single values in step.

part of facts

// What asserting a fact did.
pub data Change<N, R> {
  added: List<Fact<N, R, N>>,    // The fact and then its inverse, unless they were already there.
  removed: List<Fact<N, R, N>>,  // Each value that they replaced, followed by its inverse.
}

// Adds a fact and its inverse. If either is a new value for a single-valued relation, the old value
// is retracted, along with its own inverse. If the fact is already there, nothing changes.
pub fn Store.assert(edit self, subject: N, relation: R, object: N) -> Change<N, R> {
  spec asserted = Fact { subject, relation, object }

  claim every fact: Fact<N, R, N> {
    @holds(fact)
      == (@is_same_or_inverse(fact, asserted)
        or ((old self).holds(fact) and not @gives_way(fact, asserted)))
  }

  claim lists_gains(result.added, old self, self)
  claim lists_gains(result.removed, self, old self)
  claim @has_rules_of(old self)

  // A fact is listed before its inverse, and the subject's old value before the object's.
  claim result.added.is_empty() or result.added[0] == asserted
  claim @is_in_report_order(result.removed, asserted)

  // Whatever the rules, the newest fact wins, and facts about other nodes are safe.
  claim @has(subject, relation, object)
  claim every s: N, r: R, o: N {
    if s != subject and s != object and o != subject and o != object {
      @has(s, r, o) == (old self).has(s, r, o)
    }
  }

  // Nothing is lost unless a single-valued relation is involved.
  claim result.removed.is_empty()
    or @is_single_valued(relation)
    or (@inverse_of(relation) is some(inverse) and @is_single_valued(inverse))

  if @has(subject, relation, object) { return Change { added: [], removed: [] } }

  removed = @make_room_for_pair(subject, relation, object)
  prove every s: N, r: R, o: N {
    fact = Fact { subject: s, relation: r, object: o }
    @triples.has(s, r, o) == @holds(fact)
      and @holds(fact) == ((old self).has(s, r, o) and not @gives_way(fact, asserted))
  }

  added = @with_inverse(subject, relation, object)
  _ = @triples.add(subject, relation, object)
  if @inverses.get(relation) is some(inverse) { _ = @triples.add(object, inverse, subject) }
  Change { added, removed }
}

// Retracts the single values that a fact and its inverse would replace, and returns what went.
fn Store.make_room_for_pair(edit self, subject: N, relation: R, object: N) -> List<Fact<N, R, N>> {
  spec newer = Fact { subject, relation, object }

  claim every fact: Fact<N, R, N> {
    @holds(fact) == ((old self).holds(fact) and not @gives_way(fact, newer))
  }

  claim lists_gains(result, self, old self)
  claim @is_in_report_order(result, newer)
  claim @has_rules_of(old self)

  var removed = @make_room(subject, relation)
  prove every i, fact in removed {
    removed.has(fact) and not @holds(fact) and @place_in_report(fact, newer) == 1 + i
  }

  inverse = @inverse_of(relation) else return removed
  spec between = self
  more = @make_room(object, inverse)
  prove every i, fact in more {
    more.has(fact) and between.holds(fact) and @place_in_report(fact, newer) == 3 + i
  }

  removed.append(more)
  removed
}

// Retracts the subject's value if the relation is single-valued, and returns the facts that went.
fn Store.make_room(edit self, subject: N, relation: R) -> List<Fact<N, R, N>> {
  claim every fact: Fact<N, R, N> {
    @holds(fact) == ((old self).holds(fact) and not @occupies(fact, subject, relation))
  }

  claim lists_gains(result, self, old self)
  claim result.size <= 2
  claim result.is_empty() or (result[0].subject == subject and result[0].relation == relation)
  claim @has_rules_of(old self)

  if not @is_single_valued(relation) { return [] }
  values = @find(subject, relation)
  prove every o: N {
    if @has(subject, relation, o) { values.has(Fact { subject, relation, object: o }) }
  }

  value = values.first() else return []
  prove values.has(value)

  // It's the only value, so nothing is in the way but it and its inverse.
  prove every o: N { @has(subject, relation, o) == (o == value.object) }
  prove every fact: Fact<N, R, N> {
    (@holds(fact) and @occupies(fact, subject, relation)) == @is_same_or_inverse(fact, value)
  }

  @retract(subject, relation, value.object)
}

// Removes a fact and its inverse, and returns them. If the fact isn't there, nothing changes.
pub fn Store.retract(edit self, subject: N, relation: R, object: N) -> List<Fact<N, R, N>> {
  spec retracted = Fact { subject, relation, object }

  claim every fact: Fact<N, R, N> {
    @holds(fact) == ((old self).holds(fact) and not @is_same_or_inverse(fact, retracted))
  }

  claim lists_gains(result, self, old self)
  claim result.size <= 2 and (result.is_empty() or result[0] == retracted)
  claim @has_rules_of(old self)

  if not @has(subject, relation, object) { return [] }

  pair = @with_inverse(subject, relation, object)
  _ = @triples.remove(subject, relation, object)
  if @inverses.get(relation) is some(inverse) { _ = @triples.remove(object, inverse, subject) }
  pair
}

// Returns a fact, and then its inverse if that's a different fact.
fn Store.with_inverse(self, subject: N, relation: R, object: N) -> List<Fact<N, R, N>> {
  fact = Fact { subject, relation, object }
  inverse = @inverses.get(relation) else return [fact]
  if inverse == relation and subject == object { [fact] } else { [fact, turned(fact, inverse)] }
}

// The claims are written in these terms, which are never compiled.

pub spec fn Store.is_same_or_inverse(self, a: Fact<N, R, N>, b: Fact<N, R, N>) -> Bool {
  a == b
    or (a.subject == b.object and a.object == b.subject and @inverse_of(b.relation) == a.relation)
}

// Whether `fact` is the subject's value for a single-valued relation, or is that value's inverse.
pub spec fn Store.occupies(self, fact: Fact<N, R, N>, subject: N, relation: R) -> Bool {
  @is_single_valued(relation)
    and ((fact.subject == subject and fact.relation == relation)
      or (fact.object == subject and @inverse_of(relation) == fact.relation))
}

// Whether `fact` is in a place that `newer` or its inverse needs.
pub spec fn Store.gives_way(self, fact: Fact<N, R, N>, newer: Fact<N, R, N>) -> Bool {
  @occupies(fact, newer.subject, newer.relation)
    or (@inverse_of(newer.relation) is some(inverse) and @occupies(fact, newer.object, inverse))
}

pub spec fn Store.is_in_report_order(self, removed: [Fact<N, R, N>], newer: Fact<N, R, N>) -> Bool {
  every j in 0..removed.size {
    every i in 0..j {
      @place_in_report(removed[i], newer) < @place_in_report(removed[j], newer)
    }
  }
}

// Where a fact that gave way to `newer` goes in the report: the subject's old value, its inverse,
// the object's old value, and then its inverse.
pub spec fn Store.place_in_report(self, fact: Fact<N, R, N>, newer: Fact<N, R, N>) -> Int {
  if @occupies(fact, newer.subject, newer.relation) {
    if fact.subject == newer.subject and fact.relation == newer.relation { 1 } else { 2 }
  } else if fact.subject == newer.object and @inverse_of(newer.relation) == fact.relation {
    3
  } else {
    4
  }
}
