// Declares that a relation is single-valued, symmetric or the inverse of another.

part of facts

// Why a declaration was refused.
pub type Conflict<N, R> =
  | has_inverse(R, R)  // The first relation already has the second as its inverse.
  | two_values(Fact<N, R, N>, Fact<N, R, N>)  // A single-valued relation would have both of these.

pub Conflict<N: Shown, R: Shown> is Shown {
  fn text(self) -> Text {
    match self {
      :has_inverse(relation, inverse) => "the inverse of \"{relation}\" is already \"{inverse}\""
      :two_values(a, b) => two_values_text(a, b)
    }
  }
}

fn two_values_text<N: Shown, R: Shown>(a: Fact<N, R, N>, b: Fact<N, R, N>) -> Text {
  "\"{a.subject}\" would have two values for \"{a.relation}\": \"{a.object}\" and \"{b.object}\""
}

// Returns the relation's declared inverse, which for a symmetric relation is itself.
pub fn Store.inverse_of(self, relation: R) -> R? { @inverses.get(relation) }

pub fn Store.is_single_valued(self, relation: R) -> Bool { @single_valued.has(relation) }

// Declares that `a relation b` holds exactly when `b inverse a` does. The facts that are already
// there gain their inverses, which are returned. A declaration that's refused changes nothing.
pub fn Store.declare_inverse(edit self, relation: R, inverse: R) -> List<Fact<N, R, N>>
    fails Conflict<N, R> {
  claim succeeds
    == ((old self).allows_inverse(relation, inverse)
      and (old self).allows_inverse(inverse, relation))
  claim if fails { identical(self, old self) }
  claim if fails conflict {
    @stands_in_way(conflict, relation, inverse) or @stands_in_way(conflict, inverse, relation)
  }

  claim if succeeds {
    @inverse_of(relation) == inverse and @inverse_of(inverse) == relation
  }

  claim every r: R {
    r == relation or r == inverse or @inverse_of(r) == (old self).inverse_of(r)
  }

  claim identical(@single_valued, old @single_valued)
  claim if succeeds {
    every s: N, r: R, o: N {
      @has(s, r, o)
        == ((old self).has(s, r, o)
          or (r == relation and (old self).has(o, inverse, s))
          or (r == inverse and (old self).has(o, relation, s)))
    }
  }

  claim if succeeds { lists_gains(result, old self, self) }
  claim if succeeds { is_in_declared_order(result, relation) }

  if @inverse_of(relation) == inverse { return [] }

  var implied = @facts_implied(relation, inverse)
  if inverse != relation { implied.append(@facts_implied(inverse, relation)) }

  prove every s: N, r: R, o: N {
    implied.has(Fact { subject: s, relation: r, object: o })
      == ((r == relation and @has(o, inverse, s)) or (r == inverse and @has(o, relation, s)))
  }

  prove is_in_declared_order(implied, relation)
  prove has_no_repeats(implied)

  added = @triples.add_all(implied)
  prove is_in_declared_order(added, relation)
  prove every s: N, r: R, o: N {
    @triples.has(s, r, o)
      == ((old self).has(s, r, o)
        or (r == relation and (old self).has(o, inverse, s))
        or (r == inverse and (old self).has(o, relation, s)))
  }

  @inverses[relation] = inverse
  @inverses[inverse] = relation
  added
}

// Declares that `a relation b` holds exactly when `b relation a` does, as `declare_inverse` would.
pub fn Store.declare_symmetric(edit self, relation: R) -> List<Fact<N, R, N>> fails Conflict<N, R> {
  claim succeeds == (old self).allows_inverse(relation, relation)
  claim if fails { identical(self, old self) }
  claim if fails conflict { @stands_in_way(conflict, relation, relation) }
  claim if succeeds {
    @inverse_of(relation) == relation and lists_gains(result, old self, self)
  }

  claim if succeeds { is_in_declared_order(result, relation) }
  claim every r: R { r == relation or @inverse_of(r) == (old self).inverse_of(r) }
  claim identical(@single_valued, old @single_valued)
  claim if succeeds {
    every s: N, r: R, o: N {
      @has(s, r, o) == ((old self).has(s, r, o) or (r == relation and (old self).has(o, r, s)))
    }
  }

  @declare_inverse(relation, relation)
}

// Returns the facts of `relation` that would follow from those of `inverse`, or fails if `relation`
// can't have that inverse.
fn Store.facts_implied(self, relation: R, inverse: R) -> List<Fact<N, R, N>> fails Conflict<N, R> {
  claim succeeds == @allows_inverse(relation, inverse)
  claim if fails conflict { @stands_in_way(conflict, relation, inverse) }
  claim if succeeds {
    every fact: Fact<N, R, N> {
      result.has(fact) == (fact.relation == relation and @has(fact.object, inverse, fact.subject))
    }
  }

  claim if succeeds { is_in_declared_order(result, relation) }

  if @inverses.get(relation) is some(other) and other != inverse {
    fail :has_inverse(relation, other)
  }

  known = @find(relation: inverse)
  implied = known.map(fact => turned(fact, relation))
  prove every fact: Fact<N, R, N> {
    if fact.relation == relation and known.has(turned(fact, inverse)) { implied.has(fact) }
  }

  prove every fact in implied {
    fact.relation == relation and @has(fact.object, inverse, fact.subject)
  }

  if @is_single_valued(relation) {
    together = @find(relation: relation) + implied
    prove every s: N, o: N {
      if @has(s, relation, o) { together.has(Fact { subject: s, relation, object: o }) }
    }

    prove every s: N, o: N {
      if @has(o, inverse, s) { together.has(Fact { subject: s, relation, object: o }) }
    }

    check_one_value_each(together)
  }

  implied
}

// Declares that a subject has at most one object for this relation. It's refused, and nothing
// changes, if some subject already has two.
pub fn Store.declare_single_valued(edit self, relation: R) fails Conflict<N, R> {
  claim succeeds == every s: N, a: N, b: N {
    if @has(s, relation, a) and @has(s, relation, b) { a == b }
  }

  claim if fails { identical(self, old self) }
  claim if fails conflict {
    conflict is :two_values(a, b) and are_rivals(a, b, relation) and @holds(a) and @holds(b)
  }

  claim identical(@triples, old @triples) and identical(@inverses, old @inverses)
  claim if succeeds {
    every r: R {
      @is_single_valued(r) == (r == relation or (old self).is_single_valued(r))
    }
  }

  if @is_single_valued(relation) { return }

  check_one_value_each(@find(relation: relation))
  @single_valued.add(relation)
}

// Fails if two of the facts have the same subject and different objects.
fn check_one_value_each<N: Key + Copy + Owned, R: Copy + Owned>(facts: [Fact<N, R, N>])
    fails Conflict<N, R> {
  claim succeeds == every a in facts {
    every b in facts {
      if a.subject == b.subject { a.object == b.object }
    }
  }

  claim if fails conflict {
    conflict is :two_values(a, b)
      and facts.has(a)
      and facts.has(b)
      and a.subject == b.subject
      and a.object != b.object
  }

  var first_at = Map<N, Int>()
  for at, fact in facts {
    invariant every subject, i in first_at { 0 <= i < at and facts[i].subject == subject }
    invariant every i in 0..at {
      first_at.get(facts[i].subject) is some(j) and facts[j].object == facts[i].object
    }

    position = first_at.get_or_insert(fact.subject, at)
    prove 0 <= position < facts.size  // So this never panics. A guard can't rest on an invariant.
    first = facts.get(position) else panic("a subject's first fact is one of the facts")
    if first.object != fact.object { fail :two_values(first, fact) }
  }
}

// Returns a fact with its two ends swapped, under another relation.
fn turned<N: Copy + Owned, R: Copy + Owned>(fact: Fact<N, R, N>, relation: R) -> Fact<N, R, N> {
  Fact { subject: fact.object, relation, object: fact.subject }
}

// The claims are written in these terms, which are never compiled.

// Whether `relation` has no other inverse, and could take the facts that `inverse` implies.
pub spec fn Store.allows_inverse(self, relation: R, inverse: R) -> Bool {
  (@inverse_of(relation) is none or @inverse_of(relation) == inverse)
    and (not @is_single_valued(relation) or every s: N, a: N, b: N {
      if (@has(s, relation, a) or @has(a, inverse, s))
          and (@has(s, relation, b) or @has(b, inverse, s)) {
        a == b
      }
    })
}

// Whether the conflict is a true reason why `relation` can't have this inverse.
pub spec fn Store.stands_in_way(self, conflict: Conflict<N, R>, relation: R, inverse: R) -> Bool {
  match conflict {
    :has_inverse(named, other) =>
      named == relation and @inverse_of(relation) == other and other != inverse
    :two_values(a, b) => @is_single_valued(relation)
      and are_rivals(a, b, relation)
      and (@holds(a) or @has(a.object, inverse, a.subject))
      and (@holds(b) or @has(b.object, inverse, b.subject))
  }
}

// Whether the facts give one subject two different objects for the relation.
pub spec fn are_rivals<N: Equal, R: Equal>(
  a: Fact<N, R, N>,
  b: Fact<N, R, N>,
  relation: R,
) -> Bool {
  a.relation == relation
    and b.relation == relation
    and a.subject == b.subject
    and a.object != b.object
}

// Whether the facts of `first` come before the rest, and each lot ascends by subject and object.
pub spec fn is_in_declared_order<N: Ordered, R: Equal>(report: [Fact<N, R, N>], first: R) -> Bool {
  every j, b in report {
    every i in 0..j {
      a = report[i]
      if a.relation == b.relation {
        (a.subject, a.object) < (b.subject, b.object)
      } else {
        a.relation == first
      }
    }
  }
}
