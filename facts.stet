// Stores loose facts, such as "the key opens the door", that fit no fixed record.

pub module

import ./index { has_no_repeats }
import ./triples { matches }

pub type Fact<S, R, O> = triples.Fact<S, R, O>
pub type Triples<S, R, O> = triples.Triples<S, R, O>

// A set of facts that keeps to what's been declared about its relations. Subjects and objects are
// both nodes, of type N, since an inverse swaps them.
pub type Store<N: Key + Ordered + Copy + Owned, R: Key + Ordered + Copy + Owned> {
  triples: Triples<N, R, N>,
  inverses: Map<R, R>,  // A symmetric relation is its own inverse.
}
  claim every r: R {
    if @inverses.get(r) is some(inverse) { @inverses.get(inverse) == r }
  }

  // A fact is never there without its inverse.
  claim every s: N, r: R, o: N {
    if @inverses.get(r) is some(inverse) { @triples.has(s, r, o) == @triples.has(o, inverse, s) }
  }

// Why a declaration was refused.
pub type Conflict<N, R> =
  | has_inverse(R, R)  // The first relation already has the second as its inverse.

pub Conflict<N: Shown, R: Shown> is Shown {
  fn text(self) -> Text {
    match self {
      :has_inverse(relation, inverse) => "the inverse of \"{relation}\" is already \"{inverse}\""
    }
  }
}

pub fn Store.new() -> Store<N, R> {
  claim result.size() == 0
  claim every s: N, r: R, o: N { not result.has(s, r, o) }
  claim every r: R { result.inverse_of(r) is none }

  Store { triples: Triples.new(), inverses: Map() }
}

// Returns the number of facts. A fact and its inverse count as two.
pub fn Store.size(self) -> Size { @triples.size() }

pub fn Store.has(self, subject: N, relation: R, object: N) -> Bool {
  @triples.has(subject, relation, object)
}

// Returns the facts that have the given parts, as in `find(subject: "key")`. A part that's left out
// matches anything.
pub fn Store.find(
  self,
  subject: N? = none,
  relation: R? = none,
  object: N? = none,
) -> List<Fact<N, R, N>> {
  claim every fact: Fact<N, R, N> {
    result.has(fact) == (@holds(fact) and matches(fact, subject, relation, object))
  }

  claim has_no_repeats(result)

  @triples.find(subject, relation, object)
}

// Returns how many facts `find` would, without copying or visiting them.
pub fn Store.count(self, subject: N? = none, relation: R? = none, object: N? = none) -> Int {
  claim result == @find(subject, relation, object).size

  @triples.count(subject, relation, object)
}

// Returns the relation's declared inverse, which for a symmetric relation is itself.
pub fn Store.inverse_of(self, relation: R) -> R? { @inverses.get(relation) }

// Adds a fact and its inverse, and returns them. If the fact is already there, nothing changes.
pub fn Store.assert(edit self, subject: N, relation: R, object: N) -> List<Fact<N, R, N>> {
  spec asserted = Fact { subject, relation, object }

  claim every fact: Fact<N, R, N> {
    @holds(fact) == ((old self).holds(fact) or @is_same_or_inverse(fact, asserted))
  }

  claim lists_gains(result, old self, self)
  claim @has_rules_of(old self)

  if @has(subject, relation, object) { return [] }

  pair = @with_inverse(subject, relation, object)
  _ = @triples.add(subject, relation, object)
  if @inverses.get(relation) is some(inverse) { _ = @triples.add(object, inverse, subject) }
  pair
}

// Removes a fact and its inverse, and returns them. If the fact isn't there, nothing changes.
pub fn Store.retract(edit self, subject: N, relation: R, object: N) -> List<Fact<N, R, N>> {
  spec retracted = Fact { subject, relation, object }

  claim every fact: Fact<N, R, N> {
    @holds(fact) == ((old self).holds(fact) and not @is_same_or_inverse(fact, retracted))
  }

  claim lists_gains(result, self, old self)
  claim @has_rules_of(old self)

  if not @has(subject, relation, object) { return [] }

  pair = @with_inverse(subject, relation, object)
  _ = @triples.remove(subject, relation, object)
  if @inverses.get(relation) is some(inverse) { _ = @triples.remove(object, inverse, subject) }
  pair
}

// Returns a fact, and then its inverse if that's a different fact.
fn Store.with_inverse(self, subject: N, relation: R, object: N) -> List<Fact<N, R, N>> {
  fact = Fact { subject, relation, object }
  inverse = @inverses.get(relation) else return [fact]
  if inverse == relation and subject == object { [fact] } else { [fact, turned(fact, inverse)] }
}

// Declares that `a relation b` holds exactly when `b inverse a` does. The facts that are already
// there gain their inverses, which are returned. A declaration that's refused changes nothing.
pub fn Store.declare_inverse(edit self, relation: R, inverse: R) -> List<Fact<N, R, N>>
    fails Conflict<N, R> {
  claim fails
    == ((old self).has_other_inverse(relation, inverse)
      or (old self).has_other_inverse(inverse, relation))
  claim if fails { identical(self, old self) }
  claim if succeeds {
    every r: R {
      @inverse_of(r)
        == if r == relation {
          some(inverse)
        } else if r == inverse {
          some(relation)
        } else {
          (old self).inverse_of(r)
        }
    }
  }

  claim if succeeds {
    every s: N, r: R, o: N {
      @has(s, r, o)
        == ((old self).has(s, r, o)
          or (r == relation and (old self).has(o, inverse, s))
          or (r == inverse and (old self).has(o, relation, s)))
    }
  }

  claim if succeeds { lists_gains(result, old self, self) }

  var implied = @facts_implied(relation, inverse)
  if inverse != relation { implied.append(@facts_implied(inverse, relation)) }

  prove every s: N, r: R, o: N {
    implied.has(Fact { subject: s, relation: r, object: o })
      == ((r == relation and @has(o, inverse, s)) or (r == inverse and @has(o, relation, s)))
  }

  added = @triples.add_all(implied)
  prove every s: N, r: R, o: N {
    @triples.has(s, r, o)
      == ((old self).has(s, r, o)
        or (r == relation and (old self).has(o, inverse, s))
        or (r == inverse and (old self).has(o, relation, s)))
  }

  @inverses[relation] = inverse
  @inverses[inverse] = relation
  added
}

// Declares that `a relation b` holds exactly when `b relation a` does, as `declare_inverse` would.
pub fn Store.declare_symmetric(edit self, relation: R) -> List<Fact<N, R, N>> fails Conflict<N, R> {
  claim if succeeds { @inverse_of(relation) == relation }

  @declare_inverse(relation, relation)
}

// Returns the facts of `relation` that would follow from those of `inverse`, or fails if `relation`
// can't have that inverse.
fn Store.facts_implied(self, relation: R, inverse: R) -> List<Fact<N, R, N>> fails Conflict<N, R> {
  claim fails == @has_other_inverse(relation, inverse)
  claim if succeeds {
    every fact: Fact<N, R, N> {
      result.has(fact) == (fact.relation == relation and @has(fact.object, inverse, fact.subject))
    }
  }

  if @inverses.get(relation) is some(other) and other != inverse {
    fail :has_inverse(relation, other)
  }

  known = @find(relation: inverse)
  implied = known.map(fact => turned(fact, relation))
  prove every fact: Fact<N, R, N> {
    if fact.relation == relation and known.has(turned(fact, inverse)) { implied.has(fact) }
  }

  implied
}

// Returns a fact with its two ends swapped, under another relation.
fn turned<N: Copy + Owned, R: Copy + Owned>(fact: Fact<N, R, N>, relation: R) -> Fact<N, R, N> {
  Fact { subject: fact.object, relation, object: fact.subject }
}

// The claims above are written in these terms, which are never compiled.

pub spec fn Store.holds(self, fact: Fact<N, R, N>) -> Bool {
  @has(fact.subject, fact.relation, fact.object)
}

pub spec fn Store.is_same_or_inverse(self, a: Fact<N, R, N>, b: Fact<N, R, N>) -> Bool {
  a == b
    or (a.subject == b.object and a.object == b.subject and @inverse_of(b.relation) == a.relation)
}

pub spec fn Store.has_other_inverse(self, relation: R, inverse: R) -> Bool {
  @inverse_of(relation) is some(other) and other != inverse
}

pub spec fn Store.has_rules_of(self, other: Store<N, R>) -> Bool {
  identical(@inverses, other.inverses)
}

// Whether `report` has each fact that's in `after` but not in `before`, once, and no other.
pub spec fn lists_gains<N: Key + Ordered + Copy + Owned, R: Key + Ordered + Copy + Owned>(
  report: [Fact<N, R, N>],
  before: Store<N, R>,
  after: Store<N, R>,
) -> Bool {
  has_no_repeats(report) and every fact: Fact<N, R, N> {
    report.has(fact) == (after.holds(fact) and not before.holds(fact))
  }
}
