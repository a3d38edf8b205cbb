// Stores loose facts, such as "the key opens the door", that fit no fixed record. This file has the
// Store and the rules that it always keeps, and each of its features has a part in store/.

pub module

part store/lookups, store/edits, store/declarations, store/copies, store/walks, store/questions

// An importer's release mustn't need any claim, since it would prove that again for its own types.
// So no guard rests on one, and no pub function in any module has a `proved require`.
must only panic explicitly

import ./clause { is_acceptable }
import ./meaning { is_answer, is_in_answer_order }
import ./question
import ./terms { has_no_repeats }
import ./tree
import ./triples { is_in_lookup_order, matches, reads_one_stretch }
import ./value

// The types that users need from the private modules.
pub type Fact<S, R, O> = triples.Fact<S, R, O>
pub type Triples<S, R, O> = triples.Triples<S, R, O>
pub type Step<R> = tree.Step<R>
pub type Tree<N, R> = tree.Tree<N, R>
pub type Branch<N, R> = tree.Branch<N, R>
pub type Part<T> = clause.Part<T>
pub type Link<R> = clause.Link<R>
pub type Clause<N, R> = clause.Clause<N, R>
pub type Value<N, R> = value.Value<N, R>
pub type Refusal = clause.Refusal
pub type Reason = clause.Reason

// A set of facts that keeps to what's been declared about its relations. Subjects and objects are
// both nodes, of type N, since an inverse swaps them.
//
// Each signature writes these four traits out, since Stet has no alias for a list of them. A user's
// type would meet a new trait that brings them, but a type parameter in their generic code
// wouldn't.
pub type Store<N: Key + Ordered + Copy + Owned, R: Key + Ordered + Copy + Owned> {
  triples: Triples<N, R, N>,
  inverses: Map<R, R>,  // A symmetric relation is its own inverse.
  single_valued: Set<R>,
}
  claim every r: R {
    if @inverses.get(r) is some(inverse) { @inverses.get(inverse) == r }
  }

  // A fact is never there without its inverse.
  claim every s: N, r: R, o: N {
    if @inverses.get(r) is some(inverse) { @triples.has(s, r, o) == @triples.has(o, inverse, s) }
  }

  // A subject never has two values for a single-valued relation.
  claim every s: N, r: R, a: N, b: N {
    if @single_valued.has(r) and @triples.has(s, r, a) and @triples.has(s, r, b) { a == b }
  }

  // A declaration is permanent, whatever is called next.
  claim every pub method { @keeps_rules_of(old self) }

pub fn Store.new() -> Store<N, R> {
  claim result.size() == 0
  claim every s: N, r: R, o: N { not result.has(s, r, o) }
  claim every r: R {
    result.inverse_of(r) is none and not result.is_single_valued(r)
  }

  Store { triples: Triples.new(), inverses: Map(), single_valued: Set() }
}

// The claims here and in several parts are written in these terms, which are never compiled.

pub spec fn Store.holds(self, fact: Fact<N, R, N>) -> Bool {
  @has(fact.subject, fact.relation, fact.object)
}

pub spec fn Store.has_rules_of(self, other: Store<N, R>) -> Bool {
  identical(@inverses, other.inverses) and identical(@single_valued, other.single_valued)
}

// Whether all that was declared of `earlier` is still declared.
pub spec fn Store.keeps_rules_of(self, earlier: Store<N, R>) -> Bool {
  every r: R {
    (earlier.inverse_of(r) is none or @inverse_of(r) == earlier.inverse_of(r))
      and (not earlier.is_single_valued(r) or @is_single_valued(r))
  }
}

// Whether `report` has each fact that's in `after` but not in `before`, once, and no other.
pub spec fn lists_gains<N: Key + Ordered + Copy + Owned, R: Key + Ordered + Copy + Owned>(
  report: [Fact<N, R, N>],
  before: Store<N, R>,
  after: Store<N, R>,
) -> Bool {
  has_no_repeats(report) and every fact: Fact<N, R, N> {
    report.has(fact) == (after.holds(fact) and not before.holds(fact))
  }
}
