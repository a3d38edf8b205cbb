// Stores loose facts, such as "the key opens the door", that fit no fixed record.

pub module

// An importer's release mustn't need any claim, since it would prove that again for its own types.
// So no guard rests on one, and no pub function in any module has a `proved require`.
must only panic explicitly

import ./clause { is_acceptable }
import ./index { has_no_repeats }
import ./meaning { is_answer, is_in_answer_order }
import ./question
import ./tree
import ./triples { is_in_lookup_order, matches, reads_one_stretch }
import ./value

pub type Fact<S, R, O> = triples.Fact<S, R, O>
pub type Triples<S, R, O> = triples.Triples<S, R, O>
pub type Step<R> = tree.Step<R>
pub type Tree<N, R> = tree.Tree<N, R>
pub type Branch<N, R> = tree.Branch<N, R>
pub type Part<T> = clause.Part<T>
pub type Link<R> = clause.Link<R>
pub type Clause<N, R> = clause.Clause<N, R>
pub type Value<N, R> = value.Value<N, R>
pub type Refusal = clause.Refusal
pub type Reason = clause.Reason

// A set of facts that keeps to what's been declared about its relations. Subjects and objects are
// both nodes, of type N, since an inverse swaps them.
pub type Store<N: Key + Ordered + Copy + Owned, R: Key + Ordered + Copy + Owned> {
  triples: Triples<N, R, N>,
  inverses: Map<R, R>,  // A symmetric relation is its own inverse.
  single_valued: Set<R>,
}
  claim every r: R {
    if @inverses.get(r) is some(inverse) { @inverses.get(inverse) == r }
  }

  // A fact is never there without its inverse.
  claim every s: N, r: R, o: N {
    if @inverses.get(r) is some(inverse) { @triples.has(s, r, o) == @triples.has(o, inverse, s) }
  }

  // A subject never has two values for a single-valued relation.
  claim every s: N, r: R, a: N, b: N {
    if @single_valued.has(r) and @triples.has(s, r, a) and @triples.has(s, r, b) { a == b }
  }

  // A declaration is permanent, whatever is called next.
  claim every pub method { @keeps_rules_of(old self) }

// What asserting a fact did.
pub data Change<N, R> {
  added: List<Fact<N, R, N>>,    // The fact and then its inverse, unless they were already there.
  removed: List<Fact<N, R, N>>,  // Each value that they replaced, followed by its inverse.
}

// Why a declaration was refused.
pub type Conflict<N, R> =
  | has_inverse(R, R)  // The first relation already has the second as its inverse.
  | two_values(Fact<N, R, N>, Fact<N, R, N>)  // A single-valued relation would have both of these.

pub Conflict<N: Shown, R: Shown> is Shown {
  fn text(self) -> Text {
    match self {
      :has_inverse(relation, inverse) => "the inverse of \"{relation}\" is already \"{inverse}\""
      :two_values(a, b) => two_values_text(a, b)
    }
  }
}

// Why a node wasn't copied.
pub type CopyRefusal<N, R> =
  | in_no_fact(N)                             // The original is in no fact.
  | already_in_a_fact(N)                      // The copy is already in one.
  | two_values(Fact<N, R, N>, Fact<N, R, N>)  // A single value, and the copy that would rival it.

pub CopyRefusal<N: Shown, R: Shown> is Shown {
  fn text(self) -> Text {
    match self {
      :in_no_fact(node) => "\"{node}\" is in no fact"
      :already_in_a_fact(node) => "\"{node}\" is already in a fact"
      :two_values(a, b) => two_values_text(a, b)
    }
  }
}

fn two_values_text<N: Shown, R: Shown>(a: Fact<N, R, N>, b: Fact<N, R, N>) -> Text {
  "\"{a.subject}\" would have two values for \"{a.relation}\": \"{a.object}\" and \"{b.object}\""
}

pub fn Store.new() -> Store<N, R> {
  claim result.size() == 0
  claim every s: N, r: R, o: N { not result.has(s, r, o) }
  claim every r: R {
    result.inverse_of(r) is none and not result.is_single_valued(r)
  }

  Store { triples: Triples.new(), inverses: Map(), single_valued: Set() }
}

// Returns the number of facts. A fact and its inverse count as two.
pub fn Store.size(self) -> Size { @triples.size() }

pub fn Store.has(self, subject: N, relation: R, object: N) -> Bool {
  @triples.has(subject, relation, object)
}

// Returns the facts that have the given parts, as in `find(subject: "key")`. A part that's left out
// matches anything.
pub fn Store.find(
  self,
  subject: N? = none,
  relation: R? = none,
  object: N? = none,
) -> List<Fact<N, R, N>> {
  claim every fact: Fact<N, R, N> {
    result.has(fact) == (@holds(fact) and matches(fact, subject, relation, object))
  }

  claim has_no_repeats(result)
  claim is_in_lookup_order(result, subject, relation, object)
  claim reads_one_stretch<N, R, N>(result.size)

  @triples.find(subject, relation, object)
}

// Returns how many facts `find` would, without copying or visiting them.
pub fn Store.count(self, subject: N? = none, relation: R? = none, object: N? = none) -> Int {
  claim result == @find(subject, relation, object).size
  claim if subject is none and relation is none and object is none { result == @size() }
  claim reads_one_stretch<N, R, N>(result)

  @triples.count(subject, relation, object)
}

// Follows each step's relation from `start`, then that step's own steps from each node that it
// reaches, and so on. A node that's reached in several ways is in the tree once for each.
pub fn Store.follow(self, start: N, steps: [Step<R>]) -> Tree<N, R> {
  claim result.node == start and tree.is_complete(result, @triples, steps)

  tree.follow(@triples, start, steps)
}

// Makes a step for `follow`, as in `via("holds", [via("opens")])`.
pub fn via<R: Owned>(take relation: R, take then: List<Step<R>> = []) -> Step<R> {
  claim identical(result.relation, old relation) and identical(result.then, old then)

  Step { relation, then }
}

// Returns each choice of values for the wanted unknowns with which every clause can hold, once, in
// ascending order. An answer's values are in the order of `wanted`. The clauses can be in any
// order.
pub fn Store.ask(self, wanted: [Text], clauses: [Clause<N, R>]) -> List<List<Value<N, R>>>
    fails Refusal {
  claim succeeds == is_acceptable(wanted, clauses)
  claim if fails refusal { refusal.is_true_of(wanted, clauses) }
  claim if succeeds {
    every answer: List<Value<N, R>> {
      result.has(answer) == is_answer(@triples, wanted, clauses, answer)
    }
  }

  claim if succeeds { has_no_repeats(result) and is_in_answer_order(result) }
  claim terminates

  question.ask(@triples, wanted, clauses)
}

// Makes a clause that holds if the store has such a fact, as in
// `plain(:unknown("thing"), :value("opens"), :blank)`.
pub fn plain<N: Owned, R: Owned>(
  take subject: Part<N>,
  take relation: Part<R>,
  take object: Part<N>,
) -> Clause<N, R> {
  claim identical(result.subject, old subject) and identical(result.object, old object)
  claim result.link is :plain(kept) and identical(kept, old relation) and not result.is_denied

  Clause { subject, link: :plain(relation), object, is_denied: false }
}

// Makes a clause that holds if one or more facts of the relation lead, end to end, from the subject
// to the object.
pub fn chain<N: Owned, R: Owned>(
  take subject: Part<N>,
  take relation: R,
  take object: Part<N>,
) -> Clause<N, R> {
  claim identical(result.subject, old subject) and identical(result.object, old object)
  claim result.link is :chain(kept) and identical(kept, old relation) and not result.is_denied

  Clause { subject, link: :chain(relation), object, is_denied: false }
}

// Makes a clause that holds just when the given one doesn't.
pub fn denied<N: Owned, R: Owned>(take given: Clause<N, R>) -> Clause<N, R> {
  claim identical(result, Clause { ..old given, is_denied: not (old given).is_denied })

  Clause { ..given, is_denied: not given.is_denied }
}

// Returns the relation's declared inverse, which for a symmetric relation is itself.
pub fn Store.inverse_of(self, relation: R) -> R? { @inverses.get(relation) }

pub fn Store.is_single_valued(self, relation: R) -> Bool { @single_valued.has(relation) }

// Adds a fact and its inverse. If either is a new value for a single-valued relation, the old value
// is retracted, along with its own inverse. If the fact is already there, nothing changes.
pub fn Store.assert(edit self, subject: N, relation: R, object: N) -> Change<N, R> {
  spec asserted = Fact { subject, relation, object }

  claim every fact: Fact<N, R, N> {
    @holds(fact)
      == (@is_same_or_inverse(fact, asserted)
        or ((old self).holds(fact) and not @gives_way(fact, asserted)))
  }

  claim lists_gains(result.added, old self, self)
  claim lists_gains(result.removed, self, old self)
  claim @has_rules_of(old self)

  // A fact is listed before its inverse, and the subject's old value before the object's.
  claim result.added.is_empty() or result.added[0] == asserted
  claim @is_in_report_order(result.removed, asserted)

  // Whatever the rules, the newest fact wins, and facts about other nodes are safe.
  claim @has(subject, relation, object)
  claim every s: N, r: R, o: N {
    if s != subject and s != object and o != subject and o != object {
      @has(s, r, o) == (old self).has(s, r, o)
    }
  }

  // Nothing is lost unless a single-valued relation is involved.
  claim result.removed.is_empty()
    or @is_single_valued(relation)
    or (@inverse_of(relation) is some(inverse) and @is_single_valued(inverse))

  if @has(subject, relation, object) { return Change { added: [], removed: [] } }

  removed = @make_room_for_pair(subject, relation, object)
  prove every s: N, r: R, o: N {
    fact = Fact { subject: s, relation: r, object: o }
    @triples.has(s, r, o) == @holds(fact)
      and @holds(fact) == ((old self).has(s, r, o) and not @gives_way(fact, asserted))
  }

  added = @with_inverse(subject, relation, object)
  _ = @triples.add(subject, relation, object)
  if @inverses.get(relation) is some(inverse) { _ = @triples.add(object, inverse, subject) }
  Change { added, removed }
}

// Retracts the single values that a fact and its inverse would replace, and returns what went.
fn Store.make_room_for_pair(edit self, subject: N, relation: R, object: N) -> List<Fact<N, R, N>> {
  spec newer = Fact { subject, relation, object }

  claim every fact: Fact<N, R, N> {
    @holds(fact) == ((old self).holds(fact) and not @gives_way(fact, newer))
  }

  claim lists_gains(result, self, old self)
  claim @is_in_report_order(result, newer)
  claim @has_rules_of(old self)

  var removed = @make_room(subject, relation)
  prove every i, fact in removed {
    removed.has(fact) and not @holds(fact) and @place_in_report(fact, newer) == 1 + i
  }

  inverse = @inverse_of(relation) else return removed
  spec between = self
  more = @make_room(object, inverse)
  prove every i, fact in more {
    more.has(fact) and between.holds(fact) and @place_in_report(fact, newer) == 3 + i
  }

  removed.append(more)
  removed
}

// Retracts the subject's value if the relation is single-valued, and returns the facts that went.
fn Store.make_room(edit self, subject: N, relation: R) -> List<Fact<N, R, N>> {
  claim every fact: Fact<N, R, N> {
    @holds(fact) == ((old self).holds(fact) and not @occupies(fact, subject, relation))
  }

  claim lists_gains(result, self, old self)
  claim result.size <= 2
  claim result.is_empty() or (result[0].subject == subject and result[0].relation == relation)
  claim @has_rules_of(old self)

  if not @is_single_valued(relation) { return [] }
  values = @find(subject, relation)
  prove every o: N {
    if @has(subject, relation, o) { values.has(Fact { subject, relation, object: o }) }
  }

  value = values.first() else return []
  prove values.has(value)

  // It's the only value, so nothing is in the way but it and its inverse.
  prove every o: N { @has(subject, relation, o) == (o == value.object) }
  prove every fact: Fact<N, R, N> {
    (@holds(fact) and @occupies(fact, subject, relation)) == @is_same_or_inverse(fact, value)
  }

  @retract(subject, relation, value.object)
}

// Removes a fact and its inverse, and returns them. If the fact isn't there, nothing changes.
pub fn Store.retract(edit self, subject: N, relation: R, object: N) -> List<Fact<N, R, N>> {
  spec retracted = Fact { subject, relation, object }

  claim every fact: Fact<N, R, N> {
    @holds(fact) == ((old self).holds(fact) and not @is_same_or_inverse(fact, retracted))
  }

  claim lists_gains(result, self, old self)
  claim result.size <= 2 and (result.is_empty() or result[0] == retracted)
  claim @has_rules_of(old self)

  if not @has(subject, relation, object) { return [] }

  pair = @with_inverse(subject, relation, object)
  _ = @triples.remove(subject, relation, object)
  if @inverses.get(relation) is some(inverse) { _ = @triples.remove(object, inverse, subject) }
  pair
}

// Returns a fact, and then its inverse if that's a different fact.
fn Store.with_inverse(self, subject: N, relation: R, object: N) -> List<Fact<N, R, N>> {
  fact = Fact { subject, relation, object }
  inverse = @inverses.get(relation) else return [fact]
  if inverse == relation and subject == object { [fact] } else { [fact, turned(fact, inverse)] }
}

// Gives a new node each of the original's facts, at either end, and returns them in ascending
// order. It's refused, and nothing changes, if the original is in no fact, if the new name is in
// one, or if another node has the original as its value for a single-valued relation.
pub fn Store.copy_node(edit self, original: N, new_name: N) -> List<Fact<N, R, N>>
    fails CopyRefusal<N, R> {
  claim succeeds == (old self).allows_copy(original, new_name)
  claim if fails { identical(self, old self) }
  claim if fails refusal { @forbids_copy(refusal, original, new_name) }
  claim if succeeds {
    every s: N, r: R, o: N {
      @has(s, r, o)
        == ((old self).has(s, r, o) or (old self).is_copied_fact(s, r, o, original, new_name))
    }
  }

  claim if succeeds { lists_gains(result, old self, self) and is_ascending(result) }
  claim @has_rules_of(old self)

  // Whatever the rules, nothing is lost, and facts that don't have the copy at an end are safe.
  claim every s: N, r: R, o: N {
    if (old self).has(s, r, o) or (s != new_name and o != new_name) {
      @has(s, r, o) == (old self).has(s, r, o)
    }
  }

  // The two are alike to every other node, and no fact joins them.
  claim if succeeds {
    every r: R, other: N {
      if other != original and other != new_name {
        @has(new_name, r, other) == @has(original, r, other)
          and @has(other, r, new_name) == @has(other, r, original)
      }
    }
  }

  claim if succeeds {
    every r: R {
      @has(new_name, r, new_name) == @has(original, r, original)
        and not @has(original, r, new_name)
        and not @has(new_name, r, original)
    }
  }

  @check_copy(original, new_name)
  prove every r: R, other: N {
    not @has(new_name, r, other) and not @has(other, r, new_name)
  }

  // A fact's inverse has the same two ends, so it's among these too.
  copies = @copied_facts(original, new_name)
  prove every fact in copies { not @holds(fact) }

  added = @triples.add_all(copies)
  prove added == copies
  prove every s: N, r: R, o: N {
    @triples.has(s, r, o)
      == ((old self).has(s, r, o) or (old self).is_copied_fact(s, r, o, original, new_name))
  }

  added
}

// Fails if the copy has to be refused.
fn Store.check_copy(self, original: N, new_name: N) fails CopyRefusal<N, R> {
  claim succeeds == @allows_copy(original, new_name)
  claim if fails refusal { @forbids_copy(refusal, original, new_name) }

  if not @is_in_a_fact(original) { fail :in_no_fact(original) }
  if @is_in_a_fact(new_name) { fail :already_in_a_fact(new_name) }

  incoming = @find(object: original)
  prove every s: N, r: R {
    if @has(s, r, original) {
      incoming.has(Fact { subject: s, relation: r, object: original })
    }
  }

  for fact in incoming {
    if fact.subject != original and @is_single_valued(fact.relation) {
      fail :two_values(fact, Fact { ..fact, object: new_name })
    }
  }
}

// Returns the original's facts with the new name in its place, in ascending order.
fn Store.copied_facts(self, original: N, new_name: N) -> List<Fact<N, R, N>> {
  claim every fact: Fact<N, R, N> {
    result.has(fact)
      == @is_copied_fact(fact.subject, fact.relation, fact.object, original, new_name)
  }

  claim has_no_repeats(result) and is_ascending(result)

  known = @find(subject: original) + @find(object: original)
  prove every fact: Fact<N, R, N> {
    known.has(fact) == (@holds(fact) and (fact.subject == original or fact.object == original))
  }

  copies = known.map(fact => renamed(fact, original, new_name))
  prove every fact in copies {
    @is_copied_fact(fact.subject, fact.relation, fact.object, original, new_name)
  }

  prove every fact: Fact<N, R, N> {
    if @is_copied_fact(fact.subject, fact.relation, fact.object, original, new_name) {
      copies.has(fact)
    }
  } by {
    prove known.has(Fact { ..fact, subject: original, object: original })
      == @has(original, fact.relation, original)
    prove known.has(Fact { ..fact, subject: original })
      == @has(original, fact.relation, fact.object)
    prove known.has(Fact { ..fact, object: original })
      == @has(fact.subject, fact.relation, original)
  }

  // A fact with the original at both ends was found twice.
  sorted_once_each(copies)
}

fn sorted_once_each<N: Key + Ordered + Copy + Owned, R: Key + Ordered + Copy + Owned>(
  take facts: List<Fact<N, R, N>>,
) -> List<Fact<N, R, N>> {
  claim every fact: Fact<N, R, N> { result.has(fact) == (old facts).has(fact) }
  claim has_no_repeats(result) and is_ascending(result)

  var distinct = facts
  distinct.sort()
  distinct.dedup()
  prove every j in 0..distinct.size {
    every i in 0..j { distinct[i] < distinct[j] }
  }

  distinct
}

fn Store.is_in_a_fact(self, node: N) -> Bool {
  claim result == @mentions(node)

  @triples.has_match(node, none, none) or @triples.has_match(none, none, node)
}

// Returns a fact with `new_name` at each end that has `original`.
fn renamed<N: Equal + Copy + Owned, R: Copy + Owned>(
  fact: Fact<N, R, N>,
  original: N,
  new_name: N,
) -> Fact<N, R, N> {
  Fact {
    subject: if fact.subject == original { new_name } else { fact.subject },
    relation: fact.relation,
    object: if fact.object == original { new_name } else { fact.object },
  }
}

// Declares that `a relation b` holds exactly when `b inverse a` does. The facts that are already
// there gain their inverses, which are returned. A declaration that's refused changes nothing.
pub fn Store.declare_inverse(edit self, relation: R, inverse: R) -> List<Fact<N, R, N>>
    fails Conflict<N, R> {
  claim succeeds
    == ((old self).allows_inverse(relation, inverse)
      and (old self).allows_inverse(inverse, relation))
  claim if fails { identical(self, old self) }
  claim if fails conflict {
    @stands_in_way(conflict, relation, inverse) or @stands_in_way(conflict, inverse, relation)
  }

  claim if succeeds {
    @inverse_of(relation) == inverse and @inverse_of(inverse) == relation
  }

  claim every r: R {
    r == relation or r == inverse or @inverse_of(r) == (old self).inverse_of(r)
  }

  claim identical(@single_valued, old @single_valued)
  claim if succeeds {
    every s: N, r: R, o: N {
      @has(s, r, o)
        == ((old self).has(s, r, o)
          or (r == relation and (old self).has(o, inverse, s))
          or (r == inverse and (old self).has(o, relation, s)))
    }
  }

  claim if succeeds { lists_gains(result, old self, self) }
  claim if succeeds { is_in_declared_order(result, relation) }

  if @inverse_of(relation) == inverse { return [] }

  var implied = @facts_implied(relation, inverse)
  if inverse != relation { implied.append(@facts_implied(inverse, relation)) }

  prove every s: N, r: R, o: N {
    implied.has(Fact { subject: s, relation: r, object: o })
      == ((r == relation and @has(o, inverse, s)) or (r == inverse and @has(o, relation, s)))
  }

  prove is_in_declared_order(implied, relation)
  prove has_no_repeats(implied)

  added = @triples.add_all(implied)
  prove is_in_declared_order(added, relation)
  prove every s: N, r: R, o: N {
    @triples.has(s, r, o)
      == ((old self).has(s, r, o)
        or (r == relation and (old self).has(o, inverse, s))
        or (r == inverse and (old self).has(o, relation, s)))
  }

  @inverses[relation] = inverse
  @inverses[inverse] = relation
  added
}

// Declares that `a relation b` holds exactly when `b relation a` does, as `declare_inverse` would.
pub fn Store.declare_symmetric(edit self, relation: R) -> List<Fact<N, R, N>> fails Conflict<N, R> {
  claim succeeds == (old self).allows_inverse(relation, relation)
  claim if fails { identical(self, old self) }
  claim if fails conflict { @stands_in_way(conflict, relation, relation) }
  claim if succeeds {
    @inverse_of(relation) == relation and lists_gains(result, old self, self)
  }

  claim if succeeds { is_in_declared_order(result, relation) }
  claim every r: R { r == relation or @inverse_of(r) == (old self).inverse_of(r) }
  claim identical(@single_valued, old @single_valued)
  claim if succeeds {
    every s: N, r: R, o: N {
      @has(s, r, o) == ((old self).has(s, r, o) or (r == relation and (old self).has(o, r, s)))
    }
  }

  @declare_inverse(relation, relation)
}

// Returns the facts of `relation` that would follow from those of `inverse`, or fails if `relation`
// can't have that inverse.
fn Store.facts_implied(self, relation: R, inverse: R) -> List<Fact<N, R, N>> fails Conflict<N, R> {
  claim succeeds == @allows_inverse(relation, inverse)
  claim if fails conflict { @stands_in_way(conflict, relation, inverse) }
  claim if succeeds {
    every fact: Fact<N, R, N> {
      result.has(fact) == (fact.relation == relation and @has(fact.object, inverse, fact.subject))
    }
  }

  claim if succeeds { is_in_declared_order(result, relation) }

  if @inverses.get(relation) is some(other) and other != inverse {
    fail :has_inverse(relation, other)
  }

  known = @find(relation: inverse)
  implied = known.map(fact => turned(fact, relation))
  prove every fact: Fact<N, R, N> {
    if fact.relation == relation and known.has(turned(fact, inverse)) { implied.has(fact) }
  }

  prove every fact in implied {
    fact.relation == relation and @has(fact.object, inverse, fact.subject)
  }

  if @is_single_valued(relation) {
    together = @find(relation: relation) + implied
    prove every s: N, o: N {
      if @has(s, relation, o) { together.has(Fact { subject: s, relation, object: o }) }
    }

    prove every s: N, o: N {
      if @has(o, inverse, s) { together.has(Fact { subject: s, relation, object: o }) }
    }

    check_one_value_each(together)
  }

  implied
}

// Declares that a subject has at most one object for this relation. It's refused, and nothing
// changes, if some subject already has two.
pub fn Store.declare_single_valued(edit self, relation: R) fails Conflict<N, R> {
  claim succeeds == every s: N, a: N, b: N {
    if @has(s, relation, a) and @has(s, relation, b) { a == b }
  }

  claim if fails { identical(self, old self) }
  claim if fails conflict {
    conflict is :two_values(a, b) and are_rivals(a, b, relation) and @holds(a) and @holds(b)
  }

  claim identical(@triples, old @triples) and identical(@inverses, old @inverses)
  claim if succeeds {
    every r: R {
      @is_single_valued(r) == (r == relation or (old self).is_single_valued(r))
    }
  }

  if @is_single_valued(relation) { return }

  check_one_value_each(@find(relation: relation))
  @single_valued.add(relation)
}

// Fails if two of the facts have the same subject and different objects.
fn check_one_value_each<N: Key + Copy + Owned, R: Copy + Owned>(facts: [Fact<N, R, N>])
    fails Conflict<N, R> {
  claim succeeds == every a in facts {
    every b in facts {
      if a.subject == b.subject { a.object == b.object }
    }
  }

  claim if fails conflict {
    conflict is :two_values(a, b)
      and facts.has(a)
      and facts.has(b)
      and a.subject == b.subject
      and a.object != b.object
  }

  var first_at = Map<N, Int>()
  for at, fact in facts {
    invariant every subject, i in first_at { 0 <= i < at and facts[i].subject == subject }
    invariant every i in 0..at {
      first_at.get(facts[i].subject) is some(j) and facts[j].object == facts[i].object
    }

    position = first_at.get_or_insert(fact.subject, at)
    prove 0 <= position < facts.size  // So this never panics. A guard can't rest on an invariant.
    first = facts.get(position) else panic("a subject's first fact is one of the facts")
    if first.object != fact.object { fail :two_values(first, fact) }
  }
}

// Returns a fact with its two ends swapped, under another relation.
fn turned<N: Copy + Owned, R: Copy + Owned>(fact: Fact<N, R, N>, relation: R) -> Fact<N, R, N> {
  Fact { subject: fact.object, relation, object: fact.subject }
}

// The claims above are written in these terms, which are never compiled.

pub spec fn Store.holds(self, fact: Fact<N, R, N>) -> Bool {
  @has(fact.subject, fact.relation, fact.object)
}

pub spec fn Store.is_same_or_inverse(self, a: Fact<N, R, N>, b: Fact<N, R, N>) -> Bool {
  a == b
    or (a.subject == b.object and a.object == b.subject and @inverse_of(b.relation) == a.relation)
}

// Whether `fact` is the subject's value for a single-valued relation, or is that value's inverse.
pub spec fn Store.occupies(self, fact: Fact<N, R, N>, subject: N, relation: R) -> Bool {
  @is_single_valued(relation)
    and ((fact.subject == subject and fact.relation == relation)
      or (fact.object == subject and @inverse_of(relation) == fact.relation))
}

// Whether `fact` is in a place that `newer` or its inverse needs.
pub spec fn Store.gives_way(self, fact: Fact<N, R, N>, newer: Fact<N, R, N>) -> Bool {
  @occupies(fact, newer.subject, newer.relation)
    or (@inverse_of(newer.relation) is some(inverse) and @occupies(fact, newer.object, inverse))
}

pub spec fn Store.is_in_report_order(self, removed: [Fact<N, R, N>], newer: Fact<N, R, N>) -> Bool {
  every j in 0..removed.size {
    every i in 0..j {
      @place_in_report(removed[i], newer) < @place_in_report(removed[j], newer)
    }
  }
}

// Where a fact that gave way to `newer` goes in the report: the subject's old value, its inverse,
// the object's old value, and then its inverse.
pub spec fn Store.place_in_report(self, fact: Fact<N, R, N>, newer: Fact<N, R, N>) -> Int {
  if @occupies(fact, newer.subject, newer.relation) {
    if fact.subject == newer.subject and fact.relation == newer.relation { 1 } else { 2 }
  } else if fact.subject == newer.object and @inverse_of(newer.relation) == fact.relation {
    3
  } else {
    4
  }
}

// Whether `relation` has no other inverse, and could take the facts that `inverse` implies.
pub spec fn Store.allows_inverse(self, relation: R, inverse: R) -> Bool {
  (@inverse_of(relation) is none or @inverse_of(relation) == inverse)
    and (not @is_single_valued(relation) or every s: N, a: N, b: N {
      if (@has(s, relation, a) or @has(a, inverse, s))
          and (@has(s, relation, b) or @has(b, inverse, s)) {
        a == b
      }
    })
}

// Whether the conflict is a true reason why `relation` can't have this inverse.
pub spec fn Store.stands_in_way(self, conflict: Conflict<N, R>, relation: R, inverse: R) -> Bool {
  match conflict {
    :has_inverse(named, other) =>
      named == relation and @inverse_of(relation) == other and other != inverse
    :two_values(a, b) => @is_single_valued(relation)
      and are_rivals(a, b, relation)
      and (@holds(a) or @has(a.object, inverse, a.subject))
      and (@holds(b) or @has(b.object, inverse, b.subject))
  }
}

// Whether the facts give one subject two different objects for the relation.
pub spec fn are_rivals<N: Equal, R: Equal>(
  a: Fact<N, R, N>,
  b: Fact<N, R, N>,
  relation: R,
) -> Bool {
  a.relation == relation
    and b.relation == relation
    and a.subject == b.subject
    and a.object != b.object
}

pub spec fn Store.mentions(self, node: N) -> Bool {
  any r: R, other: N { @has(node, r, other) or @has(other, r, node) }
}

pub spec fn Store.allows_copy(self, original: N, new_name: N) -> Bool {
  @mentions(original) and not @mentions(new_name) and every s: N, r: R {
    if @is_single_valued(r) and @has(s, r, original) { s == original }
  }
}

// Whether the refusal is a true reason not to copy, and no reason that comes before it is.
pub spec fn Store.forbids_copy(self, refusal: CopyRefusal<N, R>, original: N, new_name: N) -> Bool {
  match refusal {
    :in_no_fact(node) => node == original and not @mentions(original)
    :already_in_a_fact(node) => node == new_name and @mentions(original) and @mentions(new_name)
    :two_values(a, b) => not @mentions(new_name)
      and @holds(a)
      and @is_single_valued(a.relation)
      and are_rivals(a, b, a.relation)
      and a.subject != original
      and a.object == original
      and b.object == new_name
  }
}

// Whether `s r o` is one of the original's facts, with the new name wherever the original was.
pub spec fn Store.is_copied_fact(self, s: N, r: R, o: N, original: N, new_name: N) -> Bool {
  (s == new_name and o == new_name and @has(original, r, original))
    or (s == new_name and o != original and @has(original, r, o))
    or (o == new_name and s != original and @has(s, r, original))
}

pub spec fn is_ascending<N: Ordered, R: Ordered>(report: [Fact<N, R, N>]) -> Bool {
  every j, b in report {
    every i in 0..j {
      a = report[i]
      (a.subject, a.relation, a.object) < (b.subject, b.relation, b.object)
    }
  }
}

pub spec fn Store.has_rules_of(self, other: Store<N, R>) -> Bool {
  identical(@inverses, other.inverses) and identical(@single_valued, other.single_valued)
}

// Whether all that was declared of `earlier` is still declared.
pub spec fn Store.keeps_rules_of(self, earlier: Store<N, R>) -> Bool {
  every r: R {
    (earlier.inverse_of(r) is none or @inverse_of(r) == earlier.inverse_of(r))
      and (not earlier.is_single_valued(r) or @is_single_valued(r))
  }
}

// Whether the facts of `first` come before the rest, and each lot ascends by subject and object.
pub spec fn is_in_declared_order<N: Ordered, R: Equal>(report: [Fact<N, R, N>], first: R) -> Bool {
  every j, b in report {
    every i in 0..j {
      a = report[i]
      if a.relation == b.relation {
        (a.subject, a.object) < (b.subject, b.object)
      } else {
        a.relation == first
      }
    }
  }
}

// Whether `report` has each fact that's in `after` but not in `before`, once, and no other.
pub spec fn lists_gains<N: Key + Ordered + Copy + Owned, R: Key + Ordered + Copy + Owned>(
  report: [Fact<N, R, N>],
  before: Store<N, R>,
  after: Store<N, R>,
) -> Bool {
  has_no_repeats(report) and every fact: Fact<N, R, N> {
    report.has(fact) == (after.holds(fact) and not before.holds(fact))
  }
}
