// A partial answer: the values that have been found so far for some of a question's unknowns.

import ./clause { Clause, Part }
import ./meaning { Guess }
import ./triples { Fact }
import ./value { Value }

// It's a list because a Map can't be a key, and rows go in Sets. The newest value is last.
pub type Row<N: Key + Copy + Owned, R: Key + Copy + Owned> { pairs: List<(Text, Value<N, R>)> }
Row is Equal

pub fn Row.new() -> Row<N, R> {
  claim every name: Text { result.get(name) is none }

  Row { pairs: [] }
}

pub fn Row.get(self, name: Text) -> Value<N, R>? { @pairs.first_where(pair => pair.0 == name)?.1 }

// Returns the node that the part stands for, or none if it's a blank or has no value yet.
pub fn Row.node_for(self, part: Part<N>) -> N? {
  match part {
    :value(node) => node
    :unknown(name) => @get(name)?.as_node()
    :blank => none
  }
}

pub fn Row.relation_for(self, part: Part<R>) -> R? {
  match part {
    :value(relation) => relation
    :unknown(name) => @get(name)?.as_relation()
    :blank => none
  }
}

// Whether each of the clause's unknowns has a value.
pub fn Row.settles(self, clause: Clause<N, R>) -> Bool {
  (clause.subject is :blank or @node_for(clause.subject) is not none)
    and (clause.relation() is :blank or @relation_for(clause.relation()) is not none)
    and (clause.object is :blank or @node_for(clause.object) is not none)
}

// Returns how many of the row's values are newer than any that the clause uses, or none if it uses
// none of them.
pub fn Row.age_of_newest(self, clause: Clause<N, R>) -> Int? {
  names = clause.names()
  @pairs.size - 1 - try @pairs.find_last_where(pair => names.has(pair.0))
}

// Returns the row with the values that a matching fact gives the clause's unknowns, or none if that
// would give one of them two values.
pub fn Row.with_fact(self, clause: Clause<N, R>, fact: Fact<N, R, N>) -> Row<N, R>? {
  claim every guess: Guess<N, R> {
    (result is some(longer) and longer.allows(guess))
      == (@allows(guess) and is_bound_to(clause, fact, guess))
  }

  var longer = self
  fits = longer.bind(clause.subject, :node(fact.subject))
    and longer.bind(clause.relation(), :relation(fact.relation))
    and longer.bind(clause.object, :node(fact.object))
  if fits { longer } else { none }
}

// The same, for one end of a chain.
pub fn Row.with_node(self, end: Part<N>, node: N) -> Row<N, R>? {
  claim every guess: Guess<N, R> {
    (result is some(longer) and longer.allows(guess))
      == (@allows(guess) and gives(guess, end, :node(node)))
  }

  var longer = self
  if longer.bind(end, :node(node)) { longer } else { none }
}

// If the part is an unknown, gives it the value. Returns false if it already has another.
fn Row.bind<N, R, T>(edit self, part: Part<T>, take value: Value<N, R>) -> Bool {
  claim every guess: Guess<N, R> {
    (result and @allows(guess)) == ((old self).allows(guess) and gives(guess, part, old value))
  }

  :unknown(name) = part else return true
  if @get(name) is some(known) { return known == value }
  @pairs.push((name, value))
  prove every other: Text {
    @get(other) == if other == name { some(old value) } else { (old self).get(other) }
  }

  true
}

// Returns the row with just these unknowns.
pub fn Row.only(self, names: Set<Text>) -> Row<N, R> {
  claim every name: Text {
    result.get(name) == if names.has(name) { @get(name) } else { none }
  }

  Row { pairs: @pairs.filter(pair => names.has(pair.0)) }
}

// The claims are written in these terms, which are never compiled.

// Whether the guess has each of the row's values.
pub spec fn Row.allows(self, guess: Guess<N, R>) -> Bool {
  every name: Text {
    if @get(name) is some(value) { guess.get(name) == value }
  }
}

pub spec fn any_allows<N: Key + Copy + Owned, R: Key + Copy + Owned>(
  rows: [Row<N, R>],
  guess: Guess<N, R>,
) -> Bool {
  any row in rows { row.allows(guess) }
}

// Whether the guess has the fact's parts for the clause's unknowns.
pub spec fn is_bound_to<N: Key + Copy + Owned, R: Key + Copy + Owned>(
  clause: Clause<N, R>,
  fact: Fact<N, R, N>,
  guess: Guess<N, R>,
) -> Bool {
  gives(guess, clause.subject, :node(fact.subject))
    and gives(guess, clause.relation(), :relation(fact.relation))
    and gives(guess, clause.object, :node(fact.object))
}

// Whether the guess has this value for the part, if that's an unknown.
pub spec fn gives<N: Equal, R: Equal, T>(
  guess: Guess<N, R>,
  part: Part<T>,
  value: Value<N, R>,
) -> Bool {
  part is not :unknown(name) or guess.get(name) == value
}

// Returns the guess with the row's values in place of its own.
pub spec fn Row.imposed_on(self, guess: Guess<N, R>) -> Guess<N, R> {
  opaque

  claim every name: Text { result.get(name) == (@get(name) else guess.get(name)) }

  with_pairs(guess, @pairs)
}

spec fn with_pairs<N: Copy + Owned, R: Copy + Owned>(
  guess: Guess<N, R>,
  pairs: [(Text, Value<N, R>)],
) -> Guess<N, R> {
  claim every name: Text {
    result.get(name) == (pairs.first_where(pair => pair.0 == name)?.1 else guess.get(name))
  }

  first = pairs.first() else return guess
  with_pairs(guess, pairs[1..]).with_entry(first.0, first.1)
}
