// A partial answer: the values that have been found so far for some of a question's unknowns.

import ./clause { Clause, Part }
import ./triples { Fact }

pub data Row<N, R> { nodes: Bindings<N>, relations: Bindings<R> }

pub fn Row.new<N: Owned, R: Owned>() -> Row<N, R> {
  Row { nodes: Bindings { pairs: [] }, relations: Bindings { pairs: [] } }
}

// Whether each of the clause's unknowns has a value.
pub fn Row.settles<N, R: Copy + Owned>(self, clause: Clause<N, R>) -> Bool {
  @nodes.settles(clause.subject)
    and @relations.settles(clause.relation())
    and @nodes.settles(clause.object)
}

// Returns the row with the values that the fact gives the clause's unknowns, or none if the fact
// doesn't fit the clause.
pub fn Row.with_fact<N: Equal + Copy + Owned, R: Equal + Copy + Owned>(
  self,
  clause: Clause<N, R>,
  fact: Fact<N, R, N>,
) -> Row<N, R>? {
  var longer = self
  fits = longer.nodes.bind(clause.subject, fact.subject)
    and longer.relations.bind(clause.relation(), fact.relation)
    and longer.nodes.bind(clause.object, fact.object)
  if fits { longer } else { none }
}

// The same, for one end of a chain.
pub fn Row.with_node<N: Equal + Copy + Owned, R: Copy + Owned>(
  self,
  end: Part<N>,
  node: N,
) -> Row<N, R>? {
  var longer = self
  if longer.nodes.bind(end, node) { longer } else { none }
}

// Returns the row with just these unknowns.
pub fn Row.only<N: Copy + Owned, R: Copy + Owned>(self, names: Set<Text>) -> Row<N, R> {
  Row { nodes: @nodes.only(names), relations: @relations.only(names) }
}

// A value for each of some names. It's a list because a Map can't be a key, and rows go in Sets.
pub type Bindings<T> { pairs: List<(Text, T)> }
Bindings is Equal

pub fn Bindings.get<T: Copy + Owned>(self, name: Text) -> T? {
  @pairs.first_where(pair => pair.0 == name)?.1
}

// Returns what the part stands for, or none if it's a blank or has no value yet.
pub fn Bindings.value_of<T: Copy + Owned>(self, part: Part<T>) -> T? {
  match part {
    :value(value) => value
    :unknown(name) => @get(name)
    :blank => none
  }
}

// Whether the part is anything but an unknown with no value yet.
fn Bindings.settles(self, part: Part<T>) -> Bool {
  part is not :unknown(name) or @pairs.any(pair => pair.0 == name)
}

// Makes the part stand for the value. Returns false if it already stands for another.
fn Bindings.bind<T: Equal + Copy + Owned>(edit self, part: Part<T>, value: T) -> Bool {
  if @value_of(part) is some(known) { return known == value }
  if part is :unknown(name) { @pairs.push((name, value)) }
  true
}

fn Bindings.only<T: Copy + Owned>(self, names: Set<Text>) -> Bindings<T> {
  Bindings { pairs: @pairs.filter(pair => names.has(pair.0)) }
}
