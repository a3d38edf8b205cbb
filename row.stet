// A partial answer: the values that have been found so far for some of a question's unknowns.

import ./clause { Clause, Part }
import ./triples { Fact }
import ./value { Value }

// It's a list because a Map can't be a key, and rows go in Sets.
pub type Row<N: Key + Copy + Owned, R: Key + Copy + Owned> { pairs: List<(Text, Value<N, R>)> }
Row is Equal

pub fn Row.new() -> Row<N, R> { Row { pairs: [] } }

pub fn Row.get(self, name: Text) -> Value<N, R>? { @pairs.first_where(pair => pair.0 == name)?.1 }

// Returns the node that the part stands for, or none if it's a blank or has no value yet.
pub fn Row.node_for(self, part: Part<N>) -> N? {
  match part {
    :value(node) => node
    :unknown(name) => @get(name)?.as_node()
    :blank => none
  }
}

pub fn Row.relation_for(self, part: Part<R>) -> R? {
  match part {
    :value(relation) => relation
    :unknown(name) => @get(name)?.as_relation()
    :blank => none
  }
}

// Whether each of the clause's unknowns has a value.
pub fn Row.settles(self, clause: Clause<N, R>) -> Bool {
  (clause.subject is :blank or @node_for(clause.subject) is not none)
    and (clause.relation() is :blank or @relation_for(clause.relation()) is not none)
    and (clause.object is :blank or @node_for(clause.object) is not none)
}

// Returns the row with the values that a matching fact gives the clause's unknowns, or none if that
// would give one of them two values.
pub fn Row.with_fact(self, clause: Clause<N, R>, fact: Fact<N, R, N>) -> Row<N, R>? {
  var longer = self
  fits = longer.bind(clause.subject, :node(fact.subject))
    and longer.bind(clause.relation(), :relation(fact.relation))
    and longer.bind(clause.object, :node(fact.object))
  if fits { longer } else { none }
}

// The same, for one end of a chain.
pub fn Row.with_node(self, end: Part<N>, node: N) -> Row<N, R>? {
  var longer = self
  if longer.bind(end, :node(node)) { longer } else { none }
}

// If the part is an unknown, gives it the value. Returns false if it already has another.
fn Row.bind<N, R, T>(edit self, part: Part<T>, take value: Value<N, R>) -> Bool {
  :unknown(name) = part else return true
  if @get(name) is some(known) { return known == value }
  @pairs.push((name, value))
  true
}

// Returns the row with just these unknowns.
pub fn Row.only(self, names: Set<Text>) -> Row<N, R> {
  Row { pairs: @pairs.filter(pair => names.has(pair.0)) }
}
