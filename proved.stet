// Generic code is proved for the types that it's called with, so this file calls every method with
// several. The package's users can't import it.

import cost

import ./facts { Fact, Store, Triples, chain, denied, plain, via }

// Stands for a record of a user's own.
pub data Place { name: Text, floor: Int }
Place is Ordered

pub fn with_ints(node: Int, relation: Int) { use_store(node, relation) }

pub fn with_texts(node: Text, relation: Text) { use_store(node, relation) }

pub fn with_int_nodes(node: Int, relation: Text) { use_store(node, relation) }

pub fn with_text_nodes(node: Text, relation: Int) { use_store(node, relation) }

pub fn with_records_and_tuples(node: Place, relation: (Int, Int)) { use_store(node, relation) }

pub fn with_bool_relations(node: Place, relation: Bool) { use_store(node, relation) }

// A plain graph, whose edges have no names.
pub fn with_one_relation(node: u8) { use_store(node, ()) }

pub fn with_three_types(subject: Int, relation: Text, object: Bool) {
  use_triples(subject, relation, object)
}

pub fn with_three_compound_types(subject: Place, relation: (Int, Int), object: List<Int>) {
  use_triples(subject, relation, object)
}

fn use_store<N: Key + Ordered + Copy + Owned, R: Key + Ordered + Copy + Owned>(
  node: N,
  relation: R,
) {
  var store = Store<N, R>.new()
  _ = store.declare_inverse(relation, relation)
  _ = store.declare_symmetric(relation)
  store.declare_single_valued(relation)
  _ = store.assert(node, relation, node)
  _ = store.retract(node, relation, node)
  _ = store.copy_node(node, node)
  _ = store.find(node)
  _ = store.count(node)
  _ = store.follow(node, [via(relation)])
  _ = store.ask(
    ["x"],
    [
      plain(:unknown("x"), :value(relation), :blank),
      denied(chain(:value(node), relation, :unknown("x"))),
    ],
  )
}

fn use_triples<S: Key + Ordered + Copy + Owned, R: Key + Ordered + Copy + Owned, O: Key + Ordered + Copy + Owned>(
  subject: S,
  relation: R,
  object: O,
) {
  var triples = Triples<S, R, O>.new()
  _ = triples.add(subject, relation, object)
  _ = triples.add_all([Fact { subject, relation, object }])
  _ = triples.remove(subject, relation, object)
  _ = triples.find(subject)
  _ = triples.count(subject)
}

// A lookup's work depends on how many facts match, and not on how many there are, so nothing can
// read an index on the side. These use Int, since the work to compare a Text depends on its length.
// They reach the code of `Triples.find` and `Triples.count` too.

// Allows for the binary searches, in the largest index that there could be.
const search_steps = 1000

pub fn find_reads_only_matches(
  store: Store<Int, Int>,
  subject: Int?,
  relation: Int?,
  object: Int?,
) -> List<Fact<Int, Int, Int>> {
  claim cost.steps() <= search_steps + 2 * result.size

  store.find(subject, relation, object)
}

pub fn count_reads_only_matches(
  store: Store<Int, Int>,
  subject: Int?,
  relation: Int?,
  object: Int?,
) -> Int {
  claim cost.steps() <= search_steps + result
  claim never allocates

  store.count(subject, relation, object)
}

// A question makes this test for each partial answer, so its work can't even depend on the matches.
pub fn has_match_reads_one_fact(
  triples: Triples<Int, Int, Int>,
  subject: Int?,
  relation: Int?,
  object: Int?,
) -> Bool {
  claim cost.steps() <= search_steps

  triples.has_match(subject, relation, object)
}

// Repeating a declaration only looks at the rules, so a loader can make one before every fact.

// Allows for looking up a relation's rules.
const rule_steps = 10

pub fn repeated_inverse_reads_no_facts(edit store: Store<Int, Int>, relation: Int, inverse: Int) {
  require store.inverse_of(relation) == inverse

  claim cost.steps() <= rule_steps

  _ = store.declare_inverse(relation, inverse)
}

pub fn repeated_symmetric_reads_no_facts(edit store: Store<Int, Int>, relation: Int) {
  require store.inverse_of(relation) == relation

  claim cost.steps() <= rule_steps

  _ = store.declare_symmetric(relation)
}

pub fn repeated_single_valued_reads_no_facts(edit store: Store<Int, Int>, relation: Int) {
  require store.is_single_valued(relation)

  claim cost.steps() <= rule_steps

  store.declare_single_valued(relation)
}
