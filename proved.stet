// Generic code is proved for the types that it's called with, so this file calls every method with
// Int and with Text. The package's users can't import it.

import cost

import ./facts { Fact, Store, via }

pub fn with_ints(node: Int, relation: Int) { call_every_method(node, relation) }

pub fn with_texts(node: Text, relation: Text) { call_every_method(node, relation) }

fn call_every_method<T: Key + Ordered + Copy + Owned>(node: T, relation: T) {
  var store = Store<T, T>.new()
  _ = store.declare_inverse(relation, relation)
  _ = store.declare_symmetric(relation)
  store.declare_single_valued(relation)
  _ = store.assert(node, relation, node)
  _ = store.retract(node, relation, node)
  _ = store.find(node)
  _ = store.count(node)
  _ = store.follow(node, [via(relation)])
}

// A lookup's work depends on how many facts match, and not on how many there are, so nothing can
// read an index on the side. These use Int, since the work to compare a Text depends on its length.
// They reach the code of `Triples.find` and `Triples.count` too.

// Allows for the binary searches, in the largest index that there could be.
const search_steps = 1000

pub fn find_reads_only_matches(
  store: Store<Int, Int>,
  subject: Int?,
  relation: Int?,
  object: Int?,
) -> List<Fact<Int, Int, Int>> {
  claim cost.steps() <= search_steps + 2 * result.size

  store.find(subject, relation, object)
}

pub fn count_reads_only_matches(
  store: Store<Int, Int>,
  subject: Int?,
  relation: Int?,
  object: Int?,
) -> Int {
  claim cost.steps() <= search_steps + result
  claim never allocates

  store.count(subject, relation, object)
}
