// Generic code is proved for the types that it's called with, so this file calls every method with
// Int and with Text. The package's users can't import it.

import ./facts { Store, via }

pub fn with_ints(node: Int, relation: Int) { call_every_method(node, relation) }

pub fn with_texts(node: Text, relation: Text) { call_every_method(node, relation) }

fn call_every_method<T: Key + Ordered + Copy + Owned>(node: T, relation: T) {
  var store = Store<T, T>.new()
  _ = store.declare_inverse(relation, relation)
  _ = store.declare_symmetric(relation)
  store.declare_single_valued(relation)
  _ = store.assert(node, relation, node)
  _ = store.retract(node, relation, node)
  _ = store.find(node)
  _ = store.count(node)
  _ = store.follow(node, [via(relation)])
}
