// A module of a user's program, which makes every call. The files in this folder are Stet, but only
// in a new project can they import local/facts.

import local/facts { Fact, Store, Triples, chain, denied, plain, via }

data Place { name: Text, floor: Int }
Place is Ordered

fn check(is_right: Bool) {
  if not is_right { panic("a call gave the wrong result") }
}

// The two nodes are different. This asks no more of its types than a user's own generic code does.
pub fn use_store<N: Key + Ordered + Copy + Owned, R: Key + Ordered + Copy + Owned>(a: N, b: N, r: R) {
  make_calls(a, b, r) catch _ { panic("a call was refused") }
  use_triples(a, r, b)
}

fn make_calls<N: Key + Ordered + Copy + Owned, R: Key + Ordered + Copy + Owned>(a: N, b: N, r: R) {
  var store = Store<N, R>.new()
  _ = store.declare_inverse(r, r)
  _ = store.declare_symmetric(r)
  store.declare_single_valued(r)
  check(store.inverse_of(r) == r and store.is_single_valued(r))
  check(store.assert(a, r, a).added.size == 1)
  check(store.copy_node(a, b).size == 1)
  check(store.retract(a, r, a).size == 1)
  check(store.has(b, r, b) and store.size() == 1)
  check(store.find(b).size == 1 and store.count(relation: r) == 1)
  check(store.follow(b, [via(r)]).branches[0].found[0].node == b)

  answers = store.ask(["x", "how"], [
    plain(:unknown("x"), :unknown("how"), :blank),
    denied(chain(:value(a), r, :unknown("x"))),
  ])
  check(answers[0][0].as_node() == b and answers[0][1].as_relation() == r)
}

fn use_triples<S: Key + Ordered + Copy + Owned, R: Key + Ordered + Copy + Owned, O: Key + Ordered + Copy + Owned>(
  subject: S,
  relation: R,
  object: O,
) {
  var triples = Triples<S, R, O>.new()
  check(triples.add(subject, relation, object) and triples.has(subject, relation, object))
  check(triples.remove(subject, relation, object) and triples.size() == 0)
  check(triples.add_all([Fact { subject, relation, object }]).size == 1)
  check(triples.find(subject).size == 1 and triples.count(object: object) == 1)
}

// Each of these prints through the package's own code.
pub fn use_printing() {
  var store = Store<Text, Text>.new()
  check("{store.assert("a", "r", "b").added}" == "[a r b]")
  check("{store.follow("a", [via("r")])}" == "a\n  r b")
  check("{store.ask(["x"], [plain(:unknown("x"), :blank, :blank)])}" == "[[a]]")
  _ = store.ask(["x"], []) catch e { check("{e}".contains("no undenied clause")) }
  _ = store.copy_node("a", "b") catch e { check("{e}".contains("already in a fact")) }
  _ = store.declare_symmetric("r")
  _ = store.declare_inverse("r", "s") catch e { check("{e}".contains("is already")) }
}

// These are the first row of README.md's table of releases.
pub fn use_proved_types() {
  hall = Place { name: "hall", floor: 0 }
  den = Place { name: "den", floor: 1 }
  use_store<Int, Int>(1, 2, 3)
  use_store<Int, Text>(1, 2, "r")
  use_store<Text, Int>("a", "b", 3)
  use_store<Text, Text>("a", "b", "r")
  use_store<Place, (Int, Int)>(hall, den, (1, 2))
  use_store<Place, Bool>(hall, den, true)
  use_store<u8, ()>(1, 2, ())
  use_triples<Int, Text, Bool>(1, "r", true)
  use_triples<Place, (Int, Int), List<Int>>(hall, (1, 2), [3])
}
