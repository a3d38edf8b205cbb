fn fact(subject: Int, relation: Str, object: Bool) -> Fact<Int, Text, Bool> {
  Fact { subject, relation, object }
}

test "the parts can be of three types, and any can be left blank" {
  var rooms = Triples<Int, Text, Bool>.new()
  _ = rooms.add(2, "lit", false)
  _ = rooms.add(1, "locked", false)
  _ = rooms.add(1, "lit", true)

  expect rooms.find(1) == [fact(1, "lit", true), fact(1, "locked", false)]
  expect rooms.find(relation: "lit") == [fact(2, "lit", false), fact(1, "lit", true)]
  expect rooms.find(object: false) == [fact(1, "locked", false), fact(2, "lit", false)]
  expect rooms.find(1, object: true) == [fact(1, "lit", true)]
  expect rooms.find(relation: "l").is_empty()
  expect rooms.count() == 3 and rooms.count(relation: "lit") == 2
}

type Small = Int where 0 <= it <= 2
type Step = add(Small, Small, Small) | remove(Small, Small, Small)

const small_or_blank: List<Int?> = [none, 0, 1, 2]

test "every lookup agrees with a search of a plain list" (steps: List<Step>) {
  var triples = Triples<Int, Int, Int>.new(), model = List<Fact<Int, Int, Int>>()
  for step in steps {
    match step {
      :add(subject, relation, object) => {
        added = Fact<Int, Int, Int> { subject, relation, object }
        expect triples.add(subject, relation, object) == not model.has(added)
        if not model.has(added) { model.push(added) }
      }
      :remove(subject, relation, object) => {
        removed = Fact<Int, Int, Int> { subject, relation, object }
        expect triples.remove(subject, relation, object) == model.has(removed)
        model.retain(other => other != removed)
      }
    }
  }

  expect triples.size() == model.size
  for s in small_or_blank {
    for r in small_or_blank {
      for o in small_or_blank {
        expect triples.find(s, r, o) == search(model, s, r, o)
        expect triples.count(s, r, o) == search(model, s, r, o).size
      }
    }
  }
}

// The facts that match, in the order that README.md promises.
fn search(model: [Fact<Int, Int, Int>], s: Int?, r: Int?, o: Int?) -> List<Fact<Int, Int, Int>> {
  found = model.filter(
    f => (s is none or s == f.subject)
      and (r is none or r == f.relation)
      and (o is none or o == f.object)
  )

  if s is none and r is not none and o is none {
    found.sorted_by(f => (f.object, f.subject))
  } else {
    found.sorted()
  }
}

// The sorted map keeps its entries in blocks of hundreds, which the small tests never fill.
test "stretches that span many blocks are found whole" {
  var triples = Triples<Int, Int, Int>.new(), model = List<Fact<Int, Int, Int>>()
  for n in 0..6000 {
    next = Fact { subject: n % 3, relation: n % 5, object: n * 37 % 1001 }
    _ = triples.add(next.subject, next.relation, next.object)
    if n % 4 == 0 {
      expect triples.remove(next.subject, next.relation, next.object)
    } else {
      model.push(next)
    }
  }

  for s in small_or_blank {
    for r in small_or_blank {
      expect triples.find(s, r) == search(model, s, r, none)
      expect triples.find(s, r, 37) == search(model, s, r, 37)
    }
  }
}

// These types aren't among those in proved.stet.
test "lookups are exact for other types too" (drawn: List<(Char, List<u8>, (Bool, i8))>) {
  var triples = Triples<Char, List<u8>, (Bool, i8)>.new()
  facts = drawn.map(((subject, relation, object)) => Fact { subject, relation, object })
  _ = triples.add_all(facts)

  all = Set.of(facts).keys().sorted()
  expect triples.find() == all
  for a in all {
    expect triples.find(a.subject) == all.filter(b => b.subject == a.subject)
    expect triples.find(relation: a.relation)
      == all.filter(b => b.relation == a.relation).sorted_by(b => b.object)
    expect triples.find(object: a.object) == all.filter(b => b.object == a.object)
    expect triples.find(a.subject, a.relation, a.object) == [a]
  }
}
