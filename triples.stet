// A set of facts that can be looked up with any of their parts left blank. It has no rules about
// its relations, so the three parts can be of three different types.

import ./index { Index }
import ./terms { fits, has_no_repeats }

pub data Fact<S, R, O> { subject: S, relation: R, object: O }
Fact is Ordered

pub Fact<S: Shown, R: Shown, O: Shown> is Shown {
  fn text(self) -> Text { "{@subject} {@relation} {@object}" }
}

// Each index starts one part further round than the last. So whichever parts a lookup gives, one of
// the indexes starts with just those.
pub type Triples<S: Key + Ordered + Copy + Owned, R: Key + Ordered + Copy + Owned, O: Key + Ordered + Copy + Owned> {
  by_subject: Index<S, R, O>,
  by_relation: Index<R, O, S>,
  by_object: Index<O, S, R>,
}
  claim every s: S, r: R, o: O { @by_relation.has(r, o, s) == @by_subject.has(s, r, o) }
  claim every s: S, r: R, o: O { @by_object.has(o, s, r) == @by_subject.has(s, r, o) }

type Order = by_subject | by_relation | by_object

table order_for(has_subject: Bool, has_relation: Bool, has_object: Bool) -> Order {
  true  | true  | _     => :by_subject
  _     | false | false => :by_subject
  false | true  | _     => :by_relation
  _     | false | true  => :by_object
}

pub fn Triples.new() -> Triples<S, R, O> {
  claim result.size() == 0
  claim every s: S, r: R, o: O { not result.has(s, r, o) }

  Triples { by_subject: Index.new(), by_relation: Index.new(), by_object: Index.new() }
}

pub fn Triples.size(self) -> Size { @by_subject.size() }

pub fn Triples.has(self, subject: S, relation: R, object: O) -> Bool {
  @by_subject.has(subject, relation, object)
}

// Adds a fact. Returns false if it was already there.
pub fn Triples.add(edit self, subject: S, relation: R, object: O) -> Bool {
  claim result == not (old self).has(subject, relation, object)
  claim @size() == (old self).size() + Int(result)
  claim every s: S, r: R, o: O {
    @has(s, r, o) == ((old self).has(s, r, o) or (s, r, o) == (subject, relation, object))
  }

  if not @by_subject.add(subject, relation, object) { return false }
  _ = @by_relation.add(relation, object, subject)
  _ = @by_object.add(object, subject, relation)
  true
}

// Adds each of the facts, and returns those that weren't already there, in the same order.
pub fn Triples.add_all(edit self, facts: [Fact<S, R, O>]) -> List<Fact<S, R, O>> {
  claim every s: S, r: R, o: O {
    @has(s, r, o)
      == ((old self).has(s, r, o) or facts.has(Fact { subject: s, relation: r, object: o }))
  }

  claim every fact: Fact<S, R, O> {
    result.has(fact)
      == (facts.has(fact) and not (old self).has(fact.subject, fact.relation, fact.object))
  }

  claim has_no_repeats(result)
  claim if has_no_repeats(facts) {
    result == facts.filter(fact => not (old self).has(fact.subject, fact.relation, fact.object))
  }

  var added = List<Fact<S, R, O>>()
  for fact in facts {
    if @add(fact.subject, fact.relation, fact.object) { added.push(fact) }
  }

  added
}

// Removes a fact. Returns false if it wasn't there.
pub fn Triples.remove(edit self, subject: S, relation: R, object: O) -> Bool {
  claim result == (old self).has(subject, relation, object)
  claim @size() == (old self).size() - Int(result)
  claim every s: S, r: R, o: O {
    @has(s, r, o) == ((old self).has(s, r, o) and (s, r, o) != (subject, relation, object))
  }

  if not @by_subject.remove(subject, relation, object) { return false }
  _ = @by_relation.remove(relation, object, subject)
  _ = @by_object.remove(object, subject, relation)
  true
}

// Returns the facts that have the given parts, as in `find(subject: "key")`. A part that's left out
// matches anything. They come in the order of the index that's read, which README.md gives.
pub fn Triples.find(
  self,
  subject: S? = none,
  relation: R? = none,
  object: O? = none,
) -> List<Fact<S, R, O>> {
  claim every fact in result {
    @has(fact.subject, fact.relation, fact.object) and matches(fact, subject, relation, object)
  }

  claim every fact: Fact<S, R, O> {
    if @has(fact.subject, fact.relation, fact.object) and matches(fact, subject, relation, object) {
      result.has(fact)
    }
  }

  claim has_no_repeats(result)
  claim is_in_lookup_order(result, subject, relation, object)
  claim reads_one_stretch<S, R, O>(result.size)

  match order_for(subject is not none, relation is not none, object is not none) {
    :by_subject => @by_subject.find(subject, relation, object)
      .map(parts => Fact { subject: parts.0, relation: parts.1, object: parts.2 })
    :by_relation => @by_relation.find(relation, object, subject)
      .map(parts => Fact { relation: parts.0, object: parts.1, subject: parts.2 })
    :by_object => @by_object.find(object, subject, relation)
      .map(parts => Fact { object: parts.0, subject: parts.1, relation: parts.2 })
  }
}

// Returns how many facts `find` would, without copying or visiting them.
pub fn Triples.count(self, subject: S? = none, relation: R? = none, object: O? = none) -> Int {
  claim result == @find(subject, relation, object).size
  claim if subject is none and relation is none and object is none { result == @size() }
  claim reads_one_stretch<S, R, O>(result)

  match order_for(subject is not none, relation is not none, object is not none) {
    :by_subject => @by_subject.count(subject, relation, object)
    :by_relation => @by_relation.count(relation, object, subject)
    :by_object => @by_object.count(object, subject, relation)
  }
}

// Whether `find` would return any fact. Unlike `count`, it's no slower if there are many.
internal fn Triples.has_match(self, subject: S?, relation: R?, object: O?) -> Bool {
  claim result == any s: S, r: R, o: O {
    @has(s, r, o) and fits(subject, s) and fits(relation, r) and fits(object, o)
  }

  claim Index.stretch.calls.size == 1

  match order_for(subject is not none, relation is not none, object is not none) {
    :by_subject => @by_subject.has_match(subject, relation, object)
    :by_relation => @by_relation.has_match(relation, object, subject)
    :by_object => @by_object.has_match(object, subject, relation)
  }
}

pub spec fn matches<S: Equal, R: Equal, O: Equal>(
  fact: Fact<S, R, O>,
  subject: S?,
  relation: R?,
  object: O?,
) -> Bool {
  fits(subject, fact.subject) and fits(relation, fact.relation) and fits(object, fact.object)
}

// Whether the facts are in the order that README.md gives for a lookup with these parts.
pub spec fn is_in_lookup_order<S: Ordered, R: Ordered, O: Ordered>(
  facts: [Fact<S, R, O>],
  subject: S?,
  relation: R?,
  object: O?,
) -> Bool {
  every j, b in facts {
    every i in 0..j {
      a = facts[i]
      if subject is none and relation is not none {
        (a.relation, a.object, a.subject) < (b.relation, b.object, b.subject)
      } else if relation is none and object is not none {
        (a.object, a.subject, a.relation) < (b.object, b.subject, b.relation)
      } else {
        (a.subject, a.relation, a.object) < (b.subject, b.relation, b.object)
      }
    }
  }
}

// Whether the call took just one stretch, from just one index, and that stretch had `size` keys.
pub spec fn reads_one_stretch<S: Key + Ordered + Copy + Owned, R: Key + Ordered + Copy + Owned, O: Key + Ordered + Copy + Owned>(
  size: Int,
) -> Bool {
  Index.stretch.calls.size == 1
    and (every Index<S, R, O>.stretch returned keys { keys.entries().size == size })
    and (every Index<R, O, S>.stretch returned keys { keys.entries().size == size })
    and (every Index<O, S, R>.stretch returned keys { keys.entries().size == size })
}
