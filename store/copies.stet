// Gives a new node all of the facts that another has.

part of facts

// Why a node wasn't copied.
pub type CopyRefusal<N, R> =
  | in_no_fact(N)                             // The original is in no fact.
  | already_in_a_fact(N)                      // The copy is already in one.
  | two_values(Fact<N, R, N>, Fact<N, R, N>)  // A single value, and the copy that would rival it.

pub CopyRefusal<N: Shown, R: Shown> is Shown {
  fn text(self) -> Text {
    match self {
      :in_no_fact(node) => "\"{node}\" is in no fact"
      :already_in_a_fact(node) => "\"{node}\" is already in a fact"
      :two_values(a, b) => two_values_text(a, b)
    }
  }
}

// Gives a new node each of the original's facts, at either end, and returns them in ascending
// order. It's refused, and nothing changes, if the original is in no fact, if the new name is in
// one, or if another node has the original as its value for a single-valued relation.
pub fn Store.copy_node(edit self, original: N, new_name: N) -> List<Fact<N, R, N>>
    fails CopyRefusal<N, R> {
  claim succeeds == (old self).allows_copy(original, new_name)
  claim if fails { identical(self, old self) }
  claim if fails refusal { @forbids_copy(refusal, original, new_name) }
  claim if succeeds {
    every s: N, r: R, o: N {
      @has(s, r, o)
        == ((old self).has(s, r, o) or (old self).is_copied_fact(s, r, o, original, new_name))
    }
  }

  claim if succeeds { lists_gains(result, old self, self) and is_ascending(result) }
  claim @has_rules_of(old self)

  // Whatever the rules, nothing is lost, and facts that don't have the copy at an end are safe.
  claim every s: N, r: R, o: N {
    if (old self).has(s, r, o) or (s != new_name and o != new_name) {
      @has(s, r, o) == (old self).has(s, r, o)
    }
  }

  // The two are alike to every other node, and no fact joins them.
  claim if succeeds {
    every r: R, other: N {
      if other != original and other != new_name {
        @has(new_name, r, other) == @has(original, r, other)
          and @has(other, r, new_name) == @has(other, r, original)
      }
    }
  }

  claim if succeeds {
    every r: R {
      @has(new_name, r, new_name) == @has(original, r, original)
        and not @has(original, r, new_name)
        and not @has(new_name, r, original)
    }
  }

  @check_copy(original, new_name)
  prove every r: R, other: N {
    not @has(new_name, r, other) and not @has(other, r, new_name)
  }

  // A fact's inverse has the same two ends, so it's among these too.
  copies = @copied_facts(original, new_name)
  prove every fact in copies { not @holds(fact) }

  added = @triples.add_all(copies)
  prove added == copies
  prove every s: N, r: R, o: N {
    @triples.has(s, r, o)
      == ((old self).has(s, r, o) or (old self).is_copied_fact(s, r, o, original, new_name))
  }

  added
}

// Fails if the copy has to be refused.
fn Store.check_copy(self, original: N, new_name: N) fails CopyRefusal<N, R> {
  claim succeeds == @allows_copy(original, new_name)
  claim if fails refusal { @forbids_copy(refusal, original, new_name) }

  if not @is_in_a_fact(original) { fail :in_no_fact(original) }
  if @is_in_a_fact(new_name) { fail :already_in_a_fact(new_name) }

  incoming = @find(object: original)
  prove every s: N, r: R {
    if @has(s, r, original) {
      incoming.has(Fact { subject: s, relation: r, object: original })
    }
  }

  for fact in incoming {
    if fact.subject != original and @is_single_valued(fact.relation) {
      fail :two_values(fact, Fact { ..fact, object: new_name })
    }
  }
}

// Returns the original's facts with the new name in its place, in ascending order.
fn Store.copied_facts(self, original: N, new_name: N) -> List<Fact<N, R, N>> {
  claim every fact: Fact<N, R, N> {
    result.has(fact)
      == @is_copied_fact(fact.subject, fact.relation, fact.object, original, new_name)
  }

  claim has_no_repeats(result) and is_ascending(result)

  known = @find(subject: original) + @find(object: original)
  prove every fact: Fact<N, R, N> {
    known.has(fact) == (@holds(fact) and (fact.subject == original or fact.object == original))
  }

  copies = known.map(fact => renamed(fact, original, new_name))
  prove every fact in copies {
    @is_copied_fact(fact.subject, fact.relation, fact.object, original, new_name)
  }

  prove every fact: Fact<N, R, N> {
    if @is_copied_fact(fact.subject, fact.relation, fact.object, original, new_name) {
      copies.has(fact)
    }
  } by {
    prove known.has(Fact { ..fact, subject: original, object: original })
      == @has(original, fact.relation, original)
    prove known.has(Fact { ..fact, subject: original })
      == @has(original, fact.relation, fact.object)
    prove known.has(Fact { ..fact, object: original })
      == @has(fact.subject, fact.relation, original)
  }

  // A fact with the original at both ends was found twice.
  sorted_once_each(copies)
}

fn sorted_once_each<N: Key + Ordered + Copy + Owned, R: Key + Ordered + Copy + Owned>(
  take facts: List<Fact<N, R, N>>,
) -> List<Fact<N, R, N>> {
  claim every fact: Fact<N, R, N> { result.has(fact) == (old facts).has(fact) }
  claim has_no_repeats(result) and is_ascending(result)

  var distinct = facts
  distinct.sort()
  distinct.dedup()
  prove every j in 0..distinct.size {
    every i in 0..j { distinct[i] < distinct[j] }
  }

  distinct
}

fn Store.is_in_a_fact(self, node: N) -> Bool {
  claim result == @mentions(node)

  @triples.has_match(node, none, none) or @triples.has_match(none, none, node)
}

// Returns a fact with `new_name` at each end that has `original`.
fn renamed<N: Equal + Copy + Owned, R: Copy + Owned>(
  fact: Fact<N, R, N>,
  original: N,
  new_name: N,
) -> Fact<N, R, N> {
  Fact {
    subject: if fact.subject == original { new_name } else { fact.subject },
    relation: fact.relation,
    object: if fact.object == original { new_name } else { fact.object },
  }
}

// The claims are written in these terms, which are never compiled.

pub spec fn Store.mentions(self, node: N) -> Bool {
  any r: R, other: N { @has(node, r, other) or @has(other, r, node) }
}

pub spec fn Store.allows_copy(self, original: N, new_name: N) -> Bool {
  @mentions(original) and not @mentions(new_name) and every s: N, r: R {
    if @is_single_valued(r) and @has(s, r, original) { s == original }
  }
}

// Whether the refusal is a true reason not to copy, and no reason that comes before it is.
pub spec fn Store.forbids_copy(self, refusal: CopyRefusal<N, R>, original: N, new_name: N) -> Bool {
  match refusal {
    :in_no_fact(node) => node == original and not @mentions(original)
    :already_in_a_fact(node) => node == new_name and @mentions(original) and @mentions(new_name)
    :two_values(a, b) => not @mentions(new_name)
      and @holds(a)
      and @is_single_valued(a.relation)
      and are_rivals(a, b, a.relation)
      and a.subject != original
      and a.object == original
      and b.object == new_name
  }
}

// Whether `s r o` is one of the original's facts, with the new name wherever the original was.
pub spec fn Store.is_copied_fact(self, s: N, r: R, o: N, original: N, new_name: N) -> Bool {
  (s == new_name and o == new_name and @has(original, r, original))
    or (s == new_name and o != original and @has(original, r, o))
    or (o == new_name and s != original and @has(s, r, original))
}

pub spec fn is_ascending<N: Ordered, R: Ordered>(report: [Fact<N, R, N>]) -> Bool {
  every j, b in report {
    every i in 0..j {
      a = report[i]
      (a.subject, a.relation, a.object) < (b.subject, b.relation, b.object)
    }
  }
}
