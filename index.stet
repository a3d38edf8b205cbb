// One ordering of a set of triples, in which those that start alike are next to each other.

import cost
import sorted { Iter, SortedMap }

import ./terms { fits, has_no_repeats }

// A part can be of any ordered type, so there's no least or greatest value to bound a search with.
// The sides do that job. A stored key has `level` for both, and a bound has `below` or `above`
// after the last part that's given, which settles every comparison before the later parts are read.
type Side = i8 where -1 <= it <= 1

const below: Side = -1
const level: Side = 0
const above: Side = 1

// A triple as the index sorts it, or a bound for a search.
data SortKey<A, B, C> { first: A, after_first: Side, second: B, after_second: Side, third: C }
SortKey is Ordered

pub type Index<A: Key + Ordered + Copy + Owned, B: Key + Ordered + Copy + Owned, C: Key + Ordered + Copy + Owned> {
  keys: SortedMap<SortKey<A, B, C>, ()>,
}
  claim @keys.is_valid()
  claim every entry in @keys.entries() {
    entry.key.after_first == level and entry.key.after_second == level
  }

pub fn Index.new() -> Index<A, B, C> {
  claim result.size() == 0
  claim every a: A, b: B, c: C { not result.has(a, b, c) }

  Index { keys: SortedMap.new() }
}

pub fn Index.size(self) -> Size { @keys.size }

pub fn Index.has(self, first: A, second: B, third: C) -> Bool {
  @keys.has(key_for(first, second, third))
}

// Returns false if the triple was already there.
pub fn Index.add(edit self, first: A, second: B, third: C) -> Bool {
  claim result == not (old self).has(first, second, third)
  claim @size() == (old self).size() + Int(result)
  claim every a: A, b: B, c: C {
    @has(a, b, c) == ((old self).has(a, b, c) or (a, b, c) == (first, second, third))
  }

  @keys.put(key_for(first, second, third), ()) is none
}

// Returns false if the triple wasn't there.
pub fn Index.remove(edit self, first: A, second: B, third: C) -> Bool {
  claim result == (old self).has(first, second, third)
  claim @size() == (old self).size() - Int(result)
  claim every a: A, b: B, c: C {
    @has(a, b, c) == ((old self).has(a, b, c) and (a, b, c) != (first, second, third))
  }

  @keys.remove(key_for(first, second, third)) is not none
}

// Returns the triples that start with the given parts, in ascending order.
pub fn Index.find(self, first: A?, second: B?, third: C?) -> List<(A, B, C)> {
  require has_blanks_last(first, second, third)

  claim every found in result {
    @has(found.0, found.1, found.2)
      and fits(first, found.0)
      and fits(second, found.1)
      and fits(third, found.2)
  }

  claim every a: A, b: B, c: C {
    if @has(a, b, c) and fits(first, a) and fits(second, b) and fits(third, c) {
      result.has((a, b, c))
    }
  }

  claim has_no_repeats(result)
  claim every j in 0..result.size {
    every i in 0..j { result[i] < result[j] }
  }

  claim result.size == @stretch(first, second, third).entries().size

  keys = @stretch(first, second, third)
  found = keys.map((key, _) => (key.first, key.second, key.third))

  // The order of the results takes three steps. First, each result is its key's parts.
  prove every i, entry in keys.entries() {
    found[i] == (entry.key.first, entry.key.second, entry.key.third)
  }

  // The map gives its keys in ascending order.
  prove every j, later in keys.entries() {
    every i in 0..j { keys.entries()[i].key < later.key }
  } by {
    keys.is_ascending_when_valid()
  }

  // The sides of stored keys are all level, so that's the order of their parts too.
  prove every j in 0..found.size {
    every i in 0..j { found[i] < found[j] }
  } by {
    // This lemma is why the sides drop out of the comparison.
    level_keys_keep_order(keys.entries()[i].key, keys.entries()[j].key)
  }

  found
}

pub fn Index.count(self, first: A?, second: B?, third: C?) -> Int {
  require has_blanks_last(first, second, third)

  claim result == @stretch(first, second, third).entries().size
  claim if first is none { result == @size() }

  size_of(@stretch(first, second, third))
}

// Whether any triple starts with the given parts. It looks no further than the first.
pub fn Index.has_match(self, first: A?, second: B?, third: C?) -> Bool {
  require has_blanks_last(first, second, third)

  claim result == any a: A, b: B, c: C {
    @has(a, b, c) and fits(first, a) and fits(second, b) and fits(third, c)
  }

  var keys = @stretch(first, second, third)
  keys.next() is not none
}

// The map counts a block at a time. No block is empty, so that's at most a step for each key.
fn size_of<K: Key + Ordered>(keys: Iter<K, ()>) -> Int {
  claim if keys.is_valid() { result == keys.entries().size }
  claim if keys.is_valid() { cost.steps() <= result + 1 }

  keys.count()
}

// Returns the keys that start with the given parts, by searching for the two ends of their stretch.
fn Index.stretch(self, first: A?, second: B?, third: C?) -> Iter<SortKey<A, B, C>, ()> {
  require has_blanks_last(first, second, third)

  claim result.is_valid() and not result.is_reversed()
  claim if first is none { result.entries().size == @size() }
  claim every entry in result.entries() {
    entry.key.after_first == level
      and entry.key.after_second == level
      and @has(entry.key.first, entry.key.second, entry.key.third)
      and fits(first, entry.key.first)
      and fits(second, entry.key.second)
      and fits(third, entry.key.third)
  }

  claim every a: A, b: B, c: C {
    if @has(a, b, c) and fits(first, a) and fits(second, b) and fits(third, c) {
      any entry in result.entries() { entry.key == key_for(a, b, c) }
    }
  }

  all = @keys.iter()
  a = first else return all

  // A bound needs some value in each blank, though it's never compared. Any key can lend one.
  filler = @keys.first()?.key else return all
  b = second else filler.second
  c = third else filler.third
  (low_a, high_a) = sides_before(second)
  (low_b, high_b) = sides_before(third)

  // The filler may be large. Each SortKey is written in its argument and only read, so that an
  // optimized build leaves out the copies. optimized/large_part.stet checks that.
  all.at_least(SortKey { first: a, after_first: low_a, second: b, after_second: low_b, third: c })
    .at_most(SortKey { first: a, after_first: high_a, second: b, after_second: high_b, third: c })
}

// Returns the sides that come before a part, in the lower bound and in the upper one.
fn sides_before<T>(part: T?) -> (Side, Side) {
  if part is none { (below, above) } else { (level, level) }
}

// Where two keys have the same sides, only their parts decide which comes first.
proof fn level_keys_keep_order<A: Ordered, B: Ordered, C: Ordered>(
  a: SortKey<A, B, C>,
  b: SortKey<A, B, C>,
) {
  require a.after_first == b.after_first, a.after_second == b.after_second, a < b

  claim (a.first, a.second, a.third) < (b.first, b.second, b.third)
}

// With a blank before a given part, the keys that match would be scattered.
fn has_blanks_last<A, B, C>(first: A?, second: B?, third: C?) -> Bool {
  (second is none or first is not none) and (third is none or second is not none)
}

fn key_for<A, B, C>(take first: A, take second: B, take third: C) -> SortKey<A, B, C> {
  SortKey { first, after_first: level, second, after_second: level, third }
}
