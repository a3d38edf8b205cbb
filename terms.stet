// General terms that the claims of several modules use. None of this is compiled.

pub spec fn has_no_repeats<T: Equal>(items: [T]) -> Bool {
  every j in 0..items.size {
    every i in 0..j { items[i] != items[j] }
  }
}

// Whether a part is the one that's wanted. A blank accepts anything.
pub spec fn fits<T: Equal>(wanted: T?, part: T) -> Bool {
  wanted is not some(given) or given == part
}
