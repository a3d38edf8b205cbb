// Chooses which of a question's clauses to join next. The choice affects only the time that it
// takes.

part proofs/dropping

import ./budget { Budget }
import ./clause { Clause, names_in }
import ./join { is_ready, join }
import ./meaning { Guess, all_hold, holds, is_matched, reads_as }
import ./reach { Direction }
import ./restart { start_over }
import ./row { Row, any_allows }
import ./triples { Triples }
import ./value { Value }

// A question that's partly answered: the partial answers, and the clauses that they've yet to meet.
pub data Progress<N: Key + Copy + Owned, R: Key + Copy + Owned> {
  rows: List<Row<N, R>>,
  pending: List<Clause<N, R>>,
}

pub fn Progress.is_finished(self) -> Bool { @pending.is_empty() or @rows.is_empty() }

// The position of a pending clause, and the direction to join it in.
pub data Way { at: Int, direction: Direction }

// Joins whichever clause is cheap. There's no telling how far a chain goes without following it, so
// each clause is tried with a budget, which doubles until one fits. The tries that fail cost a
// small multiple of the one that doesn't.
//
// Cheap clauses can lead to costly ones. So each time that the cost doubles, this also tries the
// whole question in other orders, in which no clause may cost as much. `tried` is the last such
// limit. Those tries never disturb `progress`, so they can only add a multiple of its own cost.
pub fn advance<N: Key + Ordered + Copy + Owned, R: Key + Ordered + Copy + Owned>(
  triples: Triples<N, R, N>,
  wanted: [Text],
  question: Progress<N, R>,
  progress: Progress<N, R>,
  edit tried: Int,
) -> Progress<N, R> {
  require not progress.rows.is_empty()

  claim result.is_ahead_of(progress, triples, wanted)
    or (result.has_answers_of(question, triples, wanted) and result.is_finished())
  claim terminates

  ways = ways_forward(progress.rows[0], progress.pending)
  if ways.is_empty() {
    panic("an accepted question always has a clause that's ready")
  }

  // Before the first clause is taken, starting over would only repeat the tries below.
  has_begun = progress.pending.size < question.pending.size

  // The first budget allows a few matches for each row. With no choice to make, it needs none.
  var allowance: Int? = if ways.size == 1 { none } else { 8 * progress.rows.size }
  var cost = progress.rows.size  // Any way is known to cost at least this.
  loop {
    invariant allowance is not some(limit) or limit > 0
    decreases if allowance is some(limit) { (1 << 63) - limit } else { 0 }

    if has_begun and allowance is not none and cost / 2 >= tried {
      tried = cost
      if start_over(triples, wanted, question, cost) is some(last) { return last }
    }

    if best_within(triples, wanted, progress, ways, allowance) is some(next) { return next }
    if allowance is some(too_little) { cost = too_little / 2 }
    allowance = allowance?.checked_mul(2)
  }
}

// Of the ways that fit the allowance, takes one that adds no rows, or else the one that adds the
// fewest. Taking the first that fits would multiply the rows before anything had thinned them.
pub fn best_within<N: Key + Ordered + Copy + Owned, R: Key + Ordered + Copy + Owned>(
  triples: Triples<N, R, N>,
  wanted: [Text],
  progress: Progress<N, R>,
  ways: [Way],
  allowance: Int?,
) -> Progress<N, R>? {
  require ways.all(way => 0 <= way.at < progress.pending.size)

  claim if result is some(next) { next.is_ahead_of(progress, triples, wanted) }
  claim if allowance is none and not ways.is_empty() { result is not none }

  var best: Progress<N, R>? = none
  for at, way in ways {
    invariant if best is some(next) { next.is_ahead_of(progress, triples, wanted) }
    invariant if allowance is none and at > 0 { best is not none }

    var budget = Budget { left: allowance }
    next = take_way(triples, wanted, progress, way, edit budget) catch _ { continue }
    if next.rows.size <= progress.rows.size { return next }
    if best is not some(earlier) or next.rows.size < earlier.rows.size { best = next }
  }

  best
}

// Joins one clause. It then drops the unknowns that are neither wanted nor in a pending clause, and
// merges the rows that are left equal, or there'd be a row for each way of reaching an answer.
fn take_way<N: Key + Ordered + Copy + Owned, R: Key + Ordered + Copy + Owned>(
  triples: Triples<N, R, N>,
  wanted: [Text],
  progress: Progress<N, R>,
  way: Way,
  edit budget: Budget,
) -> Progress<N, R> {
  require 0 <= way.at < progress.pending.size

  claim if succeeds { result.is_ahead_of(progress, triples, wanted) }
  claim if (old budget).left is none { succeeds }

  joined = join(triples, progress.rows, progress.pending[way.at], way.direction, edit budget)

  var pending = copy progress.pending
  _ = pending.remove(way.at)
  needed = names_in(wanted, pending)
  kept = joined.map(row => row.only(needed))
  rows = Set.of(kept).keys()

  prove every guess: Guess<N, R> {
    all_hold(triples, progress.pending, guess)
      == (holds(triples, progress.pending[way.at], guess) and all_hold(triples, pending, guess))
  }

  prove every answer: List<Value<N, R>> {
    can_give(triples, wanted, joined, pending, answer)
      == can_give(triples, wanted, progress.rows, progress.pending, answer)
  }

  prove every guess: Guess<N, R> { any_allows(rows, guess) == any_allows(kept, guess) }
  prove every answer: List<Value<N, R>> {
    can_give(triples, wanted, kept, pending, answer)
      == can_give(triples, wanted, joined, pending, answer)
  } by {
    dropping_keeps_answers(triples, wanted, joined, kept, pending, needed, answer)
  }

  prove every answer: List<Value<N, R>> {
    can_give(triples, wanted, kept, pending, answer)
      == can_give(triples, wanted, rows, pending, answer)
  }

  Progress { rows, pending }
}

// Returns the position of each clause that could be joined next, and in which direction. All of a
// question's rows have the same unknowns, so any one will do.
pub fn ways_forward<N: Key + Copy + Owned, R: Key + Copy + Owned>(
  row: Row<N, R>,
  pending: [Clause<N, R>],
) -> List<Way> {
  claim result.all(way => 0 <= way.at < pending.size)

  var ways = List<Way>()
  for at, clause in pending {
    for direction in Direction.all {
      if is_ready(row, clause, direction) { ways.push(Way { at, direction }) }
    }
  }

  ways
}

// The claims are written in these terms, which are never compiled.

pub spec fn Progress.is_ahead_of<N: Key + Ordered + Copy + Owned, R: Key + Ordered + Copy + Owned>(
  self,
  earlier: Progress<N, R>,
  triples: Triples<N, R, N>,
  wanted: [Text],
) -> Bool {
  @has_answers_of(earlier, triples, wanted) and @pending.size < earlier.pending.size
}

pub spec fn Progress.has_answers_of<N: Key + Ordered + Copy + Owned, R: Key + Ordered + Copy + Owned>(
  self,
  earlier: Progress<N, R>,
  triples: Triples<N, R, N>,
  wanted: [Text],
) -> Bool {
  every answer: List<Value<N, R>> {
    can_give(triples, wanted, @rows, @pending, answer)
      == can_give(triples, wanted, earlier.rows, earlier.pending, answer)
  }
}

// Whether one of the rows can be completed so that the pending clauses hold, and give this answer.
pub spec fn can_give<N: Key + Ordered + Copy + Owned, R: Key + Ordered + Copy + Owned>(
  triples: Triples<N, R, N>,
  wanted: [Text],
  rows: [Row<N, R>],
  pending: [Clause<N, R>],
  answer: [Value<N, R>],
) -> Bool {
  any guess: Guess<N, R> {
    any_allows(rows, guess)
      and all_hold(triples, pending, guess)
      and reads_as(guess, wanted, answer)
  }
}
