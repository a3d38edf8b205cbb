// A question that's partly answered, and the ways to take it one clause further.

part proofs/dropping

import ./budget { Budget }
import ./clause { Clause, names_in }
import ./join { is_ready, join }
import ./meaning { Guess, all_hold, holds, is_matched, reads_as }
import ./reach { Direction }
import ./row { Row, any_allows }
import ./triples { Triples }
import ./value { Value }

// The partial answers, and the clauses that they've yet to meet.
pub data Progress<N: Key + Ordered + Copy + Owned, R: Key + Ordered + Copy + Owned> {
  rows: List<Row<N, R>>,
  pending: List<Clause<N, R>>,
}

pub fn Progress.is_finished(self) -> Bool { @pending.is_empty() or @rows.is_empty() }

// The position of a pending clause, and the direction to join it in.
pub data Way { at: Int, direction: Direction }

// Returns each way in which a clause could be joined next. All of the rows have the same unknowns,
// so any one will do.
pub fn Progress.ways_forward(self) -> List<Way> {
  require not @rows.is_empty()

  claim result.all(way => 0 <= way.at < @pending.size)

  var ways = List<Way>()
  for at, clause in @pending {
    for direction in Direction.all {
      if is_ready(@rows[0], clause, direction) { ways.push(Way { at, direction }) }
    }
  }

  ways
}

// Tries each way in turn. `attempt` returns where it leads and a rank, or none to pass it over.
// This takes the first that finishes the question or adds no rows, or else the one with the lowest
// rank, and then the fewest rows. Taking just the first would multiply the rows before any were
// thinned.
pub inline fn Progress.best_of(
  self,
  ways: [Way],
  attempt: fn(Way) -> (Progress<N, R>, Int)?,
) -> Progress<N, R>? {
  var best: Progress<N, R>? = none, best_rank = 0
  for way in ways {
    (next, rank) = attempt(way) else continue
    if next.is_finished() or next.rows.size <= @rows.size { return next }
    if best is not some(earlier) or (rank, next.rows.size) < (best_rank, earlier.rows.size) {
      best = next
      best_rank = rank
    }
  }

  best
}

// Joins one clause, or returns none if that's more work than the allowance. It then drops the
// unknowns that are neither wanted nor in a pending clause, and merges the rows that are left
// equal, or there'd be a row for each way of reaching an answer.
pub fn Progress.after(
  self,
  triples: Triples<N, R, N>,
  wanted: [Text],
  way: Way,
  allowance: Int?,
) -> Progress<N, R>? {
  require 0 <= way.at < @pending.size

  claim if result is some(next) { next.is_ahead_of(self, triples, wanted) }
  claim if allowance is none { result is not none }

  var budget = Budget { left: allowance }
  joined = join(triples, @rows, @pending[way.at], way.direction, edit budget) catch _ {
    return none
  }

  var pending = copy @pending
  _ = pending.remove(way.at)
  needed = names_in(wanted, pending)
  kept = joined.map(row => row.only(needed))
  rows = Set.of(kept).keys()

  prove every guess: Guess<N, R> {
    all_hold(triples, @pending, guess)
      == (holds(triples, @pending[way.at], guess) and all_hold(triples, pending, guess))
  }

  prove every answer: List<Value<N, R>> {
    can_give(triples, wanted, joined, pending, answer)
      == can_give(triples, wanted, @rows, @pending, answer)
  }

  prove every guess: Guess<N, R> { any_allows(rows, guess) == any_allows(kept, guess) }
  prove every answer: List<Value<N, R>> {
    can_give(triples, wanted, kept, pending, answer)
      == can_give(triples, wanted, joined, pending, answer)
  } by {
    dropping_keeps_answers(triples, wanted, joined, kept, pending, needed, answer)
  }

  prove every answer: List<Value<N, R>> {
    can_give(triples, wanted, kept, pending, answer)
      == can_give(triples, wanted, rows, pending, answer)
  }

  Progress { rows, pending }
}

// The claims are written in these terms, which are never compiled.

pub spec fn Progress.is_ahead_of(
  self,
  earlier: Progress<N, R>,
  triples: Triples<N, R, N>,
  wanted: [Text],
) -> Bool {
  @has_answers_of(earlier, triples, wanted) and @pending.size < earlier.pending.size
}

pub spec fn Progress.finishes(
  self,
  start: Progress<N, R>,
  triples: Triples<N, R, N>,
  wanted: [Text],
) -> Bool {
  @has_answers_of(start, triples, wanted) and @is_finished()
}

pub spec fn Progress.has_answers_of(
  self,
  earlier: Progress<N, R>,
  triples: Triples<N, R, N>,
  wanted: [Text],
) -> Bool {
  every answer: List<Value<N, R>> {
    can_give(triples, wanted, @rows, @pending, answer)
      == can_give(triples, wanted, earlier.rows, earlier.pending, answer)
  }
}

// Whether one of the rows can be completed so that the pending clauses hold, and give this answer.
pub spec fn can_give<N: Key + Ordered + Copy + Owned, R: Key + Ordered + Copy + Owned>(
  triples: Triples<N, R, N>,
  wanted: [Text],
  rows: [Row<N, R>],
  pending: [Clause<N, R>],
  answer: [Value<N, R>],
) -> Bool {
  any guess: Guess<N, R> {
    any_allows(rows, guess)
      and all_hold(triples, pending, guess)
      and reads_as(guess, wanted, answer)
  }
}
