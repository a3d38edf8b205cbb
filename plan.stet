// Chooses the order in which to join a question's clauses, which affects only the time that it
// takes.

import ./progress { Progress, Way }
import ./restart { Restarts }
import ./triples { Triples }

// A clause is first allowed this much work for each row, which is enough for a few matches.
const first_work_per_row = 8

// Joins clauses until there are none left, or no rows.
pub fn finish<N: Key + Ordered + Copy + Owned, R: Key + Ordered + Copy + Owned>(
  triples: Triples<N, R, N>,
  wanted: [Text],
  start: Progress<N, R>,
) -> Progress<N, R> {
  claim result.finishes(start, triples, wanted)
  claim terminates

  var progress = start, restarts = Restarts.new(start)
  while not progress.is_finished() {
    invariant progress.has_answers_of(start, triples, wanted) and identical(restarts.start, start)
    decreases if progress.is_finished() { 0 } else { progress.pending.size }

    progress = advance(triples, wanted, progress, edit restarts)
  }

  progress
}

// Joins whichever clause is cheap, unless starting over finishes the question first. There's no
// telling how far a chain goes without following it, so each clause is tried with an allowance,
// which doubles until one fits. The tries that fail cost a small multiple of the one that doesn't.
fn advance<N: Key + Ordered + Copy + Owned, R: Key + Ordered + Copy + Owned>(
  triples: Triples<N, R, N>,
  wanted: [Text],
  progress: Progress<N, R>,
  edit restarts: Restarts<N, R>,
) -> Progress<N, R> {
  require not progress.rows.is_empty()

  claim result.is_ahead_of(progress, triples, wanted)
    or result.finishes(restarts.start, triples, wanted)
  claim identical(restarts.start, old restarts.start)
  claim terminates

  ways = progress.ways_forward()
  var allowance = first_work_per_row * progress.rows.size
  var restart_limit = progress.rows.size  // Going on costs at least one for each row.
  while ways.size > 1 {
    invariant allowance > 0 and identical(restarts.start, old restarts.start)
    decreases (1 << 63) - allowance

    if restarts.try_if_due(triples, wanted, progress, restart_limit) is some(last) { return last }
    if best_within(triples, wanted, progress, ways, allowance) is some(next) { return next }

    // Starting over is for an order that's clearly cheaper than going on from here, so its clauses
    // get only half of what has just proved too little. The exact share is a matter of tuning.
    restart_limit = allowance / 2
    allowance = allowance.checked_mul(2) else break
  }

  // With no choice to make, a clause needs no allowance.
  best_within(triples, wanted, progress, ways, none)
    else panic("an accepted question always has a clause that's ready")
}

// Takes the best of the ways that fit the allowance. They all rank alike, so only their rows count.
fn best_within<N: Key + Ordered + Copy + Owned, R: Key + Ordered + Copy + Owned>(
  triples: Triples<N, R, N>,
  wanted: [Text],
  progress: Progress<N, R>,
  ways: [Way],
  allowance: Int?,
) -> Progress<N, R>? {
  require ways.all(way => 0 <= way.at < progress.pending.size)

  claim if result is some(next) { next.is_ahead_of(progress, triples, wanted) }
  claim if allowance is none and not ways.is_empty() { result is not none }

  progress.best_of(ways, way => (try progress.after(triples, wanted, way, allowance), 0))
}
