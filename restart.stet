// Looks for a cheaper way through a question that has grown costly. The cheapest clause may be a
// poor one to start from, so this makes a run from each in turn. A run only takes clauses that are
// tied to its rows by an unknown, so it never makes every combination of unrelated values.

import ./clause { Clause }
import ./plan { Progress, best_within, ways_forward }
import ./triples { Triples }

// Returns the finished question, if it finds an order in which each clause keeps to the limit.
//
// One run finishes most questions. Another is needed where the rest of the clauses aren't tied to
// the first run's, or are tied by one that's costly until both of its ends are known.
pub fn start_over<N: Key + Ordered + Copy + Owned, R: Key + Ordered + Copy + Owned>(
  triples: Triples<N, R, N>,
  wanted: [Text],
  question: Progress<N, R>,
  limit: Int,
) -> Progress<N, R>? {
  claim if result is some(last) {
    last.has_answers_of(question, triples, wanted) and last.is_finished()
  }

  var progress = question
  while not progress.is_finished() {
    invariant progress.has_answers_of(question, triples, wanted)
    decreases progress.pending.size

    progress = try best_run(triples, wanted, progress, limit)
  }

  progress
}

// Runs from each way forward, and takes a run that finishes or adds no rows, or else the longest.
fn best_run<N: Key + Ordered + Copy + Owned, R: Key + Ordered + Copy + Owned>(
  triples: Triples<N, R, N>,
  wanted: [Text],
  progress: Progress<N, R>,
  limit: Int,
) -> Progress<N, R>? {
  require not progress.rows.is_empty()

  claim if result is some(next) { next.is_ahead_of(progress, triples, wanted) }

  var best: Progress<N, R>? = none, met = Set<Clause<N, R>>()
  for way in ways_forward(progress.rows[0], progress.pending) {
    invariant if best is some(next) { next.is_ahead_of(progress, triples, wanted) }

    // A run that could join the clause has gone on much as one that starts from it would.
    if met.has(progress.pending[way.at]) { continue }

    var run = best_within(triples, wanted, progress, [way], limit) else continue
    while not run.is_finished() {
      invariant run.is_ahead_of(progress, triples, wanted)
      decreases run.pending.size

      run = best_tied_step(triples, wanted, run, limit, edit met) else break
    }

    if run.is_finished() or run.rows.size <= progress.rows.size { return run }
    if best is not some(earlier)
        or (run.pending.size, run.rows.size) < (earlier.pending.size, earlier.rows.size) {
      best = run
    }
  }

  best
}

// Of the clauses that have one of the rows' unknowns, takes one that adds no rows, or else one with
// the newest unknown. That way an unknown is finished with before the next can multiply its rows.
// Each clause that kept to the limit is added to `met`.
fn best_tied_step<N: Key + Ordered + Copy + Owned, R: Key + Ordered + Copy + Owned>(
  triples: Triples<N, R, N>,
  wanted: [Text],
  progress: Progress<N, R>,
  limit: Int,
  edit met: Set<Clause<N, R>>,
) -> Progress<N, R>? {
  require not progress.rows.is_empty()

  claim if result is some(next) { next.is_ahead_of(progress, triples, wanted) }

  var best: Progress<N, R>? = none, best_age = 0
  for way in ways_forward(progress.rows[0], progress.pending) {
    invariant if best is some(next) { next.is_ahead_of(progress, triples, wanted) }

    clause = progress.pending[way.at]
    age = progress.rows[0].age_of_newest(clause) else continue
    next = best_within(triples, wanted, progress, [way], limit) else continue
    met.add(clause)
    if next.rows.size <= progress.rows.size { return next }
    if best is not some(earlier) or (age, next.rows.size) < (best_age, earlier.rows.size) {
      best = next
      best_age = age
    }
  }

  best
}
