// Looks for a cheaper way through a question that has grown costly. The cheapest clause may be a
// poor one to start from, so this makes a run from each in turn. A run only takes clauses that are
// tied to its rows by an unknown, so it never makes every combination of unrelated values.

import ./clause { Clause }
import ./progress { Progress }
import ./triples { Triples }

// A question that's this small has nothing to gain by starting over, so the limit counts as tried.
const trivial_limit = 8

// A question before any clause was joined, and the last limit that it was started over with.
pub type Restarts<N: Key + Ordered + Copy + Owned, R: Key + Ordered + Copy + Owned> {
  pub readonly start: Progress<N, R>,
  last_limit: Int,
}

pub fn Restarts.new(take start: Progress<N, R>) -> Restarts<N, R> {
  claim identical(result.start, old start)

  Restarts { start, last_limit: trivial_limit }
}

// Starts over if the limit has doubled since the last time, and returns the question if that
// finished it. The limit follows the cost of going on from `progress`, which these tries never
// disturb, so they can only add a multiple of that cost.
pub fn Restarts.try_if_due(
  edit self,
  triples: Triples<N, R, N>,
  wanted: [Text],
  progress: Progress<N, R>,
  limit: Int,
) -> Progress<N, R>? {
  claim if result is some(last) { last.finishes(@start, triples, wanted) }
  claim identical(@start, old @start)

  // Before the first clause is joined, starting over would only repeat the caller's own tries.
  has_begun = progress.pending.size < @start.pending.size
  if not has_begun or limit / 2 < @last_limit { return none }

  @last_limit = limit
  start_over(triples, wanted, @start, limit)
}

// Returns the finished question, if it finds an order in which each clause keeps to the limit.
//
// One run finishes most questions. Another is needed where the rest of the clauses aren't tied to
// the first run's, or are tied by one that's costly until both of its ends are known.
fn start_over<N: Key + Ordered + Copy + Owned, R: Key + Ordered + Copy + Owned>(
  triples: Triples<N, R, N>,
  wanted: [Text],
  start: Progress<N, R>,
  limit: Int,
) -> Progress<N, R>? {
  claim if result is some(last) { last.finishes(start, triples, wanted) }

  var progress = start
  while not progress.is_finished() {
    invariant progress.has_answers_of(start, triples, wanted)
    decreases progress.pending.size

    progress = try best_run(triples, wanted, progress, limit)
  }

  progress
}

// Runs from each way forward, and prefers the run that leaves the fewest clauses.
fn best_run<N: Key + Ordered + Copy + Owned, R: Key + Ordered + Copy + Owned>(
  triples: Triples<N, R, N>,
  wanted: [Text],
  progress: Progress<N, R>,
  limit: Int,
) -> Progress<N, R>? {
  require not progress.rows.is_empty()

  claim if result is some(next) { next.is_ahead_of(progress, triples, wanted) }

  var met = Set<Clause<N, R>>()
  progress.best_of(progress.ways_forward(), way => {
    // A run that could join the clause has gone on much as one that starts from it would.
    if met.has(progress.pending[way.at]) { return none }

    var run = try progress.after(triples, wanted, way, limit)
    while not run.is_finished() {
      invariant run.is_ahead_of(progress, triples, wanted)
      decreases run.pending.size

      run = best_tied_step(triples, wanted, run, limit, edit met) else break
    }

    clauses_left = run.pending.size
    (run, clauses_left)
  })
}

// Of the clauses that have one of the rows' unknowns, prefers one with the newest. That way an
// unknown is finished with before the next can multiply its rows. Each clause that kept to the
// limit is added to `met`.
fn best_tied_step<N: Key + Ordered + Copy + Owned, R: Key + Ordered + Copy + Owned>(
  triples: Triples<N, R, N>,
  wanted: [Text],
  progress: Progress<N, R>,
  limit: Int,
  edit met: Set<Clause<N, R>>,
) -> Progress<N, R>? {
  require not progress.rows.is_empty()

  claim if result is some(next) { next.is_ahead_of(progress, triples, wanted) }

  progress.best_of(progress.ways_forward(), way => {
    clause = progress.pending[way.at]
    age = try progress.rows[0].age_of_newest(clause)
    next = try progress.after(triples, wanted, way, limit)
    met.add(clause)
    (next, age)
  })
}
