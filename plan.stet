// Chooses which of a question's clauses to join next. The choice affects only the time that it
// takes.

import ./budget { Budget }
import ./clause { Clause }
import ./join { is_ready, join }
import ./reach { Direction }
import ./row { Row }
import ./triples { Triples }

// The rows that came of joining the pending clause at a position.
pub data Joined<N, R> { at: Int, rows: List<Row<N, R>> }

// Joins whichever clause is cheap. There's no telling how far a chain goes without following it, so
// each clause is tried with a budget, which doubles until one fits. The tries that fail cost a
// small multiple of the one that doesn't.
pub fn join_cheapest<N: Key + Ordered + Copy + Owned, R: Key + Ordered + Copy + Owned>(
  triples: Triples<N, R, N>,
  rows: [Row<N, R>],
  pending: [Clause<N, R>],
) -> Joined<N, R> {
  proved require not rows.is_empty()

  ways = ways_forward(rows[0], pending)
  if ways.is_empty() {
    panic("an accepted question always has a clause that's ready")
  }

  // The first budget allows a few matches for each row. With no choice to make, it needs none.
  var allowance: Int? = if ways.size == 1 { none } else { 8 * rows.size }
  loop {
    if best_join_within(triples, rows, pending, ways, allowance) is some(joined) { return joined }
    allowance = allowance?.checked_mul(2)
  }
}

// Of the joins that fit the allowance, returns one that adds no rows, or else the one that adds the
// fewest. Taking the first that fits would multiply the rows before anything had thinned them.
fn best_join_within<N: Key + Ordered + Copy + Owned, R: Key + Ordered + Copy + Owned>(
  triples: Triples<N, R, N>,
  rows: [Row<N, R>],
  pending: [Clause<N, R>],
  ways: [(Int, Direction)],
  allowance: Int?,
) -> Joined<N, R>? {
  var best: Joined<N, R>? = none
  for (at, direction) in ways {
    var budget = Budget { left: allowance }
    joined = join(triples, rows, pending[at], direction, edit budget) catch _ { continue }
    if joined.size <= rows.size { return Joined { at, rows: joined } }
    if best is not some(earlier) or joined.size < earlier.rows.size {
      best = Joined { at, rows: joined }
    }
  }

  best
}

// Returns the position of each clause that could be joined next, and in which direction. All of a
// question's rows have the same unknowns, so any one will do.
fn ways_forward<N: Copy + Owned, R: Copy + Owned>(
  row: Row<N, R>,
  pending: [Clause<N, R>],
) -> List<(Int, Direction)> {
  var ways = List<(Int, Direction)>()
  for at, clause in pending {
    for direction in Direction.all {
      if is_ready(row, clause, direction) { ways.push((at, direction)) }
    }
  }

  ways
}
