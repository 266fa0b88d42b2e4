// Finds the most central place, usually from just a few rows and columns.

import parallel
import ./cell { Cell }
import ./layout { Layout }
import ./matrix { Matrix, columns_where, reachable, span }
import ./route { unreachable }

// How many places can be reached from a place, counting itself, and the highest of their costs.
pub data Reach { place: Int, count: Size, farthest: Int }

// A place that may be the most central. Its farthest cost is at least `farthest`.
type Candidate { farthest: Int, place: u32, slot: u32 }

fn Candidate.key(self) -> (Int, u32) { (@farthest, @place) }

// After this many rounds, what's left is probably a ring, where each rules out only a few places.
const max_rounds = 16

pub fn most_central<N: Number + Cell>(costs: Matrix<N>, layout: Layout) -> Reach? {
  (count, slots) = widest_reach(costs)
  var candidates = slots.map(slot => Candidate { farthest: 0, place: layout.places[slot], slot })
  var heights = layout.heights_by_slot(), measured = List<Candidate>()
  heights.grow_to(costs.strip_count() * span, 0)

  // What's far from one place is far from many, so each that's measured rules out others.
  for _ in 0..max_rounds {
    at = candidates.find_min_by(candidate => candidate.key()) else break
    (exact, remote) = measure(costs, heights, candidates.swap_remove(at))
    measured.push(exact)
    for edit candidate in candidates {
      cost = costs.cost(candidate.slot, remote) else continue
      candidate.farthest = max(candidate.farthest, cost + heights[remote] - heights[candidate.slot])
    }

    to_beat = (measured.min_by(other => other.key()) else exact).key()
    candidates.retain(candidate => candidate.key() < to_beat)
  }

  measured.append(parallel.map(candidates, candidate => measure(costs, heights, candidate).0))
  best = try measured.min_by(candidate => candidate.key())
  Reach { place: best.place, count, farthest: best.farthest }
}

// Returns the most places that any start reaches, and the starts that do.
//
// A place that this start reaches can reach just as much if it has a way back, and otherwise less.
// So it needn't be counted itself.
simd fn widest_reach<N: Number + Cell>(costs: Matrix<N>) -> (Size, List<u32>) {
  var covered = List.filled(costs.strip_count(), u32(0)), most: Size = 0, starts = List<u32>()
  var reached = copy covered
  for start in reverse 0..costs.places {
    if (covered[start / span] >> (start % span)) & 1 != 0 { continue }
    var count = 0
    for strip, edit columns in reached {
      columns = reachable(costs.line(u32(start), u32(strip)))
      count += columns.count_ones()
    }

    if count > most { starts.clear() }
    most = max(most, count)
    for strip, columns in reached {
      var fresh = if count == most { columns & ~covered[strip] } else { 0 }
      covered[strip] |= columns
      while fresh != 0 {
        other = u32(strip * span + fresh.trailing_zeros())
        fresh &= fresh - 1
        if costs.cost(other, u32(start)) is not none { starts.push(other) }
      }
    }
  }

  (most, starts)
}

// Returns the candidate with its true farthest cost, and the slot that it's to. There must be a
// height for each column, including the padding.
simd fn measure<N: Number + Cell>(
  costs: Matrix<N>,
  heights: [i32],
  candidate: Candidate,
) -> (Candidate, u32) {
  costs.prefetch_row(candidate.slot)

  // This is the highest cell plus its destination's height, and begins with the start's own.
  var highest = Int(heights[candidate.slot]), remote = candidate.slot
  for strip in 0..costs.strip_count() {
    (line, levels) = (costs.line(candidate.slot, u32(strip)), heights[strip * span..][..span])
    var totals = [0; span], most = highest
    for k in 0..span {
      totals[k] = if line[k] == N.unreachable() { highest } else { line[k].widened() + levels[k] }
    }

    for k in 0..span { most = max(most, totals[k]) }
    if most == highest { continue }
    highest = most
    remote = u32(strip * span + columns_where(k => totals[k] == most).trailing_zeros())
  }

  (Candidate { ..candidate, farthest: highest - heights[candidate.slot] }, remote)
}

// `rows` has the costs from each place.
pub spec fn is_center(answer: Reach?, rows: [List<Int>]) -> Bool {
  best = answer else return rows.size == 0
  0 <= best.place < rows.size
    and describes(best, rows[best.place])
    and every row in rows { is_no_better(row, best) }
}

// The farthest cost is never below 0, which is what a place costs from itself.
spec fn describes(reach: Reach, row: [Int]) -> Bool {
  reach.count == row.count(cost => cost != unreachable)
    and 0 <= reach.farthest < unreachable
    and (every cost in row { cost == unreachable or cost <= reach.farthest })
    and (reach.farthest == 0 or row.has(reach.farthest))
}

// The place with this row reaches fewer places than `best`, or as many with one at least as far.
spec fn is_no_better(row: [Int], best: Reach) -> Bool {
  count = row.count(cost => cost != unreachable)
  count < best.count
    or (count == best.count
      and (best.farthest == 0 or any cost in row { best.farthest <= cost < unreachable }))
}
