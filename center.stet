// Finds the most central place.

import parallel
import ./cell { Cell }
import ./layout { Layout }
import ./matrix { Line, Matrix }
import ./route { unreachable }

// How many places can be reached from a place, counting itself, and the highest of their costs.
pub data Reach { place: Int, count: Size, farthest: Int }

pub fn most_central<N: Number + Cell>(costs: Matrix<N>, layout: Layout) -> Reach? {
  reaches = parallel.filled_by(layout.slots.size, place => {
    reach_of(place, costs.row(layout.slots[place]))
  })

  reaches.min_by(reach => (-reach.count, reach.farthest))
}

simd fn reach_of<N: Number + Cell>(place: Int, row: [Line<N>]) -> Reach {
  zero: N = 0
  var count = 0, farthest = zero
  for line in row {
    for cost in line {
      count += Int(cost != N.unreachable())
      farthest = max(farthest, if cost == N.unreachable() { zero } else { cost })
    }
  }

  Reach { place, count, farthest: farthest.widened() }
}

// `rows` has the costs from each place.
pub spec fn is_center(answer: Reach?, rows: [List<Int>]) -> Bool {
  best = answer else return rows.size == 0
  0 <= best.place < rows.size
    and describes(best, rows[best.place])
    and every row in rows { is_no_better(row, best) }
}

// The farthest cost is never below 0, which is what a place costs from itself.
spec fn describes(reach: Reach, row: [Int]) -> Bool {
  reach.count == row.count(cost => cost != unreachable)
    and 0 <= reach.farthest < unreachable
    and (every cost in row { cost == unreachable or cost <= reach.farthest })
    and (reach.farthest == 0 or row.has(reach.farthest))
}

// The place with this row reaches fewer places than `best`, or as many with one at least as far.
spec fn is_no_better(row: [Int], best: Reach) -> Bool {
  count = row.count(cost => cost != unreachable)
  count < best.count
    or (count == best.count
      and (best.farthest == 0 or any cost in row { best.farthest <= cost < unreachable }))
}
