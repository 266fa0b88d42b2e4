// Finds the most central place.

import parallel
import ./matrix { Matrix, unreachable }

// How many places can be reached from a place, counting itself, and the highest of their costs.
pub data Reach { place: Int, count: Size, farthest: Int }

pub fn most_central(costs: Matrix) -> Reach? {
  claim is_center(result, costs)

  reaches = parallel.filled_by(costs.places, place => reach_of(place, costs.row(place)))
  reaches.min_by(reach => (-reach.count, reach.farthest))
}

simd fn reach_of(place: Int, row: [Int]) -> Reach {
  claim result.place == place and describes(result, row)

  var count = 0, farthest = 0
  for cost in row {
    count += Int(cost != unreachable)
    farthest = max(farthest, if cost == unreachable { 0 } else { cost })
  }

  Reach { place, count, farthest }
}

pub spec fn is_center(answer: Reach?, costs: Matrix) -> Bool {
  best = answer else return costs.places == 0
  0 <= best.place < costs.places
    and describes(best, costs.row(best.place))
    and every other in 0..costs.places { is_no_better(costs.row(other), best) }
}

// The farthest cost is never below 0, which is what a place costs from itself.
spec fn describes(reach: Reach, row: [Int]) -> Bool {
  reach.count == row.count(cost => cost != unreachable)
    and 0 <= reach.farthest < unreachable
    and (every cost in row { cost == unreachable or cost <= reach.farthest })
    and (reach.farthest == 0 or row.has(reach.farthest))
}

// The place with this row reaches fewer places than `best`, or as many with one at least as far.
spec fn is_no_better(row: [Int], best: Reach) -> Bool {
  count = row.count(cost => cost != unreachable)
  count < best.count
    or (count == best.count
      and (best.farthest == 0 or any cost in row { best.farthest <= cost < unreachable }))
}
