// Finds the most central place.

import parallel
import ./matrix { Matrix, unreachable }

// How many places can be reached from a place, counting itself, and the highest of their costs.
pub data Reach { place: Int, count: Size, farthest: Int }

pub fn most_central(costs: Matrix) -> Reach? {
  reaches = parallel.filled_by(costs.places, place => reach_of(place, costs.row(place)))
  reaches.min_by(reach => (-reach.count, reach.farthest))
}

simd fn reach_of(place: Int, row: [Int]) -> Reach {
  var count = 0, farthest = 0
  for cost in row {
    count += Int(cost != unreachable)
    farthest = max(farthest, if cost == unreachable { 0 } else { cost })
  }

  Reach { place, count, farthest }
}
