// The inner loops of Floyd-Warshall, on square tiles that are small enough for the L1 cache.

pub const side = 64
pub const area = side * side

// The rows that `relax` holds in registers. Four vectors of 64 bytes also fit in AVX2's registers.
const rows = 4

// A signed integer that a tile keeps its costs in. A narrower one puts more of them in a vector.
pub trait Cell {
  // Callers keep every cell within half of the type's range, so a sum never wraps. A plain `+`
  // would test for that, and make `relax` four times slower.
  plus(self, other: Self) -> Self
  narrowed(cost: Int) -> Self
  widened(self) -> Int
}

i32 is Cell {
  fn plus(self, other: i32) -> i32 { self +% other }
  fn narrowed(cost: Int) -> i32 { i32(cost) }
  fn widened(self) -> Int { Int(self) }
}

Int is Cell {
  fn plus(self, other: Int) -> Int { self +% other }
  fn narrowed(cost: Int) -> Int { cost }
  fn widened(self) -> Int { self }
}

// Runs plain Floyd-Warshall on a tile of the diagonal. If a place turns out to be on a negative
// loop, this returns it before trying it as a stopover, which would make costs fall without limit.
pub simd fn solve<N: Number + Cell>(edit tile: [N]) -> Int? {
  require tile.size == area

  zero: N = 0
  var onward = [zero; side]
  for stop in 0..side {
    if tile[stop * side + stop] < zero { return stop }
    for to in 0..side { onward[to] = tile[stop * side + to] }
    for from in 0..side {
      edit row = tile[from * side..][..side]
      first_leg = row[stop]
      for to in 0..side { row[to] = min(row[to], first_leg.plus(onward[to])) }
    }
  }

  none
}

// Lowers each cost in `tile` to that of the cheapest way through one of 64 stopovers. `to_stops`
// has a column for each of those, and `from_stops` a row. `lanes` cells should fill 64 bytes.
pub simd fn relax<N: Number + Cell, lanes>(edit tile: [N], to_stops: [N], from_stops: [N]) {
  require tile.size == area, to_stops.size == area, from_stops.size == area

  zero: N = 0
  for left in 0..side by lanes {
    for top in 0..side by rows {
      var best = [[zero; lanes]; rows]
      for r in 0..rows {
        for k in 0..lanes { best[r][k] = tile[(top + r) * side + left + k] }
      }

      for stop in 0..side {
        var onward = [zero; lanes]
        for k in 0..lanes { onward[k] = from_stops[stop * side + left + k] }
        for r in 0..rows {
          first_leg = to_stops[(top + r) * side + stop]
          for k in 0..lanes { best[r][k] = min(best[r][k], first_leg.plus(onward[k])) }
        }
      }

      for r in 0..rows {
        for k in 0..lanes { tile[(top + r) * side + left + k] = best[r][k] }
      }
    }
  }
}
