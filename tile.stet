// The inner loops of Floyd-Warshall, on square tiles that are small enough for the L1 cache.

pub const side = 64
pub const area = side * side

pub const all_stops = ~u64(0)

// The rows that `relax` holds in registers. Four vectors of 64 bytes also fit in AVX2's registers.
const rows = 4

// A signed integer that a tile keeps its costs in. A narrower one puts more of them in a vector.
pub trait Cell {
  // Callers keep every cell within half of the type's range, so a sum never wraps. A plain `+`
  // would test for that, and make `relax` four times slower.
  plus(self, other: Self) -> Self
  narrowed(cost: Int) -> Self
  widened(self) -> Int
}

i32 is Cell {
  fn plus(self, other: i32) -> i32 { self +% other }
  fn narrowed(cost: Int) -> i32 { i32(cost) }
  fn widened(self) -> Int { Int(self) }
}

Int is Cell {
  fn plus(self, other: Int) -> Int { self +% other }
  fn narrowed(cost: Int) -> Int { cost }
  fn widened(self) -> Int { self }
}

// Runs plain Floyd-Warshall on a tile of the diagonal. If a place turns out to be on a negative
// loop, this returns it before trying it as a stopover, which would make costs fall without limit.
pub simd fn solve<N: Number + Cell>(edit tile: [N]) -> Int? {
  require tile.size == area

  zero: N = 0
  var onward = [zero; side]
  for stop in 0..side {
    if tile[stop * side + stop] < zero { return stop }
    for to in 0..side { onward[to] = tile[stop * side + to] }
    for from in 0..side {
      edit row = tile[from * side..][..side]
      first_leg = row[stop]
      for to in 0..side { row[to] = min(row[to], first_leg.plus(onward[to])) }
    }
  }

  none
}

// Returns the cheapest cost in each column.
pub simd fn column_minimums<N: Number>(tile: [N]) -> [N; side] {
  require tile.size == area

  var least = [tile[0]; side]
  for to in 0..side { least[to] = tile[to] }
  for from in 1..side {
    for to in 0..side { least[to] = min(least[to], tile[from * side + to]) }
  }

  least
}

// Returns the cheapest cost in each row.
pub simd fn row_minimums<N: Number>(tile: [N]) -> [N; side] {
  require tile.size == area

  var least = [tile[0]; side]
  for from in 0..side {
    var cheapest = tile[from * side]
    for to in 0..side { cheapest = min(cheapest, tile[from * side + to]) }
    least[from] = cheapest
  }

  least
}

// Returns a bit for each stopover that might lower a cost in the tile to below `ceiling`, judging
// by the cheapest way to it from any of the tile's starts, and on from it to any of its
// destinations.
pub simd fn promising_stops<N: Number + Cell>(
  tile: [N],
  least_to: [N; side],
  least_from: [N; side],
  ceiling: N,
) -> u64 {
  require tile.size == area

  var dearest = tile[0]
  for cost in tile { dearest = max(dearest, cost) }
  to_beat = min(dearest, ceiling)

  var stops: u64 = 0
  for stop in 0..side {
    stops |= if least_to[stop].plus(least_from[stop]) < to_beat { u64(1) << stop } else { 0 }
  }

  stops
}

// Lowers each cost in `tile` to that of the cheapest way through a stopover whose bit is set.
// `to_stops` has a column for each of those, and `from_stops` a row. `lanes` cells should fill 64
// bytes.
pub simd fn relax<N: Number + Cell, lanes>(
  edit tile: [N],
  to_stops: [N],
  from_stops: [N],
  stops: u64,
) {
  require tile.size == area, to_stops.size == area, from_stops.size == area

  zero: N = 0
  for left in 0..side by lanes {
    for top in 0..side by rows {
      var best = [[zero; lanes]; rows]
      for r in 0..rows {
        for k in 0..lanes { best[r][k] = tile[(top + r) * side + left + k] }
      }

      var untried = stops
      while untried != 0 {
        stop = untried.trailing_zeros()
        untried &= untried - 1

        var onward = [zero; lanes]
        for k in 0..lanes { onward[k] = from_stops[stop * side + left + k] }
        for r in 0..rows {
          first_leg = to_stops[(top + r) * side + stop]
          for k in 0..lanes { best[r][k] = min(best[r][k], first_leg.plus(onward[k])) }
        }
      }

      for r in 0..rows {
        for k in 0..lanes { tile[(top + r) * side + left + k] = best[r][k] }
      }
    }
  }
}
