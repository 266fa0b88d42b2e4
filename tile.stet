// The vector loops of Floyd-Warshall. They work on rows that are `stride` cells apart.

import ./cell { Cell }
import ./matrix { span }

// A tile's width, in lines of the cache. A row of one fits in AVX2's registers.
const tile_lines = 4

// The way from a start to a stopover, whose own row begins at the cell numbered `at`.
pub data Leg<N> { at: Size, cost: N }

// Runs plain Floyd-Warshall on a tile of the diagonal. If a place turns out to be on a negative
// loop, this returns it before trying it as a stopover, which would make costs fall without limit.
pub simd fn solve<N: Number + Cell>(edit tile: [N]) -> Int? {
  require tile.size % span == 0, tile.size <= span * span

  zero: N = 0
  var onward = [zero; span]
  for stop in 0..tile.size / span {
    if tile[stop * span + stop] < zero { return stop }
    for to in 0..span { onward[to] = tile[stop * span + to] }
    for from in 0..tile.size / span {
      edit row = tile[from * span..][..span]
      first_leg = row[stop]
      if first_leg == N.unreachable() { continue }
      for to in 0..span { row[to] = min(row[to], onward[to].plus(first_leg).settled()) }
    }
  }

  none
}

// Adds a leg for each stopover in a block that's worth trying from one start. `open` has that
// start's costs to them, and is used up. `stops` has their rows, which must have tried the whole
// block themselves, and the block's own columns begin at `left`.
//
// A stopover isn't worth trying if it's no dearer to reach by way of one that's being tried, since
// that one's row already has every route that it could offer. Taking the nearest first rules out
// the most.
pub simd fn choose_legs<N: Number + Cell>(
  edit open: [N],
  stops: [N],
  stride: Size,
  left: Size,
  edit legs: List<Leg<N>>,
) {
  require open.size % span == 0

  var least = [N.unreachable(); span]
  for at in 0..open.size by span {
    for k in 0..span { least[k] = min(least[k], open[at + k]) }
  }

  loop {
    var cost = N.unreachable()
    for k in 0..span { cost = min(cost, least[k]) }
    if cost == N.unreachable() { return }

    row = position_of(open, cost) * stride
    legs.push(Leg { at: row, cost })
    onward = stops[row + left..][..open.size]
    least = [N.unreachable(); span]
    for at in 0..open.size by span {
      var kept = [cost; span]
      for k in 0..span {
        kept[k] = if onward[at + k].plus(cost) <= open[at + k] {
          N.unreachable()
        } else {
          open[at + k]
        }
      }

      for k in 0..span { open[at + k] = kept[k] }
      for k in 0..span { least[k] = min(least[k], kept[k]) }
    }
  }
}

inline fn position_of<N: Number>(cells: [N], wanted: N) -> Size {
  require cells.size % span == 0

  for at in 0..cells.size by span {
    var found: u32 = 0
    for k in 0..span {
      found |= if cells[at + k] == wanted { u32(1) << k } else { 0 }
    }

    if found != 0 { return at + found.trailing_zeros() }
  }

  panic("the least cost is in some cell")
}

// Lowers each cost in `rows` to that of the cheapest way through a stopover. Row r's legs are
// `legs[ends[r]..ends[r + 1]]`, and lead to rows of `stops`.
pub fn relax<N: Number + Cell>(
  edit rows: [N],
  stops: [N],
  stride: Size,
  legs: [Leg<N>],
  ends: [Size],
) {
  match N.lanes() {
    16 => relax_tiles<N, 16>(edit rows, stops, stride, legs, ends)
    else => relax_tiles<N, 8>(edit rows, stops, stride, legs, ends)
  }
}

// A tile is a few lines of every row, so that the same part of the stopovers' rows stays in the
// cache.
simd fn relax_tiles<N: Number + Cell, lanes>(
  edit rows: [N],
  stops: [N],
  stride: Size,
  legs: [Leg<N>],
  ends: [Size],
) {
  var left = 0
  while left < stride {
    lines = if left + tile_lines * lanes <= stride { tile_lines } else { 1 }
    for r in 1..ends.size {
      own = legs[ends[r - 1]..ends[r]]
      if own.is_empty() { continue }
      edit cells = rows[(r - 1) * stride + left..]
      if lines == tile_lines {
        relax_lines<N, lanes, tile_lines>(edit cells, stops[left..], own)
      } else {
        relax_lines<N, lanes, 1>(edit cells, stops[left..], own)
      }
    }

    left += lines * lanes
  }
}

inline fn relax_lines<N: Number + Cell, lanes, lines>(edit cells: [N], stops: [N], legs: [Leg<N>]) {
  require lines * lanes <= cells.size

  var best = [[N.unreachable(); lanes]; lines]
  for line in 0..lines {
    for k in 0..lanes { best[line][k] = cells[line * lanes + k] }
  }

  for leg in legs {
    onward = stops[leg.at..leg.at + lines * lanes]
    for line in 0..lines {
      for k in 0..lanes {
        best[line][k] = min(best[line][k], onward[line * lanes + k].plus(leg.cost))
      }
    }
  }

  for line in 0..lines {
    for k in 0..lanes { cells[line * lanes + k] = best[line][k].settled() }
  }
}
