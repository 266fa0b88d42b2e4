// The vector loops of Floyd-Warshall. A tile is the part of a strip that some starts' rows cross.

import ./cell { Cell }
import ./matrix { Line, Matrix, columns_where, span }

// The number of strips that `relax` takes at once.
pub const strips_at_once = 4

// The way from a start to a stopover.
pub data Leg<N> { stop: u32, cost: N }

// One start's legs, which run from the end of the last start's up to `end`.
pub data Turn { start: u32, end: u32 }

// The stopovers that some starts are to try.
pub data Plan<N> { turns: List<Turn> = [], legs: List<Leg<N>> = [] }

// Gives this start the legs that have been added since the last one's turn.
pub inline fn Plan.end_turn(edit self, start: Int) {
  if @legs.size > (@turns.last()?.end else 0) {
    @turns.push(Turn { start: u32(start), end: u32(@legs.size) })
  }
}

// Runs plain Floyd-Warshall on a tile of the diagonal. If a place turns out to be on a negative
// loop, this returns it before trying it as a stopover, which would make costs fall without limit.
pub simd fn solve<N: Number + Cell>(edit tile: [Line<N>]) -> Int? {
  require tile.size <= span

  zero: N = 0
  for stop in 0..tile.size {
    onward = copy tile[stop]
    if onward[stop] < zero { return stop }
    for edit line in tile {
      first_leg = line[stop]
      if first_leg == N.unreachable() { continue }
      for k in 0..span { line[k] = min(line[k], onward[k].plus(first_leg).settled()) }
    }
  }

  none
}

// Plans for each of the starts in `low..high` to try the stopovers in a block of strips. Those must
// have tried each other already.
//
// A stopover isn't worth trying if it's no dearer to reach by way of one that's being tried, since
// that one's row already has every route that it could offer. Taking the nearest first rules out
// the most.
pub simd fn choose_legs<N: Number + Cell>(
  costs: Matrix<N>,
  low: Int,
  high: Int,
  first_strip: u32,
  strips: u32,
) -> Plan<N> {
  var plan = Plan<N> {}, open = List.filled(strips, [N.unreachable(); span])
  for start in low..high {
    var least = [N.unreachable(); span]
    for at, edit line in open {
      line = costs.line(u32(start), first_strip + u32(at))
      for k in 0..span { least[k] = min(least[k], line[k]) }
    }

    loop {
      var cost = N.unreachable()
      for k in 0..span { cost = min(cost, least[k]) }
      if cost == N.unreachable() { break }

      stop = first_strip * span + position_of(open, cost)
      plan.legs.push(Leg { stop, cost })
      least = [N.unreachable(); span]
      for at, edit line in open {
        onward = costs.line(stop, first_strip + u32(at))
        var kept = [cost; span]
        for k in 0..span {
          kept[k] = if onward[k].plus(cost) <= line[k] { N.unreachable() } else { line[k] }
        }

        line = kept
        for k in 0..span { least[k] = min(least[k], kept[k]) }
      }
    }

    plan.end_turn(start)
  }

  plan
}

inline fn position_of<N: Number>(lines: [Line<N>], wanted: N) -> u32 {
  for at, line in lines {
    found = columns_where(k => line[k] == wanted)
    if found != 0 { return u32(at * span + found.trailing_zeros()) }
  }

  panic("the least cost is in some cell")
}

// Lowers each cost of the plan's starts to that of the cheapest way through one of their stopovers,
// in up to `strips_at_once` whole strips.
pub simd fn relax<N: Number + Cell>(edit strips: [Line<N>], height: u32, plan: Plan<N>) {
  if strips.size == strips_at_once * Int(height) {
    return relax_strips<N, strips_at_once>(edit strips, height, plan)
  }

  for top in 0..strips.size by Int(height) { relax_strips<N, 1>(edit strips[top..], height, plan) }
}

inline fn relax_strips<N: Number + Cell, count>(
  edit strips: [Line<N>],
  height: u32,
  plan: Plan<N>,
) {
  require count * Int(height) <= strips.size

  var first: u32 = 0
  for turn in plan.turns {
    var best = [[N.unreachable(); span]; count]
    for s in 0..count {
      for k in 0..span {
        best[s][k] = strips[s * Int(height)..][..height][turn.start][k]
      }
    }

    for leg in plan.legs[first..turn.end] {
      for s in 0..count {
        onward = strips[s * Int(height)..][..height][leg.stop]
        for k in 0..span { best[s][k] = min(best[s][k], onward[k].plus(leg.cost)) }
      }
    }

    for s in 0..count {
      edit line = strips[s * Int(height)..][..height][turn.start]
      for k in 0..span { line[k] = best[s][k].settled() }
    }

    first = turn.end
  }
}
