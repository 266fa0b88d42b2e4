// The vector loops of Floyd-Warshall. A tile is the part of a strip that some starts' rows cross.

import ./cell { Cell }
import ./matrix { Line, Matrix, columns_where, reachable, span }

// The number of strips that `relax` takes at once.
pub const strips_at_once = 4

// The number of stopovers that `choose_legs` takes at once.
const legs_at_once = 4

// The way from a start to a stopover.
pub data Leg<N> { stop: u32, cost: N }

// One start's legs, which run from the end of the last start's up to `end`.
pub data Turn { start: u32, end: u32 }

// The stopovers that some starts are to try.
pub data Plan<N> { turns: List<Turn> = [], legs: List<Leg<N>> = [] }

// Gives this start the legs that have been added since the last one's turn.
pub inline fn Plan.end_turn(edit self, start: Int) {
  if @legs.size > (@turns.last()?.end else 0) {
    @turns.push(Turn { start: u32(start), end: u32(@legs.size) })
  }
}

// Runs plain Floyd-Warshall on a tile of the diagonal. If a place turns out to be on a negative
// loop, this returns it before trying it as a stopover, which would make costs fall without limit.
pub simd fn solve<N: Number + Cell>(edit tile: [Line<N>]) -> Int? {
  require tile.size <= span

  zero: N = 0
  for stop in 0..tile.size {
    onward = copy tile[stop]
    if onward[stop] < zero { return stop }
    for edit line in tile {
      first_leg = line[stop]
      if first_leg == N.unreachable() { continue }
      for k in 0..span { line[k] = min(line[k], onward[k].plus(first_leg).settled()) }
    }
  }

  none
}

// Plans for each of the starts in `low..high` to try the stopovers in a block of strips. Those must
// have tried each other already.
//
// A stopover isn't worth trying if it's no dearer to reach by way of one that's being tried, since
// that one's row already has every route that it could offer. Taking the nearest first rules out
// the most.
pub simd fn choose_legs<N: Number + Cell>(
  costs: Matrix<N>,
  low: Int,
  high: Int,
  first_strip: u32,
  strips: u32,
) -> Plan<N> {
  // A stopover is open until it's been chosen or ruled out. The first `count` of these are the
  // lines that still have one, and the numbers of their strips.
  var plan = Plan<N> {}, open = List.filled(strips, [N.unreachable(); span])
  var numbers = List.filled(strips, u32(0))
  for start in low..high {
    var count = 0

    // For each column of a line, these are the least open cost and the strip that it's in.
    var least = [N.unreachable(); span], found_in = [N.narrowed(0); span]
    for number in first_strip..first_strip + strips {
      line = costs.line(u32(start), u32(number))
      (open[count], numbers[count]) = (line, u32(number))
      note_least(edit least, edit found_in, line, number)
      count += Int(reachable(line) != 0)
    }

    while reachable(least) != 0 {
      nearest = take_nearest(edit least, found_in)
      least = [N.unreachable(); span]
      before_pass = count
      count = 0
      for at in 0..before_pass {
        number = numbers[at]
        var best = [N.unreachable(); span]
        for leg in nearest {
          onward = costs.line(leg.stop, number)
          for k in 0..span { best[k] = min(best[k], onward[k].plus(leg.cost)) }
        }

        var kept = copy open[at]
        for k in 0..span {
          kept[k] = if best[k] <= kept[k] { N.unreachable() } else { kept[k] }
        }

        (open[count], numbers[count]) = (kept, number)
        count += Int(reachable(kept) != 0)
        note_least(edit least, edit found_in, kept, number)
      }

      for at, leg in nearest {
        var is_beaten = false
        for before in 0..at {
          other = nearest[before]
          is_beaten = is_beaten | (costs.cell(other.stop, leg.stop).plus(other.cost) <= leg.cost)
        }

        if not is_beaten { plan.legs.push(leg) }
      }
    }

    plan.end_turn(start)
  }

  plan
}

inline fn note_least<N: Number + Cell>(
  edit least: Line<N>,
  edit found_in: Line<N>,
  line: Line<N>,
  strip: Int,
) {
  number = N.narrowed(strip)
  for k in 0..span {
    found_in[k] = if line[k] < least[k] { number } else { found_in[k] }
  }

  for k in 0..span { least[k] = min(least[k], line[k]) }
}

// Returns legs for the cheapest few of these costs, cheapest first, so that their rows can be
// fetched together. If there are too few, the last is repeated.
inline fn take_nearest<N: Number + Cell>(
  edit least: Line<N>,
  found_in: Line<N>,
) -> [Leg<N>; legs_at_once] {
  var legs = [Leg { stop: 0, cost: N.unreachable() }; legs_at_once]
  for at in 0..legs_at_once {
    var cost = N.unreachable()
    for k in 0..span { cost = min(cost, least[k]) }
    column = columns_where(k => least[k] == cost).trailing_zeros()
    for k in 0..span {
      least[k] = if u8(k) == u8(column) { N.unreachable() } else { least[k] }
    }

    stop = u32(found_in[column].widened() * span + column)
    legs[at] = if cost == N.unreachable() { legs[max(at - 1, 0)] } else { Leg { stop, cost } }
  }

  legs
}

// Lowers each cost of the plan's starts to that of the cheapest way through one of their stopovers,
// in up to `strips_at_once` whole strips.
pub simd fn relax<N: Number + Cell>(edit strips: [Line<N>], height: u32, plan: Plan<N>) {
  if strips.size == strips_at_once * Int(height) {
    return relax_strips<N, strips_at_once>(edit strips, height, plan)
  }

  for top in 0..strips.size by Int(height) { relax_strips<N, 1>(edit strips[top..], height, plan) }
}

inline fn relax_strips<N: Number + Cell, count>(
  edit strips: [Line<N>],
  height: u32,
  plan: Plan<N>,
) {
  require count * Int(height) <= strips.size

  var first: u32 = 0
  for turn in plan.turns {
    var best = [[N.unreachable(); span]; count]
    for s in 0..count {
      for k in 0..span {
        best[s][k] = strips[s * Int(height)..][..height][turn.start][k]
      }
    }

    for leg in plan.legs[first..turn.end] {
      for s in 0..count {
        onward = strips[s * Int(height)..][..height][leg.stop]
        for k in 0..span { best[s][k] = min(best[s][k], onward[k].plus(leg.cost)) }
      }
    }

    for s in 0..count {
      edit line = strips[s * Int(height)..][..height][turn.start]
      for k in 0..span { line[k] = best[s][k].settled() }
    }

    first = turn.end
  }
}
