// The vector loops of Floyd-Warshall. A tile is the part of a strip that some starts' rows cross.

part proofs/tile

import ./cell { Cell, is_exactly }
import ./proofs/graph { Graph, more_stops_help, staying_is_free }
import ./lines { is_lowered_by, lowered }
import ./matrix { Line, Matrix, columns_where, reachable, span, strip_of, top }
import ./proofs/rounds {
  Round, can_solve, covering_serves, covers_onward, has_rows, is_row, row_cell, tries_stop,
  turn_begins, turn_ends, turn_goes_on,
}

// The number of strips that `relax` takes at once.
pub const strips_at_once = 4

// The number of stopovers that `choose_legs` takes at once.
const legs_at_once = 4

// The way from a start to a stopover.
pub data Leg<N> { stop: u32, cost: N }

// One start's legs, which run from the end of the last start's up to `end`.
pub data Turn { start: u32, end: u32 }

// The stopovers that some starts are to try.
pub data Schedule<N> { turns: List<Turn> = [], legs: List<Leg<N>> = [] }

// Gives the next start its legs.
pub inline fn Schedule.add_turn<N: Number + Cell>(
  edit self,
  start: Int,
  legs: [Leg<N>],
  round: ProofOnly<Round>,
  low: Int,
) {
  proved require @serves(round, low, start)
    and round.first <= start < round.end
    and round.is_served_by(start, legs)
  claim @serves(round, low, start + 1)

  if legs.is_empty() { return }
  @legs.extend(legs)
  @turns.push(Turn { start: u32(start), end: u32(@legs.size) })
}

// Runs plain Floyd-Warshall on the tile of the diagonal that's in this strip. If a place turns out
// to be on a negative loop, this returns it before trying it as a stopover, which would make costs
// fall without limit.
pub simd fn solve<N: Number + Cell>(
  edit tile: [Line<N>],
  number: u32,
  graph: ProofOnly<Graph>,
) -> Int? {
  spec low = number * span
  require tile.size <= span
  proved require can_solve<N>(graph)
    and low + tile.size <= graph.size()
    and graph.is_calm_below(low)
  proved require every at, line in tile { is_row(line, low + at, number, graph, low) }
  claim if result is none {
    graph.is_calm_below(low + tile.size)
      and every at, line in tile { is_row(line, low + at, number, graph, low + tile.size) }
  }

  zero: N = 0
  for stop in 0..tile.size {
    invariant graph.is_calm_below(low + stop)
      and every at, line in tile { is_row(line, low + at, number, graph, low + stop) }

    onward = copy tile[stop]
    if onward[stop] < zero { return stop }
    proof row_cell(onward, low + stop, number, graph, low + stop, stop)
    prove graph.is_calm_below(low + stop + 1)
    for from in 0..tile.size {
      invariant every at, line in tile {
        if at < from {
          is_row(line, low + at, number, graph, low + stop + 1)
        } else {
          is_row(line, low + at, number, graph, low + stop)
        }
      }

      spec line = tile[from]
      first_leg = tile[from][stop]
      if first_leg != N.unreachable() { tile[from] = lowered(tile[from], onward, first_leg) }
      proof tries_stop(tile[from], line, onward, low + from, number, stop, graph)
    }
  }

  none
}

// The lines in which a start has a stopover that's open, meaning that it hasn't been chosen or
// ruled out. The first `count` are in use, and `numbers` has their strips.
type Open<N> { lines: List<Line<N>>, numbers: List<u32>, count: Int }

// For each column of a line, these are the least open cost and the strip that it's in.
type Least<N> { costs: Line<N>, strips: Line<N> }

// Schedules each of the starts in `low..high` to try the stopovers in a block of strips. Those must
// have tried each other already.
//
// A stopover isn't worth trying if it's no dearer to reach by way of one that's being tried, since
// that one's row already has every route that it could offer. Taking the nearest first rules out
// the most.
pub simd fn choose_legs<N: Number + Cell>(
  costs: Matrix<N>,
  low: Int,
  high: Int,
  first_strip: u32,
  strips: u32,
  round: ProofOnly<Round>,
) -> Schedule<N> {
  proved require can_choose(costs, round) and round.first <= low and high <= round.end
  proved require first_strip == round.first_strip() and first_strip + strips == round.end_strip()
  claim result.serves(round, low, high)

  var schedule = Schedule<N> {}, legs = List<Leg<N>>()
  var open = Open {
    lines: List.filled(strips, [N.unreachable(); span]),
    numbers: List.filled(strips, u32(0)),
    count: 0,
  }

  for start in low..high {
    legs.clear()
    var least = open.begin(costs, u32(start), first_strip, strips, round)
    while open.count > 0 {
      invariant open.has_the_rest(start, legs, round)
          and least.is_for(start, round)
          and least.has_any()
        or (open.count == 0 and open.has_the_rest(start, legs, round))

      nearest = take_nearest(edit least, start, round)
      add_unbeaten(edit legs, nearest, costs, start, round)

      least = open.rule_out(nearest, costs, start, proof_only(legs), round)
    }

    prove every stop in round.low..round.high { round.is_covered(start, legs, stop) } by {
      prove is_closed(stop / span, start, legs, round)
    }

    proof covering_serves(round, start, legs)
    schedule.add_turn(start, legs, round, low)
  }

  schedule
}

// Opens every stopover that a start can reach.
inline fn Open.begin<N: Number + Cell>(
  edit self,
  costs: Matrix<N>,
  start: u32,
  first_strip: u32,
  strips: u32,
  round: ProofOnly<Round>,
) -> Least<N> {
  spec no_legs = List<Leg<N>>()
  proved require can_choose(costs, round) and round.first <= start < round.end
  proved require first_strip == round.first_strip() and first_strip + strips == round.end_strip()
  claim @has_the_rest(start, no_legs, round)
    and result.is_for(start, round)
    and (@count == 0 or result.has_any())

  var least = Least.new<N>()
  @count = 0
  for number in first_strip..first_strip + strips {
    invariant @are_open(0, @count, start, no_legs, round)
      and least.is_for(start, round)
      and (@count == 0 or least.has_any())
    invariant every done in first_strip..number {
      is_closed(done, start, no_legs, round) or @lists(done, 0, @count)
    }

    line = costs.line(start, number)
    prove is_row(line, start, number, round.graph, round.low)
    prove is_open_line(line, number, start, no_legs, round) by {
      unfold is_row(line, start, number, round.graph, round.low)
    }

    @keep(line, number, edit least, start, proof_only(no_legs), round)
  }

  least
}

// Closes each stopover that's as cheap to reach by way of one of these.
inline fn Open.rule_out<N: Number + Cell>(
  edit self,
  nearest: [Leg<N>; legs_at_once],
  costs: Matrix<N>,
  start: Int,
  legs: ProofOnly<List<Leg<N>>>,
  round: ProofOnly<Round>,
) -> Least<N> {
  proved require can_choose(costs, round) and @has_the_rest(start, legs, round)
  proved require every leg in nearest {
    round.is_straight(start, leg) and round.is_covered(start, legs, leg.stop)
  }

  claim @has_the_rest(start, legs, round)
    and result.is_for(start, round)
    and (@count == 0 or result.has_any())

  var least = Least.new<N>()
  before_pass = @count
  @count = 0
  for at in 0..before_pass {
    invariant @count <= at
      and @are_open(0, @count, start, legs, round)
      and @are_open(at, before_pass, start, legs, round)
    invariant every number in round.first_strip()..round.end_strip() {
      is_closed(number, start, legs, round)
        or @lists(number, 0, @count)
        or @lists(number, at, before_pass)
    }

    number = @numbers[at]
    @keep(
      still_open(@lines[at], number, nearest, costs, start, legs, round),
      number,
      edit least,
      start,
      legs,
      round,
    )
  }

  least
}

inline fn still_open<N: Number + Cell>(
  line: Line<N>,
  number: u32,
  nearest: [Leg<N>; legs_at_once],
  costs: Matrix<N>,
  start: Int,
  legs: ProofOnly<List<Leg<N>>>,
  round: ProofOnly<Round>,
) -> Line<N> {
  proved require can_choose(costs, round) and is_open_line(line, number, start, legs, round)
  proved require every leg in nearest {
    round.is_straight(start, leg) and round.is_covered(start, legs, leg.stop)
  }

  claim is_open_line(result, number, start, legs, round)

  proof unfold is_open_line(line, number, start, legs, round)
  var best = [N.unreachable(); span]
  for leg in nearest {
    invariant every k in 0..span {
      line[k] == N.unreachable()
        or best[k] > line[k]
        or round.is_covered(start, legs, number * span + k)
    }

    onward = costs.line(leg.stop, number)
    prove is_row(onward, leg.stop, number, round.graph, round.high)
    prove every k in 0..span {
      line[k] == N.unreachable()
        or onward[k].plus(leg.cost) > line[k]
        or round.is_covered(start, legs, number * span + k)
    } by {
      row_cell(onward, leg.stop, number, round.graph, round.high, k)
      covers_onward(round, start, legs, leg, onward[k], line[k], number * span + k)
    }

    lower_unsettled(edit best, onward, leg.cost)
  }

  var kept = line
  for k in 0..span {
    kept[k] = if best[k] <= line[k] { N.unreachable() } else { line[k] }
  }

  proof unfold is_open_line(kept, number, start, legs, round)
  kept
}

// Adds a line to those in use, unless nothing in it is open.
inline fn Open.keep<N: Number + Cell>(
  edit self,
  take line: Line<N>,
  number: u32,
  edit least: Least<N>,
  start: Int,
  legs: ProofOnly<List<Leg<N>>>,
  round: ProofOnly<Round>,
) {
  proved require round.is_valid<N>()
    and is_open_line(line, number, start, legs, round)
    and least.is_for(start, round)
  claim 0 <= old @count < min(old @lines.size, old @numbers.size)
  claim @lines == (old @lines).with_item_at(old @count, line)
    and @numbers == (old @numbers).with_item_at(old @count, number)
  claim least.is_for(start, round) and (least.has_any() or not (old least).has_any())
  claim (@count == old @count and is_closed(number, start, legs, round))
    or (@count == old @count + 1 and least.has_any())

  strip = N.narrowed(number)
  spec before = least
  for k in 0..span {
    least.strips[k] = if line[k] < least.costs[k] { strip } else { least.strips[k] }
  }

  for k in 0..span { least.costs[k] = min(least.costs[k], line[k]) }
  prove every k in 0..span {
    if line[k] < before.costs[k] {
      least.costs[k] == line[k] and least.strips[k] == strip
    } else {
      least.costs[k] == before.costs[k] and least.strips[k] == before.strips[k]
    }
  }

  (@lines[@count], @numbers[@count]) = (line, number)
  @count += Int(reachable(line) != 0)
}

inline fn Least.new<N: Number + Cell>() -> Least<N> {
  Least { costs: [N.unreachable(); span], strips: [N.narrowed(0); span] }
}

// Returns legs for the cheapest few of these costs, cheapest first, so that their rows can be
// fetched together. If there are too few, the last is repeated.
inline fn take_nearest<N: Number + Cell>(
  edit least: Least<N>,
  start: Int,
  round: ProofOnly<Round>,
) -> [Leg<N>; legs_at_once] {
  proved require round.is_valid<N>() and least.is_for(start, round) and least.has_any()
  claim every leg in result { round.is_straight(start, leg) }

  var legs = [Leg { stop: 0, cost: N.unreachable() }; legs_at_once]
  for at in 0..legs_at_once {
    invariant least.is_for(start, round) and (at > 0 or least.has_any())

    (cost, column) = least_of(least.costs)
    stop = u32(least.strips[column].widened() * span + column)
    for k in 0..span {
      least.costs[k] = if u8(k) == u8(column) { N.unreachable() } else { least.costs[k] }
    }

    legs[at] = if cost == N.unreachable() { legs[max(at - 1, 0)] } else { Leg { stop, cost } }
  }

  legs
}

// Returns a line's least cost, and the first column that has it.
inline fn least_of<N: Number + Cell>(line: Line<N>) -> (N, Int) {
  claim 0 <= result.1 <= span and (result.1 == span or line[result.1] == result.0)
  claim every k in 0..span { result.0 <= line[k] }

  var cost = N.unreachable()
  for k in 0..span { cost = min(cost, line[k]) }
  (cost, columns_where(k => line[k] == cost).trailing_zeros())
}

// Adds each of these legs, unless an earlier one of them leads to its stopover as cheaply.
inline fn add_unbeaten<N: Number + Cell>(
  edit legs: List<Leg<N>>,
  nearest: [Leg<N>; legs_at_once],
  costs: Matrix<N>,
  start: Int,
  round: ProofOnly<Round>,
) {
  proved require can_choose(costs, round) and every leg in nearest { round.is_straight(start, leg) }
  proved require every leg in legs { round.allows(start, leg) }
  claim (every leg in old legs { legs.has(leg) }) and every leg in legs { round.allows(start, leg) }
  claim every leg in nearest { round.is_covered(start, legs, leg.stop) }

  for at, leg in nearest {
    invariant every done in 0..at { round.is_covered(start, legs, nearest[done].stop) }

    var is_beaten = false
    for before in 0..at {
      invariant not is_beaten or round.is_covered(start, legs, leg.stop)

      other = nearest[before]
      onward = costs.cell(other.stop, leg.stop)
      proof {
        line = costs.strip_at(leg.stop / span)[other.stop]
        row_cell(line, other.stop, leg.stop / span, round.graph, round.high, leg.stop % span)
        covers_onward(round, start, legs, other, onward, leg.cost, leg.stop)
      }

      is_beaten = is_beaten | (onward.plus(other.cost) <= leg.cost)
    }

    proof {
      staying_is_free(round.graph, round.high, leg.stop)
      more_stops_help(round.graph, round.low, round.high, start, leg.stop)
    }

    if not is_beaten { legs.push(leg) }
  }
}

// Like `lowered`, but the line has yet to be settled.
inline fn lower_unsettled<N: Number + Cell>(edit line: Line<N>, onward: Line<N>, cost: N) {
  claim every k in 0..span { line[k] == min((old line)[k], onward[k].plus(cost)) }
  claim is_lowered_by(settle(line), settle(old line), onward, cost)

  for k in 0..span { line[k] = min(line[k], onward[k].plus(cost)) }
}

// The line as it would be stored, for claims.
fn settle<N: Number + Cell>(line: Line<N>) -> Line<N> {
  claim every k in 0..span { result[k] == line[k].settled() }

  var now = line
  for k in 0..span { now[k] = line[k].settled() }
  now
}

// Lowers each cost of the schedule's starts to that of the cheapest way through one of their
// stopovers, in `count` whole strips, the first of which has this number.
pub simd fn relax<N: Number + Cell, count>(
  edit strips: [Line<N>],
  height: u32,
  schedule: Schedule<N>,
  number: Int,
  round: ProofOnly<Round>,
) {
  require count * Int(height) == strips.size
  proved require round.is_valid<N>() and schedule.serves(round, 0, 0)
  proved require every s in 0..count { round.can_relax(strip_of(strips, height, s), number + s) }
  claim strips.size == old strips.size
  claim every s in 0..count {
    has_carried_out(
      strip_of(strips, height, s),
      strip_of(old strips, height, s),
      schedule.turns,
      number + s,
      round,
    )
  }

  var first: u32 = 0
  for at, turn in schedule.turns {
    invariant strips.size == old strips.size
      and first == if at == 0 { 0 } else { schedule.turns[at - 1].end }
    invariant every s in 0..count {
      has_carried_out(
        strip_of(strips, height, s),
        strip_of(old strips, height, s),
        schedule.turns[..at],
        number + s,
        round,
      )
    }

    legs = schedule.legs[first..turn.end]
    var best = [[N.unreachable(); span]; count]
    find_best(edit best, strips, height, turn.start, legs, number, round)
    write_lines(edit strips, height, turn.start, best)
    first = turn.end
  }
}

// Works out a start's line in each strip, as it is after these legs and before it's settled.
inline fn find_best<N: Number + Cell, count>(
  edit best: [Line<N>; count],
  strips: [Line<N>],
  height: u32,
  start: u32,
  legs: [Leg<N>],
  number: Int,
  round: ProofOnly<Round>,
) {
  proved require count * Int(height) == strips.size
    and round.is_valid<N>()
    and round.first <= start < round.end
    and round.is_served_by(start, legs)
  proved require every s in 0..count { round.can_relax(strip_of(strips, height, s), number + s) }
  claim every s in 0..count {
    is_row(settle(best[s]), start, number + s, round.graph, round.high)
  }

  for s in 0..count {
    load(edit best[s], line_of(strips, height, s, start))
    proof turn_begins(round, best[s], start, number + s)
  }

  for at, leg in legs {
    for s in 0..count {
      invariant every other in 0..count {
        if other < s {
          round.is_best_of(settle(best[other]), start, legs[..at + 1], number + other)
        } else {
          round.is_best_of(settle(best[other]), start, legs[..at], number + other)
        }
      }

      spec line = best[s]
      onward = line_of(strips, height, s, leg.stop)
      lower_unsettled(edit best[s], onward, leg.cost)
      proof turn_goes_on(round, settle(best[s]), settle(line), onward, start, legs, at, number + s)
    }
  }

  prove every s in 0..count {
    is_row(settle(best[s]), start, number + s, round.graph, round.high)
  } by {
    turn_ends(round, settle(best[s]), start, legs, number + s)
  }
}

// This and `store_settled` go cell by cell, since copying a whole line would keep it out of the
// registers.
inline fn load<N: Number>(edit line: Line<N>, source: Line<N>) {
  claim line == source

  for k in 0..span { line[k] = source[k] }
}

inline fn store_settled<N: Number + Cell>(edit line: Line<N>, source: Line<N>) {
  claim line == settle(source)

  for k in 0..span { line[k] = source[k].settled() }
}

inline fn line_of<N: Number>(strips: [Line<N>], height: u32, s: Int, from: u32) -> read Line<N> {
  claim if s >= 0 {
    from < strip_of(strips, height, s).size and result == strip_of(strips, height, s)[from]
  }

  strips[s * Int(height)..][..height][from]
}

inline fn write_lines<N: Number + Cell, count>(
  edit strips: [Line<N>],
  height: u32,
  start: u32,
  lines: [Line<N>; count],
) {
  proved require count * Int(height) == strips.size and start < height
  claim strips.size == old strips.size
  claim every s in 0..count {
    strip_of(strips, height, s)
      == strip_of(old strips, height, s).with_item_at(start, settle(lines[s]))
  }

  for s in 0..count {
    store_settled(edit strips[s * Int(height)..][..height][start], lines[s])
  }
}
