// Works out the matrix by blocked Floyd-Warshall.
//
// The blocks are nested. To try a block's places as stopovers, it's cut in two: the first half is
// solved, and tried by the rows of the second; then the second is solved, and tried by the rows of
// the first. So every start tries every stopover, as it would in rounds, but mostly in large blocks
// that are already solved. There most stopovers can be seen to be of no use (`tile.choose_legs`).

part proofs/floyd

import parallel
import ./cell { Cell, capped, is_exactly }
import ./proofs/graph { Graph, lesser, via_nothing }
import ./layout { Layout }
import ./matrix { Line, Matrix, Report, StripJob, clear, free_stays, span, strip_of, top }
import ./network { Network }
import ./proofs/rounds {
  Round, band_serves, can_solve, has_rows, is_block, is_row, keeps_other_rows, row_cell,
  turn_begins,
}
import ./search { is_capped_strip }
import ./tile { Leg, Schedule, can_choose, strips_at_once }

// A negative loop passes through this slot and otherwise only lower ones, and there's no negative
// loop among the lower ones alone.
pub data LoopThrough { slot: Int }

// Returns the largest cost, of either sign, that every link of this many places can have at once.
pub fn max_link_cost(places: Size) -> Int { ((1 << 61) - 1) / max(places, 1) }

// Adds to `stopovers_tried` each time that a start tries a stopover of another block.
pub fn solve<N: Number + Cell>(
  network: Network,
  layout: Layout,
  edit stopovers_tried: Int,
) -> Matrix<N> fails LoopThrough {
  spec graph = layout.graph(network)
  proved require layout.slots.size == network.place_count() and can_solve<N>(graph)
  claim if succeeds {
    result.places == graph.size() and graph.is_calm() and every number in 0..result.strip_count() {
      is_capped_strip(result.strip_at(number), number, graph)
    }
  }

  var costs = Matrix.new<N>(network.place_count())
  strips = costs.all_strips()
  _ = costs.edit_strips(strips, Entering<N> { network, layout })
  prove every number in 0..costs.strip_count() {
    has_links(costs.strip_at(strips[number]), number, graph)
  }

  solve_block(edit costs, 0, costs.places, edit stopovers_tried, proof_only(graph))
  prove every number in 0..costs.strip_count() {
    every from in 0..costs.places {
      every k in 0..span {
        is_exactly(costs.strip_at(number)[from][k], capped<N>(graph.cost(from, number * span + k)))
      }
    }
  } by {
    row_cell(costs.strip_at(number)[from], from, number, graph, graph.size(), k)
  }

  costs
}

// Fills a strip with the direct links.
type Entering<N> { network: read Network, layout: read Layout }

Entering<N: Number + Cell> is StripJob<N> {
  fn run(self, number: u32, edit strip: [Line<N>]) -> Report {
    enter_links(edit strip, number, @network, @layout)
    Report {}
  }

  spec fn can_run(self, number: Int, strip: [Line<N>]) -> Bool {
    @layout.slots.size == @network.place_count() <= strip.size
      and can_solve<N>(@layout.graph(@network))
  }

  spec fn has_run(
    self,
    number: Int,
    _before: [Line<N>],
    after: [Line<N>],
    _report: Report,
  ) -> Bool {
    opaque

    has_links(after, number, @layout.graph(@network))
  }
}

fn enter_links<N: Number + Cell>(
  edit strip: [Line<N>],
  number: u32,
  network: Network,
  layout: Layout,
) {
  spec graph = layout.graph(network)
  proved require layout.slots.size == network.place_count() <= strip.size and can_solve<N>(graph)
  claim has_links(strip, number, graph)

  clear(edit strip)
  free_stays(edit strip, number, network.place_count())
  left = Int(number) * span
  for column in 0..min(span, network.place_count() - left) {
    invariant strip.size == old strip.size and every from in 0..graph.size() {
      every k in 0..span {
        has_link(
          strip[from][k],
          from,
          left + k,
          if k < column { graph.link(from, left + k) } else { none },
        )
      }
    }

    enter_column(edit strip, column, left + column, network, layout)
  }

  prove every from in 0..graph.size() { is_row(strip[from], from, number, graph, 0) } by {
    prove every k in 0..span {
      is_exactly(strip[from][k], capped<N>(graph.via(0, from, number * span + k)))
    } by {
      via_nothing(graph, from, number * span + k)
    }
  }
}

inline fn enter_column<N: Number + Cell>(
  edit strip: [Line<N>],
  column: Int,
  slot: Int,
  network: Network,
  layout: Layout,
) {
  spec graph = layout.graph(network)
  proved require layout.slots.size == network.place_count() <= strip.size
    and can_solve<N>(graph)
    and 0 <= column < span
    and graph.has(slot)
  proved require every from in 0..graph.size() { has_link(strip[from][column], from, slot, none) }
  claim strip.size == old strip.size and every from in 0..graph.size() {
    has_link(strip[from][column], from, slot, graph.link(from, slot))
      and every k in 0..span { k == column or strip[from][k] == (old strip)[from][k] }
  }

  to = layout.places[slot]
  inlets = network.inlets[to]
  for done, inlet in inlets {
    invariant every from in 0..graph.size() {
      has_link(strip[from][column], from, slot, graph.link(from, slot))
        or (has_link(strip[from][column], from, slot, none)
          and every i in 0..done { inlets[i].from != layout.places[from] })
    }

    link = layout.hop(inlet.from, to, inlet.cost)
    edit cell = strip[link.from][column]
    cell = min(cell, N.narrowed(link.cost))
  }
}

// Has the starts in `low..high` try each other as stopovers. `low` is where a strip begins.
fn solve_block<N: Number + Cell>(
  edit costs: Matrix<N>,
  low: Int,
  high: Int,
  edit stopovers_tried: Int,
  graph: ProofOnly<Graph>,
) fails LoopThrough {
  proved require can_solve<N>(graph)
    and is_block(graph, low, high)
    and graph.is_calm_below(low)
    and has_rows(costs, low, high, graph, low)
  claim if succeeds {
    graph.is_calm_below(high)
      and has_rows(costs, low, high, graph, high)
      and keeps_other_rows(costs, old costs, low, high)
  }

  if high - low <= span { return solve_band(edit costs, low, high, graph) }

  middle = low + (high - low).ceil_div(span) / 2 * span

  // allow(may-not-terminate): each call has about half as many strips, so it goes 20 deep at most
  solve_block(edit costs, low, middle, edit stopovers_tried, graph)
  stopovers_tried += try_block(edit costs, (middle, high), (low, middle), graph)
  solve_block(edit costs, middle, high, edit stopovers_tried, graph)
  stopovers_tried += try_block(edit costs, (low, middle), (middle, high), graph)
}

// Does the same for a block that's within one strip.
fn solve_band<N: Number + Cell>(edit costs: Matrix<N>, low: Int, high: Int, graph: ProofOnly<Graph>)
    fails LoopThrough {
  proved require can_solve<N>(graph) and is_block(graph, low, high) and high - low <= span
  proved require graph.is_calm_below(low) and has_rows(costs, low, high, graph, low)
  claim if succeeds {
    graph.is_calm_below(high)
      and has_rows(costs, low, high, graph, high)
      and keeps_other_rows(costs, old costs, low, high)
  }

  if low == high { return }

  // First come the routes among the stopovers themselves.
  number = u32(low / span)
  var among = copy costs.strip(number)[low..high]
  if tile.solve(edit among, number, graph) is some(stop) { fail LoopThrough { slot: low + stop } }

  // Those give the routes from the stopovers to everywhere.
  round: ProofOnly<Round> = proof_only(Round { graph, low, high, first: low, end: high })
  var schedule = Schedule<N> {}
  for from, line in among {
    schedule.add_turn(low + from, legs_within(line, low + from, low, round), round, low)
  }

  schedules = [schedule]
  carry_out(edit costs, schedules, round)
}

// Returns a leg to each other place of the band that a start can reach, given its line of the tile.
fn legs_within<N: Number + Cell>(
  line: Line<N>,
  start: Int,
  low: Int,
  round: ProofOnly<Round>,
) -> List<Leg<N>> {
  proved require round.is_valid<N>()
    and round.first == low
    and round.low == low
    and low <= start < round.high <= low + span
  proved require is_row(line, start, low / span, round.graph, round.high)
  claim round.is_served_by(start, result)

  var legs = List<Leg<N>>()
  legs.reserve(span)
  for k, cost in line {
    invariant every stop in low..low + k {
      known = capped<N>(round.graph.via(round.high, start, stop))
      stop == start
        or known is none
        or any leg in legs { leg.stop == stop and known == leg.cost.widened() }
    }

    if low + k != start and cost != N.unreachable() { legs.push(Leg { stop: u32(low + k), cost }) }
  }

  proof band_serves(round, start, legs)
  legs
}

// Has one range of starts try another as stopovers, which must be a solved block. Returns how many
// legs that takes.
fn try_block<N: Number + Cell>(
  edit costs: Matrix<N>,
  starts: (Int, Int),
  stops: (Int, Int),
  graph: ProofOnly<Graph>,
) -> Int {
  spec scheduled = Round { graph, low: stops.0, high: stops.1, first: starts.0, end: starts.1 }
  proved require can_choose(costs, scheduled)
  claim has_rows(costs, starts.0, starts.1, graph, stops.1)
    and keeps_other_rows(costs, old costs, starts.0, starts.1)

  (low, high) = starts
  (first_strip, strips) = (u32(stops.0 / span), u32((stops.1 - stops.0).ceil_div(span)))
  round: ProofOnly<Round> = proof_only(scheduled)
  ends = batch_ends(low, high)
  schedules = parallel.filled_by(
    ends.size - 1,
    k => tile.choose_legs(costs, ends[k], ends[k + 1], first_strip, strips, round),
  )
  carry_out(edit costs, schedules, round)
  schedules.sum(schedule => schedule.legs.size)
}

// Cuts some starts into batches for the cores, and returns where those begin and end.
fn batch_ends(low: Int, high: Int) -> List<Int> {
  proved require low <= high
  claim result.size > 0 and every end in result { low <= end <= high }
  claim every start in low..high {
    any k in 0..result.size - 1 { result[k] <= start < result[k + 1] }
  }

  size = max(8, (high - low) / 32)
  var ends: List<Int> = [low], last = low
  while last < high {
    last = min(last + size, high)
    ends.push(last)
  }

  ends
}

fn carry_out<N: Number + Cell>(
  edit costs: Matrix<N>,
  schedules: [Schedule<N>],
  round: ProofOnly<Round>,
) {
  proved require round.is_valid<N>()
    and is_scheduled(schedules, round)
    and has_rows(costs, round.first, round.end, round.graph, round.low)
  proved require has_rows(costs, round.low, round.high, round.graph, round.known())
  claim has_rows(costs, round.first, round.end, round.graph, round.high)
    and keeps_other_rows(costs, old costs, round.first, round.end)

  spec before = costs
  if schedules.any(schedule => not schedule.turns.is_empty()) {
    relax_all(edit costs.lines, costs.strip_count(), costs.height, schedules, round)
  }

  prove every number in 0..costs.strip_count() {
    every start in round.first..round.end {
      is_row(costs.strip_at(number)[start], start, number, round.graph, round.high)
    }
  } by {
    has_finished(costs.strip_at(number), before.strip_at(number), schedules, number, round, start)
  }
}

// Each core takes a bundle of `strips_at_once` strips at a time.
fn relax_all<N: Number + Cell>(
  edit lines: [Line<N>],
  count: Size,
  height: u32,
  schedules: [Schedule<N>],
  round: ProofOnly<Round>,
) {
  proved require height > 0
    and lines.size == count * height
    and round.is_valid<N>()
    and is_scheduled(schedules, round)
  proved require can_follow(lines, height, 0, count, round)
  claim lines.size == old lines.size
    and have_followed(lines, old lines, height, 0, count, schedules, round)

  firsts = List.filled_by(count.ceil_div(strips_at_once) + 1, j => min(j * strips_at_once, count))
  prove every number in 0..count {
    firsts[number / strips_at_once] <= number < firsts[number / strips_at_once + 1]
  }

  spec bounds = firsts.map(first => first * Int(height))
  prove lines.size == top(count, height)
    and top(0, height) == 0
    and every j, first in firsts { bounds[j] == top(first, height) }
  prove every j in 0..bounds.size {
    0 <= bounds[j] <= lines.size and every i in 0..j { bounds[i] <= bounds[j] }
  }

  prove every j in 0..bounds.size - 1 {
    can_relax_bundle(
      lines[bounds[j]..bounds[j + 1]],
      height,
      firsts[j],
      firsts[j + 1] - firsts[j],
      schedules,
      round,
    )
  } by {
    bundle_has_strips(lines, height, firsts[j], firsts[j + 1])
  }

  relax_bundles(
    edit lines,
    strips_at_once * Int(height),
    proof_only(bounds),
    firsts,
    height,
    schedules,
    round,
  )
  prove every j in 0..bounds.size - 1 {
    every number in firsts[j]..firsts[j + 1] {
      has_followed(
        strip_of(lines, height, number),
        strip_of(old lines, height, number),
        schedules,
        number,
        round,
      )
    }
  } by {
    prove has_followed(
      strip_of(lines[bounds[j]..bounds[j + 1]], height, number - firsts[j]),
      strip_of((old lines)[bounds[j]..bounds[j + 1]], height, number - firsts[j]),
      schedules,
      firsts[j] + (number - firsts[j]),
      round,
    )
  }
}

fn relax_bundles<N: Number + Cell>(
  edit lines: [Line<N>],
  size: Int,
  bounds: ProofOnly<List<Int>>,
  firsts: [Int],
  height: u32,
  schedules: [Schedule<N>],
  round: ProofOnly<Round>,
) {
  proved require size > 0 and bounds.size == lines.size.ceil_div(size) + 1
  proved require every j, bound in bounds { bound == min(j * size, lines.size) }
  proved require firsts.size == bounds.size > 0 and every j in 0..bounds.size {
    0 <= bounds[j] <= lines.size and every i in 0..j { bounds[i] <= bounds[j] }
  }

  proved require every j in 0..bounds.size - 1 {
    can_relax_bundle(
      lines[bounds[j]..bounds[j + 1]],
      height,
      firsts[j],
      firsts[j + 1] - firsts[j],
      schedules,
      round,
    )
  }

  claim lines.size == old lines.size and every j in 0..bounds.size - 1 {
    have_followed(
      lines[bounds[j]..bounds[j + 1]],
      (old lines)[bounds[j]..bounds[j + 1]],
      height,
      firsts[j],
      firsts[j + 1] - firsts[j],
      schedules,
      round,
    )
  }

  lines.parallel_chunks(size, (at, edit bundle) => {
    invariant lines.size == old lines.size
      and every i in at..lines.size { lines[i] == (old lines)[i] }

    j = at / size
    prove bundle == (old lines)[bounds[j]..bounds[j + 1]]
    relax_bundle(edit bundle, height, firsts[j], firsts[j + 1] - firsts[j], schedules, round)
  })
}

fn relax_bundle<N: Number + Cell>(
  edit strips: [Line<N>],
  height: u32,
  first: Int,
  count: Int,
  schedules: [Schedule<N>],
  round: ProofOnly<Round>,
) {
  proved require can_relax_bundle(strips, height, first, count, schedules, round)
  claim strips.size == old strips.size
    and have_followed(strips, old strips, height, first, count, schedules, round)

  for done, schedule in schedules {
    invariant every s in 0..count {
      has_followed(
        strip_of(strips, height, s),
        strip_of(old strips, height, s),
        schedules[..done],
        first + s,
        round,
      )
    }

    match count {
      1 => tile.relax<N, 1>(edit strips, height, schedule, first, round)
      2 => tile.relax<N, 2>(edit strips, height, schedule, first, round)
      3 => tile.relax<N, 3>(edit strips, height, schedule, first, round)
      else => tile.relax<N, strips_at_once>(edit strips, height, schedule, first, round)
    }
  }
}
