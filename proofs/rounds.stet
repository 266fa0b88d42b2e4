// What each part of the build has to achieve, and why that's enough. It's only for the proofs.

import ../cell { Cell, capped, cost_in, extended, is_cell, is_exactly, suits }
import ./graph {
  Graph, at_most, has_first_stop, has_last_stop, joined, more_stops_help, staying_is_free, triangle,
}
import ../lines { is_lowered_by }
import ../matrix { Line, Matrix, span }
import ../tile { Leg }

// The starts in `first..end` have tried the stopovers below `low`, and are to try those up to
// `high`. Either the starts are those same stopovers, or the stopovers have tried each other.
pub spec data Round { graph: Graph, low: Int, high: Int, first: Int, end: Int }

// The cells can hold each strip's number, too.
pub spec fn can_solve<N: Number + Cell>(graph: Graph) -> Bool {
  suits<N>(graph) and graph.size() < 1 << 32 and graph.size() / span <= N.max_cost()
}

// A block begins where a strip does, and ends with a strip or with the places.
pub spec fn is_block(graph: Graph, low: Int, high: Int) -> Bool {
  0 <= low <= high <= graph.size()
    and low % span == 0
    and (high % span == 0 or high == graph.size())
}

pub spec fn Round.is_valid<N: Number + Cell>(self) -> Bool {
  can_solve<N>(@graph)
    and is_block(@graph, @low, @high)
    and @graph.is_calm_below(@high)
    and 0 <= @first <= @end <= @graph.size()
}

pub spec fn Round.first_strip(self) -> Int { @low / span }

pub spec fn Round.end_strip(self) -> Int { (@high + span - 1) / span }

// How many stopovers the round's own stopovers are sure to have tried.
pub spec fn Round.known(self) -> Int {
  if @first == @low { @low } else { @high }
}

// This line of the strip with this number has the costs from `from` by way of that many stopovers.
pub spec fn is_row<N: Number + Cell>(
  line: Line<N>,
  from: Int,
  number: Int,
  graph: Graph,
  stops: Int,
) -> Bool {
  opaque

  every k in 0..span {
    is_exactly(line[k], capped<N>(graph.via(stops, from, number * span + k)))
  }
}

pub proof fn row_cell<N: Number + Cell>(
  line: Line<N>,
  from: Int,
  number: Int,
  graph: Graph,
  stops: Int,
  k: Int,
) {
  require is_row(line, from, number, graph, stops), 0 <= k < span
  claim is_exactly(line[k], capped<N>(graph.via(stops, from, number * span + k)))
}

// The starts in `first..end` have such rows.
pub spec fn has_rows<N: Number + Cell>(
  costs: Matrix<N>,
  first: Int,
  end: Int,
  graph: Graph,
  stops: Int,
) -> Bool {
  costs.places == graph.size()
    and 0 <= first
    and end <= costs.places
    and every number in 0..costs.strip_count() {
      every from in first..end {
        is_row(costs.strip_at(number)[from], from, number, graph, stops)
      }
    }
}

// The other starts' rows are as they were.
pub spec fn keeps_other_rows<N: Number + Cell>(
  costs: Matrix<N>,
  before: Matrix<N>,
  first: Int,
  end: Int,
) -> Bool {
  costs.places == before.places and every number in 0..costs.strip_count() {
    every from in 0..costs.places {
      first <= from < end or costs.strip_at(number)[from] == before.strip_at(number)[from]
    }
  }
}

// Each of the round's starts and stopovers has its row from before the round, or from after it.
pub spec fn Round.can_relax<N: Number + Cell>(self, strip: [Line<N>], number: Int) -> Bool {
  @graph.size() <= strip.size and every from in 0..@graph.size() {
    is_row(strip[from], from, number, @graph, @high)
      or ((not (@first <= from < @end) or is_row(strip[from], from, number, @graph, @low))
        and (not (@low <= from < @high) or is_row(strip[from], from, number, @graph, @known())))
  }
}

// The only lines that have changed are of starts that have finished the round.
pub spec fn Round.has_advanced<N: Number + Cell>(
  self,
  strip: [Line<N>],
  before: [Line<N>],
  number: Int,
) -> Bool {
  strip.size == before.size and every from in 0..strip.size {
    strip[from] == before[from]
      or (@first <= from < @end and is_row(strip[from], from, number, @graph, @high))
  }
}

// A leg leads to one of the round's stopovers, and costs no less than some route there.
pub spec fn Round.allows<N: Number + Cell>(self, start: Int, leg: Leg<N>) -> Bool {
  @low <= leg.stop < @high
    and is_cell(leg.cost)
    and leg.cost != N.unreachable()
    and at_most(@graph.via(@high, start, leg.stop), leg.cost.widened())
}

// Trying these legs takes a start through the round.
pub spec fn Round.is_served_by<N: Number + Cell>(self, start: Int, legs: [Leg<N>]) -> Bool {
  opaque

  claim if result {
    every leg in legs { @allows(start, leg) }
  }

  (every leg in legs { @allows(start, leg) })
    and every to in 0..@graph.size() { @has_leg_for(start, legs, to) }
}

pub spec fn Round.has_leg_for<N: Number + Cell>(self, start: Int, legs: [Leg<N>], to: Int) -> Bool {
  cost = @graph.via(@high, start, to)
  capped<N>(cost) is none or cost == @graph.via(@low, start, to) or any leg in legs {
    at_most(joined(leg.cost.widened(), @graph.via(@known(), leg.stop, to)), cost)
  }
}

// The line is a start's own, lowered by these legs in turn.
pub spec fn Round.is_best_of<N: Number + Cell>(
  self,
  line: Line<N>,
  start: Int,
  legs: [Leg<N>],
  number: Int,
) -> Bool {
  opaque

  every k in 0..span {
    to = number * span + k
    is_cell(line[k])
      and at_most(@graph.via(@high, start, to), cost_in(line[k]))
      and at_most(cost_in(line[k]), capped<N>(@graph.via(@low, start, to)))
      and every leg in legs {
        at_most(
          cost_in(line[k]),
          capped<N>(joined(leg.cost.widened(), @graph.via(@known(), leg.stop, to))),
        )
      }
  }
}

pub proof fn turn_begins<N: Number + Cell>(round: Round, line: Line<N>, start: Int, number: Int) {
  require round.is_valid<N>()
  require is_row(line, start, number, round.graph, round.low)
    or is_row(line, start, number, round.graph, round.high)
  claim round.is_best_of(line, start, List<Leg<N>>(), number)
    and every k in 0..span { line[k].settled() == line[k] }

  prove every k in 0..span {
    to = number * span + k
    is_cell(line[k])
      and at_most(round.graph.via(round.high, start, to), cost_in(line[k]))
      and at_most(cost_in(line[k]), capped<N>(round.graph.via(round.low, start, to)))
  } by {
    more_stops_help(round.graph, round.low, round.high, start, number * span + k)
  }
}

pub proof fn turn_goes_on<N: Number + Cell>(
  round: Round,
  now: Line<N>,
  line: Line<N>,
  onward: Line<N>,
  start: Int,
  legs: [Leg<N>],
  at: Int,
  number: Int,
) {
  require round.is_valid<N>(),
    0 <= at < legs.size,
    round.allows(start, legs[at]),
    round.is_best_of(line, start, legs[..at], number)
  require is_row(onward, legs[at].stop, number, round.graph, round.known())
    or is_row(onward, legs[at].stop, number, round.graph, round.high)
  require is_lowered_by(now, line, onward, legs[at].cost)
  claim round.is_best_of(now, start, legs[..at + 1], number)

  leg = legs[at]
  stops = if is_row(onward, leg.stop, number, round.graph, round.high) {
    round.high
  } else {
    round.known()
  }

  prove every k in 0..span {
    to = number * span + k
    offer = extended(onward[k], leg.cost)
    is_cell(offer)
      and at_most(round.graph.via(round.high, start, to), cost_in(offer))
      and at_most(
        cost_in(offer),
        capped<N>(joined(leg.cost.widened(), round.graph.via(round.known(), leg.stop, to))),
      )
  } by {
    leg_offers(round, onward[k], start, leg, stops, number * span + k)
  }
}

proof fn leg_offers<N: Number + Cell>(
  round: Round,
  onward: N,
  start: Int,
  leg: Leg<N>,
  stops: Int,
  to: Int,
) {
  spec offer = extended(onward, leg.cost)

  require round.is_valid<N>(),
    round.allows(start, leg),
    stops == round.known() or stops == round.high
  require is_exactly(onward, capped<N>(round.graph.via(stops, leg.stop, to)))

  claim is_cell(offer) and at_most(round.graph.via(round.high, start, to), cost_in(offer))
  claim at_most(
    cost_in(offer),
    capped<N>(joined(leg.cost.widened(), round.graph.via(round.known(), leg.stop, to))),
  )

  more_stops_help(round.graph, round.known(), round.high, leg.stop, to)
  triangle(round.graph, round.high, start, leg.stop, to)
}

pub proof fn turn_ends<N: Number + Cell>(
  round: Round,
  line: Line<N>,
  start: Int,
  legs: [Leg<N>],
  number: Int,
) {
  require round.is_valid<N>(),
    round.is_best_of(line, start, legs, number),
    round.is_served_by(start, legs)
  claim is_row(line, start, number, round.graph, round.high)
}

// A start needn't try this stopover, as it can't reach it, or reaches it as cheaply by these legs.
pub spec fn Round.is_covered<N: Number + Cell>(
  self,
  start: Int,
  legs: [Leg<N>],
  stop: Int,
) -> Bool {
  cost = @graph.via(@low, start, stop)
  capped<N>(cost) is none or any leg in legs {
    at_most(joined(leg.cost.widened(), @graph.via(@high, leg.stop, stop)), cost)
  }
}

pub proof fn covering_serves<N: Number + Cell>(round: Round, start: Int, legs: [Leg<N>]) {
  require round.is_valid<N>(),
    round.first != round.low,
    every leg in legs { round.allows(start, leg) }
  require every stop in round.low..round.high { round.is_covered(start, legs, stop) }
  claim round.is_served_by(start, legs)

  prove every to in 0..round.graph.size() { round.has_leg_for(start, legs, to) } by {
    has_first_stop(round.graph, round.low, round.high, start, to)
    prove every stop in round.low..round.high {
      every leg in legs {
        at_most(
          round.graph.via(round.high, leg.stop, to),
          joined(
            round.graph.via(round.high, leg.stop, stop),
            round.graph.via(round.high, stop, to),
          ),
        )
      }
    } by {
      triangle(round.graph, round.high, leg.stop, stop, to)
    }
  }
}

// What a covered stopover leads to as cheaply is covered too.
pub proof fn covers_onward<N: Number + Cell>(
  round: Round,
  start: Int,
  legs: [Leg<N>],
  first: Leg<N>,
  onward: N,
  cell: N,
  stop: Int,
) {
  require round.is_valid<N>(),
    round.is_straight(start, first),
    round.is_covered(start, legs, first.stop)
  require is_exactly(onward, capped<N>(round.graph.via(round.high, first.stop, stop)))
  require is_exactly(cell, capped<N>(round.graph.via(round.low, start, stop)))
  claim if onward.plus(first.cost) <= cell { round.is_covered(start, legs, stop) }

  prove every leg in legs {
    at_most(
      round.graph.via(round.high, leg.stop, stop),
      joined(
        round.graph.via(round.high, leg.stop, first.stop),
        round.graph.via(round.high, first.stop, stop),
      ),
    )
  } by {
    triangle(round.graph, round.high, leg.stop, first.stop, stop)
  }
}

// The leg has the start's cost to one of the round's stopovers, from before the round.
pub spec fn Round.is_straight<N: Number + Cell>(self, start: Int, leg: Leg<N>) -> Bool {
  @low <= leg.stop < @high
    and leg.cost != N.unreachable()
    and is_exactly(leg.cost, @graph.via(@low, start, leg.stop))
}

// Within a band, a start has a leg to each other start that it reaches.
pub proof fn band_serves<N: Number + Cell>(round: Round, start: Int, legs: [Leg<N>]) {
  require round.is_valid<N>(),
    round.first == round.low,
    round.low <= start < round.high,
    every leg in legs { round.allows(start, leg) }
  require every stop in round.low..round.high {
    cost = capped<N>(round.graph.via(round.high, start, stop))
    stop == start
      or cost is none
      or any leg in legs { leg.stop == stop and cost == leg.cost.widened() }
  }

  claim round.is_served_by(start, legs)

  staying_is_free(round.graph, round.high, start)
  prove every to in 0..round.graph.size() { round.has_leg_for(start, legs, to) } by {
    has_last_stop(round.graph, round.low, round.high, start, to)
    more_stops_help(round.graph, round.low, round.high, start, to)
  }
}

// One step of plain Floyd-Warshall, for one line of a tile on the diagonal.
pub proof fn tries_stop<N: Number + Cell>(
  now: Line<N>,
  line: Line<N>,
  onward: Line<N>,
  from: Int,
  number: Int,
  column: Int,
  graph: Graph,
) {
  spec stop = number * span + column

  require can_solve<N>(graph),
    0 <= number,
    0 <= column < span,
    stop < graph.size(),
    graph.is_calm_below(stop + 1)
  require is_row(line, from, number, graph, stop), is_row(onward, stop, number, graph, stop)
  require if line[column] == N.unreachable() {
    now == line
  } else {
    is_lowered_by(now, line, onward, line[column])
  }

  claim is_row(now, from, number, graph, stop + 1)
}
