// Works out the matrix by blocked Floyd-Warshall.
//
// The blocks are nested. To try a block's places as stopovers, it's cut in two: the first half is
// solved, and tried by the rows of the second; then the second is solved, and tried by the rows of
// the first. So every start tries every stopover, as it would in rounds, but mostly in large blocks
// that are already solved. There most stopovers can be seen to be of no use (`tile.choose_legs`).

import parallel
import ./cell { Cell }
import ./layout { Layout }
import ./matrix { Matrix, span }
import ./network { Network }
import ./tile { Leg, Plan, strips_at_once }

// A negative loop passes through this slot and otherwise only lower ones, and there's no negative
// loop among the lower ones alone.
pub data LoopThrough { slot: Int }

// Returns the largest cost, of either sign, that every link of this many places can have at once.
pub fn max_link_cost(places: Size) -> Int { ((1 << 61) - 1) / max(places, 1) }

pub fn solve<N: Number + Cell>(network: Network, layout: Layout) -> Matrix<N> fails LoopThrough {
  claim if succeeds { result.places == network.place_count() }

  var costs = Matrix.new<N>(network.place_count(), (number, edit strip) => {
    for column, to in layout.places[Int(number) * span..].first_items(span) {
      for inlet in network.inlets[to] {
        link = layout.hop(inlet.from, to, inlet.cost)
        edit cell = strip[link.from][column]
        cell = min(cell, N.narrowed(link.cost))
      }
    }
  })

  solve_block(edit costs, 0, costs.places)
  costs
}

// Has the starts in `low..high` try each other as stopovers. `low` is where a strip begins.
fn solve_block<N: Number + Cell>(edit costs: Matrix<N>, low: Int, high: Int) fails LoopThrough {
  claim costs.places == old costs.places

  if high - low <= span { return solve_band(edit costs, low, high) }

  middle = low + (high - low).ceil_div(span) / 2 * span

  // allow(may-not-terminate): each call has about half as many strips, so it goes 20 deep at most
  solve_block(edit costs, low, middle)
  try_block(edit costs, (middle, high), (low, middle))
  solve_block(edit costs, middle, high)
  try_block(edit costs, (low, middle), (middle, high))
}

// Does the same for a block that's within one strip.
fn solve_band<N: Number + Cell>(edit costs: Matrix<N>, low: Int, high: Int) fails LoopThrough {
  // First come the routes among the stopovers themselves.
  var among = List.filled_by(high - low, at => costs.line(u32(low + at), u32(low / span)))
  if tile.solve(edit among) is some(stop) { fail LoopThrough { slot: low + stop } }

  // Those give the routes from the stopovers to everywhere.
  var plan = Plan<N> {}
  for from, line in among {
    for stop, cost in line {
      if stop != from and cost != N.unreachable() {
        plan.legs.push(Leg { stop: u32(low + stop), cost })
      }
    }

    plan.end_turn(low + from)
  }

  carry_out(edit costs, [plan])
}

// Has one range of starts try another as stopovers, which must be a solved block.
fn try_block<N: Number + Cell>(edit costs: Matrix<N>, starts: (Int, Int), stops: (Int, Int)) {
  (low, high) = starts
  (first_strip, strips) = (u32(stops.0 / span), u32((stops.1 - stops.0).ceil_div(span)))
  batch = max(8, (high - low) / 32)
  plans = parallel.filled_by((high - low).ceil_div(batch), k => {
    tile.choose_legs(costs, low + k * batch, min(low + (k + 1) * batch, high), first_strip, strips)
  })

  carry_out(edit costs, plans)
}

fn carry_out<N: Number + Cell>(edit costs: Matrix<N>, plans: [Plan<N>]) {
  if plans.all(plan => plan.turns.is_empty()) { return }
  height = costs.height
  costs.lines.parallel_chunks(strips_at_once * Int(height), (_, edit strips) => {
    for plan in plans { tile.relax(edit strips, height, plan) }
  })
}
