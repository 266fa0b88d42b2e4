// Everything that's worked out from the links, in the narrowest cells that will hold it.

import ./cell { Cell, max_i32_cost, max_u16_cost }
import ./center { Reach }
import ./cheaper
import ./dearer
import ./floyd { LoopThrough }
import ./layout { Layout }
import ./matrix { Matrix }
import ./network { Bounds, Network }
import ./route { Route }
import ./short
import ./tracing
import ./ways { Ways }

// Its methods take places, and what they call works in slots.
pub type Paths { layout: Layout, bounds: Bounds, width: Width }

type Width = short(Solved<u16>) | medium(Solved<i32>) | long(Solved<Int>)
type Solved<N: Owned> { costs: Matrix<N>, ways: Ways<N> }

pub fn Paths.new(network: Network, take layout: Layout) -> Paths fails LoopThrough {
  bounds = network.cost_bounds()
  width: Width = if bounds.lowest == 0 and short_costs(network, layout, bounds) is some(costs) {
    :short(Solved.new(network, layout, costs))
  } else if fits_i32(bounds) {
    :medium(Solved.new(network, layout, floyd.solve<i32>(network, layout)))
  } else {
    :long(Solved.new(network, layout, floyd.solve<Int>(network, layout)))
  }

  Paths { layout, bounds, width }
}

// Returns the matrix in 16-bit cells, or none if it doesn't fit.
fn short_costs(network: Network, layout: Layout, bounds: Bounds) -> Matrix<u16>? fails LoopThrough {
  if bounds.highest <= max_u16_cost { return floyd.solve<u16>(network, layout) }
  if not short.is_worth_trying(network, layout) { return none }
  costs = floyd.solve<u16>(network, layout)
  if short.has_overflowed(costs, network, layout) { none } else { costs }
}

fn fits_i32(bounds: Bounds) -> Bool { max(-bounds.lowest, bounds.highest) <= max_i32_cost }

fn Solved.new<N: Number + Cell>(
  network: Network,
  layout: Layout,
  take costs: Matrix<N>,
) -> Solved<N> {
  ways = Ways.new(network, layout, costs)
  Solved { costs, ways }
}

pub inline fn Paths.cost(self, from: Int, to: Int) -> Int? {
  (start, end) = (@layout.slots[from], @layout.slots[to])
  match @width {
    :short(solved) => solved.costs.cost(start, end)
    :medium(solved) => solved.costs.cost(start, end)
    :long(solved) => solved.costs.cost(start, end)
  }
}

// `to` must be reachable from `from`.
pub fn Paths.route(self, from: Int, to: Int) -> Route {
  (start, end) = (@layout.slots[from], @layout.slots[to])
  match @width {
    :short(solved) => tracing.trace(solved.ways, solved.costs, @layout, start, end)
    :medium(solved) => tracing.trace(solved.ways, solved.costs, @layout, start, end)
    :long(solved) => tracing.trace(solved.ways, solved.costs, @layout, start, end)
  }
}

pub fn Paths.most_central(self) -> Reach? {
  match @width {
    :short(solved) => center.most_central(solved.costs, @layout)
    :medium(solved) => center.most_central(solved.costs, @layout)
    :long(solved) => center.most_central(solved.costs, @layout)
  }
}

// The link from one place to another used to cost `was`, or to be closed, and then the links into
// its far end had this share of the network's bounds.
pub data Change { from: Int, to: Int, was: Int?, share: Bounds }

// Catches up with a change that the network already has, and that closes no negative loop.
pub fn Paths.update(edit self, network: Network, change: Change) {
  @bounds.add(change.share, -1)
  @bounds.add(network.bounds_into(change.to), 1)
  is_negative = (network.link_cost(change.from, change.to) else 0) < 0
  if (@width is :short(_) and is_negative) or (@width is :medium(_) and not fits_i32(@bounds)) {
    @widen(network)
  }

  match @apply(network, change) {
    :done => {}
    :not_begun => {
      @widen(network)
      _ = @apply(network, change)
    }
    :overflowed(starts) => {
      @widen(network)
      match edit @width {
        :short(_) => panic("the cells were widened")
        :medium(solved) => dearer.finish(edit solved.costs, solved.ways, starts)
        :long(solved) => dearer.finish(edit solved.costs, solved.ways, starts)
      }
    }
  }
}

// Only an update of 16-bit cells can be left undone.
type Outcome = done | not_begun | overflowed(List<u32>)

fn Paths.apply(edit self, network: Network, change: Change) -> Outcome {
  match edit @width {
    :short(solved) => solved.apply(network, @layout, change)
    :medium(solved) => solved.apply(network, @layout, change)
    :long(solved) => solved.apply(network, @layout, change)
  }
}

fn Solved.apply<N: Number + Cell>(
  edit self,
  network: Network,
  layout: Layout,
  change: Change,
) -> Outcome {
  (from, to) = (change.from, change.to)
  now = network.link_cost(from, to)
  @ways.remove(layout.slots[from], layout.slots[to])
  if change.was is some(was) and (now else Int.max_value()) > was {
    starts = dearer.update(edit @costs, edit @ways, network, layout, layout.hop(from, to, was))
    if starts is some(unfinished) { return :overflowed(unfinished) }
  } else if now is some(cost)
      and not cheaper.update(edit @costs, @ways, layout.hop(from, to, cost)) {
    return :not_begun
  }

  // An update may have added the link already.
  @ways.remove(layout.slots[from], layout.slots[to])
  if now is some(cost) { @ways.consider([layout.hop(from, to, cost)], @costs, layout) }
  :done
}

// Moves to wider cells, which are wide enough for the network's bounds.
fn Paths.widen(edit self, network: Network) {
  @width = match @width {
    :short(solved) if fits_i32(@bounds) =>
      :medium(Solved.new(network, @layout, solved.costs.widened<i32>()))
    :short(solved) => :long(Solved.new(network, @layout, solved.costs.widened<Int>()))
    :medium(solved) => :long(Solved.new(network, @layout, solved.costs.widened<Int>()))
    :long(_) => panic("every total fits in 64 bits")
  }
}

// What tracing relies on, beside the costs being right.
pub spec fn Paths.is_sound(self, network: Network) -> Bool {
  @layout.is_for(network.place_count())
    and (every place in 0..network.place_count() { @cost(place, place) == 0 })
    and match @width {
      :short(solved) => solved.ways.are_open_in(network, @layout)
      :medium(solved) => solved.ways.are_open_in(network, @layout)
      :long(solved) => solved.ways.are_open_in(network, @layout)
    }
}
