// Everything that's worked out from the links, in the narrowest cells that will hold it.

import ./cell { Cell, max_i32_cost }
import ./center { Reach }
import ./cheaper
import ./dearer
import ./floyd { LoopThrough }
import ./layout { Layout }
import ./matrix { Matrix }
import ./network { Bounds, Network }
import ./route { Route }
import ./tracing
import ./ways { Ways }

// Its methods take places, and what they call works in slots.
pub type Paths { layout: Layout, bounds: Bounds, width: Width }

type Width = medium(Solved<i32>) | long(Solved<Int>)
type Solved<N: Owned> { costs: Matrix<N>, ways: Ways<N> }

pub fn Paths.new(network: Network, take layout: Layout) -> Paths fails LoopThrough {
  bounds = network.cost_bounds()
  width: Width = if fits_i32(bounds) {
    :medium(Solved.new<i32>(network, layout))
  } else {
    :long(Solved.new<Int>(network, layout))
  }

  Paths { layout, bounds, width }
}

fn fits_i32(bounds: Bounds) -> Bool { max(-bounds.lowest, bounds.highest) <= max_i32_cost }

fn Solved.new<N: Number + Cell>(network: Network, layout: Layout) -> Solved<N> fails LoopThrough {
  costs = floyd.solve<N>(network, layout)
  ways = Ways.new(network, layout, costs)
  Solved { costs, ways }
}

pub inline fn Paths.cost(self, from: Int, to: Int) -> Int? {
  (start, end) = (@layout.slots[from], @layout.slots[to])
  match @width {
    :medium(solved) => solved.costs.cost(start, end)
    :long(solved) => solved.costs.cost(start, end)
  }
}

// `to` must be reachable from `from`.
pub fn Paths.route(self, from: Int, to: Int) -> Route {
  (start, end) = (@layout.slots[from], @layout.slots[to])
  match @width {
    :medium(solved) => tracing.trace(solved.ways, solved.costs, @layout, start, end)
    :long(solved) => tracing.trace(solved.ways, solved.costs, @layout, start, end)
  }
}

pub fn Paths.most_central(self) -> Reach? {
  match @width {
    :medium(solved) => center.most_central(solved.costs, @layout)
    :long(solved) => center.most_central(solved.costs, @layout)
  }
}

// The link from one place to another used to cost `was`, or to be closed, and then the links into
// its far end had this share of the network's bounds.
pub data Change { from: Int, to: Int, was: Int?, share: Bounds }

// Catches up with a change that the network already has, and that closes no negative loop.
pub fn Paths.update(edit self, network: Network, change: Change) {
  @bounds.add(change.share, -1)
  @bounds.add(network.bounds_into(change.to), 1)
  if @width is :medium(solved) and not fits_i32(@bounds) { @width = :long(solved.widened<Int>()) }
  match edit @width {
    :medium(solved) => solved.update(network, @layout, change)
    :long(solved) => solved.update(network, @layout, change)
  }
}

fn Solved.update<N: Number + Cell>(edit self, network: Network, layout: Layout, change: Change) {
  (from, to) = (change.from, change.to)
  now = network.link_cost(from, to)
  @ways.remove(layout.slots[from], layout.slots[to])
  if change.was is some(was) and (now else Int.max_value()) > was {
    dearer.update(edit @costs, edit @ways, network, layout, layout.hop(from, to, was))
  } else if now is some(cost) {
    cheaper.update(edit @costs, @ways, layout.hop(from, to, cost))
  }

  // An update may have added the link already.
  @ways.remove(layout.slots[from], layout.slots[to])
  if now is some(cost) { @ways.consider([layout.hop(from, to, cost)], @costs, layout) }
}

fn Solved.widened<N: Number + Cell, Wide: Number + Cell>(self) -> Solved<Wide> {
  Solved { costs: @costs.widened<Wide>(), ways: @ways.widened<Wide>() }
}

// What tracing relies on, beside the costs being right.
pub spec fn Paths.is_sound(self, network: Network) -> Bool {
  @layout.is_for(network.place_count())
    and (every place in 0..network.place_count() { @cost(place, place) == 0 })
    and match @width {
      :medium(solved) => solved.ways.are_open_in(network, @layout)
      :long(solved) => solved.ways.are_open_in(network, @layout)
    }
}
