// Everything that's worked out from the links, in the narrowest cells that will hold it.

import ./cell { Cell, max_i32_cost, max_u16_cost }
import ./center { Reach }
import ./cheaper
import ./dearer
import ./floyd { LoopThrough }
import ./graph { Graph }
import ./heights
import ./layout { Layout }
import ./matrix { Matrix, span }
import ./network { Bounds, Network }
import ./route { Route }
import ./short
import ./tracing
import ./ways { Ways, is_cheapest }

// Its methods take places, and what they call works in slots.
pub type Paths { pub readonly layout: Layout, bounds: Bounds, width: Width }

type Width = short(Solved<u16>) | medium(Solved<i32>) | long(Solved<Int>)
type Solved<N: Owned> { costs: Matrix<N>, ways: Ways<N> }

pub fn Paths.new(network: Network, take order: Layout) -> Paths fails LoopThrough {
  require order.slots.size == network.place_count()
  proved require order.is_flat()
  claim if succeeds { result.is_sound(network) }

  var layout = order
  bounds = network.cost_bounds()
  width: Width = if short_costs(network, edit layout, bounds) is some(costs) {
    :short(Solved.new(network, layout, costs))
  } else if fits_i32(bounds) {
    :medium(Solved.new(network, layout, floyd.solve<i32>(network, layout)))
  } else {
    :long(Solved.new(network, layout, floyd.solve<Int>(network, layout)))
  }

  Paths { layout, bounds, width }
}

// Returns the matrix in 16-bit cells and gives the layout its heights, unless the costs don't fit.
fn short_costs(network: Network, edit layout: Layout, bounds: Bounds) -> Matrix<u16>?
    fails LoopThrough {
  proved require layout.is_flat()
  claim layout.slots == (old layout).slots
  claim if succeeds and result is none { layout.is_flat() }
  claim if succeeds and result is some(costs) { costs.places == network.place_count() }

  // The build keeps strips' numbers in cells too.
  if network.place_count() / span > max_u16_cost { return none }
  if bounds.lowest < 0 { layout.heights = try heights.for_network(network) }
  if bounds.highest - bounds.lowest <= max_u16_cost { return floyd.solve<u16>(network, layout) }
  if short.is_worth_trying(network, layout) {
    costs = floyd.solve<u16>(network, layout)
    if not short.has_overflowed(costs, network, layout) { return costs }
  }

  layout.heights.fill(0)
  none
}

fn fits_i32(bounds: Bounds) -> Bool { max(-bounds.lowest, bounds.highest) <= max_i32_cost }

fn Solved.new<N: Number + Cell>(
  network: Network,
  layout: Layout,
  take costs: Matrix<N>,
) -> Solved<N> {
  proved require costs.places == layout.places.size
  claim result.costs == costs and result.ways.are_in(layout.graph(network))

  Solved { ways: Ways.new(network, layout, costs), costs }
}

pub inline fn Paths.cost(self, from: Int, to: Int) -> Int? {
  require 0 <= from < @layout.slots.size, 0 <= to < @layout.slots.size

  (start, end) = (@layout.slots[from], @layout.slots[to])
  match @width {
    :short(solved) => (try solved.costs.cost(start, end)) + @layout.climb(from, to)
    :medium(solved) => solved.costs.cost(start, end)
    :long(solved) => solved.costs.cost(start, end)
  }
}

pub fn Paths.route(self, network: Network, from: Int, to: Int) -> Route {
  require 0 <= from < @layout.slots.size, 0 <= to < @layout.slots.size
  proved require @is_sound(network) and @cost(from, to) is not none
  claim result.leads(from, to) and result.cost == @cost(from, to)
  claim every link in result.links { network.has(link) }

  (start, end) = (@layout.slots[from], @layout.slots[to])
  match @width {
    :short(solved) => tracing.trace(solved.ways, solved.costs, network, @layout, start, end)
    :medium(solved) => tracing.trace(solved.ways, solved.costs, network, @layout, start, end)
    :long(solved) => tracing.trace(solved.ways, solved.costs, network, @layout, start, end)
  }
}

pub fn Paths.most_central(self) -> Reach? {
  match @width {
    :short(solved) => center.most_central(solved.costs, @layout)
    :medium(solved) => center.most_central(solved.costs, @layout)
    :long(solved) => center.most_central(solved.costs, @layout)
  }
}

// The link from one place to another used to cost `was`, or to be closed, and then the links into
// its far end had this share of the network's bounds.
pub data Change { from: Int, to: Int, was: Int?, share: Bounds, before: ProofOnly<Network> }

// Catches up with a change that the network already has, and that closes no negative loop.
pub fn Paths.update(edit self, network: Network, change: Change) {
  proved require @is_sound(change.before)
    and network.differs_only_at(change.before, change.from, change.to)
  claim @is_sound(network)

  @drop_way(network, change)
  @bounds.add(change.share, -1)
  @bounds.add(network.bounds_into(change.to), 1)
  if not @make_room(network, change.from, change.to) { @widen(network) }

  match @apply(network, change) {
    :done => {}
    :not_begun => {
      @widen(network)
      _ = @apply(network, change)
    }
    :overflowed(starts) => {
      @widen(network)
      match edit @width {
        :short(_) => panic("the cells were widened")
        :medium(solved) => dearer.finish(edit solved.costs, solved.ways, starts)
        :long(solved) => dearer.finish(edit solved.costs, solved.ways, starts)
      }
    }
  }
}

// The link is listed again once the costs have caught up with it.
fn Paths.drop_way(edit self, network: Network, change: Change) {
  proved require @is_sound(change.before)
    and network.differs_only_at(change.before, change.from, change.to)
  claim @is_sound(network)

  (start, end) = (@layout.slots[change.from], @layout.slots[change.to])
  spec (before, after) = (@layout.graph(change.before), @layout.graph(network))
  prove before.differs_only_at(after, start, end)
  match edit @width {
    :short(solved) => solved.ways.remove_one(start, end, proof_only(before), proof_only(after))
    :medium(solved) => solved.ways.remove_one(start, end, proof_only(before), proof_only(after))
    :long(solved) => solved.ways.remove_one(start, end, proof_only(before), proof_only(after))
  }
}

// Returns whether the cells can take this link's new cost, and lowers some places if that helps.
fn Paths.make_room(edit self, network: Network, from: Int, to: Int) -> Bool {
  proved require @is_sound(network)
  claim @is_sound(network)

  match edit @width {
    :short(solved) => {
      link = @layout.hop(from, to, network.link_cost(from, to) else return true)
      if link.cost >= 0 { return true }
      falls = heights.falls_for(solved.costs, link, @layout.heights_by_slot()) else return false
      lower(edit solved, edit @layout, network, falls)
      true
    }
    :medium(_) => fits_i32(@bounds)
    :long(_) => true
  }
}

// Lowers each slot's place by its fall.
fn lower(edit solved: Solved<u16>, edit layout: Layout, network: Network, falls: [Int]) {
  require falls.size == layout.slots.size
  proved require solved.is_for(network, layout)
  claim solved.is_for(network, layout)

  heights.shift(edit solved.costs, falls)
  spec before = layout.graph(network)
  layout.lower(falls)
  ways.shift(edit solved.ways, falls, proof_only(before), proof_only(layout.graph(network)))
}

// Only an update of 16-bit cells can be left undone.
type Outcome = done | not_begun | overflowed(List<u32>)

fn Paths.apply(edit self, network: Network, change: Change) -> Outcome {
  proved require @is_sound(network)
  claim @is_sound(network)

  match edit @width {
    :short(solved) => solved.apply(network, @layout, change)
    :medium(solved) => solved.apply(network, @layout, change)
    :long(solved) => solved.apply(network, @layout, change)
  }
}

fn Solved.apply<N: Number + Cell>(
  edit self,
  network: Network,
  layout: Layout,
  change: Change,
) -> Outcome {
  proved require @is_for(network, layout)
  claim @is_for(network, layout)

  (from, to) = (change.from, change.to)
  now = network.link_cost(from, to)
  (start, end) = (layout.slots[from], layout.slots[to])
  if change.was is some(was) and (now else Int.max_value()) > was {
    starts = dearer.update(edit @costs, edit @ways, network, layout, layout.hop(from, to, was))
    if starts is some(unfinished) { return :overflowed(unfinished) }
  } else if now is some(cost)
      and not cheaper.update(edit @costs, @ways, layout.hop(from, to, cost)) {
    return :not_begun
  }

  // An update may have added the link already.
  graph: ProofOnly<Graph> = proof_only(layout.graph(network))
  @ways.remove_one(start, end, graph, graph)
  if now is some(cost) and is_cheapest(layout.hop(from, to, cost), @costs) {
    @ways.add([layout.hop(from, to, cost)], graph)
  }

  :done
}

// Moves to wider cells, which are wide enough for the network's bounds.
fn Paths.widen(edit self, network: Network) {
  proved require @is_sound(network)
  claim @is_sound(network)

  levels = @layout.heights_by_slot()
  @layout.heights.fill(0)
  @width = match @width {
    :short(solved) if fits_i32(@bounds) =>
      :medium(Solved.new(network, @layout, solved.costs.widened<i32>(levels)))
    :short(solved) => :long(Solved.new(network, @layout, solved.costs.widened<Int>(levels)))
    :medium(solved) => :long(Solved.new(network, @layout, solved.costs.widened<Int>(levels)))
    :long(_) => panic("every total fits in 64 bits")
  }
}

// What routes and the center rely on: there's a slot for each place, and each link that a route may
// be traced by is open, at its present cost.
pub spec fn Paths.is_sound(self, network: Network) -> Bool {
  match @width {
    :short(solved) => solved.is_for(network, @layout)
    :medium(solved) => solved.is_for(network, @layout)
    :long(solved) => solved.is_for(network, @layout)
  }
}

spec fn Solved.is_for<N: Number + Cell>(self, network: Network, layout: Layout) -> Bool {
  @costs.places == network.place_count() == layout.slots.size
    and (N.may_overflow() or layout.is_flat())
    and @ways.are_in(layout.graph(network))
}
