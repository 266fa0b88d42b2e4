// Everything that's worked out from the links, in the narrowest cells that will hold it.

part proofs/paths

import ./proofs/bounds { bounds_hold, nothing_is_negative }
import ./cell { Cell, capped, cost_in, is_exactly, max_i32_cost, max_i64_cost, max_u16_cost, suits }
import ./center { Reach }
import ./proofs/changes {
  Edit, Setback, affects_as_before, after_cheaper, after_lowering, is_lowered, lowering_keeps_calm,
  edit_keeps_calm,
}
import ./cheaper
import ./closing { are_closed }
import ./dearer { is_unfinished }
import ./floyd { LoopThrough }
import ./proofs/graph { Graph, at_most, joined, link_is_a_route, staying_is_free }
import ./heights { are_in_range, fall_of }
import ./layout { Hop, Layout, heights_lower }
import ./matrix { Line, Matrix, exact_at, is_widened, span }
import ./network { Bounds, Link, Network }
import ./route { Route, costs_in, unreachable }
import ./search { has_only_gaps, is_among, is_capped_strip }
import ./short
import ./tracing
import ./work { Meter }
import ./ways { Ways, is_cheapest, is_needed, is_unbeaten }

// Its methods take places, and what they call works in slots. `stopovers_tried` is its build's
// count of those, and `meter` has the work of its single updates since then.
pub type Paths {
  pub readonly layout: Layout,
  bounds: Bounds,
  width: Width,
  stopovers_tried: Int,
  pub readonly meter: Meter,
}

type Width = short(Solved<u16>) | medium(Solved<i32>) | long(Solved<Int>)
type Solved<N: Owned> { costs: Matrix<N>, ways: Ways<N> }

pub fn Paths.new(network: Network, take order: Layout) -> Paths fails LoopThrough {
  require order.slots.size == network.place_count() < 1 << 32
  proved require order.is_flat()
  claim if succeeds { result.is_sound(network) }

  var layout = order, stopovers_tried = 0
  bounds = network.cost_bounds()
  width: Width = if short_costs(network, edit layout, bounds, edit stopovers_tried) is some(costs) {
    :short(Solved.new(network, layout, costs))
  } else if fits<i32>(bounds) {
    :medium(
      Solved.new(network, layout, wide_costs<i32>(network, layout, bounds, edit stopovers_tried))
    )
  } else {
    :long(
      Solved.new(network, layout, wide_costs<Int>(network, layout, bounds, edit stopovers_tried))
    )
  }

  Paths { layout, bounds, width, stopovers_tried, meter: Meter() }
}

// Returns the matrix in 16-bit cells and gives the layout its heights, unless the costs don't fit.
fn short_costs(
  network: Network,
  edit layout: Layout,
  bounds: Bounds,
  edit stopovers_tried: Int,
) -> Matrix<u16>? fails LoopThrough {
  proved require layout.is_flat()
    and layout.slots.size == network.place_count()
    and bounds.is_of(network)
  claim layout.slots == (old layout).slots
  claim if succeeds {
    if result is some(costs) {
      costs.is_exact(layout.graph(network)) and are_in_range(layout.heights)
    } else {
      layout.is_flat()
    }
  }

  // The build keeps strips' numbers in cells too.
  if network.place_count() / span > max_u16_cost { return none }
  spec flat = layout
  proof bounds_hold(network, flat, bounds, bounds.lowest, bounds.highest)
  if bounds.lowest < 0 { layout.heights = try heights.for_network(network) }
  spec graph = layout.graph(network)
  proof nothing_is_negative(graph)

  depth = -Int(layout.heights.min() else 0)
  if bounds.highest <= max_u16_cost - depth {
    costs = floyd.solve<u16>(network, layout, edit stopovers_tried)
    proof nothing_is_too_high(costs, network, flat, layout, bounds, depth)
    return costs
  }

  if short.is_worth_trying(network, layout) {
    costs = floyd.solve<u16>(network, layout, edit stopovers_tried)
    if not short.has_overflowed(costs, network, layout) { return costs }
  }

  layout.heights.fill(0)
  none
}

fn wide_costs<N: Number + Cell>(
  network: Network,
  layout: Layout,
  bounds: Bounds,
  edit stopovers_tried: Int,
) -> Matrix<N> fails LoopThrough {
  require fits<N>(bounds)
  proved require not N.may_overflow()
    and layout.is_flat()
    and layout.slots.size == network.place_count() < 1 << 32
    and bounds.is_of(network)
  claim if succeeds { result.is_exact(layout.graph(network)) }

  proof bounds_hold(network, layout, bounds, N.min_cost(), N.max_cost())
  floyd.solve<N>(network, layout, edit stopovers_tried)
}

// Whether these cells can hold every cost within the bounds. `max_link_cost` sees to it that the
// widest always can.
fn fits<N: Cell>(bounds: Bounds) -> Bool {
  N.min_cost() <= bounds.lowest and bounds.highest <= N.max_cost()
}

fn Solved.new<N: Number + Cell>(
  network: Network,
  layout: Layout,
  take costs: Matrix<N>,
) -> Solved<N> {
  spec graph = layout.graph(network)
  proved require costs.is_exact(graph)
  claim result.costs == costs and result.ways.are_in(graph) and result.ways.are_enough(graph)

  prove every from: u32 {
    every to: u32 {
      if is_needed(graph, from, to) { is_unbeaten(graph, costs, from, to) }
    }
  } by {
    exact_at(costs, graph, from, to)
  }

  Solved { ways: Ways.new(network, layout, costs), costs }
}

pub inline fn Paths.cost(self, from: Int, to: Int) -> Int? {
  require 0 <= from < @layout.slots.size, 0 <= to < @layout.slots.size

  (start, end) = (@layout.slots[from], @layout.slots[to])
  match @width {
    :short(solved) => (try solved.costs.cost(start, end)) + @layout.climb(from, to)
    :medium(solved) => solved.costs.cost(start, end)
    :long(solved) => solved.costs.cost(start, end)
  }
}

// Returns the costs from one place, in order of number.
pub fn Paths.plain_row(self, from: Int, network: ProofOnly<Network>) -> List<Int> {
  require 0 <= from < @layout.slots.size
  proved require @is_sound(network)
  claim costs_in(result) == @right_costs(network)[from]

  prove every to in 0..@layout.slots.size {
    @cost(from, to) == @right_costs(network)[from][to] and @cost(from, to) != unreachable
  } by {
    cost_is_right(self, network, from, to)
  }

  match @width {
    :short(solved) => solved.plain_row(@layout, from)
    :medium(solved) => solved.plain_row(@layout, from)
    :long(solved) => solved.plain_row(@layout, from)
  }
}

fn Solved.plain_row<N: Number + Cell>(self, layout: Layout, from: Int) -> List<Int> {
  require 0 <= from < layout.slots.size == @costs.places
  claim result.size == layout.slots.size and every to, cost in result {
    cell = @costs.at(layout.slots[from], layout.slots[to])
    cost == (joined(cost_in(cell), layout.climb(from, to)) else unreachable)
  }

  lines = @costs.row(layout.slots[from])
  List.filled_by(layout.slots.size, to => {
    cell = lines[layout.slots[to] / span][layout.slots[to] % span]
    if cell == N.unreachable() { unreachable } else { cell.widened() + layout.climb(from, to) }
  })
}

pub fn Paths.route(self, network: Network, from: Int, to: Int) -> Route {
  require 0 <= from < @layout.slots.size, 0 <= to < @layout.slots.size
  proved require @is_sound(network) and @cost(from, to) is not none
  claim result.leads(from, to) and result.cost == @cost(from, to)
  claim every link in result.links { network.has(link) }

  (start, end) = (@layout.slots[from], @layout.slots[to])
  match @width {
    :short(solved) => tracing.trace(solved.ways, solved.costs, network, @layout, start, end)
    :medium(solved) => tracing.trace(solved.ways, solved.costs, network, @layout, start, end)
    :long(solved) => tracing.trace(solved.ways, solved.costs, network, @layout, start, end)
  }
}

pub fn Paths.most_central(self, network: ProofOnly<Network>) -> Reach? {
  proved require @is_sound(network)
  claim center.is_center(result, @right_costs(network))

  graph: ProofOnly<Graph> = proof_only(@layout.graph(network))
  match @width {
    :short(solved) => center.most_central(solved.costs, solved.ways, @layout, graph)
    :medium(solved) => center.most_central(solved.costs, solved.ways, @layout, graph)
    :long(solved) => center.most_central(solved.costs, solved.ways, @layout, graph)
  }
}

// Returns about how much work a new build would be.
pub fn Paths.build_work(self, network: Network) -> Int {
  match @width {
    :short(_) => work.of_build<u16>(network, @stopovers_tried)
    :medium(_) => work.of_build<i32>(network, @stopovers_tried)
    :long(_) => work.of_build<Int>(network, @stopovers_tried)
  }
}

// Whether closing this open link, or making it dearer, looks like more work than this.
pub fn Paths.foresees_more(self, limit: Int, network: Network, link: Link) -> Bool {
  hop = @layout.hop(link.from, link.to, link.cost)
  match @width {
    :short(solved) => work.is_more(limit, solved.costs, solved.ways, network, @layout, hop)
    :medium(solved) => work.is_more(limit, solved.costs, solved.ways, network, @layout, hop)
    :long(solved) => work.is_more(limit, solved.costs, solved.ways, network, @layout, hop)
  }
}

// The link from one place to another used to cost `was`, or to be closed, and then the links into
// its far end had this share of the network's bounds.
pub data FormerLink { from: Int, to: Int, was: Int?, share: Bounds, before: ProofOnly<Network> }

// Catches up with a change that the network already has, and that closes no negative loop.
pub fn Paths.update(edit self, network: Network, former: FormerLink) {
  proved require @is_sound(former.before) and former.leads_to(network)
  proved require at_most(
    0,
    joined(network.cost_of(former.from, former.to), @cost(former.to, former.from)),
  )
  claim @is_sound(network)

  proof cost_is_right(self, former.before, former.to, former.from)
  @meter.count_change(network.inlets[former.to].size)
  @drop_way(network, former)
  @bounds.add(former.share, -1)
  @bounds.add(network.bounds_into(former.to), 1)

  // Only the far end's share of the bounds has changed.
  prove @bounds.is_of(network)
  if not @make_room(network, former) { @widen_before(network, former) }

  match @apply(network, former) {
    :done => {}
    :not_begun => {
      @widen_before(network, former)
      _ = @apply(network, former)
    }
    :overflowed(starts) => @finish(network, former.before, starts)
  }
}

// The link is listed again once the costs have caught up with it.
fn Paths.drop_way(edit self, network: Network, former: FormerLink) {
  proved require @is_sound(former.before)
    and former.leads_to(network)
    and former.seen_in(@layout, network).is_valid()
  claim @is_behind(network, former) and @bounds == old @bounds

  (start, end) = (@layout.slots[former.from], @layout.slots[former.to])
  spec (before, after) = (@layout.graph(former.before), @layout.graph(network))
  match edit @width {
    :short(solved) => solved.ways.remove_one(start, end, proof_only(before), proof_only(after))
    :medium(solved) => solved.ways.remove_one(start, end, proof_only(before), proof_only(after))
    :long(solved) => solved.ways.remove_one(start, end, proof_only(before), proof_only(after))
  }
}

// Returns whether the cells can take this link's new cost, and lowers some places if that helps.
fn Paths.make_room(edit self, network: Network, former: FormerLink) -> Bool {
  proved require @is_behind(network, former) and former.leads_to(network) and @bounds.is_of(network)
  claim @is_behind(network, former) and @bounds == old @bounds and (not result or @suits(network))

  match edit @width {
    :short(solved) => make_short_room(edit solved, edit @layout, network, former, edit @meter)
    :medium(_) => {
      proof if fits<i32>(@bounds) {
        bounds_hold(network, @layout, @bounds, -max_i32_cost, max_i32_cost)
      }

      fits<i32>(@bounds)
    }
    :long(_) => {
      // No route leaves the bounds, so no sum of cells can wrap.
      proof if fits<Int>(@bounds) {
        bounds_hold(network, @layout, @bounds, -max_i64_cost, max_i64_cost)
      }

      fits<Int>(@bounds)
    }
  }
}

fn make_short_room(
  edit solved: Solved<u16>,
  edit layout: Layout,
  network: Network,
  former: FormerLink,
  edit meter: Meter,
) -> Bool {
  proved require solved.is_behind(layout, network, former) and former.leads_to(network)
  claim solved.is_behind(layout, network, former)
    and (not result or suits<u16>(layout.graph(network)))

  spec (earlier, edited) = (layout, former.seen_in(layout, network))
  if network.link_cost(former.from, former.to) is some(cost) {
    link = layout.hop(former.from, former.to, cost)
    prove edited.now() == link.cost
    if link.cost < 0 {
      falls = heights.falls_for(solved.costs, link, layout.heights_by_slot()) else return false
      prove every slot, fall in falls {
        fall == fall_of(edited.before.cost(link.to, slot), link)
      } by {
        exact_at(solved.costs, edited.before, link.to, slot)
      }

      meter.count_falls(falls, solved.ways)
      lower(edit solved, edit layout, network, former, falls)
      proof staying_is_free(edited.before, edited.before.size(), link.to)
    }
  }

  proof stays_above_zero(solved.costs, former.seen_in(layout, network))
  true
}

// Lowers each slot's place by its fall.
fn lower(
  edit solved: Solved<u16>,
  edit layout: Layout,
  network: Network,
  former: FormerLink,
  falls: [Int],
) {
  proved require solved.is_behind(layout, network, former)
    and former.leads_to(network)
    and falls.size == layout.slots.size
    and heights.has_room(solved.costs, falls)
  proved require every slot, fall in falls {
    0 <= fall <= layout.heights[layout.places[slot]] - heights.lowest
  }

  claim solved.is_behind(layout, network, former) and layout.slots == old layout.slots
  claim is_lowered((old layout).graph(network), layout.graph(network), falls)

  spec (earlier, before, costs) = (layout, former.seen_in(layout, network), solved.costs)
  layout.lower(falls)
  spec after = former.seen_in(layout, network)
  prove layout.falls_since(earlier) == falls
  proof {
    heights_lower(earlier, layout, network)
    heights_lower(earlier, layout, former.before)
    edit_is_the_same(earlier, layout, network, former)
  }

  heights.shift(edit solved.costs, falls, proof_only(before.before), proof_only(after.before))
  ways.shift(edit solved.ways, falls, proof_only(before.after), proof_only(after.after))
  prove every from: u32 {
    every to: u32 {
      if is_needed(after.before, from, to) and not (from == after.from and to == after.to) {
        solved.ways.has(from, to)
      }
    }
  } by {
    after_lowering(before.before, after.before, falls, falls.size, from, to)
    exact_at(costs, before.before, from, to)
    prove is_needed(before.before, from, to)
    prove before.after.link(from, to) == before.before.link(from, to)
      and after.after.link(from, to) == after.before.link(from, to)
  }
}

// Only an update of 16-bit cells can be left undone.
type Outcome = done | not_begun | overflowed(List<u32>)

fn Paths.apply(edit self, network: Network, former: FormerLink) -> Outcome {
  proved require @is_behind(network, former)
    and former.leads_to(network)
    and @suits(network)
    and @bounds.is_of(network)
  claim @bounds == old @bounds and match result {
    :done => @is_sound(network)
    :not_begun => (old @width) is :short(_) and @is_behind(network, former)
    :overflowed(starts) => (old @width) is :short(_)
      and @width is :short(solved)
      and solved.is_unfinished(@layout, network, former.before, starts)
  }

  match edit @width {
    :short(solved) => solved.apply(network, @layout, former, edit @meter)
    :medium(solved) => solved.apply(network, @layout, former, edit @meter)
    :long(solved) => solved.apply(network, @layout, former, edit @meter)
  }
}

fn Solved.apply<N: Number + Cell>(
  edit self,
  network: Network,
  layout: Layout,
  former: FormerLink,
  edit meter: Meter,
) -> Outcome {
  proved require @is_behind(layout, network, former)
    and former.leads_to(network)
    and suits<N>(layout.graph(network))
  claim match result {
    :done => @is_for(network, layout)
    :not_begun => N.may_overflow() and @is_behind(layout, network, former)
    :overflowed(starts) =>
      N.may_overflow() and @is_unfinished(layout, network, former.before, starts)
  }

  (from, to) = (former.from, former.to)
  edited: ProofOnly<Edit> = proof_only(former.seen_in(layout, network))
  meter.count_relisting(@ways, layout.slots[from], layout.slots[to])
  now = network.link_cost(from, to)
  prove now == network.cost_of(from, to)
  prove edited.was() == layout.counted(former.before, from, to)
    and edited.now() == layout.counted(network, from, to)
  proof edit_keeps_calm(edited)
  if former.was is some(was) and (now is none or (now else was) > was) {
    starts = dearer.update(
      edit @costs,
      edit @ways,
      network,
      layout,
      layout.hop(from, to, was),
      edited,
      edit meter,
    )
    return if starts is some(unfinished) { :overflowed(unfinished) } else { :done }
  }

  link = layout.hop(from, to, now else panic("a change leaves a link or closes one"))
  if not cheaper.update(edit @costs, @ways, link, edited, edit meter) { return :not_begun }
  proof exact_at(@costs, edited.after, link.from, link.to)
  if is_cheapest(link, @costs) { @ways.add([link], proof_only(edited.after)) }
  prove every start: u32 {
    every end: u32 {
      if is_needed(edited.after, start, end) { @ways.has(start, end) }
    }
  } by {
    after_cheaper(edited, start, end)
    link_is_a_route(edited.before, edited.before.size(), start, end)
    prove (start == link.from and end == link.to) or is_needed(edited.before, start, end)
  }

  :done
}

// Catches up with the closure of these links, which the network no longer has.
pub fn Paths.close_all(edit self, network: Network, closed: [Link], before: ProofOnly<Network>) {
  proved require @is_sound(before) and network.is_without(closed, before)
  claim @is_sound(network)

  old_bounds = replace(edit @bounds, network.cost_bounds())
  overflowed = match edit @width {
    :short(solved) => solved.close_all(network, @layout, old_bounds, @bounds, closed, before)
    :medium(solved) => solved.close_all(network, @layout, old_bounds, @bounds, closed, before)
    :long(solved) => solved.close_all(network, @layout, old_bounds, @bounds, closed, before)
  }

  if overflowed is some(starts) { @finish(network, before, starts) }
}

// Returns the affected starts if a cost has become too large for the cells. A closure can only
// narrow the bounds, so wide cells that fit the old ones fit the new ones too.
fn Solved.close_all<N: Number + Cell>(
  edit self,
  network: Network,
  layout: Layout,
  old_bounds: Bounds,
  new_bounds: Bounds,
  closed: [Link],
  before: ProofOnly<Network>,
) -> List<u32>? {
  require N.may_overflow() or (fits<N>(old_bounds) and fits<N>(new_bounds))
  proved require @is_for(before, layout) and layout.slots.size == network.place_count()
  proved require network.is_without(closed, before)
  proved require old_bounds.is_of(before) and new_bounds.is_of(network)
  claim if result is some(starts) {
    N.may_overflow() and @is_unfinished(layout, network, before, starts)
  } else {
    @is_for(network, layout)
  }

  setback: ProofOnly<Setback> = proof_only(setback_in(layout, before, network))
  var taken = List<Hop>()
  for done, link in closed {
    invariant are_taken(taken, closed[..done], layout, setback.before)

    hop = layout.hop(link.from, link.to, link.cost)
    prove before.cost_of(link.from, link.to) == link.cost
      and setback.before.link(hop.from, hop.to) == hop.cost
    proof exact_at(@costs, setback.before, hop.from, hop.to)
    if is_cheapest(hop, @costs) { taken.push(hop) }
  }

  proof {
    lists_closed(taken, closed, layout, before, network)
    if N.may_overflow() {
      closing_stays_above_zero(@costs, setback)
    } else {
      bounds_hold(before, layout, old_bounds, N.min_cost(), N.max_cost())
      bounds_hold(network, layout, new_bounds, N.min_cost(), N.max_cost())
    }
  }

  closing.update(edit @costs, edit @ways, network, layout, taken, setback)
}

// Widens the cells before an update has begun.
fn Paths.widen_before(edit self, network: Network, former: FormerLink) {
  proved require @is_behind(network, former) and former.leads_to(network) and @bounds.is_of(network)
  claim @is_behind(network, former)
    and @suits(network)
    and @bounds == old @bounds
    and @width is not :short(_)

  spec earlier = @layout
  @widen(network, former.before, proof_only([]))
  proof edit_is_the_same(earlier, @layout, network, former)
}

// Widens them after dearer links have made some overflow, and works those costs out again.
fn Paths.finish(edit self, network: Network, before: ProofOnly<Network>, starts: [u32]) {
  proved require @bounds.is_of(network)
  proved require @width is :short(solved) and solved.is_unfinished(@layout, network, before, starts)
  claim @is_sound(network)

  // The heights left no link negative, so they still serve the search once they're gone.
  floors = @layout.heights_by_slot().map(height => -height)
  spec earlier = @layout
  @widen(network, proof_only(network), proof_only(starts))
  setback: ProofOnly<Setback> = proof_only(setback_in(@layout, before, network))
  prove every slot in starts { setback.affects(slot) } by {
    affects_as_before(
      setback_in(earlier, before, network),
      setback,
      @layout.falls_since(earlier),
      slot,
    )
  }

  match edit @width {
    :short(_) => panic("the cells were widened")
    :medium(solved) => dearer.finish(edit solved.costs, solved.ways, starts, floors, setback)
    :long(solved) => dearer.finish(
      edit solved.costs,
      solved.ways,
      starts,
      floors.map(floor => Int(floor)),
      setback,
    )
  }
}

// Moves to wider cells, which are wide enough for the network's bounds. The costs are those of the
// network `known`, apart from any gaps in the rows of `starts`.
fn Paths.widen(
  edit self,
  network: Network,
  known: ProofOnly<Network>,
  starts: ProofOnly<List<u32>>,
) {
  proved require @bounds.is_of(network)
    and @layout.slots.size == network.place_count()
    and match @width {
      :short(solved) => solved.knows(@layout, known, starts)
      :medium(solved) => solved.knows(@layout, known, starts)
      :long(_) => true
    }

  claim @bounds == old @bounds
    and @layout.places == old @layout.places
    and @layout.slots == old @layout.slots
  claim match @width {
    :short(_) => false
    :medium(solved) => solved.is_widened(@layout, network, known, starts)
    :long(solved) => solved.is_widened(@layout, network, known, starts)
  }

  earlier = copy @layout
  @layout.heights.fill(0)
  @width = match @width {
    :short(solved) if fits<i32>(@bounds) =>
      :medium(solved.widened<i32>(earlier, @layout, network, @bounds, known, starts))
    :short(solved) => :long(solved.widened<Int>(earlier, @layout, network, @bounds, known, starts))
    :medium(solved) => :long(solved.widened<Int>(earlier, @layout, network, @bounds, known, starts))
    :long(_) => panic("every total fits in 64 bits")
  }
}

fn Solved.widened<N: Number + Cell, Wide: Number + Cell>(
  self,
  earlier: Layout,
  layout: Layout,
  network: Network,
  bounds: Bounds,
  known: ProofOnly<Network>,
  starts: ProofOnly<List<u32>>,
) -> Solved<Wide> {
  require fits<Wide>(bounds)
  proved require N.max_cost() < Wide.max_cost()
    and not Wide.may_overflow()
    and @knows(earlier, known, starts)
    and bounds.is_of(network)
  proved require layout.places == earlier.places
    and layout.is_flat()
    and layout.slots.size == network.place_count()
  claim result.is_widened(layout, network, known, starts)

  spec (before, after, graph) = (earlier.graph(known), layout.graph(known), layout.graph(network))
  spec falls = layout.falls_since(earlier)
  proof {
    bounds_hold(network, layout, bounds, Wide.min_cost(), Wide.max_cost())
    lowering_keeps_calm(before, after, falls)
  }

  levels = earlier.heights_by_slot()

  costs = @costs.widened<Wide>(levels)
  prove every number in 0..costs.strip_count() {
    has_only_gaps(costs.strip_at(number), number, starts, after)
  } by {
    widening_keeps(
      costs.strip_at(number),
      @costs.strip_at(number),
      number,
      levels,
      starts,
      before,
      after,
      falls,
    )
  }

  prove every from: u32 {
    every to: u32 {
      if is_needed(after, from, to) and graph.link(from, to) == after.link(from, to) {
        is_unbeaten(graph, costs, from, to)
      }
    }
  } by {
    prove has_only_gaps(costs.strip_at(to / span), to / span, starts, after)
  }

  Solved { ways: Ways.new(network, layout, costs), costs }
}

// Every cost is right, and the ways have each link that a cheapest route may take, and only links
// that are open, at their present costs.
pub spec fn Paths.is_sound(self, network: Network) -> Bool {
  @bounds.is_of(network) and @layout.slots.size == network.place_count() and match @width {
    :short(solved) => solved.is_for(network, @layout)
    :medium(solved) => solved.is_for(network, @layout)
    :long(solved) => solved.is_for(network, @layout)
  }
}

spec fn Solved.is_for<N: Number + Cell>(self, network: Network, layout: Layout) -> Bool {
  graph = layout.graph(network)
  has_heights_for<N>(layout)
    and @costs.is_exact(graph)
    and @ways.are_in(graph)
    and @ways.are_enough(graph)
}

spec fn has_heights_for<N: Number + Cell>(layout: Layout) -> Bool {
  if N.may_overflow() { are_in_range(layout.heights) } else { layout.is_flat() }
}

// The right costs from each place.
pub spec fn Paths.right_costs(self, network: Network) -> [List<Int?>] {
  @layout.real_costs(@layout.graph(network))
}
