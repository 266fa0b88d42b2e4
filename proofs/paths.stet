// The terms and lemmas that the proofs of paths.stet use.

part of paths

proof fn nothing_is_too_high(
  costs: Matrix<u16>,
  network: Network,
  flat: Layout,
  layout: Layout,
  bounds: Bounds,
  depth: Int,
) {
  spec graph = layout.graph(network)

  require flat.places == layout.places,
    flat.is_flat(),
    flat.graph(network).is_within(bounds.lowest, bounds.highest)
  require bounds.highest + depth <= max_u16_cost,
    every height in layout.heights { -depth <= height <= 0 }
  require costs.places == graph.size(),
    graph.is_calm(),
    every number in 0..costs.strip_count() {
      is_capped_strip(costs.strip_at(number), number, graph)
    }

  claim costs.is_exact(graph)

  lowering_keeps_calm(graph, flat.graph(network), flat.falls_since(layout))
  prove every from in 0..graph.size() {
    every to in 0..graph.size() { capped<u16>(graph.cost(from, to)) == graph.cost(from, to) }
  } by {
    after_lowering(graph, flat.graph(network), flat.falls_since(layout), graph.size(), from, to)
  }
}

proof fn stays_above_zero(costs: Matrix<u16>, edited: Edit) {
  require edited.is_valid(), costs.is_exact(edited.before), at_most(0, edited.now())
  claim suits<u16>(edited.after)

  prove every from in 0..edited.after.size() {
    every to in 0..edited.after.size() { at_most(0, edited.after.link(from, to)) }
  } by {
    exact_at(costs, edited.before, from, to)
    link_is_a_route(edited.before, edited.before.size(), from, to)
  }

  nothing_is_negative(edited.after)
}

proof fn closing_stays_above_zero<N: Number + Cell>(costs: Matrix<N>, setback: Setback) {
  require setback.is_valid(), costs.is_exact(setback.before), N.may_overflow()
  claim suits<N>(setback.before) and suits<N>(setback.after)

  prove every from in 0..setback.after.size() {
    every to in 0..setback.after.size() {
      at_most(0, setback.before.link(from, to)) and at_most(0, setback.after.link(from, to))
    }
  } by {
    exact_at(costs, setback.before, from, to)
    link_is_a_route(setback.before, setback.before.size(), from, to)
  }

  nothing_is_negative(setback.before)
}

// These are some of the closed links, as the matrix sees them, and include each that was needed.
spec fn are_taken(taken: [Hop], closed: [Link], layout: Layout, graph: Graph) -> Bool {
  (every hop in taken {
    any link in closed { is_hop_of(hop, link, layout) }
  })
    and every link in closed {
      0 <= link.from < layout.slots.size
        and 0 <= link.to < layout.slots.size
        and if is_needed(graph, layout.slots[link.from], layout.slots[link.to]) {
          any hop in taken { is_hop_of(hop, link, layout) }
        }
    }
}

proof fn lists_closed(
  taken: [Hop],
  closed: [Link],
  layout: Layout,
  before: Network,
  network: Network,
) {
  spec setback = setback_in(layout, before, network)

  require layout.slots.size == network.place_count(), network.is_without(closed, before)
  require setback.before.is_calm(), are_taken(taken, closed, layout, setback.before)

  claim are_closed(taken, setback)

  prove every from in 0..layout.slots.size {
    every to in 0..layout.slots.size {
      network.cost_of(from, to) == before.cost_of(from, to)
        or (network.cost_of(from, to) is none and any link in closed { link.joins(from, to) })
    }
  } by {
    if before.cost_of(from, to) is some(cost) { prove before.has(Link { from, to, cost }) }
    if network.cost_of(from, to) is some(cost) { prove network.has(Link { from, to, cost }) }
  }

  prove every link in closed {
    before.cost_of(link.from, link.to) == link.cost and network.cost_of(link.from, link.to) is none
  }
}

spec fn is_hop_of(hop: Hop, link: Link, layout: Layout) -> Bool {
  0 <= link.from < layout.slots.size
    and 0 <= link.to < layout.slots.size
    and hop.from == layout.slots[link.from]
    and hop.to == layout.slots[link.to]
    and hop.cost == link.cost + layout.heights[link.from] - layout.heights[link.to]
}

// A change of heights has no effect on whether a change is valid.
proof fn edit_is_the_same(earlier: Layout, layout: Layout, network: Network, former: FormerLink) {
  spec (was, now) = (former.seen_in(earlier, network), former.seen_in(layout, network))

  require earlier.places == layout.places, earlier.slots == layout.slots, was.is_valid()

  claim now.is_valid()

  falls = layout.falls_since(earlier)
  heights_lower(earlier, layout, network)
  heights_lower(earlier, layout, former.before)
  lowering_keeps_calm(was.before, now.before, falls)
  after_lowering(was.before, now.before, falls, falls.size, was.to, was.from)
}

proof fn widening_keeps<N: Number + Cell, Wide: Number + Cell>(
  strip: [Line<Wide>],
  narrow: [Line<N>],
  number: Int,
  levels: [i32],
  starts: [u32],
  before: Graph,
  after: Graph,
  falls: [Int],
) {
  require N.max_cost() < Wide.max_cost(),
    not Wide.may_overflow(),
    0 <= number,
    is_lowered(before, after, falls),
    levels.size == falls.size
  require every slot, level in levels {
    falls[slot] == level and heights.lowest <= level <= 0 and (N.may_overflow() or level == 0)
  }

  require has_only_gaps(narrow, number, starts, before),
    is_widened(strip, narrow, number, before.size(), levels)
  claim has_only_gaps(strip, number, starts, after)

  prove every from in 0..after.size() {
    every k in 0..span {
      is_exactly(strip[from][k], after.cost(from, number * span + k))
        or (strip[from][k] == Wide.unreachable()
          and from != number * span + k
          and is_among(from, starts))
    }
  } by {
    if number * span + k < falls.size {
      after_lowering(before, after, falls, falls.size, from, number * span + k)
    }
  }
}

pub proof fn cost_is_right(paths: Paths, network: Network, from: Int, to: Int) {
  spec graph = paths.layout.graph(network)

  require paths.is_sound(network),
    0 <= from < network.place_count(),
    0 <= to < network.place_count()

  claim graph.is_calm() and paths.cost(from, to) == paths.right_costs(network)[from][to]
  claim paths.cost(from, to) != unreachable

  (start, end) = (paths.layout.slots[from], paths.layout.slots[to])
  if paths.width is :short(solved) { exact_at(solved.costs, graph, start, end) }
  if paths.width is :medium(solved) { exact_at(solved.costs, graph, start, end) }
  if paths.width is :long(solved) { exact_at(solved.costs, graph, start, end) }
}

// This link is the only difference between the network from before and this one.
pub spec fn FormerLink.leads_to(self, network: Network) -> Bool {
  0 <= @from < network.place_count()
    and network.differs_only_at(@before, @from, @to)
    and @was == @before.cost_of(@from, @to)
    and @share.is_share_of(@before, @to)
}

// The change from this link to the network's, as the matrix sees it.
spec fn FormerLink.seen_in(self, layout: Layout, network: Network) -> Edit {
  Edit {
    before: layout.graph(@before),
    after: layout.graph(network),
    from: layout.slots.get(@from) else -1,
    to: layout.slots.get(@to) else -1,
  }
}

// The ways have caught up with a change, and the costs have yet to.
spec fn Paths.is_behind(self, network: Network, former: FormerLink) -> Bool {
  match @width {
    :short(solved) => solved.is_behind(@layout, network, former)
    :medium(solved) => solved.is_behind(@layout, network, former)
    :long(solved) => solved.is_behind(@layout, network, former)
  }
}

spec fn Solved.is_behind<N: Number + Cell>(
  self,
  layout: Layout,
  network: Network,
  former: FormerLink,
) -> Bool {
  edited = former.seen_in(layout, network)
  layout.slots.size == network.place_count()
    and has_heights_for<N>(layout)
    and edited.is_valid()
    and @costs.is_exact(edited.before)
    and @ways.are_in(edited.after)
    and @ways.are_enough_but(edited.before, edited.from, edited.to)
}

spec fn Paths.suits(self, network: Network) -> Bool {
  match @width {
    :short(_) => suits<u16>(@layout.graph(network))
    :medium(_) => suits<i32>(@layout.graph(network))
    :long(_) => suits<Int>(@layout.graph(network))
  }
}

spec fn Solved.is_unfinished<N: Number + Cell>(
  self,
  layout: Layout,
  network: Network,
  before: Network,
  starts: [u32],
) -> Bool {
  layout.slots.size == network.place_count()
    and has_heights_for<N>(layout)
    and layout.graph(network).is_calm()
    and is_unfinished(@costs, starts, setback_in(layout, before, network))
}

spec fn setback_in(layout: Layout, before: Network, after: Network) -> Setback {
  Setback { before: layout.graph(before), after: layout.graph(after) }
}

spec fn Solved.knows<N: Number + Cell>(
  self,
  layout: Layout,
  known: Network,
  starts: [u32],
) -> Bool {
  graph = layout.graph(known)
  has_heights_for<N>(layout)
    and graph.is_calm()
    and @costs.places == graph.size()
    and every number in 0..@costs.strip_count() {
      has_only_gaps(@costs.strip_at(number), number, starts, graph)
    }
}

// The ways have each link that the costs need, if the network still has it at the same cost.
spec fn Solved.is_widened<N: Number + Cell>(
  self,
  layout: Layout,
  network: Network,
  known: Network,
  starts: [u32],
) -> Bool {
  graph = layout.graph(network)
  @knows(layout, known, starts) and suits<N>(graph) and @ways.are_in(graph) and every from: u32 {
    every to: u32 {
      if is_needed(layout.graph(known), from, to)
          and graph.link(from, to) == layout.graph(known).link(from, to) {
        @ways.has(from, to)
      }
    }
  }
}
