// Why no cost leaves the range of its cells. It's only for the proofs.
//
// A cheapest route enters no place twice, since what's left of it gets shorter at each step. So it
// costs no more than the dearest links into all the places together, and no less than the cheapest.

import ./graph { Graph, at_most, is_between, route_unfolds }
import ../layout { Layout }
import ../network { Bounds, Network, depth_of, height_of }

pub proof fn bounds_hold(network: Network, layout: Layout, bounds: Bounds, low: Int, high: Int) {
  spec graph = layout.graph(network)

  require layout.is_flat(), layout.slots.size == network.place_count(), bounds.is_of(network)
  require low <= bounds.lowest, bounds.highest <= high

  claim graph.is_within(low, high)

  depths = network.inlets.map(inlets => depth_of(inlets))
  heights = network.inlets.map(inlets => height_of(inlets))
  prove every from in 0..graph.size() {
    every to in 0..graph.size() {
      is_between(graph.link(from, to), low, high) and every stops in 0..graph.size() + 1 {
        if graph.is_calm_below(stops) { is_between(graph.via(stops, from, to), low, high) }
      }
    }
  } by {
    totals_hold(depths, false, graph, layout, from, to)
    totals_hold(heights, true, graph, layout, from, to)
  }
}

// How far a cost is from 0, in one direction.
spec fn extent(cost: Int?, is_up: Bool) -> Int {
  if cost is some(amount) {
    if is_up { amount } else { -amount }
  } else {
    0
  }
}

// No link into a place goes further in that direction than the place's limit.
spec fn are_limits(limits: [Int], is_up: Bool, graph: Graph, layout: Layout) -> Bool {
  limits.size == graph.size() == layout.places.size
    and (every limit in limits { limit >= 0 })
    and every from in 0..graph.size() {
      every to in 0..graph.size() {
        extent(graph.link(from, to), is_up) <= limits[layout.places[to]]
      }
    }
}

// Adds up the limits of those of the first `count` places whose rank is below `rank`.
spec fn total_below(limits: [Int], ranks: [Int], rank: Int, count: Int) -> Int {
  decreases max(count, 0)

  if not (0 < count <= min(limits.size, ranks.size)) { return 0 }
  total_below(limits, ranks, rank, count - 1)
    + if ranks[count - 1] < rank { limits[count - 1] } else { 0 }
}

proof fn total_grows(limits: [Int], ranks: [Int], rank: Int, count: Int, place: Int) {
  require 0 <= count <= limits.size, ranks.size == limits.size, every limit in limits { limit >= 0 }
  require 0 <= place < limits.size, ranks[place] == rank
  decreases count
  claim 0 <= total_below(limits, ranks, rank, count)
  claim total_below(limits, ranks, rank, count) + (if place < count { limits[place] } else { 0 })
    <= total_below(limits, ranks, rank + 1, count)
  claim total_below(limits, ranks, rank + 1, count) <= limits[..count].sum()

  if count > 0 { total_grows(limits, ranks, rank, count - 1, place) }
}

spec fn ranks_of(graph: Graph, layout: Layout, stops: Int, to: Int) -> [Int] {
  layout.slots.map(slot => if slot == to { 0 } else { graph.length(stops, slot, to) })
}

proof fn enters_each_once(
  limits: [Int],
  is_up: Bool,
  graph: Graph,
  layout: Layout,
  stops: Int,
  from: Int,
  to: Int,
) {
  spec ranks = ranks_of(graph, layout, stops, to)

  require are_limits(limits, is_up, graph, layout),
    0 <= stops,
    graph.is_calm_below(stops),
    graph.via(stops, from, to) is not none
  decreases graph.length(stops, from, to)

  claim extent(graph.via(stops, from, to), is_up)
    <= total_below(limits, ranks, graph.length(stops, from, to), limits.size)
  claim total_below(limits, ranks, graph.length(stops, from, to), limits.size) <= limits.sum()

  second = graph.second(stops, from, to)
  route_unfolds(graph, stops, from, to)
  total_grows(limits, ranks, graph.length(stops, from, to) - 1, limits.size, layout.places[second])
  if second != to {
    enters_each_once(limits, is_up, graph, layout, stops, second, to)
  }
}

proof fn totals_hold(limits: [Int], is_up: Bool, graph: Graph, layout: Layout, from: Int, to: Int) {
  require are_limits(limits, is_up, graph, layout), graph.has(from), graph.has(to)
  claim extent(graph.link(from, to), is_up) <= limits.sum()
  claim every stops in 0..graph.size() + 1 {
    if graph.is_calm_below(stops) { extent(graph.via(stops, from, to), is_up) <= limits.sum() }
  }

  prove every stops in 0..graph.size() + 1 {
    if graph.is_calm_below(stops) { extent(graph.via(stops, from, to), is_up) <= limits.sum() }
  } by {
    if graph.via(stops, from, to) is not none {
      enters_each_once(limits, is_up, graph, layout, stops, from, to)
    }
  }
}

pub spec fn has_no_negative_link(graph: Graph) -> Bool {
  every from in 0..graph.size() {
    every to in 0..graph.size() { at_most(0, graph.link(from, to)) }
  }
}

pub proof fn nothing_is_negative(graph: Graph) {
  require has_no_negative_link(graph)
  claim graph.is_within(0, none)

  prove every from in 0..graph.size() {
    every to in 0..graph.size() {
      every stops in 0..graph.size() + 1 { at_most(0, graph.via(stops, from, to)) }
    }
  } by {
    route_is_not_negative(graph, stops, from, to)
  }
}

proof fn route_is_not_negative(graph: Graph, stops: Int, from: Int, to: Int) {
  require has_no_negative_link(graph), 0 <= stops
  decreases stops
  claim at_most(0, graph.via(stops, from, to))

  if stops > 0 {
    route_is_not_negative(graph, stops - 1, from, to)
    route_is_not_negative(graph, stops - 1, from, stops - 1)
    route_is_not_negative(graph, stops - 1, stops - 1, to)
  }
}
