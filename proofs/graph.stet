// What the right costs are, for the proofs. Nothing here is compiled.
//
// A cost is an `Int?` of any size, in which none means that there's no route. The costs are defined
// by textbook Floyd-Warshall, and the lemmas give the facts that the tuned code relies on.

// `links[from][to]` is the cost of the direct link, if there is one.
pub spec data Graph { links: List<List<Int?>> }

pub spec fn Graph.size(self) -> Int { @links.size }

pub spec fn Graph.has(self, place: Int) -> Bool { 0 <= place < @links.size }

pub spec fn Graph.link(self, from: Int, to: Int) -> Int? {
  opaque

  claim result is none or (@has(from) and @has(to))

  if @has(from) and @has(to) and to < @links[from].size { @links[from][to] } else { none }
}

// The two graphs have the same links, apart from the one between these places.
pub spec fn Graph.differs_only_at(self, other: Graph, from: Int, to: Int) -> Bool {
  @size() == other.size() and every a in 0..@size() {
    every b in 0..@size() { (a == from and b == to) or other.link(a, b) == @link(a, b) }
  }
}

// The cost of one route and then another.
pub spec fn joined(a: Int?, b: Int?) -> Int? {
  if a is some(first) and b is some(second) { first + second } else { none }
}

pub spec fn at_most(a: Int?, b: Int?) -> Bool {
  if b is some(limit) { a is some(cost) and cost <= limit } else { true }
}

pub spec fn lesser(a: Int?, b: Int?) -> Int? {
  if at_most(a, b) { a } else { b }
}

// The cheapest route whose stopovers are all below `stops`.
pub spec fn Graph.via(self, stops: Int, from: Int, to: Int) -> Int? {
  opaque

  decreases max(stops, 0)
  claim result is none or (@has(from) and @has(to))

  if stops <= 0 {
    return if from == to and @has(from) { lesser(0, @link(from, to)) } else { @link(from, to) }
  }

  stop = stops - 1
  lesser(@via(stop, from, to), joined(@via(stop, from, stop), @via(stop, stop, to)))
}

// There's no negative loop among the places below `stops`.
pub spec fn Graph.is_calm_below(self, stops: Int) -> Bool {
  every stop in 0..stops { at_most(0, @via(stop, stop, stop)) }
}

pub spec fn Graph.is_calm(self) -> Bool { @is_calm_below(@size()) }

// The cheapest route of all, provided that the graph is calm.
pub spec fn Graph.cost(self, from: Int, to: Int) -> Int? { @via(@size(), from, to) }

pub spec fn is_between(cost: Int?, low: Int, high: Int?) -> Bool {
  cost is none or (at_most(low, cost) and at_most(cost, high))
}

// These bound each link, and each route that's found before a negative loop is.
pub spec fn Graph.is_within(self, low: Int, high: Int?) -> Bool {
  opaque

  every from in 0..@size() {
    every to in 0..@size() {
      is_between(@link(from, to), low, high) and every stops in 0..@size() + 1 {
        if @is_calm_below(stops) { is_between(@via(stops, from, to), low, high) }
      }
    }
  }
}

pub proof fn link_is_within(graph: Graph, low: Int, high: Int?, from: Int, to: Int) {
  require graph.is_within(low, high)

  about graph.is_within(low, high), graph.link(from, to)
  claim is_between(graph.link(from, to), low, high)
}

pub proof fn route_is_within(graph: Graph, low: Int, high: Int?, stops: Int, from: Int, to: Int) {
  require graph.is_within(low, high), 0 <= stops <= graph.size(), graph.is_calm_below(stops)

  about graph.is_within(low, high), graph.via(stops, from, to)
  claim is_between(graph.via(stops, from, to), low, high)
}

pub proof fn via_nothing(graph: Graph, from: Int, to: Int) {
  claim graph.via(0, from, to)
    == if from == to and graph.has(from) {
      lesser(0, graph.link(from, to))
    } else {
      graph.link(from, to)
    }
}

pub proof fn more_stops_help(graph: Graph, fewer: Int, stops: Int, from: Int, to: Int) {
  require 0 <= fewer <= stops
  decreases stops
  claim at_most(graph.via(stops, from, to), graph.via(fewer, from, to))

  if fewer < stops { more_stops_help(graph, fewer, stops - 1, from, to) }
}

pub proof fn link_is_a_route(graph: Graph, stops: Int, from: Int, to: Int) {
  require 0 <= stops
  claim at_most(graph.via(stops, from, to), graph.link(from, to))
}

// Nothing is gained by going through a place that has been tried.
pub proof fn triangle(graph: Graph, stops: Int, from: Int, middle: Int, to: Int) {
  require graph.is_calm_below(stops), middle < stops
  decreases max(stops, 0)
  claim at_most(
    graph.via(stops, from, to),
    joined(graph.via(stops, from, middle), graph.via(stops, middle, to)),
  )

  if middle >= 0 {
    stop = stops - 1
    if middle < stop {
      triangle(graph, stop, from, middle, to)
      triangle(graph, stop, from, middle, stop)
      triangle(graph, stop, stop, middle, to)
      triangle(graph, stop, stop, middle, stop)
    }
  }
}

pub proof fn staying_is_free(graph: Graph, stops: Int, place: Int) {
  require graph.is_calm_below(stops), place < stops, graph.has(place)
  claim graph.via(stops, place, place) == 0

  triangle(graph, stops, place, place, place)
  more_stops_help(graph, 0, stops, place, place)
}

// If the stopovers in `low..high` help, one of them is the route's first.
pub proof fn has_first_stop(graph: Graph, low: Int, high: Int, from: Int, to: Int) {
  require 0 <= low <= high
  decreases high
  claim graph.via(high, from, to) == graph.via(low, from, to) or any stop in low..high {
    at_most(
      joined(graph.via(low, from, stop), graph.via(high, stop, to)),
      graph.via(high, from, to),
    )
  }

  if low < high {
    top = high - 1
    has_first_stop(graph, low, top, from, to)
    has_first_stop(graph, low, top, from, top)
  }
}

// One of them is its last, too.
pub proof fn has_last_stop(graph: Graph, low: Int, high: Int, from: Int, to: Int) {
  require 0 <= low <= high
  decreases high
  claim graph.via(high, from, to) == graph.via(low, from, to) or any stop in low..high {
    at_most(
      joined(graph.via(high, from, stop), graph.via(low, stop, to)),
      graph.via(high, from, to),
    )
  }

  if low < high {
    top = high - 1
    has_last_stop(graph, low, top, from, to)
    has_last_stop(graph, low, top, top, to)
  }
}

spec fn Graph.gains_by(self, stop: Int, from: Int, to: Int) -> Bool {
  not at_most(@via(stop, from, to), joined(@via(stop, from, stop), @via(stop, stop, to)))
}

// The number of links in the route that `via` finds.
pub spec fn Graph.length(self, stops: Int, from: Int, to: Int) -> Int {
  opaque

  decreases max(stops, 0)
  claim result >= 1

  if stops <= 0 { return 1 }
  stop = stops - 1
  if @gains_by(stop, from, to) {
    @length(stop, from, stop) + @length(stop, stop, to)
  } else {
    @length(stop, from, to)
  }
}

// Where that route's first link leads.
pub spec fn Graph.second(self, stops: Int, from: Int, to: Int) -> Int {
  opaque

  decreases max(stops, 0)

  if stops <= 0 { return to }
  stop = stops - 1
  @second(stop, from, if @gains_by(stop, from, to) { stop } else { to })
}

// A route is one link, or else a link and then a shorter route.
pub proof fn route_unfolds(graph: Graph, stops: Int, from: Int, to: Int) {
  require 0 <= stops, graph.is_calm_below(stops), graph.via(stops, from, to) is not none
  decreases stops

  spec second = graph.second(stops, from, to)
  claim if second == to {
    graph.via(stops, from, to) == graph.via(0, from, to) and graph.length(stops, from, to) == 1
  } else {
    second < stops
      and graph.via(stops, from, to)
        == joined(graph.via(0, from, second), graph.via(stops, second, to))
      and graph.length(stops, from, to) == graph.length(stops, second, to) + 1
  }

  if stops > 0 {
    stop = stops - 1
    more_stops_help(graph, 0, stop, from, second)
    if graph.gains_by(stop, from, to) {
      route_unfolds(graph, stop, from, stop)
      if second < stop {
        triangle(graph, stop, from, second, to)
        staying_is_free(graph, stops, second)
      }
    } else {
      route_unfolds(graph, stop, from, to)
      if second != to { triangle(graph, stop, from, second, stop) }
    }
  }
}

// The number of links in a cheapest route, which is what the proofs about routes count down.
pub spec fn Graph.steps(self, from: Int, to: Int) -> Int {
  claim result >= 0

  if from == to { 0 } else { @length(@size(), from, to) }
}

pub spec fn Graph.next(self, from: Int, to: Int) -> Int { @second(@size(), from, to) }

// A cheapest route begins with a link that's a cheapest route itself.
pub proof fn has_first_link(graph: Graph, from: Int, to: Int) {
  require graph.is_calm(), from != to, graph.cost(from, to) is not none

  spec next = graph.next(from, to)
  claim graph.has(next) and next != from and graph.link(from, next) == graph.cost(from, next)
  claim graph.cost(from, to) == joined(graph.link(from, next), graph.cost(next, to))
  claim graph.steps(next, to) < graph.steps(from, to)

  route_unfolds(graph, graph.size(), from, to)
  staying_is_free(graph, graph.size(), to)
  link_is_a_route(graph, graph.size(), from, next)
  triangle(graph, graph.size(), from, next, to)
}

// `triangle`, for the cheapest routes of all.
pub proof fn no_detour_helps(graph: Graph, from: Int, middle: Int, to: Int) {
  require graph.is_calm()
  claim at_most(graph.cost(from, to), joined(graph.cost(from, middle), graph.cost(middle, to)))

  if middle < graph.size() { triangle(graph, graph.size(), from, middle, to) }
}

pub proof fn no_link_helps(graph: Graph, from: Int, next: Int, to: Int) {
  require graph.is_calm()
  claim at_most(graph.cost(from, to), joined(graph.link(from, next), graph.cost(next, to)))

  link_is_a_route(graph, graph.size(), from, next)
  no_detour_helps(graph, from, next, to)
}

// Costs to some place that no link improves on aren't improved on by any route.
pub proof fn settled_is_lowest(
  graph: Graph,
  known: fn(Int) -> Int?,
  stops: Int,
  from: Int,
  to: Int,
) {
  require 0 <= stops
  require every a in 0..graph.size() {
    every b in 0..graph.size() { at_most(known(a), joined(graph.link(a, b), known(b))) }
  }

  decreases stops
  claim at_most(known(from), joined(graph.via(stops, from, to), known(to)))

  if stops > 0 {
    settled_is_lowest(graph, known, stops - 1, from, to)
    settled_is_lowest(graph, known, stops - 1, from, stops - 1)
    settled_is_lowest(graph, known, stops - 1, stops - 1, to)
  }
}
