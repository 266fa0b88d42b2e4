// The terms and lemmas that the proofs of search.stet use.

part of search

pub spec fn is_among(slot: Int, slots: [u32]) -> Bool {
  any other in slots { other == slot }
}

// In these columns, this start reaches all that each of its neighbors does.
spec fn loses_nothing<N: Number + Cell>(
  strip: [Line<N>],
  ways: Ways<N>,
  slot: u32,
  columns: u32,
) -> Bool {
  every way: Way<N> {
    if ways.out_of.holds(slot, way) { offers_nothing(strip, slot, way.slot, columns) }
  }
}

spec fn offers_nothing<N: Number + Cell>(
  strip: [Line<N>],
  slot: u32,
  next: u32,
  columns: u32,
) -> Bool {
  slot >= strip.size or next >= strip.size or every k in 0..span {
    not has_column(columns, k)
      or strip[slot][k] != N.unreachable()
      or strip[next][k] == N.unreachable()
  }
}

// A link from one slot to another has this cost, or else it's what an unused position holds.
spec fn is_link<N: Number + Cell>(cost: N, from: Int, to: Int, graph: Graph) -> Bool {
  graph.has(from)
    and graph.has(to)
    and ((from == to and cost.widened() == 1) or stands_for(cost, graph.link(from, to)))
}

spec fn are_high_enough<N: Number + Cell>(strip: [Line<N>], number: Int, graph: Graph) -> Bool {
  graph.size() <= strip.size
    and every from in 0..graph.size() { is_high_enough(strip[from], from, number, graph) }
}

// No cost in this line is lower than it should be.
spec fn is_high_enough<N: Number + Cell>(
  line: Line<N>,
  from: Int,
  number: Int,
  graph: Graph,
) -> Bool {
  opaque

  every k in 0..span {
    is_cell(line[k]) and at_most(graph.cost(from, number * span + k), cost_in(line[k]))
  }
}

spec fn is_searching<N: Number + Cell>(
  strip: [Line<N>],
  before: [Line<N>],
  states: [u8],
  number: Int,
  graph: Graph,
) -> Bool {
  strip.size == before.size
    and states.size == strip.size
    and are_high_enough(strip, number, graph)
    and every from, state in states {
      if state == sure {
        strip[from] == before[from]
      } else {
        graph.has(from) and is_below(strip[from], before[from])
      }
    }
}

// The line has tried each link from this start to one that isn't stale.
spec fn has_tried_sure<N: Number + Cell>(
  line: Line<N>,
  strip: [Line<N>],
  stale: [u32],
  ways: Ways<N>,
  from: Int,
) -> Bool {
  0 <= from < 1 << 32 and every way: Way<N> {
    if ways.out_of.holds(u32(from), way)
        and way.slot < strip.size
        and not is_among(way.slot, stale) {
      has_tried(line, strip[way.slot], way.cost)
    }
  }
}

spec fn is_spreading<N: Number + Cell>(
  strip: [Line<N>],
  before: [Line<N>],
  search: Search,
  first_states: [u8],
  ways: Ways<N>,
  number: Int,
  graph: Graph,
) -> Bool {
  is_searching(strip, before, search.states, number, graph)
    and first_states.size == strip.size
    and 0 <= search.count <= search.later.size
    and (every j in 0..search.count {
      graph.has(search.later[j]) and first_states[search.later[j]] != sure
    })
    and every slot, state in search.states {
      state <= spread
        and (state == sure) == (first_states[slot] == sure)
        and (state != spread or is_spread(strip, search.states, ways, slot))
    }
}

spec fn has_only_stale(queue: Queue, first_states: [u8], graph: Graph) -> Bool {
  every slot: Int {
    if queue.has(slot) {
      graph.has(slot) and slot < first_states.size and first_states[slot] != sure
    }
  }
}

spec fn Search.is_queued(self, slot: Int) -> Bool {
  any j in 0..min(@count, @later.size) { @later[j] == slot }
}

// The start at the other end of this link is sure, or has tried this line.
spec fn has_taken<N: Number + Cell>(
  strip: [Line<N>],
  states: [u8],
  way: Way<N>,
  onward: Line<N>,
) -> Bool {
  way.slot < min(strip.size, states.size)
    and (states[way.slot] == sure or has_tried(strip[way.slot], onward, way.cost))
}

spec fn is_offered<N: Number + Cell>(
  strip: [Line<N>],
  states: [u8],
  ways: Ways<N>,
  slot: u32,
  onward: Line<N>,
) -> Bool {
  every way: Way<N> {
    if ways.into.holds(slot, way) { has_taken(strip, states, way, onward) }
  }
}

// Each stale start with a link to this one has tried its line, as it is now.
spec fn is_spread<N: Number + Cell>(
  strip: [Line<N>],
  states: [u8],
  ways: Ways<N>,
  slot: Int,
) -> Bool {
  0 <= slot < min(strip.size, 1 << 32) and is_offered(strip, states, ways, u32(slot), strip[slot])
}

// The only change is that some stale starts' lines have been lowered, and those are now waiting.
spec fn follows<N: Number + Cell>(
  strip: [Line<N>],
  search: Search,
  lines: [Line<N>],
  earlier: Search,
  graph: Graph,
) -> Bool {
  strip.size == lines.size == search.states.size == earlier.states.size
    and 0 <= earlier.count <= search.count <= search.later.size == earlier.later.size
    and (every j in 0..earlier.count { search.later[j] == earlier.later[j] })
    and (every j in earlier.count..search.count {
      graph.has(search.later[j])
        and search.later[j] < strip.size
        and earlier.states[search.later[j]] != sure
    })
    and every from, was in earlier.states {
      (strip[from] == lines[from] and search.states[from] == was)
        or (was != sure
          and search.states[from] == waiting
          and is_below(strip[from], lines[from])
          and (was == waiting or search.is_queued(from)))
    }
}

proof fn stays_spread<N: Number + Cell>(
  strip: [Line<N>],
  search: Search,
  lines: [Line<N>],
  earlier: Search,
  ways: Ways<N>,
  slot: Int,
  graph: Graph,
) {
  claim if follows(strip, search, lines, earlier, graph)
      and is_spread(lines, earlier.states, ways, slot)
      and search.states[slot] == spread {
    is_spread(strip, search.states, ways, slot)
  }
}

proof fn stays_high_enough<N: Number + Cell>(
  now: Line<N>,
  line: Line<N>,
  onward: Line<N>,
  cost: N,
  from: Int,
  next: Int,
  number: Int,
  graph: Graph,
) {
  require graph.is_calm(), suits<N>(graph), is_link(cost, from, next, graph)
  require is_high_enough(line, from, number, graph), is_high_enough(onward, next, number, graph)
  require is_lowered_by(now, line, onward, cost)
  claim is_high_enough(now, from, number, graph)

  prove every k in 0..span {
    is_cell(now[k]) and at_most(graph.cost(from, number * span + k), cost_in(now[k]))
  } by {
    no_link_helps(graph, from, next, number * span + k)
  }
}

// Once nothing is waiting, a cheapest route has been found link by link, back from its end.
proof fn is_found<N: Number + Cell>(
  strip: [Line<N>],
  before: [Line<N>],
  states: [u8],
  stale: [u32],
  ways: Ways<N>,
  number: Int,
  graph: Graph,
  from: Int,
  k: Int,
) {
  spec to = number * span + k

  require can_search(ways, graph),
    has_only_gaps(before, number, stale, graph),
    graph.has(from),
    0 <= k < span
  require is_searching(strip, before, states, number, graph)
  require every slot, state in states {
    if is_among(slot, stale) {
      state != sure
        and is_spread(strip, states, ways, slot)
        and has_tried_sure(strip[slot], before, stale, ways, slot)
    } else {
      state == sure
    }
  }

  decreases graph.steps(from, to)

  claim is_exactly(strip[from][k], capped<N>(graph.cost(from, to)))

  prove is_high_enough(strip[from], from, number, graph)
  if not is_exactly(before[from][k], graph.cost(from, to))
      and capped<N>(graph.cost(from, to)) is not none {
    next = graph.next(from, to)
    has_first_link(graph, from, to)
    is_found(strip, before, states, stale, ways, number, graph, next, k)
    prove is_needed(graph, u32(from), u32(next)) and ways.has(u32(from), u32(next))
    prove any cost: N {
      stands_for(cost, graph.link(from, next)) and has_tried(strip[from], strip[next], cost)
    }

    prove every cost: N {
      if stands_for(cost, graph.link(from, next)) {
        is_exactly(extended(strip[next][k], cost), graph.cost(from, to))
      }
    }
  }
}

// If some cost were too high, one that's too high would be a link away from one that isn't.
proof fn nothing_overflowed<N: Number + Cell>(
  strip: [Line<N>],
  gaps: [Line<N>],
  number: Int,
  ways: Ways<N>,
  stale: [u32],
  columns: u32,
  graph: Graph,
  from: Int,
  k: Int,
) {
  spec to = number * span + k

  require can_search(ways, graph),
    is_capped_strip(strip, number, graph),
    graph.has(from),
    0 <= k < span
  require has_only_gaps(gaps, number, stale, graph), has_gaps_in(gaps, number, columns, graph)
  require every slot in stale { loses_nothing(strip, ways, slot, columns) }
  decreases graph.steps(from, to)

  claim is_exactly(strip[from][k], graph.cost(from, to))

  if not is_exactly(gaps[from][k], graph.cost(from, to)) {
    next = graph.next(from, to)
    has_first_link(graph, from, to)
    nothing_overflowed(strip, gaps, number, ways, stale, columns, graph, next, k)
    prove is_needed(graph, u32(from), u32(next)) and ways.has(u32(from), u32(next))
  }
}
