// The terms and lemmas that the proofs of center.stet use.

part of center

// What a search for the center works with. The heights are by slot, and `count` is the widest
// reach.
spec data Contest { graph: Graph, layout: Layout, heights: List<i32>, count: Int }

spec fn Contest.is_valid(self) -> Bool {
  @graph.is_calm()
    and @graph.size() == @layout.places.size <= @heights.size
    and every slot, place in @layout.places {
      @heights[slot] == @layout.heights[place] and reach_of(@graph, slot) <= @count
    }
}

// The real cost between two slots.
spec fn Contest.cost(self, from: Int, to: Int) -> Int? {
  joined(@graph.cost(from, to), (@heights.get(to) else 0) - (@heights.get(from) else 0))
}

spec fn Contest.farthest(self, from: Int) -> Int {
  opaque

  claim every to in 0..@graph.size() { @cost(from, to) is none or at_most(@cost(from, to), result) }
  claim result == 0 or any to in 0..@graph.size() { @cost(from, to) == result }
  claim result >= 0

  @farthest_below(from, @graph.size())
}

spec fn Contest.farthest_below(self, from: Int, end: Int) -> Int {
  decreases max(end, 0)
  claim result >= 0
    and every to in 0..end { @cost(from, to) is none or at_most(@cost(from, to), result) }
  claim result == 0 or any to in 0..end { @cost(from, to) == result }

  if end <= 0 {
    0
  } else {
    max(@farthest_below(from, end - 1), @cost(from, end - 1) else 0)
  }
}

spec fn Contest.admits(self, candidate: Candidate) -> Bool {
  candidate.slot < @layout.places.size
    and candidate.place == @layout.places[candidate.slot]
    and reach_of(@graph, candidate.slot) == @count
    and 0 <= candidate.farthest <= @farthest(candidate.slot)
}

spec fn Contest.is_measured(self, candidate: Candidate) -> Bool {
  @admits(candidate) and candidate.farthest == @farthest(candidate.slot)
}

spec fn Contest.is_beaten(self, slot: Int, best: Candidate) -> Bool {
  0 <= slot < @layout.places.size
    and (best.farthest < @farthest(slot)
      or (best.farthest == @farthest(slot) and best.place <= @layout.places[slot]))
}

// Each slot with the widest reach is still a candidate, or no better than one that's been measured.
spec fn Contest.is_down_to(self, candidates: [Candidate], measured: [Candidate]) -> Bool {
  (every candidate in candidates { @admits(candidate) })
    and (every candidate in measured { @is_measured(candidate) })
    and every slot in 0..@graph.size() {
      reach_of(@graph, slot) != @count
        or (any candidate in candidates { candidate.slot == slot })
        or any best in measured { @is_beaten(slot, best) }
    }
}

proof fn wins(contest: Contest, best: Candidate, reach: Reach) {
  spec rows = contest.layout.real_costs(contest.graph)

  require contest.is_valid(),
    contest.is_measured(best),
    reach.place == best.place,
    reach.count == contest.count,
    reach.farthest == best.farthest
  require every slot in 0..contest.graph.size() {
    reach_of(contest.graph, slot) != contest.count or contest.is_beaten(slot, best)
  }

  claim is_center(reach, rows)

  row_agrees(contest, best.place)
  prove every place in 0..rows.size { is_no_better(place, rows[place], reach) } by {
    row_agrees(contest, place)
  }
}

// A row by place has the same reach, and the same farthest cost, as the row by slot.
proof fn row_agrees(contest: Contest, place: Int) {
  require contest.is_valid(), contest.graph.has(place)

  spec (row, slot) = (contest.layout.real_costs(contest.graph)[place], contest.layout.slots[place])
  claim row.count(cost => cost is not none) == reach_of(contest.graph, slot)
  claim (every cost in row { cost is none or at_most(cost, contest.farthest(slot)) })
    and any cost in row { cost == contest.farthest(slot) }

  staying_is_free(contest.graph, contest.graph.size(), slot)
  prove every to, end in contest.layout.slots { row[to] == contest.cost(slot, end) }
  counts_in_any_order(contest.graph, contest.layout, slot, contest.graph.size())
  count_same(
    contest.layout.slots,
    end => end < contest.graph.size() and contest.graph.cost(slot, end) is not none,
    end => contest.cost(slot, end) is not none,
  )
}

proof fn counts_in_any_order(graph: Graph, layout: Layout, from: Int, end: Int) {
  require 0 <= end <= layout.slots.size
  decreases end
  claim layout.slots.count(to => to < end and graph.cost(from, to) is not none)
    == reach_below(graph, from, end)

  if end > 0 {
    counts_in_any_order(graph, layout, from, end - 1)
    count_differs_at(
      layout.slots,
      layout.places[end - 1],
      to => to < end and graph.cost(from, to) is not none,
      to => to < end - 1 and graph.cost(from, to) is not none,
    )
  }
}

// The number of slots below `end` that this one reaches.
spec fn reach_below(graph: Graph, from: Int, end: Int) -> Int {
  decreases max(end, 0)
  claim result >= 0

  if end <= 0 {
    0
  } else {
    reach_below(graph, from, end - 1) + Int(graph.cost(from, end - 1) is not none)
  }
}

spec fn reach_of(graph: Graph, from: Int) -> Int { reach_below(graph, from, graph.size()) }

proof fn counts_strip(graph: Graph, from: Int, number: Int, columns: u32, end: Int) {
  require 0 <= number,
    0 <= end <= span,
    every k in 0..span {
      has_column(columns, k) == (graph.cost(from, number * span + k) is not none)
    }

  decreases end
  claim reach_below(graph, from, number * span + end)
    == reach_below(graph, from, number * span) + columns_below(columns, end)

  if end > 0 { counts_strip(graph, from, number, columns, end - 1) }
}

proof fn reaches_no_more(graph: Graph, start: Int, slot: Int) {
  require graph.is_calm(), graph.cost(start, slot) is not none
  claim reach_of(graph, slot) <= reach_of(graph, start) and reach_of(graph, start) > 0
  claim (reach_of(graph, slot) == reach_of(graph, start)) == (graph.cost(slot, start) is not none)

  staying_is_free(graph, graph.size(), start)
  reach_is_within(graph, start, slot, graph.size())
  if graph.cost(slot, start) is not none { reach_is_within(graph, slot, start, graph.size()) }
}

proof fn reach_is_within(graph: Graph, start: Int, slot: Int, end: Int) {
  require graph.is_calm(),
    graph.cost(start, slot) is not none,
    graph.cost(start, start) == 0,
    0 <= end
  decreases end
  claim reach_below(graph, slot, end) + Int(start < end and graph.cost(slot, start) is none)
    <= reach_below(graph, start, end)
  claim start >= end or reach_below(graph, start, end) > 0

  if end > 0 {
    reach_is_within(graph, start, slot, end - 1)
    no_detour_helps(graph, start, slot, end - 1)
  }
}
