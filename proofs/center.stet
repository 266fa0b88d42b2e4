// The terms and lemmas that the proofs of center.stet use.

part of center

// What a search for the center works with. The heights are by slot.
spec data Contest { graph: Graph, layout: Layout, heights: List<i32> }

spec fn Contest.is_valid(self) -> Bool {
  @graph.is_calm()
    and @graph.size() == @layout.places.size <= @heights.size
    and every slot, place in @layout.places { @heights[slot] == @layout.heights[place] }
}

// The real cost between two slots.
spec fn Contest.cost(self, from: Int, to: Int) -> Int? {
  joined(@graph.cost(from, to), (@heights.get(to) else 0) - (@heights.get(from) else 0))
}

spec fn Contest.farthest(self, from: Int) -> Int {
  opaque

  claim every to in 0..@graph.size() { @cost(from, to) is none or at_most(@cost(from, to), result) }
  claim result == 0 or any to in 0..@graph.size() { @cost(from, to) == result }
  claim result >= 0

  @farthest_below(from, @graph.size())
}

spec fn Contest.farthest_below(self, from: Int, end: Int) -> Int {
  decreases max(end, 0)
  claim result >= 0
    and every to in 0..end { @cost(from, to) is none or at_most(@cost(from, to), result) }
  claim result == 0 or any to in 0..end { @cost(from, to) == result }

  if end <= 0 {
    0
  } else {
    max(@farthest_below(from, end - 1), @cost(from, end - 1) else 0)
  }
}

spec fn Contest.admits(self, candidate: Candidate) -> Bool {
  candidate.slot < @layout.places.size
    and candidate.place == @layout.places[candidate.slot]
    and 0 <= candidate.farthest <= @farthest(candidate.slot)
}

spec fn Contest.is_measured(self, candidate: Candidate) -> Bool {
  @admits(candidate) and candidate.farthest == @farthest(candidate.slot)
}

spec fn Contest.is_beaten(self, slot: Int, best: Candidate) -> Bool {
  0 <= slot < @layout.places.size
    and (best.farthest < @farthest(slot)
      or (best.farthest == @farthest(slot) and best.place <= @layout.places[slot]))
}

// Each slot of the group is still a candidate, or no better than one that's been measured.
spec fn Contest.is_down_to(
  self,
  group: [u32],
  candidates: [Candidate],
  measured: [Candidate],
) -> Bool {
  (every candidate in candidates { @admits(candidate) and group.has(candidate.slot) })
    and (every candidate in measured { @is_measured(candidate) and group.has(candidate.slot) })
    and every slot in group {
      (any candidate in candidates { candidate.slot == slot })
        or any best in measured { @is_beaten(slot, best) }
    }
}

// This is the group's most central slot.
spec fn Contest.is_won(self, group: [u32], best: Candidate) -> Bool {
  @is_measured(best) and group.has(best.slot) and every slot in group { @is_beaten(slot, best) }
}

spec fn is_within(cost: Int?, limit: Int) -> Bool { cost is none or at_most(cost, limit) }

spec fn Extent.is_right(self, graph: Graph) -> Bool {
  @group.size > 0 and every slot in @group {
    graph.has(slot)
      and size_of(graph, slot) == @group.size
      and reach_of(graph, slot) == @count
      and covers(@strips, graph, slot)
  }
}

// All that the slot reaches is in these strips.
spec fn covers(strips: [u32], graph: Graph, from: Int) -> Bool {
  (every number in strips { number * span < graph.size() }) and every to: u32 {
    if graph.cost(from, to) is not none { strips.has(to / span) }
  }
}

// Another slot reaches more, and its group is at least as large.
spec fn is_outdone(graph: Graph, slot: Int) -> Bool {
  any other: u32 {
    graph.has(other)
      and size_of(graph, other) >= size_of(graph, slot)
      and reach_of(graph, other) > reach_of(graph, slot)
  }
}

// No group is larger than `size`, and each that's as large is among these, unless it's outdone.
spec fn are_rivals(rivals: [List<u32>], size: Int, graph: Graph) -> Bool {
  (every group in rivals { is_group(group, graph) and group.size == size }) and every slot: u32 {
    if graph.has(slot) {
      size_of(graph, slot) < size
        or (size_of(graph, slot) == size
          and (is_outdone(graph, slot) or any group in rivals { group.has(slot) }))
    }
  }
}

// No group is larger than `size`, and none that's as large reaches more than `count`. These are all
// the groups that have both.
spec fn are_widest(extents: [Extent], size: Int, count: Int, graph: Graph) -> Bool {
  (every extent in extents {
    extent.is_right(graph) and extent.group.size == size and extent.count == count
  })
    and every slot: u32 {
      if graph.has(slot) {
        size_of(graph, slot) < size
          or (size_of(graph, slot) == size and reach_of(graph, slot) < count)
          or any extent in extents { extent.group.has(slot) }
      }
    }
}

// Some rival reaches as much as any slot in a largest group does.
proof fn has_a_rival(graph: Graph, rivals: [List<u32>], size: Int, slot: u32) {
  require are_rivals(rivals, size, graph), graph.has(slot), size_of(graph, slot) == size
  decreases graph.size() - reach_of(graph, slot)
  claim any group in rivals {
    any member in group { reach_of(graph, member) >= reach_of(graph, slot) }
  }

  prove every other: u32 {
    if graph.has(other)
        and size_of(graph, other) == size
        and reach_of(graph, other) > reach_of(graph, slot) {
      any group in rivals {
        any member in group { reach_of(graph, member) >= reach_of(graph, other) }
      }
    }
  } by {
    has_a_rival(graph, rivals, size, other)
  }
}

proof fn keeps_widest(graph: Graph, rivals: [List<u32>], all: [Extent], kept: [Extent], most: Int) {
  require rivals.size > 0, are_rivals(rivals, rivals[0].size, graph), all.size == rivals.size
  require every at, extent in all {
    extent.group == rivals[at] and extent.is_right(graph) and extent.count <= most
  }

  require kept == all.filter(extent => extent.count == most)

  spec size = rivals[0].size
  claim are_widest(kept, size, most, graph)

  prove every slot: u32 {
    if graph.has(slot) and size_of(graph, slot) == size { reach_of(graph, slot) <= most }
  } by {
    has_a_rival(graph, rivals, size, slot)
  }
}

proof fn lone_is_outdone<N: Number + Cell>(graph: Graph, ways: Ways<N>, group: [u32]) {
  require graph.is_calm(), ways.are_in(graph), is_group(group, graph), group.size == 1
  require any way: Way<N> { ways.into.holds(group[0], way) and way.slot != group[0] }
  claim is_outdone(graph, group[0])

  spec slot = group[0]
  prove every way: Way<N> {
    if ways.into.holds(slot, way) and way.slot != slot {
      graph.has(way.slot)
        and size_of(graph, way.slot) >= 1
        and reach_of(graph, way.slot) > reach_of(graph, slot)
    }
  } by {
    link_is_a_route(graph, graph.size(), way.slot, slot)
    reaches_no_more(graph, way.slot, slot)
    is_in_own_group(graph, way.slot)
  }
}

proof fn shares_extent(graph: Graph, group: [u32], count: Size, strips: [u32]) {
  require graph.is_calm(),
    is_group(group, graph),
    reach_of(graph, group[0]) == count,
    covers(strips, graph, group[0])
  claim every slot in group {
    reach_of(graph, slot) == count and covers(strips, graph, slot)
  } by {
    reaches_no_more(graph, group[0], slot)
    prove every to: u32 {
      if graph.cost(slot, to) is not none { graph.cost(group[0], to) is not none }
    } by {
      no_detour_helps(graph, group[0], slot, to)
    }
  }
}

// These are different slots that the start reaches, beginning with itself.
spec fn is_begun(reached: [u32], start: u32, graph: Graph) -> Bool {
  reached.size > 0
    and reached[0] == start
    and reached.all_distinct(slot => slot)
    and every slot in reached { graph.cost(start, slot) is not none }
}

// Each link out of this slot that a cheapest route may take leads to one that's been reached.
spec fn is_followed(from: u32, reached: [u32], graph: Graph) -> Bool {
  graph.size() <= 1 << 32 and every to in 0..graph.size() {
    if is_needed(graph, from, u32(to)) { reached.has(u32(to)) }
  }
}

proof fn is_all_reached(reached: [u32], start: u32, graph: Graph) {
  require graph.is_calm(), is_begun(reached, start, graph)
  require every from in reached { is_followed(from, reached, graph) }
  claim every to: u32 {
    if graph.cost(start, to) is not none { reached.has(to) }
  }

  claim reached.size == reach_of(graph, start)

  prove every to: u32 {
    if graph.cost(start, to) is not none { reached.has(to) }
  } by {
    stays_among(reached, graph, start, to)
  }

  reach_is_counted(graph, reached, start)
}

proof fn stays_among(reached: [u32], graph: Graph, from: u32, to: u32) {
  require graph.is_calm(), reached.has(from), graph.cost(from, to) is not none
  require every slot in reached { is_followed(slot, reached, graph) }
  decreases graph.steps(from, to)
  claim reached.has(to)

  if from != to {
    has_first_link(graph, from, to)
    stays_among(reached, graph, u32(graph.next(from, to)), to)
  }
}

proof fn wins(
  contest: Contest,
  extents: [Extent],
  centers: [Candidate],
  best: Candidate,
  reach: Reach,
) {
  spec (graph, rows) = (contest.graph, contest.layout.real_costs(contest.graph))
  spec size = extents.first()?.group.size else 0

  require contest.is_valid(),
    are_widest(extents, size, reach.count, graph),
    centers.size == extents.size
  require every at, extent in extents { contest.is_won(extent.group, centers[at]) }
  require centers.has(best), every other in centers { best.key() <= other.key() }
  require reach.place == best.place, reach.farthest == best.farthest

  claim is_center(reach, rows)

  prove every slot in contest.layout.slots {
    size_of(graph, slot) < size
      or (size_of(graph, slot) == size
        and (reach_of(graph, slot) < reach.count
          or (reach_of(graph, slot) == reach.count and contest.is_beaten(slot, best))))
  }

  row_agrees(contest, best.place)
  prove every place in 0..rows.size {
    group_size(rows, place) < size
      or (group_size(rows, place) == size and is_no_better(place, rows[place], reach))
  } by {
    row_agrees(contest, place)
    group_agrees(contest, place)
  }
}

// A place's group is as large as its slot's.
proof fn group_agrees(contest: Contest, place: Int) {
  require contest.is_valid(), contest.graph.has(place)

  spec (graph, slots) = (contest.graph, contest.layout.slots)
  spec rows = contest.layout.real_costs(graph)
  claim group_size(rows, place) == size_of(graph, slots[place])

  size_is_counted(graph, slots, slots[place])
  prove every other, slot in slots {
    (leads(rows, place, other) and leads(rows, other, place))
      == are_together(graph, slots[place], slot)
  }
}

// A row by place has the same reach, and the same farthest cost, as the row by slot.
proof fn row_agrees(contest: Contest, place: Int) {
  require contest.is_valid(), contest.graph.has(place)

  spec (row, slot) = (contest.layout.real_costs(contest.graph)[place], contest.layout.slots[place])
  claim row.count(cost => cost is not none) == reach_of(contest.graph, slot)
  claim (every cost in row { cost is none or at_most(cost, contest.farthest(slot)) })
    and any cost in row { cost == contest.farthest(slot) }

  staying_is_free(contest.graph, contest.graph.size(), slot)
  prove every to, end in contest.layout.slots { row[to] == contest.cost(slot, end) }
  reach_is_counted(contest.graph, contest.layout.slots, slot)
  count_same(
    contest.layout.slots,
    end => contest.graph.cost(slot, end) is not none,
    end => contest.cost(slot, end) is not none,
  )
}

// A slot's reach can be counted in any list that has each slot that it reaches once.
proof fn reach_is_counted(graph: Graph, slots: [u32], from: Int) {
  require slots.all_distinct(slot => slot)
  require every to in 0..graph.size() {
    if graph.cost(from, to) is not none {
      any slot in slots { slot == to }
    }
  }

  claim reach_of(graph, from) == slots.count(to => graph.cost(from, to) is not none)

  counts_in_any_order(slots, to => graph.cost(from, to) is not none, graph.size())
  count_same(
    slots,
    to => to < graph.size() and graph.cost(from, to) is not none,
    to => graph.cost(from, to) is not none,
  )
}

// The number of slots below `end` that this one reaches.
spec fn reach_below(graph: Graph, from: Int, end: Int) -> Int {
  decreases max(end, 0)
  claim 0 <= result <= max(end, 0)
  claim result == range_list(0, max(end, 0)).count(to => graph.cost(from, to) is not none)

  if end <= 0 {
    0
  } else {
    reach_below(graph, from, end - 1) + Int(graph.cost(from, end - 1) is not none)
  }
}

spec fn reach_of(graph: Graph, from: Int) -> Int { reach_below(graph, from, graph.size()) }

proof fn counts_strip(graph: Graph, from: Int, number: Int, columns: u32, end: Int) {
  require 0 <= number,
    0 <= end <= span,
    every k in 0..span {
      has_column(columns, k) == (graph.cost(from, number * span + k) is not none)
    }

  decreases end
  claim reach_below(graph, from, number * span + end)
    == reach_below(graph, from, number * span) + columns_below(columns, end)

  if end > 0 { counts_strip(graph, from, number, columns, end - 1) }
}

proof fn reaches_no_more(graph: Graph, start: Int, slot: Int) {
  require graph.is_calm(), graph.cost(start, slot) is not none
  claim reach_of(graph, slot) <= reach_of(graph, start) and reach_of(graph, start) > 0
  claim (reach_of(graph, slot) == reach_of(graph, start)) == (graph.cost(slot, start) is not none)

  staying_is_free(graph, graph.size(), start)
  reach_is_within(graph, start, slot, graph.size())
  if graph.cost(slot, start) is not none { reach_is_within(graph, slot, start, graph.size()) }
}

proof fn reach_is_within(graph: Graph, start: Int, slot: Int, end: Int) {
  require graph.is_calm(),
    graph.cost(start, slot) is not none,
    graph.cost(start, start) == 0,
    0 <= end
  decreases end
  claim reach_below(graph, slot, end) + Int(start < end and graph.cost(slot, start) is none)
    <= reach_below(graph, start, end)
  claim start >= end or reach_below(graph, start, end) > 0

  if end > 0 {
    reach_is_within(graph, start, slot, end - 1)
    no_detour_helps(graph, start, slot, end - 1)
  }
}
