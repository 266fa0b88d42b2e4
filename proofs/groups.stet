// The terms and lemmas that the proofs of groups.stet use.

part of groups

// Each of these slots reaches the other.
pub spec fn are_together(graph: Graph, a: Int, b: Int) -> Bool {
  graph.cost(a, b) is not none and graph.cost(b, a) is not none
}

// The number of slots in this one's group.
pub spec fn size_of(graph: Graph, slot: Int) -> Int {
  opaque

  range_list(0, graph.size()).count(other => are_together(graph, slot, other))
}

// These are the slots of one whole group.
pub spec fn is_group(group: [u32], graph: Graph) -> Bool {
  group.size > 0
    and (every slot in group {
      are_together(graph, group[0], slot) and size_of(graph, slot) == group.size
    })
    and every slot: u32 {
      if are_together(graph, group[0], slot) { group.has(slot) }
    }
}

// The slot's group is smaller than these, or else it's one of them.
pub spec fn is_ranked(slot: u32, largest: [List<u32>], most: Int, graph: Graph) -> Bool {
  size_of(graph, slot) < most or any group in largest { group.has(slot) }
}

// No group is partly taken.
spec fn are_whole(is_taken: [Bool], graph: Graph) -> Bool {
  is_taken.size == graph.size() and every a in 0..is_taken.size {
    every b in 0..is_taken.size {
      if is_taken[a] and are_together(graph, a, b) { is_taken[b] }
    }
  }
}

// These are different members of the start's group, and they're all that's been taken since
// `before`.
spec fn is_begun(group: [u32], start: u32, is_taken: [Bool], before: [Bool], graph: Graph) -> Bool {
  group.size > 0
    and group[0] == start
    and group.all_distinct(slot => slot)
    and (every slot in group { are_together(graph, start, slot) })
    and is_taken.size == before.size
    and every slot: u32 {
      if slot < before.size { is_taken[slot] == (before[slot] or group.has(slot)) }
    }
}

// Each slot that has a link to this one, and that the start reaches, is taken.
spec fn is_searched<N: Number + Cell>(
  to: u32,
  start: u32,
  is_taken: [Bool],
  ways: Ways<N>,
  graph: Graph,
) -> Bool {
  every way: Way<N> {
    if ways.into.holds(to, way) and graph.cost(start, way.slot) is not none {
      way.slot < is_taken.size and is_taken[way.slot]
    }
  }
}

pub proof fn share_a_group(graph: Graph, a: Int, b: Int) {
  require graph.is_calm(), are_together(graph, a, b)
  claim every other in 0..graph.size() {
    are_together(graph, a, other) == are_together(graph, b, other)
  } by {
    no_detour_helps(graph, a, b, other)
    no_detour_helps(graph, b, a, other)
    no_detour_helps(graph, other, a, b)
    no_detour_helps(graph, other, b, a)
  }

  claim size_of(graph, a) == size_of(graph, b)
}

// A search that has nowhere left to go has found each member.
proof fn is_found<N: Number + Cell>(
  group: [u32],
  start: u32,
  is_taken: [Bool],
  ways: Ways<N>,
  graph: Graph,
  slot: u32,
) {
  require graph.is_calm(),
    ways.are_enough(graph),
    graph.size() <= 1 << 32,
    is_taken.size == graph.size()
  require group.has(start), are_together(graph, start, slot)
  require every other: u32 {
    if are_together(graph, start, other) and is_taken[other] { group.has(other) }
  }

  require every to in group { is_searched(to, start, is_taken, ways, graph) }
  decreases graph.steps(slot, start)
  claim group.has(slot)

  if slot != start {
    has_first_link(graph, slot, start)
    next = u32(graph.next(slot, start))
    no_detour_helps(graph, start, slot, next)
    is_found(group, start, is_taken, ways, graph, next)
  }
}

// Counting in a list that has each wanted slot once is the same as counting in order.
pub proof fn counts_in_any_order(slots: [u32], is_wanted: fn(Int) -> Bool, end: Int) {
  require 0 <= end, slots.all_distinct(slot => slot)
  require every wanted in 0..end {
    if is_wanted(wanted) {
      any slot in slots { slot == wanted }
    }
  }

  decreases end
  claim slots.count(slot => slot < end and is_wanted(slot)) == range_list(0, end).count(is_wanted)

  if end > 0 {
    counts_in_any_order(slots, is_wanted, end - 1)
    counts_one_more(slots, is_wanted, end - 1)
  }
}

proof fn counts_one_more(slots: [u32], is_wanted: fn(Int) -> Bool, last: Int) {
  require slots.all_distinct(slot => slot)
  decreases slots.size
  claim slots.count(slot => slot < last + 1 and is_wanted(slot))
    == slots.count(slot => slot < last and is_wanted(slot))
      + Int(is_wanted(last) and any slot in slots { slot == last })

  if slots.size > 0 { counts_one_more(slots[..slots.size - 1], is_wanted, last) }
}

proof fn is_whole_group(group: [u32], graph: Graph) {
  require graph.is_calm(), graph.size() <= 1 << 32, group.size > 0, group.all_distinct(slot => slot)
  require every slot: u32 { group.has(slot) == are_together(graph, group[0], slot) }
  claim is_group(group, graph)

  size_is_counted(graph, group, group[0])
  prove every slot in group { size_of(graph, slot) == group.size } by {
    share_a_group(graph, group[0], slot)
  }
}

// A group's size can be counted in any list that has each of its slots once.
pub proof fn size_is_counted(graph: Graph, slots: [u32], start: Int) {
  require slots.all_distinct(slot => slot)
  require every other in 0..graph.size() {
    if are_together(graph, start, other) {
      any slot in slots { slot == other }
    }
  }

  claim size_of(graph, start) == slots.count(slot => are_together(graph, start, slot))

  counts_in_any_order(slots, other => are_together(graph, start, other), graph.size())
}

pub proof fn is_in_own_group(graph: Graph, slot: Int) {
  require graph.is_calm(), graph.has(slot)
  claim size_of(graph, slot) >= 1

  staying_is_free(graph, graph.size(), slot)
}
