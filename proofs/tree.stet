// The terms and lemmas that the proofs of tree.stet use.

part of tree

pub spec fn Tree.fork(self) -> Int {
  if @starts.size > 0 { @starts[0].slot } else { -1 }
}

pub spec fn Tree.parent(self, slot: Int) -> Int { @family.parents.get(slot) else -1 }

// It has each of its slots once, and each but the fork is a child of an earlier one.
pub spec fn Tree.is_whole<N: Number + Cell>(self) -> Bool {
  is_listed(@starts, @starts.size, @to_fork, @family)
    and (every slot in 0..@to_fork.size { @has(slot) == (@family.positions[slot] >= 0) })
    and are_adopted(@starts, @starts.size, @starts.size, @family)
}

// The first `end` starts are the slots that have a position.
spec fn is_listed<N: Number + Cell>(
  starts: [Start<N>],
  end: Int,
  to_fork: [N],
  family: Family,
) -> Bool {
  0 < end <= starts.size
    and family.positions.size == to_fork.size
    and family.parents.size == to_fork.size
    and (every at in 0..end {
      slot = starts[at].slot
      slot < to_fork.size
        and family.positions[slot] == at
        and starts[at].to_fork == to_fork[slot]
        and to_fork[slot] != N.unreachable()
    })
    and every slot, at in family.positions { at < 0 or (at < end and starts[at].slot == slot) }
}

// Each of the starts in `1..end` is among its parent's children, and that's one of the first
// `next`.
spec fn are_adopted<N: Number>(starts: [Start<N>], next: Int, end: Int, family: Family) -> Bool {
  next <= starts.size and end <= starts.size and every at in 1..end {
    above = family.above(starts[at].slot)
    0 <= above < min(at, next)
      and starts[above].first_child <= at < starts[above].first_child + starts[above].children
  }
}

// The position of a slot's parent.
spec fn Family.above(self, slot: Int) -> Int { @positions.get(@parents.get(slot) else -1) else -1 }

spec fn are_costs_to_fork<N: Number + Cell>(to_fork: [N], graph: Graph, link: Hop) -> Bool {
  to_fork.size == graph.size() and every slot, cell in to_fork {
    is_exactly(
      cell,
      if is_affected(graph, link, slot) { graph.cost(slot, link.from) } else { none },
    )
  }
}

spec fn is_growing<N: Number + Cell>(
  starts: [Start<N>],
  end: Int,
  unseen: [N],
  to_fork: [N],
  family: Family,
  graph: Graph,
  link: Hop,
) -> Bool {
  is_listed(starts, end, to_fork, family)
    and starts[0].slot == link.from
    and unseen.size == to_fork.size
    and (every slot, at in family.positions {
      unseen[slot] == if at < 0 { to_fork[slot] } else { N.unreachable() }
    })
    and every slot, at in family.positions {
      if at > 0 { passes(graph, slot, family.parents[slot], link.from) }
    }
}

// Each slot that had a position still has it.
spec fn keeps(family: Family, earlier: Family) -> Bool {
  family.positions.size == earlier.positions.size
    and every slot, at in earlier.positions { at < 0 or family.positions[slot] == at }
}

spec fn is_child<N: Number + Cell>(way: Way<N>, parent: Start<N>, unseen: [N]) -> Bool {
  way.slot < unseen.size
    and unseen[way.slot] != N.unreachable()
    and unseen[way.slot] == parent.to_fork.plus(way.cost)
}

// Each affected start whose route to the fork goes straight to this slot has a position.
spec fn has_all_children(slot: Int, family: Family, graph: Graph, link: Hop) -> Bool {
  every child, at in family.positions {
    if is_affected(graph, link, child)
        and child != link.from
        and graph.next(child, link.from) == slot {
      at >= 0
    }
  }
}

proof fn child_passes_parent<N: Number + Cell>(
  way: Way<N>,
  parent: Start<N>,
  cost: N,
  edited: Edit,
) {
  spec graph = edited.before

  require edited.is_valid(), suits<N>(edited.after), way.slot != edited.from
  require stands_for(way.cost, edited.after.link(way.slot, parent.slot))
  require is_exactly(parent.to_fork, graph.cost(parent.slot, edited.from)),
    parent.to_fork != N.unreachable()
  require is_exactly(cost, graph.cost(way.slot, edited.from)),
    cost != N.unreachable(),
    cost == parent.to_fork.plus(way.cost)

  claim passes(graph, way.slot, parent.slot, edited.from)

  link_is_a_route(graph, graph.size(), way.slot, parent.slot)
  no_detour_helps(graph, way.slot, parent.slot, edited.from)
}

proof fn found_all_children<N: Number + Cell>(
  ways: Ways<N>,
  parent: Start<N>,
  unseen: [N],
  to_fork: [N],
  family: Family,
  link: Hop,
  edited: Edit,
) {
  spec graph = edited.before

  require edited.is_valid(), link.from == edited.from, link.to == edited.to, suits<N>(edited.after)
  require ways.are_in(edited.after),
    ways.are_enough_but(graph, link.from, link.to),
    are_costs_to_fork(to_fork, graph, link)
  require is_exactly(parent.to_fork, graph.cost(parent.slot, link.from)), graph.size() <= 1 << 32
  require unseen.size == to_fork.size, family.positions.size == to_fork.size
  require every slot, at in family.positions { at >= 0 or unseen[slot] == to_fork[slot] }
  require every way: Way<N> {
    if ways.into.holds(parent.slot, way) { not is_child(way, parent, unseen) }
  }

  claim has_all_children(parent.slot, family, graph, link)

  prove every child in 0..graph.size() {
    if is_affected(graph, link, child)
        and child != link.from
        and graph.next(child, link.from) == parent.slot {
      family.positions[child] >= 0
    }
  } by {
    has_first_link(graph, child, link.from)
    prove ways.into.joins(parent.slot, u32(child))
  }
}

proof fn is_reached(start: Int, family: Family, graph: Graph, link: Hop) {
  require graph.is_calm(),
    family.positions.size == graph.size(),
    graph.has(link.from),
    family.positions[link.from] >= 0
  require every slot, at in family.positions {
    if at >= 0 { has_all_children(slot, family, graph, link) }
  }

  decreases graph.steps(start, link.from)
  claim if is_affected(graph, link, start) { family.positions[start] >= 0 }

  if is_affected(graph, link, start) and start != link.from {
    next = graph.next(start, link.from)
    has_first_link(graph, start, link.from)
    no_link_helps(graph, start, next, link.to)
    is_reached(next, family, graph, link)
  }
}
