// The terms and lemmas that the proofs of dearer.stet use.

part of dearer

pub spec fn is_dearer(edited: Edit, link: Hop) -> Bool {
  edited.is_valid()
    and link.from == edited.from
    and link.to == edited.to
    and edited.was() == link.cost
    and not at_most(edited.now(), link.cost)
}

// The only costs that aren't right yet are missing from the rows of these affected starts.
pub spec fn is_unfinished<N: Number + Cell>(
  costs: Matrix<N>,
  starts: [u32],
  setback: Setback,
) -> Bool {
  costs.places == setback.before.size() == setback.after.size()
    and (every slot in starts { setback.affects(slot) })
    and every number in 0..costs.strip_count() {
      has_only_gaps(costs.strip_at(number), number, starts, setback.after)
    }
}

spec fn is_nearly_exact<N: Number + Cell>(strip: [Line<N>], number: Int, edited: Edit) -> Bool {
  edited.after.size() <= strip.size and every from in 0..edited.after.size() {
    every k in 0..span {
      is_exactly(strip[from][k], edited.after.cost(from, number * span + k))
        or (strip[from][k] == N.unreachable()
          and from != number * span + k
          and edited.is_taken(from, edited.to))
    }
  }
}

spec fn is_set_for<N: Number + Cell>(
  ways: Ways<N>,
  tree: Tree<N>,
  link: Hop,
  edited: Edit,
) -> Bool {
  is_dearer(edited, link) and can_search(ways, edited.after) and tree.is_for(edited.before, link)
}

// These are the columns of a strip in which the link's own start had a cheapest route over it.
spec fn are_over_link(columns: u32, number: Int, edited: Edit) -> Bool {
  every k in 0..span {
    has_column(columns, k) == edited.is_taken(edited.from, number * span + k)
  }
}

// The costs from the link's own start stay the same outside these columns.
spec fn have_all_rises(columns: u32, number: Int, edited: Edit) -> Bool {
  every k in 0..span {
    has_column(columns, k) or is_level(number * span + k, edited)
  }
}

spec fn is_level(end: Int, edited: Edit) -> Bool {
  edited.after.cost(edited.from, end) == edited.before.cost(edited.from, end)
}

// The cell has the old cost to `end` from the link's own start, unless that cost stays the same.
spec fn may_have_risen<N: Number + Cell>(cell: N, end: Int, edited: Edit) -> Bool {
  if cell == N.unreachable() { return is_level(end, edited) }
  is_exactly(cell, edited.before.cost(edited.from, end))
}

spec fn are_by_place<N: Number + Cell>(
  to_fork: [N],
  layout: Layout,
  link: Hop,
  edited: Edit,
) -> Bool {
  to_fork.size == layout.slots.size and every place, slot in layout.slots {
    is_exactly(
      to_fork[place],
      if is_affected(edited.before, link, slot) {
        edited.before.cost(slot, link.from)
      } else {
        none
      },
    )
  }
}

// There's a link between these slots, which was dearer than a route that took the changed one.
spec fn is_spare(from: Int, to: Int, edited: Edit) -> Bool {
  from != to
    and edited.is_taken(from, to)
    and edited.after.link(from, to) is some(cost)
    and not at_most(cost, edited.before.cost(from, to))
}

spec fn has_spares(spares: [Hop], to: Int, edited: Edit) -> Bool {
  every from in 0..edited.after.size() {
    if is_spare(from, to, edited) {
      any spare in spares { spare.from == from and spare.to == to }
    }
  }
}

// A route over the link is one to its near end, and then one from there that takes it.
proof fn taken_by_parts(start: Int, end: Int, link: Hop, edited: Edit) {
  require is_dearer(edited, link)
  claim if edited.is_taken(start, end) {
    is_affected(edited.before, link, start)
      and edited.is_taken(link.from, end)
      and passes(edited.before, start, link.from, end)
      and edited.before.cost(link.from, link.to) == link.cost
  }

  staying_is_free(edited.before, edited.before.size(), link.from)
  link_is_a_route(edited.before, edited.before.size(), link.from, link.to)
  no_detour_helps(edited.before, link.from, link.to, end)
  no_detour_helps(edited.before, start, link.from, end)
  no_detour_helps(edited.before, start, link.to, end)
}

proof fn affected_takes_link(start: Int, link: Hop, edited: Edit) {
  require is_dearer(edited, link)
  claim is_affected(edited.before, link, start) == edited.is_taken(start, link.to)

  staying_is_free(edited.before, edited.before.size(), link.to)
  link_is_a_route(edited.before, edited.before.size(), link.from, link.to)
  no_detour_helps(edited.before, start, link.from, link.to)
}

proof fn needed_or_spare(edited: Edit, link: Hop, from: u32, to: u32) {
  require is_dearer(edited, link)
  claim if is_needed(edited.after, from, to) {
    is_spare(from, to, edited)
      or (is_needed(edited.before, from, to) and not (from == link.from and to == link.to))
  }

  after_dearer(edited, from, to)
  link_is_a_route(edited.before, edited.before.size(), from, to)
}

proof fn nothing_changes<N: Number + Cell>(
  costs: Matrix<N>,
  ways: Ways<N>,
  link: Hop,
  edited: Edit,
) {
  require ways.are_ready(costs, edited), is_dearer(edited, link)
  require link.from == link.to or edited.before.cost(link.from, link.to) != link.cost
  claim costs.is_exact(edited.after) and ways.are_enough(edited.after)

  edit_keeps_calm(edited)
  prove every start in 0..costs.places {
    every end in 0..costs.strip_count() * span {
      edited.after.cost(start, end) == edited.before.cost(start, end)
    }
  } by {
    after_dearer(edited, start, end)
    taken_by_parts(start, end, link, edited)
  }
}

proof fn keeps_strip<N: Number + Cell>(strip: [Line<N>], number: Int, link: Hop, edited: Edit) {
  require is_dearer(edited, link),
    is_exact_strip(strip, number, edited.before),
    are_over_link(0, number, edited)
  claim is_exact_strip(strip, number, edited.after)

  prove every start in 0..edited.after.size() {
    every k in 0..span {
      is_exactly(strip[start][k], edited.after.cost(start, number * span + k))
    }
  } by {
    taken_by_parts(start, number * span + k, link, edited)
    after_dearer(edited, start, number * span + k)
  }
}

proof fn has_detour<N: Number + Cell>(
  onward: N,
  cost: N,
  was: N,
  next: Int,
  end: Int,
  link: Hop,
  edited: Edit,
) {
  require is_dearer(edited, link),
    suits<N>(edited.after),
    not is_affected(edited.before, link, next)
  require stands_for(cost, edited.after.link(link.from, next)),
    is_exactly(onward, edited.before.cost(next, end))
  require is_exactly(was, edited.before.cost(link.from, end))
  claim if was != N.unreachable() and adds_up(onward, cost, was) { is_level(end, edited) }

  edit_keeps_calm(edited)
  after_dearer(edited, link.from, end)
  after_dearer(edited, next, end)
  taken_by_parts(next, end, link, edited)
  no_link_helps(edited.after, link.from, next, end)
}

proof fn forgets_enough<N: Number + Cell>(
  cell: N,
  rest: N,
  to_fork: N,
  start: Int,
  end: Int,
  link: Hop,
  edited: Edit,
) {
  spec graph = edited.before
  spec is_lost = to_fork != N.unreachable() and forgotten(cell, rest, to_fork) != cell

  require is_dearer(edited, link),
    is_exactly(cell, graph.cost(start, end)),
    may_have_risen(rest, end, edited)
  require is_exactly(
    to_fork,
    if is_affected(graph, link, start) { graph.cost(start, link.from) } else { none },
  )

  claim is_lost
    == (to_fork != N.unreachable()
      and rest != N.unreachable()
      and passes(graph, start, link.from, end))
  claim is_lost or edited.after.cost(start, end) == graph.cost(start, end)

  edit_keeps_calm(edited)
  taken_by_parts(start, end, link, edited)
  after_dearer(edited, start, end)
  after_dearer(edited, start, link.from)
  no_detour_helps(edited.after, start, link.from, end)
}

proof fn lists_affected<N: Number + Cell>(tree: Tree<N>, starts: [u32], link: Hop, edited: Edit) {
  require is_dearer(edited, link),
    tree.is_for(edited.before, link),
    starts == tree.starts.map(start => start.slot)
  claim every slot in starts { edited.setback().affects(slot) } by {
    affected_takes_link(slot, link, edited)
    taking_affects(edited, slot)
  }

  claim every slot in 0..edited.after.size() {
    if edited.is_taken(slot, edited.to) { is_among(slot, starts) }
  }
}
