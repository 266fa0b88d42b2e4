// The terms and lemmas that the proofs of dearer.stet use.

part of dearer

pub spec fn is_dearer(change: Edit, link: Hop) -> Bool {
  change.is_valid()
    and link.from == change.from
    and link.to == change.to
    and change.was() == link.cost
    and not at_most(change.now(), link.cost)
}

// The only costs that aren't right yet are missing from the rows of these affected starts.
pub spec fn is_unfinished<N: Number + Cell>(
  costs: Matrix<N>,
  starts: [u32],
  change: Setback,
) -> Bool {
  costs.places == change.before.size() == change.after.size()
    and (every slot in starts { change.affects(slot) })
    and every number in 0..costs.strip_count() {
      has_only_gaps(costs.strip_at(number), number, starts, change.after)
    }
}

spec fn is_nearly_exact<N: Number + Cell>(strip: [Line<N>], number: Int, change: Edit) -> Bool {
  change.after.size() <= strip.size and every from in 0..change.after.size() {
    every k in 0..span {
      is_exactly(strip[from][k], change.after.cost(from, number * span + k))
        or (strip[from][k] == N.unreachable()
          and from != number * span + k
          and change.is_taken(from, change.to))
    }
  }
}

spec fn is_set_for<N: Number + Cell>(
  ways: Ways<N>,
  tree: Tree<N>,
  link: Hop,
  change: Edit,
) -> Bool {
  is_dearer(change, link) and can_search(ways, change.after) and tree.is_for(change.before, link)
}

// One line of what `costs_over_link` returns.
spec fn is_over_link<N: Number + Cell>(line: Line<N>, number: Int, change: Edit) -> Bool {
  every k in 0..span {
    end = number * span + k
    is_exactly(
      line[k],
      if change.is_taken(change.from, end) { change.before.cost(change.from, end) } else { none },
    )
  }
}

// The cell has the old cost to `end` from the link's own start, unless that cost stays the same.
spec fn may_have_risen<N: Number + Cell>(cell: N, end: Int, change: Edit) -> Bool {
  if cell == N.unreachable() {
    return change.after.cost(change.from, end) == change.before.cost(change.from, end)
  }

  is_exactly(cell, change.before.cost(change.from, end))
}

// The columns that are unreachable in `risen` are right.
pub spec fn has_gaps_in<N: Number + Cell>(
  strip: [Line<N>],
  number: Int,
  risen: Line<N>,
  graph: Graph,
) -> Bool {
  graph.size() <= strip.size and every from in 0..graph.size() {
    every k in 0..span {
      risen[k] != N.unreachable() or is_exactly(strip[from][k], graph.cost(from, number * span + k))
    }
  }
}

spec fn are_by_place<N: Number + Cell>(
  to_fork: [N],
  layout: Layout,
  link: Hop,
  change: Edit,
) -> Bool {
  to_fork.size == layout.slots.size and every place, slot in layout.slots {
    is_exactly(
      to_fork[place],
      if is_affected(change.before, link, slot) {
        change.before.cost(slot, link.from)
      } else {
        none
      },
    )
  }
}

// There's a link between these slots, which was dearer than a route that took the changed one.
spec fn is_spare(from: Int, to: Int, change: Edit) -> Bool {
  from != to
    and change.is_taken(from, to)
    and change.after.link(from, to) is some(cost)
    and not at_most(cost, change.before.cost(from, to))
}

spec fn has_spares(spares: [Hop], to: Int, change: Edit) -> Bool {
  every from in 0..change.after.size() {
    if is_spare(from, to, change) {
      any spare in spares { spare.from == from and spare.to == to }
    }
  }
}

// A route over the link is one to its near end, and then one from there that takes it.
proof fn taken_by_parts(start: Int, end: Int, link: Hop, change: Edit) {
  require is_dearer(change, link)
  claim if change.is_taken(start, end) {
    is_affected(change.before, link, start)
      and change.is_taken(link.from, end)
      and passes(change.before, start, link.from, end)
      and change.before.cost(link.from, link.to) == link.cost
  }

  staying_is_free(change.before, change.before.size(), link.from)
  link_is_a_route(change.before, change.before.size(), link.from, link.to)
  no_detour_helps(change.before, link.from, link.to, end)
  no_detour_helps(change.before, start, link.from, end)
  no_detour_helps(change.before, start, link.to, end)
}

proof fn affected_takes_link(start: Int, link: Hop, change: Edit) {
  require is_dearer(change, link)
  claim is_affected(change.before, link, start) == change.is_taken(start, link.to)

  staying_is_free(change.before, change.before.size(), link.to)
  link_is_a_route(change.before, change.before.size(), link.from, link.to)
  no_detour_helps(change.before, start, link.from, link.to)
}

proof fn needed_or_spare(change: Edit, link: Hop, from: u32, to: u32) {
  require is_dearer(change, link)
  claim if is_needed(change.after, from, to) {
    is_spare(from, to, change)
      or (is_needed(change.before, from, to) and not (from == link.from and to == link.to))
  }

  after_dearer(change, from, to)
  link_is_a_route(change.before, change.before.size(), from, to)
}

proof fn nothing_changes<N: Number + Cell>(
  costs: Matrix<N>,
  ways: Ways<N>,
  link: Hop,
  change: Edit,
) {
  require ways.are_ready(costs, change), is_dearer(change, link)
  require link.from == link.to or change.before.cost(link.from, link.to) != link.cost
  claim costs.is_exact(change.after) and ways.are_enough(change.after)

  stays_calm(change)
  prove every start in 0..costs.places {
    every end in 0..costs.strip_count() * span {
      change.after.cost(start, end) == change.before.cost(start, end)
    }
  } by {
    after_dearer(change, start, end)
    taken_by_parts(start, end, link, change)
  }
}

proof fn keeps_strip<N: Number + Cell>(
  strip: [Line<N>],
  number: Int,
  was: Line<N>,
  link: Hop,
  change: Edit,
) {
  require is_dearer(change, link),
    is_exact_strip(strip, number, change.before),
    is_over_link(was, number, change)
  require every k in 0..span { was[k] == N.unreachable() }
  claim is_exact_strip(strip, number, change.after)

  prove every start in 0..change.after.size() {
    every k in 0..span {
      is_exactly(strip[start][k], change.after.cost(start, number * span + k))
    }
  } by {
    taken_by_parts(start, number * span + k, link, change)
    after_dearer(change, start, number * span + k)
  }
}

proof fn has_detour<N: Number + Cell>(
  onward: N,
  cost: N,
  was: N,
  next: Int,
  end: Int,
  link: Hop,
  change: Edit,
) {
  require is_dearer(change, link),
    suits<N>(change.after),
    not is_affected(change.before, link, next)
  require stands_for(cost, change.after.link(link.from, next)),
    is_exactly(onward, change.before.cost(next, end))
  require is_exactly(
    was,
    if change.is_taken(link.from, end) { change.before.cost(link.from, end) } else { none },
  )
  claim if adds_up(onward, cost, was) {
    change.after.cost(link.from, end) == change.before.cost(link.from, end)
  }

  stays_calm(change)
  after_dearer(change, link.from, end)
  after_dearer(change, next, end)
  taken_by_parts(next, end, link, change)
  no_link_helps(change.after, link.from, next, end)
}

proof fn forgets_enough<N: Number + Cell>(
  cell: N,
  risen: N,
  to_fork: N,
  start: Int,
  end: Int,
  link: Hop,
  change: Edit,
) {
  spec graph = change.before
  spec is_lost = to_fork != N.unreachable() and forgotten(cell, risen, to_fork) != cell

  require is_dearer(change, link),
    is_exactly(cell, graph.cost(start, end)),
    may_have_risen(risen, end, change)
  require is_exactly(
    to_fork,
    if is_affected(graph, link, start) { graph.cost(start, link.from) } else { none },
  )

  claim is_lost
    == (to_fork != N.unreachable()
      and risen != N.unreachable()
      and passes(graph, start, link.from, end))
  claim is_lost or change.after.cost(start, end) == graph.cost(start, end)

  stays_calm(change)
  taken_by_parts(start, end, link, change)
  after_dearer(change, start, end)
  after_dearer(change, start, link.from)
  no_detour_helps(change.after, start, link.from, end)
}

// If some cost were too high, one that's too high would be a link away from one that isn't.
pub proof fn nothing_overflowed<N: Number + Cell>(
  strip: [Line<N>],
  gaps: [Line<N>],
  number: Int,
  ways: Ways<N>,
  stale: [u32],
  risen: Line<N>,
  graph: Graph,
  from: Int,
  k: Int,
) {
  spec to = number * span + k

  require can_search(ways, graph),
    is_capped_strip(strip, number, graph),
    graph.has(from),
    0 <= k < span
  require has_only_gaps(gaps, number, stale, graph), has_gaps_in(gaps, number, risen, graph)
  require every slot in stale { loses_nothing(strip, ways, slot, risen) }
  decreases graph.steps(from, to)

  claim is_exactly(strip[from][k], graph.cost(from, to))

  if not is_exactly(gaps[from][k], graph.cost(from, to)) {
    next = graph.next(from, to)
    has_first_link(graph, from, to)
    nothing_overflowed(strip, gaps, number, ways, stale, risen, graph, next, k)
    prove is_needed(graph, u32(from), u32(next)) and ways.has(u32(from), u32(next))
  }
}

proof fn lists_affected<N: Number + Cell>(tree: Tree<N>, starts: [u32], link: Hop, change: Edit) {
  require is_dearer(change, link),
    tree.is_for(change.before, link),
    starts == tree.starts.map(start => start.slot)
  claim every slot in starts { change.setback().affects(slot) } by {
    affected_takes_link(slot, link, change)
    taking_affects(change, slot)
  }

  claim every slot in 0..change.after.size() {
    if change.is_taken(slot, change.to) { is_among(slot, starts) }
  }
}
