// The terms and lemmas that the proofs of cheaper.stet use.

part of cheaper

spec fn is_cheaper(edited: Edit, link: Hop) -> Bool {
  edited.is_valid()
    and link.from == edited.from
    and link.to == edited.to
    and edited.now() == link.cost
    and at_most(link.cost, edited.was())
}

// The cells can hold every cost after the change.
spec fn fits<N: Number + Cell>(edited: Edit) -> Bool {
  suits<N>(edited.after) and every start in 0..edited.after.size() {
    every end in 0..edited.after.size() {
      edited.after.cost(start, end) is none or at_most(edited.after.cost(start, end), N.max_cost())
    }
  }
}

spec fn is_set_for<N: Number + Cell>(tree: Tree<N>, link: Hop, edited: Edit) -> Bool {
  is_cheaper(edited, link)
    and fits<N>(edited)
    and link.cost < Int.max_value()
    and tree.is_for(edited.before, Hop { ..link, cost: link.cost + 1 })
}

spec fn gains(edited: Edit, start: Int, end: Int) -> Bool {
  not at_most(edited.before.cost(start, end), edited.over(edited.now(), start, end))
}

// Neither this start nor the fork reaches `end` yet, and the way over the link is too dear for a
// cell.
spec fn overflows<N: Number + Cell>(
  costs: Matrix<N>,
  link: Hop,
  start: Start<N>,
  end: Int,
) -> Bool {
  cost_in(costs.at(start.slot, end)) is none
    and cost_in(costs.at(link.from, end)) is none
    and cost_in(costs.at(link.to, end)) is some(rest)
    and start.to_fork.widened() + link.cost + rest > N.max_cost()
}

// The cell has the cost from the link's start, over it, to `end`.
spec fn is_onward<N: Number + Cell>(cell: N, edited: Edit, end: Int) -> Bool {
  is_exactly(cell, capped<N>(joined(edited.now(), edited.before.cost(edited.to, end))))
}

// What `gaining_strips` returns, for the first `count` strips.
spec fn are_gaining<N: Number + Cell>(
  strips: [u32],
  onward: [Line<N>],
  count: Int,
  edited: Edit,
) -> Bool {
  onward.size == count
    and are_in_order(strips, count)
    and (every number in 0..count {
      every k in 0..span { is_onward(onward[number][k], edited, number * span + k) }
    })
    and every number in 0..count {
      (any listed in strips { listed == number })
        or every k in 0..span { not gains(edited, edited.from, number * span + k) }
    }
}

// If a pair gains, its start does on the way to the link's far end, and so does the link's start.
proof fn needs_link(edited: Edit, link: Hop, start: Int, end: Int) {
  require is_cheaper(edited, link)
  claim if gains(edited, start, end) {
    gains(edited, link.from, end)
      and not at_most(
        edited.before.cost(start, link.to),
        joined(edited.before.cost(start, link.from), link.cost),
      )
  }

  staying_is_free(edited.before, edited.before.size(), link.from)
  no_detour_helps(edited.before, start, link.from, end)
  no_detour_helps(edited.before, start, link.to, end)
}

proof fn keeps_strip<N: Number + Cell>(strip: [Line<N>], number: Int, edited: Edit, link: Hop) {
  require is_cheaper(edited, link), is_exact_strip(strip, number, edited.before)
  require every k in 0..span { not gains(edited, link.from, number * span + k) }
  claim is_exact_strip(strip, number, edited.after)

  prove every start in 0..edited.after.size() {
    every k in 0..span {
      is_exactly(strip[start][k], edited.after.cost(start, number * span + k))
    }
  } by {
    needs_link(edited, link, start, number * span + k)
    after_cheaper(edited, start, number * span + k)
  }
}

proof fn onward_cell<N: Number + Cell>(
  known: N,
  rest: N,
  cost: N,
  link: Hop,
  edited: Edit,
  end: Int,
) {
  require is_cheaper(edited, link), fits<N>(edited), stands_for(cost, link.cost)
  require is_exactly(known, edited.before.cost(link.from, end)),
    is_exactly(rest, edited.before.cost(link.to, end))
  claim is_onward(extended(rest, cost), edited, end)
  claim if gains(edited, link.from, end) { extended(rest, cost) < known }

  edit_keeps_calm(edited)
  staying_is_free(edited.before, edited.before.size(), link.from)
  after_cheaper(edited, link.from, end)
}

proof fn lowered_cell<N: Number + Cell>(
  cell: N,
  onward: N,
  to_fork: N,
  link: Hop,
  edited: Edit,
  start: Int,
  end: Int,
) {
  require is_cheaper(edited, link), fits<N>(edited), is_onward(onward, edited, end)
  require is_exactly(cell, edited.before.cost(start, end)),
    is_exactly(to_fork, edited.before.cost(start, link.from)),
    to_fork != N.unreachable()
  claim is_exactly(min(cell, extended(onward, to_fork)), edited.after.cost(start, end))
  claim (min(cell, extended(onward, to_fork)) != cell) == gains(edited, start, end)

  edit_keeps_calm(edited)
  staying_is_free(edited.before, edited.before.size(), link.from)
  needs_link(edited, link, start, end)
  after_cheaper(edited, start, end)
  after_cheaper(edited, link.from, end)
}
