// The terms and lemmas that the proofs of cheaper.stet use.

part of cheaper

spec fn is_cheaper(change: Edit, link: Hop) -> Bool {
  change.is_valid()
    and link.from == change.from
    and link.to == change.to
    and change.now() == link.cost
    and at_most(link.cost, change.was())
}

// The cells can hold every cost after the change.
spec fn fits<N: Number + Cell>(change: Edit) -> Bool {
  suits<N>(change.after) and every start in 0..change.after.size() {
    every end in 0..change.after.size() {
      change.after.cost(start, end) is none or at_most(change.after.cost(start, end), N.max_cost())
    }
  }
}

spec fn is_set_for<N: Number + Cell>(tree: Tree<N>, link: Hop, change: Edit) -> Bool {
  is_cheaper(change, link)
    and fits<N>(change)
    and link.cost < Int.max_value()
    and tree.is_for(change.before, Hop { ..link, cost: link.cost + 1 })
}

spec fn gains(change: Edit, start: Int, end: Int) -> Bool {
  not at_most(change.before.cost(start, end), change.over(change.now(), start, end))
}

// Neither this start nor the fork reaches `end` yet, and the way over the link is too dear for a
// cell.
spec fn overflows<N: Number + Cell>(
  costs: Matrix<N>,
  link: Hop,
  start: Start<N>,
  end: Int,
) -> Bool {
  cost_in(costs.at(start.slot, end)) is none
    and cost_in(costs.at(link.from, end)) is none
    and cost_in(costs.at(link.to, end)) is some(rest)
    and start.to_fork.widened() + link.cost + rest > N.max_cost()
}

// The cell has the cost from the link's start, over it, to `end`.
spec fn is_onward<N: Number + Cell>(cell: N, change: Edit, end: Int) -> Bool {
  is_exactly(cell, capped<N>(joined(change.now(), change.before.cost(change.to, end))))
}

// What `gaining_strips` returns, for the first `count` strips.
spec fn are_gaining<N: Number + Cell>(
  strips: [u32],
  onward: [Line<N>],
  count: Int,
  change: Edit,
) -> Bool {
  onward.size == count
    and are_in_order(strips, count)
    and (every number in 0..count {
      every k in 0..span { is_onward(onward[number][k], change, number * span + k) }
    })
    and every number in 0..count {
      (any listed in strips { listed == number })
        or every k in 0..span { not gains(change, change.from, number * span + k) }
    }
}

// If a pair gains, its start does on the way to the link's far end, and so does the link's start.
proof fn needs_link(change: Edit, link: Hop, start: Int, end: Int) {
  require is_cheaper(change, link)
  claim if gains(change, start, end) {
    gains(change, link.from, end)
      and not at_most(
        change.before.cost(start, link.to),
        joined(change.before.cost(start, link.from), link.cost),
      )
  }

  staying_is_free(change.before, change.before.size(), link.from)
  no_detour_helps(change.before, start, link.from, end)
  no_detour_helps(change.before, start, link.to, end)
}

proof fn keeps_strip<N: Number + Cell>(strip: [Line<N>], number: Int, change: Edit, link: Hop) {
  require is_cheaper(change, link), is_exact_strip(strip, number, change.before)
  require every k in 0..span { not gains(change, link.from, number * span + k) }
  claim is_exact_strip(strip, number, change.after)

  prove every start in 0..change.after.size() {
    every k in 0..span {
      is_exactly(strip[start][k], change.after.cost(start, number * span + k))
    }
  } by {
    needs_link(change, link, start, number * span + k)
    after_cheaper(change, start, number * span + k)
  }
}

proof fn onward_cell<N: Number + Cell>(
  known: N,
  rest: N,
  cost: N,
  link: Hop,
  change: Edit,
  end: Int,
) {
  require is_cheaper(change, link), fits<N>(change), stands_for(cost, link.cost)
  require is_exactly(known, change.before.cost(link.from, end)),
    is_exactly(rest, change.before.cost(link.to, end))
  claim is_onward(extended(rest, cost), change, end)
  claim if gains(change, link.from, end) { extended(rest, cost) < known }

  stays_calm(change)
  staying_is_free(change.before, change.before.size(), link.from)
  after_cheaper(change, link.from, end)
}

proof fn lowered_cell<N: Number + Cell>(
  cell: N,
  onward: N,
  to_fork: N,
  link: Hop,
  change: Edit,
  start: Int,
  end: Int,
) {
  require is_cheaper(change, link), fits<N>(change), is_onward(onward, change, end)
  require is_exactly(cell, change.before.cost(start, end)),
    is_exactly(to_fork, change.before.cost(start, link.from)),
    to_fork != N.unreachable()
  claim is_exactly(min(cell, extended(onward, to_fork)), change.after.cost(start, end))
  claim (min(cell, extended(onward, to_fork)) != cell) == gains(change, start, end)

  stays_calm(change)
  staying_is_free(change.before, change.before.size(), link.from)
  needs_link(change, link, start, end)
  after_cheaper(change, start, end)
  after_cheaper(change, link.from, end)
}
