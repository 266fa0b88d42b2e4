// The terms and lemmas that the proofs of closing.stet use.

part of closing

// The only links that differ have closed. Each that a cheapest route took is listed, at its cost.
pub spec fn are_closed(closed: [Hop], setback: Setback) -> Bool {
  setback.is_valid()
    and (every link in closed {
      setback.before.link(link.from, link.to) == link.cost
        and setback.after.link(link.from, link.to) is none
    })
    and every from: u32 {
      every to: u32 {
        setback.after.link(from, to) == setback.before.link(from, to)
          or not is_needed(setback.before, from, to)
          or any link in closed { link.from == from and link.to == to }
      }
    }
}

spec fn is_set_for<N: Number + Cell>(ways: Ways<N>, closed: [Hop], setback: Setback) -> Bool {
  are_closed(closed, setback)
    and setback.before.size() < 1 << 32
    and suits<N>(setback.before)
    and ways.are_in(setback.before)
    and ways.are_enough(setback.before)
}

// The link between these slots begins a cheapest route to `end`.
spec fn is_tight(graph: Graph, from: Int, to: Int, end: Int) -> Bool {
  graph.cost(from, end) is not none
    and joined(graph.link(from, to), graph.cost(to, end)) == graph.cost(from, end)
}

spec fn is_subset(columns: u32, others: u32) -> Bool {
  every k in 0..span { not has_column(columns, k) or has_column(others, k) }
}

// In each of these columns, this start had a cheapest route over a closed link.
spec fn are_touched(columns: u32, slot: Int, number: Int, setback: Setback) -> Bool {
  every k in 0..span {
    not has_column(columns, k) or setback.touches(slot, number * span + k)
  }
}

spec fn Marks.are_sound(self, number: Int, setback: Setback) -> Bool {
  @stale.size == @is_waiting.size == setback.before.size()
    and @next <= @queue.size
    and (every slot in @queue { slot < @stale.size })
    and every slot, columns in @stale {
      are_touched(columns, slot, number, setback)
        and (not @is_waiting[slot] or any j in @next..@queue.size { @queue[j] == slot })
    }
}

// The only change is that some starts have more stale columns, and those are now waiting.
spec fn Marks.follow(self, earlier: Marks) -> Bool {
  @stale.size == earlier.stale.size == @is_waiting.size == earlier.is_waiting.size
    and every slot, columns in earlier.stale {
      is_subset(columns, @stale[slot])
        and (@is_waiting[slot] or (@stale[slot] == columns and not earlier.is_waiting[slot]))
    }
}

// Each cheapest route that began with one of these links is stale.
spec fn Marks.have_seeds(self, closed: [Hop], number: Int, setback: Setback) -> Bool {
  every link in closed {
    has_passed(all_columns(), @stale, link.from, link.to, number, setback)
  }
}

// These columns are stale at a link's near end, wherever it begins a cheapest route.
spec fn has_passed(
  columns: u32,
  stale: [u32],
  from: Int,
  to: Int,
  number: Int,
  setback: Setback,
) -> Bool {
  0 <= from < stale.size and every k in 0..span {
    if has_column(columns, k) and is_tight(setback.before, from, to, number * span + k) {
      has_column(stale[from], k)
    }
  }
}

spec fn is_passed_back<N: Number + Cell>(
  stale: [u32],
  slot: u32,
  ways: Ways<N>,
  number: Int,
  setback: Setback,
) -> Bool {
  slot < stale.size and every way: Way<N> {
    if ways.into.holds(slot, way) {
      has_passed(stale[slot], stale, way.slot, slot, number, setback)
    }
  }
}

// A cost that isn't stale has a cheapest route with no stale cost or closed link anywhere along it.
proof fn keeps_cost<N: Number + Cell>(
  marks: Marks,
  ways: Ways<N>,
  closed: [Hop],
  number: Int,
  setback: Setback,
  from: Int,
  k: Int,
) {
  spec (graph, end) = (setback.before, number * span + k)

  require is_set_for(ways, closed, setback), marks.stale.size == graph.size()
  require marks.have_seeds(closed, number, setback),
    every slot: u32 {
      if slot < graph.size() { is_passed_back(marks.stale, slot, ways, number, setback) }
    }

  require graph.has(from), 0 <= k < span, not has_column(marks.stale[from], k)
  decreases graph.steps(from, end)

  claim setback.after.cost(from, end) == graph.cost(from, end)

  costs_no_less(setback, graph.size(), from, end)
  staying_is_free(graph, graph.size(), from)
  staying_is_free(setback.after, graph.size(), from)
  if from != end and graph.cost(from, end) is not none {
    next = graph.next(from, end)
    has_first_link(graph, from, end)
    prove is_needed(graph, u32(from), u32(next)) and ways.has(u32(from), u32(next))
    prove is_passed_back(marks.stale, u32(next), ways, number, setback)
    keeps_cost(marks, ways, closed, number, setback, next, k)
    no_link_helps(setback.after, from, next, end)
  }
}

// Only affected starts have stale columns, and the other columns' costs stay as they were.
spec fn are_stale(stale: [u32], number: Int, setback: Setback) -> Bool {
  stale.size == setback.before.size() and every slot, columns in stale {
    (columns == 0 or setback.affects(slot)) and every k in 0..span {
      has_column(columns, k)
        or setback.after.cost(slot, number * span + k)
          == setback.before.cost(slot, number * span + k)
    }
  }
}

spec fn can_forget<N: Number + Cell>(
  strip: [Line<N>],
  number: Int,
  stale: [u32],
  setback: Setback,
) -> Bool {
  setback.is_valid()
    and is_exact_strip(strip, number, setback.before)
    and are_stale(stale, number, setback)
}

// Each cell has its new cost, or else is unreachable, in an affected row, and not a place's own.
spec fn has_stale_gaps<N: Number + Cell>(
  strip: [Line<N>],
  number: Int,
  stale: [u32],
  setback: Setback,
) -> Bool {
  stale.size == setback.before.size() == setback.after.size()
    and stale.size <= strip.size
    and every from, columns in stale {
      (columns == 0 or setback.affects(from)) and every k in 0..span {
        is_exactly(strip[from][k], setback.after.cost(from, number * span + k))
          or (strip[from][k] == N.unreachable() and from != number * span + k and columns != 0)
      }
    }
}
