// The starts that a changed link affects, as a tree of their cheapest routes to its near end.
//
// Whatever the change does to a start's cost for some destination, it does to every place along the
// way to the link. So an update can work outward from the link, and leave a branch alone as soon as
// it comes to a start that doesn't change.

part proofs/tree

import ./cell { Cell, cost_in, is_exactly, stands_for, suits }
import ./proofs/changes { Edit }
import ./proofs/graph {
  Graph, at_most, has_first_link, joined, link_is_a_route, no_detour_helps, no_link_helps,
  staying_is_free,
}
import ./layout { Hop }
import ./matrix { Column, Line, Matrix, columns_where, span }
import ./quads { Way, next_quad, visit, visited_all }
import ./ways { Ways }

// Its children are together in the list of starts.
pub data Start<N> { slot: u32, first_child: u32, children: u32, to_fork: N }

// The first start is the fork, which is the place that the link leaves. `to_fork` is by slot, and
// is unreachable for a place that isn't affected.
pub type Tree<N> {
  pub readonly starts: List<Start<N>>,
  pub readonly to_fork: List<N>,
  family: ProofOnly<Family>,
}

// For each slot, its position in the list of starts, or -1, and the slot of its parent.
pub spec data Family { positions: List<Int>, parents: List<Int> }

pub spec fn Tree.has<N: Number + Cell>(self, slot: Int) -> Bool {
  0 <= slot < @to_fork.size and @to_fork[slot] != N.unreachable()
}

// Whether the way over the link to its far end is as cheap from this start as any other.
pub spec fn is_affected(graph: Graph, link: Hop, start: Int) -> Bool {
  graph.cost(start, link.from) is some(near)
    and at_most(near + link.cost, graph.cost(start, link.to))
}

// A cheapest route from `start` to `end` passes through `middle`.
pub spec fn passes(graph: Graph, start: Int, middle: Int, end: Int) -> Bool {
  graph.cost(start, end) is not none
    and graph.cost(start, end) == joined(graph.cost(start, middle), graph.cost(middle, end))
}

// It has the starts that the link affects, and each one's route to the fork passes its parent.
pub spec fn Tree.is_for<N: Number + Cell>(self, graph: Graph, link: Hop) -> Bool {
  @is_whole()
    and @fork() == link.from
    and are_costs_to_fork(@to_fork, graph, link)
    and every slot in 0..graph.size() {
      if @has(slot) and slot != link.from {
        @has(@parent(slot)) and passes(graph, slot, @parent(slot), link.from)
      }
    }
}

// Returns the starts that reach the link's far end as cheaply over it as in any other way. The
// link's own start must be one.
pub fn Tree.new<N: Number + Cell>(
  costs: Matrix<N>,
  ways: Ways<N>,
  link: Hop,
  edited: ProofOnly<Edit>,
) -> Tree<N> {
  proved require ways.are_ready(costs, edited) and link.from == edited.from and link.to == edited.to
  proved require at_most(link.cost, edited.before.cost(link.from, link.to))
  claim result.is_for(edited.before, link)

  proof staying_is_free(edited.before, edited.before.size(), link.from)
  grown(costs_to_fork(costs, link, proof_only(edited.before)), ways, link, edited)
}

fn costs_to_fork<N: Number + Cell>(
  costs: Matrix<N>,
  link: Hop,
  graph: ProofOnly<Graph>,
) -> List<N> {
  proved require costs.is_exact(graph) and graph.has(link.from) and graph.has(link.to)
  claim are_costs_to_fork(result, graph, link)

  (forks, ends) = (costs.strip(link.from / span), costs.strip(link.to / span))
  prove every start in 0..graph.size() {
    is_exactly(forks[start][link.from % span], graph.cost(start, link.from))
      and is_exactly(ends[start][link.to % span], graph.cost(start, link.to))
  }

  var to_fork = List.filled(costs.places, N.unreachable())
  to_fork.parallel_chunks(512, (first, edit part) => {
    for at, edit cell in part {
      (near, far) = (forks[first + at][link.from % span], ends[first + at][link.to % span])
      known = if far == N.unreachable() { Int.max_value() } else { far.widened() }
      cell = if near.widened() + link.cost <= known { near } else { N.unreachable() }
    }
  })

  to_fork
}

// This is breadth first, and strikes each start out as it's found.
fn grown<N: Number + Cell>(
  take to_fork: List<N>,
  ways: Ways<N>,
  link: Hop,
  edited: ProofOnly<Edit>,
) -> Tree<N> {
  spec graph = edited.before
  proved require edited.is_valid()
    and link.from == edited.from
    and link.to == edited.to
    and suits<N>(edited.after)
  proved require ways.are_in(edited.after) and ways.are_enough_but(graph, link.from, link.to)
  proved require graph.size() < 1 << 32
  proved require are_costs_to_fork(to_fork, graph, link) and cost_in(to_fork[link.from]) == 0
  claim result.is_for(graph, link)

  fork = Start { slot: link.from, first_child: 0, children: 0, to_fork: N.narrowed(0) }
  var starts = List.filled(to_fork.size + 1, fork), unseen = copy to_fork, next = 0, end = 1
  unseen[link.from] = N.unreachable()
  spec nobody = to_fork.map(_ => -1)
  spec var family = Family { positions: nobody.with_item_at(link.from, 0), parents: nobody }
  while next < end {
    invariant 0 <= next <= end and is_growing(starts, end, unseen, to_fork, family, graph, link)
    invariant are_adopted(starts, next, end, family)
    invariant every slot, at in family.positions {
      if 0 <= at < next { has_all_children(slot, family, graph, link) }
    }

    (parent, first_child) = (starts[next], end)
    spec earlier = family
    for nth in 0..ways.into.count(parent.slot) {
      invariant first_child <= end
        and is_growing(starts, end, unseen, to_fork, family, graph, link)
        and starts[next] == parent
      invariant are_adopted(starts, next, first_child, family) and keeps(family, earlier)
      invariant every at in first_child..end { family.parents[starts[at].slot] == parent.slot }
      invariant every way: Way<N> {
        if ways.into.holds_before(parent.slot, nth, 0, way) { not is_child(way, parent, unseen) }
      }

      quad = ways.into.quad(parent.slot, nth)
      for k in 0..4 {
        invariant first_child <= end
          and is_growing(starts, end, unseen, to_fork, family, graph, link)
          and starts[next] == parent
        invariant are_adopted(starts, next, first_child, family) and keeps(family, earlier)
        invariant every at in first_child..end { family.parents[starts[at].slot] == parent.slot }
        invariant every way: Way<N> {
          if ways.into.holds_before(parent.slot, nth, k, way) { not is_child(way, parent, unseen) }
        }

        (slot, cost) = (quad.slots[k], unseen[quad.slots[k]])
        is_new = (cost != N.unreachable()) & (cost == parent.to_fork.plus(quad.costs[k]))
        proof {
          visit(ways.into, parent.slot, nth, k)
          if is_new { child_passes_parent(quad.way(k), parent, cost, edited) }
        }

        spec family = if is_new {
          Family {
            positions: family.positions.with_item_at(slot, end),
            parents: family.parents.with_item_at(slot, parent.slot),
          }
        } else {
          family
        }

        unseen[slot] = if is_new { N.unreachable() } else { cost }
        starts[end] = Start { slot, first_child: 0, children: 0, to_fork: cost }
        end += Int(is_new)
      }

      proof next_quad(ways.into, parent.slot, nth)
    }

    proof {
      visited_all(ways.into, parent.slot)
      found_all_children(ways, parent, unseen, to_fork, family, link, edited)
    }

    starts[next] = Start {
      ..parent,
      first_child: u32(first_child),
      children: u32(end - first_child),
    }

    next += 1
  }

  prove every slot in 0..graph.size() {
    if is_affected(graph, link, slot) { family.positions[slot] >= 0 }
  } by {
    is_reached(slot, family, graph, link)
  }

  starts.truncate(end)
  Tree { starts, to_fork, family: proof_only(family) }
}

// Passes each cell of the starts' lines through `changed`, with its column and its start's cost to
// the fork, and returns the slots whose lines changed. It skips the children of a start that
// doesn't change, so those mustn't either.
pub inline fn Tree.walk<N: Number + Cell>(
  self,
  edit strip: [Line<N>],
  changed: pure fn(Column, N, N) -> N,
) -> List<u32> {
  spec before = old strip
  proved require @is_whole() and @to_fork.size <= before.size
  proved require every slot in 0..@to_fork.size {
    every k in 0..span {
      now = changed(k, before[slot][k], @to_fork[slot])
      above = @parent(slot)
      if @has(slot) and now != before[slot][k] {
        changed(k, now, @to_fork[slot]) == now
          and (slot == @fork()
            or (@has(above) and changed(k, before[above][k], @to_fork[above]) != before[above][k]))
      }
    }
  }

  claim strip.size == before.size and every slot in 0..strip.size {
    every k in 0..span {
      strip[slot][k]
        == if @has(slot) { changed(k, before[slot][k], @to_fork[slot]) } else { before[slot][k] }
    }
  }

  claim every slot in result { @has(slot) }
  claim every slot in 0..strip.size {
    strip[slot] == before[slot] or any listed in result { listed == slot }
  }

  prove every at in 1..@starts.size {
    slot = @starts[at].slot
    @has(@parent(slot))
      and (changed_line(before[slot], @to_fork[slot], changed) == before[slot]
        or changed_line(before[@parent(slot)], @to_fork[@parent(slot)], changed)
          != before[@parent(slot)])
  }

  var queue = List.filled(@starts.size + 4, u32(0)), next = 0, end = 1, kept = 0
  while next < end {
    invariant 0 <= kept <= next <= end <= queue.size and strip.size == before.size
    invariant every slot in 0..strip.size {
      strip[slot] == before[slot]
        or (@has(slot)
          and strip[slot] == changed_line(before[slot], @to_fork[slot], changed)
          and any j in 0..kept { queue[j] == slot })
    }

    invariant every at in 0..@starts.size {
      slot = @starts[at].slot
      strip[slot] == changed_line(before[slot], @to_fork[slot], changed)
        or (at > 0
          and strip[@parent(slot)]
            != changed_line(before[@parent(slot)], @to_fork[@parent(slot)], changed))
        or any j in next..end { queue[j] == at }
    }

    start = @starts[queue[next]]
    next += 1
    line = changed_line(strip[start.slot], start.to_fork, changed)
    prove line == changed_line(before[start.slot], @to_fork[start.slot], changed)
    if columns_where(k => line[k] != strip[start.slot][k]) == 0 {
      prove line == strip[start.slot]
      continue
    }

    strip[start.slot] = line
    queue[kept] = start.slot
    kept += 1
    spec (waiting, first) = (queue, end)
    for child in start.first_child..start.first_child + start.children {
      invariant end == first + child - start.first_child
        and end <= queue.size
        and queue.size == waiting.size

      strip.prefetch(@starts[child].slot)
      queue[end] = child
      end += 1
    }

    prove every j in 0..first { queue[j] == waiting[j] }
    prove every child in start.first_child..start.first_child + start.children {
      queue[first + child - start.first_child] == child
    }
  }

  prove every at in 0..@starts.size {
    strip[@starts[at].slot]
      == changed_line(before[@starts[at].slot], @to_fork[@starts[at].slot], changed)
  }

  queue.truncate(kept)
  queue
}

inline fn changed_line<N: Number>(
  line: Line<N>,
  to_fork: N,
  changed: pure fn(Column, N, N) -> N,
) -> Line<N> {
  claim every k in 0..span { result[k] == changed(k, line[k], to_fork) }

  var now = line
  for k in 0..span { now[k] = changed(k, line[k], to_fork) }
  now
}
