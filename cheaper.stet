// Updates the costs after a link has been added or made cheaper, with no search.
//
// Any route that's now better goes to the link, over it, and on from its far end, and the table
// already has both of those parts. A pair can only gain if its start gains on the way to the link's
// far end, and its destination gains on the way from the near end.

part proofs/cheaper

import ./cell { Cell, capped, cost_in, extended, is_exactly, stands_for, suits }
import ./proofs/changes { Edit, after_cheaper, edit_keeps_calm }
import ./proofs/graph { at_most, joined, no_detour_helps, staying_is_free }
import ./layout { Hop }
import ./matrix {
  Effort, Line, Matrix, Report, StripJob, are_in_order, columns_where, exact_at, is_exact_strip,
  span,
}
import ./tree { Start, Tree }
import ./ways { Ways }
import ./work { Meter }

// The link mustn't close a negative loop. If a new route would be too dear for these cells, this
// changes nothing and returns false.
pub fn update<N: Number + Cell>(
  edit costs: Matrix<N>,
  ways: Ways<N>,
  link: Hop,
  edited: ProofOnly<Edit>,
  edit meter: Meter,
) -> Bool {
  proved require ways.are_ready(costs, edited) and is_cheaper(edited, link)
  claim if result { costs.is_exact(edited.after) } else { N.may_overflow() and costs == old costs }
  claim result or not fits<N>(edited)

  proof {
    edit_keeps_calm(edited)
    exact_at(costs, edited.before, link.from, link.to)
  }

  if costs.cost(link.from, link.to) is some(known) and known <= link.cost {
    prove every number in 0..costs.strip_count() {
      is_exact_strip(costs.strip_at(number), number, edited.after)
    } by {
      prove every k in 0..span { not gains(edited, link.from, number * span + k) } by {
        needs_link(edited, link, link.from, number * span + k)
        staying_is_free(edited.before, edited.before.size(), link.from)
      }

      keeps_strip(costs.strip_at(number), number, edited, link)
    }

    return true
  }

  // A start gains if it would tie over a link that cost 1 more.
  tree = Tree.new(costs, ways, Hop { ..link, cost: link.cost + 1 }, edited)
  is_new = costs.cost(link.from, link.to) is none
  if N.may_overflow() and is_new and would_overflow(costs, tree, link) {
    prove every end in 0..costs.places {
      every start in tree.starts { not (overflows(costs, link, start, end) and fits<N>(edited)) }
    } by {
      exact_at(costs, edited.before, start.slot, end)
      exact_at(costs, edited.before, link.to, end)
      after_cheaper(edited, start.slot, end)
    }

    return false
  }

  prove every start in 0..edited.before.size() {
    every end in 0..edited.before.size() {
      at_most(edited.after.cost(start, end), N.max_cost()) or edited.after.cost(start, end) is none
    }
  } by {
    exact_at(costs, edited.before, start, end)
    exact_at(costs, edited.before, link.to, end)
    after_cheaper(edited, start, end)
    no_detour_helps(edited.before, start, link.from, link.to)
    no_detour_helps(edited.before, start, link.to, end)
    exact_at(costs, edited.before, link.from, end)
    no_detour_helps(edited.before, start, link.from, end)
  }

  (strips, onward) = gaining_strips(costs, link, edited)
  reports = lower_strips(edit costs, strips, onward, tree, link, edited)
  meter.count_update(tree, ways, reports)
  if N.may_overflow() and is_new { meter.count_overflow_check(tree.starts.size, strips.size) }
  true
}

fn lower_strips<N: Number + Cell>(
  edit costs: Matrix<N>,
  strips: [u32],
  onward: [Line<N>],
  tree: Tree<N>,
  link: Hop,
  edited: ProofOnly<Edit>,
) -> List<Report> {
  proved require costs.is_exact(edited.before)
    and is_set_for(tree, link, edited)
    and are_gaining(strips, onward, costs.strip_count(), edited)
  claim costs.is_exact(edited.after)

  proof edit_keeps_calm(edited)
  prove every number in 0..costs.strip_count() {
    (any listed in strips { listed == number })
      or is_exact_strip(costs.strip_at(number), number, edited.after)
  } by {
    keeps_strip(costs.strip_at(number), number, edited, link)
  }

  reports = costs.edit_strips(strips, Lowering { tree, onward, link, edited })
  prove every j in 0..strips.size {
    is_exact_strip(costs.strip_at(strips[j]), strips[j], edited.after)
  }

  reports
}

type Lowering<N> { tree: read Tree<N>, onward: [Line<N>], link: Hop, edited: ProofOnly<Edit> }

Lowering<N: Number + Cell> is StripJob<N> {
  fn run(self, number: u32, edit strip: [Line<N>]) -> Report {
    lower(edit strip, number, @tree, @onward[number], @link, @edited)
  }

  spec fn can_run(self, number: Int, strip: [Line<N>]) -> Bool {
    opaque

    is_set_for(@tree, @link, @edited)
      and is_exact_strip(strip, number, @edited.before)
      and 0 <= number < @onward.size
      and every k in 0..span { is_onward(@onward[number][k], @edited, number * span + k) }
  }

  spec fn has_run(
    self,
    number: Int,
    _before: [Line<N>],
    after: [Line<N>],
    _report: Report,
  ) -> Bool {
    opaque

    is_exact_strip(after, number, @edited.after)
  }
}

// Whether the link makes some pair reachable at a cost that's too high for these cells.
fn would_overflow<N: Number + Cell>(costs: Matrix<N>, tree: Tree<N>, link: Hop) -> Bool {
  proved require tree.is_whole() and tree.to_fork.size == costs.places
  proved require link.from < costs.places and link.to < costs.places
  claim result == any end in 0..costs.places {
    any start in tree.starts { overflows(costs, link, start, end) }
  }

  var farthest = 0
  for start in tree.starts { farthest = max(farthest, start.to_fork.widened()) }
  prove every start in tree.starts { start.to_fork.widened() <= farthest }
  for end in 0..costs.places {
    invariant every done in 0..end {
      every start in tree.starts { not overflows(costs, link, start, done) }
    }

    // Every start already reaches whatever the fork does.
    room = N.max_cost() - link.cost - (costs.cost(link.to, u32(end)) else continue)
    if farthest <= room or costs.cost(link.from, u32(end)) is not none { continue }
    for start in tree.starts {
      if start.to_fork.widened() > room and costs.cost(start.slot, u32(end)) is none { return true }
    }
  }

  false
}

// Returns the strips in which the link's own start gains, and its costs by way of the link.
simd fn gaining_strips<N: Number + Cell>(
  costs: Matrix<N>,
  link: Hop,
  edited: ProofOnly<Edit>,
) -> (List<u32>, List<Line<N>>) {
  proved require costs.is_exact(edited.before) and is_cheaper(edited, link) and fits<N>(edited)
  claim are_gaining(result.0, result.1, costs.strip_count(), edited)

  var strips = List<u32>(), onward = List<Line<N>>()
  (row, rests) = (costs.row(link.from), costs.row(link.to))
  cost = N.narrowed(link.cost)
  for number, known in row {
    invariant are_gaining(strips, onward, number, edited)

    var line = copy rests[number]
    for k in 0..span { line[k] = extended(rests[number][k], cost) }
    prove every k in 0..span {
      is_onward(line[k], edited, number * span + k)
        and if gains(edited, link.from, number * span + k) { line[k] < known[k] }
    } by {
      onward_cell(known[k], rests[number][k], cost, link, edited, number * span + k)
    }

    if columns_where(k => line[k] < known[k]) != 0 { strips.push(u32(number)) }
    onward.push(line)
  }

  (strips, onward)
}

simd fn lower<N: Number + Cell>(
  edit strip: [Line<N>],
  number: u32,
  tree: Tree<N>,
  onward: Line<N>,
  link: Hop,
  edited: ProofOnly<Edit>,
) -> Report {
  spec graph = edited.before
  proved require is_set_for(tree, link, edited) and is_exact_strip(strip, number, graph)
  proved require every k in 0..span { is_onward(onward[k], edited, number * span + k) }
  claim is_exact_strip(strip, number, edited.after)

  prove every start in 0..graph.size() {
    every k in 0..span {
      end = number * span + k
      now = if tree.has(start) {
        min(strip[start][k], extended(onward[k], tree.to_fork[start]))
      } else {
        strip[start][k]
      }

      is_exactly(now, edited.after.cost(start, end))
        and (now != strip[start][k]) == gains(edited, start, end)
    }
  } by {
    needs_link(edited, link, start, number * span + k)
    after_cheaper(edited, start, number * span + k)
    if tree.has(start) {
      lowered_cell(
        strip[start][k],
        onward[k],
        tree.to_fork[start],
        link,
        edited,
        start,
        number * span + k,
      )
    }
  }

  prove every start in 0..graph.size() {
    every k in 0..span {
      if tree.has(start) and start != link.from and gains(edited, start, number * span + k) {
        gains(edited, tree.parent(start), number * span + k)
      }
    }
  } by {
    no_detour_helps(graph, start, tree.parent(start), number * span + k)
  }

  lowered = tree.walk(edit strip, (k, cell, to_fork) => min(cell, extended(onward[k], to_fork)))
  Report { effort: Effort { starts_lowered: lowered.size } }
}
