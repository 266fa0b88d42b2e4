// Updates the costs after a link has been closed or made dearer.
//
// Only a pair with a cheapest route over that link can change. So only the starts that have such a
// route are recomputed, and only in the strips where they have one.

part proofs/dearer

import parallel
import ./cell { Cell, adds_up, is_exactly, stands_for, suits }
import ./proofs/changes { Edit, Setback, after_dearer, stays_calm, taking_affects }
import ./proofs/graph {
  Graph, at_most, has_first_link, link_is_a_route, no_detour_helps, no_link_helps, staying_is_free,
}
import ./layout { Hop, Layout }
import ./matrix {
  Line, Matrix, Report, StripJob, are_in_order, exact_at, free_stays, is_exact_strip, reachable,
  span,
}
import ./network { Network }
import ./search { can_search, has_only_gaps, is_among, is_capped_strip, loses_nothing }
import ./tree { Tree, is_affected, passes }
import ./work
import ./ways { Ways, is_cheapest, is_needed }

// `link` is as it was before the change. The network already has the change, and `ways` no longer
// has the link. If a cost has become too large for these cells, this returns the affected starts,
// which are to be passed to `finish`.
pub fn update<N: Number + Cell>(
  edit costs: Matrix<N>,
  edit ways: Ways<N>,
  network: Network,
  layout: Layout,
  link: Hop,
  change: ProofOnly<Edit>,
  edit spent: Int,
) -> List<u32>? {
  spec graph = change.after
  proved require ways.are_ready(costs, change)
    and is_dearer(change, link)
    and graph == layout.graph(network)
  claim ways.are_in(graph)
  claim if result is some(starts) {
    N.may_overflow() and is_unfinished(costs, starts, change.setback())
  } else {
    costs.is_exact(graph) and ways.are_enough(graph)
  }

  proof stays_calm(change)
  tree = affected_starts(costs, ways, link, change) else {
    proof nothing_changes(costs, ways, link, change)
    return none
  }

  was = costs_over_link(costs, link, change)
  spares = spare_links(costs, network, layout, tree, was, link, change)
  spent += work.of_spares(spares.size, was, network, layout)
  ways.add(spares, proof_only(graph))
  prove every from: u32 {
    every to: u32 {
      if is_needed(graph, from, to) { ways.has(from, to) }
    }
  } by {
    needed_or_spare(change, link, from, to)
  }

  if recompute(edit costs, ways, tree, was, link, change, edit spent) {
    starts = tree.starts.map(start => start.slot)
    proof lists_affected(tree, starts, link, change)
    return starts
  }

  needless = spares.filter(spare => not is_cheapest(spare, costs))
  prove every spare in needless { not is_needed(graph, spare.from, spare.to) } by {
    exact_at(costs, graph, spare.from, spare.to)
  }

  ways.remove(needless, proof_only(graph))
  none
}

// Works out the costs that overflowed in these starts' rows, now that the cells are wider. `floors`
// is for `search.repair`.
pub fn finish<N: Number + Cell>(
  edit costs: Matrix<N>,
  ways: Ways<N>,
  starts: [u32],
  floors: [N],
  change: ProofOnly<Setback>,
) {
  proved require not N.may_overflow()
    and can_search(ways, change.after)
    and is_unfinished(costs, starts, change)
  claim costs.is_exact(change.after)

  strips = costs.all_strips()
  _ = costs.edit_strips(strips, Finishing { ways, starts, floors, change })
  prove every number in 0..costs.strip_count() {
    is_exact_strip(costs.strip_at(strips[number]), number, change.after)
  }
}

type Finishing<N> { ways: read Ways<N>, starts: [u32], floors: [N], change: ProofOnly<Setback> }

Finishing<N: Number + Cell> is StripJob<N> {
  fn run(self, number: u32, edit strip: [Line<N>]) -> Report {
    Report { lines: search.repair(edit strip, @ways, @starts, @floors, number, @change) }
  }

  spec fn can_run(self, number: Int, strip: [Line<N>]) -> Bool {
    opaque

    not N.may_overflow()
      and @change.before.size() == @change.after.size()
      and can_search(@ways, @change.after)
      and has_only_gaps(strip, number, @starts, @change.after)
      and every slot in @starts { @change.affects(slot) }
  }

  spec fn has_run(
    self,
    number: Int,
    _before: [Line<N>],
    after: [Line<N>],
    _report: Report,
  ) -> Bool {
    opaque

    is_exact_strip(after, number, @change.after)
  }
}

// Returns the places that have a cheapest route over the link, or none if there aren't any.
fn affected_starts<N: Number + Cell>(
  costs: Matrix<N>,
  ways: Ways<N>,
  link: Hop,
  change: ProofOnly<Edit>,
) -> Tree<N>? {
  proved require ways.are_ready(costs, change) and is_dearer(change, link)
  claim (result is none)
    == (link.from == link.to or change.before.cost(link.from, link.to) != link.cost)
  claim if result is some(tree) { tree.is_for(change.before, link) }

  if link.from == link.to or costs.cost(link.from, link.to) != link.cost { return none }
  Tree.new(costs, ways, link, change)
}

// Returns the row of the link's own start, in which the only destinations that are reachable are
// those that have a cheapest route over the link.
simd fn costs_over_link<N: Number + Cell>(
  costs: Matrix<N>,
  link: Hop,
  change: ProofOnly<Edit>,
) -> List<Line<N>> {
  proved require costs.is_exact(change.before)
    and is_dearer(change, link)
    and change.before.cost(link.from, link.to) == link.cost
  claim result.size == costs.strip_count()
    and every number, line in result { is_over_link(line, number, change) }

  proof exact_at(costs, change.before, link.from, link.to)
  proof staying_is_free(change.before, change.before.size(), link.from)
  var lines = List<Line<N>>()
  (row, rests) = (costs.row(link.from), costs.row(link.to))
  cost = N.narrowed(link.cost)
  for number, known in row {
    invariant lines.size == number
      and every done, line in lines { is_over_link(line, done, change) }

    var line = copy known
    for k in 0..span {
      line[k] = if adds_up(rests[number][k], cost, known[k]) { known[k] } else { N.unreachable() }
    }

    prove is_exact_strip(costs.strip_at(number), number, change.before)

    lines.push(line)
  }

  lines
}

// Returns whether a cost has become too large for the cells.
fn recompute<N: Number + Cell>(
  edit costs: Matrix<N>,
  ways: Ways<N>,
  tree: Tree<N>,
  was: [Line<N>],
  link: Hop,
  change: ProofOnly<Edit>,
  edit spent: Int,
) -> Bool {
  spec graph = change.after
  proved require costs.is_exact(change.before) and is_set_for(ways, tree, link, change)
  proved require was.size == costs.strip_count()
    and every number, line in was { is_over_link(line, number, change) }
  claim if result {
    N.may_overflow() and costs.places == graph.size() and every number in 0..costs.strip_count() {
      is_nearly_exact(costs.strip_at(number), number, change)
    }
  } else {
    costs.is_exact(graph)
  }

  var strips = List<u32>()
  for number, line in was {
    invariant are_in_order(strips, number)
    invariant every done in 0..number {
      is_among(done, strips) or is_exact_strip(costs.strip_at(done), done, graph)
    }

    proof if reachable(line) == 0 {
      keeps_strip(costs.strip_at(number), number, line, link, change)
    }

    if reachable(line) != 0 { strips.push(u32(number)) }
  }

  reports = costs.edit_strips(strips, Recomputing { ways, tree, was, link, change })
  prove every j, number in strips {
    if reports[j].has_overflowed {
      N.may_overflow() and is_nearly_exact(costs.strip_at(number), number, change)
    } else {
      is_exact_strip(costs.strip_at(number), number, graph)
    }
  }

  spent += work.of_tree(tree, ways, strips.size) + work.of_strips<N>(reports)
  reports.any(report => report.has_overflowed)
}

type Recomputing<N> {
  ways: read Ways<N>,
  tree: read Tree<N>,
  was: [Line<N>],
  link: Hop,
  change: ProofOnly<Edit>,
}

Recomputing<N: Number + Cell> is StripJob<N> {
  fn run(self, number: u32, edit strip: [Line<N>]) -> Report {
    recompute_strip(edit strip, number, @ways, @tree, @was[number], @link, @change)
  }

  spec fn can_run(self, number: Int, strip: [Line<N>]) -> Bool {
    opaque

    is_set_for(@ways, @tree, @link, @change)
      and is_exact_strip(strip, number, @change.before)
      and 0 <= number < @was.size
      and is_over_link(@was[number], number, @change)
  }

  spec fn has_run(self, number: Int, _before: [Line<N>], after: [Line<N>], report: Report) -> Bool {
    opaque

    if report.has_overflowed {
      N.may_overflow() and is_nearly_exact(after, number, @change)
    } else {
      is_exact_strip(after, number, @change.after)
    }
  }
}

fn recompute_strip<N: Number + Cell>(
  edit strip: [Line<N>],
  number: u32,
  ways: Ways<N>,
  tree: Tree<N>,
  was: Line<N>,
  link: Hop,
  change: ProofOnly<Edit>,
) -> Report {
  spec graph = change.after
  proved require is_set_for(ways, tree, link, change)
    and is_exact_strip(strip, number, change.before)
    and is_over_link(was, number, change)
  claim if result.has_overflowed {
    N.may_overflow() and is_nearly_exact(strip, number, change)
  } else {
    is_exact_strip(strip, number, graph)
  }

  risen = without_ties(was, strip, number, ways, tree, link, change)
  stale = forget(edit strip, number, tree, risen, link, change)
  spec gaps = strip
  prove every slot in stale { change.setback().affects(slot) } by { taking_affects(change, slot) }
  lines = search.repair(edit strip, ways, stale, tree.to_fork, number, proof_only(change.setback()))
    + 4 * ways.out_of.count(link.from)
    + 4 * stale.size
  if N.may_overflow() and search.has_overflowed(strip, ways, stale, risen) {
    return Report { has_overflowed: true, lines }
  }

  prove every from in 0..graph.size() {
    every k in 0..span {
      is_exactly(strip[from][k], graph.cost(from, number * span + k))
    }
  } by {
    if N.may_overflow() {
      nothing_overflowed(strip, gaps, number, ways, stale, risen, graph, from, k)
    }
  }

  Report { lines }
}

// A destination that costs no more from the link's own start costs no more from anywhere. So those
// that it reaches as cheaply through an unaffected place are left out, as most are if routes often
// tie.
simd fn without_ties<N: Number + Cell>(
  was: Line<N>,
  strip: [Line<N>],
  number: u32,
  ways: Ways<N>,
  tree: Tree<N>,
  link: Hop,
  change: ProofOnly<Edit>,
) -> Line<N> {
  proved require is_set_for(ways, tree, link, change)
    and is_exact_strip(strip, number, change.before)
    and is_over_link(was, number, change)
  claim every k in 0..span { may_have_risen(result[k], number * span + k, change) }

  prove every k in 0..span { may_have_risen(was[k], number * span + k, change) } by {
    after_dearer(change, link.from, number * span + k)
  }

  var kept = was
  for way in ways.out_of.at(link.from) {
    if tree.to_fork[way.slot] != N.unreachable() { continue }
    onward = strip[way.slot]
    prove stands_for(way.cost, change.after.link(link.from, way.slot))
      and not is_affected(change.before, link, way.slot)
    prove every k in 0..span {
      if adds_up(onward[k], way.cost, was[k]) {
        may_have_risen(N.unreachable(), number * span + k, change)
      }
    } by {
      has_detour(onward[k], way.cost, was[k], way.slot, number * span + k, link, change)
    }

    for k in 0..span {
      kept[k] = if adds_up(onward[k], way.cost, was[k]) { N.unreachable() } else { kept[k] }
    }
  }

  kept
}

// Makes each cost unreachable that had a cheapest route over the link, and returns those starts'
// slots.
simd fn forget<N: Number + Cell>(
  edit strip: [Line<N>],
  number: u32,
  tree: Tree<N>,
  risen: Line<N>,
  link: Hop,
  change: ProofOnly<Edit>,
) -> List<u32> {
  spec graph = change.before
  proved require is_dearer(change, link)
    and tree.is_for(graph, link)
    and is_exact_strip(strip, number, graph)
  proved require every k in 0..span { may_have_risen(risen[k], number * span + k, change) }
  claim has_only_gaps(strip, number, result, change.after)
    and has_gaps_in(strip, number, risen, change.after)
  claim every slot in result { change.is_taken(slot, change.to) }

  spec before = strip
  prove every start in 0..graph.size() {
    every k in 0..span {
      end = number * span + k
      is_lost = tree.has(start)
        and forgotten(before[start][k], risen[k], tree.to_fork[start]) != before[start][k]
      is_lost
          == (tree.has(start)
            and risen[k] != N.unreachable()
            and passes(graph, start, link.from, end))
        and (is_lost or change.after.cost(start, end) == graph.cost(start, end))
    }
  } by {
    forgets_enough(
      before[start][k],
      risen[k],
      tree.to_fork[start],
      start,
      number * span + k,
      link,
      change,
    )
  }

  prove every start in 0..graph.size() {
    every k in 0..span {
      if tree.has(start)
          and start != link.from
          and passes(graph, start, link.from, number * span + k) {
        passes(graph, tree.parent(start), link.from, number * span + k)
      }
    }
  } by {
    no_detour_helps(graph, start, tree.parent(start), number * span + k)
    no_detour_helps(graph, tree.parent(start), link.from, number * span + k)
  }

  stale = tree.walk(edit strip, (k, cell, to_fork) => forgotten(cell, risen[k], to_fork))

  free_stays(edit strip, number, tree.to_fork.size)
  proof stays_calm(change)
  prove every start in 0..graph.size() { change.after.cost(start, start) == 0 } by {
    staying_is_free(change.after, graph.size(), start)
  }

  prove every slot in stale { change.is_taken(slot, change.to) } by {
    affected_takes_link(slot, link, change)
  }

  stale
}

inline fn forgotten<N: Number + Cell>(cell: N, risen: N, to_fork: N) -> N {
  if (risen != N.unreachable()) & adds_up(risen, to_fork, cell) { N.unreachable() } else { cell }
}

// Returns the links that may now be needed, since a cheaper route between their ends took the
// changed link.
fn spare_links<N: Number + Cell>(
  costs: Matrix<N>,
  network: Network,
  layout: Layout,
  tree: Tree<N>,
  was: [Line<N>],
  link: Hop,
  change: ProofOnly<Edit>,
) -> List<Hop> {
  spec graph = change.after
  proved require costs.is_exact(change.before)
    and is_dearer(change, link)
    and tree.is_for(change.before, link)
    and graph == layout.graph(network)
  proved require was.size == costs.strip_count()
    and every number, line in was { is_over_link(line, number, change) }
  claim every spare in result { graph.link(spare.from, spare.to) == spare.cost }
  claim every to in 0..graph.size() { has_spares(result, to, change) }

  to_fork = layout.slots.map(slot => tree.to_fork[slot])
  found = parallel.filled_by(
    was.size,
    number => spares_of_strip(
      u32(number),
      was[number],
      to_fork,
      costs,
      network,
      layout,
      link,
      change,
    ),
  )
  prove every to in 0..graph.size() {
    has_spares(found[to / span], to / span * span + to % span, change)
  }

  found.flatten()
}

// Does that for the links into one strip's places. Here `to_fork` is by place.
fn spares_of_strip<N: Number + Cell>(
  number: u32,
  was: Line<N>,
  to_fork: [N],
  costs: Matrix<N>,
  network: Network,
  layout: Layout,
  link: Hop,
  change: ProofOnly<Edit>,
) -> List<Hop> {
  spec graph = change.after
  proved require costs.is_exact(change.before)
    and is_dearer(change, link)
    and graph == layout.graph(network)
  proved require are_by_place(to_fork, layout, link, change) and is_over_link(was, number, change)
  claim every spare in result { graph.link(spare.from, spare.to) == spare.cost }
  claim every k in 0..span { has_spares(result, number * span + k, change) }

  var spares = List<Hop>()
  for k, rest in was {
    if rest == N.unreachable() {
      prove every from in 0..graph.size() { not change.is_taken(from, number * span + k) } by {
        taken_by_parts(from, number * span + k, link, change)
      }

      continue
    }

    spares.append(
      spares_into(number * span + u32(k), rest, to_fork, costs, network, layout, link, change)
    )
  }

  spares
}

// `rest` is this slot's cost from the link's own start.
inline fn spares_into<N: Number + Cell>(
  slot: u32,
  rest: N,
  to_fork: [N],
  costs: Matrix<N>,
  network: Network,
  layout: Layout,
  link: Hop,
  change: ProofOnly<Edit>,
) -> List<Hop> {
  spec graph = change.after
  proved require costs.is_exact(change.before)
    and is_dearer(change, link)
    and graph == layout.graph(network)
  proved require are_by_place(to_fork, layout, link, change)
    and is_exactly(rest, change.before.cost(link.from, slot))
  claim every spare in result { graph.link(spare.from, spare.to) == spare.cost }
  claim has_spares(result, slot, change)

  var spares = List<Hop>()
  to = layout.places[slot]
  inlets = network.inlets[to]
  for done, inlet in inlets {
    invariant every spare in spares { graph.link(spare.from, spare.to) == spare.cost }
    invariant every i in 0..done {
      0 <= inlets[i].from < layout.slots.size
        and if is_spare(layout.slots[inlets[i].from], slot, change) {
          any spare in spares {
            spare.from == layout.slots[inlets[i].from] and spare.to == slot
          }
        }
    }

    proof taken_by_parts(layout.slots.get(inlet.from) else 0, slot, link, change)
    if to_fork[inlet.from] == N.unreachable() or inlet.from == to { continue }
    other = layout.hop(inlet.from, to, inlet.cost)
    cell = costs.cell(other.from, slot)
    proof exact_at(costs, change.before, other.from, slot)
    prove cell == costs.at(other.from, slot)
      and graph.link(other.from, slot) == other.cost
      and other.to == slot
    if adds_up(rest, to_fork[inlet.from], cell) and other.cost > cell.widened() {
      spares.push(other)
    }
  }

  spares
}
