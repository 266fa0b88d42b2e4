// Updates the costs after a link has been closed or made dearer.
//
// Only a pair with a cheapest route over that link can change. So only the starts that have such a
// route are recomputed, and only in the strips where they have one.

part proofs/dearer

import parallel
import ./cell { Cell, adds_up, is_exactly, stands_for, suits }
import ./proofs/changes { Edit, Setback, after_dearer, edit_keeps_calm, taking_affects }
import ./proofs/graph { at_most, link_is_a_route, no_detour_helps, no_link_helps, staying_is_free }
import ./layout { Hop, Layout }
import ./lines { all_columns, cleared, tight_columns, without }
import ./matrix {
  Line, Matrix, Report, StripJob, are_in_order, exact_at, free_stays, has_column, is_exact_strip,
  span,
}
import ./network { Network }
import ./search { can_search, has_gaps_in, has_only_gaps, is_among }
import ./tree { Tree, is_affected, passes }
import ./work { Meter }
import ./ways { Ways, is_cheapest, is_needed }

// `link` is as it was before the change. The network already has the change, and `ways` no longer
// has the link. If a cost has become too large for these cells, this returns the affected starts,
// which are to be passed to `finish`.
pub fn update<N: Number + Cell>(
  edit costs: Matrix<N>,
  edit ways: Ways<N>,
  network: Network,
  layout: Layout,
  link: Hop,
  edited: ProofOnly<Edit>,
  edit meter: Meter,
) -> List<u32>? {
  spec graph = edited.after
  proved require ways.are_ready(costs, edited)
    and is_dearer(edited, link)
    and graph == layout.graph(network)
  claim ways.are_in(graph)
  claim if result is some(starts) {
    N.may_overflow() and is_unfinished(costs, starts, edited.setback())
  } else {
    costs.is_exact(graph) and ways.are_enough(graph)
  }

  proof edit_keeps_calm(edited)
  tree = affected_starts(costs, ways, link, edited) else {
    proof nothing_changes(costs, ways, link, edited)
    return none
  }

  over = columns_over_link(costs, link, edited)
  spares = spare_links(costs, network, layout, tree, over, link, edited)
  meter.count_spares(spares.size, over, network, layout)
  ways.add(spares, proof_only(graph))
  prove every from: u32 {
    every to: u32 {
      if is_needed(graph, from, to) { ways.has(from, to) }
    }
  } by {
    needed_or_spare(edited, link, from, to)
  }

  if recompute(edit costs, ways, tree, over, link, edited, edit meter) {
    starts = tree.starts.map(start => start.slot)
    proof lists_affected(tree, starts, link, edited)
    return starts
  }

  needless = spares.filter(spare => not is_cheapest(spare, costs))
  prove every spare in needless { not is_needed(graph, spare.from, spare.to) } by {
    exact_at(costs, graph, spare.from, spare.to)
  }

  ways.remove(needless, proof_only(graph))
  none
}

// Works out the costs that overflowed in these starts' rows, now that the cells are wider. `floors`
// is for `search.repair`.
pub fn finish<N: Number + Cell>(
  edit costs: Matrix<N>,
  ways: Ways<N>,
  starts: [u32],
  floors: [N],
  setback: ProofOnly<Setback>,
) {
  proved require not N.may_overflow()
    and can_search(ways, setback.after)
    and is_unfinished(costs, starts, setback)
  claim costs.is_exact(setback.after)

  strips = costs.all_strips()
  _ = costs.edit_strips(strips, Finishing { ways, starts, floors, setback })
  prove every number in 0..costs.strip_count() {
    is_exact_strip(costs.strip_at(strips[number]), number, setback.after)
  }
}

type Finishing<N> { ways: read Ways<N>, starts: [u32], floors: [N], setback: ProofOnly<Setback> }

Finishing<N: Number + Cell> is StripJob<N> {
  fn run(self, number: u32, edit strip: [Line<N>]) -> Report {
    search.repair(edit strip, @ways, @starts, all_columns(), @floors, number, @setback)
  }

  spec fn can_run(self, number: Int, strip: [Line<N>]) -> Bool {
    opaque

    not N.may_overflow()
      and @setback.before.size() == @setback.after.size()
      and can_search(@ways, @setback.after)
      and has_only_gaps(strip, number, @starts, @setback.after)
      and every slot in @starts { @setback.affects(slot) }
  }

  spec fn has_run(
    self,
    number: Int,
    _before: [Line<N>],
    after: [Line<N>],
    _report: Report,
  ) -> Bool {
    opaque

    is_exact_strip(after, number, @setback.after)
  }
}

// Returns the places that have a cheapest route over the link, or none if there aren't any.
fn affected_starts<N: Number + Cell>(
  costs: Matrix<N>,
  ways: Ways<N>,
  link: Hop,
  edited: ProofOnly<Edit>,
) -> Tree<N>? {
  proved require ways.are_ready(costs, edited) and is_dearer(edited, link)
  claim (result is none)
    == (link.from == link.to or edited.before.cost(link.from, link.to) != link.cost)
  claim if result is some(tree) { tree.is_for(edited.before, link) }

  if link.from == link.to or costs.cost(link.from, link.to) != link.cost { return none }
  Tree.new(costs, ways, link, edited)
}

// Returns the columns of each strip in which the link's own start has a cheapest route over it.
simd fn columns_over_link<N: Number + Cell>(
  costs: Matrix<N>,
  link: Hop,
  edited: ProofOnly<Edit>,
) -> List<u32> {
  proved require costs.is_exact(edited.before)
    and is_dearer(edited, link)
    and edited.before.cost(link.from, link.to) == link.cost
  claim result.size == costs.strip_count()
    and every number, columns in result { are_over_link(columns, number, edited) }

  proof exact_at(costs, edited.before, link.from, link.to)
  proof staying_is_free(edited.before, edited.before.size(), link.from)
  var over = List<u32>()
  (row, onward) = (costs.row(link.from), costs.row(link.to))
  cost = N.narrowed(link.cost)
  for number, line in row {
    invariant over.size == number
      and every done, columns in over { are_over_link(columns, done, edited) }

    prove is_exact_strip(costs.strip_at(number), number, edited.before)
    over.push(tight_columns(line, onward[number], cost))
  }

  over
}

// Returns whether a cost has become too large for the cells.
fn recompute<N: Number + Cell>(
  edit costs: Matrix<N>,
  ways: Ways<N>,
  tree: Tree<N>,
  over: [u32],
  link: Hop,
  edited: ProofOnly<Edit>,
  edit meter: Meter,
) -> Bool {
  spec graph = edited.after
  proved require costs.is_exact(edited.before) and is_set_for(ways, tree, link, edited)
  proved require over.size == costs.strip_count()
    and every number, columns in over { are_over_link(columns, number, edited) }
  claim if result {
    N.may_overflow() and costs.places == graph.size() and every number in 0..costs.strip_count() {
      is_nearly_exact(costs.strip_at(number), number, edited)
    }
  } else {
    costs.is_exact(graph)
  }

  var strips = List<u32>()
  for number, columns in over {
    invariant are_in_order(strips, number)
    invariant every done in 0..number {
      is_among(done, strips) or is_exact_strip(costs.strip_at(done), done, graph)
    }

    proof if columns == 0 { keeps_strip(costs.strip_at(number), number, link, edited) }
    if columns != 0 { strips.push(u32(number)) }
  }

  reports = costs.edit_strips(strips, Recomputing { ways, tree, over, link, edited })
  prove every j, number in strips {
    if reports[j].has_overflowed {
      N.may_overflow() and is_nearly_exact(costs.strip_at(number), number, edited)
    } else {
      is_exact_strip(costs.strip_at(number), number, graph)
    }
  }

  meter.count_update(tree, ways, reports)
  reports.any(report => report.has_overflowed)
}

type Recomputing<N> {
  ways: read Ways<N>,
  tree: read Tree<N>,
  over: [u32],
  link: Hop,
  edited: ProofOnly<Edit>,
}

Recomputing<N: Number + Cell> is StripJob<N> {
  fn run(self, number: u32, edit strip: [Line<N>]) -> Report {
    recompute_strip(edit strip, number, @ways, @tree, @over[number], @link, @edited)
  }

  spec fn can_run(self, number: Int, strip: [Line<N>]) -> Bool {
    opaque

    is_set_for(@ways, @tree, @link, @edited)
      and is_exact_strip(strip, number, @edited.before)
      and 0 <= number < @over.size
      and are_over_link(@over[number], number, @edited)
  }

  spec fn has_run(self, number: Int, _before: [Line<N>], after: [Line<N>], report: Report) -> Bool {
    opaque

    if report.has_overflowed {
      N.may_overflow() and is_nearly_exact(after, number, @edited)
    } else {
      is_exact_strip(after, number, @edited.after)
    }
  }
}

fn recompute_strip<N: Number + Cell>(
  edit strip: [Line<N>],
  number: u32,
  ways: Ways<N>,
  tree: Tree<N>,
  over: u32,
  link: Hop,
  edited: ProofOnly<Edit>,
) -> Report {
  spec graph = edited.after
  proved require is_set_for(ways, tree, link, edited)
    and is_exact_strip(strip, number, edited.before)
    and are_over_link(over, number, edited)
  claim if result.has_overflowed {
    N.may_overflow() and is_nearly_exact(strip, number, edited)
  } else {
    is_exact_strip(strip, number, graph)
  }

  risen = without_ties(over, strip, number, ways, tree, link, edited)
  stale = forget(edit strip, number, tree, risen, link, edited)
  setback: ProofOnly<Setback> = proof_only(edited.setback())
  prove every slot in stale { setback.affects(slot) } by { taking_affects(edited, slot) }
  var report = search.repair(edit strip, ways, stale, risen, tree.to_fork, number, setback)
  report.effort.quads_read += ways.out_of.count(link.from)
  report.effort.starts_forgotten += stale.size
  report
}

// A destination that costs no more from the link's own start costs no more from anywhere. So those
// that it reaches as cheaply through an unaffected place are left out, as most are if routes often
// tie.
simd fn without_ties<N: Number + Cell>(
  over: u32,
  strip: [Line<N>],
  number: u32,
  ways: Ways<N>,
  tree: Tree<N>,
  link: Hop,
  edited: ProofOnly<Edit>,
) -> u32 {
  proved require is_set_for(ways, tree, link, edited)
    and is_exact_strip(strip, number, edited.before)
    and are_over_link(over, number, edited)
  claim have_all_rises(result, number, edited)

  prove every k in 0..span { has_column(over, k) or is_level(number * span + k, edited) } by {
    after_dearer(edited, link.from, number * span + k)
  }

  line = strip[link.from]
  var risen = over
  for way in ways.out_of.at(link.from) {
    if tree.to_fork[way.slot] != N.unreachable() { continue }
    onward = strip[way.slot]
    prove stands_for(way.cost, edited.after.link(link.from, way.slot))
      and not is_affected(edited.before, link, way.slot)
    tied = tight_columns(line, onward, way.cost)
    prove every k in 0..span {
      if has_column(tied, k) { is_level(number * span + k, edited) }
    } by {
      has_detour(onward[k], way.cost, line[k], way.slot, number * span + k, link, edited)
    }

    risen = without(risen, tied)
  }

  risen
}

// Makes each cost unreachable that had a cheapest route over the link, and returns those starts'
// slots.
simd fn forget<N: Number + Cell>(
  edit strip: [Line<N>],
  number: u32,
  tree: Tree<N>,
  risen: u32,
  link: Hop,
  edited: ProofOnly<Edit>,
) -> List<u32> {
  spec graph = edited.before
  proved require is_dearer(edited, link)
    and tree.is_for(graph, link)
    and is_exact_strip(strip, number, graph)
  proved require have_all_rises(risen, number, edited)
  claim has_only_gaps(strip, number, result, edited.after)
    and has_gaps_in(strip, number, risen, edited.after)
  claim every slot in result { edited.is_taken(slot, edited.to) }

  // With the other columns' costs out of the way, the walk has no bits to test.
  rests = cleared(strip[link.from], without(all_columns(), risen))
  prove every k in 0..span { may_have_risen(rests[k], number * span + k, edited) } by {
    after_dearer(edited, link.from, number * span + k)
  }

  spec before = strip
  prove every start in 0..graph.size() {
    every k in 0..span {
      end = number * span + k
      is_lost = tree.has(start)
        and forgotten(before[start][k], rests[k], tree.to_fork[start]) != before[start][k]
      is_lost
          == (tree.has(start)
            and rests[k] != N.unreachable()
            and passes(graph, start, link.from, end))
        and (is_lost or edited.after.cost(start, end) == graph.cost(start, end))
    }
  } by {
    forgets_enough(
      before[start][k],
      rests[k],
      tree.to_fork[start],
      start,
      number * span + k,
      link,
      edited,
    )
  }

  prove every start in 0..graph.size() {
    every k in 0..span {
      if tree.has(start)
          and start != link.from
          and passes(graph, start, link.from, number * span + k) {
        passes(graph, tree.parent(start), link.from, number * span + k)
      }
    }
  } by {
    no_detour_helps(graph, start, tree.parent(start), number * span + k)
    no_detour_helps(graph, tree.parent(start), link.from, number * span + k)
  }

  stale = tree.walk(edit strip, (k, cell, to_fork) => forgotten(cell, rests[k], to_fork))

  free_stays(edit strip, number, tree.to_fork.size)
  proof edit_keeps_calm(edited)
  prove every start in 0..graph.size() { edited.after.cost(start, start) == 0 } by {
    staying_is_free(edited.after, graph.size(), start)
  }

  prove every slot in stale { edited.is_taken(slot, edited.to) } by {
    affected_takes_link(slot, link, edited)
  }

  stale
}

inline fn forgotten<N: Number + Cell>(cell: N, rest: N, to_fork: N) -> N {
  if (rest != N.unreachable()) & adds_up(rest, to_fork, cell) { N.unreachable() } else { cell }
}

// Returns the links that may now be needed, since a cheaper route between their ends took the
// changed link.
fn spare_links<N: Number + Cell>(
  costs: Matrix<N>,
  network: Network,
  layout: Layout,
  tree: Tree<N>,
  over: [u32],
  link: Hop,
  edited: ProofOnly<Edit>,
) -> List<Hop> {
  spec graph = edited.after
  proved require costs.is_exact(edited.before)
    and is_dearer(edited, link)
    and tree.is_for(edited.before, link)
    and graph == layout.graph(network)
  proved require over.size == costs.strip_count()
    and every number, columns in over { are_over_link(columns, number, edited) }
  claim every spare in result { graph.link(spare.from, spare.to) == spare.cost }
  claim every to in 0..graph.size() { has_spares(result, to, edited) }

  to_fork = layout.slots.map(slot => tree.to_fork[slot])
  found = parallel.filled_by(
    over.size,
    number => spares_of_strip(
      u32(number),
      over[number],
      to_fork,
      costs,
      network,
      layout,
      link,
      edited,
    ),
  )
  prove every to in 0..graph.size() {
    has_spares(found[to / span], to / span * span + to % span, edited)
  }

  found.flatten()
}

// Does that for the links into one strip's places. Here `to_fork` is by place.
fn spares_of_strip<N: Number + Cell>(
  number: u32,
  over: u32,
  to_fork: [N],
  costs: Matrix<N>,
  network: Network,
  layout: Layout,
  link: Hop,
  edited: ProofOnly<Edit>,
) -> List<Hop> {
  spec graph = edited.after
  proved require costs.is_exact(edited.before)
    and is_dearer(edited, link)
    and graph == layout.graph(network)
  proved require are_by_place(to_fork, layout, link, edited) and are_over_link(over, number, edited)
  claim every spare in result { graph.link(spare.from, spare.to) == spare.cost }
  claim every k in 0..span { has_spares(result, number * span + k, edited) }

  var spares = List<Hop>()
  for k in 0..span {
    if (over >> k) & 1 == 0 {
      prove every from in 0..graph.size() { not edited.is_taken(from, number * span + k) } by {
        taken_by_parts(from, number * span + k, link, edited)
      }

      continue
    }

    slot = number * span + u32(k)
    proof exact_at(costs, edited.before, link.from, slot)
    rest = costs.cell(link.from, slot)
    spares.append(spares_into(slot, rest, to_fork, costs, network, layout, link, edited))
  }

  spares
}

// `rest` is this slot's cost from the link's own start.
inline fn spares_into<N: Number + Cell>(
  slot: u32,
  rest: N,
  to_fork: [N],
  costs: Matrix<N>,
  network: Network,
  layout: Layout,
  link: Hop,
  edited: ProofOnly<Edit>,
) -> List<Hop> {
  spec graph = edited.after
  proved require costs.is_exact(edited.before)
    and is_dearer(edited, link)
    and graph == layout.graph(network)
  proved require are_by_place(to_fork, layout, link, edited)
    and is_exactly(rest, edited.before.cost(link.from, slot))
  claim every spare in result { graph.link(spare.from, spare.to) == spare.cost }
  claim has_spares(result, slot, edited)

  var spares = List<Hop>()
  to = layout.places[slot]
  inlets = network.inlets[to]
  for done, inlet in inlets {
    invariant every spare in spares { graph.link(spare.from, spare.to) == spare.cost }
    invariant every i in 0..done {
      0 <= inlets[i].from < layout.slots.size
        and if is_spare(layout.slots[inlets[i].from], slot, edited) {
          any spare in spares {
            spare.from == layout.slots[inlets[i].from] and spare.to == slot
          }
        }
    }

    proof taken_by_parts(layout.slots.get(inlet.from) else 0, slot, link, edited)
    if to_fork[inlet.from] == N.unreachable() or inlet.from == to { continue }
    other = layout.hop(inlet.from, to, inlet.cost)
    cell = costs.cell(other.from, slot)
    proof exact_at(costs, edited.before, other.from, slot)
    prove cell == costs.at(other.from, slot)
      and graph.link(other.from, slot) == other.cost
      and other.to == slot
    if adds_up(rest, to_fork[inlet.from], cell) and other.cost > cell.widened() {
      spares.push(other)
    }
  }

  spares
}
