// Updates the costs after a link has been closed or made dearer.
//
// Only a pair with a cheapest route over that link can change. So only the starts that have such a
// route are recomputed, and only in the strips where they have one.

import parallel
import ./cell { Cell }
import ./layout { Hop, Layout }
import ./matrix { Line, Matrix, columns_where, free_stays, reachable, span }
import ./network { Network }
import ./search
import ./tree { Tree }
import ./ways { Ways, is_cheapest }

// `link` is as it was before the change. The network already has the change, and `ways` no longer
// has the link. If a cost has become too large for these cells, this returns the affected starts,
// which are to be passed to `finish`.
pub fn update<N: Number + Cell>(
  edit costs: Matrix<N>,
  edit ways: Ways<N>,
  network: Network,
  layout: Layout,
  link: Hop,
) -> List<u32>? {
  proved require ways.are_in(layout.graph(network))
  claim ways.are_in(layout.graph(network)) and costs.places == old costs.places

  tree = affected_starts(costs, ways, link) else return none
  was = costs_over_link(costs, link)
  spares = spare_links(costs, ways, network, layout, tree, was)
  ways.add(spares, proof_only(layout.graph(network)))

  places = costs.places
  strips = List.filled_by(was.size, strip => u32(strip)).filter(strip => reachable(was[strip]) != 0)
  overflows = costs.edit_strips(strips, (number, edit strip) => {
    risen = without_ties(was[number], strip, ways, tree)
    stale = forget(edit strip, tree, risen)
    free_stays(edit strip, number, places)
    search.repair(edit strip, ways, stale)
    N.may_overflow() and search.has_overflowed(strip, ways, stale, reachable(risen))
  })

  if overflows.has(true) { return tree.starts.map(start => start.slot) }
  ways.remove(
    spares.filter(spare => not is_cheapest(spare, costs)),
    proof_only(layout.graph(network)),
  )
  none
}

// Works out the costs that overflowed in these starts' rows, now that the cells are wider.
pub fn finish<N: Number + Cell>(edit costs: Matrix<N>, ways: Ways<N>, starts: [u32]) {
  strips = List.filled_by(costs.strip_count(), strip => u32(strip))
  _ = costs.edit_strips(strips, (_, edit strip) => search.repair(edit strip, ways, starts))
}

// Returns the places that have a cheapest route over the link, or none if there aren't any.
fn affected_starts<N: Number + Cell>(costs: Matrix<N>, ways: Ways<N>, link: Hop) -> Tree<N>? {
  if link.from == link.to or costs.cost(link.from, link.to) != link.cost { return none }
  Tree.new(costs, ways, link, (over_link, known) => over_link == known)
}

// Returns the row of the link's own start, in which the only destinations that are reachable are
// those that have a cheapest route over the link.
simd fn costs_over_link<N: Number + Cell>(costs: Matrix<N>, link: Hop) -> List<Line<N>> {
  var row = costs.row(link.from)
  cost = N.narrowed(link.cost)
  for strip, rest in costs.row(link.to) {
    edit line = row[strip]
    for k in 0..span {
      line[k] = if rest[k].plus(cost) == line[k] { line[k] } else { N.unreachable() }
    }
  }

  row
}

// A destination that costs no more from the link's own start costs no more from anywhere. So those
// that it reaches as cheaply through an unaffected place are left out, as most are if routes often
// tie.
simd fn without_ties<N: Number + Cell>(
  was: Line<N>,
  strip: [Line<N>],
  ways: Ways<N>,
  tree: Tree<N>,
) -> Line<N> {
  var kept = was
  for way in ways.out_of.at(tree.starts[0].slot) {
    if tree.to_fork[way.slot] != N.unreachable() { continue }
    onward = strip[way.slot]
    for k in 0..span {
      kept[k] = if onward[k].plus(way.cost) == was[k] { N.unreachable() } else { kept[k] }
    }
  }

  kept
}

// Makes each cost unreachable that had a cheapest route over the link, and returns those starts'
// slots.
simd fn forget<N: Number + Cell>(edit strip: [Line<N>], tree: Tree<N>, was: Line<N>) -> List<u32> {
  tree.walk(edit strip, (edit line, to_fork) => {
    var kept = line
    for k in 0..span {
      kept[k] = if (was[k] != N.unreachable()) & (was[k].plus(to_fork) == line[k]) {
        N.unreachable()
      } else {
        line[k]
      }
    }

    is_stale = columns_where(k => kept[k] != line[k]) != 0
    if is_stale { line = kept }
    is_stale
  })
}

// Returns the links that aren't in `ways` but may now be needed, since a cheapest route between
// their ends took the changed link.
fn spare_links<N: Number + Cell>(
  costs: Matrix<N>,
  ways: Ways<N>,
  network: Network,
  layout: Layout,
  tree: Tree<N>,
  was: [Line<N>],
) -> List<Hop> {
  claim every spare in result {
    layout.graph(network).link(spare.from, spare.to) == spare.cost
  }

  to_fork = layout.slots.map(slot => tree.to_fork[slot])
  parallel
    .filled_by(
      was.size,
      strip => spares_into(u32(strip), was[strip], to_fork, costs, ways, network, layout),
    )
    .flatten()
}

// Does that for the links into one strip's places. Here `to_fork` is by place.
fn spares_into<N: Number + Cell>(
  strip: u32,
  was: Line<N>,
  to_fork: [N],
  costs: Matrix<N>,
  ways: Ways<N>,
  network: Network,
  layout: Layout,
) -> List<Hop> {
  claim every spare in result {
    layout.graph(network).link(spare.from, spare.to) == spare.cost
  }

  var spares = List<Hop>()
  for column, rest in was {
    invariant every spare in spares {
      layout.graph(network).link(spare.from, spare.to) == spare.cost
    }

    if rest == N.unreachable() { continue }
    slot = strip * span + u32(column)
    to = layout.places[slot]
    var stale = List<Hop>()
    for inlet in network.inlets[to] {
      invariant every spare in stale {
        layout.graph(network).link(spare.from, spare.to) == spare.cost
      }

      if to_fork[inlet.from] == N.unreachable() or inlet.from == to { continue }
      link = layout.hop(inlet.from, to, inlet.cost)
      if costs.cell(link.from, slot) == rest.plus(to_fork[inlet.from]) { stale.push(link) }
    }

    if stale.is_empty() { continue }
    listed = Set.of(ways.into.at(slot).map(way => way.slot))
    spares.append(stale.filter(link => not listed.has(link.from)))
  }

  spares
}
