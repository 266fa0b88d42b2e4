// Updates the costs after a link has been closed or made dearer.
//
// Only a pair with a cheapest route over that link can change. So only the starts that have such a
// route are recomputed, and only in the strips where they have one.

import parallel
import ./cell { Cell }
import ./layout { Hop, Layout }
import ./matrix { Line, Matrix, columns_where, free_stays, span }
import ./network { Network }
import ./search { Zone }
import ./tree { Tree }
import ./ways { Ways }

// `link` is as it was before the change. The network already has the change, and `ways` no longer
// has the link. If a cost has become too large for these cells, this returns the affected starts,
// which are to be passed to `finish`.
pub fn update<N: Number + Cell>(
  edit costs: Matrix<N>,
  edit ways: Ways<N>,
  network: Network,
  layout: Layout,
  link: Hop,
) -> List<u32>? {
  tree = affected_starts(costs, ways, link) else return none
  was = costs_over_link(costs, link)
  spares = spare_links(costs, ways, network, layout, tree, was)
  zone = Zone.new(tree.starts.map(start => start.slot), tree.rank, ways, spares)

  places = costs.places
  strips = List.filled_by(was.size, strip => u32(strip)).filter(strip => has_cost(was[strip]))
  overflows = costs.edit_strips(strips, (number, edit strip) => {
    stale = forget(edit strip, tree, without_ties(was[number], strip, zone))
    free_stays(edit strip, number, places)
    zone.search(edit strip, stale)
    N.may_overflow() and zone.has_overflowed(strip, stale)
  })

  if overflows.has(true) { return tree.starts.map(start => start.slot) }
  ways.consider(spares, costs, layout)
  none
}

// Works out the costs that overflowed in these starts' rows, now that the cells are wider.
pub fn finish<N: Number + Cell>(edit costs: Matrix<N>, ways: Ways<N>, starts: [u32]) {
  var rank = List.filled(costs.places, i32(-1))
  for at, slot in starts { rank[slot] = i32(at) }
  zone = Zone.new(starts, rank, ways, [])
  ranks = List.filled_by(starts.size, at => u32(at))
  strips = List.filled_by(costs.strip_count(), strip => u32(strip))
  _ = costs.edit_strips(strips, (_, edit strip) => zone.search(edit strip, ranks))
}

// Returns the places that have a cheapest route over the link, or none if there aren't any.
fn affected_starts<N: Number + Cell>(costs: Matrix<N>, ways: Ways<N>, link: Hop) -> Tree<N>? {
  if link.from == link.to or costs.cost(link.from, link.to) != link.cost { return none }
  Tree.new(costs, ways, link, (over_link, known) => over_link == known)
}

// Returns the row of the link's own start, in which the only destinations that are reachable are
// those that have a cheapest route over the link.
simd fn costs_over_link<N: Number + Cell>(costs: Matrix<N>, link: Hop) -> List<Line<N>> {
  var row = costs.row(link.from)
  cost = N.narrowed(link.cost)
  for strip, rest in costs.row(link.to) {
    edit line = row[strip]
    for k in 0..span {
      line[k] = if rest[k].plus(cost) == line[k] { line[k] } else { N.unreachable() }
    }
  }

  row
}

inline fn has_cost<N: Number + Cell>(line: Line<N>) -> Bool {
  columns_where(k => line[k] != N.unreachable()) != 0
}

// A destination that costs no more from the link's own start costs no more from anywhere. So those
// that it reaches as cheaply through an unaffected place are left out, as most are if routes often
// tie.
simd fn without_ties<N: Number + Cell>(was: Line<N>, strip: [Line<N>], zone: Zone<N>) -> Line<N> {
  var kept = was
  for way in zone.outlets_of(0) {
    if zone.has(way.slot) { continue }
    onward = strip[way.slot]
    for k in 0..span {
      kept[k] = if onward[k].plus(way.cost) == was[k] { N.unreachable() } else { kept[k] }
    }
  }

  kept
}

// Makes each cost unreachable that had a cheapest route over the link, and returns those starts'
// ranks.
simd fn forget<N: Number + Cell>(edit strip: [Line<N>], tree: Tree<N>, was: Line<N>) -> List<u32> {
  tree.walk(edit strip, (edit line, to_fork) => {
    var kept = line
    for k in 0..span {
      kept[k] = if (was[k] != N.unreachable()) & (was[k].plus(to_fork) == line[k]) {
        N.unreachable()
      } else {
        line[k]
      }
    }

    is_stale = columns_where(k => kept[k] != line[k]) != 0
    if is_stale { line = kept }
    is_stale
  })
}

// Returns the links that aren't in `ways` but may now be needed, since a cheapest route between
// their ends took the changed link. Those into one place are together.
fn spare_links<N: Number + Cell>(
  costs: Matrix<N>,
  ways: Ways<N>,
  network: Network,
  layout: Layout,
  tree: Tree<N>,
  was: [Line<N>],
) -> List<Hop> {
  parallel
    .filled_by(was.size, strip => {
      var spares = List<Hop>()
      for column, rest in was[strip] {
        if rest == N.unreachable() { continue }
        to = layout.places[strip * span + column]
        (inlets, known) = (network.inlets[to], ways.into[strip * span + column])
        if inlets.size == known.size { continue }

        var at = 0
        for inlet in inlets {
          link = layout.hop(inlet.from, to, inlet.cost)
          rank = tree.rank[link.from]
          if rank < 0 or costs.cell(link.from, link.to) != rest.plus(tree.starts[rank].to_fork) {
            continue
          }

          while at < known.size and layout.places[known[at].slot] < inlet.from { at += 1 }
          if known.get(at)?.slot != link.from { spares.push(link) }
        }
      }

      spares
    })
    .flatten()
}
