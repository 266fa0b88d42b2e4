// Updates the costs after a link has been closed or made dearer.
//
// Only a pair with a cheapest route over that link can change. So only the starts that have such a
// route are recomputed, each by a search among just the destinations that it has one to.

import ./cell { Cell }
import ./layout { Hop, Layout }
import ./matrix { Matrix }
import ./network { Network }
import ./search { Target, Zone }
import ./ways { Ways }

// `link` is as it was before the change. The network already has the change, and `ways` no longer
// has the link.
pub fn update<N: Number + Cell>(
  edit costs: Matrix<N>,
  edit ways: Ways<N>,
  network: Network,
  layout: Layout,
  link: Hop,
) {
  starts = affected_starts(costs, link)
  if starts.is_empty() { return }

  var targets = affected_destinations(costs, link)
  targets.sort_by_int(target => target.was)
  spares = spare_links(costs, ways, network, layout, link.from, starts, targets)
  var zone = Zone.new(link.from, targets, ways, spares)

  // A destination that costs no more from the link's own start costs no more from anywhere. So that
  // row is tried first, which rules out most of the destinations if routes often tie.
  var after = copy costs.row(link.from)
  zone.repair(edit after, link.from)
  risen = targets.filter(target => after[target.slot].widened() != target.was)
  if risen.size < targets.size { zone = Zone.new(link.from, risen, ways, spares) }
  if not risen.is_empty() {
    costs.edit_rows(starts, (start, edit row) => zone.repair(edit row, start))
  }

  for spare in spares { ways.consider(spare, costs, layout) }
}

// Returns the slots that have a cheapest route over the link.
fn affected_starts<N: Number + Cell>(costs: Matrix<N>, link: Hop) -> List<u32> {
  if link.from == link.to or costs.cost(link.from, link.to) != link.cost { return [] }
  costs.starts_where(
    link.from,
    link.to,
    (to_fork, to_end) => to_fork + link.cost == to_end.widened(),
  )
}

// Returns the slots that a cheapest route from the link's own start reaches by that link.
fn affected_destinations<N: Number + Cell>(costs: Matrix<N>, link: Hop) -> List<Target> {
  var targets = List<Target>()
  whole = costs.row(link.from)
  for slot, rest in costs.row(link.to) {
    was = whole[slot].widened()
    if rest.widened() + link.cost == was and rest != N.unreachable() and slot != link.from {
      targets.push(Target { slot: u32(slot), was })
    }
  }

  targets
}

// Returns the links that aren't in `ways` but may now be needed, since the cheapest route between
// their ends took the link that leaves `fork`. Those into one target are together.
fn spare_links<N: Number + Cell>(
  costs: Matrix<N>,
  ways: Ways<N>,
  network: Network,
  layout: Layout,
  fork: u32,
  starts: [u32],
  targets: [Target],
) -> List<Hop> {
  var is_start = List.filled(costs.places, false), spares = List<Hop>()
  for start in starts { is_start[layout.places[start]] = true }
  for target in targets {
    to = layout.places[target.slot]
    (inlets, known) = (network.inlets[to], ways.into[target.slot])
    if inlets.size == known.size { continue }

    var at = 0
    for inlet in inlets {
      if not is_start[inlet.from] { continue }
      while at < known.size and layout.places[known[at].from] < inlet.from { at += 1 }
      link = layout.hop(inlet.from, to, inlet.cost)
      if known.get(at)?.from == link.from { continue }

      row = costs.row(link.from)
      if row[link.to].widened() == row[fork].widened() + target.was { spares.push(link) }
    }
  }

  spares
}
