// Updates the costs after a link has been closed or made dearer.
//
// Only a pair with a cheapest route over that link can change. So only the starts that have such a
// route are recomputed, each by a search among just the destinations that it has one to. If those
// searches would take longer, the same starts' rows are worked out in tiles instead.

import ./floyd
import ./matrix { Matrix, is_sum }
import ./network { Link, Network }
import ./search { Target, Zone }
import ./tile
import ./ways { Way, Ways }

// `link` is as it was before the change. The network already has the change, and `ways` no longer
// has the link.
pub fn update(edit costs: Matrix, edit ways: Ways, network: Network, link: Link) {
  starts = affected_starts(costs, link)
  if starts.is_empty() { return }

  var targets = affected_destinations(costs, link)
  targets.sort_by_int(target => target.was)
  spares = spare_links(costs, ways, network, link, starts, targets)
  var zone = Zone(costs.places, link.from, targets, ways, spares)

  // A destination that costs no more from the link's own start costs no more from anywhere. So that
  // row is tried first, which rules out most of the destinations if routes often tie.
  var after = copy costs.row(link.from)
  zone.repair(edit after, link.from)
  risen = targets.filter(target => after[target.place] != target.was)
  if risen.size < targets.size { zone = Zone(costs.places, link.from, risen, ways, spares) }

  if are_tiles_faster(costs.places, starts.size, zone.link_count()) {
    floyd.solve_rows(edit costs, network, starts) catch _ {
      panic("a dearer link made a negative loop")
    }
  } else if not risen.is_empty() {
    costs.edit_rows(starts, (start, edit row) => zone.repair(edit row, start))
  }

  for spare in spares { ways.consider(spare, costs) }
}

// Compares tiles with searching this many links from each start. A search takes about as long over
// one link as the tiles do over 64 stopovers, and setting tiles up is worth some 256 more starts.
fn are_tiles_faster(places: Size, starts: Size, links: Int) -> Bool {
  F64(starts + 256) * F64(places.round_up(tile.span)).powi(2) < 64.0 * F64(starts) * F64(links)
}

// Returns the places that have a cheapest route over the link.
fn affected_starts(costs: Matrix, link: Link) -> List<Int> {
  if link.from == link.to or costs.cost(link.from, link.to) != link.cost { return [] }
  costs.starts_where(row => is_sum(row[link.from], link.cost, row[link.to]))
}

// Returns the places that a cheapest route from the link's own start reaches by that link.
fn affected_destinations(costs: Matrix, link: Link) -> List<Target> {
  var targets = List<Target>()
  whole = costs.row(link.from)
  for place, rest in costs.row(link.to) {
    if is_sum(rest, link.cost, whole[place]) and place != link.from {
      targets.push(Target { place, was: whole[place] })
    }
  }

  targets
}

// Returns the links that aren't in `ways` but may now be needed, since the cheapest route between
// their ends took the changed link. Those into one target are together, in the targets' order.
fn spare_links(
  costs: Matrix,
  ways: Ways,
  network: Network,
  changed: Link,
  starts: [Int],
  targets: [Target],
) -> List<Link> {
  var is_start = List.filled(costs.places, false), spares = List<Link>()
  for start in starts { is_start[start] = true }
  for target in targets {
    (inlets, known) = (network.inlets[target.place], ways.into[target.place])
    if inlets.size == known.size { continue }

    var at = 0
    for inlet in inlets {
      if not is_start[inlet.from] { continue }
      while at < known.size and known[at].from < inlet.from { at += 1 }
      if at < known.size and known[at].from == inlet.from { continue }

      row = costs.row(inlet.from)
      if row[target.place] == row[changed.from] + target.was {
        spares.push(Link { from: inlet.from, to: target.place, cost: inlet.cost })
      }
    }
  }

  spares
}
