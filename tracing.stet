// Finds the same routes as route.stet, but faster.
//
// Most places on a route have just one tight link into them, so there's nothing to search for.
// Where there are several, the search only lasts until the ways have met again.

import ./cell { Cell }
import ./layout { Layout }
import ./matrix { Matrix }
import ./network { Link }
import ./route { Route }
import ./ways { Ways }

// `start` must be able to reach `end`.
pub fn trace<N: Number + Cell>(
  ways: Ways<N>,
  costs: Matrix<N>,
  layout: Layout,
  start: u32,
  end: u32,
) -> Route {
  costs.prefetch_row(start)
  var taken = List<u32>(), at = end
  taken.reserve(128)
  taken.push(end)
  while at != start {
    if taken.size > costs.places { panic("a route visits some place twice") }

    cost = costs.cell(start, at).widened()
    var tight = 0, from = at
    ways.into.each(at, quad => {
      for k in 0..4 {
        slot = quad.slots[k]
        if costs.cell(start, slot).widened() != cost - quad.costs[k].widened() { continue }
        tight += 1
        from = slot
      }
    })

    if tight == 1 {
      at = from
      taken.push(at)
    } else {
      at = search_back(ways, costs, layout, start, at, edit taken)
    }
  }

  // A tight link costs the difference between its ends' costs.
  var from = Int(layout.places[start]), so_far = 0, links = List<Link>()
  origin = from
  links.reserve_exact(taken.size - 1)
  for slot in reverse taken[..taken.size - 1] {
    to = Int(layout.places[slot])
    total = costs.cell(start, slot).widened() + layout.climb(origin, to)
    links.push(Link { from, to, cost: total - so_far })
    (from, so_far) = (to, total)
  }

  Route { start: origin, links, cost: so_far }
}

// A tight link leads from this slot to that of the visit numbered `next`.
type Visit { slot: u32, next: Size }

// Searches breadth first from `end`, until it comes to `start` or to a place that every cheapest
// route passes through. It returns that place, and adds the slots from there to `taken`, last
// first.
fn search_back<N: Number + Cell>(
  ways: Ways<N>,
  costs: Matrix<N>,
  layout: Layout,
  start: u32,
  end: u32,
  edit taken: List<u32>,
) -> u32 {
  var visits = List<Visit>()
  visits.reserve(32)
  visits.push(Visit { slot: end, next: 0 })
  var visited = List.filled(Int(costs.places).ceil_div(64), u64(0)), next = 0
  visited[end / 64] |= u64(1) << (end % 64)
  while next == 0 or (next < visits.size - 1 and visits[visits.size - 1].slot != start) {
    place = visits[next].slot
    cost = costs.cell(start, place)
    first = visits.size
    ways.into.each(place, quad => {
      for k in 0..4 {
        slot = quad.slots[k]
        if costs.cell(start, slot).plus(quad.costs[k]) != cost { continue }
        bit = u64(1) << (slot % 64)
        if visited[slot / 64] & bit == 0 { visits.push(Visit { slot, next }) }
        visited[slot / 64] |= bit
      }
    })

    // Ties go by the places' numbers, but the search ends at the start.
    visits[first..].sort_by(visit => (visit.slot == start, layout.places[visit.slot]))
    next += 1
  }

  if next == visits.size { panic("the table has a cost that no route adds up to") }
  before = taken.size
  var at = visits.size - 1
  while at > 0 {
    taken.push(visits[at].slot)
    at = visits[at].next
  }

  taken[before..].reverse()
  visits[visits.size - 1].slot
}
