// Finds the same routes as route.stet, but faster.
//
// Most places on a route have just one tight link into them, so there's nothing to search for.
// Where there are several, the search only lasts until the ways have met again.

import ./cell { Cell, is_too_dear }
import ./layout { Layout }
import ./matrix { Matrix }
import ./network { Link, Network }
import ./quads { visit }
import ./route { Route, is_chain }
import ./ways { Ways }

// `start` must be able to reach `end`.
pub fn trace<N: Number + Cell>(
  ways: Ways<N>,
  costs: Matrix<N>,
  network: Network,
  layout: Layout,
  start: u32,
  end: u32,
) -> Route {
  proved require ways.are_in(layout.graph(network)) and costs.places == layout.slots.size
  proved require start < costs.places and end < costs.places
  proved require costs.at(start, end) != N.unreachable()
  claim result.leads(layout.places[start], layout.places[end])
  claim result.cost
    == costs.at(start, end).widened() + layout.climb(layout.places[start], layout.places[end])
  claim every link in result.links { network.has(link) }

  costs.prefetch_row(start)
  if costs.cell(start, start).widened() != 0 { panic("a place costs nothing from itself") }

  var taken = List<u32>(), at = end
  taken.reserve(128)
  taken.push(end)
  while at != start {
    invariant taken.size > 0 and taken[0] == end and taken[taken.size - 1] == at
    invariant at < costs.places and not is_too_dear(costs.at(start, at))
    invariant every i in 1..taken.size {
      is_tight(costs, network, layout, start, taken[i], taken[i - 1])
    }

    if taken.size > costs.places { panic("a route visits some place twice") }

    spec to = at
    cost = costs.cell(start, at).widened()
    var tight = 0, from = at
    for group in 0..ways.into.count(at) {
      invariant tight >= 0 and (tight == 0 or is_tight(costs, network, layout, start, from, to))

      quad = ways.into.group(at, group)
      for k in 0..4 {
        invariant tight >= 0 and (tight == 0 or is_tight(costs, network, layout, start, from, to))

        slot = quad.slots[k]
        proof visit(ways.into, to, group, k)
        if costs.cell(start, slot).widened() != cost - quad.costs[k].widened() { continue }
        tight += 1
        from = slot
      }
    }

    if tight == 1 {
      at = from
      taken.push(at)
    } else {
      at = search_back(ways, costs, network, layout, start, at, edit taken)
    }
  }

  route_of(taken, costs, network, layout, start)
}

// Returns the route that visits these slots, last first. A tight link costs the difference between
// its ends' costs.
inline fn route_of<N: Number + Cell>(
  taken: [u32],
  costs: Matrix<N>,
  network: Network,
  layout: Layout,
  start: u32,
) -> Route {
  proved require taken.size > 0 and taken[taken.size - 1] == start and taken[0] < costs.places
  proved require start < costs.places
    and costs.places == layout.slots.size
    and costs.at(start, start).widened() == 0
  proved require every i in 1..taken.size {
    is_tight(costs, network, layout, start, taken[i], taken[i - 1])
  }

  claim result.leads(layout.places[start], layout.places[taken[0]])
  claim result.cost
    == costs.at(start, taken[0]).widened()
      + layout.climb(layout.places[start], layout.places[taken[0]])
  claim every link in result.links { network.has(link) }

  var from = Int(layout.places[start]), so_far = 0, links = List<Link>()
  origin = from
  links.reserve_exact(taken.size - 1)
  for at in reverse 0..taken.size - 1 {
    invariant taken[at] < costs.places and from == layout.places[taken[at]]
    invariant so_far == costs.at(start, taken[at]).widened() + layout.climb(origin, from)
    invariant is_chain(links, origin, from) and links.sum(link => link.cost) == so_far
    invariant every link in links { network.has(link) }

    prove is_tight(costs, network, layout, start, taken[at + 1], taken[at])
    to = Int(layout.places[taken[at]])
    total = costs.cell(start, taken[at]).widened() + layout.climb(origin, to)
    prove layout.graph(network).link(taken[at + 1], taken[at]) == layout.counted(network, from, to)
    prove network.cost_of(from, to) == total - so_far
    link = Link { from, to, cost: total - so_far }
    prove network.has(link)
    links.push(link)
    (from, so_far) = (to, total)
  }

  Route { start: origin, links, cost: so_far }
}

// An open link joins these slots, and costs the difference between their costs from `start`.
spec fn is_tight<N: Number + Cell>(
  costs: Matrix<N>,
  network: Network,
  layout: Layout,
  start: u32,
  from: u32,
  to: u32,
) -> Bool {
  not is_too_dear(costs.at(start, from))
    and layout.graph(network).link(from, to)
      == costs.at(start, to).widened() - costs.at(start, from).widened()
}

// A tight link leads from this slot to that of the visit numbered `next`.
type Visit { slot: u32, next: Size }

// Searches breadth first from `end`, until it comes to `start` or to a place that every cheapest
// route passes through. It returns that place, and adds the slots from there to `taken`, last
// first.
fn search_back<N: Number + Cell>(
  ways: Ways<N>,
  costs: Matrix<N>,
  network: Network,
  layout: Layout,
  start: u32,
  end: u32,
  edit taken: List<u32>,
) -> u32 {
  proved require ways.are_in(layout.graph(network)) and costs.places == layout.slots.size
  proved require start < costs.places
    and end < costs.places
    and not is_too_dear(costs.at(start, end))
  proved require taken.size > 0 and taken[taken.size - 1] == end
  claim taken.size >= old taken.size and every i in 0..old taken.size { taken[i] == (old taken)[i] }
  claim taken[taken.size - 1] == result
    and result < costs.places
    and not is_too_dear(costs.at(start, result))
  claim every i in old taken.size..taken.size {
    is_tight(costs, network, layout, start, taken[i], taken[i - 1])
  }

  var visits = List<Visit>()
  visits.reserve(32)
  visits.push(Visit { slot: end, next: 0 })
  var visited = List.filled(Int(costs.places).ceil_div(64), u64(0)), next = 0
  visited[end / 64] |= u64(1) << (end % 64)
  while next == 0 or (next < visits.size - 1 and visits[visits.size - 1].slot != start) {
    invariant next >= 0 and are_tight(visits, costs, network, layout, start, end)

    place = visits[next].slot
    cost = costs.cell(start, place).widened()
    first = visits.size
    for group in 0..ways.into.count(place) {
      invariant first <= visits.size
        and visits[next].slot == place
        and are_tight(visits, costs, network, layout, start, end)
      invariant every at in first..visits.size { visits[at].next == next }

      quad = ways.into.group(place, group)
      for k in 0..4 {
        invariant first <= visits.size
          and visits[next].slot == place
          and are_tight(visits, costs, network, layout, start, end)
        invariant every at in first..visits.size { visits[at].next == next }

        slot = quad.slots[k]
        proof visit(ways.into, place, group, k)
        if costs.cell(start, slot).widened() != cost - quad.costs[k].widened() { continue }
        prove is_tight(costs, network, layout, start, slot, place)
        bit = u64(1) << (slot % 64)
        if visited[slot / 64] & bit == 0 { visits.push(Visit { slot, next }) }
        visited[slot / 64] |= bit
      }
    }

    // Ties go by the places' numbers, but the search ends at the start.
    prove every found in visits[first..] {
      found.next == next and is_tight(costs, network, layout, start, found.slot, place)
    }

    visits[first..].sort_by(found => (found.slot == start, layout.places[found.slot]))
    prove every found in visits[first..] {
      found.next == next and is_tight(costs, network, layout, start, found.slot, place)
    }

    next += 1
  }

  if next == visits.size { panic("the table has a cost that no route adds up to") }
  before = taken.size
  var at = visits.size - 1
  while at > 0 {
    invariant 0 <= at < visits.size
      and taken.size >= before
      and every i in 0..before { taken[i] == (old taken)[i] }
    invariant if taken.size == before {
      at == visits.size - 1
    } else {
      taken[before] == visits[visits.size - 1].slot
        and is_tight(costs, network, layout, start, taken[taken.size - 1], visits[at].slot)
    }

    invariant every i in before + 1..taken.size {
      is_tight(costs, network, layout, start, taken[i - 1], taken[i])
    }

    taken.push(visits[at].slot)
    at = visits[at].next
  }

  spec forward = taken
  taken[before..].reverse()
  prove every i in before..taken.size { taken[i] == forward[before + taken.size - 1 - i] }
  visits[visits.size - 1].slot
}

// The first visit is to `end`, and each of the others has a tight link to an earlier one.
spec fn are_tight<N: Number + Cell>(
  visits: [Visit],
  costs: Matrix<N>,
  network: Network,
  layout: Layout,
  start: u32,
  end: u32,
) -> Bool {
  visits.size > 0 and visits[0].slot == end and every at in 1..visits.size {
    visits[at].next < at
      and is_tight(costs, network, layout, start, visits[at].slot, visits[visits[at].next].slot)
  }
}
