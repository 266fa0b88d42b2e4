// Finds the same routes as route.stet, but faster.
//
// Most places on a route have just one tight link into them, so there's nothing to search for.
// Where there are several, the search only lasts until the ways have met again.

import ./cell { Cell }
import ./layout { Layout }
import ./matrix { Matrix }
import ./network { Link }
import ./route { Route }
import ./ways { Way, Ways }

// `start` must be able to reach `end`.
pub fn trace<N: Number + Cell>(
  ways: Ways<N>,
  costs: Matrix<N>,
  layout: Layout,
  start: u32,
  end: u32,
) -> Route {
  costs.prefetch_row(start)
  var taken = List<Way<N>>(), at = end
  taken.reserve(128)
  while at != start {
    if taken.size >= costs.places { panic("a route visits some place twice") }
    var tight = 0, last = 0
    into = ways.into[at]
    cost = costs.cell(start, at)
    for k, way in into {
      is_tight = costs.cell(start, way.slot).plus(way.cost) == cost
      tight += Int(is_tight)
      last = if is_tight { k } else { last }
    }

    if tight == 1 {
      taken.push(into[last])
      at = into[last].slot
    } else {
      at = search_back(ways, costs, start, at, edit taken)
    }
  }

  links = List.filled_by(taken.size, k => {
    back = taken.size - 1 - k
    from = Int(layout.places[taken[back].slot])
    to = Int(layout.places[if back == 0 { end } else { taken[back - 1].slot }])
    Link { from, to, cost: taken[back].cost.widened() + layout.climb(from, to) }
  })

  (from, to) = (layout.places[start], layout.places[end])
  Route { start: from, links, cost: costs.cell(start, end).widened() + layout.climb(from, to) }
}

// `way` leads from this visit's place to that of the visit numbered `next`.
type Visit<N> { way: Way<N>, next: Size }

// Searches breadth first from `end`, until it comes to `start` or to a place that every cheapest
// route passes through. It returns that place, and adds the ways from there to `taken`, last first.
fn search_back<N: Number + Cell>(
  ways: Ways<N>,
  costs: Matrix<N>,
  start: u32,
  end: u32,
  edit taken: List<Way<N>>,
) -> u32 {
  var visits: List<Visit<N>> = [Visit { way: Way { slot: end, cost: N.narrowed(0) }, next: 0 }]
  var visited = List.filled(Int(costs.places).ceil_div(64), u64(0)), next = 0
  visited[end / 64] |= u64(1) << (end % 64)
  while next == 0 or (next < visits.size - 1 and visits[visits.size - 1].way.slot != start) {
    place = visits[next].way.slot
    for way in ways.into[place] {
      if costs.cell(start, way.slot).plus(way.cost) != costs.cell(start, place) { continue }
      bit = u64(1) << (way.slot % 64)
      if visited[way.slot / 64] & bit != 0 { continue }
      visited[way.slot / 64] |= bit
      visits.push(Visit { way, next })
      if way.slot == start { break }
    }

    next += 1
  }

  if next == visits.size { panic("the table has a cost that no route adds up to") }
  first = taken.size
  var at = visits.size - 1
  while at > 0 {
    taken.push(visits[at].way)
    at = visits[at].next
  }

  taken[first..].reverse()
  visits[visits.size - 1].way.slot
}
