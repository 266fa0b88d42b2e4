// Finds the same routes as route.stet, but faster.
//
// Most places on a route have just one tight link into them, so there's nothing to search for.
// Where there are several, the search only lasts until the ways have met again. No place is
// searched twice, so a route never reads many more links than a plain search from its start would.

import ./cell { Cell, is_too_dear, stands_for }
import ./layout { Layout }
import ./matrix { Matrix }
import ./network { Link, Network }
import ./proofs/graph { Graph }
import ./quads { Quads, SlotQuads, Way, visit }
import ./route { Route, is_chain }
import ./ways { Ways }

// A place with more quads of links than this is searched straight away, so they're only read once.
const max_quick_quads = 8

// `start` must be able to reach `end`.
pub fn trace<N: Number + Cell>(
  ways: Ways<N>,
  costs: Matrix<N>,
  network: Network,
  layout: Layout,
  start: u32,
  end: u32,
) -> Route {
  proved require ways.are_in(layout.graph(network)) and costs.places == layout.slots.size
  proved require start < costs.places and end < costs.places
  proved require costs.at(start, end) != N.unreachable()
  claim result.leads(layout.places[start], layout.places[end])
  claim result.cost
    == costs.at(start, end).widened() + layout.climb(layout.places[start], layout.places[end])
  claim every link in result.links { network.has(link) }

  costs.prefetch_row(start)
  if walk_back(ways.into, ways.out_of, costs, network, layout, start, end) is some(found) {
    return found
  }

  into = tight_links(ways, costs, start, proof_only(layout.graph(network)))
  walk_back(into, ways.out_of, costs, network, layout, start, end)
    else panic("the start reaches each of these links")
}

// Returns none if it finds itself mostly reading links from places that the start can't reach.
fn walk_back<N: Number + Cell>(
  into: Quads<N>,
  out_of: Quads<N>,
  costs: Matrix<N>,
  network: Network,
  layout: Layout,
  start: u32,
  end: u32,
) -> Route? {
  proved require are_inlets(into, layout.graph(network)) and costs.places == layout.slots.size
  proved require start < costs.places and end < costs.places
  proved require costs.at(start, end) != N.unreachable()
  claim if result is some(found) {
    found.leads(layout.places[start], layout.places[end])
      and found.cost
        == costs.at(start, end).widened() + layout.climb(layout.places[start], layout.places[end])
      and every link in found.links { network.has(link) }
  }

  if costs.cell(start, start).widened() != 0 { panic("a place costs nothing from itself") }

  var taken = List<u32>(), at = end, trail = Trail {}
  taken.reserve(128)
  taken.push(end)
  while at != start {
    invariant taken.size > 0 and taken[0] == end and taken[taken.size - 1] == at
    invariant at < costs.places and not is_too_dear(costs.at(start, at))
    invariant every i in 1..taken.size {
      is_tight(costs, network, layout, start, taken[i], taken[i - 1])
    }

    if taken.size > costs.places { panic("a route visits some place twice") }

    spec to = at
    cost = costs.cell(start, at).widened()
    quad_count = into.count(at)
    var tight = 0, from = at
    for nth in 0..if quad_count <= max_quick_quads { quad_count } else { 0 } {
      invariant tight >= 0 and (tight == 0 or is_tight(costs, network, layout, start, from, to))

      quad = into.quad(at, nth)
      for k in 0..4 {
        invariant tight >= 0 and (tight == 0 or is_tight(costs, network, layout, start, from, to))

        slot = quad.slots[k]
        proof visit(into, to, nth, k)
        if costs.cell(start, slot).widened() != cost - quad.costs[k].widened() { continue }
        tight += 1
        from = slot
      }
    }

    if tight == 1 {
      at = from
      taken.push(at)
    } else {
      at = try search_back(into, out_of, costs, network, layout, start, at, edit taken, edit trail)
    }
  }

  route_of(taken, costs, network, layout, start)
}

// Returns the route that visits these slots, last first. A tight link costs the difference between
// its ends' costs.
inline fn route_of<N: Number + Cell>(
  taken: [u32],
  costs: Matrix<N>,
  network: Network,
  layout: Layout,
  start: u32,
) -> Route {
  proved require taken.size > 0 and taken[taken.size - 1] == start and taken[0] < costs.places
  proved require start < costs.places
    and costs.places == layout.slots.size
    and costs.at(start, start).widened() == 0
  proved require every i in 1..taken.size {
    is_tight(costs, network, layout, start, taken[i], taken[i - 1])
  }

  claim result.leads(layout.places[start], layout.places[taken[0]])
  claim result.cost
    == costs.at(start, taken[0]).widened()
      + layout.climb(layout.places[start], layout.places[taken[0]])
  claim every link in result.links { network.has(link) }

  var from = Int(layout.places[start]), so_far = 0, links = List<Link>()
  origin = from
  links.reserve_exact(taken.size - 1)
  for at in reverse 0..taken.size - 1 {
    invariant taken[at] < costs.places and from == layout.places[taken[at]]
    invariant so_far == costs.at(start, taken[at]).widened() + layout.climb(origin, from)
    invariant is_chain(links, origin, from) and links.sum(link => link.cost) == so_far
    invariant every link in links { network.has(link) }

    prove is_tight(costs, network, layout, start, taken[at + 1], taken[at])
    to = Int(layout.places[taken[at]])
    total = costs.cell(start, taken[at]).widened() + layout.climb(origin, to)
    prove layout.graph(network).link(taken[at + 1], taken[at]) == layout.counted(network, from, to)
    prove network.cost_of(from, to) == total - so_far
    link = Link { from, to, cost: total - so_far }
    prove network.has(link)
    links.push(link)
    (from, so_far) = (to, total)
  }

  Route { start: origin, links, cost: so_far }
}

// An open link joins these slots, and costs the difference between their costs from `start`.
spec fn is_tight<N: Number + Cell>(
  costs: Matrix<N>,
  network: Network,
  layout: Layout,
  start: u32,
  from: u32,
  to: u32,
) -> Bool {
  not is_too_dear(costs.at(start, from))
    and layout.graph(network).link(from, to)
      == costs.at(start, to).widened() - costs.at(start, from).widened()
}

// Each that's listed is a link into its slot, at its cost in this graph.
spec fn are_inlets<N: Number + Cell>(into: Quads<N>, graph: Graph) -> Bool {
  into.place_count() == graph.size() and every slot: u32 {
    every way: Way<N> {
      if into.holds(slot, way) { way.is_filler(slot) or is_inlet(way, slot, graph) }
    }
  }
}

spec fn is_inlet<N: Number + Cell>(way: Way<N>, slot: Int, graph: Graph) -> Bool {
  stands_for(way.cost, graph.link(way.slot, slot))
}

// Returns the tight links into each slot, having only read those that the start reaches.
fn tight_links<N: Number + Cell>(
  ways: Ways<N>,
  costs: Matrix<N>,
  start: u32,
  graph: ProofOnly<Graph>,
) -> Quads<N> {
  proved require ways.are_in(graph) and costs.places == graph.size()
  claim are_inlets(result, graph)

  var lists = List.filled(costs.places, List<Way<N>>())
  for from in 0..costs.places {
    so_far = costs.cost(start, u32(from)) else continue
    for way in ways.out_of.at(u32(from)) {
      invariant lists.size == graph.size() and every to, inlets in lists {
        every inlet in inlets { is_inlet(inlet, to, graph) }
      }

      if costs.cost(start, way.slot) == so_far + way.cost.widened() {
        lists[way.slot].push(Way { slot: u32(from), cost: way.cost })
      }
    }
  }

  Quads.of(List.filled_by(lists.size, to => SlotQuads.new(u32(to), lists[to])))
}

// What one route's searches have done so far. They've visited each slot that they've come to, and
// the first `marked` of those that the route takes.
type Trail {
  is_visited: List<Bool> = [],
  marked: Size = 0,
  quads_read: Int = 0,
  in_reach: Int? = none,
}

fn Trail.catch_up(edit self, taken: [u32], places: Size) {
  @is_visited.grow_to(places, false)
  for slot in taken[@marked..] { @is_visited[slot] = true }
  @marked = taken.size
}

// Whether more has been read than all the links that the start reaches would fill. Those are only
// counted once a search has gone on for long.
inline fn Trail.has_strayed<N: Number + Cell>(
  edit self,
  out_of: Quads<N>,
  costs: Matrix<N>,
  start: u32,
) -> Bool {
  if @quads_read <= costs.places { return false }
  in_reach = @in_reach else quads_in_reach(out_of, costs, start)
  @in_reach = in_reach
  @quads_read > costs.places + in_reach
}

fn quads_in_reach<N: Number + Cell>(out_of: Quads<N>, costs: Matrix<N>, start: u32) -> Int {
  var count = 0
  for slot in 0..costs.places {
    if costs.cost(start, u32(slot)) is not none { count += out_of.count(u32(slot)) }
  }

  count
}

// A tight link leads from this slot to that of the visit numbered `next`.
type Visit { slot: u32, next: Size }

// Searches breadth first from `end`, until it comes to `start` or to a place that every cheapest
// route passes through. It returns that place, and adds the slots from there to `taken`, last
// first. It returns none if the trail has strayed.
fn search_back<N: Number + Cell>(
  into: Quads<N>,
  out_of: Quads<N>,
  costs: Matrix<N>,
  network: Network,
  layout: Layout,
  start: u32,
  end: u32,
  edit taken: List<u32>,
  edit trail: Trail,
) -> u32? {
  proved require are_inlets(into, layout.graph(network)) and costs.places == layout.slots.size
  proved require start < costs.places
    and end < costs.places
    and not is_too_dear(costs.at(start, end))
  proved require taken.size > 0 and taken[taken.size - 1] == end
  claim taken.size >= old taken.size and every i in 0..old taken.size { taken[i] == (old taken)[i] }
  claim if result is some(slot) {
    taken[taken.size - 1] == slot and slot < costs.places and not is_too_dear(costs.at(start, slot))
  }

  claim every i in old taken.size..taken.size {
    is_tight(costs, network, layout, start, taken[i], taken[i - 1])
  }

  trail.catch_up(taken, costs.places)
  var visits = List<Visit>(), next = 0
  visits.reserve(32)
  visits.push(Visit { slot: end, next: 0 })
  while next == 0 or (next < visits.size - 1 and visits[visits.size - 1].slot != start) {
    invariant next >= 0 and are_tight(visits, costs, network, layout, start, end)

    place = visits[next].slot
    trail.quads_read += into.count(place)
    if trail.has_strayed(out_of, costs, start) { return none }

    cost = costs.cell(start, place).widened()
    first = visits.size
    for nth in 0..into.count(place) {
      invariant first <= visits.size
        and visits[next].slot == place
        and are_tight(visits, costs, network, layout, start, end)
      invariant every at in first..visits.size { visits[at].next == next }

      quad = into.quad(place, nth)
      for k in 0..4 {
        invariant first <= visits.size
          and visits[next].slot == place
          and are_tight(visits, costs, network, layout, start, end)
        invariant every at in first..visits.size { visits[at].next == next }

        slot = quad.slots[k]
        proof visit(into, place, nth, k)
        if trail.is_visited[slot] { continue }
        if costs.cell(start, slot).widened() != cost - quad.costs[k].widened() { continue }
        prove is_tight(costs, network, layout, start, slot, place)
        trail.is_visited[slot] = true
        visits.push(Visit { slot, next })
      }
    }

    // Ties go by the places' numbers, but the search ends at the start.
    prove every found in visits[first..] {
      found.next == next and is_tight(costs, network, layout, start, found.slot, place)
    }

    visits[first..].sort_by(found => (found.slot == start, layout.places[found.slot]))
    prove every found in visits[first..] {
      found.next == next and is_tight(costs, network, layout, start, found.slot, place)
    }

    next += 1
  }

  if next == visits.size { panic("the table has a cost that no route adds up to") }
  before = taken.size
  var at = visits.size - 1
  while at > 0 {
    invariant 0 <= at < visits.size
      and taken.size >= before
      and every i in 0..before { taken[i] == (old taken)[i] }
    invariant if taken.size == before {
      at == visits.size - 1
    } else {
      taken[before] == visits[visits.size - 1].slot
        and is_tight(costs, network, layout, start, taken[taken.size - 1], visits[at].slot)
    }

    invariant every i in before + 1..taken.size {
      is_tight(costs, network, layout, start, taken[i - 1], taken[i])
    }

    taken.push(visits[at].slot)
    at = visits[at].next
  }

  spec forward = taken
  taken[before..].reverse()
  prove every i in before..taken.size { taken[i] == forward[before + taken.size - 1 - i] }
  visits[visits.size - 1].slot
}

// The first visit is to `end`, and each of the others has a tight link to an earlier one.
spec fn are_tight<N: Number + Cell>(
  visits: [Visit],
  costs: Matrix<N>,
  network: Network,
  layout: Layout,
  start: u32,
  end: u32,
) -> Bool {
  visits.size > 0 and visits[0].slot == end and every at in 1..visits.size {
    visits[at].next < at
      and is_tight(costs, network, layout, start, visits[at].slot, visits[visits[at].next].slot)
  }
}
