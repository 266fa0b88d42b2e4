// Reads a route out of the costs.
//
// The table doesn't store routes, which keeps the build's inner loop to an add and a minimum. A
// link is on a cheapest route from some start just if it's tight, meaning that its cost is the
// difference between the costs of reaching its two ends. So a route is found by following tight
// links backward.

import ./network { Link, Network }

// What a plain row of costs holds where there's no route.
pub const unreachable = Int.max_value()

pub spec fn costs_in(row: [Int]) -> [Int?] {
  row.map(cost => if cost == unreachable { none } else { cost })
}

// The links are in the order that they're taken. A route from a place to itself needs none.
pub data Route { start: Int, links: List<Link>, cost: Int }

// Returns the places that the route visits, including both of its ends.
pub fn Route.places(self) -> List<Int> { [@start] + @links.map(link => link.to) }

// Each link starts where the last one ended, and together they cost what the route does.
pub spec fn Route.leads(self, from: Int, to: Int) -> Bool {
  @start == from and is_chain(@links, from, to) and @links.sum(link => link.cost) == @cost
}

pub spec fn Route.is_negative_loop(self) -> Bool { @leads(@start, @start) and @cost < 0 }

pub spec fn is_chain(links: [Link], from: Int, to: Int) -> Bool {
  if links.size == 0 { return from == to }
  links[0].from == from
    and links[links.size - 1].to == to
    and every at in 1..links.size { links[at - 1].to == links[at].from }
}

Route is Shown {
  fn text(self) -> Text {
    "{@places().map(place => "{place}").join(" -> ")}, at a cost of {@cost}"
  }
}

// A place on a cheapest route, whose next link costs `cost` and leads to the visit numbered `next`.
type Visit { place: Int, cost: Int, next: Size }

// Returns the cheapest route that has the fewest links. `row` has the costs from `start`, which
// must be able to reach `end`.
pub fn trace(network: Network, row: [Int], start: Int, end: Int) -> Route {
  require row[start] == 0
  claim result.leads(start, end) and result.cost == row[end]
  claim every link in result.links { network.has(link) }

  visits = search_back(network, row, start, end)

  var links = List<Link>(), at = visits.size - 1
  while at > 0 {
    decreases at
    invariant 0 <= at < visits.size and is_chain(links, start, visits[at].place)
    invariant links.sum(link => link.cost) == row[visits[at].place]

    visit = visits[at]
    links.push(Link { from: visit.place, to: visits[visit.next].place, cost: visit.cost })
    at = visit.next
  }

  Route { start, links, cost: row[end] }
}

// Searches breadth first, so the first visit is to `end` and the last to `start`. Simply taking any
// tight link could go around a loop that costs nothing, forever.
fn search_back(network: Network, row: [Int], start: Int, end: Int) -> List<Visit> {
  require 0 <= end < row.size
  claim result.size > 0 and result[0].place == end and result[result.size - 1].place == start
  claim are_tight(result, network, row)

  var visits: List<Visit> = [Visit { place: end, cost: 0, next: 0 }]
  if start == end { return visits }

  var is_visited = List.filled(row.size, false), next = 0
  is_visited[end] = true
  while next < visits.size {
    invariant visits.size > 0 and visits[0].place == end and are_tight(visits, network, row)

    place = visits[next].place
    for inlet in network.inlets[place] {
      if row[inlet.from] != row[place] - inlet.cost or is_visited[inlet.from] { continue }
      visits.push(Visit { place: inlet.from, cost: inlet.cost, next })
      if inlet.from == start { return visits }
      is_visited[inlet.from] = true
    }

    next += 1
  }

  panic("the table has a cost that no route adds up to")
}

// Each visit but the first has a tight link to an earlier one.
spec fn are_tight(visits: [Visit], network: Network, row: [Int]) -> Bool {
  (every visit in visits { 0 <= visit.place < row.size }) and every at in 1..visits.size {
    visit = visits[at]
    visit.next < at
      and network.has(Link { from: visit.place, to: visits[visit.next].place, cost: visit.cost })
      and row[visit.place] + visit.cost == row[visits[visit.next].place]
  }
}
