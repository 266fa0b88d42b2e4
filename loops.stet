// Finds a negative loop to show to the caller.

import ./proofs/graph { at_most, joined }
import ./heights
import ./layout { Layout }
import ./network { Link, Network }
import ./paths { Paths, cost_is_right }
import ./route { Route, is_chain }

// Returns the loop that takes this link and then the cheapest way back, if its total is negative.
pub fn closed_by(link: Link, paths: Paths, network: Network) -> Route? {
  require 0 <= link.from < network.place_count(), 0 <= link.to < network.place_count()
  proved require paths.is_sound(network)
  claim result is not none or at_most(0, joined(link.cost, paths.cost(link.to, link.from)))
  claim if result is some(found) {
    found.is_negative_loop() and every step in found.links { step == link or network.has(step) }
  }

  cost = link.cost + try paths.cost(link.to, link.from)
  if cost >= 0 { return none }

  proof cost_is_right(paths, network, link.to, link.from)
  way_back = route.trace(network, paths.plain_row(link.to, proof_only(network)), link.to, link.from)
  Route { start: link.from, links: [link] + way_back.links, cost }
}

// Returns a loop of a network whose build has met one.
//
// Floyd-Warshall only says which place completes the first negative loop. Without the links into
// that place there's no such loop so far, so a table can be built and asked which link closes one.
pub fn first_in(network: Network) -> Route {
  claim is_loop_in(result, network)

  place = place_of_first_loop(network)
  before = network.before_links_into(place)
  paths = Paths(before, Layout.for_speed(before)) catch _ {
    panic("there's an earlier negative loop")
  }

  for inlet in network.inlets_between(place, 0, place + 1) {
    link = Link { from: inlet.from, to: place, cost: inlet.cost }
    if closed_by(link, paths, before) is some(found) { return found }
  }

  panic("no link closes the negative loop")
}

// The places are tried in order of number, so that which loop is shown doesn't depend on the
// layout.
fn place_of_first_loop(network: Network) -> Int {
  _ = Paths(network, Layout.by_number(network.place_count())) catch e { return e.slot }
  panic("a negative loop was only found in one layout")
}

// Returns the same route, at these links' costs where it goes their way.
pub fn repriced(found: Route, cheaper: [Link]) -> Route {
  proved require found.is_negative_loop()
  proved require every step in found.links {
    every link in cheaper {
      if link.joins(step.from, step.to) { link.cost <= step.cost }
    }
  }

  claim result.is_negative_loop()
  claim every step in result.links {
    cheaper.has(step)
      or (found.links.has(step) and every link in cheaper { not link.joins(step.from, step.to) })
  }

  links = found.links.map(step => {
    cheaper.first_where(link => link.from == step.from and link.to == step.to) else step
  })

  Route { start: found.start, cost: links.sum(link => link.cost), links }
}

// Takes a quick look, which may save the several builds that `first_in` takes. It runs
// Bellman-Ford's search until the last links of its routes form a loop, which is then a negative
// one, and gives up with none once that has cost a fair part of a build.
pub fn look_for(network: Network) -> Route? {
  claim if result is some(found) { is_loop_in(found, network) }

  places = network.place_count()
  var costs = List.filled(places, 0), last_links = List<Link?>.filled(places, none)
  for _ in 0..heights.max_passes(network) {
    if not lower_costs(edit costs, edit last_links, network) { break }
    if place_on_loop(last_links) is some(place) {
      return loop_through(place, last_links, proof_only(network))
    }
  }

  none
}

// Tries each link once, and returns whether any cost fell.
fn lower_costs(edit costs: [Int], edit last_links: [Link?], network: Network) -> Bool {
  proved require are_links_into(last_links, network)
  claim are_links_into(last_links, network)

  var has_changed = false
  for to, inlets in network.inlets {
    for inlet in inlets {
      cost = costs[inlet.from] + inlet.cost
      if cost >= costs[to] { continue }
      costs[to] = cost
      last_links[to] = Link { from: inlet.from, to, cost: inlet.cost }
      has_changed = true
    }
  }

  has_changed
}

// Walks back from each place, as far as one that has been passed. If this walk passed it, it's on a
// loop.
fn place_on_loop(last_links: [Link?]) -> Int? {
  var passed_by = List<Int?>.filled(last_links.size, none)
  for start in 0..last_links.size {
    var at = start
    while passed_by[at] is none and last_links[at] is some(link) {
      passed_by[at] = start
      at = link.from
    }

    if passed_by[at] == start { return at }
  }

  none
}

fn loop_through(start: Int, last_links: [Link?], network: ProofOnly<Network>) -> Route {
  proved require are_links_into(last_links, network)
  claim is_loop_in(result, network)

  var links = List<Link>(), at = start
  while links.is_empty() or at != start {
    invariant is_chain(links.reversed(), at, start) and every link in links { network.has(link) }

    link = last_links[at] else panic("a place on a loop has a link into it")
    links.push(link)
    at = link.from
  }

  links.reverse()
  cost = links.sum(link => link.cost)
  if cost >= 0 { panic("only a negative loop lowers its own costs") }
  Route { start, links, cost }
}

spec fn is_loop_in(found: Route, network: Network) -> Bool {
  found.is_negative_loop() and every link in found.links { network.has(link) }
}

// Each is an open link into its own place.
spec fn are_links_into(last_links: [Link?], network: Network) -> Bool {
  every place, last in last_links {
    if last is some(link) { link.to == place and network.has(link) }
  }
}
