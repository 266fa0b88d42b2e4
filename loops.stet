// A quick look for a negative loop. Building a table finds every one, but to show it takes several
// builds more.

import ./heights
import ./network { Link, Network }
import ./route { Route, is_chain }

// Runs Bellman-Ford's search until the last links of its routes form a loop, which is then a
// negative one. It gives up with none once that has cost a fair part of a build.
pub fn look_for(network: Network) -> Route? {
  claim if result is some(found) { is_loop_in(found, network) }

  places = network.place_count()
  var costs = List.filled(places, 0), last_links = List<Link?>.filled(places, none)
  for _ in 0..heights.max_passes(network) {
    if not lower_costs(edit costs, edit last_links, network) { break }
    if place_on_loop(last_links) is some(place) {
      return loop_through(place, last_links, proof_only(network))
    }
  }

  none
}

// Tries each link once, and returns whether any cost fell.
fn lower_costs(edit costs: [Int], edit last_links: [Link?], network: Network) -> Bool {
  proved require are_links_into(last_links, network)
  claim are_links_into(last_links, network)

  var has_changed = false
  for to, inlets in network.inlets {
    for inlet in inlets {
      cost = costs[inlet.from] + inlet.cost
      if cost >= costs[to] { continue }
      costs[to] = cost
      last_links[to] = Link { from: inlet.from, to, cost: inlet.cost }
      has_changed = true
    }
  }

  has_changed
}

// Walks back from each place, as far as one that has been passed. If this walk passed it, it's on a
// loop.
fn place_on_loop(last_links: [Link?]) -> Int? {
  var passed_by = List<Int?>.filled(last_links.size, none)
  for start in 0..last_links.size {
    var at = start
    while passed_by[at] is none and last_links[at] is some(link) {
      passed_by[at] = start
      at = link.from
    }

    if passed_by[at] == start { return at }
  }

  none
}

fn loop_through(start: Int, last_links: [Link?], network: ProofOnly<Network>) -> Route {
  proved require are_links_into(last_links, network)
  claim is_loop_in(result, network)

  var links = List<Link>(), at = start
  while links.is_empty() or at != start {
    invariant is_chain(links.reversed(), at, start) and every link in links { network.has(link) }

    link = last_links[at] else panic("a place on a loop has a link into it")
    links.push(link)
    at = link.from
  }

  links.reverse()
  cost = links.sum(link => link.cost)
  if cost >= 0 { panic("only a negative loop lowers its own costs") }
  Route { start, links, cost }
}

spec fn is_loop_in(found: Route, network: Network) -> Bool {
  found.is_negative_loop() and every link in found.links { network.has(link) }
}

// Each is an open link into its own place.
spec fn are_links_into(last_links: [Link?], network: Network) -> Bool {
  every place, last in last_links {
    if last is some(link) { link.to == place and network.has(link) }
  }
}
