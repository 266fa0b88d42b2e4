// Ties the right costs to the routes that a caller could take. It's only for the proofs.

import ./proofs/graph { at_most, has_first_link, no_link_helps, staying_is_free }
import ./layout { Layout }
import ./network { Link, Network }
import ./route { is_chain }

// Any series of links, however long, and whether or not it visits a place twice.
pub spec data Trip { links: List<Link> }

pub spec fn Trip.leads(self, from: Int, to: Int) -> Bool { is_chain(@links, from, to) }

pub spec fn Trip.cost(self) -> Int { @links.sum(link => link.cost) }

pub spec fn Trip.is_negative_loop(self) -> Bool {
  @links.size > 0 and @leads(@links[0].from, @links[0].from) and @cost() < 0
}

// For each of its links, the network has one between the same places that's no dearer.
pub spec fn Trip.is_matched_in(self, network: Network) -> Bool {
  every link in @links { at_most(network.cost_of(link.from, link.to), link.cost) }
}

pub proof fn none_is_cheaper(network: Network, layout: Layout, trip: Trip, from: Int, to: Int) {
  spec graph = layout.graph(network)

  require graph.is_calm(),
    layout.slots.size == network.place_count(),
    graph.has(from),
    graph.has(to)
  require trip.is_matched_in(network), trip.leads(from, to)
  decreases trip.links.size

  claim at_most(layout.real_costs(graph)[from][to], trip.cost())

  if trip.links.size == 0 {
    staying_is_free(graph, graph.size(), layout.slots[from])
  } else {
    first = trip.links[0]
    none_is_cheaper(network, layout, Trip { links: trip.links[1..] }, first.to, to)
    no_link_helps(graph, layout.slots[from], layout.slots[first.to], layout.slots[to])
  }
}

pub proof fn no_loop_is_negative(network: Network, layout: Layout, trip: Trip) {
  spec graph = layout.graph(network)

  require graph.is_calm(), layout.slots.size == network.place_count(), trip.is_matched_in(network)

  claim not trip.is_negative_loop()

  if trip.is_negative_loop() {
    start = trip.links[0].from
    none_is_cheaper(network, layout, trip, start, start)
    staying_is_free(graph, graph.size(), layout.slots[start])
  }
}

pub spec fn Trip.is_in(self, network: Network) -> Bool {
  every link in @links { network.has(link) }
}

// Some trip by the network's links has the right cost.
pub proof fn one_is_as_cheap(network: Network, layout: Layout, from: Int, to: Int) {
  spec graph = layout.graph(network)

  require graph.is_calm(),
    layout.slots.size == network.place_count(),
    graph.has(from),
    graph.has(to)
  require layout.real_costs(graph)[from][to] is not none
  decreases graph.steps(layout.slots[from], layout.slots[to])

  claim any trip: Trip {
    trip.is_in(network)
      and trip.leads(from, to)
      and layout.real_costs(graph)[from][to] == trip.cost()
  }

  (start, end) = (layout.slots[from], layout.slots[to])
  if from == to {
    staying_is_free(graph, graph.size(), start)
  } else {
    has_first_link(graph, start, end)
    next = Int(layout.places[graph.next(start, end)])
    first = Link { from, to: next, cost: network.cost_of(from, next) else 0 }
    one_is_as_cheap(network, layout, next, to)
    prove every rest: Trip {
      if rest.is_in(network) and rest.leads(next, to) {
        trip = Trip { links: [first] + rest.links }
        trip.is_in(network) and trip.leads(from, to) and trip.cost() == first.cost + rest.cost()
      }
    }
  }
}
