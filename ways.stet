// The links that cheapest routes may take. In a dense network most links are dearer than some
// other way between their ends, so tracing routes and repairing costs can both pass them by.

import parallel
import ./matrix { Matrix }
import ./network { Link, Network }

// A link, as the place that it leads to keeps it.
pub data Way { from: u32, cost: Int }

// These are all open links, at their present costs, and in the network's order. They include every
// link that's a cheapest route between its own ends, and may include some that no longer are.
pub type Ways { pub readonly into: List<List<Way>> }

pub fn Ways.new(network: Network, costs: Matrix) -> Ways {
  into = parallel.filled_by(costs.places, to => {
    network.inlets[to].filter_map(inlet => {
      is_cheapest = costs.row(inlet.from)[to] == inlet.cost
      if is_cheapest { Way { from: u32(inlet.from), cost: inlet.cost } } else { none }
    })
  })

  Ways { into }
}

// Adds a link, if it's a cheapest route between its ends.
pub fn Ways.consider(edit self, link: Link, costs: Matrix) {
  if costs.row(link.from)[link.to] != link.cost { return }
  edit ways = @into[link.to]
  at = ways.partition_point(way => way.from < link.from)
  if ways.get(at)?.from == u32(link.from) { return }
  ways.insert(at, Way { from: u32(link.from), cost: link.cost })
}

pub fn Ways.remove(edit self, from: Int, to: Int) { @into[to].retain(way => way.from != from) }

pub spec fn Ways.are_open_in(self, network: Network) -> Bool {
  @into.size == network.place_count() and every to, ways in @into {
    every way in ways { network.has(Link { from: way.from, to, cost: way.cost }) }
  }
}
