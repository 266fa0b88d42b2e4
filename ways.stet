// The links that cheapest routes may take. In a dense network most links are dearer than some
// other way between their ends, so tracing routes and repairing costs can both pass them by.

import parallel
import ./cell { Cell }
import ./layout { Hop, Layout }
import ./matrix { Matrix }
import ./network { Link, Network }

// A link, as the slot that it leads to keeps it.
pub data Way<N> { from: u32, cost: N }

// These are all open links, at their present costs, and in the network's order. They include every
// link that's a cheapest route between its own ends, and may include some that no longer are.
pub type Ways<N> { pub readonly into: List<List<Way<N>>> }

pub fn Ways.new<N: Number + Cell>(network: Network, layout: Layout, costs: Matrix<N>) -> Ways<N> {
  into = parallel.map(layout.places, to => {
    network.inlets[to].filter_map(inlet => way_for(layout.hop(inlet.from, to, inlet.cost), costs))
  })

  Ways { into }
}

// Returns none unless the link is a cheapest route between its ends.
inline fn way_for<N: Number + Cell>(link: Hop, costs: Matrix<N>) -> Way<N>? {
  if costs.cost(link.from, link.to) != link.cost { return none }
  Way { from: link.from, cost: N.narrowed(link.cost) }
}

// Adds an open link, if it's a cheapest route between its ends.
pub fn Ways.consider<N: Number + Cell>(edit self, link: Hop, costs: Matrix<N>, layout: Layout) {
  added = way_for(link, costs) else return
  edit ways = @into[link.to]
  at = ways.partition_point(way => layout.places[way.from] < layout.places[link.from])
  if ways.get(at)?.from != link.from { ways.insert(at, added) }
}

pub fn Ways.remove(edit self, from: u32, to: u32) { @into[to].retain(way => way.from != from) }

pub fn Ways.widened<N: Number + Cell, Wide: Number + Cell>(self) -> Ways<Wide> {
  into = @into.map(ways => {
    ways.map(way => Way { from: way.from, cost: Wide.narrowed(way.cost.widened()) })
  })

  Ways { into }
}

pub spec fn Ways.are_open_in<N: Number + Cell>(self, network: Network, layout: Layout) -> Bool {
  @into.size == network.place_count() and every to, ways in @into {
    every way in ways {
      way.from < @into.size and network.has(Link {
        from: layout.places[way.from],
        to: layout.places[to],
        cost: way.cost.widened(),
      })
    }
  }
}
