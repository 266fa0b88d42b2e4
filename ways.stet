// The links that cheapest routes may take. In a dense network most links are dearer than some
// other way between their ends, so tracing routes and repairing costs can both pass them by.

import parallel
import ./cell { Cell }
import ./heights { Drop }
import ./layout { Hop, Layout }
import ./matrix { Matrix }
import ./network { Link, Network }

// A link, as one of its ends keeps it. `slot` is the other end.
pub data Way<N> { slot: u32, cost: N }

// These are all open links, at their present costs. They include every link that's a cheapest route
// between its own ends, and may include some that no longer are. Each is listed at both of its
// ends, and those into a place are in the network's order.
pub type Ways<N> { pub readonly into: List<List<Way<N>>>, pub readonly out_of: List<List<Way<N>>> }

pub fn Ways.new<N: Number + Cell>(network: Network, layout: Layout, costs: Matrix<N>) -> Ways<N> {
  into = parallel.map(layout.places, to => {
    network.inlets[to].filter_map(inlet => way_for(layout.hop(inlet.from, to, inlet.cost), costs))
  })

  var out_of = List.filled(into.size, List<Way<N>>())
  for to, ways in into {
    for way in ways { out_of[way.slot].push(Way { slot: u32(to), cost: way.cost }) }
  }

  Ways { into, out_of }
}

// Returns none if there's a cheaper route between the link's ends.
inline fn way_for<N: Number + Cell>(link: Hop, costs: Matrix<N>) -> Way<N>? {
  if costs.cost(link.from, link.to) is some(known) and known < link.cost { return none }
  Way { slot: link.from, cost: N.narrowed(link.cost) }
}

// Adds those of these open links that are cheapest routes between their ends. They mustn't be here
// already, and those into one place should be together.
pub fn Ways.consider<N: Number + Cell>(edit self, links: [Hop], costs: Matrix<N>, layout: Layout) {
  for group in links.chunks_by(link => link.to) {
    edit ways = @into[group[0].to]
    before = ways.size
    for link in group {
      added = way_for(link, costs) else continue
      ways.push(added)
      @out_of[link.from].push(Way { slot: link.to, cost: added.cost })
    }

    if ways.size > before { ways.sort_by(way => layout.places[way.slot]) }
  }
}

pub fn Ways.remove(edit self, from: u32, to: u32) {
  @into[to].retain(way => way.slot != from)
  @out_of[from].retain(way => way.slot != to)
}

// Follows a change of heights. A link whose cost no longer fits is dearer than its ends' cell.
pub fn Ways.shift<N: Number + Cell>(edit self, drops: [Drop]) {
  var fall = List.filled(@into.size, 0)
  for drop in drops { fall[drop.slot] = drop.by }
  shift_lists(edit @into, fall, 1)
  shift_lists(edit @out_of, fall, -1)
}

fn shift_lists<N: Number + Cell>(edit lists: [List<Way<N>>], fall: [Int], sign: Int) {
  lists.parallel_each((slot, edit ways) => {
    for edit way in ways {
      way.cost = N.narrowed(way.cost.widened() + sign * (fall[slot] - fall[way.slot]))
    }

    ways.retain(way => way.cost != N.unreachable())
  })
}

pub spec fn Ways.are_open_in<N: Number + Cell>(self, network: Network, layout: Layout) -> Bool {
  @into.size == network.place_count() and every slot, ways in @into {
    every way in ways {
      way.slot < @into.size and is_open(way, layout.places[slot], network, layout)
    }
  }
}

spec fn is_open<N: Number + Cell>(way: Way<N>, to: Int, network: Network, layout: Layout) -> Bool {
  from = Int(layout.places[way.slot])
  network.has(Link { from, to, cost: way.cost.widened() + layout.climb(from, to) })
}
