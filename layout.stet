// Chooses the order of the matrix's rows and columns, which is also the order that places are tried
// in as stopovers. Every order gives the same costs, but some need far less work.

import ./proofs/changes { is_lowered }
import ./proofs/graph { Graph, joined }
import ./network { Link, Network }

// A place's slot is its row and its column. `places` and `slots` are each other's inverse. The
// heights are by place, and are all 0 unless the cells have 16 bits (heights.stet).
pub type Layout {
  pub readonly places: List<u32>,
  pub readonly slots: List<u32>,
  pub heights: List<i32>,
} where heights.size == slots.size
  claim @places.size == @slots.size
  claim every slot, place in @places { place < @slots.size and @slots[place] == slot }
  claim every place, slot in @slots { slot < @places.size and @places[slot] == place }

// A link, as the matrix sees it.
pub data Hop { from: u32, to: u32, cost: Int }

pub fn Hop.reversed(self) -> Hop { Hop { from: @to, to: @from, cost: @cost } }

pub inline fn Layout.hop(self, from: Int, to: Int, cost: Int) -> Hop {
  Hop { from: @slots[from], to: @slots[to], cost: cost - @climb(from, to) }
}

// Returns how much more a route between these places costs than the matrix says.
pub inline fn Layout.climb(self, from: Int, to: Int) -> Int {
  require 0 <= from < @slots.size, 0 <= to < @slots.size

  Int(@heights[to]) - Int(@heights[from])
}

pub fn Layout.heights_by_slot(self) -> List<i32> {
  claim result.size == @places.size
    and every slot, place in @places { result[slot] == @heights[place] }

  @places.map(place => @heights[place])
}

// How far each slot has fallen since an earlier layout.
pub spec fn Layout.falls_since(self, earlier: Layout) -> [Int] {
  @places.map(place => (earlier.heights.get(place) else 0) - @heights[place])
}

pub proof fn heights_lower(earlier: Layout, layout: Layout, network: Network) {
  require earlier.places == layout.places
  claim is_lowered(earlier.graph(network), layout.graph(network), layout.falls_since(earlier))
}

// `falls` are by slot.
pub fn Layout.lower(edit self, falls: [Int]) {
  claim @slots == old @slots and @places == old @places
  claim every place, slot in @slots {
    slot < falls.size and @heights[place] == (old @heights)[place] - falls[slot]
  }

  @heights = List.filled_by(@slots.size, place => i32(@heights[place] - falls[@slots[place]]))
}

pub spec fn Layout.is_flat(self) -> Bool {
  every height in @heights { height == 0 }
}

// `places` must have each place once.
pub fn Layout.of(take places: List<u32>) -> Layout {
  claim result.is_flat()

  var slots = List.filled(places.size, u32(0))
  for slot, place in places { slots[place] = u32(slot) }
  if not (is_undone_by(places, slots) and is_undone_by(slots, places)) {
    panic("a place has no slot")
  }

  Layout { heights: List.filled(places.size, 0), places, slots }
}

fn is_undone_by(order: [u32], inverse: [u32]) -> Bool {
  every at, item in order { item < inverse.size and inverse[item] == at }
}

pub fn Layout.by_number(count: Size) -> Layout {
  Layout.of(List.filled_by(count, place => u32(place)))
}

// The quieter half of the places comes first, and the busiest quarter last. Few routes pass through
// the early stopovers, so the rows stay sparse for longer. Within each of those three classes,
// neighbors are together, so that one often stands in for the rest and they share a cache line.
pub fn Layout.for_speed(network: Network) -> Layout {
  claim result.is_flat()

  count = network.place_count()
  links = cheap_links(network)
  traffic = guess_traffic(count, links)
  var ranked = List.filled_by(count, place => u32(place))
  ranked.sort_by_int(place => traffic[place])

  var class = List.filled(count, 0)
  for rank, place in ranked {
    class[place] = Int(rank >= count / 2) + Int(rank >= count / 4 * 3)
  }

  var places = by_neighborhood(count, links)
  places.sort_by_int(place => class[place])
  Layout.of(places)
}

// Returns the four cheapest links into each place, cheapest first.
fn cheap_links(network: Network) -> List<Link> {
  var links = List<Link>()
  for to, inlets in network.inlets {
    first = links.size
    for inlet in inlets {
      if links.size == first + 4 {
        if inlet.cost >= links[first + 3].cost { continue }
        links.pop()
      }

      at = first + links[first..].count(link => link.cost <= inlet.cost)
      links.insert(at, Link { from: inlet.from, to, cost: inlet.cost })
    }
  }

  links.sort_by_int(link => link.cost)
  links
}

// A place is likely to be busy if it has cheap links both in and out.
fn guess_traffic(count: Size, links: [Link]) -> List<Int> {
  var arriving = List.filled(count, 0), leaving = List.filled(count, 0)
  typical = F64(max(1, links.get(links.size / 2)?.cost else 1))
  for link in links {
    appeal =
      (1000.0 / (1.0 + (2.0 * F64(max(link.cost, 0)) / typical).powi(2))).to_int_clamped(1, 1000)
    arriving[link.to] += appeal
    leaving[link.from] += appeal
  }

  List.filled_by(count, place => arriving[place] * leaving[place])
}

// A run of places that will be together. `last` and `size` are only kept up for its first place.
type Member { leader: u32, next: u32?, last: u32, size: u32 }

// Joins runs along the cheapest links, while the limit on a run's size doubles.
fn by_neighborhood(count: Size, links: [Link]) -> List<u32> {
  var members = List.filled_by(count, place => {
    Member { leader: u32(place), next: none, last: u32(place), size: 1 }
  })

  var pairs = links.map(link => (u32(link.from), u32(link.to))), limit = 2
  while limit < 2 * count {
    var kept = 0
    for at in 0..pairs.size {
      (a, b) = (leader_of(edit members, pairs[at].0), leader_of(edit members, pairs[at].1))
      if a != b and members[a].size + members[b].size <= limit {
        members[members[a].last].next = b
        members[a].last = members[b].last
        members[a].size += members[b].size
        members[b].leader = a
      } else {
        pairs[kept] = (a, b)
        kept += Int(a != b)
      }
    }

    pairs.truncate(kept)
    limit *= 2
  }

  var places = List<u32>()
  for first, member in members {
    var next: u32? = if member.leader == first { u32(first) } else { none }
    while next is some(place) {
      places.push(place)
      next = members[place].next
    }
  }

  places
}

inline fn leader_of(edit members: [Member], place: u32) -> u32 {
  var at = members[place].leader
  while members[at].leader != at {
    members[at].leader = members[members[at].leader].leader
    at = members[at].leader
  }

  at
}

// The network as the matrix sees it: by slot, and with each link's climb taken off its cost.
pub spec fn Layout.graph(self, network: Network) -> Graph {
  opaque

  claim result.size() == @places.size
  claim every from in 0..@places.size {
    every to in 0..@places.size {
      result.link(from, to) == @counted(network, @places[from], @places[to])
    }
  }

  Graph { links: @places.map(from => @places.map(to => @counted(network, from, to))) }
}

pub spec fn Layout.counted(self, network: Network, from: Int, to: Int) -> Int? {
  if not (0 <= from < @heights.size and 0 <= to < @heights.size) { return none }
  joined(network.cost_of(from, to), @heights[from] - @heights[to])
}

// The right costs for a graph that this layout gave, as a row for each place and with the climbs
// put back.
pub spec fn Layout.real_costs(self, graph: Graph) -> [List<Int?>] {
  opaque

  claim result.size == @slots.size and every from, row in result {
    row.size == @slots.size and every to, cost in row {
      cost == joined(graph.cost(@slots[from], @slots[to]), @heights[to] - @heights[from])
    }
  }

  range_list(0, @slots.size).map(
    from => range_list(0, @slots.size)
      .map(to => joined(graph.cost(@slots[from], @slots[to]), @heights[to] - @heights[from]))
  )
}
