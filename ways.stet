// The links that cheapest routes may take. In a dense network most links are dearer than some
// other way between their ends, so tracing routes and repairing costs can both pass them by.

import parallel
import ./cell { Cell }
import ./heights { Drop }
import ./layout { Hop, Layout }
import ./matrix { Matrix }
import ./network { Link, Network }
import ./quads { Quads, Way }

// These are all open links between different places, at their present costs, and each is listed at
// both of its ends. They include every link that's a cheapest route between its own ends, and may
// include some that no longer are.
pub type Ways<N> { pub readonly into: Quads<N>, pub readonly out_of: Quads<N> }

pub fn Ways.new<N: Number + Cell>(network: Network, layout: Layout, costs: Matrix<N>) -> Ways<N> {
  into = Quads.new(costs.places, slot => {
    to = layout.places[slot]
    inlets = network.inlets[to]
    var ways = List.filled(inlets.size, Way { slot, cost: N.unreachable() }), count = 0
    for inlet in inlets {
      link = layout.hop(inlet.from, to, inlet.cost)
      ways[count] = Way { slot: link.from, cost: N.narrowed(link.cost) }
      count += Int(is_cheapest(link, costs))
    }

    ways.truncate(count)
    ways
  })

  size = Int(costs.places).ceil_div(batches)
  sorted =
    parallel.filled_by(batches, k => Outlets.new(into, k * size, min((k + 1) * size, costs.places)))
  out_of = Quads.new(costs.places, slot => {
    var ways = List<Way<N>>()
    ways.reserve(sorted.sum(batch => batch.at(slot).size))
    for batch in sorted { ways.extend(batch.at(slot)) }
    ways
  })

  Ways { into, out_of }
}

// The number of parts that the links are sorted in, so that several cores can share the work.
const batches = 4

// Some links, in order of where they come from.
type Outlets<N> { ways: List<Way<N>>, firsts: List<Size> }

// Does a counting sort of the links into the slots in `low..high`.
fn Outlets.new<N: Number + Cell>(into: Quads<N>, low: Int, high: Int) -> Outlets<N> {
  var firsts = List<Size>.filled(into.place_count() + 2, 0)
  each_link(into, low, high, (from, _, _) => { firsts[Int(from) + 2] += 1 })
  for at in 1..firsts.size { firsts[at] += firsts[at - 1] }
  var ways = List.filled(firsts[firsts.size - 1], Way { slot: 0, cost: N.unreachable() })
  each_link(into, low, high, (from, to, cost) => {
    edit end = firsts[Int(from) + 1]
    ways[end] = Way { slot: to, cost }
    end += 1
  })

  Outlets { ways, firsts }
}

fn Outlets.at(self, slot: u32) -> [Way<N>] { @ways[@firsts[slot]..@firsts[Int(slot) + 1]] }

inline fn each_link<N: Number>(into: Quads<N>, low: Int, high: Int, visit: fn(u32, u32, N)) {
  for to in low..high {
    into.each(u32(to), quad => {
      for k in 0..4 {
        if quad.slots[k] != to { visit(quad.slots[k], u32(to), quad.costs[k]) }
      }
    })
  }
}

// Whether the matrix knows of no cheaper route between the link's ends, which are different places.
pub inline fn is_cheapest<N: Number + Cell>(link: Hop, costs: Matrix<N>) -> Bool {
  (link.from != link.to) & (N.narrowed(link.cost) <= costs.cell(link.from, link.to))
}

// The links mustn't be here already.
pub fn Ways.add<N: Number + Cell>(edit self, links: [Hop]) {
  @edit_ends(links, (edit ways, added) => ways.extend(added))
}

pub fn Ways.remove<N: Number + Cell>(edit self, links: [Hop]) {
  @edit_ends(links, (edit ways, removed) => ways.retain(way => {
    removed.get(removed.partition_point(other => other.slot < way.slot))?.slot != way.slot
  }))
}

pub fn Ways.remove_one<N: Number + Cell>(edit self, from: u32, to: u32) {
  @remove([Hop { from, to, cost: 0 }])
}

// Calls `change` for each end that these links have, with the links that it has now and with those
// of these that belong there, in order of slot.
fn Ways.edit_ends<N: Number + Cell>(
  edit self,
  links: [Hop],
  change: fn(edit List<Way<N>>, [Way<N>]),
) {
  edit_end(edit @into, copy links, change)
  edit_end(
    edit @out_of,
    links.map(link => Hop { from: link.to, to: link.from, cost: link.cost }),
    change,
  )
}

fn edit_end<N: Number + Cell>(
  edit quads: Quads<N>,
  take links: List<Hop>,
  change: fn(edit List<Way<N>>, [Way<N>]),
) {
  var sorted = links
  sorted.sort_by_int(link => Int(link.to) * quads.place_count() + link.from)
  for group in sorted.chunks_by(link => link.to) {
    chosen = group.map(link => Way { slot: link.from, cost: N.narrowed(link.cost) })
    quads.edit_at(group[0].to, (edit ways) => change(edit ways, chosen))
  }
}

// Follows a change of heights. A link whose cost no longer fits is dearer than its ends' cell.
pub fn Ways.shift<N: Number + Cell>(edit self, drops: [Drop]) {
  var fall = List.filled(@into.place_count(), 0), moved = List<Hop>()
  for drop in drops { fall[drop.slot] = drop.by }
  for drop in drops {
    for way in @into.at(drop.slot) {
      cost = way.cost.widened() + drop.by - fall[way.slot]
      moved.push(Hop { from: way.slot, to: drop.slot, cost })
    }

    for way in @out_of.at(drop.slot) {
      if fall[way.slot] > 0 { continue }
      moved.push(Hop { from: drop.slot, to: way.slot, cost: way.cost.widened() - drop.by })
    }
  }

  @remove(moved)
  @add(moved.filter(link => link.cost < N.unreachable().widened()))
}

pub spec fn Ways.are_open_in<N: Number + Cell>(self, network: Network, layout: Layout) -> Bool {
  count = network.place_count()
  @into.place_count() == count and @into.is_whole() and every slot in 0..count {
    every way in @into.at(u32(slot)) {
      way.slot < count and is_open(way, layout.places[slot], network, layout)
    }
  }
}

spec fn is_open<N: Number + Cell>(way: Way<N>, to: Int, network: Network, layout: Layout) -> Bool {
  from = Int(layout.places[way.slot])
  network.has(Link { from, to, cost: way.cost.widened() + layout.climb(from, to) })
}
