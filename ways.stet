// The links that cheapest routes may take. In a dense network most links are dearer than some
// other way between their ends, so tracing routes and repairing costs can both pass them by.

import parallel
import ./cell { Cell, is_too_dear, max_u16_cost }
import ./layout { Hop, Layout }
import ./matrix { Matrix }
import ./network { Network }
import ./quads { Quads, Way }

// These are all open links between different places, at their present costs, and each is listed at
// both of its ends. They include every link that's a cheapest route between its own ends, and may
// include some that no longer are.
pub type Ways<N> { pub readonly into: Quads<N>, pub readonly out_of: Quads<N> }

pub fn Ways.new<N: Number + Cell>(network: Network, layout: Layout, costs: Matrix<N>) -> Ways<N> {
  claim result.are_open_in(network, layout)

  into = Quads.new(costs.places, slot => cheapest_into(slot, network, layout, costs))
  size = Int(costs.places).ceil_div(batches)
  sorted =
    parallel.filled_by(batches, k => Outlets.new(into, k * size, min((k + 1) * size, costs.places)))
  out_of = Quads.new(costs.places, slot => {
    var ways = List<Way<N>>()
    ways.reserve(sorted.sum(batch => batch.at(slot).size))
    for batch in sorted { ways.extend(batch.at(slot)) }
    ways
  })

  Ways { into, out_of }
}

fn cheapest_into<N: Number + Cell>(
  slot: u32,
  network: Network,
  layout: Layout,
  costs: Matrix<N>,
) -> List<Way<N>> {
  claim every way in result { is_open(way, slot, network, layout) }

  to = layout.places[slot]
  inlets = network.inlets[to]
  var ways = List.filled(inlets.size, Way { slot, cost: N.unreachable() }), count = 0
  for inlet in inlets {
    invariant 0 <= count <= ways.size
      and every at in 0..count { is_open(ways[at], slot, network, layout) }

    link = layout.hop(inlet.from, to, inlet.cost)
    ways[count] = Way { slot: link.from, cost: N.narrowed(link.cost) }
    count += Int(is_cheapest(link, costs))
  }

  ways.truncate(count)
  ways
}

// The number of parts that the links are sorted in, so that several cores can share the work.
const batches = 4

// Some links, in order of where they come from.
type Outlets<N> { ways: List<Way<N>>, firsts: List<Size> }

// Does a counting sort of the links into the slots in `low..high`.
fn Outlets.new<N: Number + Cell>(into: Quads<N>, low: Int, high: Int) -> Outlets<N> {
  var firsts = List<Size>.filled(into.place_count() + 2, 0)
  each_link(into, low, high, (from, _, _) => { firsts[Int(from) + 2] += 1 })
  for at in 1..firsts.size { firsts[at] += firsts[at - 1] }
  var ways = List.filled(firsts[firsts.size - 1], Way { slot: 0, cost: N.unreachable() })
  each_link(into, low, high, (from, to, cost) => {
    edit end = firsts[Int(from) + 1]
    ways[end] = Way { slot: to, cost }
    end += 1
  })

  Outlets { ways, firsts }
}

fn Outlets.at(self, slot: u32) -> [Way<N>] { @ways[@firsts[slot]..@firsts[Int(slot) + 1]] }

inline fn each_link<N: Number>(into: Quads<N>, low: Int, high: Int, visit: fn(u32, u32, N)) {
  for to in low..high {
    into.each(u32(to), quad => {
      for k in 0..4 {
        if quad.slots[k] != to { visit(quad.slots[k], u32(to), quad.costs[k]) }
      }
    })
  }
}

// Whether the matrix knows of no cheaper route between the link's ends, which are different places.
pub inline fn is_cheapest<N: Number + Cell>(link: Hop, costs: Matrix<N>) -> Bool {
  (link.from != link.to) & (N.narrowed(link.cost) <= costs.cell(link.from, link.to))
}

// The links mustn't be here already.
pub fn Ways.add<N: Number + Cell>(edit self, links: [Hop]) {
  claim every to: u32 {
    every way: Way<N> {
      if @has(to, way) {
        (old self).has(to, way) or any link in links { is_way_of(link, to, way) }
      }
    }
  }

  add_at_far_ends(edit @into, copy links)
  add_at_far_ends(edit @out_of, links.map(link => link.reversed()))
}

fn add_at_far_ends<N: Number + Cell>(edit quads: Quads<N>, take links: List<Hop>) {
  claim every to: u32 {
    every way: Way<N> {
      if quads.holds(to, way) and not way.is_filler(to) {
        (old quads).holds(to, way) or any link in links { is_way_of(link, to, way) }
      }
    }
  }

  sorted = by_far_end(links, quads.place_count())
  for group in sorted.chunks_by(link => link.to) {
    invariant every to: u32 {
      every way: Way<N> {
        if quads.holds(to, way) and not way.is_filler(to) {
          (old quads).holds(to, way) or any link in sorted { is_way_of(link, to, way) }
        }
      }
    }

    var ways = quads.at(group[0].to)
    ways.append(group.map(link => Way { slot: link.from, cost: N.narrowed(link.cost) }))
    quads.put(group[0].to, ways)
  }
}

pub fn Ways.remove<N: Number + Cell>(edit self, links: [Hop]) {
  claim every to: u32 {
    every way: Way<N> {
      if @has(to, way) { (old self).has(to, way) }
    }
  }

  remove_at_far_ends(edit @into, copy links)
  remove_at_far_ends(edit @out_of, links.map(link => link.reversed()))
}

fn remove_at_far_ends<N: Number + Cell>(edit quads: Quads<N>, take links: List<Hop>) {
  claim every to: u32 {
    every way: Way<N> {
      if quads.holds(to, way) and not way.is_filler(to) { (old quads).holds(to, way) }
    }
  }

  sorted = by_far_end(links, quads.place_count())
  for group in sorted.chunks_by(link => link.to) {
    invariant every to: u32 {
      every way: Way<N> {
        if quads.holds(to, way) and not way.is_filler(to) { (old quads).holds(to, way) }
      }
    }

    var ways = quads.at(group[0].to)
    ways.retain(
      way => group.get(group.partition_point(link => link.from < way.slot))?.from != way.slot
    )
    quads.put(group[0].to, ways)
  }
}

// Sorts links by where they lead, and then by where they come from.
fn by_far_end(take links: List<Hop>, places: Size) -> List<Hop> {
  claim every link in result { links.has(link) }

  var sorted = links
  sorted.sort_by_int(link => Int(link.to) * places + link.from)
  sorted
}

pub fn Ways.remove_one<N: Number + Cell>(edit self, from: u32, to: u32) {
  claim every end: u32 {
    every way: Way<N> {
      if @has(end, way) {
        (old self).has(end, way) and not (way.slot == from and end == to)
      }
    }
  }

  @into.put(to, @into.at(to).filter(way => way.slot != from))
  @out_of.put(from, @out_of.at(from).filter(way => way.slot != to))
}

// Follows a change of heights, given how far each slot has fallen. A link whose cost doesn't fit
// is dearer than its ends' cell, and is dropped.
pub fn shift(edit ways: Ways<u16>, falls: [Int]) {
  claim every to: u32 {
    every way: Way<u16> {
      if ways.has(to, way) { was_shifted(way, to, (old ways).into, falls, 1) }
    }
  }

  shift_end(edit ways.into, falls, 1)
  shift_end(edit ways.out_of, falls, -1)
}

// `sign` is 1 if these are the links into each slot, and -1 if they're the links out of it.
fn shift_end(edit quads: Quads<u16>, falls: [Int], sign: Int) {
  require falls.size == quads.place_count()
  claim every end: u32 {
    every way: Way<u16> {
      if quads.holds(end, way) and not way.is_filler(end) {
        was_shifted(way, end, old quads, falls, sign)
      }
    }
  }

  for slot in 0..falls.size {
    invariant quads.place_count() == falls.size
    invariant every end: u32 {
      every way: Way<u16> {
        if quads.holds(end, way) and not way.is_filler(end) {
          if end < slot {
            was_shifted(way, end, old quads, falls, sign)
          } else {
            (old quads).holds(end, way)
          }
        }
      }
    }

    if is_level(quads, u32(slot), falls) { continue }
    quads.put(u32(slot), shifted(quads, u32(slot), falls, sign))
  }
}

// Whether this slot has fallen as far as the other end of each of its links.
fn is_level(quads: Quads<u16>, slot: u32, falls: [Int]) -> Bool {
  claim every way: Way<u16> {
    if result and quads.holds(slot, way) {
      way.slot < falls.size and falls[way.slot] == falls[slot]
    }
  }

  quads.all(slot, way => falls[way.slot] == falls[slot])
}

fn shifted(quads: Quads<u16>, slot: u32, falls: [Int], sign: Int) -> List<Way<u16>> {
  claim every way in result { was_shifted(way, slot, quads, falls, sign) }

  var kept = List<Way<u16>>()
  for way in quads.at(slot) {
    invariant every done in kept { was_shifted(done, slot, quads, falls, sign) }

    cost = way.cost + sign * (falls[slot] - falls[way.slot])
    if way.cost <= max_u16_cost and cost <= max_u16_cost {
      kept.push(Way { ..way, cost: u16(cost) })
    }
  }

  kept
}

pub spec fn was_shifted(
  way: Way<u16>,
  end: u32,
  before: Quads<u16>,
  falls: [Int],
  sign: Int,
) -> Bool {
  if not (end < falls.size and way.slot < falls.size) { return false }
  was = way.cost - sign * (falls[end] - falls[way.slot])
  is_too_dear(way.cost)
    or (0 <= was <= max_u16_cost
      and before.holds(end, Way { slot: way.slot, cost: u16(was) })
      and not Way { slot: way.slot, cost: u16(was) }.is_filler(end))
}

// Whether this is listed as a link into `to`.
pub spec fn Ways.has<N: Number + Cell>(self, to: u32, way: Way<N>) -> Bool {
  @into.holds(to, way) and not way.is_filler(to)
}

pub spec fn is_way_of<N: Number + Cell>(link: Hop, to: u32, way: Way<N>) -> Bool {
  link.to == to
    and link.from == way.slot
    and (way.cost.widened() == link.cost or is_too_dear(way.cost))
}

// Only the links into each slot are covered, since those are what routes are traced by.
pub spec fn Ways.are_open_in<N: Number + Cell>(self, network: Network, layout: Layout) -> Bool {
  every to: u32 {
    every way: Way<N> {
      if @has(to, way) { is_open(way, to, network, layout) }
    }
  }
}

pub spec fn is_open<N: Number + Cell>(
  way: Way<N>,
  to: u32,
  network: Network,
  layout: Layout,
) -> Bool {
  layout.has_hop(network, way.slot, to, way.cost.widened()) or is_too_dear(way.cost)
}

// The same, apart from the link between these slots.
pub spec fn Ways.are_open_but<N: Number + Cell>(
  self,
  network: Network,
  layout: Layout,
  start: u32,
  end: u32,
) -> Bool {
  every to: u32 {
    every way: Way<N> {
      if @has(to, way) and not (way.slot == start and to == end) {
        is_open(way, to, network, layout)
      }
    }
  }
}
