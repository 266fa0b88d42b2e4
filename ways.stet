// The links that cheapest routes may take. In a dense network most links are dearer than some
// other way between their ends, so tracing routes and repairing costs can both pass them by.

part proofs/ways

import parallel
import ./cell { Cell, cost_in, max_u16_cost, stands_for, suits }
import ./proofs/graph { Graph, at_most }
import ./layout { Hop, Layout }
import ./matrix { Matrix }
import ./network { Network }
import ./proofs/changes { Edit, is_lowered }
import ./quads { Quads, SlotQuads, Way, visited_all }

// These are all open links between different places, at their present costs, and each is listed at
// both of its ends. They include every link that's a cheapest route between its own ends, and may
// include some that no longer are.
pub type Ways<N> { pub readonly into: Quads<N>, pub readonly out_of: Quads<N> }

// Each that's listed is a link of this graph, at its cost there.
pub spec fn Ways.are_in<N: Number + Cell>(self, graph: Graph) -> Bool {
  @into.place_count() == graph.size()
    and @out_of.place_count() == graph.size()
    and every slot: u32 {
      every way: Way<N> {
        (if @into.holds(slot, way) {
          way.is_filler(slot) or stands_for(way.cost, graph.link(way.slot, slot))
        })
          and if @out_of.holds(slot, way) {
            way.is_filler(slot) or stands_for(way.cost, graph.link(slot, way.slot))
          }
      }
    }
}

// The link between these slots is listed at both of its ends.
pub spec fn Ways.has<N: Number + Cell>(self, from: u32, to: u32) -> Bool {
  @into.joins(to, from) and @out_of.joins(from, to)
}

// Whether the link between these slots is a cheapest route between them.
pub spec fn is_needed(graph: Graph, from: u32, to: u32) -> Bool {
  from != to and graph.link(from, to) is not none and graph.link(from, to) == graph.cost(from, to)
}

// Every such link is listed.
pub spec fn Ways.are_enough<N: Number + Cell>(self, graph: Graph) -> Bool {
  every from: u32 {
    every to: u32 {
      if is_needed(graph, from, to) { @has(from, to) }
    }
  }
}

pub fn Ways.new<N: Number + Cell>(network: Network, layout: Layout, costs: Matrix<N>) -> Ways<N> {
  spec graph = layout.graph(network)
  proved require costs.places == layout.places.size
  claim result.are_in(graph)
  claim every from: u32 {
    every to: u32 {
      if is_unbeaten(graph, costs, from, to) { result.has(from, to) }
    }
  }

  into = Quads.of(
    parallel.filled_by(costs.places, slot => cheapest_into(u32(slot), network, layout, costs))
  )

  out_of = turned_around(into)

  Ways { into, out_of }
}

fn cheapest_into<N: Number + Cell>(
  slot: u32,
  network: Network,
  layout: Layout,
  costs: Matrix<N>,
) -> SlotQuads<N> {
  spec graph = layout.graph(network)
  proved require costs.places == layout.places.size
  claim every way: Way<N> {
    if result.has(way) {
      way.is_filler(slot) or stands_for(way.cost, graph.link(way.slot, slot))
    }
  }

  claim every from: u32 {
    if is_unbeaten(graph, costs, from, slot) {
      any way: Way<N> { result.has(way) and way.slot == from }
    }
  }

  to = layout.places[slot]
  inlets = network.inlets[to]
  var ways = List.filled(inlets.size, Way { slot, cost: N.unreachable() }), count = 0
  for done, inlet in inlets {
    invariant 0 <= count <= ways.size
      and every at in 0..count { stands_for(ways[at].cost, graph.link(ways[at].slot, slot)) }
    invariant every i in 0..done {
      0 <= inlets[i].from < layout.slots.size
        and if is_unbeaten(graph, costs, layout.slots[inlets[i].from], slot) {
          any at in 0..count { ways[at].slot == layout.slots[inlets[i].from] }
        }
    }

    link = layout.hop(inlet.from, to, inlet.cost)
    prove graph.link(link.from, slot) == link.cost and link.to == slot
    ways[count] = Way { slot: link.from, cost: N.narrowed(link.cost) }
    count += Int(is_cheapest(link, costs))
  }

  ways.truncate(count)
  SlotQuads.new(slot, ways)
}

// The number of parts that the links are sorted in, so that several cores can share the work.
const batches = 4

// Returns the same links, listed at their other ends.
fn turned_around<N: Number + Cell>(into: Quads<N>) -> Quads<N> {
  claim result.place_count() == into.place_count()
  claim every from: u32 {
    every way: Way<N> {
      if result.holds(from, way) {
        way.is_filler(from) or (way.slot != from and into.holds(way.slot, way.seen_from(from)))
      }
    }
  }

  claim every to: u32 {
    every way: Way<N> {
      if into.holds(to, way) and way.slot != to and way.slot < into.place_count() {
        result.holds(way.slot, way.seen_from(to))
      }
    }
  }

  places = into.place_count()
  size = places.ceil_div(batches)
  sorted = parallel.filled_by(batches, k => outlets(into, k * size, min((k + 1) * size, places)))

  Quads.of(parallel.filled_by(places, slot => gathered(sorted, u32(slot))))
}

fn gathered<N: Number + Cell>(sorted: [List<List<Way<N>>>], slot: u32) -> SlotQuads<N> {
  claim every way: Way<N> {
    way.is_filler(slot)
      or result.has(way) == any batch in sorted { slot < batch.size and batch[slot].has(way) }
  }

  var ways = List<Way<N>>()
  ways.reserve(sorted.sum(batch => batch[slot].size))
  for done, batch in sorted {
    invariant every way: Way<N> {
      ways.has(way) == any k in 0..done { slot < sorted[k].size and sorted[k][slot].has(way) }
    }

    ways.extend(batch[slot])
  }

  SlotQuads.new(slot, ways)
}

// Returns each slot's links into those in `low..high`.
fn outlets<N: Number>(into: Quads<N>, low: Int, high: Int) -> List<List<Way<N>>> {
  claim are_outlets(result, into, low, high)

  var lists = with_room_for(into, low, high)
  for to in low..high {
    invariant are_outlets(lists, into, low, to)

    ways = into.at(u32(to))
    spec before = lists
    for done, way in ways {
      invariant lists.size == before.size and every from: u32 {
        every outlet: Way<N> {
          if from < lists.size {
            lists[from].has(outlet)
              == (before[from].has(outlet)
                or (outlet.slot == to and ways[..done].has(outlet.seen_from(from))))
          }
        }
      }

      lists[way.slot].push(Way { slot: u32(to), cost: way.cost })
    }
  }

  lists
}

// Returns an empty list for each slot, with just enough room for its outlets.
fn with_room_for<N: Number>(into: Quads<N>, low: Int, high: Int) -> List<List<Way<N>>> {
  claim result.size == into.place_count() and every list in result { list.is_empty() }

  var counts = List.filled(into.place_count(), 0)
  for to in low..high {
    for way in into.at(u32(to)) { counts[way.slot] += 1 }
  }

  counts.map(count => {
    var list = List<Way<N>>()
    list.reserve_exact(count)
    list
  })
}

// Whether the matrix knows of no cheaper route between the link's ends, which are different places.
pub inline fn is_cheapest<N: Number + Cell>(link: Hop, costs: Matrix<N>) -> Bool {
  (link.from != link.to) & (N.narrowed(link.cost) <= costs.cell(link.from, link.to))
}

pub fn Ways.add<N: Number + Cell>(edit self, links: [Hop], graph: ProofOnly<Graph>) {
  proved require @are_in(graph)
    and every link in links { graph.link(link.from, link.to) == link.cost }
  claim @are_in(graph) and every link in links { link.from == link.to or @has(link.from, link.to) }
  claim every from: u32 {
    every to: u32 {
      if from != to and (old self).has(from, to) { @has(from, to) }
    }
  }

  turned = links.map(link => link.reversed())
  add_at_far_ends(edit @into, links)
  add_at_far_ends(edit @out_of, turned)
}

fn add_at_far_ends<N: Number + Cell>(edit quads: Quads<N>, links: [Hop]) {
  claim has_added(quads, old quads, links)

  sorted = by_far_end(links, quads.place_count())
  var first = 0
  while first < sorted.size {
    invariant 0 <= first <= sorted.size and has_added(quads, old quads, sorted[..first])

    end = end_of_run(sorted, first)
    add_at(edit quads, sorted[first].to, sorted[first..end])
    first = end
  }
}

// A link that was there already is replaced.
fn add_at<N: Number + Cell>(edit quads: Quads<N>, to: u32, links: [Hop]) {
  proved require every link in links { link.to == to }
  claim has_added(quads, old quads, links)

  added = links.map(link => Way { slot: link.from, cost: N.narrowed(link.cost) })
  var ways = quads.at(to).filter(way => not has_from(links, way.slot))
  ways.extend(added)
  quads.put(to, ways)
}

// Of the links that are listed, only these are lost.
pub fn Ways.remove<N: Number + Cell>(edit self, links: [Hop], graph: ProofOnly<Graph>) {
  proved require @are_in(graph)
  claim @are_in(graph)
  claim every from: u32 {
    every to: u32 {
      if from != to and (old self).has(from, to) {
        @has(from, to) or any link in links { link.from == from and link.to == to }
      }
    }
  }

  remove_at_far_ends(edit @into, links)
  remove_at_far_ends(edit @out_of, links.map(link => link.reversed()))
}

fn remove_at_far_ends<N: Number + Cell>(edit quads: Quads<N>, links: [Hop]) {
  claim has_removed(quads, old quads, links)

  sorted = by_far_end(links, quads.place_count())
  var first = 0
  while first < sorted.size {
    end = end_of_run(sorted, first)
    (to, run) = (sorted[first].to, sorted[first..end])
    quads.put(to, quads.at(to).filter(way => not has_from(run, way.slot)))
    first = end
  }
}

// The links must be in order of where they come from.
fn has_from(links: [Hop], slot: u32) -> Bool {
  claim if result {
    any link in links { link.from == slot }
  }

  links.get(links.partition_point(link => link.from < slot))?.from == slot
}

// Sorts links by where they lead, and then by where they come from.
fn by_far_end(links: [Hop], places: Size) -> List<Hop> {
  claim every link: Hop { result.has(link) == links.has(link) }

  var sorted = copy links
  sorted.sort_by_int(link => Int(link.to) * places + link.from)
  sorted
}

// Returns where the links stop leading to the same slot as the one at `first`.
fn end_of_run(links: [Hop], first: Int) -> Int {
  require 0 <= first < links.size
  claim first < result <= links.size
    and every at in first..result { links[at].to == links[first].to }

  var end = first + 1
  while end < links.size and links[end].to == links[first].to { end += 1 }
  end
}

// Drops the one link that may differ between two graphs.
pub fn Ways.remove_one<N: Number + Cell>(
  edit self,
  start: u32,
  end: u32,
  before: ProofOnly<Graph>,
  after: ProofOnly<Graph>,
) {
  proved require @are_in(before) and before.differs_only_at(after, start, end)
  claim @are_in(after)
  claim every from: u32 {
    every to: u32 {
      if from != to and (old self).has(from, to) { @has(from, to) or (from == start and to == end) }
    }
  }

  @into.put(end, @into.at(end).filter(way => way.slot != start))
  @out_of.put(start, @out_of.at(start).filter(way => way.slot != end))
}

// Follows a change of heights, given how far each slot has fallen. A link whose cost doesn't fit
// is dearer than its ends' cell, and is dropped.
pub fn shift(
  edit ways: Ways<u16>,
  falls: [Int],
  before: ProofOnly<Graph>,
  after: ProofOnly<Graph>,
) {
  proved require ways.are_in(before) and is_lowered(before, after, falls)
  claim ways.are_in(after)
  claim every from: u32 {
    every to: u32 {
      if from != to
          and (old ways).has(from, to)
          and at_most(before.link(from, to), max_u16_cost)
          and at_most(after.link(from, to), max_u16_cost) {
        ways.has(from, to)
      }
    }
  }

  shift_end(edit ways.into, falls, true)
  shift_end(edit ways.out_of, falls, false)
}

fn shift_end(edit quads: Quads<u16>, falls: [Int], is_into: Bool) {
  require falls.size == quads.place_count()
  claim quads.place_count() == falls.size and every slot: u32 {
    if slot < falls.size { is_shifted(quads, old quads, slot, falls, is_into) }
  }

  for slot in 0..falls.size {
    invariant every other: u32 {
      if other < slot {
        is_shifted(quads, old quads, other, falls, is_into)
      } else {
        every way: Way<u16> { quads.holds(other, way) == (old quads).holds(other, way) }
      }
    }

    if is_level(quads, u32(slot), falls) { continue }
    quads.put(u32(slot), shifted(quads.at(u32(slot)), u32(slot), falls, is_into))
  }
}

// Whether this slot has fallen as far as the other end of each of its links.
fn is_level(quads: Quads<u16>, slot: u32, falls: [Int]) -> Bool {
  require slot < quads.place_count() and slot < falls.size
  claim every way: Way<u16> {
    if result and quads.holds(slot, way) {
      way.slot < falls.size and falls[way.slot] == falls[slot]
    }
  }

  for at in 0..quads.count(slot) {
    quad = quads.quad(slot, at)
    for k in 0..4 {
      if falls[quad.slots[k]] != falls[slot] { return false }
    }
  }

  proof visited_all(quads, slot)
  true
}

fn shifted(ways: [Way<u16>], slot: u32, falls: [Int], is_into: Bool) -> List<Way<u16>> {
  claim every now in result {
    any was in ways {
      is_moved(now, was, slot, falls, is_into)
        and now.cost <= max_u16_cost
        and was.cost <= max_u16_cost
    }
  }

  claim every was in ways {
    if fits(was, slot, falls, is_into) {
      any now in result { now.slot == was.slot }
    }
  }

  var kept = List<Way<u16>>()
  for way in ways {
    rise = falls[slot] - falls[way.slot]
    cost = way.cost + if is_into { rise } else { -rise }
    if way.cost <= max_u16_cost and cost <= max_u16_cost {
      kept.push(Way { ..way, cost: u16(cost) })
    }
  }

  kept
}
