// Decides whether a network's costs fit in 16-bit cells, which halve a table's time and memory.
//
// In those, a total that's too large comes out as unreachable, and every other total is right. So
// they can simply be tried, and checked afterward.

part proofs/short

import parallel
import ./cell { Cell, is_exactly, max_u16_cost }
import ./proofs/graph { Graph, has_first_link, staying_is_free }
import ./layout { Layout }
import ./lines { without }
import ./matrix { Line, Matrix, reachable, span }
import ./network { Network }
import ./search { is_capped_strip }

// Returns false if a build is sure to overflow, going by the costs to two remote places. No link
// may be negative.
pub fn is_worth_trying(network: Network, layout: Layout) -> Bool {
  remote = network.inlets.find_max_by(inlets => inlets.min_by(inlet => inlet.cost)?.cost else 0)
    else return true
  (opposite, cost) = farthest_start(network, layout, remote)
  if cost > max_u16_cost { return false }
  2 * cost <= max_u16_cost or farthest_start(network, layout, opposite).1 <= max_u16_cost
}

type Waiting { cost: Int, place: Int }

fn is_sooner(a: Waiting, b: Waiting) -> Bool { a.cost < b.cost }

// Returns the start with the dearest route to `end`, and what the matrix would count it as. It's
// Dijkstra's search, in which the queue goes by those costs, and `costs` has the real ones.
fn farthest_start(network: Network, layout: Layout, end: Int) -> (Int, Int) {
  var costs = List.filled(network.place_count(), Int.max_value()), queue = Heap<Waiting>()
  var farthest = (end, 0)
  costs[end] = 0
  queue.push(Waiting { cost: 0, place: end }, is_sooner)
  while queue.pop(is_sooner) is some(next) {
    so_far = costs[next.place]
    if next.cost > so_far - layout.climb(next.place, end) { continue }
    farthest = (next.place, next.cost)
    for inlet in network.inlets[next.place] {
      cost = so_far + inlet.cost
      if cost >= costs[inlet.from] { continue }
      costs[inlet.from] = cost
      queue.push(
        Waiting { cost: cost - layout.climb(inlet.from, end), place: inlet.from },
        is_sooner,
      )
    }
  }

  farthest
}

// Whether a link's near end seems unable to reach something that its far end can.
pub fn has_overflowed(costs: Matrix<u16>, network: Network, layout: Layout) -> Bool {
  spec graph = layout.graph(network)
  proved require costs.places == layout.slots.size == network.place_count() and graph.is_calm()
  proved require every number in 0..costs.strip_count() {
    is_capped_strip(costs.strip_at(number), number, graph)
  }

  claim result or costs.is_exact(graph)

  found = parallel.filled_by(
    costs.strip_count(),
    number => loses_reach(costs.strip(u32(number)), network, layout),
  )

  prove every number in 0..costs.strip_count() {
    every from in 0..graph.size() {
      every k in 0..span {
        found[number]
          or is_exactly(costs.strip_at(number)[from][k], graph.cost(from, number * span + k))
      }
    }
  } by {
    if not found[number] {
      nothing_overflowed(costs.strip_at(number), number, graph, from, k)
    }
  }

  found.has(true)
}

fn loses_reach(strip: [Line<u16>], network: Network, layout: Layout) -> Bool {
  proved require layout.slots.size == network.place_count() <= strip.size
  claim result or keeps_reach(strip, layout.graph(network))

  reached = reached_columns(strip[..network.place_count()])
  if reached.all(columns => columns == reached[0]) { return false }

  by_place = layout.slots.map(slot => reached[slot])
  for to, inlets in network.inlets {
    invariant every done in 0..to {
      every inlet in network.inlets[done] {
        0 <= inlet.from < by_place.size
            and by_place[done] != 0
            and without(by_place[done], by_place[inlet.from]) == 0
          or by_place[done] == 0
      }
    }

    if by_place[to] != 0 and inlets.any(inlet => without(by_place[to], by_place[inlet.from]) != 0) {
      return true
    }
  }

  prove every from in 0..reached.size {
    every to in 0..reached.size {
      layout.graph(network).link(from, to) is none
        or reached[to] == 0
        or without(reached[to], reached[from]) == 0
    }
  }

  false
}

simd fn reached_columns(strip: [Line<u16>]) -> List<u32> {
  claim result.size == strip.size and every slot, line in strip { result[slot] == reachable(line) }

  var reached = List.filled(strip.size, u32(0))
  for slot, line in strip { reached[slot] = reachable(line) }

  reached
}
