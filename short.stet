// Decides whether a network's costs fit in 16-bit cells, which halve a table's time and memory.
//
// In those, a total that's too large comes out as unreachable, and every other total is right. So
// they can simply be tried, and checked afterward.

import parallel
import ./cell { max_u16_cost }
import ./layout { Layout }
import ./matrix { Line, Matrix, reachable }
import ./network { Network }

// Returns false if a build is sure to overflow, going by the costs to two remote places. No link
// may be negative.
pub fn is_worth_trying(network: Network, layout: Layout) -> Bool {
  remote = network.inlets.find_max_by(inlets => inlets.min_by(inlet => inlet.cost)?.cost else 0)
    else return true
  (opposite, cost) = farthest_start(network, layout, remote)
  if cost > max_u16_cost { return false }
  2 * cost <= max_u16_cost or farthest_start(network, layout, opposite).1 <= max_u16_cost
}

type Waiting { cost: Int, place: Int }

fn is_sooner(a: Waiting, b: Waiting) -> Bool { a.cost < b.cost }

// Returns the start with the dearest route to `end`, and what the matrix would count it as. It's
// Dijkstra's search, in which the queue goes by those costs, and `costs` has the real ones.
fn farthest_start(network: Network, layout: Layout, end: Int) -> (Int, Int) {
  var costs = List.filled(network.place_count(), Int.max_value()), queue = Heap<Waiting>()
  var farthest = (end, 0)
  costs[end] = 0
  queue.push(Waiting { cost: 0, place: end }, is_sooner)
  while queue.pop(is_sooner) is some(next) {
    so_far = costs[next.place]
    if next.cost > so_far - layout.climb(next.place, end) { continue }
    farthest = (next.place, next.cost)
    for inlet in network.inlets[next.place] {
      cost = so_far + inlet.cost
      if cost >= costs[inlet.from] { continue }
      costs[inlet.from] = cost
      queue.push(
        Waiting { cost: cost - layout.climb(inlet.from, end), place: inlet.from },
        is_sooner,
      )
    }
  }

  farthest
}

// Whether a link's near end seems unable to reach something that its far end can.
pub fn has_overflowed(costs: Matrix<u16>, network: Network, layout: Layout) -> Bool {
  parallel
    .filled_by(costs.strip_count(), strip => {
      reached = reached_columns(costs.strip(u32(strip))[..costs.places])
      if reached.all(columns => columns == reached[0]) { return false }

      by_place = layout.slots.map(slot => reached[slot])
      for to, inlets in network.inlets {
        if by_place[to] != 0 and inlets.any(inlet => by_place[to] & ~by_place[inlet.from] != 0) {
          return true
        }
      }

      false
    })
    .has(true)
}

simd fn reached_columns(strip: [Line<u16>]) -> List<u32> {
  var reached = List.filled(strip.size, u32(0))
  for slot, line in strip { reached[slot] = reachable(line) }

  reached
}
