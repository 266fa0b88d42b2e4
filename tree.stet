// The starts that a changed link affects, as a tree of their cheapest routes to its near end.
//
// Whatever the change does to a start's cost for some destination, it does to every place along the
// way to the link. So an update can work outward from the link, and leave a branch alone as soon as
// it comes to a start that doesn't change.

import ./cell { Cell }
import ./layout { Hop }
import ./matrix { Line, Matrix, span }
import ./ways { Ways }

// Its children are together in the list of starts.
pub data Start<N> { slot: u32, first_child: u32, children: u32, to_fork: N }

// The first start is the fork, which is the place that the link leaves. `to_fork` is by slot, and
// is unreachable for a place that isn't affected.
pub type Tree<N> { pub readonly starts: List<Start<N>>, pub readonly to_fork: List<N> }

// `is_affected` is given a start's cost by way of the link, and its cost to the link's far end.
pub fn Tree.new<N: Number + Cell>(
  costs: Matrix<N>,
  ways: Ways<N>,
  link: Hop,
  is_affected: pure fn(Int, Int) -> Bool,
) -> Tree<N> {
  (forks, ends) = (costs.strip(link.from / span), costs.strip(link.to / span))
  var to_fork = List.filled(costs.places, N.unreachable())
  to_fork.parallel_chunks(512, (first, edit part) => {
    for at, edit cell in part {
      (near, far) = (forks[first + at][link.from % span], ends[first + at][link.to % span])
      known = if far == N.unreachable() { Int.max_value() } else { far.widened() }
      cell = if is_affected(near.widened() + link.cost, known) { near } else { N.unreachable() }
    }
  })

  // This is breadth first, and strikes each start out as it's found.
  fork = Start { slot: link.from, first_child: 0, children: 0, to_fork: N.narrowed(0) }
  var starts = List.filled(Int(costs.places) + 1, fork), unseen = copy to_fork, next = 0, end = 1
  unseen[link.from] = N.unreachable()
  while next < end {
    (parent, first_child) = (starts[next], end)
    for group in 0..ways.into.count(parent.slot) {
      quad = ways.into.group(parent.slot, group)
      for k in 0..4 {
        (slot, cost) = (quad.slots[k], unseen[quad.slots[k]])
        is_child = (cost != N.unreachable()) & (cost == parent.to_fork.plus(quad.costs[k]))
        unseen[slot] = if is_child { N.unreachable() } else { cost }
        starts[end] = Start { slot, first_child: 0, children: 0, to_fork: cost }
        end += Int(is_child)
      }
    }

    starts[next] = Start {
      ..parent,
      first_child: u32(first_child),
      children: u32(end - first_child),
    }

    next += 1
  }

  starts.truncate(end)
  Tree { starts, to_fork }
}

// Calls `visit` with a start's line and its cost to the fork, for the fork and then for the
// children of each start for which it returned true. Returns the slots of those, in order.
pub inline fn Tree.walk<N: Number>(
  self,
  edit strip: [Line<N>],
  visit: fn(edit Line<N>, N) -> Bool,
) -> List<u32> {
  var queue = List.filled(@starts.size + 4, u32(0)), next = 0, end = 1, kept = 0
  while next < end {
    start = @starts[queue[next]]
    next += 1
    if not visit(edit strip[start.slot], start.to_fork) { continue }
    queue[kept] = start.slot
    kept += 1
    for child in start.first_child..start.first_child + start.children {
      strip.prefetch(@starts[child].slot)
      queue[end] = child
      end += 1
    }
  }

  queue.truncate(kept)
  queue
}
