// The starts that a changed link affects, as a tree of their cheapest routes to its near end.
//
// Whatever the change does to a start's cost for some destination, it does to every place along the
// way to the link. So an update can work outward from the link, and leave a branch alone as soon as
// it comes to a start that doesn't change.

import ./cell { Cell }
import ./layout { Hop }
import ./matrix { Line, Matrix, span }
import ./ways { Ways }

// Its children are the starts in `children..children_end`.
pub data Start<N> { slot: u32, children: u32, children_end: u32, to_fork: N }

// The first start is the fork, which is the place that the link leaves. They're in breadth-first
// order, and `rank` has each slot's position in it, or else -1.
pub type Tree<N> { pub readonly starts: List<Start<N>>, pub readonly rank: List<i32> }

// `is_affected` is given a start's cost by way of the link, and its cell for the link's far end.
pub fn Tree.new<N: Number + Cell>(
  costs: Matrix<N>,
  ways: Ways<N>,
  link: Hop,
  is_affected: fn(Int, Int) -> Bool,
) -> Tree<N> {
  var rank = List.filled(costs.places, i32(-1))
  var starts: List<Start<N>> = [
    Start { slot: link.from, children: 0, children_end: 0, to_fork: N.narrowed(0) },
  ]
  rank[link.from] = 0
  (forks, ends) = (costs.strip(link.from / span), costs.strip(link.to / span))

  var at = 0
  while at < starts.size {
    parent = starts[at]
    starts[at].children = u32(starts.size)
    for way in ways.into[parent.slot] {
      to_fork = forks[way.slot][link.from % span]
      if to_fork != parent.to_fork.plus(way.cost) or rank[way.slot] >= 0 { continue }
      to_end = ends[way.slot][link.to % span]
      known = if to_end == N.unreachable() { Int.max_value() } else { to_end.widened() }
      if to_fork == N.unreachable() or not is_affected(to_fork.widened() + link.cost, known) {
        continue
      }

      rank[way.slot] = i32(starts.size)
      starts.push(Start { slot: way.slot, children: 0, children_end: 0, to_fork })
      for next in ways.into[way.slot] {
        forks.prefetch(next.slot)
        ends.prefetch(next.slot)
      }
    }

    starts[at].children_end = u32(starts.size)
    at += 1
  }

  Tree { starts, rank }
}

// Calls `visit` with a start's line and its cost to the fork, for the fork and then for the
// children of each start for which it returned true. Returns the ranks of those, in order.
pub inline fn Tree.walk<N: Number>(
  self,
  edit strip: [Line<N>],
  visit: fn(edit Line<N>, N) -> Bool,
) -> List<u32> {
  var queue = List.filled(@starts.size, u32(0)), next = 0, end = 1, kept = 0
  while next < end {
    rank = queue[next]
    next += 1
    start = @starts[rank]
    if not visit(edit strip[start.slot], start.to_fork) { continue }
    queue[kept] = rank
    kept += 1
    for child in start.children..start.children_end {
      strip.prefetch(@starts[child].slot)
      queue[end] = child
      end += 1
    }
  }

  queue.truncate(kept)
  queue
}
