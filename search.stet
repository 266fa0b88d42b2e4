// Repairs one start's costs by a search, after a link has been closed or made dearer.

import ./cell { Cell }
import ./layout { Hop }
import ./ways { Way, Ways }

// A destination whose cost may rise. `was` is its old cost from the place that the link leaves.
pub data Target { slot: u32, was: Int }

// A link to another target, which is given by its position in the list of targets.
type Outlet<N> { target: u32, cost: N }

// The targets, with the links into them. `fork` is the place that the changed link leaves. Target
// t's inlets are `inlets[inlet_ends[t]..inlet_ends[t + 1]]`, and likewise its outlets.
pub type Zone<N> {
  fork: u32,
  targets: List<Target>,
  inlets: List<Way<N>>,
  inlet_ends: List<Size>,
  outlets: List<Outlet<N>>,
  outlet_ends: List<Size>,
}

// The targets may be in any order, but the search is fastest if the nearest are first.
pub fn Zone.new<N: Number + Cell>(
  fork: u32,
  targets: [Target],
  ways: Ways<N>,
  spares: [Hop],
) -> Zone<N> {
  var position = List.filled(ways.into.size, i32(-1))
  var first_spare = List.filled(targets.size, spares.size)
  for at, target in targets { position[target.slot] = i32(at) }
  for at, spare in reverse spares {
    if position[spare.to] >= 0 { first_spare[position[spare.to]] = at }
  }

  var inlets = List<Way<N>>(), inlet_ends: List<Size> = [0]
  for at, target in targets {
    inlets.extend(ways.into[target.slot])
    for spare in spares[first_spare[at]..] {
      if spare.to != target.slot { break }
      inlets.push(Way { from: spare.from, cost: N.narrowed(spare.cost) })
    }

    inlet_ends.push(inlets.size)
  }

  // This is a counting sort. The links from outside the zone go at the front, where none looks.
  var outlet_ends = List<Size>.filled(targets.size + 2, 0)
  for way in inlets { outlet_ends[position[way.from] + 2] += 1 }
  for at in 1..outlet_ends.size { outlet_ends[at] += outlet_ends[at - 1] }
  var outlets = List.filled(inlets.size, Outlet { target: 0, cost: N.unreachable() })
  for target in 0..targets.size {
    for way in inlets[inlet_ends[target]..inlet_ends[target + 1]] {
      edit end = outlet_ends[position[way.from] + 1]
      outlets[end] = Outlet { target: u32(target), cost: way.cost }
      end += 1
    }
  }

  Zone { fork, targets, inlets, inlet_ends, outlets, outlet_ends }
}

// A target that's waiting in the search. They're taken in order of how much their cost has risen,
// and not of cost. The rise never shrinks along a route, so negative links do no harm.
type Waiting { rise: Int, target: u32 }

fn is_sooner(a: Waiting, b: Waiting) -> Bool { a.rise < b.rise }

// Recomputes the costs in this start's row that may have relied on the changed link.
pub fn Zone.repair<N: Number + Cell>(self, edit row: [N], start: u32) {
  to_fork = row[@fork].widened()
  var stale = List.filled(@targets.size, u32(0)), count = 0
  for at, target in @targets {
    stale[count] = u32(at)
    count += Int((row[target.slot].widened() >= to_fork + target.was) & (target.slot != start))
  }

  stale.truncate(count)
  for at in stale { row[@targets[at].slot] = N.unreachable() }

  // One pass in order gets most costs right.
  for at in stale {
    var best = N.unreachable()
    for way in @inlets[@inlet_ends[at]..@inlet_ends[at + 1]] {
      best = min(best, row[way.from].plus(way.cost))
    }

    row[@targets[at].slot] = best.settled()
  }

  // The rest are reached against that order, and Dijkstra's search carries on from those.
  var queue = Heap<Waiting>()
  for at in reverse stale { @spread(edit row, edit queue, at) }
  while queue.pop(is_sooner) is some(next) {
    target = @targets[next.target]
    is_current = next.rise == row[target.slot].widened() - target.was
    if is_current { @spread(edit row, edit queue, next.target) }
  }
}

inline fn Zone.spread<N: Number + Cell>(self, edit row: [N], edit queue: Heap<Waiting>, from: u32) {
  so_far = row[@targets[from].slot]
  if so_far == N.unreachable() { return }
  for outlet in @outlets[@outlet_ends[from]..@outlet_ends[from + 1]] {
    target = @targets[outlet.target]
    cost = so_far.plus(outlet.cost).settled()
    if cost < row[target.slot] {
      row[target.slot] = cost
      queue.push(Waiting { rise: cost.widened() - target.was, target: outlet.target }, is_sooner)
    }
  }
}
