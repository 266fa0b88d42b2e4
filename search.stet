// Works out some starts' costs again from their neighbors', a whole line of destinations at a time.
//
// It's Bellman-Ford's search, since the destinations of a line don't agree on an order that
// Dijkstra's could take the starts in. They nearly do, so few starts are looked at more than twice.

import ./cell { Cell }
import ./layout { Hop }
import ./matrix { Line, columns_where, span }
import ./ways { Way, Ways }

// A link from another start in the zone, which is given by its rank too.
type Inlet<N> { rank: u32, slot: u32, cost: N }

// Some starts, by rank, and the links that leave them. The outlets of rank r are
// `outlets[outlet_ends[r]..outlet_ends[r + 1]]`, and likewise its inlets.
pub type Zone<N> {
  slots: List<u32>,
  rank: List<i32>,
  outlets: List<Way<N>>,
  outlet_ends: List<u32>,
  inlets: List<Inlet<N>>,
  inlet_ends: List<u32>,
}

// `rank` has each slot's position in `slots`, or else -1. The spares must come from those slots.
pub fn Zone.new<N: Number + Cell>(
  take slots: List<u32>,
  take rank: List<i32>,
  ways: Ways<N>,
  spares: [Hop],
) -> Zone<N> {
  var by_rank = copy spares
  by_rank.sort_by_int(spare => rank[spare.from])
  var outlets = List<Way<N>>(), outlet_ends: List<u32> = [0], next = 0
  for slot in slots {
    outlets.extend(ways.out_of[slot])
    while by_rank.get(next) is some(spare) and spare.from == slot {
      outlets.push(Way { slot: spare.to, cost: N.narrowed(spare.cost) })
      next += 1
    }

    outlet_ends.push(u32(outlets.size))
  }

  // This is a counting sort. The links that leave the zone go at the front, where none looks.
  var inlet_ends = List.filled(slots.size + 2, u32(0))
  for way in outlets { inlet_ends[rank[way.slot] + 2] += 1 }
  for at in 1..inlet_ends.size { inlet_ends[at] += inlet_ends[at - 1] }
  var inlets = List.filled(outlets.size, Inlet { rank: 0, slot: 0, cost: N.narrowed(0) })
  for from, slot in slots {
    for way in outlets[outlet_ends[from]..outlet_ends[from + 1]] {
      edit end = inlet_ends[rank[way.slot] + 1]
      inlets[end] = Inlet { rank: u32(from), slot, cost: way.cost }
      end += 1
    }
  }

  Zone { slots, rank, outlets, outlet_ends, inlets, inlet_ends }
}

pub inline fn Zone.has(self, slot: u32) -> Bool { @rank[slot] >= 0 }

pub inline fn Zone.outlets_of(self, rank: u32) -> [Way<N>] {
  @outlets[@outlet_ends[rank]..@outlet_ends[Int(rank) + 1]]
}

type State = sure | waiting | spread

// Lowers the costs of the starts with these ranks until no link improves on them. No cost in the
// strip may be too low, and those of the other starts must be right.
pub simd fn Zone.search<N: Number + Cell>(self, edit strip: [Line<N>], stale: [u32]) {
  var states = List.filled(@slots.size, State.sure)
  for at, rank in stale {
    if stale.get(at + 8) is some(ahead) {
      for way in @outlets_of(ahead) { strip.prefetch(way.slot) }
    }

    var best = copy strip[@slots[rank]]
    for way in @outlets_of(rank) {
      onward = strip[way.slot]
      for k in 0..span { best[k] = min(best[k], onward[k].plus(way.cost)) }
    }

    edit line = strip[@slots[rank]]
    for k in 0..span { line[k] = best[k].settled() }
    states[rank] = :waiting
  }

  var queue = Deque<u32>()
  for rank in reverse stale { queue.push_back(rank) }
  while queue.pop_front() is some(rank) {
    states[rank] = :spread
    onward = copy strip[@slots[rank]]
    for inlet in @inlets[@inlet_ends[rank]..@inlet_ends[Int(rank) + 1]] {
      if states[inlet.rank] is :sure { continue }
      edit line = strip[inlet.slot]
      var offered = copy onward
      for k in 0..span { offered[k] = onward[k].plus(inlet.cost).settled() }
      if columns_where(k => offered[k] < line[k]) == 0 { continue }
      for k in 0..span { line[k] = min(line[k], offered[k]) }
      if states[inlet.rank] is :spread {
        states[inlet.rank] = :waiting
        queue.push_back(inlet.rank)
      }
    }
  }
}

// Whether one of the starts with these ranks seems unable to reach something that its neighbor can.
pub simd fn Zone.has_overflowed<N: Number + Cell>(self, strip: [Line<N>], ranks: [u32]) -> Bool {
  for rank in ranks {
    line = strip[@slots[rank]]
    lost = columns_where(k => line[k] == N.unreachable())
    if lost == 0 { continue }
    for way in @outlets_of(rank) {
      onward = strip[way.slot]
      if columns_where(k => onward[k] != N.unreachable()) & lost != 0 { return true }
    }
  }

  false
}
