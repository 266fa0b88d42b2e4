// Works out some starts' costs again from their neighbors', a whole line of destinations at a time.
//
// It's Bellman-Ford's search, since the destinations of a line don't agree on an order that
// Dijkstra's could take the starts in. They nearly do, so few starts are looked at more than twice.

import ./cell { Cell }
import ./matrix { Line, columns_where, reachable, span }
import ./ways { Ways }

// What's known about a start. These are numbers so that testing them needs no branch.
const sure: u8 = 0
const waiting: u8 = 1
const spread: u8 = 2

// Lowers the costs of the stale starts until no link improves on them. No cost in the strip may be
// too low, and those of the other starts must be right.
pub simd fn repair<N: Number + Cell>(edit strip: [Line<N>], ways: Ways<N>, stale: [u32]) {
  // The queue is a ring, in which a start is at most once.
  var states = List.filled(strip.size, sure)
  var queue = List.filled(1 << stale.size.bit_width(), u32(0))
  mask = queue.size - 1
  for at, slot in stale {
    for group in 0..ways.out_of.count(stale[min(at + 6, stale.size - 1)]) {
      quad = ways.out_of.group(stale[min(at + 6, stale.size - 1)], group)
      for k in 0..4 { strip.prefetch(quad.slots[k]) }
    }

    var best = copy strip[slot]
    for group in 0..ways.out_of.count(slot) {
      quad = ways.out_of.group(slot, group)
      for way in 0..4 {
        onward = strip[quad.slots[way]]
        for k in 0..span { best[k] = min(best[k], onward[k].plus(quad.costs[way])) }
      }
    }

    edit line = strip[slot]
    for k in 0..span { line[k] = best[k].settled() }
    states[slot] = waiting
    queue[stale.size - 1 - at] = slot
  }

  var next = 0, end = stale.size
  while next < end {
    slot = queue[next & mask]
    next += 1
    states[slot] = spread
    onward = copy strip[slot]
    for group in 0..ways.into.count(slot) {
      quad = ways.into.group(slot, group)
      var gainers: u32 = 0
      for way in 0..4 {
        // A start that's sure may not be in the cache, and this one's own line can't gain either.
        is_sure = states[quad.slots[way]] == sure
        line = strip[if is_sure { slot } else { quad.slots[way] }]
        gains = columns_where(k => onward[k].plus(quad.costs[way]).settled() < line[k]) != 0
        gainers |= u32(gains & (not is_sure)) << way
      }

      while gainers != 0 {
        way = gainers.trailing_zeros()
        gainers &= gainers - 1
        (from, cost) = (quad.slots[way], quad.costs[way])
        edit line = strip[from]
        for k in 0..span { line[k] = min(line[k], onward[k].plus(cost).settled()) }
        queue[end & mask] = from
        end += Int(states[from] == spread)
        states[from] = waiting
      }
    }
  }
}

// Whether one of these starts seems unable to reach something that its neighbor can, in the
// columns whose bits are set.
pub simd fn has_overflowed<N: Number + Cell>(
  strip: [Line<N>],
  ways: Ways<N>,
  starts: [u32],
  columns: u32,
) -> Bool {
  var found: u32 = 0
  for slot in starts {
    lost = ~reachable(strip[slot]) & columns
    if lost == 0 { continue }
    for group in 0..ways.out_of.count(slot) {
      quad = ways.out_of.group(slot, group)
      for way in 0..4 { found |= reachable(strip[quad.slots[way]]) & lost }
    }
  }

  found != 0
}
