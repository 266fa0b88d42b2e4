// The links at each place, in groups of four. A street corner has one group, so a loop over its
// links needs no branch that could be mispredicted.

import parallel
import ./cell { Cell }

// A link, as one of its ends keeps it. `slot` is the other end.
pub data Way<N> { slot: u32, cost: N }

// An unused position has a link from the place to itself that costs 1, which no route would take.
// `has_more` is only set in a place's first group.
pub data Quad<N> { slots: [u32; 4], costs: [N; 4], has_more: Bool }

pub type Quads<N> { firsts: List<Quad<N>>, others: List<List<Quad<N>>> }

// `ways_at` returns the links at a slot, of which none may be to itself.
pub fn Quads.new<N: Number + Cell>(
  places: Size,
  ways_at: pure fn(u32) -> List<Way<N>>,
) -> Quads<N> {
  var firsts = List<Quad<N>>(), others = List<List<Quad<N>>>()
  for (first, rest) in take parallel.filled_by(
    places,
    slot => grouped(u32(slot), ways_at(u32(slot))),
  ) {
    firsts.push(first)
    others.push(rest)
  }

  Quads { firsts, others }
}

fn grouped<N: Number + Cell>(slot: u32, ways: [Way<N>]) -> (Quad<N>, List<Quad<N>>) {
  first = Quad { ..quad_of(slot, ways), has_more: ways.size > 4 }
  (first, List.filled_by(max(ways.size - 1, 0) / 4, at => quad_of(slot, ways[4 * at + 4..])))
}

inline fn quad_of<N: Number + Cell>(slot: u32, ways: [Way<N>]) -> Quad<N> {
  var quad = Quad { slots: [slot; 4], costs: [N.narrowed(1); 4], has_more: false }
  for k in 0..min(ways.size, 4) {
    (quad.slots[k], quad.costs[k]) = (ways[k].slot, ways[k].cost)
  }

  quad
}

pub fn Quads.place_count(self) -> Size { @firsts.size }

pub inline fn Quads.each(self, slot: u32, visit: fn(Quad<N>)) {
  first = @firsts[slot]
  visit(first)
  if first.has_more {
    for quad in @others[slot] { visit(quad) }
  }
}

pub fn Quads.at<N: Number>(self, slot: u32) -> List<Way<N>> {
  var ways = List<Way<N>>()
  ways.reserve(4 * @others[slot].size + 8)
  @each(slot, quad => {
    for k in 0..4 {
      if quad.slots[k] != slot { ways.push(Way { slot: quad.slots[k], cost: quad.costs[k] }) }
    }
  })

  ways
}

// Lets `change` add, alter and remove the links at a slot.
pub fn Quads.edit_at<N: Number + Cell>(edit self, slot: u32, change: fn(edit List<Way<N>>)) {
  var ways = @at(slot)
  change(edit ways)
  (@firsts[slot], @others[slot]) = grouped(slot, ways)
}

pub spec fn Quads.is_whole(self) -> Bool { @others.size == @firsts.size }
