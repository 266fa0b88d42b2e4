// The links at each place, in groups of four. A street corner has one group, so a loop over its
// links needs no branch that could be mispredicted.

import parallel
import ./cell { Cell }

// A link, as one of its ends keeps it. `slot` is the other end.
pub data Way<N> { slot: u32, cost: N }

// An unused position has a link from the place to itself that costs 1, which no route would take.
// `has_more` is only set in a place's first group.
pub data Quad<N> { slots: [u32; 4], costs: [N; 4], has_more: Bool }

pub type Quads<N> { firsts: List<Quad<N>>, others: List<List<Quad<N>>> }
  claim @others.size == @firsts.size

// `ways_at` returns the links at a slot, of which none may be to itself.
pub fn Quads.new<N: Number + Cell>(
  places: Size,
  ways_at: pure fn(u32) -> List<Way<N>>,
) -> Quads<N> {
  claim result.place_count() == places
  claim every slot: u32 {
    every way: Way<N> {
      if result.holds(slot, way) { way.is_filler(slot) or ways_at(slot).has(way) }
    }
  }

  groups = parallel.filled_by(places, slot => grouped(u32(slot), ways_at(u32(slot))))
  var firsts = List<Quad<N>>(), others = List<List<Quad<N>>>()
  for (first, rest) in take groups {
    firsts.push(first)
    others.push(rest)
  }

  Quads { firsts, others }
}

fn grouped<N: Number + Cell>(slot: u32, ways: [Way<N>]) -> (Quad<N>, List<Quad<N>>) {
  claim every way: Way<N> {
    if is_among(way, result.0, result.1) { way.is_filler(slot) or ways.has(way) }
  }

  first = Quad { ..quad_of(slot, ways), has_more: ways.size > 4 }
  (first, List.filled_by(max(ways.size - 1, 0) / 4, at => quad_of(slot, ways[4 * at + 4..])))
}

inline fn quad_of<N: Number + Cell>(slot: u32, ways: [Way<N>]) -> Quad<N> {
  claim every k in 0..4 {
    if k < ways.size { result.way(k) == ways[k] } else { result.way(k).is_filler(slot) }
  }

  var quad = Quad { slots: [slot; 4], costs: [N.narrowed(1); 4], has_more: false }
  for k in 0..min(ways.size, 4) {
    (quad.slots[k], quad.costs[k]) = (ways[k].slot, ways[k].cost)
  }

  quad
}

pub fn Quads.place_count(self) -> Size { @firsts.size }

pub inline fn Quads.each(self, slot: u32, visit: fn(Quad<N>)) {
  first = @firsts[slot]
  visit(first)
  if first.has_more {
    for quad in @others[slot] { visit(quad) }
  }
}

// Whether this is true at each of a slot's positions, including the unused ones.
pub inline fn Quads.all<N: Number>(self, slot: u32, is_so: pure fn(Way<N>) -> Bool) -> Bool {
  first = @firsts[slot]
  first.all(is_so) and (not first.has_more or @others[slot].all(quad => quad.all(is_so)))
}

inline fn Quad.all<N: Number>(self, is_so: pure fn(Way<N>) -> Bool) -> Bool {
  is_so(@way(0)) and is_so(@way(1)) and is_so(@way(2)) and is_so(@way(3))
}

pub fn Quads.at<N: Number>(self, slot: u32) -> List<Way<N>> {
  claim every way in result { way.slot != slot and @holds(slot, way) }

  var ways = List<Way<N>>()
  ways.reserve(4 * @others[slot].size + 8)
  @each(slot, quad => {
    for k in 0..4 {
      if quad.slots[k] != slot { ways.push(Way { slot: quad.slots[k], cost: quad.costs[k] }) }
    }
  })

  ways
}

// Replaces the links at a slot.
pub fn Quads.put<N: Number + Cell>(edit self, slot: u32, ways: [Way<N>]) {
  claim @place_count() == (old self).place_count()
  claim every at: u32 {
    every way: Way<N> {
      if @holds(at, way) {
        if at == slot { way.is_filler(slot) or ways.has(way) } else { (old self).holds(at, way) }
      }
    }
  }

  (@firsts[slot], @others[slot]) = grouped(slot, ways)
}

// Whether `each` would come to this at some position, which may be an unused one.
pub spec fn Quads.holds<N: Number>(self, slot: u32, way: Way<N>) -> Bool {
  slot < @firsts.size and is_among(way, @firsts[slot], @others[slot])
}

spec fn is_among<N: Number>(way: Way<N>, first: Quad<N>, rest: [Quad<N>]) -> Bool {
  first.has(way) or (first.has_more and any quad in rest { quad.has(way) })
}

spec fn Quad.has<N: Number>(self, way: Way<N>) -> Bool {
  @way(0) == way or @way(1) == way or @way(2) == way or @way(3) == way
}

pub inline fn Quad.way<N: Number>(self, k: Int) -> Way<N> {
  Way { slot: @slots[k], cost: @costs[k] }
}

// Whether this is what an unused position holds.
pub spec fn Way.is_filler<N: Number + Cell>(self, slot: u32) -> Bool {
  @slot == slot and @cost.widened() == 1
}
