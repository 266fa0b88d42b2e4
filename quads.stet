// The links at each place, four to a quad. A street corner has one quad, so a loop over its links
// needs no branch that could be mispredicted.

part proofs/quads

import ./cell { Cell }

// A link, as one of its ends keeps it. `slot` is the other end.
pub data Way<N> { slot: u32, cost: N }

// An unused position has a link from the place to itself that costs 1, which no route would take.
// `has_more` is only set in a place's first quad.
pub data Quad<N> { slots: [u32; 4], costs: [N; 4], has_more: Bool }

pub type Quads<N> { firsts: List<Quad<N>>, others: List<List<Quad<N>>> }
  claim @others.size == @firsts.size

// One slot's quads.
pub type SlotQuads<N> { first: Quad<N>, rest: List<Quad<N>> }

pub fn Quads.of<N: Number>(take slots: List<SlotQuads<N>>) -> Quads<N> {
  claim result.place_count() == slots.size
  claim every slot: u32 {
    every way: Way<N> {
      result.holds(slot, way) == (slot < slots.size and slots[slot].has(way))
    }
  }

  var firsts = List<Quad<N>>(), others = List<List<Quad<N>>>()
  for at_slot in take slots {
    SlotQuads { first, rest } = take at_slot
    firsts.push(first)
    others.push(rest)
  }

  Quads { firsts, others }
}

pub spec fn SlotQuads.has<N: Number>(self, way: Way<N>) -> Bool { is_among(way, @first, @rest) }

// None of the links may be to the slot itself.
pub fn SlotQuads.new<N: Number + Cell>(slot: u32, ways: [Way<N>]) -> SlotQuads<N> {
  claim every way: Way<N> {
    if result.has(way) { way.is_filler(slot) or ways.has(way) }
  }

  claim every way in ways { result.has(way) }

  first = Quad { ..quad_of(slot, ways), has_more: ways.size > 4 }
  rest = List.filled_by(max(ways.size - 1, 0) / 4, at => quad_of(slot, ways[4 * at + 4..]))
  prove every at in 4..ways.size { rest[at / 4 - 1].way(at % 4) == ways[at] }
  SlotQuads { first, rest }
}

inline fn quad_of<N: Number + Cell>(slot: u32, ways: [Way<N>]) -> Quad<N> {
  claim every k in 0..4 {
    if k < ways.size { result.way(k) == ways[k] } else { result.way(k).is_filler(slot) }
  }

  var quad = Quad { slots: [slot; 4], costs: [N.narrowed(1); 4], has_more: false }
  for k in 0..min(ways.size, 4) {
    (quad.slots[k], quad.costs[k]) = (ways[k].slot, ways[k].cost)
  }

  quad
}

pub fn Quads.place_count(self) -> Size { @firsts.size }

// Whether there are links at a slot.
pub fn Quads.has_any<N: Number>(self, slot: u32) -> Bool {
  claim if result {
    any way: Way<N> { @holds(slot, way) and way.slot != slot }
  }

  proof if slot < @place_count() { visit(self, slot, 0, 0) }
  @firsts[slot].slots[0] != slot
}

// The number of quads at a slot.
pub inline fn Quads.count(self, slot: u32) -> Int {
  if @firsts[slot].has_more { 1 + @others[slot].size } else { 1 }
}

pub inline fn Quads.quad(self, slot: u32, at: Int) -> read Quad<N> {
  if at == 0 { @firsts[slot] } else { @others[slot][at - 1] }
}

pub fn Quads.at<N: Number>(self, slot: u32) -> List<Way<N>> {
  claim every way in result { way.slot != slot and @holds(slot, way) }
  claim every way: Way<N> {
    if @holds(slot, way) and way.slot != slot { result.has(way) }
  }

  var ways = List<Way<N>>()
  ways.reserve(4 * @others[slot].size + 8)
  for at in 0..@count(slot) {
    quad = @quad(slot, at)
    for k in 0..4 {
      invariant every way: Way<N> {
        if @holds_before(slot, at, k, way) and way.slot != slot { ways.has(way) }
      }

      if quad.slots[k] != slot { ways.push(quad.way(k)) }
    }
  }

  proof visited_all(self, slot)
  ways
}

// Replaces the links at a slot.
pub fn Quads.put<N: Number + Cell>(edit self, slot: u32, ways: [Way<N>]) {
  claim @place_count() == (old self).place_count() and @lists(slot, ways)
  claim every other: u32 {
    every way: Way<N> {
      other == slot or @holds(other, way) == (old self).holds(other, way)
    }
  }

  SlotQuads { first, rest } = take SlotQuads.new(slot, ways)
  (@firsts[slot], @others[slot]) = (first, rest)
}

// These are the links at a slot.
pub spec fn Quads.lists<N: Number + Cell>(self, slot: u32, ways: [Way<N>]) -> Bool {
  (every way in ways { @holds(slot, way) }) and every way: Way<N> {
    if @holds(slot, way) { way.is_filler(slot) or ways.has(way) }
  }
}

// Whether this is at some position of a slot's quads, which may be an unused one.
pub spec fn Quads.holds<N: Number>(self, slot: u32, way: Way<N>) -> Bool {
  opaque

  claim if result { slot < @place_count() }

  slot < @firsts.size and is_among(way, @firsts[slot], @others[slot])
}

// Whether a link at this slot has that other end.
pub spec fn Quads.joins<N: Number>(self, slot: u32, other: u32) -> Bool {
  any way: Way<N> { @holds(slot, way) and way.slot == other }
}

spec fn is_among<N: Number>(way: Way<N>, first: Quad<N>, rest: [Quad<N>]) -> Bool {
  first.has(way) or (first.has_more and any quad in rest { quad.has(way) })
}

spec fn Quad.has<N: Number>(self, way: Way<N>) -> Bool {
  @way(0) == way or @way(1) == way or @way(2) == way or @way(3) == way
}

pub inline fn Quad.way<N: Number>(self, k: Int) -> Way<N> {
  Way { slot: @slots[k], cost: @costs[k] }
}

// Whether this is what an unused position holds.
pub spec fn Way.is_filler<N: Number + Cell>(self, slot: u32) -> Bool {
  @slot == slot and @cost.widened() == 1
}
