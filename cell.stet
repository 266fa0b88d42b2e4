// The integers that costs are kept in. A narrower one puts more of them in a vector.

import ./proofs/graph { Graph, at_most, is_between, joined }

pub trait Cell {
  // What a cell holds if there's no route. It's above every real cost.
  unreachable() -> Self uses nothing

  // The range of the real costs that it can hold.
  min_cost() -> Int uses nothing
  max_cost() -> Int uses nothing

  // Whether a total may be too large for it, and come out as unreachable (short.stet).
  may_overflow() -> Bool uses nothing

  // Adds a real cost to a cell, which may be unreachable. That can't wrap, and a plain `+` would
  // test for it and make the vector loops four times slower. Pass the sum, or the least of several,
  // through `settled` before it's stored.
  plus(self, cost: Self) -> Self uses nothing

  // A negative cost takes something off an unreachable cell, and this puts it back.
  settled(self) -> Self uses nothing

  narrowed(cost: Int) -> Self uses nothing
  widened(self) -> Int uses nothing
}

// These hold no negative costs.
u16 is Cell {
  fn unreachable() -> u16 { max_u16_cost + 1 }
  fn min_cost() -> Int { 0 }
  fn max_cost() -> Int { max_u16_cost }
  fn may_overflow() -> Bool { true }
  fn plus(self, cost: u16) -> u16 { @saturating_add(cost) }
  fn settled(self) -> u16 { self }
  fn narrowed(cost: Int) -> u16 { u16(min(cost, max_u16_cost + 1)) }
  fn widened(self) -> Int { Int(self) }
}

// In the signed cells, real costs are within half of `unreachable`, in either sign.
i32 is Cell {
  fn unreachable() -> i32 { 5 << 28 }
  fn min_cost() -> Int { -max_i32_cost }
  fn max_cost() -> Int { max_i32_cost }
  fn may_overflow() -> Bool { false }
  fn plus(self, cost: i32) -> i32 { self +% cost }

  fn settled(self) -> i32 {
    if self < 5 << 27 { self } else { 5 << 28 }
  }

  fn narrowed(cost: Int) -> i32 { i32(cost) }
  fn widened(self) -> Int { Int(self) }
}

Int is Cell {
  fn unreachable() -> Int { 5 << 60 }
  fn min_cost() -> Int { -max_i64_cost }
  fn max_cost() -> Int { max_i64_cost }
  fn may_overflow() -> Bool { false }
  fn plus(self, cost: Int) -> Int { self +% cost }

  fn settled(self) -> Int {
    if self < 5 << 59 { self } else { 5 << 60 }
  }

  fn narrowed(cost: Int) -> Int { cost }
  fn widened(self) -> Int { self }
}

// The largest real costs that the cells can hold.
pub const max_u16_cost = (1 << 16) - 2
pub const max_i32_cost = (5 << 27) - 1
pub const max_i64_cost = (5 << 59) - 1

// Returns the cost of a link or a route followed by what's in a cell. It's unreachable if it's too
// high for one.
pub inline fn extended<N: Number + Cell>(cell: N, cost: N) -> N {
  spec total = joined(cost_in(cost), cost_in(cell))
  claim if can_add(cell, cost) and at_most(N.min_cost(), total) {
    is_exactly(result, capped<N>(total))
  }

  cell.plus(cost).settled()
}

// Whether a link or a route followed by what's in a cell comes to this total. That only means
// something if the total is reachable.
pub inline fn adds_up<N: Number + Cell>(cell: N, cost: N, total: N) -> Bool {
  claim if can_add(cell, cost) and is_cell(total) and total != N.unreachable() {
    result == (joined(cost_in(cost), cost_in(cell)) == cost_in(total))
  }

  cell.plus(cost) == total
}

// Whether a link's cost was too large for this cell. No route in the table takes such a link.
pub spec fn is_too_dear<N: Number + Cell>(cost: N) -> Bool {
  N.may_overflow() and cost == N.unreachable()
}

// What a cell says, for claims.
pub spec fn cost_in<N: Number + Cell>(cell: N) -> Int? {
  if cell == N.unreachable() { none } else { cell.widened() }
}

// Whether this is what `narrowed` makes of a link's cost.
pub spec fn stands_for<N: Number + Cell>(cell: N, link: Int?) -> Bool {
  link is some(cost)
    and cell.widened() == if N.may_overflow() { min(cost, N.max_cost() + 1) } else { cost }
}

// No link or route is too low for these cells, nor too high unless they may overflow.
pub spec fn suits<N: Number + Cell>(graph: Graph) -> Bool {
  graph.is_within(N.min_cost(), if N.may_overflow() { none } else { N.max_cost() })
}

// The cell has this cost, and that's within its range.
pub spec fn is_exactly<N: Number + Cell>(cell: N, cost: Int?) -> Bool {
  cost_in(cell) == cost and is_between(cost, N.min_cost(), N.max_cost())
}

pub spec fn is_cell<N: Number + Cell>(cell: N) -> Bool { is_exactly(cell, cost_in(cell)) }

// What a cell keeps of a cost, which is nothing if it's too high.
pub spec fn capped<N: Number + Cell>(cost: Int?) -> Int? {
  if at_most(cost, N.max_cost()) { cost } else { none }
}

// Whether these are fit to be passed to `plus`.
pub spec fn can_add<N: Number + Cell>(cell: N, cost: N) -> Bool {
  is_cell(cell) and is_cell(cost) and (N.may_overflow() or cost != N.unreachable())
}
