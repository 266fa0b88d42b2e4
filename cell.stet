// The integers that costs are kept in. A narrower one puts more of them in a vector.

pub trait Cell {
  // How many fill a line of the cache, which is 64 bytes.
  lanes() -> Size

  // What a cell holds if there's no route. Real costs are within half of it, in either sign.
  unreachable() -> Self

  // Adds a real cost to a cell, which may be unreachable. That can't wrap, and a plain `+` would
  // test for it and make the vector loops four times slower. Pass the sum, or the least of several,
  // through `settled` before it's stored.
  plus(self, cost: Self) -> Self

  // A negative cost takes something off an unreachable cell, and this puts it back.
  settled(self) -> Self

  narrowed(cost: Int) -> Self
  widened(self) -> Int
}

i32 is Cell {
  fn lanes() -> Size { 16 }
  fn unreachable() -> i32 { 5 << 28 }
  fn plus(self, cost: i32) -> i32 { self +% cost }

  fn settled(self) -> i32 {
    if self < 5 << 27 { self } else { 5 << 28 }
  }

  fn narrowed(cost: Int) -> i32 { i32(cost) }
  fn widened(self) -> Int { Int(self) }
}

Int is Cell {
  fn lanes() -> Size { 8 }
  fn unreachable() -> Int { 5 << 60 }
  fn plus(self, cost: Int) -> Int { self +% cost }

  fn settled(self) -> Int {
    if self < 5 << 59 { self } else { 5 << 60 }
  }

  fn narrowed(cost: Int) -> Int { cost }
  fn widened(self) -> Int { self }
}

// The largest real cost, of either sign, that an i32 cell can hold.
pub const max_i32_cost = (5 << 27) - 1
