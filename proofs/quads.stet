// The terms and lemmas that the proofs of quads.stet use.

part of quads

// Whether a loop over a slot's positions has passed this way, when it's at position `k` of quad
// `at`. The three lemmas below take such a loop from its start to its end.
pub spec fn Quads.holds_before<N: Number>(self, slot: u32, at: Int, k: Int, way: Way<N>) -> Bool {
  opaque

  claim if at == 0 and k == 0 { not result }

  slot < @firsts.size and any nth in 0..@count(slot) {
    any position in 0..4 {
      (nth < at or (nth == at and position < k)) and @quad(slot, nth).way(position) == way
    }
  }
}

pub proof fn visit<N: Number>(quads: Quads<N>, slot: u32, at: Int, k: Int) {
  require slot < quads.place_count(), 0 <= at < quads.count(slot), 0 <= k < 4
  claim quads.holds(slot, quads.quad(slot, at).way(k))
  claim every way: Way<N> {
    if quads.holds_before(slot, at, k + 1, way) {
      quads.holds_before(slot, at, k, way) or way == quads.quad(slot, at).way(k)
    }
  }
}

pub proof fn next_quad<N: Number>(quads: Quads<N>, slot: u32, at: Int) {
  claim every way: Way<N> {
    if quads.holds_before(slot, at + 1, 0, way) { quads.holds_before(slot, at, 4, way) }
  }
}

pub proof fn visited_all<N: Number>(quads: Quads<N>, slot: u32) {
  require slot < quads.place_count()
  claim every way: Way<N> {
    if quads.holds(slot, way) { quads.holds_before(slot, quads.count(slot), 0, way) }
  }

  spec count = quads.count(slot)
  prove every nth in 0..count {
    every k in 0..4 {
      quads.holds_before(slot, count, 0, quads.quad(slot, nth).way(k))
    }
  }
}

// The same link, as its other end keeps it, given the slot that keeps it now.
pub spec fn Way.seen_from<N: Number>(self, slot: u32) -> Way<N> { Way { slot, cost: @cost } }
