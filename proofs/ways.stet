// The terms and lemmas that the proofs of ways.stet use.

part of ways

// The same, apart from the link between these slots.
pub spec fn Ways.are_enough_but<N: Number + Cell>(
  self,
  graph: Graph,
  start: Int,
  end: Int,
) -> Bool {
  every from: u32 {
    every to: u32 {
      if is_needed(graph, from, to) and not (from == start and to == end) { @has(from, to) }
    }
  }
}

// The matrix is right for the graph before a change, and the ways have all that an update needs.
pub spec fn Ways.are_ready<N: Number + Cell>(self, costs: Matrix<N>, edited: Edit) -> Bool {
  edited.is_valid()
    and costs.is_exact(edited.before)
    and suits<N>(edited.after)
    and @are_in(edited.after)
    and @are_enough_but(edited.before, edited.from, edited.to)
}

// There's a link between these different slots, and the matrix has nothing cheaper.
pub spec fn is_unbeaten<N: Number + Cell>(
  graph: Graph,
  costs: Matrix<N>,
  from: u32,
  to: u32,
) -> Bool {
  from != to
    and graph.link(from, to) is some(cost)
    and (N.may_overflow() or cost <= N.max_cost())
    and at_most(cost, cost_in(costs.at(from, to)))
}

spec fn are_outlets<N: Number>(lists: [List<Way<N>>], into: Quads<N>, low: Int, high: Int) -> Bool {
  lists.size == into.place_count() and every from: u32 {
    every way: Way<N> {
      if from < lists.size {
        lists[from].has(way)
          == (low <= way.slot < high
            and way.slot != from
            and into.holds(way.slot, way.seen_from(from)))
      }
    }
  }
}

spec fn has_added<N: Number + Cell>(quads: Quads<N>, before: Quads<N>, links: [Hop]) -> Bool {
  quads.place_count() == before.place_count()
    and (every link in links { link.from == link.to or quads.joins(link.to, link.from) })
    and every to: u32 {
      every way: Way<N> {
        (if before.holds(to, way) and way.slot != to { quads.joins(to, way.slot) })
          and if quads.holds(to, way) and not way.is_filler(to) {
            before.holds(to, way) or any link in links {
              link.to == to and link.from == way.slot and stands_for(way.cost, link.cost)
            }
          }
      }
    }
}

spec fn has_removed<N: Number + Cell>(quads: Quads<N>, before: Quads<N>, links: [Hop]) -> Bool {
  quads.place_count() == before.place_count() and every to: u32 {
    every way: Way<N> {
      (if quads.holds(to, way) { way.is_filler(to) or before.holds(to, way) })
        and if before.holds(to, way) and way.slot != to {
          quads.holds(to, way) or any link in links { link.to == to and link.from == way.slot }
        }
    }
  }
}

// How much more a link at this slot counts for once the slots have fallen.
spec fn rise_of(way: Way<u16>, slot: u32, falls: [Int], is_into: Bool) -> Int {
  if not (slot < falls.size and way.slot < falls.size) { return 0 }
  if is_into { falls[slot] - falls[way.slot] } else { falls[way.slot] - falls[slot] }
}

spec fn fits(way: Way<u16>, slot: u32, falls: [Int], is_into: Bool) -> Bool {
  way.cost <= max_u16_cost and way.cost + rise_of(way, slot, falls, is_into) <= max_u16_cost
}

spec fn is_moved(now: Way<u16>, was: Way<u16>, slot: u32, falls: [Int], is_into: Bool) -> Bool {
  rise = rise_of(was, slot, falls, is_into)
  now.slot == was.slot
    and now.cost == was.cost + rise
    and (rise == 0 or fits(was, slot, falls, is_into))
}

spec fn is_shifted(
  quads: Quads<u16>,
  before: Quads<u16>,
  slot: u32,
  falls: [Int],
  is_into: Bool,
) -> Bool {
  every way: Way<u16> {
    (if quads.holds(slot, way) and not way.is_filler(slot) {
      any was: Way<u16> {
        before.holds(slot, was) and is_moved(way, was, slot, falls, is_into)
      }
    })
      and if before.holds(slot, way) and way.slot != slot and fits(way, slot, falls, is_into) {
        quads.joins(slot, way.slot)
      }
  }
}
