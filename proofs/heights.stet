// The terms and lemmas that the proofs of heights.stet use.

part of heights

pub spec fn are_in_range(heights: [i32]) -> Bool {
  every height in heights { lowest <= height <= 0 }
}

// No link into this place climbs more than it costs.
pub spec fn is_level_enough(network: Network, heights: [i32], to: Int) -> Bool {
  0 <= to < min(network.place_count(), heights.size) and every inlet in network.inlets[to] {
    0 <= inlet.from < heights.size and heights[to] <= heights[inlet.from] + inlet.cost
  }
}

// How far a slot falls, given its cost from the link's far end.
pub spec fn fall_of(onward: Int?, link: Hop) -> Int {
  if onward is some(cost) { max(-link.cost - cost, 0) } else { 0 }
}

// This cell would still hold its cost if that were this much higher.
spec fn can_rise(cell: u16, by: Int) -> Bool {
  cell == u16.unreachable() or cell + by <= max_u16_cost
}

// Every cost into a slot can rise by that slot's fall.
pub spec fn has_room(costs: Matrix<u16>, falls: [Int]) -> Bool {
  every slot, fall in falls {
    fall >= 0 and every from in 0..costs.places { can_rise(costs.at(from, slot), fall) }
  }
}

spec fn can_move(line: Line<u16>, columns: [Int], fall: Int) -> Bool {
  every k in 0..min(span, columns.size) { can_rise(line[k], columns[k] - fall) }
}

spec fn can_shift(strip: [Line<u16>], rows: [Int], columns: [Int]) -> Bool {
  every from in 0..min(rows.size, strip.size) { can_move(strip[from], columns, rows[from]) }
}

proof fn stays_exact(
  was: [Line<u16>],
  strip: [Line<u16>],
  number: Int,
  falls: [Int],
  before: Graph,
  after: Graph,
) {
  require 0 <= number,
    is_exact_strip(was, number, before),
    is_lowered(before, after, falls),
    is_shifted(was, strip, falls, columns_of(falls, number))
  claim is_exact_strip(strip, number, after)

  prove every from in 0..after.size() {
    every k in 0..span {
      is_exactly(strip[from][k], after.cost(from, number * span + k))
    }
  } by {
    if number * span + k < falls.size {
      after_lowering(before, after, falls, falls.size, from, number * span + k)
    }
  }
}

spec fn columns_of(falls: [Int], number: Int) -> [Int] {
  falls[min(max(number * span, 0), falls.size)..min(max(number * span + span, 0), falls.size)]
}

// Each cost has risen by its column's fall, less its row's.
spec fn is_shifted(before: [Line<u16>], after: [Line<u16>], rows: [Int], columns: [Int]) -> Bool {
  after.size == before.size and every from in 0..min(rows.size, after.size) {
    every k in 0..span {
      if k < columns.size {
        cost_in(after[from][k]) == joined(cost_in(before[from][k]), columns[k] - rows[from])
      } else {
        after[from][k] == before[from][k]
      }
    }
  }
}
