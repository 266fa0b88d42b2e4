// Gets rid of negative costs, so that a network with some can still have 16-bit cells.
//
// As in Johnson's algorithm, each place has a height, and the matrix counts a link's cost less the
// height that it climbs. That changes every route between two places by the same amount.

import ./cell { Cell, max_i32_cost, max_u16_cost }
import ./layout { Hop }
import ./matrix { Line, Matrix, span }
import ./network { Network }

// Heights are from 0 down to this, so that any cost in 16-bit cells would fit in 32-bit ones too.
const lowest = max_u16_cost - max_i32_cost

// Returns heights that leave no link negative, by Bellman-Ford's search. It gives up with none once
// that has cost a fair part of a build, as it will if there's a negative loop.
pub fn for_network(network: Network) -> List<i32>? {
  places = network.place_count()
  links = network.inlets.sum(inlets => inlets.size)
  var heights = List.filled(places, i32(0))
  for _ in 0..4 + places * places / (4 * (links + places) + 1) {
    var has_changed = false
    for to, inlets in network.inlets {
      var height = Int(heights[to])
      for inlet in inlets { height = min(height, heights[inlet.from] + inlet.cost) }
      if height < lowest { return none }
      has_changed = has_changed or height < heights[to]
      heights[to] = i32(height)
    }

    if not has_changed { return heights }
  }

  none
}

// Returns how far each slot has to fall to bring a negative link's cost up to 0, and leave no route
// negative. It's none if a cell or a height wouldn't fit. The link mustn't close a negative loop.
pub fn falls_for(costs: Matrix<u16>, link: Hop, heights: [i32]) -> List<Int>? {
  var falls = List.filled(costs.places, 0)
  for slot, edit fall in falls {
    by = -link.cost - (costs.cost(link.to, u32(slot)) else continue)
    if by <= 0 { continue }
    if heights[slot] - by < lowest or dearest_into(costs, u32(slot)) + by > max_u16_cost {
      return none
    }

    fall = by
  }

  falls
}

fn dearest_into(costs: Matrix<u16>, to: u32) -> Int {
  var dearest = 0
  for from in 0..costs.places { dearest = max(dearest, costs.cost(u32(from), to) else 0) }
  dearest
}

// Lowering a place makes the routes into it count for more, and those out of it for less.
pub fn shift(edit costs: Matrix<u16>, falls: [Int]) {
  strips = List.filled_by(costs.strip_count(), strip => u32(strip))
  _ = costs.edit_strips(strips, (number, edit strip) => {
    shift_strip(edit strip, falls, falls[Int(number) * span..].first_items(span))
  })
}

fn shift_strip(edit strip: [Line<u16>], rows: [Int], columns: [Int]) {
  is_level = columns.all(fall => fall == 0)
  for from, fall in rows {
    if is_level and fall == 0 { continue }
    for k, column in columns { strip[from][k] = moved(strip[from][k], column - fall) }
  }
}

inline fn moved(cell: u16, more: Int) -> u16 {
  if cell == u16.unreachable() { return cell }
  if cell + more > max_u16_cost { panic("a shifted cost doesn't fit its cell") }
  u16(cell + more)
}
