// Gets rid of negative costs, so that a network with some can still have 16-bit cells.
//
// As in Johnson's algorithm, each place has a height, and the matrix counts a link's cost less the
// height that it climbs. That changes every route between two places by the same amount.

part proofs/heights

import ./cell { Cell, cost_in, is_exactly, max_i32_cost, max_u16_cost }
import ./proofs/changes { after_lowering, is_lowered, lowering_keeps_calm }
import ./proofs/graph { Graph, joined }
import ./layout { Hop }
import ./matrix { Line, Matrix, Report, StripJob, is_exact_strip, span }
import ./network { Network }

// Heights are from 0 down to this, so that any cost in 16-bit cells would fit in 32-bit ones too.
pub const lowest = max_u16_cost - max_i32_cost

// Returns heights that leave no link negative, by Bellman-Ford's search. It gives up with none once
// that has cost a fair part of a build, as it will if there's a negative loop.
pub fn for_network(network: Network) -> List<i32>? {
  claim if result is some(heights) {
    heights.size == network.place_count()
      and are_in_range(heights)
      and every to in 0..heights.size { is_level_enough(network, heights, to) }
  }

  places = network.place_count()
  var heights = List.filled(places, i32(0))
  for _ in 0..max_passes(network) {
    var has_changed = false
    spec before = heights
    for to, inlets in network.inlets {
      invariant has_changed
        or (heights == before and every done in 0..to { is_level_enough(network, before, done) })

      var height = Int(heights[to])
      for done, inlet in inlets {
        invariant height <= heights[to] and every i in 0..done {
          0 <= inlets[i].from < places and height <= heights[inlets[i].from] + inlets[i].cost
        }

        height = min(height, heights[inlet.from] + inlet.cost)
      }

      if height < lowest { return none }
      has_changed = has_changed or height < heights[to]
      heights[to] = i32(height)
    }

    if not has_changed { return heights }
  }

  none
}

// Returns how many passes over the links cost a fair part of a build.
pub fn max_passes(network: Network) -> Int {
  places = network.place_count()
  4 + places * places / (4 * (network.link_count() + places) + 1)
}

// Returns how far each slot has to fall to bring a negative link's cost up to 0, and leave no route
// negative. It's none if a cell or a height wouldn't fit. The link mustn't close a negative loop.
pub fn falls_for(costs: Matrix<u16>, link: Hop, heights: [i32]) -> List<Int>? {
  proved require link.to < costs.places and heights.size == costs.places and are_in_range(heights)
  claim if result is some(falls) {
    falls.size == costs.places and every slot, fall in falls {
      fall == fall_of(cost_in(costs.at(link.to, slot)), link) and heights[slot] - fall >= lowest
    }
  }

  claim if result is some(falls) { has_room(costs, falls) }

  var falls = List.filled(costs.places, 0)
  for slot in 0..falls.size {
    by = -link.cost - (costs.cost(link.to, u32(slot)) else continue)
    if by <= 0 { continue }
    if heights[slot] - by < lowest or dearest_into(costs, u32(slot)) + by > max_u16_cost {
      return none
    }

    falls[slot] = by
  }

  falls
}

fn dearest_into(costs: Matrix<u16>, to: u32) -> Int {
  claim every from in 0..costs.places { can_rise(costs.at(from, to), max_u16_cost - result) }

  var dearest = 0
  for from in 0..costs.places { dearest = max(dearest, costs.cost(u32(from), to) else 0) }
  dearest
}

// Lowering a place makes the routes into it count for more, and those out of it for less.
pub fn shift(
  edit costs: Matrix<u16>,
  falls: [Int],
  before: ProofOnly<Graph>,
  after: ProofOnly<Graph>,
) {
  proved require costs.is_exact(before)
    and is_lowered(before, after, falls)
    and has_room(costs, falls)
  claim costs.is_exact(after)

  proof lowering_keeps_calm(before, after, falls)
  strips = costs.all_strips()
  _ = costs.edit_strips(strips, Shifting { falls })
  prove every number in 0..costs.strip_count() {
    is_exact_strip(costs.strip_at(number), number, after)
  } by {
    stays_exact((old costs).strip_at(number), costs.strip_at(number), number, falls, before, after)
  }
}

type Shifting { falls: [Int] }

Shifting is StripJob<u16> {
  fn run(self, number: u32, edit strip: [Line<u16>]) -> Report {
    shift_strip(edit strip, @falls, @falls[Int(number) * span..].first_items(span))
    Report {}
  }

  spec fn can_run(self, number: Int, strip: [Line<u16>]) -> Bool {
    can_shift(strip, @falls, columns_of(@falls, number))
  }

  spec fn has_run(
    self,
    number: Int,
    before: [Line<u16>],
    after: [Line<u16>],
    _report: Report,
  ) -> Bool {
    opaque

    is_shifted(before, after, @falls, columns_of(@falls, number))
  }
}

fn shift_strip(edit strip: [Line<u16>], rows: [Int], columns: [Int]) {
  proved require can_shift(strip, rows, columns)
  claim is_shifted(old strip, strip, rows, columns)

  is_level = columns.all(fall => fall == 0)
  for from, fall in rows {
    invariant every later in from..strip.size { strip[later] == (old strip)[later] }

    if is_level and fall == 0 { continue }
    strip[from] = moved(strip[from], columns, fall)
  }
}

inline fn moved(line: Line<u16>, columns: [Int], fall: Int) -> Line<u16> {
  proved require can_move(line, columns, fall)
  claim every k in 0..span {
    if k < columns.size {
      cost_in(result[k]) == joined(cost_in(line[k]), columns[k] - fall)
    } else {
      result[k] == line[k]
    }
  }

  var now = line
  for k, column in columns {
    if line[k] == u16.unreachable() { continue }
    now[k] = u16(line[k] + column - fall)
  }

  now
}
