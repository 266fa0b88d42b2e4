// Works out the matrix, or some of its rows, by blocked Floyd-Warshall.
//
// The blocks are nested. To try a block's places as stopovers, it's cut in two: the first half is
// solved, and tried by the rows of the second; then the second is solved, and tried by the rows of
// the first. So every start tries every stopover, as it would in rounds, but mostly in large blocks
// that are already solved. There most stopovers can be seen to be of no use (`tile.choose_legs`).

import ./cell { Cell, max_i32_cost }
import ./layout { Layout }
import ./matrix { Matrix, unreachable }
import ./network { Network }
import ./tile { Leg, span }

// In a full build, a negative loop passes through this place and otherwise only lower ones, and
// there's no negative loop among the lower ones alone.
pub data LoopThrough { place: Int }

// Returns the largest cost, of either sign, that every link of this many places can have at once.
pub fn max_link_cost(places: Size) -> Int { ((1 << 61) - 1) / max(places, 1) }

pub fn solve(network: Network) -> Matrix fails LoopThrough {
  places = network.place_count()
  var costs = Matrix { places, cells: List.filled(places * places, 0) }
  starts = List.filled_by(places, place => place)
  solve_laid_out(edit costs, network, Layout.for_speed(network), starts) catch _ {
    // Which loop is found mustn't depend on the layout.
    solve_rows(edit costs, network, starts)
  }

  costs
}

// Works out the rows of these starts, which must be in order. The other rows must be right already.
pub fn solve_rows(edit costs: Matrix, network: Network, starts: [Int]) fails LoopThrough {
  var places = List.filled_by(costs.places, place => u32(place))
  unknown = Set.of(starts)
  places.sort_by_int(place => Int(not unknown.has(place)))
  solve_laid_out(edit costs, network, Layout.of(places), starts)
}

// The starts must have the first slots.
fn solve_laid_out(edit costs: Matrix, network: Network, layout: Layout, starts: [Int]) {
  (lowest, highest) = network.cost_bounds()
  if max(highest, -lowest) <= max_i32_cost {
    solve_in<i32>(edit costs, network, layout, starts)
  } else {
    solve_in<Int>(edit costs, network, layout, starts)
  }
}

fn solve_in<N: Number + Cell>(edit costs: Matrix, network: Network, layout: Layout, starts: [Int]) {
  stride = (costs.places.ceil_div(span) | 1) * span
  var cells = first_costs<N>(costs, network, layout, starts.size, stride)

  // A known row has tried every stopover already, so it does no harm to solve it again.
  unknown = min(starts.size.round_up(span), costs.places) * stride
  solve_block(edit cells[..unknown], stride, 0)
  if unknown < cells.size {
    try_block(edit cells[..unknown], cells[unknown..], stride, unknown / stride)
  }

  costs.edit_rows(starts, (start, edit row) => {
    solved = cells[Int(layout.slots[start]) * stride..][..stride]
    for to, edit cell in row {
      cost = solved[layout.slots[to]]
      cell = if cost == N.unreachable() { unreachable } else { cost.widened() }
    }
  })
}

// Returns the rows before any stopover is tried. An unknown row has just its direct links.
fn first_costs<N: Number + Cell>(
  costs: Matrix,
  network: Network,
  layout: Layout,
  unknown: Size,
  stride: Size,
) -> List<N> {
  zero: N = 0
  var cells = List.filled(costs.places * stride, zero)
  cells.parallel_chunks(stride, (start, edit row) => {
    row.fill(N.unreachable())
    slot = start / stride
    row[slot] = zero
    if slot < unknown { return }
    for to, cost in costs.row(layout.places[slot]) {
      if cost != unreachable { row[layout.slots[to]] = N.narrowed(cost) }
    }
  })

  for to, column in layout.slots {
    for inlet in network.inlets[to] {
      slot = layout.slots[inlet.from]
      if slot >= unknown { continue }
      edit cell = cells[slot * stride + column]
      cell = min(cell, N.narrowed(inlet.cost))
    }
  }

  cells
}

// Has these rows, the first of which is for slot `first`, try each other as stopovers.
fn solve_block<N: Number + Cell>(edit rows: [N], stride: Size, first: Size) fails LoopThrough {
  count = rows.size / stride
  if count <= span { return solve_band(edit rows, stride, first) }

  half = count.ceil_div(span) / 2 * span
  cut = half * stride
  solve_block(edit rows[..cut], stride, first)
  try_block(edit rows[cut..], rows[..cut], stride, first)
  solve_block(edit rows[cut..], stride, first + half)
  try_block(edit rows[..cut], rows[cut..], stride, first + half)
}

// Does the same for a block that's no higher than one of the smallest tiles.
fn solve_band<N: Number + Cell>(edit rows: [N], stride: Size, first: Size) fails LoopThrough {
  // First come the routes among the stopovers themselves.
  var among = List<N>()
  for row in rows.chunks(stride) { among.extend(row[first..][..span]) }
  if tile.solve(edit among) is some(stop) { fail LoopThrough { place: first + stop } }

  // Those give the routes from the stopovers to everywhere.
  count = rows.size / stride
  before = copy rows
  rows.parallel_chunks(4 * stride, (start, edit batch) => {
    var legs = List<Leg<N>>(), ends: List<Size> = [0]
    for from in start / stride..(start + batch.size) / stride {
      for stop, cost in among[from * span..][..count] {
        if stop != from and cost != N.unreachable() { legs.push(Leg { at: stop * stride, cost }) }
      }

      ends.push(legs.size)
    }

    tile.relax(edit batch, before, stride, legs, ends)
  })
}

// Has each of `rows` try a solved block's stopovers, the first of which is in slot `first`.
fn try_block<N: Number + Cell>(edit rows: [N], stops: [N], stride: Size, first: Size) {
  width = (stops.size / stride).round_up(span)
  batch_rows = (rows.size / stride / 4).clamp(1, 128)
  rows.parallel_chunks(batch_rows * stride, (_, edit batch) => {
    var legs = List<Leg<N>>(), ends: List<Size> = [0], open = List<N>()
    for row in batch.chunks(stride) {
      open.clear()
      open.extend(row[first..][..width])
      tile.choose_legs(edit open, stops, stride, first, edit legs)
      ends.push(legs.size)
    }

    tile.relax(edit batch, stops, stride, legs, ends)
  })
}
