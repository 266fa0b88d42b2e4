// Works out the matrix by blocked Floyd-Warshall.
//
// The blocks are nested. To try a block's places as stopovers, it's cut in two: the first half is
// solved, and tried by the rows of the second; then the second is solved, and tried by the rows of
// the first. So every start tries every stopover, as it would in rounds, but mostly in large blocks
// that are already solved. There most stopovers can be seen to be of no use (`tile.choose_legs`).

import ./cell { Cell }
import ./layout { Layout }
import ./matrix { Matrix, span }
import ./network { Network }
import ./tile { Leg }

// A negative loop passes through this slot and otherwise only lower ones, and there's no negative
// loop among the lower ones alone.
pub data LoopThrough { slot: Int }

// Returns the largest cost, of either sign, that every link of this many places can have at once.
pub fn max_link_cost(places: Size) -> Int { ((1 << 61) - 1) / max(places, 1) }

pub fn solve<N: Number + Cell>(network: Network, layout: Layout) -> Matrix<N> fails LoopThrough {
  var costs = Matrix.new<N>(network.place_count())
  for to in layout.places {
    for inlet in network.inlets[to] {
      link = layout.hop(inlet.from, to, inlet.cost)
      edit cell = costs.cell(link.from, link.to)
      cell = min(cell, N.narrowed(link.cost))
    }
  }

  solve_block(edit costs.cells, costs.stride, 0)
  costs
}

// Has these rows, the first of which is for slot `first`, try each other as stopovers.
fn solve_block<N: Number + Cell>(edit rows: [N], stride: Size, first: Size) fails LoopThrough {
  count = rows.size / stride
  if count <= span { return solve_band(edit rows, stride, first) }

  half = count.ceil_div(span) / 2 * span
  cut = half * stride
  solve_block(edit rows[..cut], stride, first)
  try_block(edit rows[cut..], rows[..cut], stride, first)
  solve_block(edit rows[cut..], stride, first + half)
  try_block(edit rows[..cut], rows[cut..], stride, first + half)
}

// Does the same for a block that's no higher than one of the smallest tiles.
fn solve_band<N: Number + Cell>(edit rows: [N], stride: Size, first: Size) fails LoopThrough {
  // First come the routes among the stopovers themselves.
  var among = List<N>()
  for row in rows.chunks(stride) { among.extend(row[first..][..span]) }
  if tile.solve(edit among) is some(stop) { fail LoopThrough { slot: first + stop } }

  // Those give the routes from the stopovers to everywhere.
  count = rows.size / stride
  before = copy rows
  rows.parallel_chunks(4 * stride, (start, edit batch) => {
    var legs = List<Leg<N>>(), ends: List<Size> = [0]
    for from in start / stride..(start + batch.size) / stride {
      for stop, cost in among[from * span..][..count] {
        if stop != from and cost != N.unreachable() { legs.push(Leg { at: stop * stride, cost }) }
      }

      ends.push(legs.size)
    }

    tile.relax(edit batch, before, stride, legs, ends)
  })
}

// Has each of `rows` try a solved block's stopovers, the first of which is in slot `first`.
fn try_block<N: Number + Cell>(edit rows: [N], stops: [N], stride: Size, first: Size) {
  width = (stops.size / stride).round_up(span)
  batch_rows = (rows.size / stride / 4).clamp(1, 128)
  rows.parallel_chunks(batch_rows * stride, (_, edit batch) => {
    var legs = List<Leg<N>>(), ends: List<Size> = [0], open = List<N>()
    for row in batch.chunks(stride) {
      open.clear()
      open.extend(row[first..][..width])
      tile.choose_legs(edit open, stops, stride, first, edit legs)
      ends.push(legs.size)
    }

    tile.relax(edit batch, stops, stride, legs, ends)
  })
}
