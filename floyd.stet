// Builds the whole matrix by blocked Floyd-Warshall.
//
// The work is done in a grid of tiles, each of which is contiguous in memory. A band is one row of
// tiles. Each round tries the 64 places of one band as stopovers between every pair.
//
// So that the inner loop needs no tests, a pair without a link is given a made-up one that costs
// `missing`. That's so dear that any route which takes it costs more than every real route, however
// many negative links it takes too, and yet two of them can be added without overflow.

import ./matrix { Matrix, unreachable }
import ./network { Network }
import ./tile { Cell, area, side }

const missing_narrow = (1 << 30) - 1
const missing_wide = (1 << 62) - 1

// A negative loop passes through this place and otherwise only lower ones, and there's no negative
// loop among the lower ones alone.
pub data LoopThrough { place: Int }

// Returns the largest cost, of either sign, that every link of this many places can have at once.
pub fn max_link_cost(places: Size) -> Int { (missing_wide - 1) / (2 * max(places, 1)) }

pub fn solve(network: Network) -> Matrix fails LoopThrough {
  (lowest, highest) = network.cost_bounds()
  if highest - lowest < missing_narrow {
    solve_in<i32, 16>(network, missing_narrow, highest + 1)
  } else {
    solve_in<Int, 8>(network, missing_wide, highest + 1)
  }
}

// Every real route costs less than `ceiling`, and none with a made-up link does.
fn solve_in<N: Number + Cell, lanes>(network: Network, missing: Int, ceiling: Int) -> Matrix {
  if network.place_count() == 0 { return Matrix { places: 0, cells: [] } }

  var bands = List.filled(network.place_count().ceil_div(side), List<N>())
  bands.parallel_each((number, edit band) => { band = direct_costs<N>(network, number, missing) })
  for round in 0..bands.size {
    try_stopovers<N, lanes>(edit bands, round, N.narrowed(ceiling))
  }

  to_matrix(bands, network.place_count(), ceiling)
}

// Returns a band as it is before any stopover is tried. Its padding is places without links.
fn direct_costs<N: Number + Cell>(network: Network, number: Int, missing: Int) -> List<N> {
  var band = List.filled(network.place_count().ceil_div(side) * area, N.narrowed(missing))
  top = number * side
  for row in 0..side { band[cell_at(row, top + row)] = 0 }
  for to in 0..network.place_count() {
    for inlet in network.inlets_between(to, top, top + side) {
      edit cell = band[cell_at(inlet.from - top, to)]
      cell = min(cell, N.narrowed(inlet.cost))
    }
  }

  band
}

fn cell_at(row: Int, to: Int) -> Int { to / side * area + row * side + to % side }

fn try_stopovers<N: Number + Cell, lanes>(edit bands: [List<N>], round: Int, ceiling: N) {
  // First come the routes among the stopovers themselves.
  var among_stops = copy bands[round][round * area..][..area]
  if tile.solve(edit among_stops) is some(stop) { fail LoopThrough { place: round * side + stop } }

  // Those give the routes from the stopovers to everywhere.
  var from_stops = copy bands[round]
  from_stops.parallel_chunks(area, (start, edit costs) => {
    tile.relax<N, lanes>(edit costs, among_stops, bands[round][start..][..area], tile.all_stops)
  })

  // Any other route through these stopovers goes to one of them, and carries on from there. Most
  // are too far out of the way if nearby places have nearby numbers, and those are skipped.
  least_from = from_stops.chunks(area).map(costs => tile.row_minimums(costs))
  bands.parallel_each((number, edit band) => {
    if number == round { return }
    to_stops = copy band[round * area..][..area]
    least_to = tile.column_minimums(to_stops)
    for column, least in least_from {
      edit costs = band[column * area..][..area]
      stops = tile.promising_stops(costs, least_to, least, ceiling)
      if stops != 0 {
        tile.relax<N, lanes>(edit costs, to_stops, from_stops[column * area..][..area], stops)
      }
    }
  })

  bands[round] = from_stops
}

fn to_matrix<N: Number + Cell>(bands: [List<N>], places: Size, ceiling: Int) -> Matrix {
  require places > 0

  var cells = List.filled(places * places, 0)
  cells.parallel_chunks(places, (start, edit row) => {
    from = start / places
    for left in 0..places by side {
      width = min(side, places - left)
      costs = bands[from / side][cell_at(from % side, left)..][..width]
      widen(edit row[left..][..width], costs, ceiling)
    }
  })

  Matrix { places, cells }
}

simd fn widen<N: Number + Cell>(edit cells: [Int], costs: [N], ceiling: Int) {
  require cells.size == costs.size

  for at, edit cell in cells {
    cost = costs[at].widened()
    cell = if cost < ceiling { cost } else { unreachable }
  }
}
