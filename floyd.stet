// Works out the matrix, or some of its rows, by blocked Floyd-Warshall.
//
// The work is done in a grid of tiles, each of which is contiguous in memory. A band is one row of
// tiles. Each round tries the 64 places of one band as stopovers between every pair.
//
// So that the inner loop needs no tests, a pair without a link is given a made-up one that costs
// `missing`. That's so dear that any route which takes it costs more than every real route, however
// many negative links it takes too, and yet two of them can be added without overflow.

import ./matrix { Matrix, unreachable }
import ./network { Network }
import ./tile { Cell, area, side }

const missing_narrow = (1 << 30) - 1
const missing_wide = (1 << 62) - 1

// In a full build, a negative loop passes through this place and otherwise only lower ones, and
// there's no negative loop among the lower ones alone.
pub data LoopThrough { place: Int }

// Returns the largest cost, of either sign, that every link of this many places can have at once.
pub fn max_link_cost(places: Size) -> Int { (missing_wide - 1) / (2 * max(places, 1)) }

pub fn solve(network: Network) -> Matrix fails LoopThrough {
  places = network.place_count()
  var costs = Matrix { places, cells: List.filled(places * places, 0) }
  solve_rows(edit costs, network, List.filled_by(places, place => place))
  costs
}

// Works out the rows of these starts, which must be in order. The other rows must be right already.
pub fn solve_rows(edit costs: Matrix, network: Network, starts: [Int]) fails LoopThrough {
  (lowest, highest) = network.cost_bounds()
  if highest - lowest < missing_narrow {
    solve_in<i32, 16>(edit costs, network, starts, missing_narrow, highest + 1)
  } else {
    solve_in<Int, 8>(edit costs, network, starts, missing_wide, highest + 1)
  }
}

// Every real route costs less than `ceiling`, and none with a made-up link does.
fn solve_in<N: Number + Cell, lanes>(
  edit costs: Matrix,
  network: Network,
  starts: [Int],
  missing: Int,
  ceiling: Int,
) {
  layout = Layout(costs.places, starts)
  var bands = List.filled(costs.places.ceil_div(side), List<N>())
  bands.parallel_each((number, edit band) => {
    band = first_costs<N>(costs, network, layout, number * side, missing)
  })

  for round in 0..bands.size {
    try_stopovers<N, lanes>(edit bands, starts.size.ceil_div(side), round, N.narrowed(ceiling))
  }

  costs.edit_rows(starts, (start, edit row) => {
    slot = layout.slots[start]
    band = bands[slot / side]
    for to, edit cell in row {
      cost = band[cell_at(slot % side, layout.slots[to])].widened()
      cell = if cost < ceiling { cost } else { unreachable }
    }
  })
}

// A place's slot is its row and its column in the grid. The starts whose rows are unknown get the
// first slots, so that they fill whole bands. In a full build, each place's slot is its own number.
type Layout { places: List<Int>, slots: List<Int>, unknown: Size }

fn Layout.new(place_count: Size, starts: [Int]) -> Layout {
  var places = copy starts, slots = List.filled(place_count, -1)
  for slot, start in starts { slots[start] = slot }
  for place, edit slot in slots {
    if slot >= 0 { continue }
    slot = places.size
    places.push(place)
  }

  Layout { places, slots, unknown: starts.size }
}

// Returns the band that begins at slot `top`, before any stopover is tried. An unknown row has just
// its direct links. The padding is places without links.
fn first_costs<N: Number + Cell>(
  costs: Matrix,
  network: Network,
  layout: Layout,
  top: Int,
  missing: Int,
) -> List<N> {
  var band = List.filled(costs.places.ceil_div(side) * area, N.narrowed(missing))
  for row in 0..side { band[cell_at(row, top + row)] = 0 }

  known_from = layout.unknown.clamp(top, top + side)
  if known_from > top {
    for to, column in layout.slots {
      for inlet in network.inlets_between(
        to,
        layout.places[top],
        layout.places[known_from - 1] + 1,
      ) {
        slot = layout.slots[inlet.from]
        if slot >= layout.unknown { continue }
        edit cell = band[cell_at(slot - top, column)]
        cell = min(cell, N.narrowed(inlet.cost))
      }
    }
  }

  for slot in known_from..min(top + side, costs.places) {
    for to, cost in costs.row(layout.places[slot]) {
      if cost != unreachable {
        band[cell_at(slot - top, layout.slots[to])] = N.narrowed(cost)
      }
    }
  }

  band
}

fn cell_at(row: Int, to: Int) -> Int { to / side * area + row * side + to % side }

// Tries the places of one band as stopovers, for the starts in the first `open` bands.
fn try_stopovers<N: Number + Cell, lanes>(
  edit bands: [List<N>],
  open: Size,
  round: Int,
  ceiling: N,
) {
  // First come the routes among the stopovers themselves.
  var among_stops = copy bands[round][round * area..][..area]
  if tile.solve(edit among_stops) is some(stop) { fail LoopThrough { place: round * side + stop } }

  // Those give the routes from the stopovers to everywhere.
  var from_stops = copy bands[round]
  from_stops.parallel_chunks(area, (start, edit costs) => {
    tile.relax<N, lanes>(edit costs, among_stops, bands[round][start..][..area], tile.all_stops)
  })

  // Any other route through these stopovers goes to one of them, and carries on from there. Most
  // are too far out of the way if nearby places have nearby numbers, and those are skipped.
  least_from = from_stops.chunks(area).map(costs => tile.row_minimums(costs))
  bands[..open].parallel_each((number, edit band) => {
    if number == round { return }
    to_stops = copy band[round * area..][..area]
    least_to = tile.column_minimums(to_stops)
    for column, least in least_from {
      edit costs = band[column * area..][..area]
      stops = tile.promising_stops(costs, least_to, least, ceiling)
      if stops != 0 {
        tile.relax<N, lanes>(edit costs, to_stops, from_stops[column * area..][..area], stops)
      }
    }
  })

  bands[round] = from_stops
}
