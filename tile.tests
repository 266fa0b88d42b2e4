import random

fn random_tile(edit rng: random.Rng, low: Int, high: Int) -> List<Int> {
  List.filled_by(area, _ => rng.between(low, high))
}

fn narrow(tile: [Int]) -> List<i32> { tile.map(cost => i32(cost)) }

test "relax tries the chosen stopovers for every pair, at both widths" {
  stops = each(all_stops, 0, 0x8000_0f00_0000_0031)
  var rng = random.new(1)
  var tile = random_tile(edit rng, -900, 0)
  to_stops = random_tile(edit rng, -500, 500)
  from_stops = random_tile(edit rng, -500, 500)

  var expected = copy tile
  for at, edit cost in expected {
    (from, to) = (at / side, at % side)
    for stop in 0..side {
      if (stops >> stop) & 1 == 0 { continue }
      cost = min(cost, to_stops[from * side + stop] + from_stops[stop * side + to])
    }
  }

  var narrow_tile = narrow(tile)
  relax<i32, 16>(edit narrow_tile, narrow(to_stops), narrow(from_stops), stops)
  relax<Int, 8>(edit tile, to_stops, from_stops, stops)
  expect tile == expected and narrow_tile == narrow(expected)
}

// Each place has a link that costs 1 to the next, and a dear one to every other.
fn ring() -> List<Int> {
  List.filled_by(area, at => {
    ahead = (at % side - at / side).floor_mod(side)
    if ahead <= 1 { ahead } else { 1000 }
  })
}

test "solve finds the way around a ring" {
  var tile = ring()
  expect solve(edit tile) is none
  expect tile == List.filled_by(area, at => (at % side - at / side).floor_mod(side))
}

test "solve stops at the last place of the first negative loop" {
  var tile = ring()
  tile[9 * side + 5] = -5
  expect solve(edit tile) == 9
}

test "a stopover is passed over just if it can't beat the dearest cost or the ceiling" {
  var tile = List.filled(area, 3)
  var to_stops = List.filled(area, 50)
  var from_stops = List.filled(area, 50)
  tile[area - 1] = 10
  for (stop, cost) in [(0, 4), (7, 5), (63, -1)] {
    to_stops[63 * side + stop] = cost
    from_stops[stop * side + 63] = 5
  }

  (least_to, least_from) = (column_minimums(to_stops), row_minimums(from_stops))
  expect promising_stops(tile, least_to, least_from, 100) == (u64(1) << 63) | 1
  expect promising_stops(tile, least_to, least_from, 9) == u64(1) << 63
}
