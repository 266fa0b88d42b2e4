import random
import ./cell { Cell }

// Returns costs of either sign, a quarter of which are unreachable.
fn random_cells<N: Number + Cell>(edit rng: random.Rng, count: Size) -> List<N> {
  List.filled_by(count, _ => {
    if rng.below(4) == 0 { N.unreachable() } else { N.narrowed(rng.between(-500, 500)) }
  })
}

fn expect_relaxes<N: Number + Cell>(stride: Size) {
  var rng = random.new(1)
  var rows = random_cells<N>(edit rng, 3 * stride)
  stops = random_cells<N>(edit rng, 5 * stride)
  legs = [(0, -400), (4, 7), (2, 300), (4, -1)].map(((stop, cost)) => {
    Leg { at: stop * stride, cost: N.narrowed(cost) }
  })

  ends: List<Size> = [0, 3, 3, 4]
  var expected = copy rows
  for at, edit cell in expected {
    for leg in legs[ends[at / stride]..ends[at / stride + 1]] {
      onward = stops[leg.at + at % stride]
      if onward != N.unreachable() { cell = min(cell, leg.cost + onward) }
    }
  }

  relax(edit rows, stops, stride, legs, ends)
  expect rows == expected
}

test "relax tries each row's own stopovers for every destination, at each width" {
  stride = each(1, 5, 9) * span
  expect_relaxes<i32>(stride)
  expect_relaxes<Int>(stride)
}

// Each place has a link that costs 1 to the next, and a dear one to every other.
fn ring() -> List<Int> {
  List.filled_by(span * span, at => {
    ahead = (at % span - at / span).floor_mod(span)
    if ahead <= 1 { ahead } else { 1000 }
  })
}

test "solve finds the way around a ring" {
  var tile = ring()
  expect solve(edit tile) is none
  expect tile == List.filled_by(span * span, at => (at % span - at / span).floor_mod(span))
}

test "solve stops at the last place of the first negative loop" {
  var tile = ring()
  tile[9 * span + 5] = -5
  expect solve(edit tile) == 9
}

test "a stopover is passed over just if a chosen one leads to it as cheaply" {
  var stops = ring()
  expect solve(edit stops) is none

  var open = List.filled(span, Int.unreachable()), legs = List<Leg<Int>>()
  for (stop, cost) in [(3, 10), (5, 12), (6, 12), (7, 20), (31, 9)] { open[stop] = cost }
  choose_legs(edit open, stops, span, 0, edit legs)
  expect legs.map(leg => (leg.at / span, leg.cost)) == [(31, 9), (3, 10), (6, 12)]
}
