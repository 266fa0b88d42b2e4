import random
import ./cell { Cell }

// Returns costs from `lowest` up, a quarter of which are unreachable.
fn random_lines<N: Number + Cell>(edit rng: random.Rng, count: Size, lowest: Int) -> List<Line<N>> {
  var lines = List.filled(count, [N.unreachable(); span])
  for edit line in lines {
    for edit cell in line {
      if rng.below(4) != 0 { cell = N.narrowed(rng.between(lowest, 500)) }
    }
  }

  lines
}

fn expect_relaxes<N: Number + Cell>(strips: Size, lowest: Int) {
  var rng = random.new(1)
  var lines = random_lines<N>(edit rng, strips * 9, lowest), plan = Plan<N> {}
  var expected = copy lines
  for (start, stop, cost) in [(0, 4, lowest), (0, 8, 7), (0, 6, 300), (2, 8, lowest / 500)] {
    if start == 2 { plan.end_turn(0) }
    plan.legs.push(Leg { stop: u32(stop), cost: N.narrowed(cost) })
    for top in 0..lines.size by 9 {
      for k, onward in lines[top + stop] {
        edit cell = expected[top + start][k]
        if onward != N.unreachable() { cell = min(cell, N.narrowed(cost) + onward) }
      }
    }
  }

  plan.end_turn(2)
  relax(edit lines, 9, plan)
  expect lines == expected
}

test "relax tries each start's own stopovers for every destination, at each width" {
  strips = each(1..=strips_at_once)
  expect_relaxes<u16>(strips, 0)
  expect_relaxes<i32>(strips, -500)
  expect_relaxes<Int>(strips, -500)
}

// Each place has a link that costs 1 to the next, and a dear one to every other.
fn ring() -> List<Line<Int>> {
  var tile = List.filled(span, [1000; span])
  for from, edit line in tile {
    line[from] = 0
    line[(from + 1) % span] = 1
  }

  tile
}

test "solve finds the way around a ring" {
  var tile = ring()
  expect solve(edit tile) is none
  for from, line in tile {
    for to, cost in line { expect cost == (to - from).floor_mod(span) }
  }
}

test "solve stops at the last place of the first negative loop" {
  var tile = ring()
  tile[9][5] = -5
  expect solve(edit tile) == 9
}

test "a stopover is passed over just if a chosen one leads to it as cheaply" {
  var costs = Matrix.new<Int>(span + 2, (_, edit _) => {}), stops = ring()
  expect solve(edit stops) is none
  costs.lines[..span].copy_from(stops)
  for (stop, cost) in [(3, 10), (5, 12), (6, 12), (7, 20), (31, 9)] {
    costs.cell(span + 1, u32(stop)) = cost
  }

  plan = choose_legs(costs, span, span + 2, 0, 1)
  expect plan.turns == [Turn { start: span + 1, end: 3 }]
  expect plan.legs.map(leg => (Int(leg.stop), leg.cost)) == [(31, 9), (3, 10), (6, 12)]
}
