import random
import ./matrix { clear }

// Returns costs from `lowest` up, a quarter of which are unreachable.
fn random_lines<N: Number + Cell>(edit rng: random.Rng, count: Size, lowest: Int) -> List<Line<N>> {
  var lines = List.filled(count, [N.unreachable(); span])
  for edit line in lines {
    for edit cell in line {
      if rng.below(4) != 0 { cell = N.narrowed(rng.between(lowest, 500)) }
    }
  }

  lines
}

// These are only read by proofs, so a test may pass any.
fn any_graph() -> ProofOnly<Graph> { proof_only(Graph { links: [] }) }

fn any_round() -> ProofOnly<Round> {
  proof_only(Round { graph: any_graph(), low: 0, high: 0, first: 0, end: 0 })
}

fn expect_relaxes<N: Number + Cell, strips>(lowest: Int) {
  var rng = random.new(1)
  var lines = random_lines<N>(edit rng, strips * 9, lowest), schedule = Schedule<N> {}
  var expected = copy lines
  for (start, stop, cost) in [(0, 4, lowest), (0, 8, 7), (0, 6, 300), (2, 8, lowest / 500)] {
    schedule.legs.push(Leg { stop: u32(stop), cost: N.narrowed(cost) })
    for top in 0..lines.size by 9 {
      for k, onward in lines[top + stop] {
        edit cell = expected[top + start][k]
        if onward != N.unreachable() { cell = min(cell, N.narrowed(cost) + onward) }
      }
    }
  }

  schedule.turns = [Turn { start: 0, end: 3 }, Turn { start: 2, end: 4 }]
  relax<N, strips>(edit lines, 9, schedule, 0, any_round())
  expect lines == expected
}

test "relax tries each start's own stopovers for every destination, at each width" {
  expect_relaxes_at_each_width<1>()
  expect_relaxes_at_each_width<2>()
  expect_relaxes_at_each_width<3>()
  expect_relaxes_at_each_width<strips_at_once>()
}

fn expect_relaxes_at_each_width<strips>() {
  expect_relaxes<u16, strips>(0)
  expect_relaxes<i32, strips>(-500)
  expect_relaxes<Int, strips>(-500)
}

// Each place has a link that costs 1 to the next, and a dear one to every other.
fn ring() -> List<Line<Int>> {
  var tile = List.filled(span, [1000; span])
  for from, edit line in tile {
    line[from] = 0
    line[(from + 1) % span] = 1
  }

  tile
}

test "solve finds the way around a ring" {
  var tile = ring()
  expect solve(edit tile, 0, any_graph()) is none
  for from, line in tile {
    for to, cost in line { expect cost == (to - from).floor_mod(span) }
  }
}

test "solve stops at the last place of the first negative loop" {
  var tile = ring()
  tile[9][5] = -5
  expect solve(edit tile, 0, any_graph()) == 9
}

test "a stopover is passed over just if a chosen one leads to it as cheaply" {
  var costs = Matrix.new<Int>(span + 2), stops = ring()
  clear(edit costs.lines)
  expect solve(edit stops, 0, any_graph()) is none
  costs.lines[..span].copy_from(stops)
  for (stop, cost) in [(3, 10), (5, 12), (6, 12), (7, 20), (31, 9)] {
    costs.cell(span + 1, u32(stop)) = cost
  }

  schedule = choose_legs(costs, span, span + 2, 0, 1, any_round())
  expect schedule.turns == [Turn { start: span + 1, end: 3 }]
  expect schedule.legs.map(leg => (Int(leg.stop), leg.cost)) == [(31, 9), (3, 10), (6, 12)]
}
