// The terms and lemmas that the proofs of floyd.stet use.

part of floyd

spec fn has_links<N: Number + Cell>(strip: [Line<N>], number: Int, graph: Graph) -> Bool {
  graph.size() <= strip.size
    and every from in 0..graph.size() { is_row(strip[from], from, number, graph, 0) }
}

// The cell has this link's cost, or that of staying put if that's less.
spec fn has_link<N: Number + Cell>(cell: N, from: Int, to: Int, link: Int?) -> Bool {
  is_exactly(cell, capped<N>(if from == to { lesser(0, link) } else { link }))
}

// Between them, these schedules take each start through the round.
spec fn is_scheduled<N: Number + Cell>(schedules: [Schedule<N>], round: Round) -> Bool {
  (every schedule in schedules { schedule.serves(round, 0, 0) })
    and every start in round.first..round.end {
      round.is_served_by(start, List<Leg<N>>()) or any schedule in schedules {
        any turn in schedule.turns { turn.start == start }
      }
    }
}

spec fn can_follow<N: Number + Cell>(
  strips: [Line<N>],
  height: Int,
  first: Int,
  count: Int,
  round: Round,
) -> Bool {
  every s in 0..count { round.can_relax(strip_of(strips, height, s), first + s) }
}

spec fn can_relax_bundle<N: Number + Cell>(
  strips: [Line<N>],
  height: Int,
  first: Int,
  count: Int,
  schedules: [Schedule<N>],
  round: Round,
) -> Bool {
  opaque

  1 <= count <= strips_at_once
    and round.is_valid<N>()
    and is_scheduled(schedules, round)
    and can_follow(strips, height, first, count, round)
}

spec fn has_followed<N: Number + Cell>(
  strip: [Line<N>],
  before: [Line<N>],
  schedules: [Schedule<N>],
  number: Int,
  round: Round,
) -> Bool {
  round.has_advanced(strip, before, number) and every schedule in schedules {
    every turn in schedule.turns {
      turn.start < strip.size
        and is_row(strip[turn.start], turn.start, number, round.graph, round.high)
    }
  }
}

spec fn have_followed<N: Number + Cell>(
  strips: [Line<N>],
  before: [Line<N>],
  height: Int,
  first: Int,
  count: Int,
  schedules: [Schedule<N>],
  round: Round,
) -> Bool {
  opaque

  every s in 0..count {
    has_followed(
      strip_of(strips, height, s),
      strip_of(before, height, s),
      schedules,
      first + s,
      round,
    )
  }
}

proof fn bundle_has_strips<T: Exact>(lines: [T], height: Int, first: Int, end: Int) {
  require 0 <= height, 0 <= first <= end, 0 <= top(first, height) <= top(end, height) <= lines.size
  claim every s in 0..end - first {
    strip_of(lines[top(first, height)..top(end, height)], height, s)
      == strip_of(lines, height, first + s)
  }
}

// A start that had no turn needed none.
proof fn has_finished<N: Number + Cell>(
  strip: [Line<N>],
  before: [Line<N>],
  schedules: [Schedule<N>],
  number: Int,
  round: Round,
  start: Int,
) {
  require round.is_valid<N>(),
    is_scheduled(schedules, round),
    has_followed(strip, before, schedules, number, round)
  require round.first <= start < round.end <= before.size,
    is_row(before[start], start, number, round.graph, round.low)
  claim is_row(strip[start], start, number, round.graph, round.high)

  if round.is_served_by(start, List<Leg<N>>()) { turn_begins(round, before[start], start, number) }
}
