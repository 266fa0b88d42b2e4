// The terms and lemmas that the proofs of tile.stet use.

part of tile

pub spec fn Schedule.legs_of(self, turn: Int) -> [Leg<N>] {
  if not (0 <= turn < @turns.size) { return [] }
  (first, end) = (if turn == 0 { 0 } else { @turns[turn - 1].end }, @turns[turn].end)
  if first <= end <= @legs.size { @legs[first..end] } else { [] }
}

// Each turn takes one of the round's starts through it, and those in `low..high` that have no turn
// need none.
pub spec fn Schedule.serves<N: Number + Cell>(self, round: Round, low: Int, high: Int) -> Bool {
  (if @turns.size == 0 { @legs.size == 0 } else { @turns[@turns.size - 1].end == @legs.size })
    and (every at, turn in @turns {
      turn.end <= @legs.size
        and round.first <= turn.start < round.end
        and round.is_served_by(turn.start, @legs_of(at))
    })
    and every start in low..high {
      round.is_served_by(start, List<Leg<N>>()) or any turn in @turns { turn.start == start }
    }
}

pub spec fn can_choose<N: Number + Cell>(costs: Matrix<N>, round: Round) -> Bool {
  round.is_valid<N>()
    and round.first != round.low
    and has_rows(costs, round.first, round.end, round.graph, round.low)
    and has_rows(costs, round.low, round.high, round.graph, round.high)
}

// Each cell has the start's cost to a stopover, unless that's been covered and struck out.
spec fn is_open_line<N: Number + Cell>(
  line: Line<N>,
  number: Int,
  start: Int,
  legs: [Leg<N>],
  round: Round,
) -> Bool {
  round.first_strip() <= number < round.end_strip() and every k in 0..span {
    stop = number * span + k
    if line[k] == N.unreachable() {
      round.is_covered(start, legs, stop)
    } else {
      is_exactly(line[k], round.graph.via(round.low, start, stop))
    }
  }
}

spec fn is_closed<N: Number + Cell>(number: Int, start: Int, legs: [Leg<N>], round: Round) -> Bool {
  every k in 0..span { round.is_covered(start, legs, number * span + k) }
}

spec fn Open.are_open<N: Number + Cell>(
  self,
  first: Int,
  end: Int,
  start: Int,
  legs: [Leg<N>],
  round: Round,
) -> Bool {
  0 <= first <= end <= min(@lines.size, @numbers.size)
    and every at in first..end { is_open_line(@lines[at], @numbers[at], start, legs, round) }
}

spec fn Open.lists(self, number: Int, first: Int, end: Int) -> Bool {
  any at in max(first, 0)..min(end, @numbers.size) { @numbers[at] == number }
}

// The lines in use have each stopover that these legs don't cover.
spec fn Open.has_the_rest<N: Number + Cell>(
  self,
  start: Int,
  legs: [Leg<N>],
  round: Round,
) -> Bool {
  @are_open(0, @count, start, legs, round)
    and every number in round.first_strip()..round.end_strip() {
      is_closed(number, start, legs, round) or @lists(number, 0, @count)
    }
}

spec fn Least.is_for<N: Number + Cell>(self, start: Int, round: Round) -> Bool {
  every k in 0..span {
    number = @strips[k].widened()
    @costs[k] == N.unreachable()
      or (round.first_strip() <= number < round.end_strip()
        and is_exactly(@costs[k], round.graph.via(round.low, start, number * span + k)))
  }
}

spec fn Least.has_any<N: Number + Cell>(self) -> Bool {
  any k in 0..span { @costs[k] != N.unreachable() }
}

// The starts of these turns have finished the round in this strip.
pub spec fn has_carried_out<N: Number + Cell>(
  strip: [Line<N>],
  before: [Line<N>],
  turns: [Turn],
  number: Int,
  round: Round,
) -> Bool {
  round.has_advanced(strip, before, number) and every turn in turns {
    turn.start < strip.size
      and is_row(strip[turn.start], turn.start, number, round.graph, round.high)
  }
}
