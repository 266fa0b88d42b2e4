// Finds the most central place, usually from just a few rows and columns.

part proofs/center

import parallel
import ./cell { Cell, cost_in }
import ./proofs/graph { Graph, at_most, joined, no_detour_helps, staying_is_free }
import ./layout { Layout }
import ./lines { columns_below, count_of, take_lowest, without }
import ./matrix {
  Line, Matrix, columns_where, exact_at, has_column, is_exact_strip, reachable, span,
}

// How many places can be reached from a place, counting itself, and the highest of their costs.
pub data Reach { place: Int, count: Size, farthest: Int }

// A place that may be the most central. Its farthest cost is at least `farthest`.
type Candidate { farthest: Int, place: u32, slot: u32 }

fn Candidate.key(self) -> (Int, u32) { (@farthest, @place) }

// After this many rounds, what's left is probably a ring, where each rules out only a few places.
const max_rounds = 16

pub fn most_central<N: Number + Cell>(
  costs: Matrix<N>,
  layout: Layout,
  graph: ProofOnly<Graph>,
) -> Reach? {
  proved require costs.is_exact(graph) and layout.slots.size == graph.size()
  claim is_center(result, layout.real_costs(graph))

  (count, slots) = widest_reach(costs, graph)
  var candidates = slots.map(slot => Candidate { farthest: 0, place: layout.places[slot], slot })
  var heights = layout.heights_by_slot(), measured = List<Candidate>()
  heights.grow_to(costs.strip_count() * span, 0)
  contest: ProofOnly<Contest> = proof_only(Contest { graph, layout, heights, count })
  prove contest.is_valid()

  // What's far from one place is far from many, so each that's measured rules out others.
  for _ in 0..max_rounds {
    invariant contest.is_down_to(candidates, measured)

    at = candidates.find_min_by(candidate => candidate.key()) else break
    (exact, remote) = measure(costs, heights, candidates.swap_remove(at), contest)
    measured.push(exact)
    prove contest.is_down_to(candidates, measured)
    to_beat = measured.min_by(other => other.key()) else exact
    candidates = still_in(candidates, to_beat, remote, costs, heights, contest)
  }

  rest = parallel.map(candidates, candidate => measure(costs, heights, candidate, contest).0)

  measured.extend(rest)
  best = try measured.min_by(candidate => candidate.key())
  proof wins(contest, best, Reach { place: best.place, count, farthest: best.farthest })
  Reach { place: best.place, count, farthest: best.farthest }
}

// Counts each candidate's cost to a remote slot, and returns those that may still beat the best.
fn still_in<N: Number + Cell>(
  candidates: [Candidate],
  best: Candidate,
  remote: u32,
  costs: Matrix<N>,
  heights: [i32],
  contest: ProofOnly<Contest>,
) -> List<Candidate> {
  proved require costs.is_exact(contest.graph) and contest.is_valid() and contest.heights == heights
  proved require every candidate in candidates { contest.admits(candidate) }
  claim every candidate in result { contest.admits(candidate) }
  claim every candidate in candidates {
    contest.is_beaten(candidate.slot, best) or any kept in result { kept.slot == candidate.slot }
  }

  var kept = List<Candidate>()
  kept.reserve(candidates.size)
  for done, candidate in candidates {
    invariant every at in 0..done {
      contest.is_beaten(candidates[at].slot, best)
        or any other in kept { other.slot == candidates[at].slot }
    }

    var farthest = candidate.farthest
    if costs.cost(candidate.slot, remote) is some(cost) {
      proof exact_at(costs, contest.graph, candidate.slot, remote)
      farthest = max(farthest, cost + heights[remote] - heights[candidate.slot])
    }

    if (farthest, candidate.place) < best.key() { kept.push(Candidate { ..candidate, farthest }) }
  }

  kept
}

// Returns the most places that any start reaches, and the starts that do.
//
// A place that this start reaches can reach just as much if it has a way back, and otherwise less.
// So it needn't be counted itself.
simd fn widest_reach<N: Number + Cell>(
  costs: Matrix<N>,
  graph: ProofOnly<Graph>,
) -> (Size, List<u32>) {
  proved require costs.is_exact(graph)
  claim are_widest(result.1, result.0, graph)
    and every slot in 0..graph.size() { is_ranked(slot, result.1, result.0, graph) }
  claim graph.size() == 0 or result.1.size > 0

  var covered = List.filled(costs.strip_count(), u32(0)), most: Size = 0, starts = List<u32>()
  var reached = copy covered
  for start in reverse 0..costs.places {
    invariant covered.size == costs.strip_count()
      and reached.size == covered.size
      and are_widest(starts, most, graph)
    invariant every slot in 0..graph.size() {
      if slot >= start or is_in(slot, covered) {
        is_ranked(slot, starts, most, graph) and starts.size > 0
      }
    }

    invariant most == 0 or starts.size > 0

    if (covered[start / span] >> (start % span)) & 1 != 0 { continue }

    count = read_reach(costs, u32(start), edit reached, graph)
    if count > most { starts.clear() }
    most = max(most, count)

    prove every slot in 0..graph.size() {
      if is_in(slot, reached) {
        reach_of(graph, slot) <= count
          and (reach_of(graph, slot) == count) == (graph.cost(slot, start) is not none)
      }
    } by {
      reaches_no_more(graph, start, slot)
    }

    proof staying_is_free(graph, graph.size(), start)
    if count == most {
      add_peers(edit starts, costs, u32(start), reached, covered, graph)
    }

    cover(edit covered, reached)
  }

  (most, starts)
}

// Notes the slots that a start reaches, a bit for each, and returns their number.
inline fn read_reach<N: Number + Cell>(
  costs: Matrix<N>,
  start: u32,
  edit reached: [u32],
  graph: ProofOnly<Graph>,
) -> Size {
  proved require costs.is_exact(graph) and graph.has(start) and reached.size == costs.strip_count()
  claim result == reach_of(graph, start) and reached.size == old reached.size
  claim every slot in 0..reached.size * span {
    is_in(slot, reached) == (graph.cost(start, slot) is not none)
  }

  var count: Size = 0
  for number in 0..reached.size {
    invariant reached.size == old reached.size and count == reach_below(graph, start, number * span)

    line = costs.line(start, u32(number))
    prove line == costs.strip_at(number)[start]
      and is_exact_strip(costs.strip_at(number), number, graph)
    reached[number] = reachable(line)
    proof counts_strip(graph, start, number, reached[number], span)
    count += count_of(reached[number])
  }

  count
}

// Adds each slot that's reached, isn't covered, and has a way back to the start.
inline fn add_peers<N: Number + Cell>(
  edit peers: List<u32>,
  costs: Matrix<N>,
  start: u32,
  reached: [u32],
  covered: [u32],
  graph: ProofOnly<Graph>,
) {
  proved require costs.is_exact(graph) and reached.size == covered.size
  proved require every slot in 0..reached.size * span {
    if is_in(slot, reached) { graph.has(slot) }
  }

  claim every slot: u32 {
    peers.has(slot)
      == ((old peers).has(slot)
        or (is_in(slot, reached)
          and not is_in(slot, covered)
          and graph.cost(slot, start) is not none))
  }

  for number, columns in reached {
    invariant every slot: u32 {
      peers.has(slot)
        == ((old peers).has(slot)
          or (slot / span < number
            and is_in(slot, reached)
            and not is_in(slot, covered)
            and graph.cost(slot, start) is not none))
    }

    var fresh = without(columns, covered[number])
    while fresh != 0 {
      invariant every k in 0..span {
        if has_column(fresh, k) {
          has_column(columns, k) and not has_column(covered[number], k)
        }
      }

      invariant every slot: u32 {
        is_done =
          slot / span < number or (slot / span == number and not has_column(fresh, slot % span))
        peers.has(slot)
          == ((old peers).has(slot)
            or (is_done
              and is_in(slot, reached)
              and not is_in(slot, covered)
              and graph.cost(slot, start) is not none))
      }

      other = u32(number * span + take_lowest(edit fresh))
      if costs.cost(other, start) is not none { peers.push(other) }
    }
  }
}

inline fn cover(edit covered: [u32], reached: [u32]) {
  proved require covered.size == reached.size
  claim covered.size == reached.size and every slot in 0..covered.size * span {
    is_in(slot, covered) == (is_in(slot, old covered) or is_in(slot, reached))
  }

  for number, columns in reached { covered[number] |= columns }
}

// Returns the candidate with its true farthest cost, and the slot that it's to. There must be a
// height for each column, including the padding.
simd fn measure<N: Number + Cell>(
  costs: Matrix<N>,
  heights: [i32],
  candidate: Candidate,
  contest: ProofOnly<Contest>,
) -> (Candidate, u32) {
  spec graph = contest.graph
  spec start = candidate.slot
  proved require costs.is_exact(graph)
    and contest.is_valid()
    and contest.heights == heights
    and contest.admits(candidate)
  claim result.0.slot == start and contest.is_measured(result.0)

  costs.prefetch_row(candidate.slot)
  proof staying_is_free(graph, graph.size(), start)

  // This is the highest cell plus its destination's height, and begins with the start's own.
  var highest = Int(heights[candidate.slot]), remote = candidate.slot
  for number in 0..costs.strip_count() {
    invariant highest - heights[start] <= contest.farthest(start)
    invariant every to in 0..number * span {
      contest.cost(start, to) is none or at_most(contest.cost(start, to), highest - heights[start])
    }

    (line, levels) = (costs.line(candidate.slot, u32(number)), heights[number * span..][..span])
    prove line == costs.strip_at(number)[start]
      and is_exact_strip(costs.strip_at(number), number, graph)
    prove every k in 0..span {
      contest.cost(start, number * span + k) == joined(cost_in(line[k]), levels[k] - heights[start])
    }

    (most, totals) = highest_of(line, levels, highest)

    if most == highest { continue }
    highest = most
    remote = u32(number * span + columns_where(k => totals[k] == most).trailing_zeros())
  }

  (Candidate { ..candidate, farthest: highest - heights[candidate.slot] }, remote)
}

// Returns the highest of `floor` and each reachable cell plus its level, along with those totals.
inline fn highest_of<N: Number + Cell>(
  line: Line<N>,
  levels: [i32],
  floor: Int,
) -> (Int, [Int; span]) {
  require levels.size == span
  claim result.0 >= floor and every k in 0..span {
    line[k] == N.unreachable() or line[k].widened() + levels[k] <= result.0
  }

  claim result.0 == floor or any k in 0..span {
    line[k] != N.unreachable() and line[k].widened() + levels[k] == result.0
  }

  var totals = [0; span], most = floor
  for k in 0..span {
    totals[k] = if line[k] == N.unreachable() { floor } else { line[k].widened() + levels[k] }
  }

  for k in 0..span { most = max(most, totals[k]) }

  (most, totals)
}

// `rows` has the costs from each place.
pub spec fn is_center(answer: Reach?, rows: [List<Int?>]) -> Bool {
  best = answer else return rows.size == 0
  0 <= best.place < rows.size and describes(best, rows[best.place]) and every place, row in rows {
    (size, most) = (group_size(rows, place), group_size(rows, best.place))
    size < most or (size == most and is_no_better(place, row, best))
  }
}

// The number of places that this one can both reach and be reached from.
pub spec fn group_size(rows: [List<Int?>], place: Int) -> Int {
  range_list(0, rows.size).count(other => leads(rows, place, other) and leads(rows, other, place))
}

pub spec fn leads(rows: [List<Int?>], from: Int, to: Int) -> Bool {
  0 <= from < rows.size and 0 <= to < rows[from].size and rows[from][to] is not none
}

spec fn describes(reach: Reach, row: [Int?]) -> Bool {
  reach.count == row.count(cost => cost is not none)
    and (every cost in row { cost is none or at_most(cost, reach.farthest) })
    and any cost in row { cost == reach.farthest }
}

// This place reaches fewer places than `best`, or as many with one that's farther, or as far if it
// doesn't have a lower number.
spec fn is_no_better(place: Int, row: [Int?], best: Reach) -> Bool {
  count = row.count(cost => cost is not none)
  count < best.count
    or (count == best.count and any cost in row {
      cost is some(far) and (far > best.farthest or (far == best.farthest and place >= best.place))
    })
}
