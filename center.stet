// Finds the most central place, usually from just a few rows and columns.

part proofs/center

import parallel
import ./cell { Cell }
import ./proofs/graph {
  Graph, at_most, has_first_link, joined, link_is_a_route, no_detour_helps, staying_is_free,
}
import ./groups {
  are_together, counts_in_any_order, is_group, is_in_own_group, size_is_counted, size_of,
}
import ./layout { Layout }
import ./lines { columns_below, count_of }
import ./matrix { Matrix, columns_where, exact_at, has_column, is_exact_strip, reachable, span }
import ./quads { Way }
import ./ways { Ways, is_needed }

// How many places can be reached from a place, counting itself, and the highest of their costs.
pub data Reach { place: Int, count: Size, farthest: Int }

// What a group reaches, which is the same from each of its slots: how many places, and the strips
// that they're in.
type Extent { group: List<u32>, count: Size, strips: List<u32> }

// A place that may be the most central. Its farthest cost is at least `farthest`.
type Candidate { farthest: Int, place: u32, slot: u32 }

fn Candidate.key(self) -> (Int, u32) { (@farthest, @place) }

// After this many rounds, what's left is probably a ring, where each rules out only a few places.
const max_rounds = 16

// Following the links to this many places is quicker than reading a row.
const max_followed = 16

pub fn most_central<N: Number + Cell>(
  costs: Matrix<N>,
  ways: Ways<N>,
  layout: Layout,
  graph: ProofOnly<Graph>,
) -> Reach? {
  proved require costs.is_exact(graph) and layout.slots.size == graph.size()
  proved require ways.are_in(graph) and ways.are_enough(graph)
  claim is_center(result, layout.real_costs(graph))

  rivals = rival_groups(costs, ways, graph)
  extents = widest_extents(rivals, costs, ways, graph)
  count = try extents.first()?.count

  var heights = layout.heights_by_slot()
  heights.grow_to(costs.strip_count() * span, 0)
  contest: ProofOnly<Contest> = proof_only(Contest { graph, layout, heights })

  centers = parallel.map(extents, extent => center_of(extent, costs, layout, heights, contest))
  best = try centers.min_by(candidate => candidate.key())
  proof wins(contest, extents, centers, best, Reach {
    place: best.place,
    count,
    farthest: best.farthest,
  })

  Reach { place: best.place, count, farthest: best.farthest }
}

// Returns the largest groups. It leaves out a lone place that another has a link to, since that one
// reaches more.
fn rival_groups<N: Number + Cell>(
  costs: Matrix<N>,
  ways: Ways<N>,
  graph: ProofOnly<Graph>,
) -> List<List<u32>> {
  proved require costs.is_exact(graph) and ways.are_in(graph) and ways.are_enough(graph)
  claim if result.size == 0 { graph.size() == 0 } else { are_rivals(result, result[0].size, graph) }

  var rivals = groups.largest(costs, ways, graph)
  spec largest = rivals
  rivals.retain(group => group.size > 1 or not ways.into.has_any(group[0]))
  prove every group in largest {
    rivals.has(group) or (group.size == 1 and is_outdone(graph, group[0]))
  } by {
    if not rivals.has(group) { lone_is_outdone(graph, ways, group) }
  }

  proof if largest.size > 0 { has_a_rival(graph, rivals, largest[0].size, largest[0][0]) }

  rivals
}

// Returns the extents of the rivals that reach the most places.
fn widest_extents<N: Number + Cell>(
  rivals: [List<u32>],
  costs: Matrix<N>,
  ways: Ways<N>,
  graph: ProofOnly<Graph>,
) -> List<Extent> {
  proved require costs.is_exact(graph) and ways.are_in(graph) and ways.are_enough(graph)
  proved require rivals.size == 0 or are_rivals(rivals, rivals[0].size, graph)
  claim if result.size == 0 {
    rivals.size == 0
  } else {
    are_widest(result, rivals[0].size, result[0].count, graph)
  }

  var extents = parallel.map(rivals, group => extent_of(group, costs, ways, graph))
  most = extents.map(extent => extent.count).max() else return []
  spec all = extents
  extents.retain(extent => extent.count == most)
  proof keeps_widest(graph, rivals, all, extents, most)
  extents
}

// Returns the place in one group whose farthest cost is lowest.
fn center_of<N: Number + Cell>(
  extent: Extent,
  costs: Matrix<N>,
  layout: Layout,
  heights: [i32],
  contest: ProofOnly<Contest>,
) -> Candidate {
  proved require costs.is_exact(contest.graph) and extent.is_right(contest.graph)
  proved require contest.is_valid() and contest.heights == heights and contest.layout == layout
  claim contest.is_won(extent.group, result)

  var candidates =
    extent.group.map(slot => Candidate { farthest: 0, place: layout.places[slot], slot })
  var measured = List<Candidate>()

  // What's far from one place is far from many, so each that's measured rules out others.
  for _ in 0..max_rounds {
    invariant contest.is_down_to(extent.group, candidates, measured)

    at = candidates.find_min_by(candidate => candidate.key()) else break
    (exact, remote) = measure(costs, extent.strips, heights, candidates.swap_remove(at), contest)
    measured.push(exact)
    to_beat = measured.min_by(other => other.key()) else exact
    candidates = still_in(candidates, to_beat, remote, costs, heights, contest)
  }

  rest = parallel.map(
    candidates,
    candidate => measure(costs, extent.strips, heights, candidate, contest).0,
  )

  measured.extend(rest)
  measured.min_by(candidate => candidate.key()) else panic("a group is empty")
}

// Counts each candidate's cost to a remote slot, and returns those that may still beat the best.
fn still_in<N: Number + Cell>(
  candidates: [Candidate],
  best: Candidate,
  remote: u32,
  costs: Matrix<N>,
  heights: [i32],
  contest: ProofOnly<Contest>,
) -> List<Candidate> {
  proved require costs.is_exact(contest.graph) and contest.is_valid() and contest.heights == heights
  proved require every candidate in candidates { contest.admits(candidate) }
  claim every kept in result {
    contest.admits(kept) and any candidate in candidates { candidate.slot == kept.slot }
  }

  claim every candidate in candidates {
    contest.is_beaten(candidate.slot, best) or any kept in result { kept.slot == candidate.slot }
  }

  var kept = List<Candidate>()
  kept.reserve(candidates.size)
  for done, candidate in candidates {
    invariant every at in 0..done {
      contest.is_beaten(candidates[at].slot, best)
        or any other in kept { other.slot == candidates[at].slot }
    }

    var farthest = candidate.farthest
    if costs.cost(candidate.slot, remote) is some(cost) {
      proof exact_at(costs, contest.graph, candidate.slot, remote)
      farthest = max(farthest, cost + heights[remote] - heights[candidate.slot])
    }

    if (farthest, candidate.place) < best.key() { kept.push(Candidate { ..candidate, farthest }) }
  }

  kept
}

fn extent_of<N: Number + Cell>(
  group: [u32],
  costs: Matrix<N>,
  ways: Ways<N>,
  graph: ProofOnly<Graph>,
) -> Extent {
  proved require costs.is_exact(graph) and ways.are_in(graph) and ways.are_enough(graph)
  proved require is_group(group, graph)
  claim result.group == group and result.is_right(graph)

  small_extent(group, ways, graph) else read_extent(group, costs, graph)
}

// Finds what a group reaches by following the links, or returns none if that's too many places.
fn small_extent<N: Number + Cell>(group: [u32], ways: Ways<N>, graph: ProofOnly<Graph>) -> Extent? {
  proved require graph.is_calm() and graph.size() <= 1 << 32 and is_group(group, graph)
  proved require ways.are_in(graph) and ways.are_enough(graph)
  claim if result is some(extent) { extent.group == group and extent.is_right(graph) }

  var reached: List<u32> = [group[0]], strips = List<u32>(), done = 0
  while done < reached.size {
    invariant 0 <= done <= reached.size and is_begun(reached, group[0], graph)
    invariant every at in 0..done {
      is_followed(reached[at], reached, graph) and strips.has(reached[at] / span)
    }

    from = reached[done]
    onward = ways.out_of.at(from)
    for at, way in onward {
      invariant every earlier in 0..at { reached.has(onward[earlier].slot) }

      proof link_is_a_route(graph, graph.size(), from, way.slot)
      proof no_detour_helps(graph, group[0], from, way.slot)
      reached.push_unique(way.slot)
      if reached.size > max_followed { return none }
    }

    strips.push_unique(from / span)
    done += 1
  }

  proof is_all_reached(reached, group[0], graph)
  proof shares_extent(graph, group, reached.size, strips)
  Extent { group, count: reached.size, strips }
}

// Finds what a group reaches from one of its rows.
simd fn read_extent<N: Number + Cell>(
  group: [u32],
  costs: Matrix<N>,
  graph: ProofOnly<Graph>,
) -> Extent {
  proved require costs.is_exact(graph) and is_group(group, graph)
  claim result.group == group and result.is_right(graph)

  start = group[0]
  costs.prefetch_row(start)

  var count: Size = 0, strips = List<u32>()
  for number in 0..costs.strip_count() {
    invariant count == reach_below(graph, start, number * span)
    invariant every listed in strips { listed * span < graph.size() }
    invariant every to: u32 {
      if to / span < number and graph.cost(start, to) is not none { strips.has(to / span) }
    }

    line = costs.line(start, u32(number))
    prove line == costs.strip_at(number)[start]
      and is_exact_strip(costs.strip_at(number), number, graph)
    columns = reachable(line)
    proof counts_strip(graph, start, number, columns, span)
    count += count_of(columns)
    if columns != 0 { strips.push(u32(number)) }
  }

  proof shares_extent(graph, group, count, strips)
  Extent { group, count, strips }
}

// Returns the candidate with its true farthest cost, and the slot that it's to. There must be a
// height for each column, including the padding.
simd fn measure<N: Number + Cell>(
  costs: Matrix<N>,
  strips: [u32],
  heights: [i32],
  candidate: Candidate,
  contest: ProofOnly<Contest>,
) -> (Candidate, u32) {
  spec graph = contest.graph
  spec start = candidate.slot
  proved require costs.is_exact(graph)
    and contest.is_valid()
    and contest.heights == heights
    and contest.admits(candidate)
    and covers(strips, graph, start)
  claim result.0.slot == start and contest.is_measured(result.0)

  for number in strips { costs.prefetch_line(candidate.slot, number) }

  // For each column of a line, this is the highest cell plus its destination's height, and the
  // strip that it's in. It begins with the start's own.
  floor = Int(heights[candidate.slot])
  var highest = [floor; span], found_in = [0; span]
  for done, number in strips {
    invariant every k in 0..span { floor <= highest[k] <= floor + contest.farthest(start) }
    invariant every at in 0..done {
      every k in 0..span {
        is_within(contest.cost(start, strips[at] * span + k), highest[k] - floor)
      }
    }

    (line, levels) = (costs.line(candidate.slot, number), heights[Int(number) * span..][..span])
    prove line == costs.strip_at(number)[start]
      and is_exact_strip(costs.strip_at(number), number, graph)

    for k in 0..span {
      // As in `Cell.plus`, the sum can't wrap, and a test for that would slow the loop.
      total = if line[k] == N.unreachable() { floor } else { line[k].widened() +% Int(levels[k]) }
      found_in[k] = if total > highest[k] { Int(number) } else { found_in[k] }
      highest[k] = max(highest[k], total)
    }
  }

  var most = floor
  for k in 0..span { most = max(most, highest[k]) }
  prove every to: u32 { is_within(contest.cost(start, to), most - floor) }
  column = columns_where(k => highest[k] == most).trailing_zeros()
  (Candidate { ..candidate, farthest: most - floor }, u32(found_in[column] * span + column))
}

// `rows` has the costs from each place.
pub spec fn is_center(answer: Reach?, rows: [List<Int?>]) -> Bool {
  best = answer else return rows.size == 0
  0 <= best.place < rows.size and describes(best, rows[best.place]) and every place, row in rows {
    (size, most) = (group_size(rows, place), group_size(rows, best.place))
    size < most or (size == most and is_no_better(place, row, best))
  }
}

// The number of places that this one can both reach and be reached from.
pub spec fn group_size(rows: [List<Int?>], place: Int) -> Int {
  range_list(0, rows.size).count(other => leads(rows, place, other) and leads(rows, other, place))
}

pub spec fn leads(rows: [List<Int?>], from: Int, to: Int) -> Bool {
  0 <= from < rows.size and 0 <= to < rows[from].size and rows[from][to] is not none
}

spec fn describes(reach: Reach, row: [Int?]) -> Bool {
  reach.count == row.count(cost => cost is not none)
    and (every cost in row { cost is none or at_most(cost, reach.farthest) })
    and any cost in row { cost == reach.farthest }
}

// This place reaches fewer places than `best`, or as many with one that's farther, or as far if it
// doesn't have a lower number.
spec fn is_no_better(place: Int, row: [Int?], best: Reach) -> Bool {
  count = row.count(cost => cost is not none)
  count < best.count
    or (count == best.count and any cost in row {
      cost is some(far) and (far > best.farthest or (far == best.farthest and place >= best.place))
    })
}
