// Works out some starts' costs again from their neighbors', a whole line of destinations at a time.
//
// It begins as Bellman-Ford's search, since the destinations of a line don't agree on an order that
// Dijkstra's could take the starts in. They usually nearly do, so few starts are looked at more
// than twice. But if the new routes take many short links, that could need a round for each link.
// So after a while, each round goes in Dijkstra's order for one destination, and settles that one
// for good.

part proofs/search

import ./cell { Cell, capped, cost_in, extended, is_cell, is_exactly, stands_for, suits }
import ./proofs/changes { Setback }
import ./proofs/graph { Graph, at_most, has_first_link, no_link_helps }
import ./lines { has_tried, is_below, is_lowered_by, lowered, overlap, take_lowest, without }
import ./matrix { Effort, Line, Report, columns_where, has_column, is_exact_strip, reachable, span }
import ./quads { Quad, Way, visit, visited_all }
import ./queue { Queue }
import ./ways { Ways, is_needed }

// What's known about a start. These are numbers so that testing them needs no branch.
const sure: u8 = 0
const waiting: u8 = 1
const spread: u8 = 2

// Bellman-Ford's rounds give way once they've read the stale starts' links, and this many more
// quads for each start. With fewer, ordinary closures in a street grid would be slower. Where
// starts have many links, keeping them in order costs little beside reading those.
const spare_quads = 7

// The first `count` slots of `later` are waiting for the next round.
type Search { states: List<u8>, later: List<u32>, count: Int, effort: Effort }

// The ways are all that a search of this graph needs.
pub spec fn can_search<N: Number + Cell>(ways: Ways<N>, graph: Graph) -> Bool {
  graph.is_calm()
    and suits<N>(graph)
    and graph.size() < 1 << 32
    and ways.are_in(graph)
    and ways.are_enough(graph)
}

// Each cell has its right cost, or else is unreachable, in a stale row, and not a place's own.
pub spec fn has_only_gaps<N: Number + Cell>(
  strip: [Line<N>],
  number: Int,
  stale: [u32],
  graph: Graph,
) -> Bool {
  graph.size() <= strip.size and every from in 0..graph.size() {
    every k in 0..span {
      is_exactly(strip[from][k], graph.cost(from, number * span + k))
        or (strip[from][k] == N.unreachable()
          and from != number * span + k
          and is_among(from, stale))
    }
  }
}

// Every cost outside these columns is right.
pub spec fn has_gaps_in<N: Number + Cell>(
  strip: [Line<N>],
  number: Int,
  columns: u32,
  graph: Graph,
) -> Bool {
  graph.size() <= strip.size and every from in 0..graph.size() {
    every k in 0..span {
      has_column(columns, k) or is_exactly(strip[from][k], graph.cost(from, number * span + k))
    }
  }
}

// Each cell has its right cost, unless that's too high for it.
pub spec fn is_capped_strip<N: Number + Cell>(strip: [Line<N>], number: Int, graph: Graph) -> Bool {
  graph.size() <= strip.size and every from in 0..graph.size() {
    every k in 0..span {
      is_exactly(strip[from][k], capped<N>(graph.cost(from, number * span + k)))
    }
  }
}

// Works out the stale starts' costs in these columns of the strip with this number, and reports
// whether one was too large for the cells. `floors` is by slot, and no link between two of those
// starts may cost less than the drop from one's floor to the other's. Their costs to any one place
// will do.
pub simd fn repair<N: Number + Cell>(
  edit strip: [Line<N>],
  ways: Ways<N>,
  stale: [u32],
  columns: u32,
  floors: [N],
  number: u32,
  setback: ProofOnly<Setback>,
) -> Report {
  spec graph = setback.after

  // Only a start that had a cheapest route over a changed link is ever recomputed.
  proved require every slot in stale { setback.affects(slot) }
  proved require setback.before.size() == graph.size()
  proved require can_search(ways, graph) and has_only_gaps(strip, number, stale, graph)
  proved require has_gaps_in(strip, number, columns, graph)
  claim is_capped_strip(strip, number, graph)
  claim if result.has_overflowed { N.may_overflow() } else { is_exact_strip(strip, number, graph) }

  spec before = strip
  var states = List.filled(strip.size, sure)
  for at, slot in stale {
    invariant is_searching(strip, before, states, number, graph)
    invariant every from, state in states {
      state == if is_among(from, stale[..at]) { waiting } else { sure }
    }

    invariant every from, state in states {
      state == sure or has_tried_sure(strip[from], before, stale, ways, from)
    }

    ahead = stale[min(at + 6, stale.size - 1)]
    for nth in 0..ways.out_of.count(ahead) {
      for k in 0..4 { strip.prefetch(ways.out_of.quad(ahead, nth).slots[k]) }
    }

    line = best_line(strip, ways, slot, number, proof_only(graph))
    strip[slot] = line
    states[slot] = waiting
  }

  spec (tried, first_states) = (strip, states)
  effort = Effort { quads_read: stale.sum(slot => ways.out_of.count(slot)) }
  var search = Search { states, later: List.filled(stale.size + 1, u32(0)), count: 0, effort }
  var round = stale.reversed()
  var quads_left = stale.sum(slot => ways.into.count(slot) + spare_quads)
  while quads_left > 0 and not round.is_empty() {
    invariant every slot in round { graph.has(slot) and first_states[slot] != sure }

    for at, slot in round {
      invariant is_spreading(strip, tried, search, first_states, ways, number, graph)
      invariant every other, state in search.states {
        state != waiting or search.is_queued(other) or any j in at..round.size { round[j] == other }
      }

      quads_left -= ways.into.count(slot)
      search.states[slot] = spread
      spec (lines, marked) = (strip, search)
      search.spread_from(edit strip, ways, slot, number, proof_only(graph))
      prove every other, state in search.states {
        if state == spread and other != slot { is_spread(strip, search.states, ways, other) }
      } by {
        stays_spread(strip, search, lines, marked, ways, other, graph)
      }
    }

    round.clear()
    round.extend(search.later[..search.count])
    search.count = 0
  }

  var unsettled = u32.max_value(), column = 0
  while unsettled != 0 {
    invariant search.count == 0
      and is_spreading(strip, tried, search, first_states, ways, number, graph)
    invariant every slot, state in search.states { state != waiting or is_among(slot, round) }

    if round.is_empty() { break }
    search.spread_in_order(
      edit strip,
      ways,
      round,
      column,
      floors,
      number,
      proof_only(graph),
      proof_only(tried),
      proof_only(first_states),
    )
    round = stale.filter(slot => search.states[slot] == waiting)
    unsettled &= ~(u32(1) << column)
    column = farthest_from(column, unsettled, strip, floors, number)
  }

  if not round.is_empty() { panic("nothing gains once every column is settled") }

  prove every from in 0..graph.size() {
    every k in 0..span {
      is_exactly(strip[from][k], capped<N>(graph.cost(from, number * span + k)))
    }
  } by {
    is_found(strip, before, search.states, stale, ways, number, graph, from, k)
  }

  if N.may_overflow() and has_overflowed(strip, ways, stale, columns) {
    return Report { has_overflowed: true, effort: search.effort }
  }

  prove every from in 0..graph.size() {
    every k in 0..span {
      is_exactly(strip[from][k], graph.cost(from, number * span + k))
    }
  } by {
    if N.may_overflow() {
      nothing_overflowed(strip, before, number, ways, stale, columns, graph, from, k)
    }
  }

  Report { effort: search.effort }
}

// Returns which of these columns has the destination that's farthest from a settled one's. A round
// also passes on the costs to every destination on its way, so those at the edges settle the most.
fn farthest_from<N: Number + Cell>(
  settled: Int,
  columns: u32,
  strip: [Line<N>],
  floors: [N],
  number: u32,
) -> Int {
  var farthest = settled, most = Int.min_value(), left = columns
  while left != 0 {
    column = take_lowest(edit left)
    slot = Int(number) * span + column
    key = if slot < floors.size { key_of(strip[slot][settled], floors[slot]) } else { most }
    if farthest == settled or key > most { (farthest, most) = (column, key) }
  }

  farthest
}

// Returns a start's line, lowered by each link out of it.
inline fn best_line<N: Number + Cell>(
  strip: [Line<N>],
  ways: Ways<N>,
  slot: u32,
  number: u32,
  graph: ProofOnly<Graph>,
) -> Line<N> {
  proved require can_search(ways, graph)
    and graph.has(slot)
    and are_high_enough(strip, number, graph)
  claim is_high_enough(result, slot, number, graph) and is_below(result, strip[slot])
  claim every way: Way<N> {
    if ways.out_of.holds(slot, way) {
      way.slot < strip.size and has_tried(result, strip[way.slot], way.cost)
    }
  }

  var best = copy strip[slot]
  for nth in 0..ways.out_of.count(slot) {
    quad = ways.out_of.quad(slot, nth)
    for k in 0..4 {
      invariant every way: Way<N> {
        if ways.out_of.holds_before(slot, nth, k, way) {
          way.slot < strip.size and has_tried(best, strip[way.slot], way.cost)
        }
      }

      proof visit(ways.out_of, slot, nth, k)
      spec earlier = best
      best = lowered(best, strip[quad.slots[k]], quad.costs[k])
      proof stays_high_enough(
        best,
        earlier,
        strip[quad.slots[k]],
        quad.costs[k],
        slot,
        quad.slots[k],
        number,
        graph,
      )
    }
  }

  proof visited_all(ways.out_of, slot)
  best
}

// Spreads the round's starts, and any that gain meanwhile, nearest first by their costs in one
// column. It takes each just once, so one that then gains in another column is left waiting.
simd fn Search.spread_in_order<N: Number + Cell>(
  edit self,
  edit strip: [Line<N>],
  ways: Ways<N>,
  round: [u32],
  column: Int,
  floors: [N],
  number: u32,
  graph: ProofOnly<Graph>,
  tried: ProofOnly<List<Line<N>>>,
  first_states: ProofOnly<List<u8>>,
) {
  require 0 <= column < span
  proved require can_search(ways, graph)
    and @count == 0
    and is_spreading(strip, tried, self, first_states, ways, number, graph)
  proved require every slot in round { graph.has(slot) and first_states[slot] != sure }
  claim @count == 0 and is_spreading(strip, tried, self, first_states, ways, number, graph)

  var queue = Queue(strip.size), settled = List<N?>.filled(strip.size, none)
  for slot in round { queue.offer(slot, key_of(strip[slot][column], floors[slot])) }

  while queue.pop() is some(next) {
    invariant has_only_stale(queue, first_states, graph)

    slot = u32(next)
    settled[slot] = strip[slot][column]
    @states[slot] = spread
    @spread_from(edit strip, ways, slot, number, graph)

    // `later` lacks the starts that were waiting already, and their keys may have fallen too.
    @count = 0
    for nth in 0..ways.into.count(slot) {
      for from in ways.into.quad(slot, nth).slots {
        if @states[from] != waiting { continue }
        cell = strip[from][column]
        match settled[from] {
          none => queue.offer(from, key_of(cell, floors[from]))
          some(known) => if cell != known { panic("a start is taken at its least cost") }
        }
      }
    }
  }
}

// Dijkstra's order can't allow for a negative link. So as with heights, a start's floor is taken
// off, which no link can beat. A start that has no route yet goes last.
inline fn key_of<N: Number + Cell>(cell: N, floor: N) -> Int {
  if cell == N.unreachable() { Int.max_value() - 1 } else { cell.widened() - floor.widened() }
}

// Offers a start's line to each stale start that has a link to it, and queues those that gain.
inline fn Search.spread_from<N: Number + Cell>(
  edit self,
  edit strip: [Line<N>],
  ways: Ways<N>,
  slot: u32,
  number: u32,
  graph: ProofOnly<Graph>,
) {
  proved require can_search(ways, graph)
    and graph.has(slot)
    and are_high_enough(strip, number, graph)
  proved require @states.size == strip.size and 0 <= @count <= @later.size
  claim are_high_enough(strip, number, graph) and follows(strip, self, old strip, old self, graph)
  claim strip[slot] == (old strip)[slot] or @states[slot] == waiting
  claim is_offered(strip, @states, ways, slot, (old strip)[slot])

  onward = copy strip[slot]
  @effort.starts_spread += 1
  @effort.quads_read += ways.into.count(slot)
  for nth in 0..ways.into.count(slot) {
    invariant every way: Way<N> {
      if ways.into.holds_before(slot, nth, 0, way) { has_taken(strip, @states, way, onward) }
    }

    quad = ways.into.quad(slot, nth)
    prove every k in 0..4 { is_link(quad.costs[k], quad.slots[k], slot, graph) } by {
      visit(ways.into, slot, nth, k)
    }

    @offer(edit strip, quad, slot, onward, number, graph)
  }

  proof visited_all(ways.into, slot)
}

// Does that for one quad of links.
inline fn Search.offer<N: Number + Cell>(
  edit self,
  edit strip: [Line<N>],
  quad: Quad<N>,
  slot: u32,
  onward: Line<N>,
  number: u32,
  graph: ProofOnly<Graph>,
) {
  proved require graph.is_calm() and suits<N>(graph) and are_high_enough(strip, number, graph)
  proved require @states.size == strip.size
    and 0 <= @count <= @later.size
    and is_high_enough(onward, slot, number, graph)
  proved require every k in 0..4 { is_link(quad.costs[k], quad.slots[k], slot, graph) }
  claim are_high_enough(strip, number, graph) and follows(strip, self, old strip, old self, graph)
  claim every k in 0..4 { has_taken(strip, @states, quad.way(k), onward) }

  var gainers: u32 = 0
  for way in 0..4 {
    invariant gainers < 1 << way
    invariant every k in 0..way {
      has_column(gainers, k) != has_taken(strip, @states, quad.way(k), onward)
    }

    // A start that's sure may not be in the cache, so this one's own line is read in its place.
    is_sure = @states[quad.slots[way]] == sure
    gains = would_gain(strip[if is_sure { slot } else { quad.slots[way] }], onward, quad.costs[way])
    gainers |= u32(gains & (not is_sure)) << way
  }

  while gainers != 0 {
    invariant gainers < 16
      and are_high_enough(strip, number, graph)
      and follows(strip, self, old strip, old self, graph)
    invariant every k in 0..4 {
      if has_column(gainers, k) {
        @states[quad.slots[k]] != sure
      } else {
        has_taken(strip, @states, quad.way(k), onward)
      }
    }

    way = take_lowest(edit gainers)
    (from, cost) = (quad.slots[way], quad.costs[way])
    spec (lines, earlier) = (strip, self)
    strip[from] = lowered(strip[from], onward, cost)
    proof stays_high_enough(strip[from], lines[from], onward, cost, from, slot, number, graph)
    @later[@count] = from
    @count += Int(@states[from] != waiting)
    @states[from] = waiting
    @effort.offers_taken += 1
  }
}

inline fn would_gain<N: Number + Cell>(line: Line<N>, onward: Line<N>, cost: N) -> Bool {
  claim result != has_tried(line, onward, cost)

  columns_where(k => extended(onward[k], cost) < line[k]) != 0
}

// Whether one of these starts seems unable to reach something in these columns that its neighbor
// can.
simd fn has_overflowed<N: Number + Cell>(
  strip: [Line<N>],
  ways: Ways<N>,
  starts: [u32],
  columns: u32,
) -> Bool {
  proved require every slot in starts { slot < ways.out_of.place_count() }
  claim result or every slot in starts { loses_nothing(strip, ways, slot, columns) }

  for slot in starts {
    lost = without(columns, reachable(strip[slot]))
    if lost == 0 { continue }
    for nth in 0..ways.out_of.count(slot) {
      // No neighbor so far reaches a destination that this start has lost.
      invariant every way: Way<N> {
        if ways.out_of.holds_before(slot, nth, 0, way) {
          offers_nothing(strip, slot, way.slot, columns)
        }
      }

      quad = ways.out_of.quad(slot, nth)
      for k in 0..4 {
        invariant every way: Way<N> {
          if ways.out_of.holds_before(slot, nth, k, way) {
            offers_nothing(strip, slot, way.slot, columns)
          }
        }

        if overlap(reachable(strip[quad.slots[k]]), lost) { return true }
      }
    }

    proof visited_all(ways.out_of, slot)
  }

  false
}
