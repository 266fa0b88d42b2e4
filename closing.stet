// Updates the costs after many links have closed at once.
//
// One at a time, each closure could move routes onto a link that's about to close too, and the same
// costs would be worked out again and again. Here each cost that had a cheapest route over any of
// the links is forgotten, and then found by a single search.

part proofs/closing

import parallel
import ./cell { Cell, adds_up, is_exactly, stands_for, suits }
import ./proofs/changes {
  Setback, costs_no_less, setback_keeps_calm, touches_from, touching_affects,
}
import ./dearer { is_unfinished }
import ./proofs/graph {
  Graph, at_most, has_first_link, joined, link_is_a_route, no_detour_helps, no_link_helps,
  staying_is_free,
}
import ./layout { Hop, Layout }
import ./lines { all_columns, both, cleared, either, tight_columns, without }
import ./matrix {
  Line, Matrix, Report, StripJob, columns_where, exact_at, free_stays, has_column, is_exact_strip,
  span,
}
import ./network { Network }
import ./quads { Way, visit, visited_all }
import ./search { can_search, has_only_gaps, is_among, is_capped_strip }
import ./ways { Ways, is_cheapest, is_needed, is_unbeaten }

// The network no longer has the closed links, and `ways` still does. If a cost has become too large
// for these cells, this returns the affected starts, which are to be passed to `dearer.finish`.
pub fn update<N: Number + Cell>(
  edit costs: Matrix<N>,
  edit ways: Ways<N>,
  network: Network,
  layout: Layout,
  closed: [Hop],
  setback: ProofOnly<Setback>,
) -> List<u32>? {
  spec graph = setback.after
  proved require costs.is_exact(setback.before) and is_set_for(ways, closed, setback)
  proved require graph == layout.graph(network) and suits<N>(graph)
  claim if result is some(starts) {
    N.may_overflow() and is_unfinished(costs, starts, setback)
  } else {
    costs.is_exact(graph) and ways.are_in(graph) and ways.are_enough(graph)
  }

  proof setback_keeps_calm(setback)
  floors = floors_of(costs)
  stale = parallel.filled_by(costs.strip_count(), number => {
    stale_columns(costs.strip(u32(number)), u32(number), ways, closed, setback)
  })

  strips = costs.all_strips()
  _ = costs.edit_strips(strips, Forgetting<N> { stale, setback })

  // Nothing is known to beat a link whose ends' cost is forgotten, so this lists all of those too.
  ways = ways_for(costs, network, layout, stale, setback)
  reports = costs.edit_strips(strips, Refilling { ways, stale, floors, setback })
  prove every number in 0..costs.strip_count() {
    has_stale_gaps(costs.strip_at(strips[number]), number, stale[number], setback)
      and (reports[number].has_overflowed
        or is_exact_strip(costs.strip_at(strips[number]), number, graph))
  }

  if reports.any(report => report.has_overflowed) { return stale_anywhere(stale, costs.places) }

  // The new costs beat most of those links. Listing them again leaves those out, so that routes and
  // later updates don't have to read them.
  ways = ways_for(costs, network, layout, stale, setback)
  none
}

// Returns each start's lowest cost to anywhere, which no link beats.
fn floors_of<N: Number + Cell>(costs: Matrix<N>) -> List<N> {
  zero: N = 0
  if N.min_cost() == 0 { return List.filled(costs.places, zero) }
  parallel.filled_by(costs.places, from => lowest_from(costs, u32(from)))
}

simd fn lowest_from<N: Number + Cell>(costs: Matrix<N>, from: u32) -> N {
  var lowest = [N.unreachable(); span]
  for number in 0..costs.strip_count() {
    line = costs.line(from, u32(number))
    for k in 0..span { lowest[k] = min(lowest[k], line[k]) }
  }

  lowest.min() else panic("a line has cells")
}

// The stale columns of each start's line. Those in `queue` from `next` on have yet to pass theirs
// back to the starts with a link to them.
type Marks { stale: List<u32>, is_waiting: List<Bool>, queue: List<u32> = [], next: Size = 0 }

// Returns, for each start, the columns of this strip in which it had a cheapest route over a closed
// link. It works back from those links, along the links that cheapest routes take.
simd fn stale_columns<N: Number + Cell>(
  strip: [Line<N>],
  number: u32,
  ways: Ways<N>,
  closed: [Hop],
  setback: ProofOnly<Setback>,
) -> List<u32> {
  proved require is_exact_strip(strip, number, setback.before) and is_set_for(ways, closed, setback)
  claim are_stale(result, number, setback)

  places = ways.into.place_count()
  var marks = Marks { stale: List.filled(places, u32(0)), is_waiting: List.filled(places, false) }
  for done, link in closed {
    invariant marks.are_sound(number, setback) and marks.have_seeds(closed[..done], number, setback)

    cost = N.narrowed(link.cost)
    columns = columns_by(strip, link.from, link.to, cost, number, setback)
    prove every k in 0..span {
      if has_column(columns, k) { setback.touches(link.from, number * span + k) }
    } by {
      touches_from(setback, link.from, link.to, number * span + k)
    }

    marks.add(link.from, columns, number, setback)
  }

  while marks.next < marks.queue.size {
    invariant marks.are_sound(number, setback) and marks.have_seeds(closed, number, setback)
    invariant every slot: u32 {
      if slot < places {
        marks.is_waiting[slot] or is_passed_back(marks.stale, slot, ways, number, setback)
      }
    }

    slot = marks.queue[marks.next]
    marks.next += 1
    marks.is_waiting[slot] = false
    marks.pass_back(slot, strip, number, ways, setback)
  }

  prove every slot in 0..places {
    every k in 0..span {
      (not has_column(marks.stale[slot], k) or setback.affects(slot))
        and (has_column(marks.stale[slot], k)
          or setback.after.cost(slot, number * span + k)
            == setback.before.cost(slot, number * span + k))
    }
  } by {
    touching_affects(setback, slot, number * span + k)
    if not has_column(marks.stale[slot], k) {
      keeps_cost(marks, ways, closed, number, setback, slot, k)
    }
  }

  marks.stale
}

// Passes a start's stale columns to each start whose cheapest routes in them may go by way of it.
inline fn Marks.pass_back<N: Number + Cell>(
  edit self,
  slot: u32,
  strip: [Line<N>],
  number: u32,
  ways: Ways<N>,
  setback: ProofOnly<Setback>,
) {
  proved require is_exact_strip(strip, number, setback.before) and ways.are_in(setback.before)
  proved require setback.is_valid() and suits<N>(setback.before)
  proved require @are_sound(number, setback) and setback.before.has(slot)
  claim @are_sound(number, setback) and @follow(old self)
  claim @is_waiting[slot] or is_passed_back(@stale, slot, ways, number, setback)

  columns = @stale[slot]
  for nth in 0..ways.into.count(slot) {
    invariant @are_sound(number, setback) and @follow(old self)

    quad = ways.into.quad(slot, nth)
    for at in 0..4 {
      invariant every way: Way<N> {
        if ways.into.holds_before(slot, nth, at, way) {
          has_passed(columns, @stale, way.slot, slot, number, setback)
        }
      }

      proof visit(ways.into, slot, nth, at)
      from = quad.slots[at]
      if without(columns, @stale[from]) == 0 { continue }

      passed = both(columns, columns_by(strip, from, slot, quad.costs[at], number, setback))
      prove every k in 0..span {
        if has_column(passed, k) { setback.touches(from, number * span + k) }
      } by {
        touches_from(setback, from, slot, number * span + k)
      }

      @add(from, passed, number, setback)
    }
  }

  proof visited_all(ways.into, slot)
}

inline fn Marks.add(edit self, slot: u32, columns: u32, number: u32, setback: ProofOnly<Setback>) {
  proved require @are_sound(number, setback) and are_touched(columns, slot, number, setback)
  claim @are_sound(number, setback) and @follow(old self)
  claim slot < @stale.size and is_subset(columns, @stale[slot])

  if without(columns, @stale[slot]) == 0 { return }
  @stale[slot] = either(@stale[slot], columns)
  if not @is_waiting[slot] { @queue.push(slot) }
  @is_waiting[slot] = true
}

// Returns the columns in which the link between these slots begins a cheapest route.
inline fn columns_by<N: Number + Cell>(
  strip: [Line<N>],
  from: u32,
  to: u32,
  cost: N,
  number: u32,
  setback: ProofOnly<Setback>,
) -> u32 {
  spec graph = setback.before
  proved require is_exact_strip(strip, number, graph) and stands_for(cost, graph.link(from, to))
  proved require suits<N>(graph)
  claim every k in 0..span {
    has_column(result, k) == is_tight(graph, from, to, number * span + k)
  }

  tight_columns(strip[from], strip[to], cost)
}

type Forgetting<N> { stale: [List<u32>], setback: ProofOnly<Setback> }

Forgetting<N: Number + Cell> is StripJob<N> {
  fn run(self, number: u32, edit strip: [Line<N>]) -> Report {
    forget(edit strip, number, @stale[number], @setback)
    Report {}
  }

  spec fn can_run(self, number: Int, strip: [Line<N>]) -> Bool {
    opaque

    0 <= number < @stale.size and can_forget(strip, number, @stale[number], @setback)
  }

  spec fn has_run(
    self,
    number: Int,
    _before: [Line<N>],
    after: [Line<N>],
    _report: Report,
  ) -> Bool {
    opaque

    0 <= number < @stale.size and has_stale_gaps(after, number, @stale[number], @setback)
  }
}

simd fn forget<N: Number + Cell>(
  edit strip: [Line<N>],
  number: u32,
  stale: [u32],
  setback: ProofOnly<Setback>,
) {
  proved require can_forget(strip, number, stale, setback)
  claim has_stale_gaps(strip, number, stale, setback)

  for slot, columns in stale {
    invariant strip.size == old strip.size and every from in 0..stale.size {
      every k in 0..span {
        strip[from][k]
          == if from < slot and has_column(stale[from], k) {
            N.unreachable()
          } else {
            (old strip)[from][k]
          }
      }
    }

    if columns != 0 { strip[slot] = cleared(strip[slot], columns) }
  }

  free_stays(edit strip, number, stale.size)
  proof setback_keeps_calm(setback)
  prove every slot in 0..stale.size { setback.after.cost(slot, slot) == 0 } by {
    staying_is_free(setback.after, stale.size, slot)
  }
}

// Lists the links that the costs which are known so far don't beat.
fn ways_for<N: Number + Cell>(
  costs: Matrix<N>,
  network: Network,
  layout: Layout,
  stale: [List<u32>],
  setback: ProofOnly<Setback>,
) -> Ways<N> {
  spec graph = setback.after
  proved require graph == layout.graph(network) and suits<N>(graph) and costs.places == graph.size()
  proved require stale.size == costs.strip_count() and every number, columns in stale {
    has_stale_gaps(costs.strip_at(number), number, columns, setback)
  }

  claim result.are_in(graph) and result.are_enough(graph)

  prove every from: u32 {
    every to: u32 {
      if is_needed(graph, from, to) { is_unbeaten(graph, costs, from, to) }
    }
  }

  Ways.new(network, layout, costs)
}

type Refilling<N> {
  ways: read Ways<N>,
  stale: [List<u32>],
  floors: [N],
  setback: ProofOnly<Setback>,
}

Refilling<N: Number + Cell> is StripJob<N> {
  fn run(self, number: u32, edit strip: [Line<N>]) -> Report {
    starts = stale_starts(@stale[number])
    search.repair(edit strip, @ways, starts, all_columns(), @floors, number, @setback)
  }

  spec fn can_run(self, number: Int, strip: [Line<N>]) -> Bool {
    opaque

    0 <= number < @stale.size
      and can_search(@ways, @setback.after)
      and has_stale_gaps(strip, number, @stale[number], @setback)
  }

  spec fn has_run(self, number: Int, _before: [Line<N>], after: [Line<N>], report: Report) -> Bool {
    opaque

    0 <= number < @stale.size
      and has_stale_gaps(after, number, @stale[number], @setback)
      and if report.has_overflowed {
        N.may_overflow()
      } else {
        is_exact_strip(after, number, @setback.after)
      }
  }
}

// Returns the slots that have a stale column in one strip.
fn stale_starts(stale: [u32]) -> List<u32> {
  claim every slot in result { slot < stale.size and stale[slot] != 0 }
  claim every slot, columns in stale { columns == 0 or is_among(slot, result) }

  var starts = List<u32>()
  for slot, columns in stale {
    if columns != 0 { starts.push(u32(slot)) }
  }

  starts
}

// Returns those that have one in any strip.
fn stale_anywhere(stale: [List<u32>], places: Size) -> List<u32> {
  proved require every columns in stale { columns.size == places }
  claim every slot in result {
    slot < places and any columns in stale { columns[slot] != 0 }
  }

  claim every columns in stale {
    every slot in 0..places { columns[slot] == 0 or is_among(slot, result) }
  }

  var starts = List<u32>()
  for slot in 0..places {
    if stale.any(columns => columns[slot] != 0) { starts.push(u32(slot)) }
  }

  starts
}
