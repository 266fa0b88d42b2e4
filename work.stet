// Reckons how long updates and builds take, so that a plan can tell when to stop making its changes
// one at a time. No cost or route depends on any of this, though which negative loop a plan is
// refused with may.
//
// Work is counted and not timed, so that a plan and its trial always go the same way. Other modules
// only say what they did, and all the weights are here at the top. They were tuned to make a unit
// of work about a nanosecond on four cores.

import ./cell { Cell, adds_up }
import ./layout { Hop, Layout }
import ./lines { both, count_of, take_lowest, tight_columns, without }
import ./matrix { Effort, Matrix, Report, span }
import ./network { Network }
import ./tree { Tree }
import ./ways { Ways }

const cores = 4
const links_per_quad = 4

// The work of reading and comparing a line of cells, on one core.
fn per_line<N: Cell>() -> Int {
  if N.may_overflow() { 2 } else if N.max_cost() < 1 << 31 { 3 } else { 5 }
}

// What's done in a strip is weighed in lines, since wider cells make all of it slower.
const lines_per_quad = 4        // Each of a quad's links leads to a line.
const lines_per_forgetting = 4  // Walking to a start, and making its stale costs unreachable.
const lines_per_spreading = 4   // Taking a start from a search's round, apart from its links.
const lines_per_offer = 4       // Lowering a line to what it's offered, and queuing its start.
const lines_per_lowering = 6    // Walking to a start, and lowering its line for a cheaper link.

// The work of a single change, outside the strips.
pub const per_change = 500    // Any change takes this much.
const per_bounded_link = 4    // Reading a link into the changed link's far end, for the bounds.
const per_relisted_quad = 30  // Rewriting a quad of ways.
const per_tested_start = 25   // Asking whether the change affects a start. Every one is asked.
const per_tree_quad = 6       // Looking for an affected start's children in a quad of its ways.
const children_per_line = 2   // A walk passes over this many unchanged starts in a line's time.
const per_tested_spare = 1    // Asking whether a link is a spare.
const per_spare = 80          // Listing a spare among the ways, and striking it out again.
const per_checked_cell = 1    // Asking whether a pair that's newly reachable would overflow.
const per_shifted_item = 3    // Shifting a cell or a line of costs, when some places are lowered.

// The work of tracing a negative loop to show.
const per_traced_link = 1   // Asking whether a link is on the way back.
const per_traced_place = 5  // Reading a place's cost, and marking it as visited.

// The work of a build, apart from its stopovers.
const per_built_link = 20  // Sorting a link, laying it out, entering it and listing it as a way.
const pairs_per_line = 3   // Allocating and passing over this many cells takes a line's time.

// The work of a plain search, on one core.
const per_searched_link = 1    // Trying a link.
const per_searched_place = 40  // Putting a place in the heap, and taking it out.

// How often a search is expected to read its starts' links. It's from 2 to about 14.
const passes = 6

// The work of a build's trying one stopover in one strip, on one core. That's a little less than a
// line, since the start's own stays in the registers.
fn per_stopover<N: Cell>() -> Int { per_line<N>() - 1 }

// How many of a link's affected starts are looked at, to foresee its closure.
const max_sample = 64

// The work that a table's single changes have come to.
pub type Meter { pub readonly spent: Int }

pub fn Meter.new() -> Meter { Meter { spent: 0 } }

// Counts what any change takes, if this many links lead to its far end.
pub fn Meter.count_change(edit self, inlets: Size) {
  @spent += per_change + inlets * per_bounded_link
}

// Counts rewriting the lists of ways at a link's ends, which are long at a hub.
pub fn Meter.count_relisting<N: Number>(edit self, ways: Ways<N>, from: u32, to: u32) {
  @spent += (ways.out_of.count(from) + ways.into.count(to)) * per_relisted_quad
}

// Counts finding a change's affected starts, and updating them in the strips that made these
// reports.
pub fn Meter.count_update<N: Number + Cell>(
  edit self,
  tree: Tree<N>,
  ways: Ways<N>,
  reports: [Report],
) {
  @spent += of_tree(tree, ways, reports.size) + of_strips<N>(reports)
}

// Counts finding and listing spare links, which lead to these columns of each strip.
pub fn Meter.count_spares(edit self, spares: Size, over: [u32], network: Network, layout: Layout) {
  var inlets = 0
  for number in 0..over.size {
    var columns = over[number]
    while columns != 0 {
      inlets += network.inlets[layout.places[number * span + take_lowest(edit columns)]].size
    }
  }

  @spent += inlets * per_tested_spare + spares * per_spare
}

// Counts the most that `cheaper.would_overflow` can have read, for these starts and strips.
pub fn Meter.count_overflow_check(edit self, starts: Size, strips: Size) {
  @spent += starts * strips * span * per_checked_cell
}

// Counts lowering some places (heights.stet). That shifts a column for each, and looks at every
// line and every way.
pub fn Meter.count_falls(edit self, falls: [Int], ways: Ways<u16>) {
  var quads = 0
  for slot in 0..falls.size { quads += ways.into.count(u32(slot)) }
  items = falls.size * (falls.count(fall => fall > 0) + falls.size / span)
  @spent += items * per_shifted_item + quads * per_relisted_quad
}

// The work of finding a change's affected starts, and of walking their tree in some strips. A walk
// reads each child of a start that changes, and a hub has many.
fn of_tree<N: Number + Cell>(tree: Tree<N>, ways: Ways<N>, strips: Size) -> Int {
  var quads = 0, most_children = 0
  for start in tree.starts {
    quads += ways.into.count(start.slot)
    most_children = max(most_children, start.children)
  }

  walks = strips * most_children * per_line<N>() / children_per_line
  tree.to_fork.size * per_tested_start + quads * per_tree_quad + walks
}

// The work of a job on some strips. One strip can't be shared between cores.
fn of_strips<N: Cell>(reports: [Report]) -> Int {
  var most = 0, total = 0
  for report in reports {
    lines = lines_of(report.effort)
    most = max(most, lines)
    total += lines
  }

  max(most, total / cores) * per_line<N>()
}

fn lines_of(effort: Effort) -> Int {
  effort.quads_read * lines_per_quad
    + effort.starts_forgotten * lines_per_forgetting
    + effort.starts_spread * lines_per_spreading
    + effort.offers_taken * lines_per_offer
    + effort.starts_lowered * lines_per_lowering
}

// The most work that it takes to show a negative loop.
pub fn of_loop(network: Network) -> Int {
  network.link_count() * per_traced_link + network.place_count() * per_traced_place
}

// The work of a new build, given how many stopovers the last one tried.
pub fn of_build<N: Cell>(network: Network, stopovers_tried: Int) -> Int {
  (places, links) = (network.place_count(), network.link_count())
  trying = stopovers_tried * places.ceil_div(span) * per_stopover<N>() / cores

  // Links may have closed since then, and a build keeps pace with a plain search.
  links * per_built_link
    + places * places * per_line<N>() / pairs_per_line
    + min(trying, places * links * per_searched_link)
}

// The work of a plain search from every place, if each reaches every link.
pub fn of_plain_searches(network: Network) -> Int {
  places = network.place_count()
  places * (network.link_count() * per_searched_link + places * per_searched_place) / cores
}

// Whether closing a link, or making it dearer, looks like more work than this.
pub fn is_more<N: Number + Cell>(
  limit: Int,
  costs: Matrix<N>,
  ways: Ways<N>,
  network: Network,
  layout: Layout,
  link: Hop,
) -> Bool {
  if link.from == link.to or costs.cost(link.from, link.to) != link.cost { return false }

  // On a street map there's usually room for a search of everything, and so no need to look.
  (links, strips) = (network.link_count(), costs.strip_count())
  of_search<N>(links, links * strips, strips) > limit
    and of_dearer(costs, ways, network, layout, link) > limit
}

// The work of a search that lists these spare links, and reads these lines in each pass.
fn of_search<N: Cell>(spares: Int, lines: Int, strips: Int) -> Int {
  spares * per_spare + lines * passes * per_line<N>() / strips.clamp(1, cores)
}

// Foresees what dearer.stet would do, from a sample of the starts that the link affects.
simd fn of_dearer<N: Number + Cell>(
  costs: Matrix<N>,
  ways: Ways<N>,
  network: Network,
  layout: Layout,
  link: Hop,
) -> Int {
  require link.from < costs.places and link.to < costs.places

  starts = List.filled_by(costs.places, slot => u32(slot)).filter(slot => takes(costs, slot, link))
  (row, rests) = (costs.row(link.from), costs.row(link.to))
  over = List.filled_by(row.size, at => tight_columns(row[at], rests[at], N.narrowed(link.cost)))
  risen = without_ties(over, costs, ways, link)

  // At most this many of the pairs of those starts and the link's destinations have a spare link.
  var pairs = 0, spare_pairs = 0
  for slot, place in layout.places {
    if (over[slot / span] >> (slot % span)) & 1 == 0 { continue }
    pairs += starts.size
    unlisted = network.inlets[place].size - links_per_quad * ways.into.count(u32(slot))
    spare_pairs += unlisted.clamp(0, starts.size)
  }

  step = starts.size.ceil_div(max_sample)
  var spares = 0, lines = 0
  for at in 0..starts.size by step {
    (start, to_fork) = (starts[at], costs.cell(starts[at], link.from))
    var taken = 0, stale_lines = 0
    for number, columns in over {
      if columns == 0 { continue }
      tight = tight_columns(costs.line(start, u32(number)), row[number], to_fork)
      taken += count_of(both(tight, columns))
      stale_lines += Int(both(tight, risen[number]) != 0)
    }

    own_spares = taken * spare_pairs / pairs
    spares += own_spares
    quads = max(ways.into.count(start), ways.out_of.count(start))
    lines += stale_lines * (own_spares + quads * lines_per_quad)
  }

  step * of_search<N>(spares, lines, risen.count(columns => columns != 0))
}

// Leaves out the destinations that the link's start reaches as cheaply by an unaffected place.
simd fn without_ties<N: Number + Cell>(
  over: [u32],
  costs: Matrix<N>,
  ways: Ways<N>,
  link: Hop,
) -> List<u32> {
  detours = ways.out_of.at(link.from)
    .filter(way => way.slot != link.to and not takes(costs, way.slot, link))
  var risen = copy over
  for number, edit columns in risen {
    line = costs.line(link.from, u32(number))
    for way in detours {
      if columns == 0 { break }
      columns = without(columns, tight_columns(line, costs.line(way.slot, u32(number)), way.cost))
    }
  }

  risen
}

// Whether this start has a cheapest route over the link.
inline fn takes<N: Number + Cell>(costs: Matrix<N>, start: u32, link: Hop) -> Bool {
  far = costs.cell(start, link.to)
  far != N.unreachable() and adds_up(costs.cell(start, link.from), N.narrowed(link.cost), far)
}
