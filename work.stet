// Reckons how long updates and builds take, so that a plan can tell when to stop making its changes
// one at a time. No cost or route depends on any of this.
//
// Work is counted and not timed, so that a plan and its trial always go the same way. The weights
// make it about a nanosecond on four cores.

import ./cell { Cell, adds_up }
import ./layout { Hop, Layout }
import ./lines { both, count_of, take_lowest, tight_columns, without }
import ./matrix { Matrix, Report, span }
import ./network { Network }
import ./tree { Tree }
import ./ways { Ways }

const cores = 4

// Any change takes this much.
pub const per_change = 500

// Listing a link among the ways for a search, and striking it out again.
const per_spare = 80

// How often a search is expected to read its starts' links. It's from 2 to about 14.
const passes = 6

// How many of a link's affected starts are looked at, to foresee its closure.
const max_sample = 64

// Reading and comparing a line of cells, on one core.
fn per_line<N: Cell>() -> Int {
  if N.may_overflow() { 2 } else if N.max_cost() < 1 << 31 { 3 } else { 5 }
}

// The work of a job on some strips. One strip can't be shared between cores.
pub fn of_strips<N: Cell>(reports: [Report]) -> Int {
  most = reports.max_by(report => report.lines)?.lines else return 0
  max(most, reports.sum(report => report.lines) / cores) * per_line<N>()
}

// The work of rewriting the lists of ways at a link's ends, which are long at a hub.
pub fn of_relisting<N: Number>(ways: Ways<N>, from: u32, to: u32) -> Int {
  30 * (ways.out_of.count(from) + ways.into.count(to))
}

// The work of finding a change's affected starts, and of walking their tree in some strips. A walk
// reads each child of a start that changes, and a hub has many.
pub fn of_tree<N: Number + Cell>(tree: Tree<N>, ways: Ways<N>, strips: Size) -> Int {
  var quads = 0, most_children = 0
  for start in tree.starts {
    quads += ways.into.count(start.slot)
    most_children = max(most_children, start.children)
  }

  25 * tree.to_fork.size + 6 * quads + strips * most_children * per_line<N>() / 2
}

// The work of finding and listing spare links, which lead to these columns of each strip.
pub fn of_spares(spares: Size, over: [u32], network: Network, layout: Layout) -> Int {
  var inlets = 0
  for number in 0..over.size {
    var columns = over[number]
    while columns != 0 {
      inlets += network.inlets[layout.places[number * span + take_lowest(edit columns)]].size
    }
  }

  inlets + spares * per_spare
}

// The work of lowering some places (heights.stet).
pub fn of_falls(falls: [Int], ways: Ways<u16>) -> Int {
  var quads = 0
  for slot in 0..falls.size { quads += ways.into.count(u32(slot)) }
  3 * falls.size * (falls.count(fall => fall > 0) + falls.size / span) + 30 * quads
}

// The most work that it takes to show a negative loop.
pub fn of_loop(network: Network) -> Int { network.link_count() + 5 * network.place_count() }

// The work of a new build, given how many stopovers the last one tried.
pub fn of_build<N: Cell>(network: Network, stopovers_tried: Int) -> Int {
  (places, links) = (network.place_count(), network.link_count())

  // Links may have closed since then, and a build keeps pace with a plain search.
  lines = stopovers_tried * places.ceil_div(span)
  trying = min(lines * (per_line<N>() - 1) / cores, places * links)
  20 * links + places * places * per_line<N>() / 3 + trying
}

// The work of a plain search from every place, if each reaches every link.
pub fn of_plain_searches(network: Network) -> Int {
  places = network.place_count()
  places * (network.link_count() + 40 * places) / cores
}

// Whether closing a link, or making it dearer, looks like more work than this.
pub fn is_more<N: Number + Cell>(
  limit: Int,
  costs: Matrix<N>,
  ways: Ways<N>,
  network: Network,
  layout: Layout,
  link: Hop,
) -> Bool {
  if link.from == link.to or costs.cost(link.from, link.to) != link.cost { return false }

  // On a street map there's usually room for a search of everything, and so no need to look.
  (links, strips) = (network.link_count(), costs.strip_count())
  of_search<N>(links, links * strips, strips) > limit
    and of_dearer(costs, ways, network, layout, link) > limit
}

// The work of a search that lists these spare links, and reads these lines in each pass.
fn of_search<N: Cell>(spares: Int, lines: Int, strips: Int) -> Int {
  spares * per_spare + lines * passes * per_line<N>() / strips.clamp(1, cores)
}

// Foresees what dearer.stet would do, from a sample of the starts that the link affects.
simd fn of_dearer<N: Number + Cell>(
  costs: Matrix<N>,
  ways: Ways<N>,
  network: Network,
  layout: Layout,
  link: Hop,
) -> Int {
  require link.from < costs.places and link.to < costs.places

  starts = List.filled_by(costs.places, slot => u32(slot)).filter(slot => takes(costs, slot, link))
  (row, rests) = (costs.row(link.from), costs.row(link.to))
  over = List.filled_by(row.size, at => tight_columns(row[at], rests[at], N.narrowed(link.cost)))
  risen = without_ties(over, costs, ways, link)

  // At most this many of the pairs of those starts and the link's destinations have a spare link.
  var pairs = 0, spare_pairs = 0
  for slot, place in layout.places {
    if (over[slot / span] >> (slot % span)) & 1 == 0 { continue }
    pairs += starts.size
    unlisted = network.inlets[place].size - 4 * ways.into.count(u32(slot))
    spare_pairs += unlisted.clamp(0, starts.size)
  }

  step = starts.size.ceil_div(max_sample)
  var spares = 0, lines = 0
  for at in 0..starts.size by step {
    (start, to_fork) = (starts[at], costs.cell(starts[at], link.from))
    var taken = 0, stale_lines = 0
    for number, columns in over {
      if columns == 0 { continue }
      tight = tight_columns(costs.line(start, u32(number)), row[number], to_fork)
      taken += count_of(both(tight, columns))
      stale_lines += Int(both(tight, risen[number]) != 0)
    }

    own_spares = taken * spare_pairs / pairs
    spares += own_spares
    lines += stale_lines * (own_spares + 4 * max(ways.into.count(start), ways.out_of.count(start)))
  }

  step * of_search<N>(spares, lines, risen.count(columns => columns != 0))
}

// Leaves out the destinations that the link's start reaches as cheaply by an unaffected place.
simd fn without_ties<N: Number + Cell>(
  over: [u32],
  costs: Matrix<N>,
  ways: Ways<N>,
  link: Hop,
) -> List<u32> {
  detours = ways.out_of.at(link.from)
    .filter(way => way.slot != link.to and not takes(costs, way.slot, link))
  var risen = copy over
  for number, edit columns in risen {
    line = costs.line(link.from, u32(number))
    for way in detours {
      if columns == 0 { break }
      columns = without(columns, tight_columns(line, costs.line(way.slot, u32(number)), way.cost))
    }
  }

  risen
}

// Whether this start has a cheapest route over the link.
inline fn takes<N: Number + Cell>(costs: Matrix<N>, start: u32, link: Hop) -> Bool {
  far = costs.cell(start, link.to)
  far != N.unreachable() and adds_up(costs.cell(start, link.from), N.narrowed(link.cost), far)
}
