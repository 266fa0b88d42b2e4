// The cost of the cheapest route between each pair of places.
//
// There's a row for each start and a column for each destination, both in order of slot. It's kept
// as strips, each of which has a few columns of every row. Building and updating only ever combine
// cells of the same column, so each core can take a strip and work in its own cache.

part proofs/matrix

import masks
import parallel
import ./cell { Cell, cost_in, is_exactly, stands_for }
import ./proofs/graph { Graph }

// The number of columns in a strip.
pub const span = 32

// One row of one strip.
pub type Line<N> = [N; span]

// A strip is `height` lines long. The rows and columns beyond `places` are padding, and
// unreachable.
pub data Matrix<N> { places: u32, height: u32, lines: List<Line<N>> }
  where 0 < height and places <= height and lines.size == (places + span - 1) / span * height

// Each strip has yet to be passed to `clear`, which a job can do just before it fills the strip.
pub fn Matrix.new<N: Number + Cell>(places: Size) -> Matrix<N> {
  claim result.places == places

  // An odd height keeps a row's lines from competing for a few sets of the cache.
  height = places | 1
  zero: N = 0
  Matrix {
    places: u32(places),
    height: u32(height),
    lines: List.filled(places.ceil_div(span) * height, [zero; span]),
  }
}

pub fn clear<N: Number + Cell>(edit strip: [Line<N>]) {
  claim strip.size == old strip.size and every line in strip {
    every cell in line { cell == N.unreachable() }
  }

  for edit line in strip { line = [N.unreachable(); span] }
}

// Has each of a strip's destinations cost nothing from itself.
pub fn free_stays<N: Number + Cell>(edit strip: [Line<N>], number: Int, places: Size) {
  claim strip.size == old strip.size and every from in 0..strip.size {
    every k in 0..span {
      if from == number * span + k and from < places {
        strip[from][k].widened() == 0
      } else {
        strip[from][k] == (old strip)[from][k]
      }
    }
  }

  for slot in number * span..min((number + 1) * span, places) { strip[slot][slot % span] = 0 }
}

pub inline fn Matrix.strip_count(self) -> Size { Int(@places).ceil_div(span) }

pub inline fn Matrix.strip(self, number: u32) -> [Line<N>] {
  claim if number < @strip_count() { result == @strip_at(number) }

  @lines[Int(number) * Int(@height)..][..@height]
}

pub inline fn Matrix.line(self, from: u32, strip: u32) -> edit Line<N> {
  @lines[Int(strip) * Int(@height) + Int(from)]
}

pub inline fn Matrix.cell(self, from: u32, to: u32) -> edit N { @line(from, to / span)[to % span] }

pub inline fn Matrix.cost<N: Number + Cell>(self, from: u32, to: u32) -> Int? {
  claim if from < @places { result == cost_in(@at(from, to)) }

  cell = @cell(from, to)
  if cell == N.unreachable() { none } else { cell.widened() }
}

pub fn Matrix.row<N: Number>(self, from: u32) -> List<Line<N>> {
  proved require from < @places
  claim result.size == @strip_count()
    and every number, line in result { line == @strip_at(number)[from] }

  List.filled_by(@strip_count(), strip => @line(from, u32(strip)))
}

// A reader would wait for a row's lines one after another, so this fetches them all at once.
pub inline fn Matrix.prefetch_row(self, from: u32) {
  for strip in 0..@strip_count() { @lines.prefetch(strip * @height + from) }
}

pub inline fn Matrix.prefetch_line(self, from: u32, strip: u32) {
  @lines.prefetch(Int(strip) * Int(@height) + Int(from))
}

// What a job came to in one strip.
pub data Report { has_overflowed: Bool = false, effort: Effort = Effort {} }

// How often an update did each of the things that take it time, in one strip. work.stet weighs
// them.
pub data Effort {
  quads_read: Int = 0,
  starts_forgotten: Int = 0,
  starts_spread: Int = 0,
  offers_taken: Int = 0,
  starts_lowered: Int = 0,
}

// Work that's done on one strip at a time.
pub trait StripJob<N> {
  run(self, number: u32, edit strip: [Line<N>]) -> Report uses nothing
    proved require @can_run(number, strip)
    claim @has_run(number, old strip, strip, result)

  spec can_run(self, number: Int, strip: [Line<N>]) -> Bool
  spec has_run(self, number: Int, before: [Line<N>], after: [Line<N>], report: Report) -> Bool
}

// Runs a job on each of these strips, on all cores, and returns what it did for each.
pub fn Matrix.edit_strips<N: Owned, J: StripJob<N>>(
  edit self,
  numbers: [u32],
  job: J,
) -> List<Report> {
  proved require are_in_order(numbers, @strip_count())
  proved require every number in numbers { job.can_run(number, @strip_at(number)) }
  claim @places == old @places and @height == old @height and result.size == numbers.size
  claim every j, number in numbers {
    job.has_run(number, (old self).strip_at(number), @strip_at(number), result[j])
  }

  claim every number in 0..@strip_count() {
    (any listed in numbers { listed == number }) or @strip_at(number) == (old self).strip_at(number)
  }

  spec before = self
  height = Int(@height)
  bounds = tops_of(numbers, height, @strip_count())

  reports = run_parts(edit @lines, bounds, height, numbers, job)
  prove every number in 0..@strip_count() {
    (any listed in numbers { listed == number })
      or every at in top(number, height)..top(number, height) + height {
        @lines[at] == before.lines[at]
      }
  }

  reports
}

// Returns where each of these strips begins, and then where the last of all ends.
fn tops_of(numbers: [u32], height: Size, count: Size) -> List<Int> {
  proved require are_in_order(numbers, count)
  claim result.size == numbers.size + 1 and result[numbers.size] == count * height
  claim every j, number in numbers { result[j] == top(number, height) }
  claim are_apart(result, height)

  tops = numbers.map(number => Int(number) * height) + [count * height]
  tops
}

fn run_parts<N: Owned, J: StripJob<N>>(
  edit lines: [Line<N>],
  bounds: [Int],
  height: Size,
  numbers: [u32],
  job: J,
) -> List<Report> {
  proved require bounds.size == numbers.size + 1
    and are_apart(bounds, height)
    and bounds[numbers.size] == lines.size
  proved require every j, number in numbers {
    job.can_run(number, lines[bounds[j]..bounds[j] + height])
  }

  claim result.size == numbers.size and lines.size == old lines.size
  claim every j, number in numbers {
    job.has_run(
      number,
      (old lines)[bounds[j]..bounds[j] + height],
      lines[bounds[j]..bounds[j] + height],
      result[j],
    )
  }

  claim every at in 0..lines.size {
    lines[at] == (old lines)[at]
      or any j in 0..numbers.size { bounds[j] <= at < bounds[j] + height }
  }

  parallel.map_parts(edit lines, bounds, (j, edit part) => job.run(numbers[j], edit part[..height]))
}

// Returns the same costs in wider cells, with each route's climb added. `heights` are by slot.
pub fn Matrix.widened<N: Number + Cell, Wide: Number + Cell>(self, heights: [i32]) -> Matrix<Wide> {
  claim result.places == @places and every number in 0..@strip_count() {
    is_widened(result.strip_at(number), @strip_at(number), number, @places, heights)
  }

  var wide = Matrix.new<Wide>(@places)
  strips = @all_strips()
  _ = wide.edit_strips(strips, Widening<N, Wide> { narrow: self, heights })

  wide
}

type Widening<N, Wide> { narrow: read Matrix<N>, heights: [i32] }

Widening<N: Number + Cell, Wide: Number + Cell> is StripJob<Wide> {
  fn run(self, number: u32, edit strip: [Line<Wide>]) -> Report {
    clear(edit strip)
    for from, line in @narrow.strip(number)[..@narrow.places] {
      strip[from] = widened_line<N, Wide>(line, from, number, @heights)
    }

    Report {}
  }

  spec fn can_run(self, number: Int, _strip: [Line<Wide>]) -> Bool {
    number < @narrow.strip_count()
  }

  spec fn has_run(
    self,
    number: Int,
    _before: [Line<Wide>],
    after: [Line<Wide>],
    _report: Report,
  ) -> Bool {
    opaque

    is_widened(after, @narrow.strip_at(number), number, @narrow.places, @heights)
  }
}

inline fn widened_line<N: Number + Cell, Wide: Number + Cell>(
  line: Line<N>,
  from: Int,
  number: u32,
  heights: [i32],
) -> Line<Wide> {
  claim every k in 0..span {
    is_widened_cell(result[k], line[k], from, number * span + k, heights)
  }

  var wide = [Wide.unreachable(); span]
  for k, cell in line {
    if cell == N.unreachable() { continue }
    wide[k] = Wide.narrowed(cell.widened() + heights[Int(number) * span + k] - heights[from])
  }

  wide
}

// Returns a bit for each column of a line that passes a test.
pub inline fn columns_where(is_wanted: fn(Column) -> Bool) -> u32 { masks.bitmask_x32(is_wanted) }

pub spec fn has_column(columns: u32, k: Int) -> Bool {
  0 <= k < span and (u64(columns) >> k) & 1 == 1
}

pub inline fn reachable<N: Number + Cell>(line: Line<N>) -> u32 {
  claim every k in 0..span { has_column(result, k) == (line[k] != N.unreachable()) }
  claim (result == 0) == every k in 0..span { line[k] == N.unreachable() }

  columns_where(k => line[k] != N.unreachable())
}

pub type Column = masks.Lane32

pub fn Matrix.all_strips(self) -> List<u32> {
  claim result.size == @strip_count() and every at, number in result { number == at }

  List.filled_by(@strip_count(), number => u32(number))
}

// What `strip` gives, for claims.
pub spec fn Matrix.strip_at(self, number: Int) -> [Line<N>] {
  claim result.size == if 0 <= number < @strip_count() { @height } else { 0 }
  claim if 0 <= number < @strip_count() {
    0 <= top(number, @height) and top(number, @height) + @height <= @lines.size
  }

  if 0 <= number < @strip_count() { strip_of(@lines, @height, number) } else { [] }
}

// One of the strips in a run of them.
pub spec fn strip_of<N: Exact>(lines: [N], height: Int, number: Int) -> [N] {
  first = top(number, height)
  if 0 <= first <= first + height <= lines.size { lines[first..first + height] } else { [] }
}

// What `cell` gives. It's unreachable outside the matrix.
pub spec fn Matrix.at<N: Number + Cell>(self, from: Int, to: Int) -> N {
  if not (0 <= from < @places and 0 <= to < @strip_count() * span) { return N.unreachable() }
  @strip_at(to / span)[from][to % span]
}

// The graph has no negative loop, and each cell has the right cost for it.
pub spec fn Matrix.is_exact<N: Number + Cell>(self, graph: Graph) -> Bool {
  @places == graph.size()
    and graph.is_calm()
    and every number in 0..@strip_count() { is_exact_strip(@strip_at(number), number, graph) }
}

pub spec fn is_exact_strip<N: Number + Cell>(strip: [Line<N>], number: Int, graph: Graph) -> Bool {
  graph.size() <= strip.size and every from in 0..graph.size() {
    every k in 0..span {
      is_exactly(strip[from][k], graph.cost(from, number * span + k))
    }
  }
}
