// The cost of the cheapest route between each pair of places.
//
// There's a row for each start and a column for each destination, both in order of slot. It's kept
// as strips, each of which has a few columns of every row. Building and updating only ever combine
// cells of the same column, so each core can take a strip and work in its own cache.

import masks
import parallel
import ./cell { Cell }

// The number of columns in a strip.
pub const span = 32

// One row of one strip.
pub type Line<N> = [N; span]

// A strip is `height` lines long. The rows and columns beyond `places` are padding, and
// unreachable.
pub data Matrix<N> { places: u32, height: u32, lines: List<Line<N>> }
  where places <= height and lines.size == (places + span - 1) / span * height

// Each strip begins with no place reachable from another, and is then passed to `fill` with its
// number, while it's still in the cache.
pub fn Matrix.new<N: Number + Cell>(places: Size, fill: pure fn(u32, edit [Line<N>])) -> Matrix<N> {
  claim result.places == places

  // An odd height keeps a row's lines from competing for a few sets of the cache.
  height = places | 1
  zero: N = 0
  var lines = List.filled(places.ceil_div(span) * height, [zero; span])
  lines.parallel_chunks(height, (at, edit strip) => {
    for edit line in strip { line = [N.unreachable(); span] }
    free_stays(edit strip, at / height, places)
    fill(u32(at / height), edit strip)
  })

  Matrix { places: u32(places), height: u32(height), lines }
}

// Has each of a strip's destinations cost nothing from itself.
pub fn free_stays<N: Number>(edit strip: [Line<N>], number: Int, places: Size) {
  for slot in number * span..min((number + 1) * span, places) { strip[slot][slot % span] = 0 }
}

pub inline fn Matrix.strip_count(self) -> Size { Int(@places).ceil_div(span) }

pub inline fn Matrix.strip(self, number: u32) -> [Line<N>] {
  @lines[Int(number) * Int(@height)..][..@height]
}

pub inline fn Matrix.line(self, from: u32, strip: u32) -> edit Line<N> {
  @lines[Int(strip) * Int(@height) + Int(from)]
}

pub inline fn Matrix.cell(self, from: u32, to: u32) -> edit N { @line(from, to / span)[to % span] }

pub inline fn Matrix.cost<N: Number + Cell>(self, from: u32, to: u32) -> Int? {
  cell = @cell(from, to)
  if cell == N.unreachable() { none } else { cell.widened() }
}

// What `cell` gives, for claims. It's unreachable outside the matrix.
pub spec fn Matrix.at<N: Number + Cell>(self, from: Int, to: Int) -> N {
  if not (0 <= from < @places and 0 <= to < @strip_count() * span) { return N.unreachable() }
  @lines[to / span * @height + from][to % span]
}

pub fn Matrix.row<N: Number>(self, from: u32) -> List<Line<N>> {
  List.filled_by(@strip_count(), strip => @line(from, u32(strip)))
}

// A reader would wait for a row's lines one after another, so this fetches them all at once.
pub inline fn Matrix.prefetch_row(self, from: u32) {
  for strip in 0..@strip_count() { @lines.prefetch(strip * @height + from) }
}

// Calls `change` with each of these strips and its number, on all cores. They must be in order.
pub fn Matrix.edit_strips<N: Owned, R: Owned>(
  edit self,
  numbers: [u32],
  change: pure fn(u32, edit [Line<N>]) -> R,
) -> List<R> {
  height = Int(@height)
  last = numbers.last() else return []
  bounds = numbers.map(number => Int(number) * height) + [(Int(last) + 1) * height]
  parallel.map_parts(edit @lines, bounds, (k, edit part) => change(numbers[k], edit part[..height]))
}

// Returns the same costs in wider cells, with each route's climb added. `heights` are by slot.
pub fn Matrix.widened<N: Number + Cell, Wide: Number + Cell>(self, heights: [i32]) -> Matrix<Wide> {
  Matrix.new<Wide>(@places, (number, edit strip) => {
    left = Int(number) * span
    for from, line in @strip(number)[..@places] {
      for k, cell in line {
        if cell == N.unreachable() { continue }
        strip[from][k] = Wide.narrowed(cell.widened() + heights[left + k] - heights[from])
      }
    }
  })
}

// Returns a bit for each column of a line that passes a test.
pub inline fn columns_where(is_wanted: fn(Column) -> Bool) -> u32 { masks.bitmask_x32(is_wanted) }

pub inline fn reachable<N: Number + Cell>(line: Line<N>) -> u32 {
  columns_where(k => line[k] != N.unreachable())
}

pub type Column = masks.Lane32
