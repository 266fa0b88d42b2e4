// The cost of the cheapest route between each pair of places.

import parallel
import ./cell { Cell }

// The cells that a vector loop takes at once. A row has a whole number of these spans.
pub const span = 32

// There's a row for each start and a column for each destination, both in order of slot. The
// columns beyond `places` are padding, and are unreachable.
pub data Matrix<N: Owned> { places: u32, stride: u32, cells: List<N> }

// Returns the matrix in which no place can be reached from another.
pub fn Matrix.new<N: Number + Cell>(places: Size) -> Matrix<N> {
  // An odd number of spans keeps a column's cells from competing for a few sets of the cache.
  stride = (places.ceil_div(span) | 1) * span
  zero: N = 0
  var cells = List.filled(places * stride, zero)
  cells.parallel_chunks(stride, (at, edit row) => {
    row.fill(N.unreachable())
    row[at / stride] = zero
  })

  Matrix { places: u32(places), stride: u32(stride), cells }
}

pub inline fn Matrix.row(self, from: u32) -> [N] { @cells[Int(from) * Int(@stride)..][..@stride] }

pub inline fn Matrix.cell(self, from: u32, to: u32) -> edit N {
  @cells[Int(from) * Int(@stride) + Int(to)]
}

pub inline fn Matrix.cost<N: Number + Cell>(self, from: u32, to: u32) -> Int? {
  cell = @cell(from, to)
  if cell == N.unreachable() { none } else { cell.widened() }
}

// Returns the starts that can reach `fork`, and whose cells for it and for `end` pass a test, in
// order.
pub fn Matrix.starts_where<N: Number + Cell>(
  self,
  fork: u32,
  end: u32,
  is_wanted: fn(Int, N) -> Bool,
) -> List<u32> {
  var starts = List.filled(@places, u32(0)), count = 0
  for start in 0..@places {
    to_fork = @cell(u32(start), fork)
    starts[count] = u32(start)
    count += Int(
      (to_fork != N.unreachable()) & is_wanted(to_fork.widened(), @cell(u32(start), end))
    )
  }

  starts.truncate(count)
  starts
}

// Calls `change` with each of these starts and its row, on all cores. The starts must be in order.
pub fn Matrix.edit_rows(edit self, starts: [u32], change: pure fn(u32, edit [N])) {
  width = Int(@stride)
  last = starts.last() else return
  bounds = starts.map(start => Int(start) * width) + [(Int(last) + 1) * width]
  parallel.parts(edit @cells, bounds, (k, edit part) => change(starts[k], edit part[..width]))
}

pub fn Matrix.widened<N: Number + Cell, Wide: Number + Cell>(self) -> Matrix<Wide> {
  zero: Wide = 0
  var cells = List.filled(@cells.size, zero)
  cells.parallel_chunks(@stride, (at, edit row) => {
    for to, cell in @cells[at..][..row.size] {
      row[to] = if cell == N.unreachable() {
        Wide.unreachable()
      } else {
        Wide.narrowed(cell.widened())
      }
    }
  })

  Matrix { places: @places, stride: @stride, cells }
}
