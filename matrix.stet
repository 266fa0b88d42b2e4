// The cost of the cheapest route between each pair of places.

import parallel

// What a cell holds if there's no route. It's above every real cost, and mustn't be added to.
pub const unreachable = Int.max_value()

// These compare `cell + more` with a total, and are false if the cell is unreachable.
pub fn is_sum(cell: Int, more: Int, total: Int) -> Bool {
  cell != unreachable and cell + more == total
}

pub fn is_below(cell: Int, more: Int, total: Int) -> Bool {
  cell != unreachable and cell + more < total
}

// There's a row for each starting place, and a column for each destination.
pub data Matrix { places: Size, cells: List<Int> }

pub fn Matrix.row(self, from: Int) -> [Int] { @cells[from * @places..][..@places] }

pub fn Matrix.column(self, to: Int) -> List<Int> { List.filled_by(@places, from => @row(from)[to]) }

pub fn Matrix.cost(self, from: Int, to: Int) -> Int? {
  cell = @row(from)[to]
  if cell == unreachable { none } else { cell }
}

// Returns the starts whose rows pass a test, in order.
pub fn Matrix.starts_where(self, is_wanted: fn([Int]) -> Bool) -> List<Int> {
  var starts = List<Int>()
  for start in 0..@places {
    if is_wanted(@row(start)) { starts.push(start) }
  }

  starts
}

// Calls `change` with each of these starts and its row, on all cores. The starts must be in order.
pub fn Matrix.edit_rows(edit self, starts: [Int], change: pure fn(Int, edit [Int])) {
  width = @places
  last = starts.last() else return
  bounds = starts.map(start => start * width) + [(last + 1) * width]
  parallel.parts(edit @cells, bounds, (k, edit part) => change(starts[k], edit part[..width]))
}

// It has this many places, and each costs nothing from itself.
pub spec fn Matrix.has_free_stays(self, places: Size) -> Bool {
  @places == places
    and @cells.size == places * places
    and every place in 0..places { @row(place)[place] == 0 }
}
