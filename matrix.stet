// The cost of the cheapest route between each pair of places.

// What a cell holds if there's no route. It's above every real cost, and mustn't be added to.
pub const unreachable = Int.max_value()

// There's a row for each starting place, and a column for each destination.
pub data Matrix { places: Size, cells: List<Int> }

pub fn Matrix.row(self, from: Int) -> [Int] { @cells[from * @places..][..@places] }

pub fn Matrix.cost(self, from: Int, to: Int) -> Int? {
  cell = @row(from)[to]
  if cell == unreachable { none } else { cell }
}
