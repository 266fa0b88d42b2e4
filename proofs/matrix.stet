// The terms and lemmas that the proofs of matrix.stet use.

part of matrix

spec fn are_apart(bounds: [Int], height: Int) -> Bool {
  every j in 0..bounds.size {
    0 <= bounds[j] and every i in 0..j { bounds[i] + height <= bounds[j] }
  }
}

pub spec fn are_in_order(numbers: [u32], count: Int) -> Bool {
  every j in 0..numbers.size {
    numbers[j] < count and every i in 0..j { numbers[i] < numbers[j] }
  }
}

// Where a strip begins.
pub spec fn top(number: Int, height: Int) -> Int {
  opaque

  number * height
}

pub proof fn strips_are_apart(a: Int, b: Int, height: Int) {
  about top(a, height), top(b, height)
  claim if a < b and height >= 0 { top(a, height) + height <= top(b, height) }
}

pub spec fn is_widened<N: Number + Cell, Wide: Number + Cell>(
  strip: [Line<Wide>],
  narrow: [Line<N>],
  number: Int,
  places: Int,
  heights: [i32],
) -> Bool {
  places <= min(strip.size, narrow.size) and every from in 0..places {
    every k in 0..span {
      is_widened_cell(strip[from][k], narrow[from][k], from, number * span + k, heights)
    }
  }
}

pub spec fn is_widened_cell<N: Number + Cell, Wide: Number + Cell>(
  cell: Wide,
  narrow: N,
  from: Int,
  to: Int,
  heights: [i32],
) -> Bool {
  if narrow == N.unreachable() { return cell == Wide.unreachable() }
  0 <= from < heights.size
    and 0 <= to < heights.size
    and stands_for(cell, narrow.widened() + heights[to] - heights[from])
}

pub proof fn exact_at<N: Number + Cell>(costs: Matrix<N>, graph: Graph, from: Int, to: Int) {
  require costs.is_exact(graph)
  claim is_exactly(costs.at(from, to), graph.cost(from, to))
}
