// Small steps on a line of cells, or on a set of its columns. A set is a u32 with a bit for each.

import ./cell { Cell, adds_up, extended }
import ./matrix { Line, columns_where, has_column, span }

pub inline fn all_columns() -> u32 {
  claim every k in 0..span { has_column(result, k) }

  u32.max_value()
}

// Returns a start's line, with each cost lowered to that of going on from a place with this line.
pub inline fn lowered<N: Number + Cell>(line: Line<N>, onward: Line<N>, cost: N) -> Line<N> {
  claim is_lowered_by(result, line, onward, cost)
    and is_below(result, line)
    and has_tried(result, onward, cost)

  var now = line
  for k in 0..span { now[k] = min(line[k], extended(onward[k], cost)) }
  now
}

pub spec fn is_lowered_by<N: Number + Cell>(
  now: Line<N>,
  line: Line<N>,
  onward: Line<N>,
  cost: N,
) -> Bool {
  opaque

  every k in 0..span { now[k] == min(line[k], extended(onward[k], cost)) }
}

pub spec fn is_below<N: Number>(line: Line<N>, other: Line<N>) -> Bool {
  every k in 0..span { line[k] <= other[k] }
}

// Going on from a place with the line `onward`, at this cost, would lower nothing.
pub spec fn has_tried<N: Number + Cell>(line: Line<N>, onward: Line<N>, cost: N) -> Bool {
  every k in 0..span { line[k] <= extended(onward[k], cost) }
}

// Returns a line with these columns unreachable.
pub inline fn cleared<N: Number + Cell>(line: Line<N>, columns: u32) -> Line<N> {
  claim every k in 0..span {
    result[k] == if has_column(columns, k) { N.unreachable() } else { line[k] }
  }

  var now = line
  for k in 0..span {
    now[k] = if (columns >> k) & 1 == 1 { N.unreachable() } else { line[k] }
  }

  now
}

// Returns the columns in which a link of this cost begins a cheapest route, given its ends' lines.
pub inline fn tight_columns<N: Number + Cell>(line: Line<N>, onward: Line<N>, cost: N) -> u32 {
  columns_where(k => (line[k] != N.unreachable()) & adds_up(onward[k], cost, line[k]))
}

// Removes the first of some columns, and returns it.
pub inline fn take_lowest(edit columns: u32) -> Int {
  proved require columns != 0
  claim has_column(old columns, result) and columns < old columns
  claim every k in 0..span {
    has_column(columns, k) == (has_column(old columns, k) and k != result)
  }

  lowest = columns.trailing_zeros()
  columns &= columns - 1
  lowest
}

pub inline fn without(columns: u32, others: u32) -> u32 {
  claim every k in 0..span {
    has_column(result, k) == (has_column(columns, k) and not has_column(others, k))
  }

  columns & ~others
}

pub inline fn both(columns: u32, others: u32) -> u32 {
  claim every k in 0..span {
    has_column(result, k) == (has_column(columns, k) and has_column(others, k))
  }

  columns & others
}

pub inline fn either(columns: u32, others: u32) -> u32 {
  claim every k in 0..span {
    has_column(result, k) == (has_column(columns, k) or has_column(others, k))
  }

  columns | others
}

pub inline fn overlap(columns: u32, others: u32) -> Bool {
  claim result or every k in 0..span { not (has_column(columns, k) and has_column(others, k)) }

  columns & others != 0
}

pub inline fn count_of(columns: u32) -> Size {
  claim result == columns_below(columns, span)

  columns.count_ones()
}

// How many of these columns are below `end`.
pub spec fn columns_below(columns: u32, end: Int) -> Int {
  decreases max(end, 0)

  if end <= 0 {
    0
  } else {
    columns_below(columns, end - 1) + Int(has_column(columns, end - 1))
  }
}
