// The terms and lemmas that the proofs of trial.stet use.

part of trial

// It's right for the destinations below `end`.
spec fn Tally.describes(self, from: Int, before: [Int?], after: [Int?], end: Int) -> Bool {
  @cheaper == ends_that(:cheaper, before, after, end)
    and @dearer == ends_that(:dearer, before, after, end)
    and @lost == ends_that(:lost, before, after, end)
    and @gained == ends_that(:gained, before, after, end)
    and (if @worst_rise is some(worst) {
      worst.from == from and worst.to < end and worst.is_real(before, after)
    })
    and every to in 0..end { is_no_worse(from, to, before, after, @worst_rise) }
}

spec fn are_tallies(rows: [Tally], before: [List<Int?>], after: [List<Int?>]) -> Bool {
  rows.size == before.size == after.size
    and every from, row in rows { row.describes(from, before[from], after[from], rows.size) }
}

// It's one row's worst rise, and no other row's is larger, or as large from a lower start.
spec fn is_worst_of(worst: Rise?, rows: [Tally]) -> Bool {
  (worst is none or any row in rows { row.worst_rise == worst }) and every row in rows {
    if row.worst_rise is some(other) {
      worst is some(rise)
        and (rise.before - rise.after, rise.from) <= (other.before - other.after, other.from)
    }
  }
}

proof fn counts_add_up(rows: [Tally], before: [List<Int?>], after: [List<Int?>]) {
  require are_tallies(rows, before, after)
  claim rows.sum(row => row.cheaper) == pairs_that(:cheaper, before, after)
  claim rows.sum(row => row.dearer) == pairs_that(:dearer, before, after)
  claim rows.sum(row => row.lost) == pairs_that(:lost, before, after)
  claim rows.sum(row => row.gained) == pairs_that(:gained, before, after)
}
