// Updates the costs after a link has been added or made cheaper, with no search.
//
// Any route that's now better goes to the link, over it, and on from its far end, and the table
// already has both of those legs. A pair can only gain if its start gains on the way to the link's
// far end, and its destination gains on the way from the near end.

import ./cell { Cell }
import ./layout { Hop }
import ./matrix { Matrix, span }

// The link mustn't close a negative loop.
pub fn update<N: Number + Cell>(edit costs: Matrix<N>, link: Hop) {
  if costs.cost(link.from, link.to) is some(known) and known <= link.cost { return }

  starts = costs.starts_where(link.from, link.to, (to_fork, to_end) => {
    to_fork + link.cost < to_end.widened()
  })

  onward = copy costs.row(link.to)
  spans = gaining_spans(costs.row(link.from), onward, N.narrowed(link.cost))
  costs.edit_rows(starts, (_, edit row) => {
    lower(edit row, onward, spans, N.narrowed(row[link.from].widened() + link.cost))
  })
}

// Returns where each span begins in which `row` would gain by a first leg at this cost.
simd fn gaining_spans<N: Number + Cell>(row: [N], onward: [N], first_leg: N) -> List<u32> {
  require row.size == onward.size, row.size % span == 0

  var spans = List<u32>()
  for at in 0..row.size by span {
    var gains: u32 = 0
    for k in 0..span {
      gains |= if onward[at + k].plus(first_leg).settled() < row[at + k] { u32(1) << k } else { 0 }
    }

    if gains != 0 { spans.push(u32(at)) }
  }

  spans
}

simd fn lower<N: Number + Cell>(edit row: [N], onward: [N], spans: [u32], first_leg: N) {
  require row.size == onward.size

  for at in spans {
    edit cells = row[at..][..span]
    rest = onward[at..][..span]
    var best = [first_leg; span]
    for k in 0..span { best[k] = min(cells[k], rest[k].plus(first_leg).settled()) }
    for k in 0..span { cells[k] = best[k] }
  }
}
