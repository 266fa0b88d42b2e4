// Updates the costs after a link has been added or made cheaper, with no search.
//
// Any route that's now better goes to the link, over it, and on from its far end, and the table
// already has both of those legs. A pair can only gain if its start gains on the way to the link's
// far end, and its destination gains on the way from the near end.

import ./cell { Cell }
import ./layout { Hop }
import ./matrix { Line, Matrix, columns_where, span }
import ./tree { Tree }
import ./ways { Ways }

// The link mustn't close a negative loop. If a new route might be too dear for these cells, this
// changes nothing and returns false.
pub fn update<N: Number + Cell>(edit costs: Matrix<N>, ways: Ways<N>, link: Hop) -> Bool {
  if costs.cost(link.from, link.to) is some(known) and known <= link.cost { return true }

  tree = Tree.new(costs, ways, link, (over_link, known) => over_link < known)
  if N.may_overflow() and dearest_new_route(costs, tree, link) >= N.unreachable().widened() {
    return false
  }

  (strips, onward) = gaining_strips(costs, link)
  _ = costs.edit_strips(strips, (number, edit strip) => lower(edit strip, tree, onward[number]))
  true
}

// Returns a bound on the cost of any pair that the link makes reachable.
fn dearest_new_route<N: Number + Cell>(costs: Matrix<N>, tree: Tree<N>, link: Hop) -> Int {
  if costs.cost(link.from, link.to) is not none { return 0 }
  var to_fork = 0, onward = 0
  for start in tree.starts { to_fork = max(to_fork, start.to_fork.widened()) }
  for to in 0..costs.places { onward = max(onward, costs.cost(link.to, u32(to)) else 0) }
  to_fork + link.cost + onward
}

// Returns the strips in which the link's own start gains, and its costs by way of the link.
simd fn gaining_strips<N: Number + Cell>(
  costs: Matrix<N>,
  link: Hop,
) -> (List<u32>, List<Line<N>>) {
  var strips = List<u32>(), onward = costs.row(link.to)
  cost = N.narrowed(link.cost)
  for number, known in costs.row(link.from) {
    edit line = onward[number]
    for k in 0..span { line[k] = line[k].plus(cost).settled() }
    if columns_where(k => line[k] < known[k]) != 0 { strips.push(u32(number)) }
  }

  (strips, onward)
}

simd fn lower<N: Number + Cell>(edit strip: [Line<N>], tree: Tree<N>, onward: Line<N>) {
  _ = tree.walk(edit strip, (edit line, to_fork) => {
    var offered = copy onward
    for k in 0..span { offered[k] = onward[k].plus(to_fork).settled() }
    gains = columns_where(k => offered[k] < line[k]) != 0
    if gains {
      for k in 0..span { line[k] = min(line[k], offered[k]) }
    }

    gains
  })
}
