// Updates the costs after a link has been added or made cheaper, with no search.
//
// Any route that's now better goes to the link, over it, and on from its far end, and the table
// already has both of those legs. A pair can only gain if its start gains on the way to the link's
// far end, and its destination gains on the way from the near end.

import ./matrix { Matrix, is_below }
import ./network { Link }

// The cost of taking the link and then going on to a place.
type Onward { place: Int, cost: Int }

// The link mustn't close a negative loop.
pub fn update(edit costs: Matrix, link: Link) {
  if link.cost >= costs.row(link.from)[link.to] { return }

  starts = costs.starts_where(row => is_below(row[link.from], link.cost, row[link.to]))
  var destinations = List<Onward>()
  known = costs.row(link.from)
  for place, rest in costs.row(link.to) {
    if is_below(rest, link.cost, known[place]) {
      destinations.push(Onward { place, cost: link.cost + rest })
    }
  }

  costs.edit_rows(starts, (_, edit row) => {
    to_link = row[link.from]
    for onward in destinations {
      row[onward.place] = min(row[onward.place], to_link + onward.cost)
    }
  })
}
