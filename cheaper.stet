// Updates the costs after a link has been added or made cheaper, with no search.
//
// Any route that's now better goes to the link, over it, and on from its far end, and the table
// already has both of those legs. A pair can only gain if its start gains on the way to the link's
// far end, and its destination gains on the way from the near end.

import ./matrix { Matrix, unreachable }
import ./network { Link }

// The cost of taking the link and then going on to a place.
type Onward { place: Int, cost: Int }

// The link mustn't close a negative loop.
pub fn update(edit costs: Matrix, link: Link) {
  if link.cost >= costs.row(link.from)[link.to] { return }

  var starts = List<Int>()
  for start in 0..costs.places {
    row = costs.row(start)
    if is_gain(row[link.to], row[link.from], link.cost) { starts.push(start) }
  }

  var destinations = List<Onward>()
  known = costs.row(link.from)
  for place, rest in costs.row(link.to) {
    if is_gain(known[place], rest, link.cost) {
      destinations.push(Onward { place, cost: link.cost + rest })
    }
  }

  costs.edit_rows(starts, (_, edit row) => {
    to_link = row[link.from]
    for onward in destinations {
      row[onward.place] = min(row[onward.place], to_link + onward.cost)
    }
  })
}

fn is_gain(known: Int, cell: Int, more: Int) -> Bool { cell != unreachable and cell + more < known }
