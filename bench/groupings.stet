// Networks of one group or of thousands, for the tests of the most central place. They have so few
// links that they're among the quickest to build.

import routes { Link }

// Finding the center may take this percentage of a build's time. It's more where every row is read.
pub table Grouping | max_percent: Int {
  no_links         | 25
  // A one-way road, which leads to higher numbers or to lower ones.
  uphill           | 25
  downhill         | 25
  // A grid whose streets all lead east or south.
  one_way_grid     | 25
  // Every place has a link to the first.
  star             | 25
  pairs            | 25
  // Each pair has a one-way link to the next.
  linked_pairs     | 25
  villages         | 25
  ring             | 50
  // Nearly every place has a link to the start of a one-way road.
  funnel           | 60
}

pub const places = 4000

pub fn links_of(grouping: Grouping, cost: Int) -> List<Link> {
  var links = List<Link>()
  for from in 0..places {
    ends: List<Int> = match grouping {
      :no_links => []
      :uphill => [from + 1]
      :downhill => [from - 1]
      :one_way_grid => if from % 50 == 49 { [from + 50] } else { [from + 1, from + 50] }
      :star => [0]
      :pairs => [from ^ 1]
      :linked_pairs => [from ^ 1, from + 2]
      :villages => [from / 100 * 100 + (from + 1) % 100]
      :ring => [(from + 1) % places]
      :funnel => [max(from + 1, places - 100)]
    }

    for to in ends {
      if 0 <= to < places { links.push(Link { from, to, cost }) }
    }
  }

  links
}
