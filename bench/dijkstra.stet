// The plain search that calls are timed against. No link may be negative.

import parallel
import routes { Link }

// Returns the links that leave each place.
pub fn exits_of(places: Size, links: [Link]) -> List<List<Link>> {
  var exits = List.filled(places, List<Link>())
  for link in links { exits[link.from].push(link) }
  exits
}

pub fn costs_from(exits: [List<Link>], start: Int) -> List<Int?> {
  var costs = List<Int?>.filled(exits.size, none), waiting = Heap<(Int, Int)>()
  costs[start] = 0
  waiting.push((0, start), (a, b) => a < b)
  while waiting.pop((a, b) => a < b) is some((so_far, from)) {
    if costs[from] != so_far { continue }
    for link in exits[from] {
      cost = so_far + link.cost
      if costs[link.to] is some(known) and known <= cost { continue }
      costs[link.to] = cost
      waiting.push((cost, link.to), (a, b) => a < b)
    }
  }

  costs
}

// Searches from every place, on all cores.
pub fn all_costs(exits: [List<Link>]) -> List<List<Int?>> {
  parallel.filled_by(exits.size, start => costs_from(exits, start))
}
