// The plain search that the package is tested against. It calls none of the package's code.

import ./network { Link }

// Runs Bellman-Ford from one place. Returns none if a negative loop can be reached from there.
pub fn costs_from(places: Size, links: [Link], start: Int) -> List<Int?>? {
  var costs = List<Int?>.filled(places, none)
  costs[start] = 0
  for _ in 0..places {
    var has_changed = false
    for link in links {
      so_far = costs[link.from] else continue
      if costs[link.to] is some(known) and known <= so_far + link.cost { continue }
      costs[link.to] = so_far + link.cost
      has_changed = true
    }

    if not has_changed { return costs }
  }

  none
}

// Returns a row of costs for each start, or none if there's a negative loop.
pub fn all_costs(places: Size, links: [Link]) -> List<List<Int?>>? {
  var rows = List<List<Int?>>()
  for start in 0..places { rows.push(try costs_from(places, links, start)) }
  rows
}

// Returns the places that this one can both reach and be reached from.
pub fn group_of(rows: [List<Int?>], place: Int) -> List<Int> {
  List
    .filled_by(rows.size, other => other)
    .filter(other => rows[place][other] is not none and rows[other][place] is not none)
}
