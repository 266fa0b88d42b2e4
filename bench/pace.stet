// A test, which test/pace.sh runs.
//
// It checks that the table keeps pace with a plain search, even when one change alters every cost.
// It tries each kind of network at each width of cell, with and without negative links. It also
// checks that finding the most central place takes a small part of a build's time.

import random
import routes { Link, Table }
import ./dijkstra
import ./groupings { Grouping }
import ./terrains { coast_toll, ramps, road_toll, tolls_among }
import ./timing { Timing, Tries, call_within, keep_to, time_of }

const change_tries = Tries { count: 3 }

// Finding the center is so short that a busy machine often upsets it.
const center_tries = Tries { count: 20 }

// The towns are in no order of number. In each of these, cheapest routes take many short links,
// though there are long ones that come close.
table Country | towns: Size {
  // A road, with about 30 dearer links from each town that skip some others.
  coast       | 3000
  // The same, but the road is a one-way ring.
  ring        | 2500
  // Each town has links to the 40 nearest along a line, which cost the square of their length.
  relays      | 2500
  // The same, but on a map.
  map         | 2000
  // A road, with a dearer link between every other pair.
  all_pairs   | 700
}

// The tolls are multiplied by `scale`. A call may take `max_ratio` times as long as Dijkstra's
// search from every place does, which is more in 64-bit cells, since a vector holds few of those.
table Width | scale: Int | max_ratio: Int {
  short     | 1          | 2
  // These begin in 16-bit cells, and the closure makes most of them overflow.
  medium    | 8          | 2
  long      | 1 << 30    | 4
}

// The plain search's costs, and how long it took.
type Plain { costs: List<List<Int?>>, time: Duration }

fn main() {
  var rng = random.new(1)
  for country in Country.all {
    // Every town has a cheap link to the entry of an express service, and one from its exit.
    towns = List.filled_by(country.towns, town => town)
    tolls = roads_of(country, edit rng) + ramps(towns, country.towns, country.towns + 1, 1)

    var costs = List<List<Int?>>()
    time = time_of(() => {
      costs = dijkstra.all_costs(dijkstra.exits_of(country.towns + 2, tolls))
    })

    plain = Plain { costs, time }

    for width in Width.all {
      for hills in [1, 10_000] {
        heights = List.filled_by(country.towns + 2, _ => rng.below(hills))
        try_express("{country}, {width}, hills of {hills}", tolls, heights, width, plain)
      }
    }

    Console.print("ok: {country}")
  }

  for grouping in Grouping.all {
    for cost in [3, 100_000, 1 << 40] { try_center(grouping, cost) }
    Console.print("ok: {grouping}")
  }
}

fn try_center(grouping: Grouping, cost: Int) {
  links = groupings.links_of(grouping, cost)
  name = "{grouping}, with links of {cost}: finding the center"
  keep_to(center_tries, () => {
    var table = Table(0, [])
    build = time_of(() => { table = Table(groupings.places, links) })
    time = time_of(() => { _ = table.most_central() else panic("there are places") })
    Timing { name, time, limit: build * grouping.max_percent / 100 }
  })
}

fn roads_of(country: Country, edit rng: random.Rng) -> List<Link> {
  towns = country.towns
  sites = List.filled_by(towns, _ => (rng.below(1000), rng.below(1000)))
  var order = List.filled_by(towns, town => town)
  rng.shuffle(edit order)
  tolls_among(order, (a, b) => {
    gap = (b - a).abs()
    squared = (sites[a].0 - sites[b].0).pow(2) + (sites[a].1 - sites[b].1).pow(2)
    match country {
      :coast => coast_toll(gap, towns, edit rng)
      :ring => coast_toll((b - a).floor_mod(towns), towns, edit rng)
      :all_pairs => road_toll(gap, edit rng)
      :relays if gap <= 20 => 3 * gap * gap
      :map if squared < 80 * 80 => 3 + squared
      else => none
    }
  })
}

// Closes the express, which joins the last two places, reopens it and makes it too dear to take. A
// link costs its toll plus the height that it climbs, so hills make many links negative.
fn try_express(name: Str, tolls: [Link], heights: [Int], width: Width, plain: Plain) {
  places = heights.size
  (entry, exit) = (places - 2, places - 1)
  express = Link { from: entry, to: exit, cost: heights[exit] - heights[entry] }
  links = [express] + tolls.map(toll => {
    Link { ..toll, cost: toll.cost * width.scale + heights[toll.to] - heights[toll.from] }
  })

  limit = plain.time * width.max_ratio
  var table = Table(0, [])
  call_within("{name}: the build", limit, change_tries, edit table, (edit it) => {
    it = Table(places, links)
  })

  call_within("{name}: closing", limit, change_tries, edit table, (edit it) => {
    _ = it.close_link(entry, exit)
  })

  for from, row in plain.costs {
    for to, cost in row {
      expected = cost.map(total => total * width.scale + heights[to] - heights[from])
      if table.cost(from, to) != expected { panic("a cost is wrong") }
    }
  }

  call_within("{name}: reopening", limit, change_tries, edit table, (edit it) => {
    it.set_link(express)
  })

  dear = Link { ..express, cost: routes.max_link_cost(places) }
  call_within("{name}: a dearer link", limit, change_tries, edit table, (edit it) => {
    it.set_link(dear)
  })
}
