// Builds tables of thousands of places, on real vector instructions and threads, which the other
// tests don't use. It compares them with a plain search, both as built and after many changes.

import parallel
import random
import routes { Link, Table }
import ./networks { Shape }
import ./regions { Region }

// The links that leave each place, as a cost for each destination.
type Exits = List<Map<Int, Int>>

fn main() {
  for shape in Shape.all {
    // A plain search of a dense network is slow, so those are smaller, and only some rows are
    // checked.
    if shape is :complete | :islands | :twins {
      try_links(45 * 45, networks.links_of(shape, 45), 100)
    } else {
      try_links(63 * 63, networks.links_of(shape, 63), 1)
    }

    Console.print("ok: {shape.title}")
  }

  for region in Region.all {
    try_links(region.places, regions.roads_of(region).links, 1)
    Console.print("ok: {region}")
  }
}

fn try_links(places: Size, links: [Link], row_step: Size) {
  var exits: Exits = List.filled(places, Map<Int, Int>())
  for link in links { exits[link.from][link.to] = link.cost }

  var paths = Table(places, links), rng = random.new(3)
  compare(paths, exits, row_step)

  for turn in 0..90 {
    way = paths.route(rng.below(places), rng.below(places)) else continue
    link = rng.choice(way.links) else continue
    if turn % 3 == 0 {
      _ = paths.close_link(link.from, link.to)
      _ = exits[link.from].swap_remove(link.to)
      continue
    }

    // Either the link gets dearer, or the whole route gets a slightly cheaper shortcut.
    changed = if turn % 3 == 1 {
      Link { ..link, cost: link.cost + rng.below(300) }
    } else {
      Link { from: way.start, to: way.links[way.links.size - 1].to, cost: way.cost - 1 }
    }

    paths.set_link(changed)
    exits[changed.from][changed.to] = changed.cost
  }

  compare(paths, exits, row_step)
}

fn compare(paths: Table, exits: Exits, row_step: Size) {
  parallel.each_index(exits.size.ceil_div(row_step), k => {
    from = k * row_step
    for to, cost in plain_costs(exits, from) {
      if paths.cost(from, to) != cost { panic("the cost from {from} to {to} is wrong") }
      if (from + to) % 500 == 0 and walked(paths, exits, from, to) != cost {
        panic("the route from {from} to {to} doesn't add up")
      }
    }
  })
}

fn walked(paths: Table, exits: Exits, from: Int, to: Int) -> Int? {
  way = try paths.route(from, to)
  var at = from, total = 0
  for link in way.links {
    total += exits[at].get(link.to) else panic("a route takes a link that isn't open")
    at = link.to
  }

  if at != to { panic("a route ends at the wrong place") }
  total
}

// Bellman-Ford, with a queue of the places whose costs have fallen.
fn plain_costs(exits: Exits, start: Int) -> List<Int?> {
  var costs = List<Int?>.filled(exits.size, none), queue = Deque<Int>()
  var is_queued = List.filled(exits.size, false)
  costs[start] = 0
  queue.push_back(start)
  while queue.pop_front() is some(from) {
    is_queued[from] = false
    so_far = costs[from] else panic("a queued place has a cost")
    for to, cost in exits[from] {
      if costs[to] is some(known) and known <= so_far + cost { continue }
      costs[to] = so_far + cost
      if not is_queued[to] { queue.push_back(to) }
      is_queued[to] = true
    }
  }

  costs
}
