// A test, which test/full_size.sh and test/plans.sh run.
//
// It builds tables of thousands of places, on real vector instructions and threads, which the other
// tests don't use. It compares them with a plain search, both as built and after many changes, some
// of which close a negative loop, need wider cells or come in plans.

import parallel
import random
import routes { Change, Link, Problem, Reach, Rise, Route, Table, Trial }
import ./groupings { Grouping }
import ./networks { Shape }
import ./regions { Region }

// The links that leave each place, as a cost for each destination.
type Exits = List<Map<Int, Int>>

// Plans and scalings have a script of their own, which passes the argument "plans".
fn main() {
  if Env.args().any(arg => arg.text() == "plans") { check_plans() } else { check_changes() }
}

fn check_plans() {
  try_plans(Region.city.places, regions.roads_of(:city).links)
  try_plans(45 * 45, networks.links_of(:negative, 45))
  try_plans(45 * 45, networks.links_of(:huge, 45))
  Console.print("ok: plans")

  try_scalings(Region.city.places, regions.roads_of(:city).links)
  try_scalings(45 * 45, networks.links_of(:negative, 45))
  try_scalings(45 * 45, networks.links_of(:huge, 45))
  Console.print("ok: scalings")
}

fn check_changes() {
  for shape in Shape.all {
    // A plain search of a dense network is slow, so those are smaller, and only some rows are
    // checked.
    if shape is :complete | :islands | :twins {
      try_links(45 * 45, networks.links_of(shape, 45), 100)
    } else {
      try_links(63 * 63, networks.links_of(shape, 63), 1)
    }

    Console.print("ok: {shape.title}")
  }

  for region in Region.all {
    try_links(region.places, regions.roads_of(region).links, 1)
    Console.print("ok: {region}")
  }

  for grouping in Grouping.all {
    try_links(groupings.places, groupings.links_of(grouping, 3), 100)
    Console.print("ok: {grouping}")
  }

  for series in widening_series() { try_widening(series) }
  Console.print("ok: wider cells")
}

fn try_links(places: Size, links: [Link], row_step: Size) {
  var exits = exits_of(places, links), table = Table(places, links)
  compare(table, exits, row_step)
  change_at_random(edit table, edit exits, 90)
  try_negative_loop(edit table, exits)
  compare(table, exits, row_step)
}

fn exits_of(places: Size, links: [Link]) -> Exits {
  var exits: Exits = List.filled(places, Map<Int, Int>())
  for link in links { exits[link.from][link.to] = link.cost }
  exits
}

fn change_at_random(edit table: Table, edit exits: Exits, turns: Size) {
  places = exits.size
  var rng = random.new(3)
  for turn in 0..turns {
    way = table.route(rng.below(places), rng.below(places)) else continue
    link = rng.choice(way.links) else continue
    if turn % 3 == 0 {
      _ = table.close_link(link.from, link.to)
      _ = exits[link.from].swap_remove(link.to)
      continue
    }

    // Either the link gets dearer, or the whole route gets a slightly cheaper shortcut.
    changed = if turn % 3 == 1 {
      Link { ..link, cost: link.cost + rng.below(300) }
    } else {
      Link { from: way.start, to: way.links[way.links.size - 1].to, cost: way.cost - 1 }
    }

    table.set_link(changed)
    exits[changed.from][changed.to] = changed.cost
  }
}

// A link that closes a loop at a total of -1 has to be refused, both as a change and in a build.
fn try_negative_loop(edit table: Table, exits: Exits) {
  from = table.most_central()?.place else panic("there are places")
  costs = plain_costs(as_lists(exits), from)
  to = costs.find_max_by(cost => cost else Int.min_value()) else panic("there are places")
  back = Link { from: to, to: from, cost: -1 - (costs[to] else panic("a place reaches itself")) }

  var proposed = copy exits, links = List<Link>()
  proposed[back.from][back.to] = back.cost
  for start, exit in proposed {
    for end, cost in exit { links.push(Link { from: start, to: end, cost }) }
  }

  check_refusal(proposed, () => table.set_link(back))
  check_refusal(proposed, () => { _ = Table(exits.size, links) })
}

fn check_refusal(exits: Exits, attempt: fn() fails Problem) {
  attempt() catch problem {
    :negative_loop(found) = problem else panic("{problem}")
    if found.cost >= 0 or walked(found, exits, found.start, found.start) != found.cost {
      panic("the loop that's shown isn't a negative one")
    }

    return
  }

  panic("a negative loop was accepted")
}

// A street grid has two more places. The port has a cheap link from the grid and a dear one, and
// nothing leads to the island.
const side = 56
const port = side * side
const island = port + 1

type Step = set(Link) | close(Int, Int)

// Each series begins in 16-bit cells, and leaves them in its own way.
fn widening_series() -> List<List<Step>> {
  (for_32_bits, for_64_bits) = (1 << 20, 1 << 40)
  to_port = Link { from: 0, to: port, cost: 0 }
  to_island = Link { from: 9, to: island, cost: 0 }
  [
    [:close(0, port), :set(Link { from: 5, to: port, cost: for_64_bits })],
    [
      :set(Link { ..to_port, cost: for_32_bits / 2 }),
      :set(Link { ..to_island, cost: -for_64_bits }),
    ],
    [:set(Link { from: 5, to: port, cost: for_64_bits }), :close(0, port)],
    [:set(Link { ..to_island, cost: 60_000 })],
    [:set(Link { ..to_island, cost: for_64_bits })],
    [:set(Link { ..to_port, cost: -500 }), :set(Link { ..to_island, cost: -for_32_bits })],
    [:set(Link { ..to_port, cost: -500 }), :close(0, port)],
  ]
}

fn try_widening(series: [Step]) {
  links = networks.links_of(:streets, side) + [
    Link { from: 0, to: port, cost: 1 },
    Link { from: 5, to: port, cost: 1 << 20 },
    Link { from: port, to: 0, cost: 500 },
  ]

  var exits = exits_of(island + 1, links), table = Table(island + 1, links)
  if not fits_16_bits(table) { panic("the cells were wide to begin with") }
  for step in series {
    match step {
      :set(link) => {
        table.set_link(link)
        exits[link.from][link.to] = link.cost
      }
      :close(from, to) => {
        _ = table.close_link(from, to)
        _ = exits[from].swap_remove(to)
      }
    }

    compare(table, exits, 9)
  }

  if fits_16_bits(table) { panic("the cells had no need to widen") }
  change_at_random(edit table, edit exits, 30)
  compare(table, exits, 9)
}

fn fits_16_bits(table: Table) -> Bool {
  places = table.place_count()
  every from in 0..places {
    every to in 0..places { (table.cost(from, to) else 0).abs() < 65_535 }
  }
}

// Tries, applies and undoes a closure, a far longer one, a few changes, and a new cost for every
// link.
fn try_plans(places: Size, links: [Link]) {
  var rng = random.new(4), table = Table(places, links)
  (before, exits) = (Table(places, links), exits_of(places, links))
  center = table.most_central()?.place else panic("there are places")
  closures =
    [Change.close_place(center)] + rng.sample(links, 100).map(l => Change.close_link(l.from, l.to))
  delays = links.map(link => Change.set_link(Link { ..link, cost: link.cost + rng.below(300) }))
  floods = rng.sample(links, 3000).map(l => Change.close_link(l.from, l.to))
  for plan in [closures, floods, closures[..10] + rng.sample(delays, 10), delays + closures] {
    trial = table.try_plan(plan)
    undo = table.apply_plan(plan)
    compare(table, exits_after(copy exits, plan), 9)
    if trial != plain_trial(before, table) { panic("a trial isn't what the plan did") }

    _ = table.apply_plan(undo)
    compare(table, exits, 9)
  }
}

// In the city, the lowest percentage makes many links free, and the highest needs wider cells.
fn try_scalings(places: Size, links: [Link]) {
  var table = Table(places, links)
  for percentage in [1, 130, 1000] {
    undo = table.scale_costs(percentage)
    compare(table, exits_of(places, networks.scaled(links, percentage)), 9)

    _ = table.apply_plan(undo)
    compare(table, exits_of(places, links), 9)
  }
}

fn exits_after(take exits: Exits, plan: [Change]) -> Exits {
  for change in plan {
    match change {
      :set_link(link) => exits[link.from][link.to] = link.cost
      :close_link(from, to) => { _ = exits[from].swap_remove(to) }
      :close_place(place) => {
        exits[place].clear()
        for edit exit in exits { _ = exit.swap_remove(place) }
      }
    }
  }

  exits
}

// Reads every cost in both tables.
fn plain_trial(before: Table, after: Table) -> Trial {
  var trial = Trial { cheaper: 0, dearer: 0, lost: 0, gained: 0, worst_rise: none, stranded: [] }
  for from in 0..before.place_count() {
    for to in 0..before.place_count() {
      match (before.cost(from, to), after.cost(from, to)) {
        (some(was), some(now)) if now < was => trial.cheaper += 1
        (some(was), some(now)) if now > was => {
          trial.dearer += 1
          if trial.worst_rise is some(worst) and worst.after - worst.before >= now - was {
            continue
          }

          trial.worst_rise = Rise { from, to, before: was, after: now }
        }
        (some(_), none) => trial.lost += 1
        (none, some(_)) => trial.gained += 1
        else => {}
      }
    }
  }

  kept = Set.of(central_group(after))
  Trial { ..trial, stranded: central_group(before).filter(place => not kept.has(place)) }
}

fn central_group(table: Table) -> List<Int> {
  center = table.most_central()?.place else panic("there are places")
  List
    .filled_by(table.place_count(), place => place)
    .filter(
      place => table.cost(center, place) is not none and table.cost(place, center) is not none
    )
}

fn compare(table: Table, exits: Exits, row_step: Size) {
  lists = as_lists(exits)
  parallel.each_index(exits.size.ceil_div(row_step), k => {
    from = k * row_step
    for to, cost in plain_costs(lists, from) {
      if table.cost(from, to) != cost { panic("the cost from {from} to {to} is wrong") }
      if (from + to) % 500 != 0 { continue }
      if table.route(from, to).map(way => walked(way, exits, from, to)) != cost {
        panic("the route from {from} to {to} doesn't add up")
      }
    }
  })

  if table.most_central() != plain_center(table) { panic("the most central place is wrong") }
}

fn walked(way: Route, exits: Exits, from: Int, to: Int) -> Int {
  var at = from, total = 0
  for link in way.links {
    total += exits[at].get(link.to) else panic("a route takes a link that isn't open")
    at = link.to
  }

  if at != to { panic("a route ends at the wrong place") }
  total
}

// Reads every cost in the table.
fn plain_center(table: Table) -> Reach? {
  reaches = parallel.filled_by(table.place_count(), place => {
    var group = 0, count = 0, farthest = 0
    for to in 0..table.place_count() {
      farthest = max(farthest, table.cost(place, to) else continue)
      count += 1
      if table.cost(to, place) is not none { group += 1 }
    }

    (group, Reach { place, count, farthest })
  })

  reaches.min_by(((group, reach)) => (-group, -reach.count, reach.farthest, reach.place))?.1
}

// The searches take most of the time, and read lists faster than maps.
fn as_lists(exits: Exits) -> List<List<(u32, Int)>> {
  exits.map(exit => exit.map((to, cost) => (u32(to), cost)))
}

// Bellman-Ford, in which a round only looks at the places whose costs have fallen.
fn plain_costs(exits: [List<(u32, Int)>], start: Int) -> List<Int?> {
  unreached = Int.max_value()
  var costs = List.filled(exits.size, unreached), fallen: List<Int> = [start]
  var is_waiting = List.filled(exits.size, false)
  costs[start] = 0
  while not fallen.is_empty() {
    for from in replace(edit fallen, []) {
      is_waiting[from] = false
      so_far = costs[from]
      for (to, cost) in exits[from] {
        if costs[to] <= so_far + cost { continue }
        costs[to] = so_far + cost
        if not is_waiting[to] { fallen.push(to) }
        is_waiting[to] = true
      }
    }
  }

  costs.map(cost => if cost == unreached { none } else { cost })
}
