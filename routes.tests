// Tests of builds, lookups and single changes. Plans are tested in applying.tests, scalings in
// scaling.tests and the most central place in center.tests. Those use the helpers here too.

import random
import ./plain
import ./samples {
  Hills, SmallLink, SmallPlace, both_ways, few, hilly_road, link, ramps, small_links,
}

// ---- Helpers ----

// From 0 to 3 it's cheapest by way of 1 and 2. Nothing leads back, and 4 is cut off.
fn sample() -> Table {
  Table(5, [link(0, 1, 4), link(1, 2, -1), link(2, 3, 2), link(0, 2, 5), link(0, 3, 9)])
}

// Returns a table in which only 0 has a route over the link from 0 to 1. A free link from 3 to 1
// goes in behind its back, so that's only found by working out 3's costs again. Any `others` are
// among the places from 4 on.
fn with_hidden_link(places: Size, cost: Int, others: [Link] = []) -> Table {
  links = [link(0, 1, cost), link(0, 2, cost), link(2, 1, cost), link(3, 2, cost)]
  var routes = Table(places, others + links)
  _ = routes.network.put(link(3, 1, 0))
  routes
}

table Scenario | places: Size | links: Size | scale: Int {
  sparse       | 24           | 50          | 1
  dense        | 10           | 150         | 1
  huge_costs   | 12           | 40          | 1 << 52
  near_16_bits | 12           | 40          | 7000
  three_strips | 70           | 200         | 3500
}

type Step = set(SmallLink) | close(SmallPlace, SmallPlace)

fn without(links: [Link], from: Int, to: Int) -> List<Link> {
  links.filter(l => (l.from, l.to) != (from, to))
}

pub fn reach(place: Int, count: Size, farthest: Int) -> Reach { Reach { place, count, farthest } }

fn Table.plain_row(self, from: Int) -> List<Int> { @paths.plain_row(from, proof_only(@network)) }

fn expect_costs(routes: Table, links: [Link]) {
  places = routes.place_count()
  costs = List.filled_by(places, from => List.filled_by(places, to => routes.cost(from, to)))
  expect plain.all_costs(places, links) == costs
}

// Compares every answer in the table with the plain search of these links.
fn expect_right(routes: Table, links: [Link]) {
  places = routes.place_count()
  expected = plain.all_costs(places, links) else panic("a negative loop was accepted")
  open = Set.of(links)
  for from in 0..places {
    row = routes.plain_row(from)
    for to in 0..places {
      expect routes.cost(from, to) == expected[from][to]
      found = routes.route(from, to)
      expect found?.cost == expected[from][to]
      if found is some(way) {
        expect_walk(way, from, to, open)
        expect way == route.trace(routes.network, row, from, to)
      }
    }
  }

  expect routes.most_central() == plain.most_central(expected)
}

// The table has just these links, and every answer is right for them.
fn expect_made_of(routes: Table, links: [Link]) {
  expect routes.network == Network(routes.place_count(), links)
  expect_right(routes, links)
}

fn expect_walk(way: Route, from: Int, to: Int, open: Set<Link>) {
  var at = from, total = 0
  for step in way.links {
    expect step.from == at and open.has(step)
    at = step.to
    total += step.cost
  }

  expect way.start == from and at == to and total == way.cost
}

fn expect_negative_loop(problem: Problem, links: [Link]) {
  :negative_loop(found) = problem else panic("{problem}")
  expect found.cost < 0
  expect_walk(found, found.start, found.start, Set.of(links))
  expect Set.of(found.places()).size == found.links.size
}

// Makes one change in both the table and a plain list of links.
pub fn set_in_both(edit routes: Table, edit links: List<Link>, changed: Link) {
  before = copy routes
  proposed = without(links, changed.from, changed.to) + [changed]
  routes.set_link(changed) catch problem {
    expect plain.all_costs(routes.place_count(), proposed) is none
    expect_negative_loop(problem, proposed)
    expect routes == before
    return
  }

  links = proposed
}

pub fn close_in_both(edit routes: Table, edit links: List<Link>, from: Int, to: Int) {
  costs = links.filter(l => (l.from, l.to) == (from, to)).map(l => l.cost)
  expect routes.close_link(from, to) == costs.min()
  links = without(links, from, to)
}

// ---- Costs, and what's out of range ----

test "a cost is that of the cheapest route, and an unreachable pair has none" {
  routes = sample()
  expect routes.cost(0, 3) == 5 and routes.link_cost(0, 3) == 9
  expect routes.cost(4, 4) == 0
  expect routes.cost(3, 0) is none and routes.cost(0, 4) is none
}

test "an unknown place is refused, and not called unreachable" {
  bad = each(-1, 5, Int.min_value(), Int.max_value())
  expect sample().cost(bad, 0) fails :no_such_place(bad)
  expect sample().cost(0, bad) fails :no_such_place(bad)
  expect sample().route(bad, 0) fails :no_such_place(bad)
  var routes = sample()
  expect routes.close_link(bad, 0) fails :no_such_place(bad)
  expect routes.set_link(link(0, bad, 1)) fails :no_such_place(bad)
  expect sample().link_cost(0, bad) fails :no_such_place(bad)
  expect Table(5, [link(bad, 0, 1)]) fails :no_such_place(bad)
  expect Table(5, [link(0, bad, 1)]) fails :no_such_place(bad)
}

test "a table may be empty, but can't have an impossible size" {
  expect Table(0, []).place_count() == 0
  bad = each(-1, max_places + 1)
  expect Table(bad, []) fails :bad_place_count(bad)
}

test "a cost is accepted up to the limit, and refused beyond it" {
  limit = max_link_cost(3)
  sign = each(1, -1)
  expect Table(3, [link(0, 1, sign * limit), link(1, 2, sign * limit)]).cost(0, 2)
    == 2 * sign * limit

  bad = link(0, 1, each(sign * (limit + 1), Int.min_value(), Int.max_value()))
  expect Table(3, [bad]) fails :cost_out_of_range(bad)
  var routes = Table(3, [])
  expect routes.set_link(bad) fails :cost_out_of_range(bad)
}

expect max_link_cost(4000) > 500_000_000_000_000

test "a link is refused for its cost even if a cheaper one would be kept in its place" {
  bad = link(0, 1, 1_152_921_504_606_846_976)
  expect Table(2, [link(0, 1, 4), bad]) fails :cost_out_of_range(bad)
}

test "a refusal names a start before an end, and a place before a cost or a loop" {
  expect Table(2, [link(0, 0, -1), link(7, 8, 1)]) fails :no_such_place(7)
  var routes = Table(2, [])
  expect routes.cost(7, 8) fails :no_such_place(7)
  expect routes.route(7, 8) fails :no_such_place(7)
  expect routes.close_link(7, 8) fails :no_such_place(7)
  expect routes.set_link(link(0, 8, 1_152_921_504_606_846_976)) fails :no_such_place(8)
}

test "each refusal says what was wrong" {
  expect "{Problem.bad_place_count(-1)}" == "a table has from 0 to 16777216 places, and not -1"
  expect "{Problem.no_such_place(7)}" == "there's no place 7"
  expect "{Problem.cost_out_of_range(link(1, 2, 3))}"
    == "the link from 1 to 2 costs 3, which is beyond max_link_cost"
  expect "{Problem.bad_percentage(1001)}" == "a percentage is from 1 to 1000, and not 1001"
  expect "{Problem.bad_percentage(1000)}"
    == "scaling by 1000% would take a link's cost beyond max_link_cost"
}

// ---- Routes ----

test "a route lists its links in order" {
  found = sample().route(0, 3) else panic("no route")
  expect found.links == [link(0, 1, 4), link(1, 2, -1), link(2, 3, 2)]
  expect "{found}" == "0 -> 1 -> 2 -> 3, at a cost of 5"
  expect sample().route(4, 4) == Route { start: 4, links: [], cost: 0 }
  expect sample().route(3, 0) is none
}

test "a route doesn't wander among links that cost nothing" {
  free = List.filled_by(16, at => link(at / 4, at % 4, 0))
  routes = Table(5, free + [link(4, 3, 1)])
  expect routes.route(4, 0)?.places() == [4, 3, 0]
}

test "a tie in cost and in links goes the same way once a closed link has reopened" {
  pairs = [(0, 1), (0, 2), (1, 4), (2, 3), (3, 5), (4, 5)]
  var routes = Table(6, pairs.map(((from, to)) => link(from, to, 1)))
  expect routes.route(0, 5)?.places() == [0, 2, 3, 5]
  _ = routes.close_link(2, 3)
  expect routes.route(0, 5)?.places() == [0, 1, 4, 5]
  routes.set_link(link(2, 3, 1))
  expect routes.route(0, 5)?.places() == [0, 2, 3, 5]
}

test "ties go the plain way, however many links lead in from places that the start can't reach" (
  seed: u32,
) {
  set_time_limit(120s)

  // The first 12 places are a town with many ties, and each of the others leads to all of those.
  var hills = Hills(seed, 48, [1, 100_000, 1 << 40][seed % 3]), rng = random.new(-1 - Int(seed))
  town = List.filled_by(30, _ => hills.link_between(rng.below(12), rng.below(12)))
  routes =
    Table(48, town + List.filled_by(36 * 12, at => hills.link_between(12 + at / 12, at % 12)))
  for from in 0..16 {
    row = routes.plain_row(from)
    for to in 0..12 {
      if routes.route(from, to) is some(way) {
        expect way == route.trace(routes.network, row, from, to)
      }
    }
  }
}

test "every route in a small network adds up, and every refusal shows a loop" (
  small: List<SmallLink>,
) {
  links = small_links(small)
  routes = Table(few, links) catch problem {
    expect plain.all_costs(few, links) is none
    expect_negative_loop(problem, links)
    return
  }

  expect_right(routes, links)
}

test "so does every route in a network of two bands" (seed: u32, is_wide: Bool) {
  set_time_limit(120s)
  var hills = Hills(seed, 70, if is_wide { 1 << 40 } else { 1 })
  links = hills.links(200)
  expect_right(Table(70, links), links)
}

test "of the cheapest routes, it's one with the fewest links" (seed: u32) {
  var hills = Hills(seed, 8, 1)
  links = hills.links(24)
  routes = Table(8, links)

  // A route has fewer than 8 links, so its cost here tells both its real cost and their number.
  counted = plain.all_costs(8, links.map(l => link(l.from, l.to, 8 * l.cost + 1)))
  found = List.filled_by(8, from => List.filled_by(8, to => {
    routes.route(from, to).map(way => 8 * way.cost + way.links.size)
  }))

  expect counted == found
}

// ---- Negative loops in a build ----

test "a negative loop is shown, even if nothing leads to it" {
  links = [link(0, 4, 1), link(1, 2, 2), link(2, 3, 2), link(3, 1, -5)]
  _ = Table(5, links) catch problem {
    expect "{problem}" == "this loop has a negative total: 2 -> 3 -> 1 -> 2, at a cost of -1"
    return
  }

  panic("the loop was accepted")
}

test "a link from a place to itself is a loop" {
  expect Table(2, [link(1, 1, each(0, 3))]).cost(1, 1) == 0
  shown = Route { start: 1, links: [link(1, 1, -1)], cost: -1 }
  expect Table(2, [link(1, 1, -1)]) fails :negative_loop(shown)
}

test "a loop through every place is accepted at a cost of 0, and shown at -1" {
  step = each(1, 1 << 40)
  chain = List.filled_by(149, at => link(at * 7 % 150, (at + 1) * 7 % 150, step))
  expect Table(150, chain + [link(143, 0, -149 * step)]).cost(7, 0) == -step

  links = chain + [link(143, 0, -149 * step - 1)]
  _ = Table(150, links) catch problem {
    expect_negative_loop(problem, links)
    return
  }

  panic("the loop was accepted")
}

// ---- Closing a link ----

test "closing links leads to detours, and then cuts a place off" {
  var routes = sample()
  expect routes.close_link(1, 2) == -1
  expect routes.route(0, 3)?.places() == [0, 2, 3] and routes.cost(1, 3) is none
  expect routes.close_link(1, 2) is none and routes.close_link(3, 2) is none
  expect routes.close_link(2, 3) == 2 and routes.cost(0, 3) == 9
  expect routes.close_link(0, 3) == 9 and routes.cost(0, 3) is none
}

test "a closure or a dearer link doesn't look at the links of a start that it can't affect" {
  scale = each(1, 100_000, 1 << 40)
  var routes = with_hidden_link(4, scale)
  if each(true, false) {
    _ = routes.close_link(0, 1)
  } else {
    routes.set_link(link(0, 1, 3 * scale))
  }

  expect routes.cost(0, 1) == 2 * scale
  expect routes.cost(3, 1) == 2 * scale
}

test "a loop that costs nothing doesn't keep itself reachable" {
  links = both_ways([link(0, 1, 0), link(1, 2, 0), link(2, 3, 0)])
  var routes = Table(4, links)
  closed = links[each(0..links.size)]
  _ = routes.close_link(closed.from, closed.to)
  expect_right(routes, without(links, closed.from, closed.to))
}

test "the table stays right as every link is closed in turn" (seed: u32) {
  set_time_limit(120s)
  var hills = Hills(seed, 9, 1)
  var links = hills.links(50)
  var routes = Table(9, links)
  while links.last() is some(closed) {
    expect routes.close_link(closed.from, closed.to) is not none
    links = without(links, closed.from, closed.to)
    expect_right(routes, links)
  }
}

test "closing an express leaves routes of many short links, at their right costs" (seed: u32) {
  set_time_limit(120s)
  (entry, exit) = (100, 101)
  links = hilly_road(seed, [link(entry, exit, 0)] + ramps(entry, exit))
  var routes = Table(102, links)
  _ = routes.close_link(entry, exit)
  expect_costs(routes, without(links, entry, exit))
}

// ---- Setting a link ----

test "a link can be added, made cheaper and made dearer" {
  var routes = sample()
  routes.set_link(link(3, 4, 10))
  expect routes.cost(0, 4) == 15
  routes.set_link(link(0, 3, 1))
  expect routes.cost(0, 4) == 11
  routes.set_link(link(0, 3, 6))
  expect routes.cost(0, 4) == 15 and routes.link_cost(0, 3) == 6
}

test "a link that's given twice is one link, and its dearer cost is forgotten" {
  var routes = Table(2, [link(0, 1, 7), link(0, 1, 4)])
  expect routes.link_cost(0, 1) == 4
  routes.set_link(link(0, 1, 9))
  expect routes.cost(0, 1) == 9
  expect routes.close_link(0, 1) == 9
  expect routes.route(0, 1) is none
}

test "a link that would close a negative loop is refused, and changes nothing" {
  var routes = sample()
  links = [link(3, 1, -2), link(1, 2, -1), link(2, 3, 2)]
  expect routes.set_link(links[0]) fails :negative_loop(Route { start: 3, links, cost: -1 })
  expect routes == sample()
  routes.set_link(link(3, 1, -1))
  expect routes.cost(3, 2) == -2
}

// ---- Series of changes, against the plain models ----

test "the table is right after each of any series of changes" (steps: List<Step>, is_huge: Bool) {
  scale = if is_huge { max_link_cost(few) / 4 } else { 1 }
  var routes = Table(few, []), links = List<Link>()
  for step in steps {
    match step {
      :set(small) =>
        set_in_both(edit routes, edit links, link(small.from, small.to, small.cost * scale))
      :close(from, to) => close_in_both(edit routes, edit links, from, to)
    }

    expect_right(routes, links)
  }
}

test "it stays right through a long series, and equals a new build" (
  seed: u32,
  scenario: Scenario,
  is_flat: Bool,
) {
  set_time_limit(120s)
  var hills = Hills(seed, scenario.places, scenario.scale), rng = random.new(-1 - Int(seed))
  if is_flat { hills.flatten() }
  var links = hills.links(scenario.links)
  var routes = Table(scenario.places, links)
  for _ in 0..30 {
    chosen = rng.choice(links) else panic("fewer links are closed than there were")
    shifted = Link { ..chosen, cost: chosen.cost + rng.between(-2, 5) * scenario.scale }
    match rng.below(3) {
      0 => set_in_both(edit routes, edit links, hills.any_link())
      1 => set_in_both(edit routes, edit links, shifted)
      else => close_in_both(edit routes, edit links, chosen.from, chosen.to)
    }

    expect_costs(routes, links)
  }

  expect_right(routes, links)
  rebuilt = Table(scenario.places, links)
  expect routes.network == rebuilt.network
  for from in 0..scenario.places { expect routes.plain_row(from) == rebuilt.plain_row(from) }
}
