// Tests of scalings and their undos.

import random
import ./plain
import ./samples { Hills, both_ways, link, setting, street }

fn at_cost(links: [Link], cost: Int) -> List<Link> { links.map(l => Link { ..l, cost }) }

// Place 0 has a link to each of the others, at these costs.
fn fan(costs: [Int]) -> List<Link> { List.filled_by(costs.size, at => link(0, at + 1, costs[at])) }

// Scales both the table and a plain list of its links, and undoes that on a copy.
fn scale_both(edit routes: Table, edit links: List<Link>, percentage: Int) {
  (places, before) = (routes.place_count(), copy routes)
  scaled = plain.scaled_links(links, percentage, max_link_cost(places)) else {
    expect routes.scale_costs(percentage) fails :bad_percentage(percentage)
    expect routes == before
    return
  }

  undo = routes.scale_costs(percentage) catch problem {
    expect_negative_loop(problem, scaled)
    expect_made_of(routes, links)
    expect routes == before
    return
  }

  expect undo == plain.plan_between(places, scaled, links)
  expect_made_of(routes, scaled)

  var undone = copy routes
  _ = undone.apply_plan(undo)
  expect_made_of(undone, links)
  links = scaled
}

test "a scaling changes every cost, and its undo is in order of start and then of end" {
  var routes = Table(5, street())
  undo = routes.scale_costs(150)
  expect_made_of(routes, at_cost(street(), 15))
  expect routes.cost(0, 4) == 60 and routes.route(0, 4)?.places() == [0, 1, 2, 3, 4]
  expect routes.most_central() == reach(2, 5, 30)

  pairs = [(0, 1), (1, 0), (1, 2), (2, 1), (2, 3), (3, 2), (3, 4), (4, 3)]
  expect undo == pairs.map(((from, to)) => setting(from, to, 10))
  _ = routes.apply_plan(undo)
  expect routes.cost(0, 4) == 40
}

test "a scaled cost is rounded, with a half going away from zero, and stays open at 0" {
  var dearer = Table(6, fan([5, -5, 7, 0, 1])), cheaper = Table(6, fan([5, -5, 7, 0, 1]))
  expect dearer.scale_costs(130) == [setting(0, 1, 5), setting(0, 2, -5), setting(0, 3, 7)]
  expect_made_of(dearer, fan([7, -7, 9, 0, 1]))
  _ = cheaper.scale_costs(30)
  expect_made_of(cheaper, fan([2, -2, 2, 0, 0]))
}

test "a scaling covers a place's link to itself, but no link that's closed or set later" {
  var routes = Table(5, street())
  _ = routes.close_link(1, 2)
  routes.set_link(link(3, 3, 4))
  _ = routes.scale_costs(200)
  expect routes.route(0, 4) is none and routes.cost(4, 0) == 80
  expect routes.link_cost(3, 3) == 8 and routes.cost(3, 3) == 0
  routes.set_link(link(1, 2, 10))
  expect routes.cost(0, 4) == 70
}

test "a second scaling works on the rounded costs, and each undo goes back one step" {
  var routes = Table(2, [link(0, 1, 5)])
  first = routes.scale_costs(50)
  expect routes.cost(0, 1) == 3
  second = routes.scale_costs(200)
  expect routes.cost(0, 1) == 6
  _ = routes.apply_plan(second)
  expect routes.cost(0, 1) == 3
  _ = routes.apply_plan(first)
  expect routes.cost(0, 1) == 5
}

test "an undo overrides later changes to its links, and so reopens one that has closed" {
  var routes = Table(3, [link(0, 1, 10), link(1, 2, 10)])
  undo = routes.scale_costs(130)
  _ = routes.close_link(0, 1)
  _ = routes.apply_plan(undo)
  expect routes.link_cost(0, 1) == 10 and routes.cost(0, 2) == 20
}

test "a closure's undo reopens links at their old costs, whatever has been scaled since" {
  var routes = Table(3, both_ways([link(0, 1, 10), link(1, 2, 10)]))
  undo = routes.apply_plan([:close_place(2)])
  _ = routes.scale_costs(150)
  _ = routes.apply_plan(undo)
  expect routes.link_cost(0, 1) == 15 and routes.link_cost(1, 2) == 10
  expect routes.cost(0, 2) == 25 and routes.cost(2, 0) == 25
}

test "a scaling that changes nothing has an empty undo" {
  var routes = Table(5, street()), empty = Table(0, [])
  expect routes.scale_costs(100).is_empty() and empty.scale_costs(150).is_empty()
  expect_made_of(routes, street())
}

test "a percentage outside 1 to 1,000 is refused, even with no links to scale" {
  var routes = Table(5, street()), empty = Table(0, [])
  bad = each(0, -50, 1001, Int.min_value(), Int.max_value())
  expect routes.scale_costs(bad) fails :bad_percentage(bad)
  expect routes.cost(0, 4) == 40 and routes == Table(5, street())
  expect empty.scale_costs(bad) fails :bad_percentage(bad)
}

test "a percentage may be as high as 1,000 or as low as 1" {
  var routes = Table(5, street())
  (percentage, cost) = each((1000, 400), (1, 0))
  _ = routes.scale_costs(percentage)
  expect routes.cost(0, 4) == cost and routes.route(0, 4)?.links.size == 4
}

test "a scaling may need wider cells" {
  var routes = Table(3, [link(0, 1, 60_000), link(1, 2, 5000)])
  undo = routes.scale_costs(1000)
  expect routes.cost(0, 2) == 650_000
  _ = routes.apply_plan(undo)
  expect routes.cost(0, 2) == 65_000
}

test "the largest cost can be scaled down exactly, but not up" {
  sign = each(1, -1)
  links = [link(0, 1, sign * 1_152_921_504_606_846_975)]
  var routes = Table(2, links)
  bad = each(101, 1000)
  expect routes.scale_costs(bad) fails :bad_percentage(bad)
  expect routes == Table(2, links)
  expect routes.scale_costs(100).is_empty()
  _ = routes.scale_costs(50)
  expect routes.link_cost(0, 1) == sign * 576_460_752_303_423_488
}

test "it's the rounded cost that has to be in range" {
  // At 102% this is 0.30 over the largest cost, and the next one up is 1.32 over.
  (sign, cost) = (each(1, -1), 1_130_315_200_594_948_015)
  var routes = Table(2, [link(0, 1, sign * cost)]), over = Table(2, [link(0, 1, sign * (cost + 1))])
  _ = routes.scale_costs(102)
  expect routes.link_cost(0, 1) == sign * max_link_cost(2)
  expect over.scale_costs(102) fails :bad_percentage(102)
}

test "a scaling is refused if its rounding would make a loop negative" {
  links = [link(0, 1, 1), link(1, 2, 1), link(2, 0, -2)]
  var routes = Table(3, links)
  (percentage, scaled) = each(
    (30, [link(0, 1, 0), link(1, 2, 0), link(2, 0, -1)]),
    (130, [link(0, 1, 1), link(1, 2, 1), link(2, 0, -3)]),
  )

  _ = routes.scale_costs(percentage) catch problem {
    expect_negative_loop(problem, scaled)
    expect_made_of(routes, links)
    expect problem is :negative_loop(found) and found.cost == -1 and routes.cost(0, 2) == 2
    return
  }

  panic("the loop was accepted")
}

test "a cost that would be out of range is reported before a loop that would be negative" {
  links = [link(0, 1, 1), link(1, 2, 1), link(2, 0, -2), link(3, 3, max_link_cost(4))]
  var routes = Table(4, links)
  expect routes.scale_costs(130) fails :bad_percentage(130)
  expect routes == Table(4, links)
}

test "the table is right after a series of scalings" (seed: u32, is_flat: Bool) {
  set_time_limit(120s)
  var hills = Hills(seed, 12, [1, 7000, 1 << 52][seed % 3]), rng = random.new(-1 - Int(seed))
  if is_flat { hills.flatten() }

  // There's at most one link for each pair. With many, the undo rebuilds the table too.
  share = [10, 30, 80][rng.below(3)]
  var links = List
    .filled_by(12 * 12, at => hills.link_between(at / 12, at % 12))
    .filter(_ => rng.below(100) < share)

  var routes = Table(12, links)
  for most in [1000, 200, 1000] { scale_both(edit routes, edit links, rng.between(1, most)) }
}
