// Tests of plans, their trials and their undos.

import random
import ./method { max_one_at_a_time }
import ./plain
import ./samples {
  Hills, SmallChange, both_ways, closure, few, hilly_road, ladder, link, ramps, setting, small_plan,
  street,
}

// ---- Helpers ----

fn hill() -> List<Link> { [link(0, 1, 5), link(1, 0, -3)] }

// Most of these changes fit the hills, so that only some plans end with a negative loop.
fn long_plan(places: Size, size: Size, edit hills: Hills, edit rng: random.Rng) -> List<Change> {
  List.filled_by(size, _ => {
    chosen = hills.any_link()
    match rng.below(100) {
      0 => Change.close_place(rng.below(places))
      1 => setting(chosen.from, chosen.to, -chosen.cost)
      2..=19 => closure(chosen.from, chosen.to)
      else => Change.set_link(chosen)
    }
  })
}

// The counts are cheaper, dearer, lost and gained.
fn told(counts: [Size; 4], worst_rise: Rise? = none, stranded: [Int] = []) -> Trial {
  [cheaper, dearer, lost, gained] = counts
  Trial { cheaper, dearer, lost, gained, worst_rise, stranded }
}

fn rise(from: Int, to: Int, before: Int, after: Int) -> Rise { Rise { from, to, before, after } }

// Returns why a plan is refused, having seen that a trial says the same and that nothing changes.
fn refusal_of(edit routes: Table, links: [Link], plan: [Change]) -> Problem {
  untouched = copy routes
  _ = routes.apply_plan(plan) catch problem {
    expect_made_of(routes, links)
    expect untouched.try_plan(plan) fails problem
    return problem
  }

  panic("the plan was accepted")
}

// Tries a plan, applies it to both the table and a plain list of links, and undoes it on a copy.
fn apply_to_both(edit routes: Table, edit links: List<Link>, plan: [Change]) {
  places = routes.place_count()
  proposed = plain.links_after(links, plan)
  before = plain.all_costs(places, links) else panic("a negative loop was accepted")
  after = plain.all_costs(places, proposed) else {
    network = Network(places, proposed)
    open = proposed.filter(l => network.link_cost(l.from, l.to) == l.cost)
    expect_negative_loop(refusal_of(edit routes, links, plan), open)
    return
  }

  expect routes.try_plan(plan) == plain.trial_between(before, after)
  undo = routes.apply_plan(plan)
  expect undo == plain.plan_between(places, proposed, links)
  expect_made_of(routes, proposed)

  var undone = copy routes
  expect undone.apply_plan(undo) == plain.plan_between(places, links, proposed)
  expect_made_of(undone, links)
  links = proposed
}

// Closes a plan's links in one go, however few they are.
fn close_at_once(edit routes: Table, plan: [Change]) {
  prepared = routes.prepare(plan)
  routes.close_all(prepared.effects, prepared.goal)
}

// Makes a plan's changes with this much work allowed for going one link at a time.
fn make_within(edit routes: Table, plan: [Change], work_allowed: Int) {
  prepared = routes.prepare(plan)
  :one_at_a_time(_, fallback) = prepared.method else panic("the plan is short")
  var allowance = Allowance(work_allowed)
  routes.make_all(prepared.effects, edit allowance, fallback, prepared.goal)
}

// ---- Plans and their undos ----

test "a plan may be empty, or come to nothing" {
  var empty = Table(0, []), routes = Table(5, street())
  plan = [setting(0, 0, -1), closure(0, 0)][..each(0, 2)]
  expect empty.try_plan([]) == told([0, 0, 0, 0]) and routes.try_plan(plan) == told([0, 0, 0, 0])
  expect empty.apply_plan([]).is_empty() and routes.apply_plan(plan).is_empty()
  expect_made_of(routes, street())
}

test "a plan's undo has just the links that ended up different" {
  var routes = Table(5, street())
  plan = [setting(1, 2, 25), setting(0, 4, 15), setting(3, 4, 10), closure(4, 0)]
  expect routes.try_plan(plan) == told([3, 3, 0, 0], rise(0, 2, 20, 35))
  expect routes.cost(0, 2) == 20
  expect routes.apply_plan(plan) == [closure(0, 4), setting(1, 2, 10)]
  expect routes.cost(0, 2) == 35
  expect routes.cost(0, 3) == 25 and routes.route(0, 3)?.places() == [0, 4, 3]
}

test "an undo may be refused after other changes" {
  var routes = Table(2, hill())
  undo = routes.apply_plan([closure(1, 0)])
  expect undo == [setting(1, 0, -3)]
  routes.set_link(link(0, 1, 1))
  expect refusal_of(edit routes, [link(0, 1, 1)], undo)
    == :negative_loop(Route { start: 1, links: [link(1, 0, -3), link(0, 1, 1)], cost: -2 })
}

test "an undo sets the costs from before its own plan, in whatever order it's applied" {
  var routes = Table(2, [link(0, 1, 5)])
  first = routes.apply_plan([setting(0, 1, 7)])
  second = routes.apply_plan([setting(0, 1, 9)])
  _ = routes.apply_plan(first)
  expect routes.cost(0, 1) == 5
  _ = routes.apply_plan(second)
  expect routes.cost(0, 1) == 7
}

// ---- Closing a place ----

test "closing a place closes its links, and the undo brings them back" {
  var routes = Table(5, street())
  expect routes.try_plan([:close_place(1)]) == told([0, 0, 14, 0], stranded: [0, 1])
  undo = routes.apply_plan([:close_place(1)])
  expect routes.most_central() == reach(3, 3, 10)
  expect undo == [setting(0, 1, 10), setting(1, 0, 10), setting(1, 2, 10), setting(2, 1, 10)]
  expect routes.try_plan(undo) == told([0, 0, 0, 14])
  expect routes.apply_plan(undo) == [closure(0, 1), closure(1, 0), closure(1, 2), closure(2, 1)]
  expect_made_of(routes, street())
}

test "closing a place closes its link to itself, which changes no answer" {
  var routes = Table(1, [link(0, 0, 3)])
  expect routes.try_plan([:close_place(0)]) == told([0, 0, 0, 0])
  expect routes.apply_plan([:close_place(0)]) == [setting(0, 0, 3)]
  expect routes.link_cost(0, 0) is none and routes.cost(0, 0) == 0
  expect routes.most_central() == reach(0, 1, 0)
}

test "closing a hub moves every route and the center onto the road, until it's undone" {
  road = List.filled_by(99, at => link(at, at + 1, 1000))
  spokes = List.filled_by(100, at => link(at, 100, 1))
  var routes = Table(101, both_ways(road + spokes))
  expect routes.cost(0, 99) == 2 and routes.most_central() == reach(100, 101, 1)
  expect routes.try_plan([:close_place(100)])
    == told([0, 9900, 200, 0], rise(0, 99, 2, 99_000), [100])

  undo = routes.apply_plan([:close_place(100)])
  expect routes.cost(0, 99) == 99_000 and routes.most_central() == reach(49, 100, 50_000)
  expect undo.size == 200

  _ = routes.apply_plan(undo)
  expect routes.cost(0, 99) == 2 and routes.most_central() == reach(100, 101, 1)
}

test "a place that's closed can be linked again in the same plan" {
  var routes = Table(5, street())
  plan = [
    setting(0, 2, 5),
    setting(2, 2, 0),
    :close_place(2),
    setting(1, 2, 10),
    setting(2, 3, 7),
    setting(2, 3, 12),
  ]
  expect routes.try_plan(plan) == told([0, 6, 8, 0], rise(0, 3, 30, 32), [2, 3, 4])
  expect routes.apply_plan(plan) == [setting(2, 1, 10), setting(2, 3, 10), setting(3, 2, 10)]
  elsewhere = street().filter(l => l.from != 2 and l.to != 2)
  expect_made_of(routes, elsewhere + [link(1, 2, 10), link(2, 3, 12)])
}

test "closing a place doesn't widen the cells for a dear link that's about to close too" {
  (cheap, dear) = each((1, 2), (2, 1))
  var routes = Table(3, [link(1, 2, 1), link(2, 1, 1), link(cheap, 0, 1), link(dear, 0, 1 << 20)])
  var expected = copy routes
  _ = expected.close_link(dear, 0)
  _ = expected.close_link(cheap, 0)
  _ = routes.apply_plan([:close_place(0)])
  expect routes == expected
}

// ---- Refusals ----

test "a plan is accepted though its first change alone would be refused" {
  var routes = Table(2, hill())
  plan = [setting(0, 1, -3), setting(1, 0, 5)]
  expect routes.set_link(link(0, 1, -3)) fails :negative_loop(_)
  expect routes.try_plan(plan) == told([1, 1, 0, 0], rise(1, 0, -3, 5))
  expect routes.apply_plan(plan) == [setting(0, 1, 5), setting(1, 0, -3)]
  expect_made_of(routes, [link(0, 1, -3), link(1, 0, 5)])
}

test "a plan that ends with a negative loop is refused whole" {
  var routes = Table(5, street())
  plan = [closure(3, 4), setting(0, 2, -15), setting(1, 0, 4)]
  links = [link(1, 0, 4), link(0, 2, -15), link(2, 1, 10)]
  expect refusal_of(edit routes, street(), plan)
    == :negative_loop(Route { start: 1, links, cost: -1 })
  expect routes.try_plan(plan[..2]) == told([5, 0, 4, 0], stranded: [4])
}

test "a plan's loop is shown at the costs that the plan ends with" {
  // Each change closes the loop by itself, so neither is ever made.
  var routes = Table(2, hill())
  expect refusal_of(edit routes, hill(), [setting(0, 1, 2), setting(1, 0, -7)])
    == :negative_loop(Route { start: 0, links: [link(0, 1, 2), link(1, 0, -7)], cost: -5 })
}

test "a plan is refused for its first change that's out of range, even if that's overridden" {
  var routes = Table(5, street())
  bad = link(0, 1, max_link_cost(5) + 1)
  plan = [setting(0, 0, -1), :set_link(bad), closure(0, 1), :close_place(5)]
  expect refusal_of(edit routes, street(), plan) == :cost_out_of_range(bad)
  expect refusal_of(edit routes, street(), plan[..1] + plan[2..]) == :no_such_place(5)
}

test "each kind of change is refused for an unknown place" {
  var routes = Table(5, street())
  bad = each(-1, 5, Int.min_value(), Int.max_value())
  change = each(
    setting(bad, 9, 1),
    setting(0, bad, 1),
    closure(bad, 9),
    closure(0, bad),
    :close_place(bad),
  )
  expect refusal_of(edit routes, street(), [closure(0, 1), change]) == :no_such_place(bad)
}

test "a long plan is refused for a loop that's too long for a quick look to find" {
  // Each pass of that search only gets one link further.
  places = 2 * max_one_at_a_time
  chain = List.filled_by(places - 1, to => link(to + 1, to, -1))
  ring = chain + [link(0, places - 1, places - 2)]
  expect loops.look_for(Network(places, ring)) is none

  var routes = Table(places, [])
  expect_negative_loop(refusal_of(edit routes, [], ring.map(l => Change.set_link(l))), ring)
}

// ---- Trials ----

test "the worst rise may go from the lowest cost to the highest" {
  most = max_link_cost(3)
  routes = Table(3, [link(0, 1, -most), link(1, 2, -most)])
  expect routes.try_plan([setting(0, 1, most), setting(1, 2, most)])
    == told([0, 3, 0, 0], rise(0, 2, -2 * most, 2 * most))
}

test "the old center's whole group is stranded if a plan moves the center to another" {
  routes = Table(5, both_ways([link(0, 1, 1), link(2, 3, 5)]))
  expect routes.try_plan([setting(2, 3, 0), setting(3, 2, 0)])
    == told([2, 0, 0, 0], stranded: [0, 1])
}

// ---- Generated plans, against the plain models ----

test "the table is right after each of any series of plans" (
  plans: List<List<SmallChange>>,
  is_huge: Bool,
) {
  set_time_limit(120s)
  scale = if is_huge { max_link_cost(few) / 4 } else { 1 }
  var routes = Table(few, []), links = List<Link>()
  for small in plans {
    plan = small_plan(small).map(change => {
      if change is :set_link(l) { setting(l.from, l.to, l.cost * scale) } else { change }
    })

    apply_to_both(edit routes, edit links, plan)
  }
}

test "a plan may turn every slope around, though most steps toward that have a negative loop" (
  seed: u32,
) {
  scale = [1, 7000, 1 << 52][seed % 3]
  var hills = Hills(seed, 7, scale), other_hills = Hills(-1 - Int(seed), 7, scale)
  var links = hills.links(25)
  var routes = Table(7, links)
  var plan = links.map(l => Change.set_link(other_hills.link_between(l.from, l.to)))

  // With one link left as it was, there may still be a loop at the end.
  if seed % 2 == 0 { plan.pop() }
  apply_to_both(edit routes, edit links, plan)
}

test "it's right after long plans too, whether or not they rebuild it" (seed: u32) {
  set_time_limit(120s)
  var hills = Hills(seed, 16, [1, 7000, 1 << 52][seed % 3]), rng = random.new(-1 - Int(seed))
  var links = hills.links(60)
  var routes = Table(16, links)
  for size in [2 * max_one_at_a_time, rng.below(2 * max_one_at_a_time)] {
    apply_to_both(edit routes, edit links, long_plan(16, size, edit hills, edit rng))
  }
}

// ---- Closing many links at once ----

test "the table is right after any links close at once, and after later changes" (
  seed: u32,
  scenario: Scenario,
  is_flat: Bool,
) {
  set_time_limit(120s)
  var hills = Hills(seed, scenario.places, scenario.scale), rng = random.new(-1 - Int(seed))
  if is_flat { hills.flatten() }
  var links = hills.links(scenario.links)
  var routes = Table(scenario.places, links)
  for _ in 0..3 {
    share = [2, 10, 50, 100][rng.below(4)]
    plan = links.filter(_ => rng.below(100) < share).map(l => closure(l.from, l.to))
    close_at_once(edit routes, plan)
    links = plain.links_after(links, plan)
    expect_costs(routes, links)
    for _ in 0..3 { set_in_both(edit routes, edit links, hills.any_link()) }
  }

  expect_made_of(routes, links)
}

test "closing hubs at once leaves routes of many short links, at their right costs" (seed: u32) {
  set_time_limit(120s)
  hubs = [100, 101]
  links = hilly_road(seed, hubs.flat_map(hub => ramps(hub, hub)))
  var routes = Table(102, links)
  plan = hubs.map(hub => Change.close_place(hub))
  close_at_once(edit routes, plan)
  expect_costs(routes, plain.links_after(links, plan))
}

test "a closure that's finished all at once leaves alone a start that it can't affect" {
  scale = each(1, 100_000, 1 << 40)
  var routes = with_hidden_link(4, scale)
  make_within(edit routes, [closure(0, 1)], 0)
  expect routes.cost(0, 1) == 2 * scale and routes.cost(3, 1) == 2 * scale
}

// ---- Choosing between one link at a time and all at once ----

test "a plan is right wherever its allowance runs out, and so is its refusal" (seed: u32) {
  set_time_limit(120s)
  var hills = Hills(seed, 12, [1, 7000, 1 << 52][seed % 3]), rng = random.new(-1 - Int(seed))
  links = hills.links(50)
  var plan = long_plan(12, 20, edit hills, edit rng)
  if seed % 2 == 0 { plan.retain(change => change is not :set_link(_)) }
  if seed % 5 == 0 {
    plan.push(setting(rng.below(12), rng.below(12), -hills.any_link().cost))
  }

  var routes = Table(12, links)
  proposed = plain.links_after(links, plan)
  make_within(edit routes, plan, rng.below(30 * work.per_change)) catch problem {
    expect plain.all_costs(12, proposed) is none
    expect_negative_loop(problem, Network(12, proposed).links())
    return
  }

  expect_made_of(routes, proposed)
}

test "a short plan that's too much work one link at a time is still applied whole or not at all" {
  set_time_limit(120s)
  var links = ladder(60)
  var routes = Table(60, links)
  raises = List.filled_by(20, at => setting(2 * at + 10, 2 * at + 11, 2))
  closures = List.filled_by(20, at => closure(2 * at + 10, 2 * at + 11))
  plan = each(raises, closures, raises + [setting(59, 0, -80)])

  prepared = routes.prepare(plan)
  :one_at_a_time(whole_allowance, _) = prepared.method else panic("the plan is short")
  var tried = copy routes, allowance = copy whole_allowance
  expect not tried.make_each(prepared.effects, edit allowance, prepared.goal)
  apply_to_both(edit routes, edit links, plan)
}

test "a quick plan only rebuilds if it's long, changes many links and does more than close them" {
  // Place 4 leads to many dead ends.
  ends = List.filled_by(max_one_at_a_time, at => link(4, 5 + at, 1))
  var routes = with_hidden_link(5 + ends.size, 1, ends)
  (plan, is_rebuilt) = each(
    (ends.map(l => closure(l.from, l.to)), false),
    (ends.map(l => setting(l.from, l.to, 1)), false),
    (ends[1..].map(l => setting(l.from, l.to, 2)), false),
    ([Change.close_place(4), setting(4, 5, 2)].list(), false),
    (ends.map(l => closure(l.from, l.to)) + [setting(0, 2, 1)], false),
    (ends.map(l => setting(l.from, l.to, 2)), true),
  )

  _ = routes.apply_plan(plan + [closure(0, 1)])
  expect routes.cost(0, 1) == 2
  expect routes.cost(3, 1) == if is_rebuilt { 0 } else { 2 }
}
