// A table of the cheapest routes between all pairs of places, which is kept current as one-way
// links are added, changed and closed. Places are numbered from 0, and costs may be negative.

pub module

part applying, scaling, proofs/routes

import ./center { group_size, leads }
import ./floyd
import ./proofs/graph { at_most, no_detour_helps }
import ./layout { Layout }
import ./loops
import ./method { Allowance, Fallback, Method }
import ./network { Network }
import ./paths { Paths, cost_is_right }
import ./plan { Effect, are_effects_of, cost_after, effects_of }
import ./route
import ./trial
import ./trip { Trip, no_loop_is_negative, none_is_cheaper, one_is_as_cheap }
import ./work

pub type Link = network.Link
pub type Route = route.Route
pub type Reach = center.Reach
pub type Change = plan.Change
pub type Trial = trial.Trial
pub type Rise = trial.Rise

// Any more would need more cells than a list can have. Memory runs out long before that, since a
// table takes from 2 to 8 bytes for each pair of places.
pub const max_places = 1 << 24

pub const max_percentage = 1000

pub type Problem =
  | bad_place_count(Int)
  | no_such_place(Int)
  | cost_out_of_range(Link)
  | negative_loop(Route)  // The route ends where it starts, and visits no other place twice.
  | bad_percentage(Int)   // It's out of range, or it would take a link's cost out of range.

Problem is Shown {
  fn text(self) -> Text {
    match self {
      :bad_place_count(count) => "a table has from 0 to {max_places} places, and not {count}"
      :no_such_place(place) => "there's no place {place}"
      :cost_out_of_range(link) =>
        "the link from {link.from} to {link.to} costs {link.cost}, which is beyond max_link_cost"
      :negative_loop(found) => "this loop has a negative total: {found}"
      :bad_percentage(percentage) if 1 <= percentage <= max_percentage =>
        "scaling by {percentage}% would take a link's cost beyond max_link_cost"
      :bad_percentage(percentage) =>
        "a percentage is from 1 to {max_percentage}, and not {percentage}"
    }
  }
}

// Returns the largest cost, of either sign, that a link may have in a table of this many places.
// It keeps every total within 64 bits, and is over 500 trillion for 4,000 places.
pub fn max_link_cost(places: Size) -> Int { floyd.max_link_cost(places) }

// The `where` lets a lookup check its places just once.
pub type Table { network: Network, paths: Paths }
  where paths.layout.slots.size == network.inlets.size
  claim @paths.is_sound(@network)
  claim are_all_valid(@network)

// Builds the table, on all cores. Of several links from one place to another, the cheapest is kept.
pub fn Table.new(places: Int, links: [Link]) -> Table fails Problem {
  claim if fails :negative_loop(found) {
    found.is_negative_loop() and every link in found.links { links.has(link) }
  }

  claim if succeeds {
    result.place_count() == places and result.network.is_made_of(links)
  }

  // No negative loop goes unnoticed.
  claim if succeeds {
    every trip: Trip {
      not (trip.is_negative_loop() and every link in trip.links { links.has(link) })
    }
  }

  // Valid links are only ever refused for a negative loop, and others always are.
  claim (succeeds or fails :negative_loop(_))
    == (0 <= places <= 16_777_216 and every link in links { is_valid(link, places) })

  if not (0 <= places <= max_places) { fail :bad_place_count(places) }
  for link in links { check_link(places, link) }

  built = Table.of(Network(places, links))
  prove every trip: Trip {
    not (trip.is_negative_loop() and every link in trip.links { links.has(link) })
  } by {
    no_loop_is_negative(built.network, built.paths.layout, trip)
  }

  built
}

fn Table.of(take network: Network) -> Table fails Problem {
  proved require are_all_valid(network)
  claim if succeeds {
    result.network == network
  } else {
    fails :negative_loop(found)
      and found.is_negative_loop()
      and every link in found.links { network.has(link) }
  }

  paths = Paths(network, Layout.for_speed(network)) catch _ {
    fail :negative_loop(loops.first_in(network))
  }

  Table { network, paths }
}

pub fn Table.place_count(self) -> Size { @network.place_count() }

// Returns the cost of the cheapest route, or none if `to` can't be reached from `from`.
pub fn Table.cost(self, from: Int, to: Int) -> Int? fails Problem {
  claim succeeds == (0 <= from < @place_count() and 0 <= to < @place_count())
  claim if succeeds { result == @costs()[from][to] }

  // No way to get there costs less, and if there's any way at all, this isn't none.
  claim if succeeds {
    every trip: Trip {
      if @is_open(trip) and trip.leads(from, to) { result is some(cost) and cost <= trip.cost() }
    }
  }

  // Some way to get there costs just this much.
  claim if succeeds and result is some(cost) {
    any trip: Trip {
      @is_open(trip) and trip.leads(from, to) and trip.cost() == cost
    }
  }

  check_places(@place_count(), from, to)
  proof cost_is_right(@paths, @network, from, to)
  prove every trip: Trip {
    if @is_open(trip) and trip.leads(from, to) { at_most(@costs()[from][to], trip.cost()) }
  } by {
    none_is_cheaper(@network, @paths.layout, trip, from, to)
  }

  proof if @costs()[from][to] is not none { one_is_as_cheap(@network, @paths.layout, from, to) }
  @paths.cost(from, to)
}

// Returns the cheapest route, or none if `to` can't be reached from `from`. Of routes that cost the
// same, it's one with the fewest links.
pub fn Table.route(self, from: Int, to: Int) -> Route? fails Problem {
  claim succeeds == (0 <= from < @place_count() and 0 <= to < @place_count())
  claim if succeeds { (result is none) == (@cost(from, to) is none) }
  claim if succeeds and result is some(found) {
    found.leads(from, to)
      and found.cost == @cost(from, to)
      and every link in found.links { @has_link(link) }
  }

  if @cost(from, to) is none { return none }
  @paths.route(@network, from, to)
}

// Returns a place in a largest group of places that all reach each other. Of those, it's one that
// reaches the most places, and then one whose farthest is nearest. A tie goes to the lowest number.
// This is none only if the table is empty.
pub fn Table.most_central(self) -> Reach? {
  claim center.is_center(result, @costs())

  @paths.most_central(proof_only(@network))
}

// Returns the cost of the direct link, or none if there isn't one.
pub fn Table.link_cost(self, from: Int, to: Int) -> Int? fails Problem {
  claim succeeds == (0 <= from < @place_count() and 0 <= to < @place_count())
  claim if succeeds {
    every cost: Int { (result == cost) == @has_link(Link { from, to, cost }) }
  }

  check_places(@place_count(), from, to)
  @network.link_cost(from, to)
}

// Adds a link, or changes the cost of the one between those places. If it's refused, nothing
// changes.
pub fn Table.set_link(edit self, link: Link) fails Problem {
  claim never uses floyd.solve
  claim (succeeds or fails :negative_loop(_)) == is_valid(link, @place_count())
  claim @place_count() == (old self).place_count()
  claim if fails { identical(self, old self) }
  claim if fails :negative_loop(found) {
    found.is_negative_loop() and every step in found.links { step == link or @has_link(step) }
  }

  claim if succeeds {
    every other: Link {
      @has_link(other)
        == if other.joins(link.from, link.to) { other == link } else { (old self).has_link(other) }
    }
  }

  check_link(@place_count(), link)
  if loops.closed_by(link, @paths, @network) is some(found) { fail :negative_loop(found) }

  spec before = @network
  share = @network.bounds_into(link.to)
  was = @network.put(link)
  @paths.update(@network, paths.FormerLink {
    from: link.from,
    to: link.to,
    was,
    share,
    before: proof_only(before),
  })
}

// Closes a link and returns what it cost, or returns none if there isn't one. Only the starts that
// had a cheapest route over it are recomputed.
pub fn Table.close_link(edit self, from: Int, to: Int) -> Int? fails Problem {
  // It never rebuilds. `search.repair` recomputes in its place, and only accepts affected starts.
  claim never uses floyd.solve
  claim succeeds == (0 <= from < @place_count() and 0 <= to < @place_count())
  claim @place_count() == (old self).place_count()
  claim if succeeds {
    every cost: Int {
      (result == cost) == (old self).has_link(Link { from, to, cost })
    }
  }

  claim if fails { identical(self, old self) }
  claim if succeeds {
    every other: Link {
      @has_link(other) == ((old self).has_link(other) and not other.joins(from, to))
    }
  }

  check_places(@place_count(), from, to)
  spec before = @network
  share = @network.bounds_into(to)
  cost = try @network.remove(from, to)
  @paths.update(@network, paths.FormerLink {
    from,
    to,
    was: cost,
    share,
    before: proof_only(before),
  })

  cost
}

// Makes all of a plan's changes or none, and returns the plan that undoes it. A later change
// overrides an earlier one, and only the links that it ends with have to be free of negative loops.
pub fn Table.apply_plan(edit self, plan: [Change]) -> List<Change> fails Problem {
  spec before = old self

  claim succeeds == before.accepts(plan)
  claim if fails problem { before.is_refusal(problem, plan) and @has_same_links(before) }
  claim if succeeds { @follows(before, plan) }

  // The undo has just the links that are different, and applying it now would bring them back.
  claim if succeeds { lists_differences(result, self, before) }
  claim if succeeds { @accepts(result) and before.follows(self, result) }

  // A closure never rebuilds.
  claim if every change in plan { change is not :set_link(_) } { floyd.solve never called }

  prepared = @prepare(plan)
  @apply(prepared)
  proof is_accepted(self, before, plan)
  @undo_of(prepared.effects, proof_only(before), prepared.goal)
}

// Says what applying a plan would do, or fails as that would. It takes room for a second table.
pub fn Table.try_plan(self, plan: [Change]) -> Trial fails Problem {
  claim succeeds == @accepts(plan)
  claim if fails problem { @is_refusal(problem, plan) }

  // It's right for any table that has the plan's links, as this one would after `apply_plan`.
  claim if succeeds {
    every after: Table {
      if after.follows(self, plan) { result.describes(@costs(), after.costs()) }
    }
  }

  claim if every change in plan { change is not :set_link(_) } { floyd.solve never called }

  after = @applied(@prepare(plan))
  proof is_accepted(after, self, plan)
  prove every other: Table {
    if other.follows(self, plan) { other.costs() == after.costs() }
  } by {
    costs_are_equal(other, after)
  }

  trial.compare(@paths, after.paths, proof_only(@network), proof_only(after.network))
}

// Scales every link's cost by a percentage, and returns the plan that undoes it. Each cost is
// rounded to the nearest whole number, and a half goes away from zero. That can make a loop's total
// negative, which is refused as it is in a plan.
pub fn Table.scale_costs(edit self, percentage: Int) -> List<Change> fails Problem {
  spec before = old self

  claim (succeeds or fails :negative_loop(_)) == before.is_good_percentage(percentage)
  claim if fails problem {
    problem is :negative_loop(_) or problem == :bad_percentage(percentage)
  }

  claim if fails { identical(self, before) }
  claim if fails :negative_loop(found) {
    found.is_negative_loop()
      and every link in found.links { before.would_scale_to(link, percentage) }
  }

  claim @place_count() == before.place_count()
  claim if succeeds {
    every link: Link { @has_link(link) == before.would_scale_to(link, percentage) }
  }

  // The undo has just the links that are different, and applying it now would bring them back.
  claim if succeeds { lists_differences(result, self, before) }
  claim if succeeds { @accepts(result) and before.follows(self, result) }

  // No link opens or closes, even one that rounds to 0.
  claim if succeeds { @links_same_places(before) } by { keeps_links_open(self, before, percentage) }

  // Rounding never makes a negative loop out of links that weren't negative.
  claim if fails :negative_loop(_) { before.has_negative_link() } by {
    needs_negative_link(before, percentage)
  }

  plan = scaling_plan(@network, percentage) else fail :bad_percentage(percentage)
  effects = effects_of(plan, @network)
  goal: ProofOnly<Goal> = proof_only(Goal { network: @network, plan })
  proof plan_scales(plan, before, percentage)

  // Even a few changes rebuild. They're to the dearest links, such as bridges, and making them one
  // at a time can take several builds' time.
  if not effects.is_empty() { self = @rebuilt(effects, goal) }
  @undo_of(effects, proof_only(before), goal)
}

fn check_plan(places: Size, plan: [Change]) fails Problem {
  claim succeeds == every change in plan { fault_of(change, places) is none }
  claim if fails problem { is_first_fault(problem, plan, places) }

  for change in plan {
    match change {
      :set_link(link) => check_link(places, link)
      :close_link(from, to) => check_places(places, from, to)
      :close_place(place) => check_places(places, place, place)
    }
  }
}

fn check_places(places: Size, from: Int, to: Int) fails Problem {
  if not (0 <= from < places) { fail :no_such_place(from) }
  if not (0 <= to < places) { fail :no_such_place(to) }
}

fn check_link(places: Size, link: Link) fails Problem {
  check_places(places, link.from, link.to)
  limit = max_link_cost(places)
  if not (-limit <= link.cost <= limit) { fail :cost_out_of_range(link) }
}

// Both ends are places, and a route that cost this much at every step would total under 2^61.
spec fn is_valid(link: Link, places: Int) -> Bool {
  0 <= link.from < places and 0 <= link.to < places and -(1 << 61) < link.cost * places < 1 << 61
}

// Whether this link is open, at this cost.
pub spec fn Table.has_link(self, link: Link) -> Bool { @network.has(link) }

// What `cost` returns, as a row for each start.
pub spec fn Table.costs(self) -> [List<Int?>] { @paths.right_costs(@network) }

// Whether each of these links is open, at its cost.
spec fn Table.is_open(self, trip: Trip) -> Bool {
  every link in trip.links { @has_link(link) }
}

// Why this change would be refused alone, other than for a loop.
spec fn fault_of(change: Change, places: Int) -> Problem? {
  (from, to) = match change {
    :set_link(link) => (link.from, link.to)
    :close_link(start, end) => (start, end)
    :close_place(place) => (place, place)
  }

  if not (0 <= from < places) { return :no_such_place(from) }
  if not (0 <= to < places) { return :no_such_place(to) }
  if change is :set_link(link) and not is_valid(link, places) { return :cost_out_of_range(link) }
  none
}

spec fn is_first_fault(problem: Problem, plan: [Change], places: Int) -> Bool {
  any at in 0..plan.size {
    fault_of(plan[at], places) == problem
      and every earlier in 0..at { fault_of(plan[earlier], places) is none }
  }
}

// Whether this link would be open, at this cost, once each change had been made in turn.
pub spec fn Table.would_have(self, link: Link, plan: [Change]) -> Bool {
  cost_after(plan, @network, link.from, link.to) == link.cost
}

// No change is out of range, and the links that the plan ends with have no negative loop.
pub spec fn Table.accepts(self, plan: [Change]) -> Bool {
  (every change in plan { fault_of(change, @place_count()) is none }) and every trip: Trip {
    not (trip.is_negative_loop() and every link in trip.links { @would_have(link, plan) })
  }
}

// It's the first change that's out of range, or if there's none, a loop of the plan's final links.
pub spec fn Table.is_refusal(self, problem: Problem, plan: [Change]) -> Bool {
  :negative_loop(found) = problem else return is_first_fault(problem, plan, @place_count())
  (every change in plan { fault_of(change, @place_count()) is none })
    and found.is_negative_loop()
    and every link in found.links { @would_have(link, plan) }
}

// This table has just the links that a plan would leave another with.
pub spec fn Table.follows(self, before: Table, plan: [Change]) -> Bool {
  @place_count() == before.place_count()
    and every link: Link { @has_link(link) == before.would_have(link, plan) }
}

pub spec fn Table.has_same_links(self, other: Table) -> Bool {
  @place_count() == other.place_count()
    and every link: Link { @has_link(link) == other.has_link(link) }
}

// The same links are open in both tables, whatever they cost.
spec fn Table.links_same_places(self, other: Table) -> Bool {
  every from: Int {
    every to: Int {
      (@network.cost_of(from, to) is none) == (other.network.cost_of(from, to) is none)
    }
  }
}

spec fn Table.has_negative_link(self) -> Bool {
  any link: Link { @has_link(link) and link.cost < 0 }
}

// `cost * percentage / 100`, to the nearest whole number. A half goes away from zero.
spec fn scaled(cost: Int, percentage: Int) -> Int {
  if cost < 0 { -((-cost * percentage + 50) / 100) } else { (cost * percentage + 50) / 100 }
}

// Whether this link would be open, at this cost, once every cost had been scaled.
pub spec fn Table.would_scale_to(self, link: Link, percentage: Int) -> Bool {
  @network.cost_of(link.from, link.to) is some(was) and link.cost == scaled(was, percentage)
}

pub spec fn Table.is_good_percentage(self, percentage: Int) -> Bool {
  can_scale(@network, percentage)
}

// The percentage is in range, and so is each cost that it would give.
spec fn can_scale(network: Network, percentage: Int) -> Bool {
  1 <= percentage <= 1000 and every link: Link {
    if network.has(link) {
      -(1 << 61) < scaled(link.cost, percentage) * network.place_count() < 1 << 61
    }
  }
}

// Each change sets or closes a link that differs between the tables. They're in order of start and
// then of end, with no link twice.
spec fn lists_differences(plan: [Change], a: Table, b: Table) -> Bool {
  every j in 0..plan.size {
    ends_of(plan[j]) is some((from, to))
      and a.network.cost_of(from, to) != b.network.cost_of(from, to)
      and every i in 0..j { ends_of(plan[i]) is some(earlier) and earlier < (from, to) }
  }
}

spec fn ends_of(change: Change) -> (Int, Int)? {
  match change {
    :set_link(link) => (link.from, link.to)
    :close_link(from, to) => (from, to)
    :close_place(_) => none
  }
}

// No table has a negative loop, so no change that would close one is accepted.
pub proof fn has_no_negative_loop(routes: Table) {
  claim every trip: Trip { not (trip.is_negative_loop() and routes.is_open(trip)) } by {
    no_loop_is_negative(routes.network, routes.paths.layout, trip)
  }
}

// The answers depend on the links alone, however a table came by them. So after a plan they're
// those of a new table, and after a refusal or an undo they're those from before.
pub proof fn same_links_give_same_answers(a: Table, b: Table) {
  require a.has_same_links(b)
  claim a.costs() == b.costs()
  claim every first: Reach? {
    every second: Reach? {
      if center.is_center(first, a.costs()) and center.is_center(second, b.costs()) {
        first == second
      }
    }
  }

  costs_are_equal(a, b)
}

// If most of the places form a town, in which each can reach every other, then a vehicle anywhere
// in that town can drive to the most central place and back.
pub proof fn town_reaches_center(routes: Table, best: Reach, town: Set<Int>) {
  spec (rows, places) = (routes.costs(), range_list(0, routes.place_count()))

  require center.is_center(best, rows), 2 * places.count(place => town.has(place)) > places.size
  require every a in places {
    every b in places {
      if town.has(a) and town.has(b) { leads(rows, a, b) }
    }
  }

  claim every place in places {
    if town.has(place) {
      leads(rows, place, best.place) and leads(rows, best.place, place)
    }
  } by {
    if town.has(place) { shares_center_group(routes, best, town, place) }
  }
}
