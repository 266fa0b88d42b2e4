// The terms and lemmas that the proofs of routes.stet use.

part of routes

spec fn are_all_valid(network: Network) -> Bool {
  every link: Link {
    if network.has(link) { is_valid(link, network.place_count()) }
  }
}

// The links that a plan leaves a network with.
spec data Goal { network: Network, plan: List<Change> }

spec fn Goal.cost_of(self, from: Int, to: Int) -> Int? { cost_after(@plan, @network, from, to) }

spec fn Goal.has(self, link: Link) -> Bool { @cost_of(link.from, link.to) == link.cost }

spec fn Goal.is_reached(self, network: Network) -> Bool {
  network.place_count() == @network.place_count()
    and every link: Link { network.has(link) == @has(link) }
}

// The network already has the goal's links, apart from those of these effects and waiting links.
spec fn Goal.only_lacks(self, effects: [Effect], waiting: [Link], network: Network) -> Bool {
  every link: Link {
    network.has(link) == @has(link)
      or (any effect in effects { effect.joins(link.from, link.to) })
      or any other in waiting { other.joins(link.from, link.to) }
  }
}

spec fn Goal.is_reached_by(self, effects: [Effect], network: Network) -> Bool {
  places = network.place_count()
  places == @network.place_count()
    and @only_lacks(effects, [], network)
    and every effect in effects {
      effect.now == @cost_of(effect.from, effect.to) and fault_of(effect.change(), places) is none
    }
}

// Each link is as it was earlier, or as the goal has it.
spec fn Goal.is_approached(self, network: Network, earlier: Network) -> Bool {
  network.place_count() == earlier.place_count() and every link: Link {
    network.has(link) == earlier.has(link) or network.has(link) == @has(link)
  }
}

// These are links of the goal, and the network has none between the same places that costs less.
spec fn Goal.are_cheaper(self, links: [Link], network: Network) -> Bool {
  every link in links {
    @has(link) and is_valid(link, network.place_count()) and is_no_dearer(link, network)
  }
}

spec fn is_no_dearer(link: Link, network: Network) -> Bool {
  every other: Link {
    if network.has(other) and other.joins(link.from, link.to) { link.cost <= other.cost }
  }
}

spec fn Goal.is_refused_by(self, problem: Problem) -> Bool {
  problem is :negative_loop(found)
    and found.is_negative_loop()
    and every link in found.links { @has(link) }
}

// It has the effects of its goal's plan on this network, and a closure's only close links.
spec fn Prepared.is_for(self, network: Network) -> Bool {
  @goal.network == network
    and @goal.is_reached_by(@effects, network)
    and are_effects_of(@effects, @goal.plan, network)
    and plan.are_in_order(@effects)
    and if @is_closure() {
      every effect in @effects { effect.now is none }
    }
}

spec fn Prepared.is_closure(self) -> Bool { @method is :one_at_a_time(_, :close_rest) }

// A table has no negative loop, so a link can only close one by getting cheaper.
proof fn is_cheaper_if_refused(routes: Table, link: Link, found: Route) {
  require found.is_negative_loop(),
    every step in found.links { step == link or routes.has_link(step) }
  claim is_no_dearer(link, routes.network)

  if at_most(routes.network.cost_of(link.from, link.to), link.cost) {
    no_loop_is_negative(routes.network, routes.paths.layout, Trip { links: found.links })
  }
}

proof fn is_accepted(after: Table, before: Table, plan: [Change]) {
  require after.follows(before, plan),
    every change in plan { fault_of(change, before.place_count()) is none }
  claim before.accepts(plan)

  has_no_negative_loop(after)
}

proof fn undo_is_right(
  undo: [Change],
  effects: [Effect],
  after: Table,
  before: Table,
  plan: [Change],
) {
  require after.follows(before, plan), are_effects_of(effects, plan, before.network)
  require every j in 0..effects.size {
    every i in 0..j {
      (effects[i].from, effects[i].to) < (effects[j].from, effects[j].to)
    }
  }

  require undo.size == effects.size,
    every at, effect in effects { undo[at] == Effect { ..effect, now: effect.was }.change() }
  claim lists_differences(undo, after, before)
  claim after.accepts(undo) and before.follows(after, undo)

  prove every effect in effects { after.network.cost_of(effect.from, effect.to) == effect.now } by {
    if effect.now is some(cost) {
      prove after.has_link(Link { from: effect.from, to: effect.to, cost })
    }

    if after.network.cost_of(effect.from, effect.to) is some(cost) {
      prove before.would_have(Link { from: effect.from, to: effect.to, cost }, plan)
    }
  }

  prove every link: Link { after.would_have(link, undo) == before.has_link(link) } by {
    restores(undo, after.network, before.network, link.from, link.to)
  }

  is_accepted(before, after, undo)
}

// If each change gives a link its cost in `earlier`, a link that's named ends with that cost.
proof fn restores(undo: [Change], network: Network, earlier: Network, from: Int, to: Int) {
  require every change in undo {
    match change {
      :set_link(link) => earlier.cost_of(link.from, link.to) == link.cost
      :close_link(start, end) => earlier.cost_of(start, end) is none
      :close_place(_) => false
    }
  }

  decreases undo.size
  claim cost_after(undo, network, from, to)
    == if any change in undo { ends_of(change) == (from, to) } {
      earlier.cost_of(from, to)
    } else {
      network.cost_of(from, to)
    }

  if undo.size > 0 { restores(undo[..undo.size - 1], network, earlier, from, to) }
}

// It sets each open link to its scaled cost, which is in range, and does nothing else.
spec fn is_scaling_plan(plan: [Change], network: Network, percentage: Int) -> Bool {
  (every change in plan {
    change is :set_link(link)
      and is_valid(link, network.place_count())
      and network.cost_of(link.from, link.to) is some(was)
      and link.cost == scaled(was, percentage)
  })
    and every link: Link {
      if network.has(link) {
        any change in plan { ends_of(change) == (link.from, link.to) }
      }
    }
}

proof fn plan_scales(plan: [Change], routes: Table, percentage: Int) {
  require is_scaling_plan(plan, routes.network, percentage)
  claim every link: Link {
    routes.would_have(link, plan) == routes.would_scale_to(link, percentage)
  } by {
    scales_link(plan, routes.network, percentage, link.from, link.to)
    if routes.network.cost_of(link.from, link.to) is some(cost) {
      prove routes.has_link(Link { ..link, cost })
    }
  }
}

// If each change gives a link its scaled cost, a link that's named ends with that cost.
proof fn scales_link(plan: [Change], network: Network, percentage: Int, from: Int, to: Int) {
  require every change in plan {
    change is :set_link(link)
      and network.cost_of(link.from, link.to) is some(was)
      and link.cost == scaled(was, percentage)
  }

  decreases plan.size
  claim if any change in plan { ends_of(change) == (from, to) } {
    network.cost_of(from, to) is some(was)
      and cost_after(plan, network, from, to) == scaled(was, percentage)
  } else {
    cost_after(plan, network, from, to) == network.cost_of(from, to)
  }

  if plan.size > 0 {
    scales_link(plan[..plan.size - 1], network, percentage, from, to)
  }
}

proof fn keeps_links_open(after: Table, before: Table, percentage: Int) {
  require before.is_good_percentage(percentage)
  require every link: Link {
    after.has_link(link) == before.would_scale_to(link, percentage)
  }

  claim after.links_same_places(before)

  prove every from: Int {
    every to: Int {
      (after.network.cost_of(from, to) is none) == (before.network.cost_of(from, to) is none)
    }
  } by {
    if after.network.cost_of(from, to) is some(cost) {
      prove after.has_link(Link { from, to, cost })
    }

    if before.network.cost_of(from, to) is some(cost) {
      prove before.has_link(Link { from, to, cost })
      prove after.has_link(Link { from, to, cost: scaled(cost, percentage) })
    }
  }
}

proof fn needs_negative_link(routes: Table, percentage: Int) {
  require percentage >= 1
  claim every found: Route {
    if found.is_negative_loop()
        and every link in found.links { routes.would_scale_to(link, percentage) } {
      routes.has_negative_link()
    }
  } by {
    // The loop has a negative link, and scaling only gives those from negative ones.
    prove any step in found.links { step.cost < 0 }
    if found.links.first_where(step => step.cost < 0) is some(step)
        and routes.network.cost_of(step.from, step.to) is some(cost) {
      prove routes.has_link(Link { ..step, cost }) and cost < 0
    }
  }
}

proof fn costs_are_equal(a: Table, b: Table) {
  require a.has_same_links(b)
  claim a.costs() == b.costs()

  prove every from in 0..a.place_count() {
    every to in 0..a.place_count() { a.costs()[from][to] == b.costs()[from][to] }
  } by {
    costs_no_more(a, b, from, to)
    costs_no_more(b, a, from, to)
  }
}

// The trip that's cheapest in one table is open in the other.
proof fn costs_no_more(a: Table, b: Table, from: Int, to: Int) {
  require a.has_same_links(b), 0 <= from < a.place_count(), 0 <= to < a.place_count()
  claim at_most(a.costs()[from][to], b.costs()[from][to])

  if b.costs()[from][to] is not none { one_is_as_cheap(b.network, b.paths.layout, from, to) }
  prove every trip: Trip {
    if b.is_open(trip) and trip.leads(from, to) { at_most(a.costs()[from][to], trip.cost()) }
  } by {
    none_is_cheaper(a.network, a.paths.layout, trip, from, to)
  }
}

// A place of a town that has most of the places is in the most central place's group.
proof fn shares_center_group(routes: Table, best: Reach, town: Set<Int>, place: Int) {
  spec (rows, places) = (routes.costs(), range_list(0, routes.place_count()))

  require center.is_center(best, rows), 2 * places.count(other => town.has(other)) > places.size
  require 0 <= place < places.size,
    every other in places {
      if town.has(other) { leads(rows, place, other) and leads(rows, other, place) }
    }

  claim leads(rows, place, best.place) and leads(rows, best.place, place)

  prove rows.size == places.size

  // The whole town is in this place's group.
  prove places.count(other => town.has(other)) <= group_size(rows, place)

  // No group is larger than the center's.
  prove group_size(rows, place) <= group_size(rows, best.place)

  // The town and the center's group each have most of the places, so they share one.
  counts_overlap(
    places,
    other => town.has(other),
    other => leads(rows, best.place, other) and leads(rows, other, best.place),
  )

  spec (graph, slots) = (routes.paths.layout.graph(routes.network), routes.paths.layout.slots)
  prove every other in places {
    if town.has(other) and leads(rows, best.place, other) and leads(rows, other, best.place) {
      leads(rows, place, best.place) and leads(rows, best.place, place)
    }
  } by {
    no_detour_helps(graph, slots[place], slots[other], slots[best.place])
    no_detour_helps(graph, slots[best.place], slots[other], slots[place])
  }
}
