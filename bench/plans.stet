// A test, which test/plans.sh runs.
//
// It times plans and scalings on street maps of about 4,900 places, and checks that each keeps to
// its limit.

import random
import routes { Change, Link, Table }
import ./networks { Shape }
import ./regions { Region }
import ./timing { Timing, Tries, keep_to, tighter, time_on_copy }

const tries = Tries { count: 20 }

fn main() {
  time_map("city", Region.city.places, regions.roads_of(:city).links)
  time_map("street grid", 70 * 70, networks.links_of(:shuffled, 70))
  time_map("hilly grid", 70 * 70, networks.links_of(:negative, 70))

  // Rounding leaves all but the bridges as they were, and most routes cross many of those.
  Console.print("bridged districts:")
  links = networks.bridged_districts()
  time_scaling(Table(100 * 50, links), links, 130)
}

fn time_map(name: Str, places: Size, links: [Link]) {
  Console.print("{name}: {links.size.with_commas()} links")
  town = Table(places, links)
  var rng = random.new(1)

  traffic = links.map(link => Change.set_link(Link { ..link, cost: link.cost + rng.below(30) }))
  time_plan("new costs", town, links, traffic)

  typo = Change.set_link(Link { ..links[links.size - 1], cost: -100_000 })
  time_plan("new costs and a negative loop", town, links, traffic + [typo], is_refused: true)

  // These links are on a route across town, so they're busier than most.
  busy = rng.sample(town.route(0, places - 1)?.links else panic("there's a way across"), 10)
  closures = busy.map(link => Change.close_link(link.from, link.to))
  time_plan("10 closures", town, links, closures, closures)

  // A junction's closure is measured against closing its links.
  junction = busy[0].to
  streets = links.filter(link => link.from == junction or link.to == junction)
  each_street =
    streets.sorted_by(link => -link.cost).map(link => Change.close_link(link.from, link.to))
  time_plan("a junction", town, links, [:close_place(junction)], each_street)

  scattered = rng.sample(links, 64).map(link => Change.close_link(link.from, link.to))
  time_plan("64 closures", town, links, scattered, scattered)

  delays = busy[5..].map(link => Change.set_link(Link { ..link, cost: link.cost + 100 }))
  time_plan("5 closures and 5 delays", town, links, closures[..5] + delays, closures[..5] + delays)

  // The first change has to wait for the second.
  down = busy[0]
  back = town.cost(down.to, down.from) else panic("there's a way back")
  ways_in = links.filter(link => link.to == down.from)
  steeper = Change.set_link(Link { ..down, cost: -back - 1 })
  climbs = ways_in.map(link => Change.set_link(Link { ..link, cost: link.cost + 1 }))
  time_plan("a steeper hill", town, links, [steeper] + climbs, climbs + [steeper])

  for percentage in [1, 50, 130, 1000] { time_scaling(town, links, percentage) }
}

// A scaling is measured against a plan that gives every link a new cost. Those are near the
// scaled ones, so that both need cells of the same width.
fn time_scaling(town: Table, links: [Link], percentage: Int) {
  name = "scaling by {percentage}%"
  plan = networks.scaled(links, percentage)
    .map(link => Change.set_link(Link { ..link, cost: link.cost + 1 }))
  var apply = 0s, scale = 0s
  keep_to(tries, () => {
    apply = time_on_copy(town, (edit it) => { _ = it.apply_plan(plan) }, is_refused: false)
    scale = time_on_copy(town, (edit it) => { _ = it.scale_costs(percentage) }, is_refused: false)
    Timing { name, time: scale, limit: apply * 5 / 4 }
  })

  Console.print("  {name.pad_end(30)} scale {scale}, apply {apply}")
}

// `series` has the same changes, in an order that can be made one at a time, and the plan is
// measured against that. A long plan has none, and is measured against a build.
fn time_plan(
  name: Str,
  town: Table,
  links: [Link],
  plan: [Change],
  series: [Change]? = none,
  is_refused: Bool = false,
) {
  var build = 0s, apply = 0s, trial = 0s
  keep_to(tries, () => {
    places = town.place_count()
    build = time_on_copy(town, (edit it) => { it = Table(places, links) }, is_refused: false)
    apply = time_on_copy(town, (edit it) => { _ = it.apply_plan(plan) }, is_refused)
    trial = time_on_copy(town, (edit it) => { _ = it.try_plan(plan) }, is_refused)
    limit = if series is some(changes) {
      time_on_copy(town, (edit it) => make_each(edit it, changes), is_refused: false) * 3 / 2
    } else {
      build * 3
    }

    tighter(
      Timing { name, time: apply, limit },
      Timing { name: "{name}, as a trial", time: trial, limit: apply + build * 3 },
    )
  })

  Console.print("  {name.pad_end(30)} build {build}, apply {apply}, try {trial}")
}

fn make_each(edit table: Table, changes: [Change]) {
  for change in changes {
    match change {
      :set_link(link) => table.set_link(link)
      :close_link(from, to) => { _ = table.close_link(from, to) }
      :close_place(_) => panic("only a plan can close a place")
    }
  }
}
