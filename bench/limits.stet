// A test, which test/waits.sh and slow/limits.sh run.
//
// It draws hard networks, and checks that calls keep to README.md's limits. The argument is a seed.
// Each terrain is drawn at one width of cell, and three seeds in a row give it all three.

import parallel
import random
import routes { Change, Link, Table }
import ./dijkstra
import ./terrains { Land, Terrain }
import ./timing { Timing, Tries, keep_to, time_of, time_on_copy }

const tries = Tries { count: 10 }

// Each limit has this much more, since it isn't meant for what's instant anyway.
const instant = 100us

fn main() {
  seed = Env.args().first()?.to_int() else 1
  var rng = random.new(seed)
  for terrain in Terrain.all {
    land = terrains.draw(terrain, [1, 5000, 1 << 30][(seed + Int(terrain)).floor_mod(3)], edit rng)
    table = Table(land.place_count(), land.links())
    time_routes(land, table, edit rng)
    time_plans(land, table, edit rng)
    time_closures(land, edit rng)
    Console.print("ok: {terrain}")
  }
}

// A route takes at most twice as long as a plain search from its start.
fn time_routes(land: Land, table: Table, edit rng: random.Rng) {
  exits = dijkstra.exits_of(land.place_count(), land.tolls)
  (middle, last) = (land.place_count() / 2, land.place_count() - 1)
  drawn = List.filled_by(5, _ => (rng.between(0, last), rng.between(0, last)))
  for (a, b) in drawn + [(0, last), (last, 0), (middle, last), (middle, 0)] {
    (from, to) = (land.place_at[a], land.place_at[b])
    name = "{land.name}: the route from {from} to {to}"
    keep_to(tries, () => {
      var toll: Int? = none, cost: Int? = none
      search = time_of(() => { toll = dijkstra.costs_from(exits, from)[to] })
      time = time_of(() => { cost = table.route(from, to)?.cost })
      if cost != toll.map(total => total + land.climb(from, to)) {
        panic("a route's cost is wrong")
      }

      Timing { name, time, limit: search * 2 + instant }
    })
  }
}

fn time_closures(land: Land, edit rng: random.Rng) {
  places = land.place_count()
  hubs = List.filled_by(3, number => Change.close_place(places + number))
  time_closure("closing the hubs", land.with_hubs(hubs.size, rng.below(2)), hubs)

  (served, expresses) = land.with_expresses(rng.between(1, 6), rng.below(2))
  time_closure("closing the expresses", served, closures_of(expresses))

  shut = rng.sample(land.place_at, rng.between(1, 20)).map(place => Change.close_place(place))
  time_closure("closing {shut.size} places", land, shut)

  cheapest = land.tolls.sorted_by(toll => toll.cost)[..places]
  for links in [rng.sample(cheapest, rng.between(2, 100)), rng.sample(land.tolls, 2000)] {
    time_closure("closing {links.size} links", land, closures_of(links))
  }

  time_closure("closing every link", land, closures_of(land.tolls))
}

fn closures_of(links: [Link]) -> List<Change> { links.map(l => Change.close_link(l.from, l.to)) }

// A closure takes at most twice as long as a plain search from every place did before it.
fn time_closure(name: Str, land: Land, plan: [Change]) {
  links = land.links()
  before = Table(land.place_count(), links)
  exits = dijkstra.exits_of(land.place_count(), land.tolls)
  keep_to(tries, () => {
    // The search from every place is reckoned from one in seven.
    sample = time_of(() => {
      _ = parallel.filled_by(exits.size / 7, k => dijkstra.costs_from(exits, 7 * k))
    })

    var limit = sample * 7 * 2 + instant

    // In a funnel that's quicker than reading the links, or a long plan, just a few times.
    if land.terrain is :funnel {
      limit += time_on_copy(before, (edit it) => { it = Table(exits.size, links) }) * 3
        + 1us * plan.size / 2
    }

    time = time_on_copy(before, (edit it) => { _ = it.apply_plan(plan) })
    Timing { name: "{land.name}: {name}", time, limit }
  })
}

fn time_plans(land: Land, table: Table, edit rng: random.Rng) {
  (places, links) = (land.place_count(), land.links())
  cheapest = land.tolls.sorted_by(toll => toll.cost)[..places].map(toll => land.link_of(toll))
  for count in [rng.between(2, 10), 64] {
    raises = rng.sample(cheapest, count).map(link => Link { ..link, cost: link.cost + land.scale })
    time_plan("{land.name}: raising {count} costs", table, links, settings_of(raises))
  }

  short_cuts = List.filled_by(63, _ => {
    land.link_of(Link { from: rng.below(places), to: rng.below(places), cost: 0 })
  })

  typo = Link { from: 0, to: 0, cost: -1 }
  time_plan("{land.name}: short cuts", table, links, settings_of(short_cuts))
  time_plan("{land.name}: short cuts and a typo", table, links, settings_of(short_cuts + [typo]))

  // Alone, each closure is quick. It's the last that moves every route.
  (served, expresses) = land.with_expresses(rng.between(2, 6), rng.below(2))
  unserved = served.links().filter(link => not expresses.has(link))
  var town = Table(served.place_count(), served.links())
  plan = closures_of(expresses) + settings_of(short_cuts[..1])
  time_plan("{served.name}: replacing them", town, unserved, plan)

  // Opening an express is quick, and closing it again once the plan is refused isn't.
  town = Table(served.place_count(), unserved)
  time_plan(
    "{served.name}: opening them, and a typo",
    town,
    unserved,
    settings_of(expresses + [typo]),
  )
}

fn settings_of(links: [Link]) -> List<Change> { links.map(link => Change.set_link(link)) }

// A plan takes at most five builds' time beyond its slowest change, and a trial three more. The
// builds are of `links`, which are about what it ends with.
fn time_plan(name: Str, table: Table, links: [Link], plan: [Change]) {
  keep_to(tries, () => {
    build = time_on_copy(table, (edit it) => { it = Table(table.place_count(), links) })
    time = time_on_copy(table, (edit it) => { _ = it.apply_plan(plan) })
    var slowest = 0s
    for change in plan {
      if time <= build * 5 + slowest { break }
      slowest = max(slowest, time_on_copy(table, (edit it) => { _ = it.apply_plan([change]) }))
    }

    Timing { name, time, limit: build * 5 + slowest + instant }
  })

  keep_to(tries, () => {
    build = time_on_copy(table, (edit it) => { it = Table(table.place_count(), links) })
    apply = time_on_copy(table, (edit it) => { _ = it.apply_plan(plan) })
    time = time_on_copy(table, (edit it) => { _ = it.try_plan(plan) })
    Timing { name: "{name}, as a trial", time, limit: apply + build * 3 + instant }
  })
}
