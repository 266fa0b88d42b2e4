// Draws hard networks at each width of cell, and checks that calls keep to README.md's limits. The
// argument is a seed, which is 1 without it.

import random
import routes { Change, Link, Table }
import ./dijkstra
import ./terrains { Land, Terrain }

fn main() {
  var rng = random.new(Env.args().first()?.to_int() else 1)
  for terrain in Terrain.all {
    for scale in [1, 5000, 1 << 30] {
      land = terrains.draw(terrain, scale, edit rng)
      paths = Table(land.place_count(), land.links())
      time_routes(land, paths, edit rng)
      time_closures(land, edit rng)
    }

    Console.print("ok: {terrain}")
  }
}

// A route takes at most twice as long as a plain search from its start.
fn time_routes(land: Land, paths: Table, edit rng: random.Rng) {
  exits = dijkstra.exits_of(land.place_count(), land.tolls)
  (middle, last) = (land.place_count() / 2, land.place_count() - 1)
  drawn = List.filled_by(5, _ => (rng.between(0, last), rng.between(0, last)))
  for (a, b) in drawn + [(0, last), (last, 0), (middle, last), (middle, 0)] {
    (from, to) = (land.place_at[a], land.place_at[b])
    keep_to("{land.name}: the route from {from} to {to}", () => {
      start = Clock.monotonic()
      expected = dijkstra.costs_from(exits, from)[to].map(toll => toll + land.climb(from, to))
      searched = Clock.monotonic()
      if paths.route(from, to)?.cost != expected { panic("a route's cost is wrong") }
      Timing { time: Clock.monotonic() - searched, limit: (searched - start) * 2 }
    })
  }
}

fn time_closures(land: Land, edit rng: random.Rng) {
  places = land.place_count()
  hubs = List.filled_by(3, number => Change.close_place(places + number))
  time_closure("closing the hubs", land.with_hubs(hubs.size, rng.below(2)), hubs)

  (served, expresses) = land.with_expresses(rng.between(1, 6), rng.below(2))
  time_closure("closing the expresses", served, closures_of(expresses))

  shut = rng.sample(land.place_at, rng.between(1, 20)).map(place => Change.close_place(place))
  time_closure("closing {shut.size} places", land, shut)

  cheapest = land.tolls.sorted_by(toll => toll.cost)[..places]
  for links in [rng.sample(cheapest, rng.between(2, 100)), rng.sample(land.tolls, 2000)] {
    time_closure("closing {links.size} links", land, closures_of(links))
  }

  time_closure("closing every link", land, closures_of(land.tolls))
}

fn closures_of(links: [Link]) -> List<Change> { links.map(l => Change.close_link(l.from, l.to)) }

// A closure takes at most twice as long as a plain search from every place did before it.
fn time_closure(name: Str, land: Land, plan: [Change]) {
  before = Table(land.place_count(), land.links())
  exits = dijkstra.exits_of(land.place_count(), land.tolls)
  keep_to("{land.name}: {name}", () => {
    var paths = copy before
    start = Clock.monotonic()
    _ = dijkstra.all_costs(exits)
    searched = Clock.monotonic()
    _ = paths.apply_plan(plan)
    Timing { time: Clock.monotonic() - searched, limit: (searched - start) * 2 }
  })
}

data Timing { time: Duration, limit: Duration }

// A limit isn't meant for what's instant anyway.
const instant = 100us

// The machine may be busy, so there are many tries.
fn keep_to<E>(name: Str, attempt: fn() -> Timing fails E) fails E {
  var tries = List<Timing>()
  for _ in 0..10 {
    timing = attempt()
    if timing.time <= timing.limit + instant { return }
    tries.push(timing)
  }

  for timing in tries {
    Log.line("{name} took {timing.time}, and the limit is {timing.limit}")
  }

  panic("a call is too slow")
}
