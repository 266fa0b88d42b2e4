// Draws hard networks at each width of cell, and checks that calls keep to README.md's limits. The
// argument is a seed, which is 1 without it.

import random
import routes { Table }
import ./dijkstra
import ./terrains { Land, Terrain }

fn main() {
  var rng = random.new(Env.args().first()?.to_int() else 1)
  for terrain in Terrain.all {
    for scale in [1, 5000, 1 << 30] {
      land = terrains.draw(terrain, scale, edit rng)
      paths = Table(land.place_count(), land.links())
      time_routes(land, paths, edit rng)
    }

    Console.print("ok: {terrain}")
  }
}

// A route takes at most twice as long as a plain search from its start.
fn time_routes(land: Land, paths: Table, edit rng: random.Rng) {
  exits = dijkstra.exits_of(land.place_count(), land.tolls)
  (middle, last) = (land.place_count() / 2, land.place_count() - 1)
  drawn = List.filled_by(5, _ => (rng.between(0, last), rng.between(0, last)))
  for (a, b) in drawn + [(0, last), (last, 0), (middle, last), (middle, 0)] {
    (from, to) = (land.place_at[a], land.place_at[b])
    keep_to("{land.name}: the route from {from} to {to}", () => {
      start = Clock.monotonic()
      expected = dijkstra.costs_from(exits, from)[to].map(toll => toll + land.climb(from, to))
      searched = Clock.monotonic()
      if paths.route(from, to)?.cost != expected { panic("a route's cost is wrong") }
      Timing { time: Clock.monotonic() - searched, limit: (searched - start) * 2 }
    })
  }
}

data Timing { time: Duration, limit: Duration }

// A limit isn't meant for what's instant anyway.
const instant = 100us

// The machine may be busy, so there are many tries.
fn keep_to<E>(name: Str, attempt: fn() -> Timing fails E) fails E {
  var tries = List<Timing>()
  for _ in 0..10 {
    timing = attempt()
    if timing.time <= timing.limit + instant { return }
    tries.push(timing)
  }

  for timing in tries {
    Log.line("{name} took {timing.time}, and the limit is {timing.limit}")
  }

  panic("a call is too slow")
}
