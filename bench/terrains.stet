// Networks that are hard on a table. Most are dense, and their routes tie or take many short links.

import random
import routes { Link }

// Each has a toll for going from one stop to another. The stops are in a row, or in rows of 32.
pub table Terrain | stops: Size {
  // Every pair is linked, at tolls that are all the same, random, or the distance in blocks.
  flat_fare       | 768
  scattered       | 768
  blocks          | 768
  // Every pair is linked, at the distance along the row or at its square.
  line            | 768
  squares         | 768
  // Every pair is linked, at the square of the distance across the rows.
  map             | 768
  // A road, with a dearer link between every other pair.
  road            | 768
  // The same, but with 32 roads that meet in the middle.
  spokes          | 768
  // One road that's all one way, with dearer links that skip ahead.
  ladder          | 1024
  // A one-way road, with a link back from each stop to every earlier one. All of them are free.
  stairs          | 1024
  // The second half is a one-way road, and the first has a link to each stop on it.
  funnel          | 1024
  // These two are sparse. A coast has about 30 dearer links from each stop of its road.
  streets         | 2048
  coast           | 1536
}

// A network of some terrain. A link costs its toll plus the height that it climbs, so with hills
// many are negative, though no loop is. `place_at` has the place that each stop is.
pub data Land {
  terrain: Terrain,
  name: Text,
  tolls: List<Link>,
  heights: List<Int>,
  place_at: List<Int>,
  scale: Int,
}

// The scale of the tolls decides how wide the cells are.
pub fn draw(terrain: Terrain, scale: Int, edit rng: random.Rng) -> Land {
  (hills, is_shuffled) = ([1, 1000][rng.below(2)], rng.below(2) == 0)
  var place_at = List.filled_by(terrain.stops, stop => stop)
  if is_shuffled { rng.shuffle(edit place_at) }
  tolls =
    tolls_among(place_at, (a, b) => toll_of(terrain, a, b, edit rng).map(toll => toll * scale))

  Land {
    terrain,
    name: "{terrain} by {scale}, hills of {hills}{if is_shuffled { ", shuffled" } else { "" }}",
    heights: List.filled_by(terrain.stops, _ => rng.below(hills) * scale),
    tolls,
    place_at,
    scale,
  }
}

// Returns a link for each pair of different stops that has a toll. `place_at` has the place that
// each stop is.
pub fn tolls_among(place_at: [Int], toll_between: fn(Int, Int) -> Int?) -> List<Link> {
  var tolls = List<Link>()
  for a, from in place_at {
    for b, to in place_at {
      if a != b and toll_between(a, b) is some(cost) { tolls.push(Link { from, to, cost }) }
    }
  }

  tolls
}

fn toll_of(terrain: Terrain, a: Int, b: Int, edit rng: random.Rng) -> Int? {
  (gap, blocks) = ((a - b).abs(), (a % 32 - b % 32).abs() + (a / 32 - b / 32).abs())
  match terrain {
    :flat_fare => 100
    :scattered => rng.between(3, 30_000)
    :blocks => 10 * blocks
    :line => 10 * gap
    :squares => 3 * gap * gap
    :map => 3 * ((a % 32 - b % 32).pow(2) + (a / 32 - b / 32).pow(2))
    :spokes => road_toll(if a % 32 == b % 32 { blocks } else { a / 32 + b / 32 + 1 }, edit rng)
    :road => road_toll(gap, edit rng)
    :coast => coast_toll(gap, terrain.stops, edit rng)
    :ladder if b > a => if gap == 1 { 3 } else { 6 * gap }
    :stairs if b <= a + 1 => 0
    :funnel if b >= terrain.stops / 2 and (a < terrain.stops / 2 or b == a + 1) => 3
    :streets if blocks == 1 => rng.between(10, 13)
    else => none
  }
}

// The toll for going this many stops along a road at once. Going stop by stop is always cheaper.
pub fn road_toll(gap: Int, edit rng: random.Rng) -> Int {
  if gap == 1 { 3 } else { 4 * gap + rng.below(gap) }
}

// A coast is such a road, but each of its stops has only about 30 of the links that skip others.
pub fn coast_toll(gap: Int, stops: Size, edit rng: random.Rng) -> Int? {
  if gap == 1 or rng.below(stops) < 30 { road_toll(gap, edit rng) } else { none }
}

// Returns a link from each stop to an express's entry, and one to each from its exit. A hub is
// both.
pub fn ramps(stops: [Int], entry: Int, exit: Int, cost: Int) -> List<Link> {
  stops.flat_map(stop => {
    [Link { from: stop, to: entry, cost }, Link { from: exit, to: stop, cost }].list()
  })
}

// Adds some hubs after the stops, which are linked to and from each of them. Each hub costs more
// than the one before, or else they all tie.
pub fn Land.with_hubs(self, count: Size, step: Int) -> Land {
  var land = copy self
  for number in 0..count {
    hub = land.place_count()
    land.tolls.append(ramps(@place_at, hub, hub, (1 + number * step) * @scale))
    land.heights.push(0)
  }

  Land { ..land, name: "{@name}, {count} hubs" }
}

// Adds some expresses after the stops, and returns them too. Every stop is linked to their entries
// and from their exits, so most routes can take any of them.
pub fn Land.with_expresses(self, count: Size, step: Int) -> (Land, List<Link>) {
  var land = copy self, expresses = List<Link>()
  for number in 0..count {
    (entry, exit) = (land.place_count(), land.place_count() + 1)
    land.tolls.append(ramps(@place_at, entry, exit, @scale))
    expresses.push(Link { from: entry, to: exit, cost: number * step * @scale })
    land.heights.extend([0, 0])
  }

  land.tolls.extend(expresses)
  (Land { ..land, name: "{@name}, {count} expresses" }, expresses)
}

pub fn Land.place_count(self) -> Size { @heights.size }

pub fn Land.climb(self, from: Int, to: Int) -> Int { @heights[to] - @heights[from] }

pub fn Land.link_of(self, toll: Link) -> Link {
  Link { ..toll, cost: toll.cost + @climb(toll.from, toll.to) }
}

pub fn Land.links(self) -> List<Link> { @tolls.map(toll => @link_of(toll)) }
