// The networks that a dispatcher's day is run on.

import random
import routes { Link }

pub table Region | places: Size | max_toll: Int {
  city           | 5000         | 600
  freight        | 3000         | 98_000
  // This is as large as the freight network, but its links and costs have no geography.
  airline        | 3000         | 98_000
}

// A link costs a toll, which is at least `min_toll`, plus the height that it climbs. So some links
// may be negative, but no loop is.
pub data Roads { links: List<Link>, heights: List<Int> }

pub const min_toll = 5

pub fn Roads.climb(self, from: Int, to: Int) -> Int { @heights[to] - @heights[from] }

pub fn roads_of(region: Region) -> Roads {
  var rng = random.new(1)
  links = match region {
    :city => streets(edit rng)
    :freight => hauls(region.places, edit rng)
    :airline => flights(region.places, edit rng)
  }

  var number = List.filled_by(region.places, place => place)
  rng.shuffle(edit number)
  heights = List.filled_by(region.places, _ => {
    if region is not :city and rng.below(10) == 0 { rng.below(2000) } else { 0 }
  })

  climbs = links.map(link => {
    (from, to) = (number[link.from], number[link.to])
    Link { from, to, cost: link.cost + heights[to] - heights[from] }
  })

  Roads { links: climbs, heights }
}

// A grid in which every tenth street is a main road. Nothing leads to one place in 500.
fn streets(edit rng: random.Rng) -> List<Link> {
  width = 80
  var links = List<Link>()
  for from in 0..Region.city.places {
    (x, y) = (from % width, from / width)
    for (to, is_main) in [(from + 1, y % 10 == 5), (from + width, x % 10 == 5)] {
      if to >= Region.city.places or (to == from + 1 and x + 1 == width) { continue }
      cost = if is_main { rng.between(5, 60) } else { rng.between(60, 600) }
      direction = if is_main { 2 } else { rng.below(6) }
      if direction != 0 { links.push(Link { from, to, cost }) }
      if direction != 1 { links.push(Link { from: to, to: from, cost }) }
    }
  }

  links.filter(link => link.to % 500 != 321)
}

// From each place on a map, there are 30 links to places nearby and 10 to anywhere. A toll is from
// one to two times the distance.
fn hauls(places: Size, edit rng: random.Rng) -> List<Link> {
  sites = List.filled_by(places, _ => (rng.below(34_000), rng.below(34_000)))
  var links = List<Link>()
  for from, (x, y) in sites {
    distances = sites.map(site => ((site.0 - x).pow(2) + (site.1 - y).pow(2)).isqrt())
    var others = List.filled_by(places, to => to).filter(to => to != from)
    others.sort_by_int(to => distances[to])
    for to in rng.sample(others[..60], 30) + rng.sample(others[60..], 10) {
      links.push(Link { from, to, cost: min_toll + distances[to] * rng.between(100, 200) / 100 })
    }
  }

  links
}

fn flights(places: Size, edit rng: random.Rng) -> List<Link> {
  var links = List<Link>()
  for from in 0..places {
    for to in Set.of(List.filled_by(40, _ => rng.below(places))) {
      cost = rng.between(min_toll, Region.airline.max_toll)
      if to != from { links.push(Link { from, to, cost }) }
    }
  }

  links
}
