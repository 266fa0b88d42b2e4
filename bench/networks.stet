// Large networks of several shapes, for the benchmark and the full-size test.

import random
import routes { Link }

pub table Shape | title: Str {
  streets       | "street grid"
  shuffled      | "same, numbered at random"
  ties          | "same, all costs 1"
  negative      | "same, with negative costs"
  scattered     | "8 random links a place"
  huge          | "same, with 64-bit costs"
  complete      | "every pair linked"
  islands       | "2 such halves, 1 bridge"
  twins         | "same, all costs 1, 2 bridges"
}

// Every shape has `side * side` places, and at most one link from any place to another.
pub fn links_of(shape: Shape, side: Size) -> List<Link> {
  places = side * side
  var rng = random.new(1)
  match shape {
    :streets => grid(side, edit rng)
    :shuffled => {
      var number = List.filled_by(places, place => place)
      rng.shuffle(edit number)
      grid(side, edit rng).map(l => Link { from: number[l.from], to: number[l.to], cost: l.cost })
    }
    :ties => grid(side, edit rng).map(l => Link { ..l, cost: 1 })
    :negative => {
      heights = List.filled_by(places, _ => rng.below(2000))
      grid(side, edit rng).map(l => Link { ..l, cost: l.cost + heights[l.to] - heights[l.from] })
    }
    :scattered => scattered(places, 1000, edit rng)
    :huge => scattered(places, 1 << 40, edit rng)
    :complete => cluster(0, places, edit rng)
    :islands => islands(places, edit rng)
    :twins => {
      detour = Link { from: 1, to: places / 2 + 1, cost: 1000 }
      islands(places, edit rng).map(l => Link { ..l, cost: 1 }) + [detour]
    }
  }
}

// A street grid of 100 by 50 places, whose links cost 1. It's cut into 33 districts in a row, with
// one dear bridge from each to the next.
pub fn bridged_districts() -> List<Link> {
  var links = List<Link>()
  for from in 0..100 * 50 {
    (x, y) = (from % 100, from / 100)
    for to in [from + 1, from + 100] {
      if to >= 100 * 50 or (to == from + 1 and x == 99) { continue }
      is_bridge = to == from + 1 and x % 3 == 2 and x < 96
      if is_bridge and y != 10 { continue }
      cost = if is_bridge { 200 } else { 1 }
      links.extend([Link { from, to, cost }, Link { from: to, to: from, cost }])
    }
  }

  links
}

// Returns the links as a scaling should leave them.
pub fn scaled(links: [Link], percentage: Int) -> List<Link> {
  links.map(l => Link { ..l, cost: l.cost.sign() * ((l.cost.abs() * percentage + 50) / 100) })
}

fn grid(side: Size, edit rng: random.Rng) -> List<Link> {
  var links = List<Link>()
  for place in 0..side * side {
    for step in [1, side] {
      next = place + step
      if next >= side * side or (step == 1 and next % side == 0) { continue }
      links.push(Link { from: place, to: next, cost: rng.between(100, 1000) })
      links.push(Link { from: next, to: place, cost: rng.between(100, 1000) })
    }
  }

  links
}

fn scattered(places: Size, max_cost: Int, edit rng: random.Rng) -> List<Link> {
  var links = List<Link>()
  for from in 0..places {
    for to in Set.of(List.filled_by(8, _ => rng.below(places))) {
      links.push(Link { from, to, cost: rng.between(1, max_cost) })
    }
  }

  links
}

fn islands(places: Size, edit rng: random.Rng) -> List<Link> {
  half = places / 2
  cluster(0, half, edit rng)
    + cluster(half, places, edit rng)
    + [Link { from: 0, to: half, cost: 1 }]
}

fn cluster(low: Int, high: Int, edit rng: random.Rng) -> List<Link> {
  var links = List<Link>()
  for from in low..high {
    for to in low..high {
      if from != to { links.push(Link { from, to, cost: rng.between(1, 100_000) }) }
    }
  }

  links
}
