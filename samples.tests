// Networks for the tests.

import random
import ./network { Link }
import ./plan { Change }

pub fn link(from: Int, to: Int, cost: Int) -> Link { Link { from, to, cost } }

// With so few places and costs, generated links often tie, repeat, and form loops of every sign.
pub const few = 5
pub type SmallPlace = Int where 0 <= it < few
pub type SmallCost = Int where -2 <= it <= 4
pub data SmallLink { from: SmallPlace, to: SmallPlace, cost: SmallCost }

pub fn small_links(links: [SmallLink]) -> List<Link> {
  links.map(small => link(small.from, small.to, small.cost))
}

pub type SmallChange =
  | set_link(SmallLink)
  | close_link(SmallPlace, SmallPlace)
  | close_place(SmallPlace)

pub fn small_plan(changes: [SmallChange]) -> List<Change> {
  changes.map(change => match change {
    :set_link(small) => Change.set_link(link(small.from, small.to, small.cost))
    :close_link(from, to) => Change.close_link(from, to)
    :close_place(place) => Change.close_place(place)
  })
}

// Makes random links, many of them negative, that can't form a negative loop. Each costs what it
// climbs between its places' heights, plus a toll. Tolls of 0 make loops that cost nothing.
pub type Hills { rng: random.Rng, heights: List<Int>, scale: Int }

pub fn Hills.new(seed: Int, places: Size, scale: Int) -> Hills {
  var rng = random.new(seed)
  heights = List.filled_by(places, _ => rng.below(10))
  Hills { rng, heights, scale }
}

// Without heights, no link is negative.
pub fn Hills.flatten(edit self) { @heights.fill(0) }

pub fn Hills.link_between(edit self, from: Int, to: Int) -> Link {
  link(from, to, (@heights[to] - @heights[from] + @rng.below(4)) * @scale)
}

pub fn Hills.any_link(edit self) -> Link {
  from = @rng.below(@heights.size)
  to = @rng.below(@heights.size)
  @link_between(from, to)
}

pub fn Hills.links(edit self, count: Size) -> List<Link> { List.filled_by(count, _ => @any_link()) }
