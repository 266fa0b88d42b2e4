// Networks and changes for the tests.

import random
import ./network { Link }
import ./plan { Change }

pub fn link(from: Int, to: Int, cost: Int) -> Link { Link { from, to, cost } }

// These build a plan's changes.
pub fn setting(from: Int, to: Int, cost: Int) -> Change { :set_link(link(from, to, cost)) }

pub fn closure(from: Int, to: Int) -> Change { :close_link(from, to) }

pub fn both_ways(links: [Link]) -> List<Link> {
  links.flat_map(l => [l, link(l.to, l.from, l.cost)].list())
}

// Five places along a street.
pub fn street() -> List<Link> { both_ways(List.filled_by(4, at => link(at, at + 1, 10))) }

// Each place leads to the next, and by a dearer link to every later one.
pub fn ladder(places: Size) -> List<Link> {
  pairs = List.filled_by(places * places, at => link(at / places, at % places, 0))
  pairs.filter(l => l.from < l.to).map(l => Link { ..l, cost: 2 * (l.to - l.from) - 1 })
}

// With so few places and costs, generated links often tie, repeat, and form loops of every sign.
pub const few = 5
pub type SmallPlace = Int where 0 <= it < few
pub type SmallCost = Int where -2 <= it <= 4
pub data SmallLink { from: SmallPlace, to: SmallPlace, cost: SmallCost }

pub fn small_links(links: [SmallLink]) -> List<Link> {
  links.map(small => link(small.from, small.to, small.cost))
}

pub type SmallChange =
  | set_link(SmallLink)
  | close_link(SmallPlace, SmallPlace)
  | close_place(SmallPlace)

pub fn small_plan(changes: [SmallChange]) -> List<Change> {
  changes.map(change => match change {
    :set_link(small) => Change.set_link(link(small.from, small.to, small.cost))
    :close_link(from, to) => Change.close_link(from, to)
    :close_place(place) => Change.close_place(place)
  })
}

// Makes random links, many of them negative, that can't form a negative loop. Each costs what it
// climbs between its places' heights, plus a toll. Tolls of 0 make loops that cost nothing.
pub type Hills { rng: random.Rng, heights: List<Int>, scale: Int }

pub fn Hills.new(seed: Int, places: Size, scale: Int) -> Hills {
  var rng = random.new(seed)
  heights = List.filled_by(places, _ => rng.below(10))
  Hills { rng, heights, scale }
}

// Without heights, no link is negative.
pub fn Hills.flatten(edit self) { @heights.fill(0) }

pub fn Hills.link_between(edit self, from: Int, to: Int) -> Link {
  link(from, to, (@heights[to] - @heights[from] + @rng.below(4)) * @scale)
}

pub fn Hills.any_link(edit self) -> Link {
  from = @rng.below(@heights.size)
  to = @rng.below(@heights.size)
  @link_between(from, to)
}

pub fn Hills.links(edit self, count: Size) -> List<Link> { List.filled_by(count, _ => @any_link()) }

// Returns a long road of 100 towns, and these tolls to and from places 100 and 101, as links over
// hills that make many of them negative. At the second scale, closing the short cuts by way of
// those two places makes 16-bit cells overflow.
pub fn hilly_road(seed: u32, short_cuts: [Link]) -> List<Link> {
  scale = [1, 5000, 100_000, 1 << 40][seed % 4]
  var rng = random.new(-1 - Int(seed))
  heights = List.filled_by(102, _ => rng.below(8 * scale))
  tolls = long_road(100, seed) + short_cuts
  tolls.map(l => link(l.from, l.to, l.cost * scale + heights[l.to] - heights[l.from]))
}

// Returns a toll of 1 from each of that road's towns to an entry, and to each from an exit.
pub fn ramps(entry: Int, exit: Int) -> List<Link> {
  List.filled_by(100, town => [link(town, entry, 1), link(exit, town, 1)].list()).flatten()
}

// A road through the towns in no order of number, with dearer links that skip up to 11 of them.
fn long_road(towns: Size, seed: Int) -> List<Link> {
  var rng = random.new(seed), order = List.filled_by(towns, town => town), links = List<Link>()
  rng.shuffle(edit order)
  for a, from in order {
    for b, to in order {
      gap = (a - b).abs()
      if 0 < gap <= 12 {
        links.push(link(from, to, if gap == 1 { 3 } else { 4 * gap + rng.below(gap) }))
      }
    }
  }

  links
}
