// Tests of the most central place, as a caller sees it.

import random
import ./network { Link }
import ./plain
import ./routes { Table, close_in_both, reach, set_in_both }
import ./samples { Hills, SmallLink, both_ways, few, link, small_links, street }

// The places are dealt into districts, most of which are one-way rings. The other links only lead
// from a district to a later one, so there are many groups, and they often tie in size.
fn districts(places: Size, size: Size, edit hills: Hills, edit rng: random.Rng) -> List<Link> {
  var order = List.filled_by(places, place => place), links = List<Link>()
  rng.shuffle(edit order)
  for district in order.chunks(size) {
    for at, from in district {
      if rng.below(4 * size) == 0 { continue }
      links.push(hills.link_between(from, district[(at + 1) % district.size]))
    }
  }

  for _ in 0..rng.below(places) {
    (a, b) = (rng.below(places), rng.below(places))
    links.push(hills.link_between(order[min(a, b)], order[max(a, b)]))
  }

  links
}

test "the most central place is the one whose farthest place is nearest" {
  links = both_ways([link(0, 1, 1), link(1, 2, 1), link(2, 3, 1), link(3, 4, 10)])
  expect Table(5, links).most_central() == Reach { place: 3, count: 5, farthest: 10 }
}

test "a place isn't central for reaching little, and a tie goes to the lowest" {
  expect Table(3, both_ways([link(1, 2, 7)])).most_central()
    == Reach { place: 1, count: 2, farthest: 7 }
  expect Table(2, []).most_central() == Reach { place: 0, count: 1, farthest: 0 }
  expect Table(0, []).most_central() is none
}

test "the center of a one-way ring is found, though no place rules out many others" {
  dearest = each(0, 17, 49)
  ring = List.filled_by(50, from => link(from, (from + 1) % 50, 10 + Int(from == dearest)))
  expect Table(50, ring).most_central()
    == Reach { place: (dearest + 1) % 50, count: 50, farthest: 490 }
}

test "the end of a street doesn't become central when the way to it closes" {
  var routes = Table(5, street())
  expect routes.most_central() == reach(2, 5, 20)
  _ = routes.close_link(1, 0)
  expect routes.most_central() == reach(2, 4, 20)
  routes.set_link(link(1, 0, 10))
  expect routes.most_central() == reach(2, 5, 20)
}

test "a remote place with a link into town isn't central until there's a way back" {
  var routes = Table(6, street() + [link(5, 0, 100)])
  expect routes.most_central() == reach(2, 5, 20)
  routes.set_link(link(0, 5, 100))
  expect routes.most_central() == reach(0, 6, 100)
}

test "a place outside the group still counts as a destination" {
  expect Table(6, street() + [link(4, 5, 30)]).most_central() == reach(3, 6, 40)
}

test "where no route has a way back, the place that reaches the most is central" {
  expect Table(3, [link(2, 0, 5), link(2, 1, 7), link(0, 1, 1)]).most_central() == reach(2, 3, 6)
}

test "between groups of one size, the count decides, and then the farthest cost" {
  var routes = Table(4, both_ways([link(0, 1, 1), link(2, 3, 5)]))
  expect routes.most_central() == reach(0, 2, 1)
  routes.set_link(link(3, 0, 2))
  expect routes.most_central() == reach(3, 4, 5)
}

test "one small loop wins over a place that reaches more" {
  links = [link(0, 1, 1), link(0, 2, 1), link(0, 3, 1)] + both_ways([link(3, 4, 1)])
  expect Table(5, links).most_central() == reach(3, 2, 1)
}

test "negative links don't make a place central that has no way back" {
  links = [link(0, 1, -4), link(1, 2, 3), link(2, 0, 1), link(3, 0, -9)]
  expect Table(4, links).most_central() == reach(0, 3, 0)
}

test "a link from a place to itself doesn't make its group larger" {
  expect Table(2, [link(1, 1, 0)]).most_central() == reach(0, 1, 0)
}

test "the center is right among many groups, as changes split and join them" (seed: u32) {
  set_time_limit(120s)
  var rng = random.new(-1 - Int(seed))
  (places, size) = (rng.between(1, 70), [1, 2, 3, 8, 20][rng.below(5)])
  var hills = Hills(seed, places, [1, 100_000, 1 << 40][rng.below(3)])
  var links = districts(places, size, edit hills, edit rng)
  var routes = Table(places, links)
  for _ in 0..8 {
    rows = plain.all_costs(places, links) else panic("a negative loop")
    expect routes.most_central() == plain.most_central(rows)

    chosen = rng.choice(links) else hills.any_link()
    if rng.below(2) == 0 {
      close_in_both(edit routes, edit links, chosen.from, chosen.to)
    } else {
      set_in_both(edit routes, edit links, hills.link_between(chosen.to, chosen.from))
    }
  }
}

test "a town can drive to its center, whatever joins it to a few other places" (
  small: List<SmallLink>,
) {
  // The town is a ring of the places from 2 on, which is more than half of them.
  ring = [link(2, 3, 9), link(3, 4, 9), link(4, 2, 9)]
  routes = Table(few, ring + small_links(small).map(l => Link { ..l, cost: l.cost.abs() }))
  place = routes.most_central()?.place else panic("there are places")
  expect routes.route(each(2, 3, 4), place) is not none
}
