import ./network { Link }
import ./plain
import ./samples { Hills, SmallPlace, few, ladder, link }

fn built(network: Network) -> Paths { Paths(network, Layout.for_speed(network)) }

fn set_link(edit paths: Paths, edit network: Network, changed: Link) {
  spec before = network
  share = network.bounds_into(changed.to)
  was = network.put(changed)
  paths.update(network, FormerLink {
    from: changed.from,
    to: changed.to,
    was,
    share,
    before: proof_only(before),
  })
}

fn close_link(edit paths: Paths, edit network: Network, from: Int, to: Int) {
  spec before = network
  share = network.bounds_into(to)
  was = network.remove(from, to)
  paths.update(network, FormerLink { from, to, was, share, before: proof_only(before) })
}

test "the cells widen when a change could take a total beyond them" {
  sign = each(1, -1)
  too_dear_for_16 = link(4, 1, 100_000)
  var network =
    Network(5, [link(0, 1, sign * (max_i32_cost - 9)), link(1, 2, sign * 5), too_dear_for_16])
  var paths = built(network)
  set_link(edit paths, edit network, link(1, 2, sign * 9))
  expect paths.width is :medium(_) and paths.cost(0, 2) == sign * max_i32_cost

  set_link(edit paths, edit network, link(2, 3, sign))
  expect paths.width is :long(_) and paths.bounds == network.cost_bounds()
  expect paths.cost(0, 3) == sign * (max_i32_cost + 1) and paths.cost(3, 0) is none
  expect paths.route(network, 0, 3).places() == [0, 1, 2, 3]
}

test "a table has 16-bit cells just if its costs fit" {
  total = max_u16_cost + each(-1..=2)

  // The trial searches begin at the dearest link, so they only see the whole route if that's its
  // last.
  first = each(40_000, 25_000)
  paths =
    built(Network(6, [link(4, 5, each(1, 50_000)), link(0, 1, first), link(1, 2, total - first)]))
  expect (paths.width is :short(_)) == (total <= max_u16_cost)
  expect paths.cost(0, 2) == total and paths.cost(2, 0) is none
}

test "that holds too if only the second trial search meets the dearest route" {
  // The first goes back from 1 to 0, and the second from 0 to 3.
  total = max_u16_cost + each(0, 1)
  into_1 = [link(0, 1, 45_000), link(2, 1, 40_000), link(3, 1, 40_000)]
  paths = built(Network(4, into_1 + [link(3, 2, 30_000), link(2, 0, total - 30_000)]))
  expect (paths.width is :short(_)) == (total <= max_u16_cost)
  expect paths.cost(3, 0) == total
}

test "a link that's too dear for 16 bits doesn't matter until it's needed" {
  var network = Network(3, [link(0, 1, 1), link(1, 2, 1), link(0, 2, 1 << 20)])
  var paths = built(network)
  expect paths.width is :short(_)
  close_link(edit paths, edit network, 0, 1)
  expect paths.width is :medium(_) and paths.route(network, 0, 2).links == [link(0, 2, 1 << 20)]
}

test "16-bit cells widen when a dearer link or a new one takes a cost beyond them" {
  total = max_u16_cost + each(0, 1, 1 << 40)
  is_new = each(true, false)
  var network = Network(4, [link(0, 1, 30_000), link(2, 3, 30_000)])
  if not is_new { _ = network.put(link(1, 2, 1)) }
  var paths = built(network)
  set_link(edit paths, edit network, link(1, 2, total - 60_000))
  expect (paths.width is :short(_)) == (total <= max_u16_cost)
  expect paths.route(network, 0, 3).cost == total and paths.cost(3, 0) is none
}

test "closing and reopening the way into a dead end keeps 16-bit cells" {
  var network = Network(3, [link(0, 1, 40_000), link(1, 0, 40_000), link(1, 2, 1), link(2, 1, 1)])
  var paths = built(network)
  close_link(edit paths, edit network, 1, 2)
  set_link(edit paths, edit network, link(1, 2, 1))
  expect paths.width is :short(_) and paths.cost(0, 2) == 40_001
}

// Sums of a few of these come to just what 16 bits hold, and to just under and over it.
table Toll | cost: Int {
  slight   | 1
  third    | max_u16_cost / 3
  half     | max_u16_cost / 2
  most     | max_u16_cost - 1
}

data Road { from: SmallPlace, to: SmallPlace, toll: Toll }
type Step = set(Road) | close(SmallPlace, SmallPlace)

fn fits_16_bits(links: [Link]) -> Bool {
  rows = plain.all_costs(few, links) else panic("no link is negative")
  rows.all(row => row.all(cost => (cost else 0) <= max_u16_cost))
}

test "with no negative links, the cells have 16 bits until some cost is too high for them" (
  roads: List<Road>,
  steps: List<Step>,
) {
  var links = roads.map(road => link(road.from, road.to, road.toll.cost))
  var network = Network(few, links), paths = built(network)
  var has_always_fit = fits_16_bits(links)
  expect (paths.width is :short(_)) == has_always_fit

  for step in steps {
    match step {
      :set(road) => {
        changed = link(road.from, road.to, road.toll.cost)
        set_link(edit paths, edit network, changed)
        links.retain(l => (l.from, l.to) != (road.from, road.to))
        links.push(changed)
      }
      :close(from, to) => {
        if network.link_cost(from, to) is none { continue }
        close_link(edit paths, edit network, from, to)
        links.retain(l => (l.from, l.to) != (from, to))
      }
    }

    has_always_fit = has_always_fit and fits_16_bits(links)
    expect (paths.width is :short(_)) == has_always_fit
  }
}

test "16-bit cells widen no further than the bounds call for, in either sign" {
  cost = each(1, -1) * (max_i32_cost + each(0, 1))
  var network = Network(2, []), paths = built(network)
  set_link(edit paths, edit network, link(0, 1, cost))
  expect if cost.abs() <= max_i32_cost {
    paths.width is :medium(_)
  } else {
    paths.width is :long(_)
  }

  expect paths.cost(0, 1) == cost and paths.cost(1, 0) is none
}

test "negative links keep their 16-bit cells for as long as there's room" {
  var network = Network(4, [link(0, 1, -700), link(1, 2, 900), link(3, 2, 60_000)])
  var paths = built(network)
  expect paths.width is :short(_) and paths.cost(0, 2) == 200

  // Place 2 is lowered by 700 more than the link's cost, and 3 to 2 counts for that much more.
  cost = 60_000 + 700 - max_u16_cost - each(0, 1, 1 << 40)
  set_link(edit paths, edit network, link(1, 2, cost))
  expect (paths.width is :short(_)) == (60_000 + 700 - cost <= max_u16_cost)
  expect paths.route(network, 0, 2).links == [link(0, 1, -700), link(1, 2, cost)]
  expect paths.cost(0, 2) == cost - 700 and paths.cost(3, 2) == 60_000 and paths.cost(2, 0) is none
}

test "a place is only lowered if there's room for its dearest cost, from any slot" {
  far = each(0..4)
  (near, end) = ((far + 1) % 4, (far + 2) % 4)
  var network = Network(4, [link(far, end, max_u16_cost - 5)])
  var paths = Paths(network, Layout.by_number(4))
  fall = each(5, 6)
  set_link(edit paths, edit network, link(near, end, -fall))
  expect (paths.width is :short(_)) == (fall == 5)
  expect paths.cost(far, end) == max_u16_cost - 5 and paths.cost(near, end) == -fall
}

test "heights that are slow to find are given up on" {
  // Each pass of the search only gets one link further.
  paths = built(Network(40, List.filled_by(39, to => link(to + 1, to, -1))))
  expect paths.width is :medium(_) and paths.cost(39, 0) == -39
}

test "the deepest heights still widen into the right costs" {
  depth = max_i32_cost - max_u16_cost + each(-1..=1)
  var network = Network(3, [link(0, 1, -depth), link(1, 2, depth + 9)])
  var paths = built(network)
  close_link(edit paths, edit network, 0, 1)
  set_link(edit paths, edit network, link(0, 2, 100_000))
  set_link(edit paths, edit network, link(1, 2, 3))
  expect paths.cost(1, 2) == 3 and paths.cost(0, 2) == 100_000 and paths.cost(0, 1) is none
}

// Makes one cost too high by 1, which recomputing it would put right.
fn spoil(edit paths: Paths, from: Int, to: Int) {
  (start, end) = (paths.layout.slots[from], paths.layout.slots[to])
  match edit paths.width {
    :short(solved) => solved.costs.cell(start, end) += 1
    :medium(solved) => solved.costs.cell(start, end) += 1
    :long(solved) => solved.costs.cell(start, end) += 1
  }
}

table Scale | factor: Int {
  short     | 1
  medium    | 100_000
  long      | 1 << 40
}

test "a closure leaves alone each start that had no cheapest route over the link" (
  seed: u32,
  scale: Scale,
) {
  places = 40
  var hills = Hills(seed, places, scale.factor)
  links = hills.links(100)
  costs = plain.all_costs(places, links) else panic("a negative loop")
  var network = Network(places, links), paths = built(network)
  (from, to) = (links[0].from, links[0].to)
  cost = network.link_cost(from, to) else panic("the link is there")

  // The costs to the link's ends say who's affected, so those aren't spoiled.
  var spoiled = List<Link>()
  for start, row in costs {
    if row[from] is some(near) and row[to] == near + cost { continue }
    for end, known in row {
      if end == start or end == from or end == to { continue }
      spoiled.push(link(start, end, (known else continue) + 1))
      spoil(edit paths, start, end)
    }
  }

  close_link(edit paths, edit network, from, to)
  for pair in spoiled { expect paths.cost(pair.from, pair.to) == pair.cost }
}

test "so does closing many links at once" (seed: u32, scale: Scale) {
  // Every cost is even, so a spoiled one never seems to be on a route from an affected start.
  places = 40
  var hills = Hills(seed, places, 2 * scale.factor)
  links = hills.links(100)
  costs = plain.all_costs(places, links) else panic("a negative loop")
  var network = Network(places, links), paths = built(network)
  before = copy network
  closed = network.remove_all(links[..3].map(l => (l.from, l.to)))

  var spoiled = List<Link>()
  for start, row in costs {
    if closed.any(l => row[l.from] is some(near) and row[l.to] == near + l.cost) { continue }
    for end, known in row {
      if end == start { continue }
      spoiled.push(link(start, end, (known else continue) + 1))
      spoil(edit paths, start, end)
    }
  }

  paths.close_all(network, closed, proof_only(before))
  for pair in spoiled { expect paths.cost(pair.from, pair.to) == pair.cost }
}

test "a closure's work is foreseen to within a few times what it comes to" {
  var network = Network(80, ladder(80)), paths = built(network)
  from = each(10, 40, 70)
  (closed, before, links) = (link(from, from + 1, 1), copy paths, copy network)
  close_link(edit paths, edit network, closed.from, closed.to)
  expect before.foresees_more(paths.meter.spent / 2, links, closed)
  expect not before.foresees_more(paths.meter.spent * 4, links, closed)
}

test "no search is foreseen for a link that no route takes" {
  network = Network(80, ladder(80))
  expect not built(network).foresees_more(0, network, link(10, 70, 119))
}
