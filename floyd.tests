import ./cell { max_i32_cost }
import ./network { Link }
import ./paths { Paths }
import ./plain
import ./samples { Hills, SmallLink, few, link, small_links }

fn solved(places: Size, links: [Link]) -> List<List<Int?>>? {
  network = Network(places, links)
  paths = Paths(network, Layout.for_speed(network)) catch _ { return none }
  List.filled_by(places, from => List.filled_by(places, to => paths.cost(from, to)))
}

test "small networks get the plain search's costs, or its refusal" (small: List<SmallLink>) {
  links = small_links(small)
  expect solved(few, links) == plain.all_costs(few, links)
}

test "so do sizes around a tile's edge, at both widths" {
  places = each(0, 1, 31, 32, 33, 63, 64, 65, 130)
  var hills = Hills(places, places, each(1, 1 << 40))
  links = hills.links(2 * places)
  expect solved(places, links) is some(rows) and rows == plain.all_costs(places, links)
}

type Density = Int where 1 <= it <= 4

test "so do random networks of five bands" (seed: u32, links_per_place: Density) {
  set_time_limit(120s)
  var hills = Hills(seed, 140, 1)
  links = hills.links(140 * links_per_place)
  expect solved(140, links) is some(rows) and rows == plain.all_costs(140, links)
}

test "costs at the limit of 32-bit cells aren't taken for missing links, nor the reverse" {
  limit = max_i32_cost + each(-2..=2)
  costs = [0, 1, limit / 2, limit]
  links = [link(0, 1, each(costs)), link(2, 3, -each(costs))]
  expect solved(5, links) == plain.all_costs(5, links)
}

test "every link can have the largest cost, of either sign" {
  cost = max_link_cost(70)
  var links = List.filled_by(69, from => link(from, from + 1, cost))
  back = each(-cost, cost)
  for from in 1..69 { links.push(link(from, from - 1, back)) }
  expect solved(70, links) is some(rows) and rows == plain.all_costs(70, links)
}

test "a negative loop across tiles is reported at its highest place" {
  links = [link(3, 129, 1), link(129, 70, 1), link(70, 3, -3), link(135, 135, -1)]
  var stopovers_tried = 0
  expect solve<i32>(
    Network(140, links),
    Layout.by_number(140),
    edit stopovers_tried,
  ) fails LoopThrough { slot: 129 }
}

test "a network full of negative loops is refused before anything overflows" {
  cost = each(-1, -max_link_cost(70))
  links = List.filled_by(70 * 70, at => link(at / 70, at % 70, cost)).filter(l => l.from != l.to)
  expect Paths(Network(70, links), Layout.by_number(70)) fails LoopThrough { slot: 1 }
}
