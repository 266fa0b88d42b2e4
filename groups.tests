import ./floyd
import ./layout { Layout }
import ./network { Link, Network }
import ./plain
import ./samples { Hills, link }

fn largest_of(places: Size, links: [Link]) -> List<List<Int>> {
  (network, layout) = (Network(places, links), Layout.by_number(places))
  var stopovers_tried = 0
  costs = floyd.solve<i32>(network, layout, edit stopovers_tried)
  largest(costs, Ways.new(network, layout, costs), proof_only(layout.graph(network)))
    .map(group => group.map(slot => Int(slot)).sorted())
}

test "groups that tie are all found, and a one-way link doesn't join them" {
  links = [link(0, 3, 1), link(3, 0, 1), link(3, 1, 1), link(1, 4, 1), link(4, 1, 1), link(2, 0, 1)]
  expect largest_of(5, links) == [[0, 3], [1, 4]]
  expect largest_of(5, links + [link(4, 2, 1)]) == [[0, 1, 2, 3, 4]]
  expect largest_of(2, []) == [[0], [1]]
  expect largest_of(0, []).is_empty()
}

test "the largest groups are those that a plain search finds" (seed: u32) {
  var hills = Hills(seed, 12, 1)
  links = hills.links(seed % 60)
  rows = plain.all_costs(12, links) else panic("a negative loop")
  all = Set.of(List.filled_by(12, place => plain.group_of(rows, place))).keys()
  most = all.map(group => group.size).max()
  expect largest_of(12, links) == all.filter(group => group.size == most)
}
