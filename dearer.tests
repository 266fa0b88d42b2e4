import ./floyd
import ./network { Link }
import ./plain
import ./routes { Table }
import ./samples { Hills, link }

fn starts_for(places: Size, links: [Link], chosen: Link) -> List<Int> {
  layout = Layout.by_number(places)
  network = Network(places, links)
  var stopovers_tried = 0
  costs = floyd.solve<i32>(network, layout, edit stopovers_tried)
  changed = layout.hop(chosen.from, chosen.to, chosen.cost)
  spec graph = layout.graph(network)
  var ways = Ways.new(network, layout, costs)
  ways.remove([changed], proof_only(graph))
  tree = affected_starts(
    costs,
    ways,
    changed,
    proof_only(Edit { before: graph, after: graph, from: changed.from, to: changed.to }),
  ) else return []
  tree.starts.map(start => Int(start.slot)).sorted()
}

test "only the starts with a cheapest route over the link are recomputed" {
  // 0 and 1 need the link from 1 to 2. 3 has a better way, and 4 can't get there.
  links = [link(0, 1, 1), link(1, 2, 1), link(3, 1, 1), link(3, 2, 1), link(0, 2, 3), link(2, 4, 1)]
  expect starts_for(5, links, link(1, 2, 1)) == [0, 1]
  expect starts_for(5, links, link(0, 2, 3)).is_empty()
}

test "a start is affected just if making the link any cheaper would help it" (seed: u32) {
  var hills = Hills(seed, 8, 2)
  links = hills.links(16)
  for chosen in links {
    if chosen.from == chosen.to { continue }
    before = plain.all_costs(8, links) else panic("a negative loop")
    after = plain.all_costs(8, links + [Link { ..chosen, cost: chosen.cost - 1 }]) else continue
    helped = List.filled_by(8, start => start).filter(start => before[start] != after[start])
    expect starts_for(8, links, chosen) == helped
  }
}

test "a bridge between two dense halves has a detour when it closes" {
  // The even places are one half, and the odd ones the other.
  pairs = List.filled_by(128 * 128, at => link(at / 128, at % 128, 1))
  links = pairs.filter(l => l.from % 2 == l.to % 2) + [link(2, 3, 9)]
  var routes = Table(128, links + [link(0, 1, 1)])
  expect routes.close_link(0, 1) == 1 and routes.cost(4, 5) == 11

  rebuilt = Table(128, links)
  for pair in pairs {
    expect routes.cost(pair.from, pair.to) == rebuilt.cost(pair.from, pair.to)
  }
}
