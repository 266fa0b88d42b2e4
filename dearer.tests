import ./floyd
import ./plain
import ./samples { Hills, link }

test "only the starts with a cheapest route over the link are recomputed" {
  // 0 and 1 need the link from 1 to 2. 3 has a better way, and 4 can't get there.
  links = [link(0, 1, 1), link(1, 2, 1), link(3, 1, 1), link(3, 2, 1), link(0, 2, 3), link(2, 4, 1)]
  costs = floyd.solve(Network(5, links))
  expect affected_starts(costs, link(1, 2, 1)) == [0, 1]
  expect affected_starts(costs, link(0, 2, 3)).is_empty()
}

test "a start is affected just if making the link any cheaper would help it" (seed: u32) {
  var hills = Hills(seed, 8, 2)
  links = hills.links(16)
  costs = floyd.solve(Network(8, links))
  for chosen in links {
    if chosen.from == chosen.to { continue }
    before = plain.all_costs(8, links) else panic("a negative loop")
    after = plain.all_costs(8, links + [Link { ..chosen, cost: chosen.cost - 1 }]) else continue
    helped = List.filled_by(8, start => start).filter(start => before[start] != after[start])
    expect affected_starts(costs, chosen) == helped
  }
}

test "a bridge between two dense halves is worked out in tiles when it closes" {
  // The even places are one half, and the odd ones the other.
  pairs = List.filled_by(128 * 128, at => link(at / 128, at % 128, 1))
  var network =
    Network(128, pairs.filter(l => l.from % 2 == l.to % 2) + [link(0, 1, 1), link(2, 3, 9)])
  var costs = floyd.solve(network)
  expect are_tiles_faster(128, 64, 2 * 64 * 63) and not are_tiles_faster(4096, 2048, 16_384)

  var ways = Ways(network, costs)
  expect network.remove(0, 1) == 1
  ways.remove(0, 1)
  update(edit costs, edit ways, network, link(0, 1, 1))
  expect costs.cost(4, 5) == 11 and costs == floyd.solve(network)
}
