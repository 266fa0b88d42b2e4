import ./floyd
import ./plain
import ./samples { Hills, link }

test "only the starts with a cheapest route over the link are recomputed" {
  // 0 and 1 need the link from 1 to 2. 3 has a better way, and 4 can't get there.
  links = [link(0, 1, 1), link(1, 2, 1), link(3, 1, 1), link(3, 2, 1), link(0, 2, 3), link(2, 4, 1)]
  costs = floyd.solve(Network(5, links))
  expect affected_starts(costs, link(1, 2, 1)) == [0, 1]
  expect affected_starts(costs, link(0, 2, 3)).is_empty()
}

test "a start is affected just if making the link any cheaper would help it" (seed: u32) {
  var hills = Hills(seed, 8, 2)
  links = hills.links(16)
  costs = floyd.solve(Network(8, links))
  for chosen in links {
    if chosen.from == chosen.to { continue }
    before = plain.all_costs(8, links) else panic("a negative loop")
    after = plain.all_costs(8, links + [Link { ..chosen, cost: chosen.cost - 1 }]) else continue
    helped = List.filled_by(8, start => start).filter(start => before[start] != after[start])
    expect affected_starts(costs, chosen) == helped
  }
}
