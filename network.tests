import ./samples { link }

test "links are one-way, and the cheapest of a pair's is kept" {
  network = Network(3, [link(2, 1, 4), link(0, 1, 9), link(0, 1, -2), link(0, 1, 5)])
  expect network.link_cost(0, 1) == -2 and network.link_cost(2, 1) == 4
  expect network.link_cost(1, 0) is none and network.link_cost(1, 1) is none
  expect network.inlets_between(1, 1, 3) == [Inlet { from: 2, cost: 4 }]
}

test "the bounds count one link into each place" {
  network = Network(3, [link(0, 1, 7), link(2, 1, 4), link(0, 2, -3), link(1, 2, 1)])
  expect network.cost_bounds() == Bounds { lowest: -3, highest: 8 }
}
