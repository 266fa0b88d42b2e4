import ./plain
import ./samples { SmallLink, few, link, small_links }

test "a loop is found without the links that lead to it or from it" {
  ring = [link(3, 1, -5), link(1, 2, 2), link(2, 3, 2)]
  network = Network(5, ring + [link(4, 1, -9), link(3, 0, -9)])
  expect look_for(network) == Route { start: 3, links: ring, cost: -1 }
}

test "a loop that costs nothing isn't found, even with the largest costs" {
  most = (1 << 60) - 1
  expect look_for(Network(2, [link(0, 1, -most), link(1, 0, most), link(1, 1, 0)])) is none
}

test "what's found is a negative loop of open links, which visits no place twice" (
  small: List<SmallLink>,
) {
  // The places with no links give the search enough passes never to give up.
  links = small_links(small)
  network = Network(200, links)
  found = look_for(network) else {
    expect plain.all_costs(few, links) is not none
    return
  }

  expect found.cost < 0 and found.cost == found.links.sum(step => step.cost)
  expect found.places() == found.links.map(step => step.from) + [found.start]
  expect Set.of(found.places()).size == found.links.size
  for step in found.links { expect network.link_cost(step.from, step.to) == step.cost }
}
