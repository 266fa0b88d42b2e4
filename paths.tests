import ./network { Link }
import ./samples { link }

fn set(edit paths: Paths, edit network: Network, changed: Link) {
  share = network.bounds_into(changed.to)
  was = network.put(changed)
  paths.update(network, Change { from: changed.from, to: changed.to, was, share })
}

test "the cells widen when a change could take a total beyond them" {
  sign = each(1, -1)
  var network = Network(4, [link(0, 1, sign * (max_i32_cost - 9)), link(1, 2, sign * 5)])
  var paths = Paths(network, Layout.for_speed(network))
  set(edit paths, edit network, link(1, 2, sign * 9))
  expect paths.width is :medium(_) and paths.cost(0, 2) == sign * max_i32_cost

  set(edit paths, edit network, link(2, 3, sign))
  expect paths.width is :long(_) and paths.bounds == network.cost_bounds()
  expect paths.cost(0, 3) == sign * (max_i32_cost + 1) and paths.cost(3, 0) is none
  expect paths.route(0, 3).places() == [0, 1, 2, 3]
}
