import ./samples { link }

// From 0 to 3 it's cheapest by way of 1 and 2. Nothing leads back, and 4 is cut off.
fn sample() -> Table {
  Table(5, [link(0, 1, 4), link(1, 2, -1), link(2, 3, 2), link(0, 2, 5), link(0, 3, 9)])
}

test "a cost is that of the cheapest route, and an unreachable pair has none" {
  routes = sample()
  expect routes.cost(0, 3) == 5 and routes.link_cost(0, 3) == 9
  expect routes.cost(4, 4) == 0
  expect routes.cost(3, 0) is none and routes.cost(0, 4) is none
}

test "an unknown place is refused, and not called unreachable" {
  bad = each(-1, 5, Int.min_value(), Int.max_value())
  expect sample().cost(bad, 0) fails :no_such_place(bad)
  expect sample().cost(0, bad) fails :no_such_place(bad)
  expect sample().link_cost(0, bad) fails :no_such_place(bad)
  expect Table(5, [link(bad, 0, 1)]) fails :no_such_place(bad)
  expect Table(5, [link(0, bad, 1)]) fails :no_such_place(bad)
}

test "a table may be empty, but can't have an impossible size" {
  expect Table(0, []).place_count() == 0
  bad = each(-1, max_places + 1)
  expect Table(bad, []) fails :bad_place_count(bad)
}

test "a cost is accepted up to the limit, and refused beyond it" {
  limit = max_link_cost(3)
  sign = each(1, -1)
  expect Table(3, [link(0, 1, sign * limit), link(1, 2, sign * limit)]).cost(0, 2)
    == 2 * sign * limit

  bad = link(0, 1, each(sign * (limit + 1), Int.min_value(), Int.max_value()))
  expect Table(3, [bad]) fails :cost_out_of_range(bad)
}

expect max_link_cost(4000) > 500_000_000_000_000
