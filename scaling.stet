// Turns a scaling into a plan.

part of routes

// Returns a plan that sets each link to its scaled cost, or none if the percentage is a bad one.
fn scaling_plan(network: Network, percentage: Int) -> List<Change>? {
  proved require are_all_valid(network)
  claim (result is not none) == can_scale(network, percentage)
  claim if result is some(plan) { is_scaling_plan(plan, network, percentage) }

  if not (1 <= percentage <= max_percentage) { return none }

  limit = max_link_cost(network.place_count())
  var plan = List<Change>()
  for link in network.links() {
    cost = try link.cost.mul_div(percentage, 100, :half_up)
    if not (-limit <= cost <= limit) { return none }
    plan.push(:set_link(Link { ..link, cost }))
  }

  plan
}
