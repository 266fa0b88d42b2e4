// A program that uses the package. An electric van serves a hill town, and a link's cost is the
// charge that it takes, which is negative on the way down from the summit.

import routes { Link, Route, Table }

// The package knows places by number, so each of these stands for its position.
type Place = depot | market | bridge | harbor | summit | island

fn road(from: Place, to: Place, cost: Int) -> Link { Link { from: Int(from), to: Int(to), cost } }

fn name(place: Int) -> Str { Place.all[place].name }

fn describe(route: Route) -> Text { "{route.places().map(name).join(" > ")} ({route.cost})" }

fn print_route(town: Table, from: Place, to: Place) {
  match town.route(Int(from), Int(to)) {
    some(route) => Console.print("  {describe(route)}")
    none => Console.print("  {to.name} can't be reached from {from.name}")
  }
}

fn main() {
  var town = Table(Place.all.size, [
    road(:depot, :market, 4),
    road(:market, :depot, 4),
    road(:market, :bridge, 2),
    road(:bridge, :harbor, 3),
    road(:market, :summit, 9),
    road(:summit, :harbor, -2),
    road(:harbor, :market, 6),
  ])

  Console.print("On an ordinary day:")
  print_route(town, :depot, :harbor)
  print_route(town, :depot, :island)
  if town.most_central() is some(center) {
    Console.print(
      "  {name(center.place)} is most central, with {center.count} places within {center.farthest}"
    )
  }

  Console.print("The bridge closes:")
  _ = town.close_link(Int(Place.bridge), Int(Place.harbor))
  print_route(town, :depot, :harbor)

  Console.print("A ferry starts:")
  town.set_link(road(:harbor, :island, 1))
  print_route(town, :depot, :island)

  Console.print("Someone mistypes the climb from the harbor:")
  town.set_link(road(:harbor, :summit, 1)) catch :negative_loop(found) {
    Console.print("  refused, since the van would gain charge on {describe(found)}")
  }
}
