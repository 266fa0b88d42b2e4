// A measurement, which tests nothing. It times each operation on networks of 4,096 places.

import random
import routes { Link, Table }
import ./networks { Shape }

const side = 64

fn main() {
  for shape in Shape.all { measure(shape) }
}

fn measure(shape: Shape) {
  links = networks.links_of(shape, side)
  Console.print("{shape.title}: {links.size.with_commas()} links")

  var start = Clock.monotonic()
  var table = Table(side * side, links)
  Console.print("  build    {Clock.monotonic() - start}")

  start = Clock.monotonic()
  center = table.most_central()?.place else panic("there are places")
  Console.print("  center   {Clock.monotonic() - start}, at {center}")

  var rng = random.new(2), tracing = List<Duration>(), used = List<Link>()
  for _ in 0..1000 {
    (from, to) = (rng.below(side * side), rng.below(side * side))
    start = Clock.monotonic()
    found = table.route(from, to)
    tracing.push(Clock.monotonic() - start)
    if found is some(way) and rng.choice(way.links) is some(link) { used.push(link) }
  }

  report("route", tracing)

  // These links were picked from routes, so they're busier than most.
  var closing = List<Duration>(), opening = List<Duration>()
  for link in used.first_items(100) {
    start = Clock.monotonic()
    _ = table.close_link(link.from, link.to)
    closing.push(Clock.monotonic() - start)

    start = Clock.monotonic()
    table.set_link(link)
    opening.push(Clock.monotonic() - start)
  }

  report("close", closing)
  report("reopen", opening)
}

fn report(name: Str, times: [Duration]) {
  sorted = times.sorted()
  Console.print("  {name.pad_end(8)} {sorted[sorted.size / 2]}, at worst {sorted[sorted.size - 1]}")
}
