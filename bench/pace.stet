// Checks that the table keeps pace with a plain search, even when one closure changes every cost.

import parallel
import random
import routes { Link, Table }

// A call may take this many times as long as Dijkstra's search from every place does.
const max_ratio = 2

const towns = 3000

// Every town has a cheap link to the entry of an express service, and one from its exit.
const entry = towns
const exit = towns + 1
const places = towns + 2

fn main() {
  express = Link { from: entry, to: exit, cost: 0 }
  var links = coast_road()
  for town in 0..towns {
    links.push(Link { from: town, to: entry, cost: 1 })
    links.push(Link { from: exit, to: town, cost: 1 })
  }

  start = Clock.monotonic()
  expected = plain_costs(links)
  limit = (Clock.monotonic() - start) * max_ratio

  var paths = Table(places, links + [express])
  keep_pace("closing the express", limit, edit paths, (edit it) => {
    _ = it.close_link(entry, exit)
  })

  compare(paths, expected)
  Console.print("ok")
}

// The towns are along a road, in no order of number. Each has about 30 dearer links that skip some.
fn coast_road() -> List<Link> {
  var rng = random.new(1), order = List.filled_by(towns, town => town), links = List<Link>()
  rng.shuffle(edit order)
  for a, from in order {
    for b, to in order {
      gap = (a - b).abs()
      if gap == 1 {
        links.push(Link { from, to, cost: 3 })
      } else if gap > 1 and rng.below(towns) < 30 {
        links.push(Link { from, to, cost: 4 * gap + rng.below(gap) })
      }
    }
  }

  links
}

// The machine may be busy, so a call that's too slow gets two more tries.
fn keep_pace(
  name: Str,
  limit: Duration,
  edit paths: Table,
  call: fn(edit Table) fails routes.Problem,
) {
  before = copy paths
  var times = List<Duration>()
  for _ in 0..3 {
    paths = before
    start = Clock.monotonic()
    call(edit paths)
    time = Clock.monotonic() - start
    if time <= limit { return }
    times.push(time)
  }

  Log.line("{name} took {times}, and the limit is {limit}")
  panic("a call is too slow")
}

fn compare(paths: Table, expected: [List<Int?>]) {
  for from, row in expected {
    for to, cost in row {
      if paths.cost(from, to) != cost { panic("the cost from {from} to {to} is wrong") }
    }
  }
}

// Runs Dijkstra's search from every place, on all cores. No link may be negative.
fn plain_costs(links: [Link]) -> List<List<Int?>> {
  var exits = List.filled(places, List<Link>())
  for link in links { exits[link.from].push(link) }

  parallel.filled_by(places, start => {
    var costs = List<Int?>.filled(places, none), waiting = Heap<(Int, Int)>()
    costs[start] = 0
    waiting.push((0, start), (a, b) => a < b)
    while waiting.pop((a, b) => a < b) is some((so_far, from)) {
      if costs[from] != so_far { continue }
      for link in exits[from] {
        cost = so_far + link.cost
        if costs[link.to] is some(known) and known <= cost { continue }
        costs[link.to] = cost
        waiting.push((cost, link.to), (a, b) => a < b)
      }
    }

    costs
  })
}
