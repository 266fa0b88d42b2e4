# routes

A table of the cheapest routes between all pairs of places, for networks of a few thousand places
and one-way links. It's built by blocked Floyd-Warshall, with SIMD on all cores, and stays current
as links are added, changed and closed.

Add it to a Stet project with `stet add PATH/TO/THIS/FOLDER local/routes`, and then:

```stet
import local/routes { Link, Table }

fn main() {
  var town = Table(3, [
    Link { from: 0, to: 1, cost: 4 },
    Link { from: 1, to: 2, cost: -1 },
    Link { from: 0, to: 2, cost: 5 },
  ])

  if town.route(0, 2) is some(route) { Console.print("{route}") }  // 0 -> 1 -> 2, at a cost of 3
  if town.cost(2, 0) is none { Console.print("there's no way back") }

  _ = town.close_link(1, 2)
  if town.route(0, 2) is some(route) { Console.print("{route}") }  // 0 -> 2, at a cost of 5

  town.set_link(Link { from: 2, to: 0, cost: -6 }) catch :negative_loop(found) {
    Console.print("refused: {found}")  // refused: 2 -> 0 -> 2, at a cost of -1
  }
}
```

demo/main.stet is a longer program, with named places. Build and run it with
`stet build demo/main.stet -o tmp/demo && tmp/demo`.

| Call | What it does |
|-|-|
| `Table(places, links)` | Builds the table. Places are numbered from 0. Of several links from one place to another, the cheapest is kept. |
| `cost(from, to)` | Returns the cheapest route's cost, or none if there's no route. |
| `route(from, to)` | Returns that route, with its `links`, `cost` and `places()`, or none. Of routes that tie, it's one with the fewest links. |
| `most_central()` | Returns the `place` that reaches the most places (`count`), and of those the one with the lowest `farthest` cost. A tie goes to the lowest number. |
| `set_link(link)` | Adds a link or changes its cost. A cheaper one updates the table directly, and a dearer one is handled like a closure. |
| `close_link(from, to)` | Removes a link and returns its cost, or none if there wasn't one. It recomputes only the starts that had a cheapest route over it. |
| `link_cost(from, to)`, `place_count()` | Return a direct link's cost, if there is one, and the number of places. |

A call fails with a `Problem` if it's given a place or a number of places that's out of range, or
links that form a loop with a negative total, which the failure shows. It also refuses a cost beyond
`max_link_cost(places)` in either sign, since totals have to fit in 64 bits. For 4,000 places
that's over 500 trillion.

## Speed and memory
These are for 4,096 places, on four cores with AVX-512. Routes and changes are medians, and the links
that change are picked from routes, so they're busier than most. To measure your own machine, run
`stet build bench/main.stet -o tmp/bench && tmp/bench`.

| Network | Build | Route | Close a link | Reopen it |
|-|-|-|-|-|
| Street grid | 30 ms | 2 µs | 0.5 ms | 0.2 ms |
| The same, numbered at random | 30 ms | 2 µs | 0.5 ms | 0.2 ms |
| 8 random links from each place | 0.1 s | 2 µs | 1 ms | 0.4 ms |
| The same, with 64-bit costs | 0.3 s | 3 µs | 2 ms | 0.7 ms |
| Every pair linked (17 million links) | 0.9 s | 2 µs | 22 ms | 0.6 ms |

bench/day.stet times a dispatcher's day of 3 builds, 600 changes, 3 million costs, 120,000 routes
and 30 centers. That takes 0.9 s and 60 MB in a city of 5,000 places, and 0.6 s and 34 MB on a
freight network of 3,000.

- A cost is one lookup. The most central place usually takes 0.2 ms, and a few ms in a ring, where every row has to be read.
- A table takes 2 bytes for each pair (34 MB here) if no cheapest route costs more than 65,534. Negative links can use up some of that range. Otherwise it takes 4, or 8 if the largest costs into each place add up to over 670 million, in either sign.
- A change that needs wider cells copies the table into them, so for a moment there are two. They never get narrower again.
- A link takes 16 bytes, and from 14 to 28 more if it's a cheapest route between its own ends.
- The slowest case is millions of links that are all cheapest routes. With 8 million that each cost 1, a build takes 1 s, and a closure can take nearly as long.

## How it works
| Files | Job |
|-|-|
| routes.stet, network.stet | The calls, their checks and the links |
| paths.stet, cell.stet, short.stet, heights.stet | Choosing the narrowest cells, and widening them |
| matrix.stet, layout.stet | The costs, in strips of 32 columns, and the order of the places |
| floyd.stet, tile.stet | Blocked Floyd-Warshall |
| ways.stet, quads.stet | The links that cheapest routes may take |
| cheaper.stet, dearer.stet, tree.stet, search.stet | Updates, which work outward from the changed link |
| tracing.stet, route.stet, center.stet | Routes, the plain way to find the same ones, and the center |

## What's proved
These hold for every call that returns.
- There's a route just when the table has a cost for that pair.
- A loop that's shown as negative is a real loop, made of the caller's links, with a total below 0.
- A change that's refused leaves the table as it was.
- The table has the links that it was given, and the cheapest for each pair. Setting or closing one leaves the other links alone. That's about what `link_cost` reports, and not the costs and routes that follow from it.

## What's only tested
**That the costs themselves are right is tested, and not proved.** That covers Floyd-Warshall, both
kinds of update and the widening of cells, and so which pairs are unreachable and whether every
negative loop is noticed. They're compared with Bellman-Ford on generated networks and series of
changes. test/full_size.sh does the same on the built code, for every pair of 3,000 to 5,000 places
in sparse networks, and for a sample of 2,025 in dense ones.

Two rules are written as claims in routes.stet, but are only tested:
- **A route leads from its start to its end by open links, and they add up to the table's cost.** The tests also compare each route with the one from route.stet, for which that's proved.
- **No place is more central than the one that's returned.** The tests also compare it with a plain reading of every row.

Also only tested are which starts a closure recomputes, and how ties between routes or central
places are broken. Tracing a route or a loop checks as it runs that there is one, and panics if
there isn't. Indexes and sums are checked as they run too, apart from the sums of cells by `plus`,
which rely on the bounds that cell.stet explains.
