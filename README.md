# routes

This package finds the cheapest route between every pair of places in a network, and keeps those
routes current as links are added, changed and closed. It's meant for a few thousand places, such as
a city's junctions or a freight network's depots. You build a table once, which usually takes well
under a second, and then any cost or route is answered at once.

Links are one-way, and their costs are whole numbers. A cost may be negative, but a loop whose total
is negative is refused and shown to you.

It's [proved](#whats-proved) that every cost is the least possible, that every route adds up to its
cost, and that every negative loop is refused. It's [only tested](#whats-only-tested) that calls are
quick, that they don't panic, and that the same one is always chosen of routes that tie.

## Getting started
Add the package to your Stet project with `stet add PATH/TO/THIS/FOLDER local/routes`. Then put this
program in src/main.stet, and run it with `stet run`.

```stet
import local/routes { Link, Table }

fn main() {
  // Build a table of three places, which are numbered from 0.
  var town = Table(3, [
    Link { from: 0, to: 1, cost: 4 },
    Link { from: 1, to: 2, cost: -1 },
    Link { from: 0, to: 2, cost: 5 },
  ])

  // Ask for a route, or just for its cost. Either is none if there's no way to get there.
  if town.route(0, 2) is some(route) { Console.print("{route}") }
  if town.cost(2, 0) is none { Console.print("there's no way back") }

  // Change a link's cost, and then close another. The table stays current.
  town.set_link(Link { from: 0, to: 1, cost: 2 })
  if town.route(0, 2) is some(route) { Console.print("{route}") }

  _ = town.close_link(1, 2)
  if town.route(0, 2) is some(route) { Console.print("{route}") }

  // A link that would close a negative loop is refused, and changes nothing.
  town.set_link(Link { from: 2, to: 0, cost: -6 }) catch :negative_loop(found) {
    Console.print("refused: {found}")
  }
}
```

It prints these lines.

```text
0 -> 1 -> 2, at a cost of 3
there's no way back
0 -> 1 -> 2, at a cost of 1
0 -> 2, at a cost of 5
refused: 2 -> 0 -> 2, at a cost of -1
```

demo/main.stet is a longer program, with named places. Build and run it from this folder with
`stet build demo/main.stet -o tmp/demo && tmp/demo`.

## The calls
| Call | What it does |
|-|-|
| `Table(places, links)` | Builds the table. Places are numbered from 0. Of several links from one place to another, the cheapest is kept. |
| `cost(from, to)` | Returns the cheapest route's cost, or none if there's no route. |
| `route(from, to)` | Returns that route, with its `links`, `cost` and `places()`, or none. Of routes that tie, it's one with the fewest links. |
| `most_central()` | Returns the most central `place`, with the `count` of places that it reaches and its `farthest` cost, or none if the table is empty. |
| `set_link(link)` | Adds a link or changes its cost. A cheaper one updates the table directly, and a dearer one is handled like a closure. |
| `close_link(from, to)` | Removes a link and returns its cost, or none if there wasn't one. It recomputes only the starts that had a cheapest route over it. |
| `apply_plan(plan)` | Makes all of a list of changes or none, and returns the plan that undoes it. |
| `try_plan(plan)` | Changes nothing, and returns a `Trial` that says what applying the plan would do. |
| `scale_costs(percentage)` | Scales every link's cost by a percentage from 1 to 1,000, and returns the plan that undoes it. |
| `link_cost(from, to)`, `place_count()` | Return a direct link's cost, if there is one, and the number of places. |

A call fails with a `Problem` if it's given a place, a number of places or a percentage that's out
of range, or links that form a loop with a negative total, which the failure shows. It also refuses
a cost beyond `max_link_cost(places)` in either sign, since totals have to fit in 64 bits. For 4,000
places that's over 500 trillion.

Two links between the same places in the same direction are one link, at the cheaper cost, so one
closure closes both. To keep a road and a ferry apart, give one of them a place of its own to pass
through.

## Plans
A plan is a list of changes: `:set_link(link)`, `:close_link(from, to)` and `:close_place(place)`,
which closes every link into or out of a place. They take effect in order, so a later one overrides
an earlier one, and closing what isn't open does nothing.

```stet
import local/routes { Change, Link, Table }

fn main() {
  // Five places along a street, 10 apart in each direction.
  var links = List<Link>()
  for at in 0..4 {
    links.push(Link { from: at, to: at + 1, cost: 10 })
    links.push(Link { from: at + 1, to: at, cost: 10 })
  }

  var town = Table(5, links)
  roadworks: List<Change> = [:close_place(0), :set_link(Link { from: 2, to: 3, cost: 25 })]

  trial = town.try_plan(roadworks)
  Console.print("{trial.dearer} dearer, {trial.lost} lost")  // 4 dearer, 8 lost
  Console.print("stranded: {trial.stranded}")  // stranded: [0]
  if trial.worst_rise is some(rise) {
    Console.print("{rise.from} to {rise.to}: {rise.before}, then {rise.after}")  // 1 to 3: 20, then 35
  }

  undo = town.apply_plan(roadworks)
  if town.cost(0, 4) is none { Console.print("0 is cut off") }

  _ = town.apply_plan(undo)
  if town.route(0, 2) is some(route) { Console.print("{route}") }  // 0 -> 1 -> 2, at a cost of 20
}
```

A plan is refused for its first change with a place or a cost that's out of range, even if a later
one overrides it. Otherwise it's refused just if the links that it ends with have a negative loop,
which is shown at those links' costs. A trial is refused in the same way.

The undo has a change for each link that ended up different, in order of start and then of end. It's
an ordinary plan, so **it overrides any later change to its links,** and even reopens one that you've
closed since. After other changes it may also be refused.

A `Trial` has these fields.

| Field | Meaning |
|-|-|
| `cheaper`, `dearer` | They count the pairs of a start and a destination that get cheaper and dearer, of those that have a route both before and after. |
| `lost`, `gained` | They count the pairs that lose their route, and those that gain one. |
| `worst_rise` | It's the pair whose cost rises most, or none if no pair gets dearer. A tie goes to the lowest start, and then the lowest destination. |
| `stranded` | It lists the places, in order of number, that are in the most central place's group before the plan, and aren't in the group of whichever place is most central after it. |

## Scaling
`scale_costs` multiplies each open link's cost by a percentage, so 130 adds 30% and 50 halves it.
The exact result is rounded to the nearest whole number, and a half goes away from zero. A link that
rounds to 0 stays open. The table doesn't remember the percentage, and scaling back wouldn't restore
rounded costs, so the call returns an undo of the same form as a plan's. That has every link whose cost
changed, so it reopens any of those that you've closed in between.

```stet
import local/routes { Link, Table }

fn main() {
  var town = Table(3, [Link { from: 0, to: 1, cost: 5 }, Link { from: 1, to: 2, cost: 10 }])

  undo = town.scale_costs(130)
  if town.route(0, 2) is some(route) { Console.print("{route}") }  // 0 -> 1 -> 2, at a cost of 20

  _ = town.apply_plan(undo)
  if town.route(0, 2) is some(route) { Console.print("{route}") }  // 0 -> 1 -> 2, at a cost of 15
}
```

A scaling that's refused changes nothing.
- It fails with `:bad_percentage` if the percentage isn't from 1 to 1,000, or would take a link's rounded cost beyond `max_link_cost(places)` in either sign.
- Otherwise it fails with `:negative_loop` if **rounding would make a loop negative.** Scaled by 30, a loop of 1, 1 and -2 would be 0, 0 and -1. It's shown at the scaled costs. This can't happen unless some link is negative.

## The most central place
A place's *group* is the places that it can both reach and be reached from, by open links, counting
itself. The most central place is:
1. one whose group has the most places;
2. of those, one that reaches the most places;
3. of those, one whose farthest cost is lowest;
4. of those, the one with the lowest number.

The count and the farthest cost are measured outward from the place, over all that it reaches, in
its group or not.

The rule has a limit. In a network where almost no route has a way back, one small loop wins over a
place that reaches more.

## What's proved
These hold for every call that returns, after the build and after any series of changes, plans and
scalings. None of them says how long a call takes. The proofs assume that work on several cores gives
the result of a plain loop. Their claims are in routes.stet.

### Costs, routes and the most central place
- **A cost is the least possible.** Some series of open links costs just that much, and none costs less. So no overflow can give a wrong cost.
- **A pair is unreachable just if no series of open links joins it.** There's a route just when there's a cost.
- **A route's links are open, lead from its start to its end, and add up to the pair's cost.**
- **The most central place is in a largest group, and no place is more central** by the four steps above. Its `count` and `farthest` are right, and there's none only in an empty table.
- If more than half of the places all reach each other, each of them has a route to the most central place and back.
- **Tables with the same links have the same costs and the same most central place.** So after a plan or a scaling those are as in a new table, and after a refusal or an undo they're as before. Where routes tie, it's only tested that the same one is chosen.

### Builds and changes
- **Every negative loop is refused.** The loop that's shown is a real one, made of the caller's links, with a total below 0.
- A call is refused only for a negative loop, a bad percentage, or a place, a number of places or a cost that's out of range. A single change that's refused leaves the table as it was.
- The table has the links that it was given, and the cheapest for each pair. Setting or closing one leaves the other links alone, and a closure returns what the link cost. The number of places never changes.
- **`set_link`, `close_link` and a plan that only closes never rebuild the table.** Each search for new costs only covers the starts that had a cheapest route over a link that has just closed or become dearer. It's only tested that nothing else is recomputed.

### Plans and scalings
- **A plan is applied whole or not at all.** An accepted one leaves just the links that its changes would, made in turn, and a refused one leaves the links from before.
- **A plan is refused just if a change is out of range, or the links that it ends with have a negative loop.** The failure names the first such change's place or cost, or else shows a real loop at those links' costs.
- **A trial's counts, worst rise and stranded places are what applying the plan would give.** It's refused just when applying would be, and for the same reason. If that's a negative loop, it's only tested that both show the same one.
- **After a scaling, just the same links are open, each at its own scaled and rounded cost.**
- **A scaling is refused as a bad percentage just if the percentage or a scaled cost is out of range.** Otherwise it's refused just if the scaled links have a negative loop, and a real one is shown. That can't happen unless some link is negative. A refusal leaves the table as it was.
- **An undo is accepted straight after its plan or scaling, and brings back every link.** It has one change for each link that's different and no others, in order of start and then of end.

## What's checked at run time
**No proof says that a call won't panic, or that it ends.** The proofs above rely on checks that are
made as the code runs. If one failed, the call would panic and not give a wrong answer.
- Every index, conversion and sum is checked, apart from the wrapping sums in the innermost loops.
- The order that's chosen for the places is checked to have each of them once.
- The network's highest and lowest possible totals are checked to fit in 64 bits, and to still fit in the table after many links have closed.
- If a closure's search has to fall back on Dijkstra's order, it checks that each round settles a destination.
- Tracing checks that it finds a route for a pair that has a cost, and a loop to show when the build has met a negative one.
- A loop that's found by the quick look for one is checked to have a negative total.
- A refused plan checks that its links can all be changed back.

## What's only tested
Run the tests with `stet test --thorough --scripts`. They find that all of these hold.
- None of the checks above fails on valid input. Generated networks and series of changes are compared with a plain Bellman-Ford search, with costs near each limit of size.
- Of the cheapest routes, the one that's returned has the fewest links, and is the one that route.stet finds, however the links were given or changed.
- A route's `places()` and its printed text match its links.
- A loop that's shown visits no place twice.
- A build, a lookup or a single change gives the right `Problem` for something that's out of range.
- A closure does no other recomputing. The tests spoil the costs of the starts that it can't affect, and see that they stay spoiled. It still reads two costs of every start, to find those that it does affect, and copies the whole table if the costs need more bytes. Closing many links at once may read every cost, and lists again the links that routes may take.
- Each cost takes no more bytes than is said under [Memory](#memory). Other memory and ordinary speeds are only measured.
- Routes, closures, plans and trials keep to the [limits on waiting](#limits-on-waiting). test/waits.sh times them in 13 hard kinds of network of up to 2,048 places, and in seven of up to 4,901. slow/limits.sh, which is run by hand, draws more of the first sort.
- Builds and changes keep pace with a plain search, even when every cost changes. test/pace.sh allows them twice its time, or four times with 64-bit costs.
- Plans are quick. On three street maps, test/plans.sh allows three builds' time for a new cost on every link, and for a few changes, half as long again as making them one at a time. It allows a trial three builds' time more. It also compares full-size plans, trials and undos with plain ones.
- Scalings are quick. On four street maps, test/plans.sh allows a quarter more time than a plan with a new cost for every link. It also compares full-size scalings and their undos with a plain search.
- The most central place is quick to find. For ten networks of from one group to 4,000, test/pace.sh allows it a quarter of a build's time, or up to 60% in the two that make it read every cost.
- The built code is right on real vectors and threads. test/full_size.sh compares it with a plain search, for every pair of 3,000 to 5,000 places in sparse networks, and for a sample of starts in dense ones and in those ten. It also asks for the center, closes a negative loop in each network, and makes costs need more bytes in each way that they can.

## Speed
All times were measured on four cores of an AMD EPYC with AVX-512. Other machines with four cores have
taken up to four times as long. [bench/README.md](bench/README.md) has finer measurements, and says
how to make your own.

These are for 4,096 places. Routes and changes are medians, and the links that change are picked from
routes, so they're busier than most.

| Network | Build | Route | Close a link | Reopen it |
|-|-|-|-|-|
| Street grid | 20 ms | 1 µs | 0.3 ms | 0.1 ms |
| The same, numbered at random | 20 ms | 1 µs | 0.3 ms | 0.1 ms |
| 8 random links from each place | 50 ms | 1 µs | 0.5 ms | 0.2 ms |
| The same, with 64-bit costs | 0.15 s | 2 µs | 1 ms | 0.4 ms |
| Every pair linked (17 million links), at random costs up to 100,000 | 0.4 s | 1 µs | 12 ms | 0.3 ms |

A cost is one lookup, and the most central place usually takes under 1 ms. In a city of 5,000 places,
a plan with a new cost for every link takes 15 ms, and so does a scaling. Closing a place there takes
1 ms, and trying either plan first takes about 25 ms more.

### Limits on waiting
Whatever the network, these limits hold, roughly. A plain search is one that uses no table, such as
Dijkstra's.

| Call | At most |
|-|-|
| A route | Twice one plain search from its start, or well under 1 ms if that's more |
| Closing a link, or a plan that only closes links or places | Twice a plain search from every place, in the network as it was |
| Any other plan | Five builds, beyond what its slowest change takes alone |
| A trial | Three builds more than applying the plan |

There are three exceptions.
- A plan that's refused for a loop that's hard to find can take a build or two more.
- Each change of a plan takes about 0.3 µs to read and undo. So with every pair of 4,096 places linked, a new cost for every link takes 3 to 4 s and over 3 GB, by a plan or a scaling. So does closing every link.
- Where most places reach few links, a search from every place is quicker than a build, but a closure can still take about three builds.

### What can be slow
- **A dense network can take ten times as long to build as the one above,** depending on its costs. With every pair of 4,096 places linked, a build takes 3 to 4 s if nearly every link is a cheapest route, as with random costs from 1 million to 2 million. It takes as long with each link at the square of the difference between its places' numbers, though few of those are cheapest routes. Refusing a build for a negative loop can take up to three builds.
- **A closure can take far longer than a new build,** since it never rebuilds the table. The slowest is of a link that every route takes, if the new routes take many short links. With every pair of 4,096 places linked, that takes from 6 to 22 s and over 2 GB, where a plain search from every place takes 22 s. Closing a hub there can take 7 s.

## Memory
The table keeps each pair's cost in a *cell,* which is an integer of 2, 4 or 8 bytes. All of a table's
cells have the same width, and it chooses the narrowest that it can.
- A cell takes 2 bytes if no cheapest route costs more than 65,534, which is 34 MB for 4,096 places. Otherwise it takes 4, or 8 if the largest costs into each place add up to over 670 million, in either sign.
- Negative links may need wider cells even if every cost is small, as when they form long chains or keep being added.
- A change that needs wider cells copies the table into them, so for a moment there are two. They only get narrower again if a plan or a scaling rebuilds the table. A plan's changes that are made one link at a time widen them if any step needs it, even if the plan is then refused.
- A rebuild and a trial each need room for a second table. If a trial turns to a rebuild partway, for a moment there's a third.
- A link takes 16 bytes, and from 14 to 28 more if it's a cheapest route between its own ends.
- **Running out of memory ends the program,** and isn't a `Problem`. It happens far below `max_places`, since 100,000 places need at least 20 GB.

## How it works
The table is built by blocked Floyd-Warshall, with SIMD on all cores. A change then works outward from
its link, and only touches the costs that it could affect.

| Files | Job |
|-|-|
| routes.stet, network.stet | The calls with their claims and checks, and the links |
| plan.stet, scaling.stet | What a plan's changes come to, and the plan that a scaling is |
| applying.stet, trial.stet | Carrying out a plan, and a trial's report |
| method.stet, work.stet | Choosing between one link at a time and all at once, and the weights of work that this goes by |
| loops.stet | Finding a negative loop to show |
| paths.stet, cell.stet, short.stet, heights.stet | Choosing the narrowest cells, and widening them |
| matrix.stet, lines.stet, layout.stet | The costs, in strips of 32 columns, and the order of the places |
| floyd.stet, tile.stet | Blocked Floyd-Warshall |
| ways.stet, quads.stet | The links that cheapest routes may take |
| cheaper.stet, dearer.stet, tree.stet | Updates after one link has changed |
| closing.stet | Closing many links at once |
| search.stet, queue.stet | The search that both kinds of closure find their new costs by |
| tracing.stet, route.stet | Routes, and the plain way to find the same ones |
| groups.stet, center.stet | The largest groups, and the most central place |
| trip.stet, proofs/ | The proofs' terms and lemmas, which aren't compiled |
| plain.tests, samples.tests | The slow models that the tests compare with, and the networks that they share |
| test/, slow/, bench/ | The tests at full size, and the programs that measure speed |

proofs/graph.stet defines the right costs by textbook Floyd-Warshall. Every table is claimed to hold
just those, and trip.stet shows that they're the least that any series of links costs. To read the
code without its proofs, run `stet doc FILE --code`.
