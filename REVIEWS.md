# Reviews

## 2027-01-07, at 23d4522
I found one bug, which is of speed. I saw no wrong answer and no panic.

### Bug: closing one place can take minutes, where README.md says 0.4 s
**Input.** Build a table of 4,096 places with a link from each to every other, at the costs below.
Then call `apply_plan([:close_place(2080)])`.

**The right answer.** It takes a few seconds at most. README.md says, with no condition, "With every
pair of 4,096 places linked, closing a place takes 0.4 s." It also gives 75 s at most for the slowest
closure. A full table of distances or fares is an ordinary input, and this is a plan of one change.

**What it did,** in an optimized build on four cores with AVX-512. Every cost was right afterwards.

| The link from `a` to `b` costs | Build | Closing the place |
|-|-|-|
| 100, a flat fare | 2.7 s | **395 s** |
| The distance in a street grid, `10 * (abs(a % 64 - b % 64) + abs(a / 64 - b / 64))` | 1.2 s | **114 s** |
| From 1 to 100,000 at random, but 20 into or out of place 2080, a hub | 1.0 s | **93 s** |
| The straight distance between random points in a square of side 1,000, rounded down, plus 1 | 1.6 s | 7 s |
| From 1 to 100,000 at random | 1.0 s | 0.25 s |

Smaller and sparser networks show it too:
- 1,024 places with every pair linked at `10 * abs(a - b)`, but at 20 into or out of place 528. The build takes 47 ms, and closing place 528 takes **85 s**.
- A street grid of 70 by 70, at 10 each way, and one more place that's linked to and from all of those at 20. The build takes 0.1 s, and closing that place takes 9 s.

README.md does say that a plan that only closes takes as long as closing its links one at a time.
But a reader who wants to close one place will go by the 0.4 s. No test times closing a place.

### For the owner to decide
README.md or NOTES.md names both of these, so they aren't bugs.
1. **A scaling can be refused because of its own rounding.** With 0>1 at 1, 1>2 at 1 and 2>0 at -2, scaling by 130 is refused for a loop of -1. So even the ticket's snowy day can fail, if a network has negative links and a loop that totals nearly 0. A hilly grid of 4,900 places, where each link costs its climb plus 1, was accepted at five percentages from 30 to 130, and refused at 10. Is refusing what you want? It's the open question in NOTES.md.
2. **An undo can take 100 times as long as its plan.** A plan that adds the freight network's 120,000 links to an empty table takes 0.1 s. Its undo only closes links, so it may not rebuild, and takes 11 s. For the city those are 38 ms and 5 s. Should rule 8 cover a plan of any length?

### What I tried
- 86,000 random networks of up to 260 places, with 3.3 million changes, plans, trials, undos and scalings, in an optimized build. They had ties, loops that cost 0, negative links, links from a place to itself, and costs at the edges of each width of cell and at `max_link_cost`.
- After each step I compared every cost and link, the center and any trial with a plain model of my own. Sampled routes added up, had the fewest links, and were those of a new table built from the same links shuffled. Each loop shown was real and visited no place twice, and a trial showed the same one as applying did.
- At 3,000 to 5,000 places: long negative chains, a ring at the largest cost of each sign, the lowest and highest Int as percentages, scalings and their undos, and closing 500 places at once.
- README.md's three examples, from a new project that added the package, and the demo. They print what's said.
- I didn't run out of memory or time the slowest closure of one link, since the owner has settled both.

## 2027-01-07, a second review, at f967e53
I looked where the review above didn't, and found one more bug of speed. I saw no wrong answer and no
panic. The code hasn't changed since that review, so its bug is still open. Times are for an
optimized build on four cores with AVX-512.

### Bug: one route can take 35 s, where SPEC.md wants any route "instantly"
**Input.** The places are steps, and going back refunds what was paid. Each place `a` has a link to
`a + 1` at 1, and a link to every lower place `b` at `b - a`. So every loop totals 0, which is
allowed. Build the table, and call `route(0, places - 1)`.

**The right answer.** It's the route 0, 1, 2 and so on, in no more time than a plain search with no
table, which takes 30 ms for 4,096 places. README.md's times for a route are all 2 or 3 µs, even with
every pair linked, and it names no slow case.

**What it did.** The route was right, but asking for it took far longer than building the table.

| Places | Build | That one route |
|-|-|-|
| 1,024 | 40 ms | 0.3 s |
| 2,048 | 0.15 s | 2.4 s |
| 4,096 | 0.6 s | **19 s** |
| 5,000 | 0.9 s | **35 s** |
| 4,096, with the same links all at 0 | 0.4 s | **20 s** |
| 4,096, with each link back at `b - a + 1` | 0.6 s | 19 ms |

- With 4,096 places, 100 routes between random places took **260 s**. For the last row's network they took 0.3 s.
- It shows on a sparser network too. With 5,000 places and about 40 of the links back from each, the build takes 57 ms and that route takes 180 ms.
- The shape is an unusual one. I only saw it with many loops that total 0, and street grids were quick even with every cost at 0.

### For the owner to decide
1. **A plan of 64 changes can take 160 times as long as one of 65.** README.md says that the shorter one is made a link at a time, but its times are only for a city. I raised the costs of links picked from routes, among 4,096 places. With a link from each place to every higher one, at random costs from 0 to -1,000,000, 65 changes took 0.9 s and the first 64 of them took **150 s**. With every pair linked at `(a - b) * (a - b)`, those were 7 s and 81 s. These plans close nothing, so rule 8 would let them rebuild. Is 64 still "a few changes" in a dense network?
2. **README.md's slowest builds are understated, by up to half.** It gives 5 s, and 8 s for a refusal. With every pair of 4,096 places linked at random costs from 1 to 2 million, a build took 7 s. With a link from 4095 to 0 at -2,000,001 as well, refusing it took 14 s. A flat fare of 100, with that link at -100 billion, took 16 s to refuse.

### What I tried
- Times of builds, refusals, routes and the center on 21 shapes of network, such as layers, rings, flat fares and networks with no loop. I timed single changes on 16 shapes.
- 2,200 networks of up to 2,500 places, each made of long chains behind a short cut that most routes take. They had hills, loops that total 0, and costs at the edges of each width of cell. In 26,400 steps I closed and repriced the short cut and other links, closed places and undid that, and added loops of exactly 0 and -1. Sampled rows, routes and the center's count and farthest cost matched a plain search. Some ran without AVX-512, and some in a development build on one core.
- Street maps of 20,000 and 66,000 places, with closures and negative links. Sampled rows and routes were right.
- 300,000 changes in a row to one table. It stayed right, and its speed and memory stayed about level.
- Up to 16 callers that read and tried plans on one table, and changed their own copies, on several cores. I also called it after a task's deadline, and after a limit on CPU time had stopped a trial. The answers were right.
- Closing a link that every route takes, in five networks with every pair linked. The slowest took 19 s, which is within README.md's 75 s.
