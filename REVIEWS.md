# Reviews

## 2027-01-07, at 23d4522
I found one bug, which is of speed. I saw no wrong answer and no panic.

### Bug: closing one place can take minutes, where README.md says 0.4 s
**Input.** Build a table of 4,096 places with a link from each to every other, at the costs below.
Then call `apply_plan([:close_place(2080)])`.

**The right answer.** It takes a few seconds at most. README.md says, with no condition, "With every
pair of 4,096 places linked, closing a place takes 0.4 s." It also gives 75 s at most for the slowest
closure. A full table of distances or fares is an ordinary input, and this is a plan of one change.

**What it did,** in an optimized build on four cores with AVX-512. Every cost was right afterwards.

| The link from `a` to `b` costs | Build | Closing the place |
|-|-|-|
| 100, a flat fare | 2.7 s | **395 s** |
| The distance in a street grid, `10 * (abs(a % 64 - b % 64) + abs(a / 64 - b / 64))` | 1.2 s | **114 s** |
| From 1 to 100,000 at random, but 20 into or out of place 2080, a hub | 1.0 s | **93 s** |
| The straight distance between random points in a square of side 1,000, rounded down, plus 1 | 1.6 s | 7 s |
| From 1 to 100,000 at random | 1.0 s | 0.25 s |

Smaller and sparser networks show it too:
- 1,024 places with every pair linked at `10 * abs(a - b)`, but at 20 into or out of place 528. The build takes 47 ms, and closing place 528 takes **85 s**.
- A street grid of 70 by 70, at 10 each way, and one more place that's linked to and from all of those at 20. The build takes 0.1 s, and closing that place takes 9 s.

README.md does say that a plan that only closes takes as long as closing its links one at a time.
But a reader who wants to close one place will go by the 0.4 s. No test times closing a place.

### For the owner to decide
README.md or NOTES.md names both of these, so they aren't bugs.
1. **A scaling can be refused because of its own rounding.** With 0>1 at 1, 1>2 at 1 and 2>0 at -2, scaling by 130 is refused for a loop of -1. So even the ticket's snowy day can fail, if a network has negative links and a loop that totals nearly 0. A hilly grid of 4,900 places, where each link costs its climb plus 1, was accepted at five percentages from 30 to 130, and refused at 10. Is refusing what you want? It's the open question in NOTES.md.
2. **An undo can take 100 times as long as its plan.** A plan that adds the freight network's 120,000 links to an empty table takes 0.1 s. Its undo only closes links, so it may not rebuild, and takes 11 s. For the city those are 38 ms and 5 s. Should rule 8 cover a plan of any length?

### What I tried
- 86,000 random networks of up to 260 places, with 3.3 million changes, plans, trials, undos and scalings, in an optimized build. They had ties, loops that cost 0, negative links, links from a place to itself, and costs at the edges of each width of cell and at `max_link_cost`.
- After each step I compared every cost and link, the center and any trial with a plain model of my own. Sampled routes added up, had the fewest links, and were those of a new table built from the same links shuffled. Each loop shown was real and visited no place twice, and a trial showed the same one as applying did.
- At 3,000 to 5,000 places: long negative chains, a ring at the largest cost of each sign, the lowest and highest Int as percentages, scalings and their undos, and closing 500 places at once.
- README.md's three examples, from a new project that added the package, and the demo. They print what's said.
- I didn't run out of memory or time the slowest closure of one link, since the owner has settled both.
