# Notes

## Open questions about the spec
None.

## Rules that must always hold
1. Every cost equals what a plain search finds, after the build and after any series of changes.
2. A route leads from my start to my destination by links that are open, and they add up to its cost.
3. A pair with no route is reported as unreachable, and no other pair is.
4. A loop with a negative total is refused, and I'm shown a real one. Nothing else is refused as one.
5. A change that's refused leaves the table as it was.
6. The most central place is in a largest group of places that all reach each other, after the build and after any series of changes.
7. No place is more central, by the four steps in README.md, than the one that I'm given, and its count and farthest cost are right.
8. A closure recomputes only the starting places that it could affect. It never rebuilds the table, however many those are.

## Other rules that a user would notice
- A place costs 0 from itself, by a route with no links. A link from a place to itself is kept, and is refused as a loop if it's negative.
- A place counts itself among those that it reaches, so its farthest cost is never below 0.
- The same links always give the same routes, whatever order they were given or changed in.
- If there are several negative loops, one is shown, and it needn't be the most negative.
- The number of places is fixed when the table is built.
