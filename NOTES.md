# Notes

## Open questions about the spec
- **Do rules 17 and 19 have to cover reading the plan and the links?** Each change of a plan takes about 0.3 µs, so a new cost for all 17 million links of 4,096 places takes 4 s, which is ten builds. And where most places reach few links, a plain search from every place is quicker than one build, while a closure can still take about three. For now both are allowed, and README.md says so. Meeting the rules there would need a new way to read plans, and a search by starts and not by destinations.

## Rules that must always hold
1. Every cost equals what a plain search finds, after the build and after any series of changes.
2. A route leads from my start to my destination by links that are open, and they add up to its cost.
3. A pair with no route is reported as unreachable, and no other pair is.
4. A loop with a negative total is refused, and I'm shown a real one. Nothing else is refused as one.
5. A single change that's refused leaves the table as it was.
6. The most central place is in a largest group of places that all reach each other, after the build and after any series of changes.
7. No place is more central, by the four steps in README.md, than the one that I'm given, and its count and farthest cost are right.
8. A closure recomputes only the starting places that it could affect. It never rebuilds the table, however many those are. A plan that only closes links or places is a closure, however long it is.
9. After an accepted plan, every cost, route and most central place is as in a new table built from the resulting links.
10. A plan is refused for its first change that's out of range, even if a later one overrides it. Otherwise it's refused just if the links that it ends with have a negative loop, and I'm shown a real one, at those links' costs.
11. After a refused plan, or any trial, every link and answer is as before.
12. Applying a plan's undo straight after it is always accepted, and brings back every link and every answer.
13. What a trial tells me is exactly what applying that plan then does. It's refused just when applying it would be, and for the same reason.
14. After a scaling, just the same links are open. Each costs what it did, times the percentage and divided by 100, rounded to the nearest whole number with a half going away from zero.
15. Applying a scaling's undo straight after it is always accepted, and brings back every link and every answer.
16. A scaling is refused as a bad percentage just if that isn't from 1 to 1,000, or would take a link's cost out of range. Otherwise it's refused just if the scaled links have a negative loop, and I'm shown a real one, at the scaled costs, even if only the rounding made it negative. After either refusal, every link and answer is as before.
17. Closing a place, or any number of links, takes at most about twice as long as a plain search from every place, in the network as it was.
18. A route takes at most about twice as long as one plain search from its start.
19. A plan that does more than close takes at most about five builds' time beyond what its slowest change takes alone. Trying any plan takes at most three builds' time more than applying it.

## Other rules that a user would notice
- A place costs 0 from itself, by a route with no links. A link from a place to itself is kept, and is refused as a loop if it's negative.
- A place counts itself among those that it reaches, so its farthest cost is never below 0.
- The same links always give the same routes, whatever order they were given or changed in.
- If there are several negative loops, one is shown, and it needn't be the most negative. Which one a plan is refused with can depend on whether it rebuilt the table.
- A trial of a plan that only closes links or places is a closure too, in a copy of the table.
- The number of places is fixed when the table is built.
