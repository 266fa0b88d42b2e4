# Notes

## Open questions about the spec
There are none.

## Rules that must always hold
The first four hold after the build, and after any series of changes, plans and scalings.

1. Every cost equals what a plain search finds. A pair with no route is reported as unreachable, and no other pair is.
2. A route leads from my start to my destination by links that are open, and they add up to its cost.
3. The most central place is in a largest group of places that all reach each other. No place is more central, by the four steps in README.md, and its count and farthest cost are right.
4. Every cost, route and most central place is as in a new table of the same links, whatever order they were given or changed in.
5. A call with a place, a number of places, a cost or a percentage that's out of range is refused for that, and not for a loop. A plan is refused for its first such change, even if a later one overrides it. A percentage is out of range just if it isn't from 1 to 1,000, or would take a link's cost out of range.
6. Otherwise a build, a change, a plan or a scaling is refused just if the links that it would end with have a loop with a negative total, even if only a scaling's rounding made it negative. I'm shown a real one, at those links' costs.
7. After any refusal, and after any trial, every link and answer is as before.
8. Applying the undo of a plan or a scaling straight after it is always accepted, and brings back every link and every answer.
9. What a trial tells me is exactly what applying that plan then does. It's refused just when applying it would be, and for the same reason.
10. After a scaling, just the same links are open. Each costs what it did, times the percentage and divided by 100, rounded to the nearest whole number with a half going away from zero.
11. A closure recomputes only the starting places that it could affect, and never rebuilds the table, however many those are. A plan that only closes links or places is a closure, however long it is, and so is its trial.
12. A route takes at most about twice as long as one plain search from its start.
13. A closure takes at most about twice as long as a plain search from every place, in the network as it was. As an exception, where most places reach few links that search is quicker than a build, and a closure may take about three builds.
14. Any other plan takes at most about five builds' time beyond what its slowest change takes alone. As an exception, one that's refused for a loop that's hard to find may take a build or two more. Trying any plan takes at most three builds' time more than applying it.
15. As a third exception, any plan may take about 0.3 µs for each of its changes, on top of the limits in 13 and 14.

## Other rules that a user would notice
- A place costs 0 from itself, by a route with no links. A link from a place to itself is kept, and is refused as a loop if it's negative.
- A place counts itself among those that it reaches, so its farthest cost is never below 0.
- If there are several negative loops, one is shown, and it needn't be the most negative. Which one a plan is refused with can depend on whether it rebuilt the table.
- If several things are out of range, the refusal names the first. A link's start comes before its end, and its end before its cost. A build checks every link that it's given, even one that it wouldn't keep.
