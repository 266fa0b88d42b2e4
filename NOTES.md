# Notes

## Open questions about the spec
- **Which place is "most central" when some can't be reached?** The usual rule, the place whose farthest destination is nearest, then has no answer. So the place that reaches the most places wins, and the usual rule decides among those. Costs are measured outward from the place. So a remote place with a one-way link into town beats the town's middle, since it reaches one more place: itself. The alternative is to choose within the largest group of places that all reach each other.
- **Can two links join the same places in the same direction?** They're taken as one link, at the cheaper cost. Changing or closing it affects the pair, and the dearer one doesn't come back. So with a road and a ferry between two places, one closure can leave them unreachable. The alternatives are to keep both, or to refuse the second.
- **May a closure rebuild the table when it affects nearly every start?** It never does, which keeps rule 7 simple. With millions of links, closing one that every route takes can then need over a minute, where a rebuild needs a few seconds.
- **Should a table that's too large for memory be refused?** Any number of places up to `max_places` is accepted, and running out of memory ends the program. The alternative is a limit that the caller sets.

## Rules that must always hold
1. Every cost equals what a plain search finds, after the build and after any series of changes.
2. A route leads from my start to my destination by links that are open, and they add up to its cost.
3. A pair with no route is reported as unreachable, and no other pair is.
4. A loop with a negative total is refused, and I'm shown a real one. Nothing else is refused as one.
5. A change that's refused leaves the table as it was.
6. No place is more central than the one that I'm given.
7. A closure recomputes only the starting places that it could affect.

## Other rules that a user would notice
- A place costs 0 from itself, by a route with no links. A link from a place to itself is kept, and is refused as a loop if it's negative.
- A place counts itself among those that it reaches, so its farthest cost is never below 0.
- The same links always give the same routes, whatever order they were given or changed in.
- If there are several negative loops, one is shown, and it needn't be the most negative.
- The number of places is fixed when the table is built.
