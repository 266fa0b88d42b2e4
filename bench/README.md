# Full-size tests and measurements

## The programs
Two programs only measure, and never fail for being slow. Run one from the package's folder, as in
`stet build bench/main.stet -o tmp/bench && tmp/bench`.

| Measurement | What it times |
|-|-|
| main.stet | Each call, in nine networks of 4,096 places |
| day.stet | A dispatcher's day of builds, changes and lookups |

The other five are tests, which panic at a wrong answer or a call that's too slow.
`stet test --scripts` runs the scripts in test/.

| Test | Its subject | Run by |
|-|-|-|
| check.stet | Answers at full size | test/full_size.sh and test/plans.sh |
| pace.stet | The speed of builds, single changes and the most central place | test/pace.sh |
| plans.stet | The speed of plans and scalings on street maps | test/plans.sh |
| waits.stet | Calls that once took far too long | test/waits.sh |
| limits.stet | The limits on waiting, in drawn networks | test/waits.sh and slow/limits.sh |

The rest are their helpers. timing.stet times a call and tries it again on a busy machine, and
dijkstra.stet is the plain search that calls are timed against. networks.stet, regions.stet,
groupings.stet and terrains.stet make the networks.

## Finer measurements
The main times are in the package's [README.md](../README.md#speed). Like those, these were measured on
four cores of an AMD EPYC with AVX-512, and are for 4,096 places unless they say otherwise.

day.stet's day has 3 builds, 600 changes, 3 million costs, 120,000 routes and 30 centers. That takes
0.55 s and 60 MB in a city of 5,000 places, and 0.35 s and 37 MB on a freight network of 3,000.

- A route is slowest among many loops that total 0. Along 4,096 steps that each have a refund back to every lower one, it takes 7 ms.
- The most central place usually takes under 1 ms, in one group or thousands, and 5 ms or more with millions of links that tie. The worst cases read every cost, which takes 3 ms, or 10 ms with cells of over 2 bytes. That's a quarter of a build for a ring, and up to 40% if there's no loop at all and thousands of places lead to one short road.
- With every pair linked at random costs from 1 million to 2 million, a build takes 3.3 s. Refusing those for a link from 4095 to 0 at -2,000,001 takes 6.6 s. Another machine took 13 s and 24 s.
- With every pair linked at the square of the difference between their numbers, a build takes as long as that one.
- Closing a link that every route takes, among places along a road with 139,000 links in all, takes 0.2 s.

### Plans
These are for the city of 5,000 places, which has 16,676 links and takes 15 ms to build. The links and
places are picked at random. test/plans.sh and test/waits.sh print the times of some plans on your own
machine.

| Plan | Apply | Try | Undo |
|-|-|-|-|
| A new cost for every link | 15 ms | 40 ms | 16 ms |
| The same, refused for a negative loop | 1 ms | 2 ms | |
| New costs for 10 links | 1.5 ms | 25 ms | 1 ms |
| Closing a place | 1 ms | 25 ms | 1 ms |
| Closing 100 links | 27 ms | 60 ms | 15 ms |
| Closing 1,000 links | 95 ms | 0.13 s | 18 ms |
| Closing every link | 26 ms | 46 ms | 18 ms |

Closing one place depends on the network:

| Network | Build | Close a place |
|-|-|-|
| A street grid of 4,900 places, closing a depot that's linked to and from all of them | 60 ms | 35 ms |
| Every pair of 4,096 places linked, at random costs up to 100,000 | 0.4 s | 60 ms |
| The same, closing a hub whose links all cost 20 | 0.3 s | 7 s |
| Every pair linked at a flat fare | 0.9 s | 0.4 s |
| Every pair linked at its distance in a street grid | 0.3 s | 1.3 to 2 s |
| Every pair linked at its distance along a line, closing a hub | 0.3 s | 2 s |

- A plan changes links one at a time for as long as that's quick, which is for up to two or three builds' work. Then a plan that only closes links or places closes the rest at once, and any other rebuilds the table.
- It rebuilds straight away if it has over 64 changes, leaves over 64 links different, and doesn't just close them.
- A plan that's refused partway changes its links back in the same way.
- A trial makes the plan's changes in a second table, and then reads both in full. In the city that takes 110 MB, where the table alone takes 53.
- A scaling rebuilds the table unless it changes no cost, and takes about as long as a new cost for every link. Scaling the city by 1,000 needs wider cells, and takes half as long again.
