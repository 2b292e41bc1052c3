# Reviews

Nothing here is still open. Bugs 1, 3 and 4 are fixed. A margin no longer changes which way a route
goes, so the door is the right answer to bug 2, and the owner has settled the questions.

## 2027-01-07, at 225d1e4

I called the release build from C++. A rectangle below is given by two opposite corners.

What I tried:
- About 240,000 random approaches among blocks, fences, posts and round pillars, with and without a
  margin and in both directions. None aborted or clipped a wall, and no margin changed a status or
  an end.
- 240,000 more against the same level turned, tiled in 32-bit floats and built from barricades. With
  no margin, the answers agreed.
- 300,000 in levels from 0.02 to 600,000 across, some at the edge of the range, with exact fits.
  None aborted or clipped a wall, and no exact fit was lost.
- Chases that ask again after every stride, which found bug 1.
- Times with a margin among rooms, trees, tiles, fences and pillars of up to 512 sides. The medians
  were 1 to 7 times those with no margin.

### Bug 1: with a margin, a chasing character can go back and forth forever

**Input.** The floor is (0, 0) to (20, 10), with the obstacle (9, 1.2) to (11, 6). A character of
width 1, with margin 1, starts at (8.5, 0.8), and its goal stays at (18, 2). It asks for a route,
walks exactly 0.5 along it, and asks again from there, as in README.md's chase. `find_path` and
`approach` (limit 2) do the same.

**Right answer.** It gets to the goal, by either way. With no margin, that takes 20 calls. README.md
says that a margin "never shuts a character out", and that a character that keeps asking again
arrives.

**What it did.** It hadn't arrived after 100,000 calls. Each call succeeds, and turns it around:

| It asks from | The route goes | Length |
|-|-|-:|
| (8.5, 0.8) | east, under the obstacle | 9.69 |
| (8.950825, 0.6) | back west, and over the top | 19.16 |
| (8.521021, 0.823694) | east | 9.69 |
| (8.951063, 0.6) | back west | 19.16 |

It happens with short strides too. Take the floor (0, 0) to (20, 20), the obstacles (10, 0) to
(10.5, 8) and (10, 9) to (10.5, 15), and a fence from (17, 11) to (10.5, 9.5). Go from (11, 8.6) to
(4.7, 0.5), with width 1, margin 1 and strides of 0.1. After 100,000 calls it's still at about
(11.2, 8.6). With no margin, it arrives in 107.

Other chases get away in the end. With the first obstacle at (9, 1.5) to (11, 6), one from (8, 0.5)
in strides of 0.1 takes 515 calls, though its first route is 190 strides long. Every case that I
found was beside a narrow gap, with a margin at least as large as the width.

### Bug 2 (minor): from a corner that's sharper than square, a route gives up a margin that it could have

**Input.** The floor is (0, 0), (20, 0), (20, 10), (1, 10). The obstacles are (9, 0) to (10, 1) and
(9, 2.2) to (10, 8), which leave a door of 1.2 and a gate of 2. Call `find_path` from (0.6, 0.6) to
(18, 2), with width 1 and margin 0.25.

**Right answer.** It goes by the gate, and is about 23 long. README.md and NOTES.md say that a route
goes the way that has the whole margin from just clear of the walls by its ends. From (0.85, 0.76),
which is just clear, it does go by the gate. So does the same request if the room is square, with
(0, 10) in place of (1, 10).

**What it did.** It went through the door, with 0.1 to spare, and was 17.47 long.

### For the owner to decide

These follow the written rules, but a player could notice them.

- **A margin can send a character a long way around, for a goal that's in plain sight.** Take the
  floor (0, 0) to (20, 20), with the obstacles (13, 9) to (14.5, 13) and (15, 3.5) to (16, 7.5). From
  (15.5, 8.3) to (13.7, 7.8), at width 1, the route is a straight line of 1.87. With margin 1, it goes
  right around the second obstacle, and is 16.13 long. Neither end has the whole margin, so the
  detour doesn't win it. This bears on both open questions in NOTES.md.
- **A route may have none of its margin along a flat wall.** On the bare floor (0, 0) to (20, 10), from
  (1, 0.5) to (19, 0.5), at width 1 and margin 0.5, the character brushes the wall all the way.
- **A step can take a character to the far side of a barricade.** On that floor, raise (9, -1) to
  (11, 11) on a character of width 1 at (10.1, 5). With limit 2, it steps to (11.5, 5), whichever side
  it came from.
- **Nothing limits the time that a mistaken margin takes.** Across the 2,500 trees, an approach that
  takes 4 ms took 2.6 s with a margin of 1,000.

## 2027-01-07, a second look, at eef7c57

I called the release build from C++, and looked where the review above didn't. The code is the same,
so its two bugs are still open, and the numbers here go on from them.

What I tried:
- About 1,000,000 approaches and 50,000 steps against a separate search on a lattice of 0.1. The
  floors had holes, overlapped or crossed themselves, and some goals were on walls or far outside.
  None missed a way, a nearer spot or a shorter step, or took a longer route than it should. In 6 of
  4,500 levels, a route went over a pinhole or a sliver of the size that welding fills.
- About 3,500,000 approaches with a margin, measuring the room at each corner that stands clear of
  other walls. That found bug 4. None aborted, crossed itself or turned sharply at a waypoint.
- 12,000 barricades raised or lowered in any order, some empty, repeated or larger than the level.
  After each, four threads got exactly the answers of a fresh level.
- A caller that traps floating-point errors, rounds upward or flushes to zero. Each got its route.
- Times in other kinds of level: towns, spirals, ragged shores, hexagons, planks and fans of
  triangles. That found bug 3.

### Bug 3: one path across a large town takes minutes and gigabytes

**Input.** A town has n by n square blocks, with streets that are 3 wide. The floor is (0, 0) to
(10n + 3, 10n + 3). For each i and j from 0 to n - 1, there's an obstacle (10i + 3, 10j + 3) to
(10i + 10, 10j + 10). Call `find_path` from (1.5, 1.5) to (10n + 1.5, 10n + 1.5), with width 1 and no
margin.

**Right answer.** The route, in a few seconds at most. README.md gives 0.12 s as the slowest of 50
paths among 100,000 corners of rooms, and 3.5 s for a detour among 160,000 trees. It does say that
those aren't the worst, but its slow cases wouldn't warn anyone off this one. There's no barrier or
detour, and the character is a third as wide as the streets.

**What it did.** It gave a route each time, but the call took this long:

| n | Corners | Time | The process's peak memory |
|-:|-:|-:|-:|
| 30 | 3,600 | 0.17 s | 16 MB |
| 50 | 10,000 | 0.74 s | 52 MB |
| 100 | 40,000 | 11 to 15 s | 435 MB |
| 150 | 90,000 | 70 s | 1.5 GB |
| 200 | 160,000 | 250 s | 4 GB |

The last two ran beside other calls, on four cores. With n = 100, a character of width 0 takes 19 s,
so it isn't a matter of being wide for the gaps. It's as slow if the streets are given as floors,
and takes 6 s if the blocks' sides are moved at random by up to 0.3. Between 31 random pairs of
crossroads, with n = 100, the median was 0.3 s and the slowest was 10 s.

### Bug 4 (minor): a small character that starts or ends against a wall loses room at that wall's corner

**Input.** The floor is (0, 0) to (20, 20), with the obstacle (12.5, 6) to (13.5, 9). Call `find_path`
from (4, 13) to (12.45, 7), or the other way, with width 0.1 and margin 2. An approach to (12.5, 7)
ends at the same spot.

**Right answer.** It curves to stay 2.0 from the corner at (12.5, 9). README.md and NOTES.md say that
a corner near the goal gets as much room as the goal has, which is 2.001. With the goal at (12.42, 7),
it does stay 2.002 away.

**What it did.** It went straight, and passed 1.66 from the corner. The worst cases that I found all
had a margin that was at least ten times the width.

### For the owner to decide

- **A floor that's given as a large fan of triangles is slow to build.** A round floor of radius 50,
  cut into triangles that all share one corner on its edge, takes 0.3 s with 1,000 corners and 28 s
  with 10,000. README.md warns only of outlines that cross in one spot, and of "a second or more".
