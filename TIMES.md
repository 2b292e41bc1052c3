# How long calls take

The tables give times in milliseconds, on one core. `stet test --scripts` runs the programs that
they come from. [README.md](README.md) has a short list of what can freeze a game.

## Paths

These are from hosts/cpp/large_levels.cpp:

| Level | Corners | Build or barricade | Median path | Slowest of 50 |
|-|-:|-:|-:|-:|
| 64 rooms | 1,000 | 2 | 0.1 | 0.7 |
| 625 rooms | 10,000 | 18 | 0.6 | 8 |
| 6,400 rooms | 100,000 | 210 | 10 | 120 |
| 2,500 pillars in one hall | 10,000 | 15 | 6 | 80 |

These long detours are from hosts/cpp/detours.cpp. The level is 350 across, with 2,500 eight-sided
trees or as many posts, about 7 apart:

| Detour | Width | Among trees | Among posts |
|-|-:|-:|-:|
| Around a wall across the level, by a gate at its far end | 0.8 | 14 | 8 |
| The same, when the gate just fits | 1.5 | 55 | 17 |
| The same, when it's too narrow (`no_way`) | 1.6 | 3 | 5 |
| Around two such barricades, in a zigzag | 0.8 | 60 | 7 |
| Around a wall or a fence at any slant, slowest of 10 | up to 1.2 | 40 | 22 |
| Around a palisade of 690 posts | 0.8 | 310 | 95 |
| A giant, around one wall | 4 | 290 | 230 |

These towns are from hosts/cpp/towns.cpp. The blocks are 7 across and the streets 3, and the path
goes from one corner of the town to the other:

| Town | Width | Path | Memory |
|-|-:|-:|-:|
| 100 by 100 blocks | 1 | 400 | 45 MB |
| The same | 0 | 350 | 50 MB |
| The same, with each side moved at random by up to 0.3 | 1 | 350 | 40 MB |
| 200 by 200 blocks | 1 | 2,100 | 190 MB |

**Those aren't the worst cases, and a call has no time limit.** A detour is quick when most of the
level's corners are nowhere near it. These are still slow:

- **A character that's wide for the gaps around it,** like the giant, since nearly every tree then
  matters. That can take a second or more among thousands of obstacles, and the time and memory can
  grow with the square of the number of corners that see each other. Across 100 by 100 blocks, a
  character of width 2.5 takes 4 s, and one that just fits the streets takes 7 s.
- **A barrier of hundreds of separate posts,** like the palisade. Give it as one fence if nobody is
  meant to slip through.
- **A route that winds through the whole level.** Around nine walls among those trees, it takes 0.2
  s. Around a wall across 100 by 100 blocks, it takes 1.5 s.
- **A much larger wood.** The detour around one wall takes 0.1 s among 10,000 trees, 0.4 s among
  40,000, and 1.4 s among 160,000, or 3.3 s if they're posts.

## Approaches

These are from hosts/cpp/chases.cpp. "Exact" is `find_path`'s refusal and its route between the
approach's ends, together:

| Chase | Approach | Exact |
|-|-:|-:|
| Among the trees, a player nearby who hugs the floor's edge | 0.04 | 0.02 |
| The same, beyond the wall | 14 | 14 |
| Too wide for that wall's gate | 13 | 2.8 |
| In 6,400 rooms, a short way that arrives with no step | 0.19 | 0.19 |
| A player nearby who hugs a wall | 0.34 | 0.19 |
| A player nearby who hides in a closet | 1.1 | 0.3 |
| A step out of a barricade | 0.6 | 0.2 |
| A barricade that cuts the level in two | 18 | 5.6 |

These are for 50 random requests that `find_path` refuses, with widths from 1.2 to 2.6:

| Level | Median | Slowest | Median, as a multiple of exact |
|-|-:|-:|-:|
| 25 rooms | 0.04 | 0.2 | 5 |
| 625 rooms | 0.1 | 1.2 | 3 |
| 6,400 rooms | 0.7 | 77 | 2 |
| 625 rooms whose doors face the middle of a wall | 0.5 | 2.8 | 10 |
| A round tower in a round yard, 2,000 corners each | 1.3 | 24 | 12 |

An approach is slow wherever `find_path` is. Both check their route against every wall, so even a
short one takes about 10 ms among 160,000 trees. These are slow too:

- **A character that's shut out of a large area,** since it or the character's own side is flooded,
  whichever is smaller. That takes several times as long if the gap is between a corner and the
  middle of a wall, or if floors meet in it.
- **A gap that's too narrow by less than 0.00002,** as 32-bit corners can leave in an exact fit. It
  can take a whole search to find that out, which was 0.2 s in the 6,400 rooms.
- **Round walls of thousands of corners.** A goal in the very middle of that tower takes 0.07 s, or
  0.9 s for a character that's half as wide as the tower. One that all but fills a round room takes
  1 s.
- **A speck of hundreds of corners.** A speck is an outline whose corners all but coincide. Beside
  one of up to 40, an approach takes under 10 ms at any width (hosts/cpp/specks.cpp). Into the
  middle of a ring of 256, it can take 80 ms, and of 1,000, 1.5 s. A scribble counts each crossing
  as a corner.
- **A long step.** It takes 20 ms to get out from under a barricade that covers 1,300 trees. With a
  huge limit, it took 9 s to find that a giant fits nowhere among 160,000. So give a real limit.

## Margins

These are from hosts/cpp/margins.cpp. They're medians for 30 random requests, with widths from 0.2
to 1.5, as a multiple of the same request's time with no margin:

| Level | Margin 0.25 | Margin 1 |
|-|-:|-:|
| 625 rooms | 1.1 | 1.2 |
| 256 pillars in one hall | 1.1 | 1.2 |
| 2,500 trees | 1 | 1.1 |
| The round tower | 1 | 1.5 |

The route with no margin is found first, and is then eased away from the corners that are near it.
That's slow if there are very many of those. Beside the round tower, the worst of those requests
took 50 times as long. **A margin that's as large as the level** is slow too, since every corner in
sight has a say. It took 2 s across 2,500 trees, and takes far longer in a larger wood.

## Levels that are slow to build

A barricade rebuilds the level, so these are slow to change as well.

- **A floor that's a fan of triangles around one corner** takes about 0.3 s for 1,000 triangles, and
  30 s for 10,000.
- **Hundreds of outlines that all cross in one spot** can take a second or more.
- **Many seams that don't quite meet** make a level several times slower to build, and to search.
