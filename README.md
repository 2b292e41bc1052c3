# walkways

A navigation library for a C++ game engine. Give it floor and obstacle outlines, and it triangulates
the walkable ground. Ask for a path by start, goal and character width, and you get the shortest way
that the character fits through, as waypoints that curve tightly around each corner. Or ask for an
approach, which steps clear of a wall and gets as near as it can. Either can leave a margin between
the character and the walls. Barricades can go up and come down during play.

```cpp
#include <cstdio>

#include "walkways.hpp"

int main() {
  const walkways::Outline yard = {{0, 0}, {20, 0}, {20, 10}, {0, 10}};
  const walkways::Outline wall = {{9, 0}, {11, 0}, {11, 8}, {9, 8}};
  auto built = walkways::Level::build({yard}, {wall});
  if (!built) return 1;
  walkways::Level &level = built.value;

  if (auto path = level.find_path({2, 2}, {18, 2}, 1.0)) {
    for (walkways::Point point : path.value) std::printf("%.2f %.2f\n", point.x, point.y);
  }

  auto barricade = level.raise_barricade({{9, 7}, {11, 7}, {11, 11}, {9, 11}});
  if (level.find_path({2, 2}, {18, 2}, 1.0).status == walkways::Status::no_way) std::puts("Shut out");
  if (barricade) level.lower_barricade(barricade.value);
}
```

## A chase

`find_path` refuses if the character overlaps a wall, or the player is where it can't go. For a
chase, call `approach`, which also takes the longest step that the character may make to get clear.

```cpp
// Call this a few times a second.
void chase(const walkways::Level &level, Ogre &ogre, walkways::Point player) {
  auto found = level.approach(ogre.position, player, ogre.width, 2.0);
  if (!found) return;  // With start_blocked, it's stuck.

  // The step is up to you. If the ogre fits where it is, the route begins exactly there.
  ogre.slide_to(found.value.waypoints.front());
  ogre.follow(found.value.waypoints);
  ogre.is_shut_out = !found.value.arrives;
}
```

In the yard above, with the barricade up, a character of width 1 at (2, 0.3) steps to (2, 0.5). If the
player is at (18, 2), it walks to (8.5, 2) and stops short.

- **The step** is straight, and goes to the nearest spot where the character fits. It may leave
  barricades that cover the character's center. From every other wall, the center stays as far as it
  began from the nearest one, or half the width if that's less. The goal has no say.
- **You get `start_blocked`** if there's no such step within the limit, or the center is off the floor,
  on its edge, or in or on an obstacle. A limit of 0 allows no step, and one that's negative or not
  finite gets `bad_limit`.
- **It arrives** if `find_path` has a route from there, and the waypoints are the same.
- **Otherwise it stops short,** at the reachable spot that's nearest the goal in a straight line, even
  if that's a long way around. In a tie, it takes the shortest walk. The goal may be anywhere.
  Asked again from that spot, it gives the spot twice.
- **A character that follows its route and keeps asking again** gets to a goal that it can reach and
  that stays put, with any margin or none.
- **A spot that the library picks** may be off by 0.001, and `find_path` accepts it.

## A margin

A route touches the corners that it goes around, which can look wrong. Both requests take a margin,
which is spare room between the character and the walls. It's 0 if you leave it out.

```cpp
auto path = level.find_path({2, 2}, {18, 2}, 1.0, 0.25);       // It passes the wall at y = 8.75.
auto found = level.approach({2, 2}, {18, 2}, 1.0, 2.0, 0.25);  // These are the same waypoints.
```

- **A margin never changes which way a character goes.** The route passes every obstacle and
  barricade on the same side as with none, and takes the same doors, even if another way has more
  room.
- **It never shuts a character out.** Whether there's a route, an approach's step and the spot where
  it stops are all the same as with no margin.
- **If the way has room for the whole margin,** the route is the shortest that goes that way with its
  center half the width plus the margin from every wall.
- **Otherwise the margin gives way just where it has to.** The route is still taut, and each corner
  gets the whole margin unless there's no room. It takes the middle of a narrow door, and a corner
  that's near the start or the goal gets as much room as that has. It doesn't bend to get away from a
  flat wall.
- **A margin that's negative or not finite** gets `bad_margin`, after a bad position, width or limit.

## Building

```sh
stet release walkways.stet --lib c -o out
cc -O2 -c out/walkways_rt.c -o out/walkways_rt.o
c++ -std=c++17 -O2 -Iout -Ihosts/cpp hosts/cpp/demo.cpp out/walkways_rt.o out/libwalkways.a -pthread -o out/demo
out/demo out/routes.svg
```

The demo sends a rat, a knight and an ogre through a castle and a cave, and draws their routes in
out/routes.svg. Once the gate is barricaded, the ogre gets as near as it can, and the knight is
drawn again with a margin. Build your own program in the same way, with GCC or Clang.
[hosts/cpp/walkways.hpp](hosts/cpp/walkways.hpp) has every call and status.

## What to know

- **A character is a disc,** and the waypoints are for its center. It has to fit at the start and at
  the goal, or `find_path` gives `start_blocked` or `goal_blocked`.
- **Paths touch the corners that they go around,** unless they have a margin. If your characters
  stray from their paths, or you keep positions in 32-bit floats, use `approach` with a small step
  limit.
- **A path is the shortest in a level of any size,** and the same request on the same ground always
  gets the same one.
- **Outlines can be sloppy.** They may run either way, touch, overlap or cross themselves. An
  obstacle with two corners is a fence, and with one, a post.
- **Floors that nearly meet are welded.** A floor's corner within 0.001 of another corner or side
  is joined to it, and a hole that's no more than 0.001 across is filled. That's enough for corners
  that were kept in 32-bit floats, up to 8,000 from the origin. Welding only adds ground. It can move
  a floor's edge outward by up to 0.002, and a character may then overhang your edge by that much.
  A level that's full of seams that don't quite meet is several times slower to build and search.
- **Units are yours,** though the small numbers here suit meters. Coordinates can be up to 1,000,000
  either way, and are rounded to a millionth. A gap that's exactly as wide as the character is wide
  enough. To allow for that, a path may overlap a wall by up to 0.00002.
- **Threads** may find paths and approaches on one level at once, but not while a barricade goes up
  or down. Leave each call a megabyte of stack if you can, though the demo runs in 128 KB.
- **A barricade rebuilds the level,** and doesn't change the paths that you already have.
- **A barricade's id is unique in the running program,** so any other level refuses it. The ids come
  from one counter in walkways.hpp. If a plugin that you `dlopen` raises barricades too, link the
  game with `-rdynamic`, so that they share that.

Times in milliseconds on one core, from hosts/cpp/large_levels.cpp:

| Level | Corners | Build or barricade | Median path | Slowest of 50 |
|-|-:|-:|-:|-:|
| 64 rooms | 1,000 | 2 | 0.1 | 0.7 |
| 625 rooms | 10,000 | 18 | 0.6 | 8 |
| 6,400 rooms | 100,000 | 210 | 10 | 120 |
| 2,500 pillars in one hall | 10,000 | 15 | 6 | 80 |

Long detours, from hosts/cpp/detours.cpp. The level is 350 across, with 2,500 eight-sided trees or
as many posts, about 7 apart:

| Detour | Width | Among trees | Among posts |
|-|-:|-:|-:|
| Around a wall across the level, by a gate at its far end | 0.8 | 14 | 8 |
| The same, when the gate just fits | 1.5 | 55 | 17 |
| The same, when it's too narrow (`no_way`) | 1.6 | 3 | 5 |
| Around two such barricades, in a zigzag | 0.8 | 60 | 7 |
| Around a wall or a fence at any slant, slowest of 10 | up to 1.2 | 40 | 22 |
| Around a palisade of 690 posts | 0.8 | 310 | 95 |
| A giant, around one wall | 4 | 290 | 230 |

Towns, from hosts/cpp/towns.cpp. The blocks are 7 across and the streets 3, and the path goes from
one corner of the town to the other:

| Town | Width | Path | Memory |
|-|-:|-:|-:|
| 100 by 100 blocks | 1 | 400 | 45 MB |
| The same | 0 | 350 | 50 MB |
| The same, with each side moved at random by up to 0.3 | 1 | 350 | 40 MB |
| 200 by 200 blocks | 1 | 2,100 | 190 MB |

**Those aren't the worst cases, and a call has no time limit.** A detour is quick when most of the
level's corners are nowhere near it. These are still slow:

- **A character that's wide for the gaps around it,** like the giant, since nearly every tree then
  matters. That can take a second or more among thousands of obstacles, and the time and memory can
  grow with the square of the number of corners that see each other. Across 100 by 100 blocks, a
  character of width 2.5 takes 4 s, and one that just fits the streets takes 7 s.
- **A barrier of hundreds of separate posts,** like the palisade. Give it as one fence if nobody is
  meant to slip through.
- **A route that winds through the whole level.** Around nine walls among those trees, it takes 0.2 s.
  Around a wall across 100 by 100 blocks, it takes 1.5 s.
- **A much larger wood.** The detour around one wall takes 0.1 s among 10,000 trees, 0.4 s among
  40,000, and 1.4 s among 160,000, or 3.3 s if they're posts.
- **Hundreds of outlines that all cross in one spot** can take a second or more to build.

Approaches, from hosts/cpp/chases.cpp. "Exact" is `find_path`'s refusal and its route between the
approach's ends, together:

| Chase | Approach | Exact |
|-|-:|-:|
| Among the trees, a player nearby who hugs the floor's edge | 0.04 | 0.02 |
| The same, beyond the wall | 14 | 14 |
| Too wide for that wall's gate | 13 | 2.8 |
| In 6,400 rooms, a short way that arrives with no step | 0.19 | 0.19 |
| A player nearby who hugs a wall | 0.34 | 0.19 |
| A player nearby who hides in a closet | 1.1 | 0.3 |
| A step out of a barricade | 0.6 | 0.2 |
| A barricade that cuts the level in two | 18 | 5.6 |

And for 50 random requests that `find_path` refuses, with widths from 1.2 to 2.6:

| Level | Median | Slowest | Median, as a multiple of exact |
|-|-:|-:|-:|
| 25 rooms | 0.04 | 0.2 | 5 |
| 625 rooms | 0.1 | 1.2 | 3 |
| 6,400 rooms | 0.7 | 77 | 2 |
| 625 rooms whose doors face the middle of a wall | 0.5 | 2.8 | 10 |
| A round tower in a round yard, 2,000 corners each | 1.3 | 24 | 12 |

An approach is slow wherever `find_path` is. Both check their route against every wall, so even a
short one takes about 10 ms among 160,000 trees. These are slow too:

- **A character that's shut out of a large area,** since it or the character's own side is flooded,
  whichever is smaller. That takes several times as long if the gap is between a corner and the middle
  of a wall, or if floors meet in it.
- **A gap that's too narrow by less than 0.00002,** as 32-bit corners can leave in an exact fit. It
  can take a whole search to find that out, which was 0.2 s in the 6,400 rooms.
- **Round walls of thousands of corners.** A goal in the very middle of that tower takes 0.07 s, or
  0.9 s for a character that's half as wide as the tower. One that all but fills a round room takes 1 s.
- **A speck of hundreds of corners.** A speck is an outline whose corners all but coincide. Beside
  one of up to 40, an approach takes under 10 ms at any width (hosts/cpp/specks.cpp). Into the middle
  of a ring of 256, it can take 80 ms, and of 1,000, 1.5 s. A scribble counts each crossing as a corner.
- **A long step.** It takes 20 ms to get out from under a barricade that covers 1,300 trees. With a
  huge limit, it took 9 s to find that a giant fits nowhere among 160,000. So give a real limit.

Margins, from hosts/cpp/margins.cpp. These are medians for 30 random requests, with widths from 0.2
to 1.5, as a multiple of the same request's time with no margin:

| Level | Margin 0.25 | Margin 1 |
|-|-:|-:|
| 625 rooms | 1.1 | 1.2 |
| 256 pillars in one hall | 1.1 | 1.2 |
| 2,500 trees | 1 | 1.1 |
| The round tower | 1 | 1.5 |

The route with no margin is found first, and is then eased away from the corners that are near it.
That's slow if there are very many of those. Beside the round tower, the worst of those requests took
50 times as long. **A margin that's as large as the level** is slow too, since every corner in sight
has a say. It took 2 s across 2,500 trees, and takes far longer in a larger wood.

## What's proved, and what isn't

The proofs are about the Stet library's calls that return, and not about the C++ class. They measure
on a grid of millionths, and it's proved that your coordinates and width are only rounded to that.

**Checked on every call, by checks that are proved.** The search isn't proved. Its answer is checked
in exact arithmetic, and if a check ever failed, you'd get `aborted` and no path. The checks cover
the character's width, and not its margin. For every path from `find_path` or `approach`:

- The character's center stays half its width, less 0.000015, from the sides of every obstacle and
  every barricade that's up, and both ends are outside all of those. So it never enters one.
- It stays as far from the floor's edges, and both ends are on the floor, to within a millionth in x
  and in y.

And for an approach's step:

- The center starts on the floor. It never touches the floor's edge, an obstacle or a barricade,
  except a barricade that it starts in or on. That it keeps any more distance is only tested.
- The step is no longer than the limit, plus a millionth.

Obstacles and barricades are checked against your own outlines. The floor is the one that the
library works out, by welding your floors and finding their edges, and that work is only tested. So
it's only tested that a character stays on the floors as you gave them.

**Proved.**

- A path has at least two waypoints. The first is exactly your start, and the last your goal.
- An approach has at least two waypoints. The first is exactly your start, or else the end of its
  step. It says that it arrives only if the last is exactly your goal.
- A level holds just the obstacles that you gave it, and your floors after welding.
- A level or a barricade is refused for its coordinates, and a request gets `bad_position`, only if
  a coordinate is out of range or isn't a number. Only a width that's negative or not finite gets
  `bad_width`, and only such a limit or margin gets `bad_limit` or `bad_margin`.
- The ground is always what a fresh build from the floors, the obstacles and the standing
  barricades would give, so a lowered barricade leaves no trace. Raising one adds just that one,
  under an id that the level never used before, and lowering removes just the one with that id. A
  barricade that's refused, or an id that isn't up, changes nothing. That two levels never give the
  same id is up to the C++ class, and is only tested.

**Only tested.** Nothing proves that a character ever gets a path. These are compared with a
separate, slow model (tests/model.tests), on random levels:

- The widest character that can get through gets a path, and one that's 0.0001 wider gets none, with
  the right reason.
- A path stays on the floor and clear of the outlines as you gave them, including barricades.
- A path only turns around a wall, and is no longer than the model's, apart from the little that
  straight legs add to a curve.
- Welding moves no edge by more than 0.002, and a character that fits inside a floor still does.

Nothing proves that an approach gets near, or that a step is ever found. On random levels
(tests/approaches_random.tests), it's compared with a fine sample of the model's places along every wall:

- No place that `find_path` can reach is nearer the goal by over 0.001, or as near by a shorter walk.
- It arrives just when `find_path` does, by the same waypoints. Otherwise, asking again stays put.
- A step keeps its distance from the walls, and the model has none that's shorter.

Nothing proves that a route has any of its margin, or that it goes the same way. On random levels,
some with specks and round pillars (tests/margins_random.tests):

- A margin changes no refusal, neither end of a route, and not the side on which it passes any wall.
- If the model has room for the whole margin along that way, the route has it. It's as short as that
  of a character that's wider by so much, if that one goes the same way.
- Otherwise each corner that the route passes in view of gets the room that's described above, and the
  route only turns around one. If the library couldn't lay such a route, you'd get the one with no
  margin. That didn't happen in 300,000 random requests.
- No stride takes a character farther from its goal by the shortest way, apart from the little that
  straight legs add to a curve. One that keeps asking again as it goes, and strays a little, arrives.

That a route through sketches is as short as one through the whole level is tested on random levels
too (src/sketch.tests). So is that a long search, which leaves out most legs, finds as short a way as
one that tries them all (src/search.tests). That a request gets the same route again, and promptly,
is tested on the detours in the table above.

Other tests send characters over slanted tiles that were kept in 32-bit floats, that overlap, or that
miss each other by up to 0.001, and over pinholes (tests/seams.tests). That sloppy outlines never
crash is tested on scribbles of every size. The C++ class is tested with several threads, and for
leaks. It turns a bug in the Stet library, or that library's running out of memory, into `aborted`.
The class's own `std::vector`s run out of memory as any of yours would, with `std::bad_alloc`.

## How it works

| File in src/ | Its job |
|-|-|
| weld, snap | Close the cracks between floors, and split outlines where they cross |
| triangulation, ground | Make a constrained Delaunay triangulation, and find its walkable part and the walls |
| corners | Find the corners that stick out, and look through the triangles for those in sight |
| body, search | Run A* over the tangents between circles around those corners |
| looks | In a long search, look from each corner only as far as a leg could be needed |
| sketch | If that bogs down, search just the walls that get in the way, adding more until the route clears the rest |
| rings | Find a ring of walls and narrow gaps, so that a hopeless search can stop early |
| tracks, rests | List the spots where walls hold a character back from a target, nearest first |
| toward | Take the first of those that's in reach, for an approach that stops short |
| cuts, pieces, reach | Flood the triangles, to rule out the spots that aren't in reach |
| steps | Find the shortest step that no wall is in the way of |
| margins | Ease the route out from the corners, as far as there's room |
| pegs, band | Find how wide a berth each corner beside a route can have, and pull it taut around those |
| waypoints | Replace each arc with short legs around its outside |
| clipping, outlines | Check the finished route against the walls, and against the outlines |
| grid, box_tree | Exact geometry, and finding what's nearby |
