# walkways

A navigation library for a C++ game engine. Give it floor and obstacle outlines, and it triangulates
the walkable ground. Ask for a path by start, goal and character width, and you get the shortest way
that the character fits through, as waypoints that curve tightly around each corner. Barricades can
go up and come down during play.

```cpp
#include <cstdio>

#include "walkways.hpp"

int main() {
  const walkways::Outline yard = {{0, 0}, {20, 0}, {20, 10}, {0, 10}};
  const walkways::Outline wall = {{9, 0}, {11, 0}, {11, 8}, {9, 8}};
  auto built = walkways::Level::build({yard}, {wall});
  if (!built) return 1;
  walkways::Level &level = built.value;

  if (auto path = level.find_path({2, 2}, {18, 2}, 1.0)) {
    for (walkways::Point point : path.value) std::printf("%.2f %.2f\n", point.x, point.y);
  }

  auto barricade = level.raise_barricade({{9, 7}, {11, 7}, {11, 11}, {9, 11}});
  if (level.find_path({2, 2}, {18, 2}, 1.0).status == walkways::Status::no_way) std::puts("Shut out");
  if (barricade) level.lower_barricade(barricade.value);
}
```

## Building

```sh
stet release walkways.stet --lib c -o out
cc -O2 -c out/walkways_rt.c -o out/walkways_rt.o
c++ -std=c++17 -O2 -Iout -Ihosts/cpp hosts/cpp/demo.cpp out/walkways_rt.o out/libwalkways.a -pthread -o out/demo
out/demo out/routes.svg
```

The demo sends a rat, a knight and an ogre through a castle and a cave, and draws their routes in
out/routes.svg. Build your own program in the same way, with GCC or Clang.
[hosts/cpp/walkways.hpp](hosts/cpp/walkways.hpp) has every call and status.

## What to know

- **A character is a disc,** and the waypoints are for its center. It has to fit at the start and at
  the goal, or you get `start_blocked` or `goal_blocked`.
- **Paths touch the corners that they go around.** If your characters stray from their paths, or you
  keep positions in 32-bit floats, ask for a little more than the true width. If that gives
  `start_blocked`, ask again with the true one.
- **A path is the shortest in a level of any size,** and the same request on the same ground always
  gets the same one.
- **Outlines can be sloppy.** They may run either way, touch, overlap or cross themselves. An
  obstacle with two corners is a fence, and with one, a post.
- **Floors that nearly meet are welded.** A floor's corner within 0.001 of another corner or side
  is joined to it, and a hole that's no more than 0.001 across is filled. That's enough for corners
  that were kept in 32-bit floats, up to 8,000 from the origin. Welding only adds ground. It can move
  a floor's edge outward by up to 0.002, and a character may then overhang your edge by that much.
  A level that's full of seams that don't quite meet is several times slower to build and search.
- **Units are yours,** though the small numbers here suit meters. Coordinates can be up to 1,000,000
  either way, and are rounded to a millionth. A gap that's exactly as wide as the character is wide
  enough. To allow for that, a path may overlap a wall by up to 0.00002.
- **Threads** may find paths on one level at once, but not while a barricade goes up or down.
  Leave each call a megabyte of stack if you can, though the demo runs in 128 KB.
- **A barricade rebuilds the level,** and doesn't change the paths that you already have.
- **A barricade's id is unique in the running program,** so any other level refuses it. The ids come
  from one counter in walkways.hpp. If a plugin that you `dlopen` raises barricades too, link the
  game with `-rdynamic`, so that they share that.

Times in milliseconds on one core, from hosts/cpp/large_levels.cpp:

| Level | Corners | Build or barricade | Median path | Slowest of 50 |
|-|-:|-:|-:|-:|
| 64 rooms | 1,000 | 2 | 0.1 | 0.7 |
| 625 rooms | 10,000 | 18 | 0.6 | 8 |
| 6,400 rooms | 100,000 | 210 | 10 | 120 |
| 2,500 pillars in one hall | 10,000 | 15 | 6 | 80 |

Long detours, from hosts/cpp/detours.cpp. The level is 350 across, with 2,500 eight-sided trees or
as many posts, about 7 apart:

| Detour | Width | Among trees | Among posts |
|-|-:|-:|-:|
| Around a wall across the level, by a gate at its far end | 0.8 | 14 | 8 |
| The same, when the gate just fits | 1.5 | 55 | 17 |
| The same, when it's too narrow (`no_way`) | 1.6 | 3 | 5 |
| Around two such barricades, in a zigzag | 0.8 | 60 | 7 |
| Around a wall or a fence at any slant, slowest of 10 | up to 1.2 | 40 | 22 |
| Around a palisade of 690 posts | 0.8 | 620 | 95 |
| A giant, around one wall | 4 | 450 | 260 |

**Those aren't the worst cases, and a call has no time limit.** A detour is quick when most of the
level's corners are nowhere near it. These are still slow:

- **A character that's wide for the gaps around it,** like the giant, since nearly every tree then
  matters. That can take a second or more among thousands of obstacles, and the time and memory can
  grow with the square of the number of corners that see each other.
- **A barrier of hundreds of separate posts,** like the palisade. Give it as one fence if nobody is
  meant to slip through.
- **A route that winds through the whole level.** Around nine walls among those trees, it takes 0.35 s.
- **A much larger wood.** The detour around one wall takes 0.1 s among 10,000 trees, 1 s among
  40,000, and 3.5 s among 160,000, or 6 s if they're posts.
- **Hundreds of outlines that all cross in one spot** can take a second or more to build.

## What's proved, and what isn't

The proofs are about the Stet library's calls that return, and not about the C++ class. They measure
on a grid of millionths, and it's proved that your coordinates and width are only rounded to that.

**Checked on every call, by checks that are proved.** The search isn't proved. Its route is checked
in exact arithmetic, and if a check ever failed, you'd get `aborted` and no path. So for the
waypoints that `find_path` returns, and the width that you asked for:

- No point of the path is nearer than half the width, less 0.000015, to a side of an obstacle or of
  a barricade that's up, and both ends are outside all of those. So the path never enters one. This
  is checked against the outlines themselves.
- Both ends are on a floor, as welded, to within a millionth in x and in y.
- The path keeps that same distance from every wall that was found. Finding the walls where the
  floors end is only tested, and so is the welding. So it's only tested that a path stays on the
  floor between its ends.

**Proved.**

- A path has at least two waypoints. The first is exactly your start, and the last your goal.
- A level holds just the obstacles that you gave it, and what welding makes of your floors. Nothing
  is proved about what that is.
- A level or a barricade is refused for its coordinates, and a request gets `bad_position`, only if
  a coordinate is out of range or isn't a number. Only a width that's negative or not finite gets
  `bad_width`.
- The ground is always what a fresh build from the floors, the obstacles and the standing
  barricades would give, so a lowered barricade leaves no trace. Raising one adds just that one,
  under an id that the level never used before, and lowering removes just the one with that id. A
  barricade that's refused, or an id that isn't up, changes nothing. That two levels never give the
  same id is up to the C++ class, and is only tested.

**Only tested.** Nothing proves that a character ever gets a path. These are compared with a
separate, slow model (tests/model.tests), on random levels:

- The widest character that can get through gets a path, and one that's 0.0001 wider gets none, with
  the right reason.
- A path stays on the floor and clear of the outlines as you gave them, including barricades.
- A path only turns around a wall, and is no longer than the model's, apart from the little that
  straight legs add to a curve.
- Welding moves no edge by more than 0.002, and a character that fits inside a floor still does.

That a route through sketches is as short as one through the whole level is tested on random levels
too (src/sketch.tests). That a request gets the same route again, and promptly, is tested on the
detours in the table above.

Other tests send characters over slanted tiles that were kept in 32-bit floats, that overlap, or that
miss each other by up to 0.001, and over pinholes (tests/seams.tests). That sloppy outlines never
crash is tested on scribbles of every size. The C++ class is tested with several threads, and for
leaks. It turns a bug in the Stet library, or that library's running out of memory, into `aborted`.
The class's own `std::vector`s run out of memory as any of yours would, with `std::bad_alloc`.

## How it works

| File in src/ | Its job |
|-|-|
| weld, snap | Close the cracks between floors, and split outlines where they cross |
| triangulation, ground | Make a constrained Delaunay triangulation, and find its walkable part and the walls |
| corners | Find the corners that stick out, and look through the triangles for those in sight |
| body, search | Run A* over the tangents between circles around those corners |
| sketch | If that bogs down, search just the walls that get in the way, adding more until the route clears the rest |
| rings | Find a ring of walls and narrow gaps, so that a hopeless search can stop early |
| waypoints | Replace each arc with short legs around its outside |
| clipping, outlines | Check the finished route against the walls, and against the outlines |
| grid, box_tree | Exact geometry, and finding what's nearby |
