# walkways

This is a navigation library for a C++ game engine. You give it the outlines of a flat level's
floors and obstacles, and ask for paths by start, goal and character width. Each character gets the
shortest way that it fits through, so a rat takes the crack and an ogre goes around to the gate.
Barricades can go up and come down during play. Moving and drawing the characters is up to your
engine.

## Try it

This program is [hosts/cpp/example.cpp](hosts/cpp/example.cpp):

```cpp
#include <cstdio>

#include "walkways.hpp"

using namespace walkways;

int main() {
  // A wall runs most of the way across a yard.
  const Outline yard = {{0, 0}, {20, 0}, {20, 10}, {0, 10}};
  const Outline wall = {{9, 0}, {11, 0}, {11, 8}, {9, 8}};
  auto built = Level::build({yard}, {wall});
  if (!built) return 1;
  Level &level = built.value;

  // An ogre that's 1 wide goes around the wall to the player.
  const Point ogre{2, 2}, player{18, 2};
  const auto path = level.find_path(ogre, player, 1.0);
  for (Point point : path.value) std::printf("%.2f %.2f\n", point.x, point.y);

  // A barricade shuts the gap.
  const auto gate = level.raise_barricade({{9, 7}, {11, 7}, {11, 11}, {9, 11}});
  if (level.find_path(ogre, player, 1.0).status == Status::no_way) std::puts("There's no way.");

  // Now the ogre overlaps the yard's edge. It may step up to 2 to get clear, and then gives chase.
  const auto chase = level.approach({2, 0.3}, player, 1.0, 2.0);
  if (!chase) return 1;
  const Point first = chase.value.waypoints.front(), last = chase.value.waypoints.back();
  std::printf("It steps to (%g, %g), and %s at (%g, %g).\n", first.x, first.y,
              chase.value.arrives ? "arrives" : "stops short", last.x, last.y);

  level.lower_barricade(gate.value);
  if (level.find_path(ogre, player, 1.0)) std::puts("The way is open again.");
}
```

Build and run it from this folder. You need `stet`, and GCC or Clang.

```sh
stet build --lib c walkways.stet -o out
cc -O2 -c out/walkways_rt.c -o out/walkways_rt.o
c++ -std=c++17 -O2 -Iout -Ihosts/cpp hosts/cpp/example.cpp out/walkways_rt.o out/libwalkways.a -pthread -o out/example
out/example
```

It prints this:

```text
2.00 2.00
8.72 8.43
8.90 8.50
11.10 8.50
11.28 8.43
18.00 2.00
There's no way.
It steps to (2, 0.5), and stops short at (8.5, 2).
The way is open again.
```

Build your own program in the same way. When you ship it, change `stet build` to `stet release`,
which also runs the proofs and the tests. For a picture, build hosts/cpp/demo.cpp in place of the
example. It draws routes through a castle and a cave in routes.svg.

## The calls

[hosts/cpp/walkways.hpp](hosts/cpp/walkways.hpp) has every call and status, and [NOTES.md](NOTES.md)
has the fine rules.

- **`Level::build`** takes the outlines, which can be sloppy. They may run either way, touch,
  overlap or cross themselves. An obstacle with two corners is a fence, and with one, a post.
- **`find_path`** returns the waypoints for the center of a character, which is a disc. If the
  character doesn't fit at both ends, or no way is wide enough, it says so. The same request on the
  same ground always gets the same path.
- **`approach`** is for a chase, so call it a few times a second. If the character overlaps a wall,
  the route begins one straight step away, at the nearest spot where it fits, and you move it there.
  The rest is `find_path`'s route if there is one. Otherwise it stops short, at the reachable spot
  that's nearest the goal in a straight line, even if that's a long way around. The goal may be
  anywhere. You get `start_blocked` if no step within your limit gets the character clear.
- **A margin** is an optional last argument of both requests. Without one, a route touches the
  corners that it goes around. With one, it leaves that much spare room at each corner that has it,
  but never goes another way. So `level.find_path(ogre, player, 1.0, 0.25)` passes the example's
  wall at y = 8.75.
- **`raise_barricade` and `lower_barricade`** rebuild the level. They don't change the paths that
  you already have, so ask for those again.

## What to know

- **Units are yours,** though the small numbers here suit meters. Coordinates can be up to 1,000,000
  either way, and are rounded to a millionth. A gap that's exactly as wide as the character is wide
  enough. To allow for that, a path may overlap a wall by up to 0.00002.
- **Floors that come within 0.001 of each other are welded.** That's enough for corners that were
  kept in 32-bit floats, up to 8,000 from the origin. It can move a floor's edge outward by up to
  0.002.
- **A character that strays from its path can end up overlapping a wall,** and so can one whose
  position is kept in 32-bit floats. Use `approach` with a small step limit for those.
- **A step can come out on a barricade's far side.** If a barricade goes up on top of a character,
  that steps out by the nearest side, wherever it came from and wherever its goal is.
- **Threads** may find paths and approaches on one level at once, but not while a barricade goes up
  or down. Leave each call a megabyte of stack if you can.
- **A barricade's id is unique in the running program,** so any other level refuses it. If a plugin
  that you `dlopen` raises barricades too, link the game with `-rdynamic`, so that they share a
  counter.

## What can freeze a game

Among 625 rooms, a path usually takes under a millisecond. But **a call has no time limit,** and
these can take a second or more:

- A route is slow across a large town or wood if the character is wide for the gaps, or has to wind
  through the whole level. It can take 7 s to cross 100 by 100 blocks.
- A margin or a step limit that's as large as the level is slow, so give real ones.
- An approach is slow beside an outline of a thousand corners or more that's round or tiny.
- A floor that's a fan of triangles around one corner is slow to build. It takes about 0.3 s for
  1,000 triangles, and 30 s for 10,000. Hundreds of outlines that cross in one spot are slow too.

[TIMES.md](TIMES.md) has the measurements, and the other slow cases.

## What's proved, and what's only tested

The proofs are about the Stet library's calls that return, and not about the C++ class. They measure
on a grid of millionths, and it's proved that your coordinates and width are only rounded to that.

**These are checked on every call, by checks that are proved.** The search itself isn't proved. If
its answer ever failed a check, you'd get `aborted` and no path. The checks don't cover a margin.

- Along a route, the character's center stays half its width, less 0.000015, from every obstacle,
  every barricade that's up and the floor's edges. Both ends are outside those obstacles and
  barricades, and on the floor, to within a millionth in x and in y.
- A step starts on the floor, and is no longer than its limit plus a millionth. The center never
  touches the floor's edge, an obstacle or a barricade, except a barricade that it starts in or on.

Obstacles and barricades are checked against your own outlines. The floor is the one that the
library works out, so it's only tested that a character stays on the floors as you gave them.

**These are proved.**

- A route has at least two waypoints, and starts exactly at your start or at the end of its step. A
  path ends exactly at your goal, and so does an approach that says that it arrives.
- A level holds just the obstacles that you gave it, and your floors after welding.
- A coordinate is called bad only if it's out of range or isn't a number. A width, a limit or a
  margin is called bad only if it's negative or not finite.
- The ground is always what a fresh build would give, so a lowered barricade leaves no trace.
  Raising one adds just that one, under an id that the level never used before, and lowering removes
  just the one with that id. A refused barricade or an unknown id changes nothing.

**The rest is only tested.** Nothing proves that a character ever gets a route. Most of these are
compared with a separate, slow model (tests/model.tests) on random levels.

- The widest character that can get through gets a path, and a wider one is refused for the right
  reason. The path is taut, and is no longer than the model's, apart from what straight legs add to
  a curve.
- An approach gets as near as it can by the shortest walk. Its step is the shortest that's allowed,
  and keeps its distance from the walls.
- A margin never changes the way, and each corner gets the room that there is. A character that
  keeps asking again arrives. If the library couldn't lay a route with the margin, you'd get the one
  with none.
- Welding closes the seams, takes no ground away, and moves no edge by more than 0.002.
- Sloppy outlines never crash, and the shortcuts that a large search takes don't lengthen its route.
- The C++ class works with several threads, leaks nothing in calls that return, and never gives two
  levels the same id. It turns a bug in the Stet library, or that library's running out of memory,
  into `aborted`. Its own `std::vector`s can still throw `std::bad_alloc`.

To check all of this, run `stet prove --thorough`, and then `stet test --thorough --scripts`.

## How it works

The public calls and their claims are in walkways.stet.

| File in src/ | Its job |
|-|-|
| terrain | Hold the ground, and finish and check each route across it |
| weld, snap | Close the cracks between floors, and split outlines where they cross |
| triangulation, ground | Make a constrained Delaunay triangulation, and find its walkable part and the walls |
| corners | Find the corners that stick out, and look through the triangles for those in sight |
| body, search | Run A* over the tangents between circles around those corners |
| long_search | Take over a search that runs long, and look from each corner only as far as a leg could be needed |
| sketch | If that bogs down, search just the walls that get in the way, adding more until the route clears the rest |
| rings | Find a ring of walls and narrow gaps, so that a hopeless search can stop early |
| tracks, rests | List the spots where walls hold a character back from a target, nearest first |
| toward | Take the first of those that's in reach, for an approach that stops short |
| cuts, pieces, reach | Flood the triangles, to rule out the spots that aren't in reach |
| steps | Say where a step may start, and find the shortest that no wall is in the way of |
| margins | Ease the route out from the corners, as far as there's room |
| pegs, band | Find how wide a berth each corner beside a route can have, and pull it taut around those |
| waypoints | Replace each arc with short legs around its outside |
| clipping, outlines | Check the finished route against the walls, and against the outlines |
| allowances | List the allowances for rounding, and what they add up to |
| grid, box_tree | Do exact geometry, and find what's nearby |
