# walkways

A navigation library for a C++ game engine. Give it floor and obstacle outlines, and it triangulates
the walkable ground. Ask for a path by start, goal and character width, and you get the shortest way
that the character fits through, as waypoints that curve tightly around each corner. Barricades can
go up and come down during play.

```cpp
#include <cstdio>

#include "walkways.hpp"

int main() {
  const walkways::Outline yard = {{0, 0}, {20, 0}, {20, 10}, {0, 10}};
  const walkways::Outline wall = {{9, 0}, {11, 0}, {11, 8}, {9, 8}};
  auto built = walkways::Level::build({yard}, {wall});
  if (!built) return 1;
  walkways::Level &level = built.value;

  if (auto path = level.find_path({2, 2}, {18, 2}, 1.0)) {
    for (walkways::Point point : path.value) std::printf("%.2f %.2f\n", point.x, point.y);
  }

  auto barricade = level.raise_barricade({{9, 7}, {11, 7}, {11, 11}, {9, 11}});
  if (level.find_path({2, 2}, {18, 2}, 1.0).status == walkways::Status::no_way) std::puts("Shut out");
  if (barricade) level.lower_barricade(barricade.value);
}
```

## Building

```sh
stet release walkways.stet --lib c -o out
cc -O2 -c out/walkways_rt.c -o out/walkways_rt.o
c++ -std=c++17 -O2 -Iout -Ihosts/cpp hosts/cpp/demo.cpp out/walkways_rt.o out/libwalkways.a -pthread -o out/demo
out/demo out/routes.svg
```

The demo sends a rat, a knight and an ogre through a castle and a cave, and draws their routes in
out/routes.svg. Build your own program in the same way, with GCC or Clang.
[hosts/cpp/walkways.hpp](hosts/cpp/walkways.hpp) has every call and status.

## What to know

- **A character is a disc,** and the waypoints are for its center. It has to fit at the start and at
  the goal, or you get `start_blocked` or `goal_blocked`.
- **Paths touch the corners that they go around.** If your characters stray from their paths, or you
  keep positions in 32-bit floats, ask for a little more than the true width. If that gives
  `start_blocked`, ask again with the true one.
- **Outlines can be sloppy.** They may run either way, touch, overlap or cross themselves. An
  obstacle with two corners is a fence, and with one, a post.
- **Floors that nearly meet are welded.** A floor's corner within 0.001 of another corner or side
  is joined to it, which can move the floor's edge there by up to 0.002.
- **Units are yours,** though the small numbers here suit meters. Coordinates can be up to 1,000,000
  either way, and are rounded to a millionth. A gap that's exactly as wide as the character is wide
  enough. To allow for that, a path may overlap a wall by up to 0.00002.
- **Threads** may find paths on one level at once, but not while a barricade goes up or down.
  Leave each call a megabyte of stack if you can, though the demo runs in 128 KB.
- **A barricade rebuilds the level,** and doesn't change the paths that you already have.

Times in milliseconds on one core, from hosts/cpp/large_levels.cpp:

| Level | Corners | Build or barricade | Median path | Slowest of 50 |
|-|-:|-:|-:|-:|
| 64 rooms | 1,000 | 2 | 0.05 | 0.4 |
| 625 rooms | 10,000 | 17 | 0.5 | 6 |
| 6,400 rooms | 100,000 | 180 | 8 | 90 |
| 2,500 pillars in one hall | 10,000 | 13 | 6 | 60 |

## What's proved, and what isn't

**Checked on every call, by a check that's proved.** Before a path is returned, each leg is compared
with each wall in exact arithmetic. It's proved that if the check passes, no point of the path is
nearer to a wall than half the width, less 0.00001. If it ever failed, you'd get `aborted` and no
path. Finding the walls from the outlines is only tested. So is converting from and to your
coordinates, which puts your own start and goal back on the ends.

**Proved.** The ground is always what a fresh build from the floors, the obstacles and the standing
barricades would give, so a lowered barricade leaves no trace. Raising one adds just that one, under
an id that was never used before, and lowering removes just the one with that id. A barricade that's
refused, or an id that isn't up, changes nothing.

**Only tested.** These are compared with a separate, slow model (tests/model.tests), on random levels:

- The widest character that can get through gets a path, and one that's 0.0001 wider gets none.
- A path stays on the floor and clear of the outlines as you gave them, including barricades.
- A path only turns around a wall, and is no longer than the model's, apart from the little that
  straight legs add to a curve.

That sloppy outlines never crash is tested too, on scribbles of every size, as are welding and the
C++ class. That class turns a bug in the library, or its running out of memory, into `aborted`.

## How it works

| File in src/ | Its job |
|-|-|
| weld, snap | Close the cracks between floors, and split outlines where they cross |
| triangulation, ground | Make a constrained Delaunay triangulation, and find its walkable part and the walls |
| corners | Find the corners that stick out, and look through the triangles for those in sight |
| body, search | Run A* over the tangents between circles around those corners |
| waypoints | Replace each arc with short legs around its outside |
| clipping | Check the finished route |
| grid, box_tree | Exact geometry, and finding what's nearby |
