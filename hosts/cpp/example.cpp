#include <cstdio>

#include "walkways.hpp"

using namespace walkways;

int main() {
  // A wall runs most of the way across a yard.
  const Outline yard = {{0, 0}, {20, 0}, {20, 10}, {0, 10}};
  const Outline wall = {{9, 0}, {11, 0}, {11, 8}, {9, 8}};
  auto built = Level::build({yard}, {wall});
  if (!built) return 1;
  Level &level = built.value;

  // An ogre that's 1 wide goes around the wall to the player.
  const Point ogre{2, 2}, player{18, 2};
  const auto path = level.find_path(ogre, player, 1.0);
  for (Point point : path.value) std::printf("%.2f %.2f\n", point.x, point.y);

  // A barricade shuts the gap.
  const auto gate = level.raise_barricade({{9, 7}, {11, 7}, {11, 11}, {9, 11}});
  if (level.find_path(ogre, player, 1.0).status == Status::no_way) std::puts("There's no way.");

  // Now the ogre overlaps the yard's edge. It may step up to 2 to get clear, and then gives chase.
  const auto chase = level.approach({2, 0.3}, player, 1.0, 2.0);
  if (!chase) return 1;
  const Point first = chase.value.waypoints.front(), last = chase.value.waypoints.back();
  std::printf("It steps to (%g, %g), and %s at (%g, %g).\n", first.x, first.y,
              chase.value.arrives ? "arrives" : "stops short", last.x, last.y);

  level.lower_barricade(gate.value);
  if (level.find_path(ogre, player, 1.0)) std::puts("The way is open again.");
}
