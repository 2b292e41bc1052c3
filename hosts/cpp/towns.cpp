// Sends characters across towns, where every corner sees hundreds of others down the streets.
#include <sys/resource.h>

#include <cstdio>

#include "levels.hpp"
#include "timing.hpp"

using namespace levels;

// The time allowed is a multiple of the build's, so that it suits any machine and any size of town.
// Returns the route's length.
static double expect_prompt(const char *name, const Plan &plan, Point start, Point goal, double width,
                            double builds) {
  Result<Level> built{Status::aborted};
  const double build = least_milliseconds([&] { built = Level::build(plan.floors, plan.obstacles); });
  Result<std::vector<Point>> path{Status::aborted};
  const double time = least_milliseconds([&] { path = built.value.find_path(start, goal, width); });
  expect(bool(path), "there's a route");

  const double length = length_of(path.value);
  std::printf("%-18s %7zu %6.2f %9.2f %8.1f %8.1f\n", name, plan.obstacles.size(), width, length, build, time);
  expect(time < builds * build, "the answer is prompt");
  return length;
}

static void corner_to_corner(int side, double width, double jitter, double shortest) {
  const Point goal{10 * side + 1.5, 10 * side + 1.5};
  const char *name = jitter > 0 ? "uneven blocks" : "square blocks";
  const double length = expect_prompt(name, town(side, 3, jitter), {1.5, 1.5}, goal, width, 15);
  expect(std::abs(length - shortest) < 0.05, "the route is the shortest");
}

// The town is at any slant and has streets of any width. The route is between crossroads on its two
// sides, and may have to go around a wall that runs nearly all the way across.
static void at_random(bool has_wall) {
  const int side = 80;
  const double street = 1 + up_to(3), angle = up_to(2 * M_PI), width = up_to(street / 2);
  Plan plan = town(side, street, up_to(1) < 0.5 ? 0 : up_to(street / 10));
  if (has_wall) plan.obstacles.push_back(box(5 * side + 6, 0, 1, 10 * side - 2));
  const auto crossroads = [&](int column) {
    return Point{10 * column + street / 2, 10 * std::floor(up_to(side)) + street / 2};
  };
  const Rotation turn = Rotation::by(angle);
  const Outline ends = turn(Outline{crossroads(0), crossroads(side)});
  expect_prompt(has_wall ? "any, around a wall" : "any", turned(plan, turn), ends[0], ends[1], width,
                has_wall ? 30 : 20);
}

int main() {
  std::puts("Times are in milliseconds.");
  std::puts("town                blocks  width    length    build     path");
  corner_to_corner(100, 1, 0.3, 1614.84);
  corner_to_corner(4, 1, 0, 66.3);
  corner_to_corner(100, 1, 0, 1615.19);
  corner_to_corner(100, 0, 0, 1525.19);
  corner_to_corner(200, 1, 0, 3228.6);
  for (int i = 0; i < 12; i++) at_random(i % 3 == 2);

  rusage usage;
  getrusage(RUSAGE_SELF, &usage);
  std::printf("The most memory in use was %ld MB.\n", usage.ru_maxrss / 1024);
  expect(usage.ru_maxrss < 1024 * 1024, "the largest town fits in 1 GB");
}
