// Times approaches beside a speck, which is an outline whose corners all but coincide.
#include <unistd.h>

#include <cstdio>

#include "levels.hpp"
#include "timing.hpp"

using namespace levels;

static const Point center{500, 500};
static const Outline small_floor = box(0, 0, 1000, 1000), large_floor = box(-5e5, -5e5, 1e6, 1e6);
static double slowest = 0;

static Result<Approach> expect_prompt(const Outline &floor, const std::vector<Outline> &obstacles, Point start,
                                      Point goal, double width, double step_limit, double margin = 0) {
  const auto built = Level::build({floor}, obstacles);
  Result<Approach> found{Status::aborted};
  alarm(30);  // A call that hangs ends the program.
  const double time = least_milliseconds([&] { found = built.value.approach(start, goal, width, step_limit, margin); });
  slowest = std::max(slowest, time);
  if (time >= 50) std::printf("At width %g, it took %.0f ms.\n", width, time);
  expect(found || found.status == Status::start_blocked, "an approach is answered");
  expect(time < 50, "the approach is prompt");
  return found;
}

static void stops_short(const Outline &floor, Point start, double width) {
  const auto found = expect_prompt(floor, {ring(center, 0.001, 32)}, start, center, width, 0);
  expect(found && !found.value.arrives, "it stops short");
  expect(std::abs(distance(found.value.waypoints.back(), center) - (width / 2 + 0.001)) < 0.002, "it touches the speck");
}

static void steps_away() {
  const Point start{500.002, 500};
  const auto found = expect_prompt(small_floor, {ring(center, 0.001, 32)}, start, {100, 100}, 100, 100);
  expect(found && found.value.arrives, "it arrives");
  expect(std::abs(distance(found.value.waypoints.front(), start) - 49.999) < 0.002, "it steps just clear");
}

static Point near_center(double reach) { return {center.x + up_to(2 * reach) - reach, center.y + up_to(2 * reach) - reach}; }

static Point around_center(double radius) {
  const double angle = up_to(2 * M_PI);
  return {center.x + radius * std::cos(angle), center.y + radius * std::sin(angle)};
}

// Returns a ring, a scribble, a fence that ends in one, a cluster of posts or a sheaf of fences.
static std::vector<Outline> any_speck(int kind, double size) {
  // Each two fences may cross, so a sheaf has many more corners than this.
  const int corners = 2 + up_to(kind == 4 ? 10 : 40);
  if (kind == 0) return {ring(center, size, corners)};

  const Point far = around_center(std::pow(10, up_to(5)));
  std::vector<Outline> outlines(kind < 3 ? 1 : corners);
  for (int i = 0; i < corners; i++) outlines[kind < 3 ? 0 : i].push_back(near_center(size));
  for (Outline &outline : outlines) {
    if (kind == 2 || kind == 4) outline.push_back({far.x + up_to(size), far.y + up_to(size)});
  }
  return outlines;
}

// Each end is in the speck, beside it, within the character's reach of it or clear of it.
static void at_random(int kind) {
  const double size = std::pow(10, -2 - up_to(3.7)), width = std::pow(10, up_to(9.3) - 4);
  const auto any_end = [&] {
    const double reach[] = {0, size, 4 * size, width / 2};
    const int which = up_to(6);
    return which < 4 ? near_center(reach[which]) : around_center(width * (0.6 + up_to(1)) + 2 * size);
  };

  const std::vector<Outline> speck = any_speck(kind, size);
  const Point start = any_end(), goal = any_end();
  (void)expect_prompt(large_floor, speck, start, goal, width, 1e9, up_to(1) < 0.25 ? up_to(2 * width) : 0);
}

int main() {
  stops_short(small_floor, {100, 100}, 1);
  stops_short(small_floor, {100, 100}, 100);
  steps_away();
  stops_short(large_floor, {-300000, -200000}, 100000);
  for (int i = 0; i < 500; i++) at_random(i % 5);
  std::printf("The slowest approach beside a speck took %.1f ms.\n", slowest);
}
