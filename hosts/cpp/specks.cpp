// Times approaches beside a speck, which is an outline whose corners all but coincide.
#include <unistd.h>

#include <cstdio>
#include <cstdlib>

#include "levels.hpp"

using namespace levels;

static void expect(bool is_true, const char *what) {
  if (is_true) return;
  std::printf("FAILED: %s\n", what);
  std::exit(1);
}

static double distance(Point a, Point b) { return std::hypot(a.x - b.x, a.y - b.y); }

static const Point center{500, 500};
static const Outline small_floor = box(0, 0, 1000, 1000), large_floor = box(-5e5, -5e5, 1e6, 1e6);
static double slowest = 0;

static Outline ring(int corners, double radius) {
  Outline outline;
  for (int i = 0; i < corners; i++) {
    const double angle = 2 * M_PI * i / corners;
    outline.push_back({center.x + radius * std::cos(angle), center.y + radius * std::sin(angle)});
  }
  return outline;
}

static Result<Approach> expect_prompt(const Outline &floor, const std::vector<Outline> &obstacles, Point start,
                                      Point goal, double width, double step_limit, double margin = 0) {
  const auto built = Level::build({floor}, obstacles);
  Result<Approach> found{Status::aborted};
  alarm(30);  // A call that hangs ends the program.
  const double time = least_milliseconds([&] { found = built.value.approach(start, goal, width, step_limit, margin); });
  slowest = std::max(slowest, time);
  if (time >= 50) std::printf("At width %g, it took %.0f ms.\n", width, time);
  expect(found || found.status == Status::start_blocked, "an approach is answered");
  expect(time < 50, "the approach is prompt");
  return found;
}

static void stops_short(const Outline &floor, Point start, double width) {
  const auto found = expect_prompt(floor, {ring(32, 0.001)}, start, center, width, 0);
  expect(found && !found.value.arrives, "it stops short");
  expect(std::abs(distance(found.value.waypoints.back(), center) - (width / 2 + 0.001)) < 0.002, "it touches the speck");
}

static void steps_away() {
  const Point start{500.002, 500};
  const auto found = expect_prompt(small_floor, {ring(32, 0.001)}, start, {100, 100}, 100, 100);
  expect(found && found.value.arrives, "it arrives");
  expect(std::abs(distance(found.value.waypoints.front(), start) - 49.999) < 0.002, "it steps just clear");
}

int main() {
  stops_short(small_floor, {100, 100}, 1);
  stops_short(small_floor, {100, 100}, 100);
  steps_away();
  stops_short(large_floor, {-300000, -200000}, 100000);
  std::printf("The slowest approach beside a speck took %.1f ms.\n", slowest);
}
