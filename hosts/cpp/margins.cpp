// Times requests with a margin in large levels, against the same requests without one.
#include <cstdio>

#include "levels.hpp"
#include "timing.hpp"

using namespace levels;

// An approach that arrives with no step is just find_path, so this times both kinds of request. The
// limit is on the median ratio, and is about twice what was measured, or more.
static void at_random(const Plan &plan, double margin, double times_bare) {
  const auto built = Level::build(plan.floors, plan.obstacles);
  expect(bool(built), "the level is built");

  std::vector<double> times, ratios;
  while (times.size() < 30) {
    const Point start{up_to(plan.size), up_to(plan.size)}, goal{up_to(plan.size), up_to(plan.size)};
    const double width = 0.2 + up_to(1.3);
    Result<Approach> bare{Status::aborted}, roomy{Status::aborted};
    const double without = least_milliseconds([&] { bare = built.value.approach(start, goal, width, 1); });
    const double with = least_milliseconds([&] { roomy = built.value.approach(start, goal, width, 1, margin); });
    expect(roomy.status == bare.status && bare.status != Status::aborted, "the margin doesn't change the status");
    if (!bare) continue;

    const std::vector<Point> &a = bare.value.waypoints, &b = roomy.value.waypoints;
    expect(is_same(a.front(), b.front()) && is_same(a.back(), b.back()), "the margin doesn't change the ends");
    times.push_back(with);
    ratios.push_back(with / without);
  }

  std::sort(times.begin(), times.end());
  std::sort(ratios.begin(), ratios.end());
  std::printf("%-9s %6.0f %7g %8.2f %8.2f %13.1f %14.1f\n", plan.name, plan.size, margin, times[15], times.back(),
              ratios[15], ratios.back());
  expect(ratios[15] < times_bare, "a request with a margin is usually prompt");
}

int main() {
  std::puts("Times are in milliseconds.");
  std::puts("level       size  margin   median  slowest  median ratio  highest ratio");
  const Plan wood{"wood", 350, {box(0, 0, 350, 350)}, trees(8)};
  for (const Plan &plan : {rooms(8), rooms(25), pillars(16), wood, tiles(100), scribble(100), tower(2000)}) {
    at_random(plan, 0.25, 5);
    at_random(plan, 1, 12);
  }
  at_random(rooms(80), 0.25, 5);

  // With a margin like this, every corner in sight has a say.
  at_random(rooms(25), 1e308, 30);
}
