// Runs large and hostile levels through the built library, and prints how long the calls take.
#include <algorithm>
#include <cmath>
#include <cstdio>

#include "levels.hpp"
#include "timing.hpp"

using namespace levels;

static void run(const Plan &plan) {
  Result<Level> built{Status::aborted};
  const double build = milliseconds([&] { built = Level::build(plan.floors, plan.obstacles); });
  expect(bool(built), "the level is built");
  Level &level = built.value;

  // Each request is between two places where the character fits.
  std::vector<double> times;
  int routes = 0;
  while (times.size() < 50) {
    const Point start{up_to(plan.size), up_to(plan.size)}, goal{up_to(plan.size), up_to(plan.size)};
    const double width = 0.2 + up_to(1.8);
    Status status{};
    const double time = milliseconds([&] { status = level.find_path(start, goal, width).status; });
    if (status == Status::start_blocked || status == Status::goal_blocked) continue;
    expect(status == Status::ok || status == Status::no_way, "a request is answered");
    expect(level.find_path(goal, start, width).status == status, "the way back gets the same answer");
    routes += status == Status::ok;
    times.push_back(time);
  }
  std::sort(times.begin(), times.end());

  const Outline across = box(-1, plan.size / 2, plan.size + 2, 0.1);
  const double barricade = milliseconds([&] { expect(bool(level.raise_barricade(across)), "a barricade goes up"); });
  int refusals = 0;
  double refusal = 0;
  while (refusals < 5) {
    const Point start{up_to(plan.size), up_to(plan.size / 2)}, goal{up_to(plan.size), plan.size - up_to(plan.size / 2)};
    Status status{};
    refusal = std::max(refusal, milliseconds([&] { status = level.find_path(start, goal, 0.5).status; }));
    expect(status != Status::ok && status != Status::aborted, "nobody gets past the barricade");
    refusals += status == Status::no_way;
  }

  std::size_t corners = 0;
  for (const Outline &outline : plan.floors) corners += outline.size();
  for (const Outline &outline : plan.obstacles) corners += outline.size();
  std::printf("%-9s %8zu %8.2f %10.2f %8.2f %8.2f %8.2f %7d\n", plan.name, corners, build, barricade,
              times[times.size() / 2], times.back(), refusal, routes);
}

// A slanted square of staggered bricks, each of which the engine has placed in 32-bit floats and
// grown by up to `overlap`. A character that all but fills it would be stopped by any crack.
static void cross_paving(int side, double overlap) {
  const auto placed = [](float x, float y) { return Point{0.8f * x - 0.6f * y + 300, 0.6f * x + 0.8f * y - 700}; };
  std::vector<Outline> bricks;
  for (int i = 0; i < side * side; i++) {
    const double x = i % side * 2 + i / side % 2, y = i / side * 2, grown = up_to(overlap);
    bricks.push_back(box(x - grown, y - grown, 2 + 2 * grown, 2 + 2 * grown));
    for (Point &corner : bricks.back()) corner = placed(corner.x, corner.y);
  }

  Result<Level> built{Status::aborted};
  const double build = milliseconds([&] { built = Level::build(bricks, {}); });
  const auto path = built.value.find_path(placed(side, side), placed(side + 1, side), 2 * side - 2.1);
  expect(path && path.value.size() == 2, "the paving has no cracks");
  std::printf("%-9s %8zu %8.2f\n", "paving", 4 * bricks.size(), build);
}

// A field that's 250 across, with room for a barrier down its middle. It has 2,500 posts or trees,
// with this many corners each.
static Plan field(int corners) {
  Plan plan{"field", 250, {box(0, 0, 250, 250)}, std::vector<Outline>(2500)};
  for (int i = 0; i < 2500; i++) {
    const double x = i % 2 * 130 + up_to(120), y = up_to(250);
    plan.obstacles[i] = ring({x, y}, 0.1, corners);
  }
  return plan;
}

// Slanted fences down the middle of the field. Each stops less than 1.5 short of a crosspiece or
// the field's side, at both ends.
static std::vector<Outline> gapped_fences(int count) {
  std::vector<Outline> barrier;
  for (int i = 0; i < count; i++) {
    const double bottom = 250.0 * i / count, top = 250.0 * (i + 1) / count;
    barrier.push_back({{123, top}, {127, top}});
    barrier.push_back({{124 + up_to(2), bottom + up_to(1.4999)}, {124 + up_to(2), top - 1.4999}});
  }
  return barrier;
}

// The time allowed is a multiple of the build's, so that it suits any machine. A search that tries
// every corner takes over 100 times as long as the build.
static void expect_prompt_refusal(const char *name, Plan plan, const std::vector<Outline> &barrier) {
  plan.obstacles.insert(plan.obstacles.end(), barrier.begin(), barrier.end());

  Result<Level> built{Status::aborted};
  const double build = milliseconds([&] { built = Level::build(plan.floors, plan.obstacles); });
  Status status{};
  const double refusal = milliseconds([&] { status = built.value.find_path({122, 125}, {128, 125}, 1.5).status; });
  std::printf("%-9s %17.2f %37.2f\n", name, build, refusal);
  expect(status == Status::no_way, "the ogre doesn't fit through");
  expect(refusal < 50 * build, "the ogre is told so promptly");
}

int main() {
  std::puts("Times are in milliseconds. Each level gets 50 requests, and is then cut in two.");
  std::puts("level      corners    build  barricade   median  slowest  cut off  routes");
  for (int side : {8, 25, 80}) run(rooms(side));
  for (int side : {16, 50}) run(pillars(side));
  run(tiles(100));
  run(scribble(400));
  run(fences(500));
  for (int corners : {100, 2000}) run(tower(corners));
  for (double overlap : {0.0, 0.001}) cross_paving(100, overlap);
  for (int count : {1, 3, 10, 40}) expect_prompt_refusal("gaps", field(1), gapped_fences(count));
  for (int corners : {1, 6}) expect_prompt_refusal("side door", field(corners), {box(125, 1, 0.5, 250)});
}
