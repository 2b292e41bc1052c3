// Times approaches in large levels, against the exact requests that they stand in for.
#include <cstdio>

#include "levels.hpp"
#include "timing.hpp"

using namespace levels;

static Level built(const Plan &plan) {
  auto level = Level::build(plan.floors, plan.obstacles);
  expect(bool(level), "the level is built");
  return std::move(level.value);
}

// `exact` is the time of find_path's refusal and of its route between the approach's ends, together.
struct Timed {
  Result<Approach> found;
  double time, exact;
};

static Timed timed(const Level &level, Point start, Point goal, double width, double step_limit) {
  Timed timed{level.approach(start, goal, width, step_limit), 0, 0};
  expect(timed.found || timed.found.status == Status::start_blocked, "an approach is answered");
  const std::vector<Point> &route = timed.found.value.waypoints;
  timed.time = least_milliseconds([&] {
    expect(are_the_same(level.approach(start, goal, width, step_limit).value.waypoints, route),
           "the same approach gets the same answer");
  });

  timed.exact = least_milliseconds([&] {
    if (level.find_path(start, goal, width) || route.empty()) return;
    expect(bool(level.find_path(route.front(), route.back(), width)), "the exact request accepts both ends");
  });
  return timed;
}

// The limit is a multiple of the exact requests' time, so that it suits any machine. Each is about
// twice what was measured, or more.
static Approach expect_prompt(const char *name, const Level &level, Point start, Point goal, double width,
                              double times_exact, double step_limit = 0) {
  const Timed chase = timed(level, start, goal, width, step_limit);
  std::printf("%-44s %8.2f %8.2f\n", name, chase.time, chase.exact);
  expect(chase.found && chase.time < times_exact * chase.exact, "the approach is prompt");
  return chase.found.value;
}

static void expect_stop(const Approach &approach, Point end) {
  expect(!approach.arrives && distance(approach.waypoints.back(), end) < 0.001, "it stops at the nearest spot");
}

static void through_the_wood() {
  Plan plan{"wood", 350, {box(0, 0, 350, 350)}, trees(8)};
  plan.obstacles.push_back(box(174.5, 0, 1, 348.5));
  const Level level = built(plan);
  const Point start{150, 1};
  expect_stop(expect_prompt("wood, a player who hugs the edge", level, start, {155, 0.1}, 0.8, 5), {155, 0.4});

  const Approach around = expect_prompt("wood, the same beyond the wall", level, start, {200, 0.1}, 0.8, 4);
  expect_stop(around, {200, 0.4});
  expect(std::abs(length_of(around.waypoints) - 699.9) < 0.05, "it takes the shortest way around");

  expect_stop(expect_prompt("wood, too wide for the gate", level, start, {200, 1}, 1.6, 10), {173.7, 1});

  const Outline &tree = plan.obstacles[50 * 30];
  const Point middle{tree[2].x, tree[0].y};
  expect(!expect_prompt("wood, a tie around a tree beyond the wall", level, start, middle, 0.8, 4).arrives,
         "it stops short");
}

// Adds a closet whose door is 0.5 wide, between the end of one fence and the middle of another.
static void add_closet(Plan &plan, double x, double y) {
  for (const Outline &fence : {Outline{{x, y}, {x + 4, y}}, {{x + 4, y}, {x + 4, y + 4}},
                               {{x + 4, y + 4}, {x - 1, y + 4}}, {{x, y}, {x, y + 3.5}}}) {
    plan.obstacles.push_back(fence);
  }
}

// The rooms are turned, so that no wall is upright.
static void among_many_rooms() {
  Plan plan = rooms(80);
  add_closet(plan, 404, 403);
  const Rotation turn{0.8, 0.6};
  Level level = built(turned(plan, turn));
  const Point start = turn({402, 402});
  expect(expect_prompt("rooms, a plain arrival", level, start, turn({408, 401.5}), 1, 2).arrives, "it arrives");
  expect_stop(expect_prompt("rooms, a player who hugs a wall", level, start, turn({409.9, 401.5}), 1, 5),
              turn({409.5, 401.5}));
  expect_stop(expect_prompt("rooms, a player in a closet", level, start, turn({407.7, 406.6}), 1, 10),
              turn({408.5, 406.6}));
  expect_stop(expect_prompt("rooms, shut in that closet", level, turn({406, 405}), turn({795, 795}), 1, 15),
              turn({407.5, 406.5}));

  expect(bool(level.raise_barricade(turn(box(401, 401, 2, 2)))), "a barricade goes up");
  const Approach out =
      expect_prompt("rooms, a step out of a barricade", level, start, turn({401.5, 405}), 1, 10, 1e9);
  expect(out.arrives && std::abs(distance(start, out.waypoints[0]) - 1.5) < 0.001, "it steps out and arrives");

  expect(bool(level.raise_barricade({turn({0, 394}), turn({800, 394})})), "a barricade goes up");
  expect_stop(expect_prompt("rooms, cut in two", level, turn({402, 395}), turn({402.5, 5}), 0.3, 10),
              turn({402.5, 394.15}));
}

// Each post is too near the wall to pass behind, and so is the end of the fence.
static void along_a_row_of_posts() {
  Plan plan{"row", 1000, {box(0, 0, 1000, 50)}, {{{500.5, 0.9}, {500.5, 50}}}};
  for (int i = 0; i < 500; i++) plan.obstacles.push_back({{2.0 * i + 1, 0.9}});
  expect_stop(expect_prompt("500 posts along a wall", built(plan), {490, 20}, {510, 20}, 1, 10), {500, 20});
}

// Rooms that are laid like bricks, so that each door is between a wall's end and another's middle.
static Plan bricks(int side) {
  Plan plan{"bricks", 10.0 * side, {box(0, 0, 10 * side, 10 * side)}, {}};
  for (int i = 0; i < side * side; i++) {
    const double x = i % side * 10 + i / side % 2 * 5, y = i / side * 10, door = up_to(3);
    plan.obstacles.push_back(box(x, y + door, 0.5, 10 - door));
    plan.obstacles.push_back(box(x - 2, y, 10 - up_to(3), 0.5));
  }
  return plan;
}

// These are all requests that find_path refuses. Some of the goals are off the floor.
static void at_random(const Plan &plan, double times_exact) {
  const Level level = built(plan);
  std::vector<double> times, ratios;
  while (times.size() < 50) {
    const Point start{up_to(plan.size), up_to(plan.size)};
    const Point goal{up_to(1.2 * plan.size) - 0.1 * plan.size, up_to(1.2 * plan.size) - 0.1 * plan.size};
    const double width = 1.2 + up_to(1.4);
    if (level.find_path(start, goal, width)) continue;

    const Timed chase = timed(level, start, goal, width, 2);
    if (!chase.found) continue;
    times.push_back(chase.time);
    ratios.push_back(chase.time / chase.exact);
  }

  std::sort(times.begin(), times.end());
  std::sort(ratios.begin(), ratios.end());
  std::printf("%-9s %6.0f %8.2f %8.2f %13.1f %14.1f\n", plan.name, plan.size, times[25], times.back(), ratios[25],
              ratios.back());
  expect(ratios[25] < times_exact, "an approach is usually prompt");
}

int main() {
  std::puts("Times are in milliseconds.");
  std::puts("chase                                        approach    exact");
  through_the_wood();
  among_many_rooms();
  along_a_row_of_posts();

  std::puts("level       size   median  slowest  median ratio  highest ratio");
  for (int side : {5, 25, 80}) at_random(rooms(side), 10);
  at_random(bricks(25), 25);
  at_random(pillars(16), 6);
  at_random(tiles(100), 6);
  at_random(scribble(100), 6);
  at_random(tower(2000), 30);
}
