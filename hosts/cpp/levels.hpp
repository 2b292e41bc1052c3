// Large made-up levels for the programs that time the library.
#pragma once

#include <algorithm>
#include <cmath>
#include <random>

#include "geometry.hpp"

namespace levels {

using namespace geometry;

struct Plan {
  const char *name;
  double size;
  std::vector<Outline> floors, obstacles;
};

inline std::mt19937_64 dice(1);

inline double up_to(double limit) { return limit * static_cast<double>(dice() >> 11) * 0x1p-53; }

inline double between(double low, double high) { return low + up_to(high - low); }

inline Plan turned(const Plan &plan, Rotation turn) {
  return {plan.name, plan.size, turn(plan.floors), turn(plan.obstacles)};
}

// Rooms that are 10 across. Most walls have a door, of any width up to 3.
inline Plan rooms(int side) {
  Plan plan{"rooms", 10.0 * side, {box(0, 0, 10 * side, 10 * side)}, {}};
  for (int i = 0; i < side * side; i++) {
    const double x = i % side * 10, y = i / side * 10;
    const double at = 1 + up_to(5), door = std::max(up_to(3.5) - 0.5, 0.0);
    plan.obstacles.push_back(box(x, y, at, 0.5));
    plan.obstacles.push_back(box(x + at + door, y, 10 - at - door, 0.5));
    const double other_at = 1 + up_to(5), other_door = std::max(up_to(3.5) - 0.5, 0.0);
    plan.obstacles.push_back(box(x, y, 0.5, other_at));
    plan.obstacles.push_back(box(x, y + other_at + other_door, 0.5, 10 - other_at - other_door));
  }
  return plan;
}

// Long lines of sight, and many corners in line.
inline Plan pillars(int side) {
  Plan plan{"pillars", 5.0 * side, {box(0, 0, 5 * side, 5 * side)}, {}};
  for (int i = 0; i < side * side; i++) plan.obstacles.push_back(box(i % side * 5 + 2, i / side * 5 + 2, 1, 1));
  return plan;
}

// Square blocks that are 10 apart, with streets between and around them. Each side of each block is
// moved at random by up to `jitter`.
inline Plan town(int side, double street = 3, double jitter = 0) {
  const double size = 10 * side + street;
  Plan plan{"town", size, {box(0, 0, size, size)}, {}};
  const auto moved = [&](double at) { return at + up_to(2 * jitter) - jitter; };
  for (int i = 0; i < side * side; i++) {
    const double x = i / side * 10, y = i % side * 10;
    const double left = moved(x + street), bottom = moved(y + street), right = moved(x + 10), top = moved(y + 10);
    plan.obstacles.push_back(box(left, bottom, right - left, top - bottom));
  }
  return plan;
}

// A floor for each tile, with some missing.
inline Plan tiles(int side) {
  Plan plan{"tiles", 2.0 * side, {}, {}};
  for (int i = 0; i < side * side; i++) {
    if (up_to(1) < 0.8) plan.floors.push_back(box(i % side * 2, i / side * 2, 2, 2));
  }
  return plan;
}

// One floor and one obstacle, which each cross themselves thousands of times.
inline Plan scribble(int corners) {
  Plan plan{"scribble", 1000, {{}}, {{}}};
  for (int i = 0; i < corners; i++) plan.floors[0].push_back({up_to(1000), up_to(1000)});
  for (int i = 0; i < corners; i++) plan.obstacles[0].push_back({up_to(300), up_to(300)});
  return plan;
}

// A round tower in a round yard, with all of their corners on two circles.
inline Plan tower(int corners) {
  return {"tower", 100, {ring({50, 50}, 50, corners)}, {ring({50, 50}, 20, corners)}};
}

// Long fences, side by side, whose ends are in two rows.
inline Plan fences(int count) {
  Plan plan{"fences", 100, {box(0, 0, 100, 100)}, {}};
  for (int i = 0; i < count; i++) plan.obstacles.push_back({{3 + i * 0.01, 3}, {50 + i * 0.01, 90}});
  return plan;
}

// Returns 2,500 trees with this many corners each. A tree with one corner is a post.
inline std::vector<Outline> trees(int corners) {
  std::vector<Outline> trees(2500);
  for (int k = 0; k < 2500; k++) {
    const double x = 7 * (k / 50) + 2 + k * k % 31 / 10.0, y = 7 * (k % 50) + 2 + k * k % 29 / 10.0;
    trees[k] = ring({x, y}, corners == 1 ? 0 : 0.5, corners);
  }
  return trees;
}

}  // namespace levels
