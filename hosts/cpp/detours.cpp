// Sends characters the long way through open woods, and checks that they're answered promptly.
#include <cmath>
#include <cstdio>
#include <string>

#include "levels.hpp"
#include "timing.hpp"

using namespace levels;

using Path = Result<std::vector<Point>>;

static Level wood(std::vector<Outline> obstacles, const std::vector<Outline> &walls = {}) {
  obstacles.insert(obstacles.end(), walls.begin(), walls.end());
  auto built = Level::build({rectangle(0, 0, 350, 350)}, obstacles);
  expect(bool(built), "the level is built");
  return std::move(built.value);
}

static bool is_same_answer(const Path &a, const Path &b) {
  return a.status == b.status && are_the_same(a.value, b.value);
}

// The time allowed is a multiple of this, so that it suits any machine. A search that tries every
// corner takes 15 to 200 times as long.
static const double build_time = least_milliseconds([] { wood(trees(8)); });

static Path expect_prompt(const std::string &name, const Level &level, Point start, Point goal, double width,
                          double builds) {
  const Path first = level.find_path(start, goal, width);
  const double time = least_milliseconds([&] {
    expect(is_same_answer(level.find_path(start, goal, width), first), "the same request gets the same route");
  });
  std::printf("%-26s %5.2f %8.1f %8.1f\n", name.c_str(), width, length_of(first.value), time);
  expect(time < builds * build_time, "the answer is prompt");
  return first;
}

// The lengths are those of the shortest routes.
static void around_a_wall(const std::string &name, int corners, double shortest) {
  const Level level = wood(trees(corners), {rectangle(174.5, 0, 175.5, 348.5)});
  const Path path = expect_prompt(name + ", one wall", level, {150, 1}, {200, 1}, 0.8, 4);
  expect(path && std::abs(length_of(path.value) - shortest) < 0.0001, "the way around the wall is the shortest");
  expect(bool(expect_prompt(name + ", exact fit", level, {150, 1}, {200, 1}, 1.5, 8)), "the gate is wide enough");
  expect(expect_prompt(name + ", too wide", level, {150, 1}, {200, 1}, 1.6, 1).status == Status::no_way,
         "the gate is too narrow");
}

static void around_two_barricades(const std::string &name, int corners, double shortest) {
  Level level = wood(trees(corners));
  const Path before = level.find_path({100, 1}, {250, 349}, 0.8);
  const auto first = level.raise_barricade(rectangle(118.5, 0, 119.5, 348.5));
  const auto second = level.raise_barricade(rectangle(230.5, 1.5, 231.5, 350));
  const Path path = expect_prompt(name + ", two barricades", level, {100, 1}, {250, 349}, 0.8, 4);
  expect(path && std::abs(length_of(path.value) - shortest) < 0.0001, "the way around the barricades is the shortest");

  expect(level.lower_barricade(first.value) == Status::ok && level.lower_barricade(second.value) == Status::ok,
         "the barricades come down");
  expect(before && is_same_answer(level.find_path({100, 1}, {250, 349}, 0.8), before), "they leave no trace");
}

// Its posts are nearly in line, and too close together to pass between.
static void around_a_palisade(const std::string &name, int corners, double shortest, double builds) {
  std::vector<Outline> posts;
  for (double y = 0; y < 345; y += 0.5) posts.push_back({{175 + 0.1 * std::sin(y), y}});
  const Path path = expect_prompt(name + ", palisade", wood(trees(corners), posts), {150, 1}, {200, 1}, 0.8, builds);
  expect(path && std::abs(length_of(path.value) - shortest) < 0.0001, "the way around the palisade is the shortest");
}

// The giant is over half as wide as the trees are apart, so few of them can be left out of a sketch.
static void with_a_giant(const std::string &name, int corners, double shortest) {
  const Level level = wood(trees(corners), {rectangle(174.5, 0, 175.5, 340)});
  const Path path = expect_prompt(name + ", giant", level, {147, 7}, {203, 7}, 4, 60);
  expect(path && std::abs(length_of(path.value) - shortest) < 0.0001, "the giant's way is the shortest");
}

// Returns a barrier from the wood's bottom side nearly to its top, at any slant. It's made of this
// many pieces, whose joints wander, and it's a fence if it has no thickness.
static std::vector<Outline> barrier(int pieces, double thickness) {
  const double bottom = between(140, 210), top = between(50, 300);
  std::vector<Outline> found;
  Point from{bottom, -1};
  for (int i = 1; i <= pieces; i++) {
    const Point to{bottom + (top - bottom) * i / pieces + between(-1, 1), 346.0 * i / pieces};
    found.push_back({from, to, {to.x + thickness, to.y}, {from.x + thickness, from.y}});
    from = to;
  }
  return found;
}

static void around_any_barrier(int corners, int pieces, double thickness) {
  const double angle = between(0, 2 * M_PI), width = between(0, 1.2);
  const Rotation turn = Rotation::by(angle);

  // The barrier's last piece is a barricade.
  std::vector<Outline> obstacles = trees(corners);
  for (const Outline &piece : barrier(pieces, thickness)) obstacles.push_back(piece);
  obstacles = turn(obstacles);
  Level level = Level::build({turn(rectangle(0, 0, 350, 350))}, {obstacles.begin(), obstacles.end() - 1}).value;
  expect(bool(level.raise_barricade(obstacles.back())), "the barricade goes up");

  const Outline ends = turn(Outline{{between(1, 120), 0.7}, {between(230, 349), 0.7}});
  const std::string name = std::string(corners == 1 ? "field, " : "wood, ") + (thickness > 0 ? "wall" : "fence") +
                           " of " + std::to_string(pieces);
  const Path there = expect_prompt(name, level, ends[0], ends[1], width, 4);
  const Path back = level.find_path(ends[1], ends[0], width);
  expect(there && back && length_of(there.value) > 690, "there's a way around");
  expect(std::abs(length_of(there.value) - length_of(back.value)) < 0.001, "the way back is as long");
}

// Sixteen woods, side by side. The whole level's search is a long one here, and must still leave
// time for sketches.
static void through_a_forest() {
  std::vector<Outline> obstacles{rectangle(699.5, 0, 700.5, 1398.5)};
  for (int i = 0; i < 16; i++) {
    for (Outline tree : trees(8)) {
      const double dx = 350 * (i % 4) + between(-1, 1), dy = 350 * (i / 4) + between(-0.5, 0.5);
      for (Point &corner : tree) corner = {corner.x + dx, corner.y + dy};
      obstacles.push_back(tree);
    }
  }
  const auto built = Level::build({rectangle(0, 0, 1400, 1400)}, obstacles);
  expect(bool(expect_prompt("forest, one wall", built.value, {675, 0.5}, {725, 0.5}, 0.8, 50)), "there's a way around");
}

int main() {
  std::printf("Times are in milliseconds. The wood takes %.1f to build.\n", build_time);
  std::puts("detour                     width   length     time");
  for (int corners : {8, 1}) {
    for (int pieces : {1, 1, 4, 30, 200}) {
      for (double thickness : {0.0, 1.0}) around_any_barrier(corners, pieces, thickness);
    }
  }
  around_a_wall("wood", 8, 699.2745);
  around_a_wall("field", 1, 698.9538);
  around_two_barricades("wood", 8, 1064.98899);
  around_two_barricades("field", 1, 1064.58213);
  around_a_palisade("wood", 8, 690.36852, 100);
  around_a_palisade("field", 1, 690.03601, 25);
  with_a_giant("wood", 8, 693.25942);
  with_a_giant("field", 1, 680.28276);
  through_a_forest();
}
