// Sends a rat, a knight and an ogre after the player, through two made-up levels. It prints what
// each of them does, and draws it in an SVG file.
#include <cmath>
#include <cstdio>
#include <cstdlib>

#include "geometry.hpp"
#include "walkways.hpp"

using namespace geometry;
using namespace walkways;

struct Character {
  const char *name, *color;
  double width, margin = 0;
};

static const Character characters[] = {{"ogre", "#2f9e44", 2.6}, {"knight", "#1c7ed6", 1.0}, {"rat", "#e8590c", 0.3}};
static const Character cloaked_knight{"knight with a margin", "#d6336c", 1.0, 1.0};

static Outline blob(double x, double y, double radius, double roughness = 0) {
  Outline corners;
  for (int i = 0; i < 12; i++) {
    const double reach = radius * (1 + roughness * std::sin(i * i + x + y));
    corners.push_back({x + reach * std::cos(i * M_PI / 6), y + reach * std::sin(i * M_PI / 6)});
  }
  return corners;
}

template <typename T>
static T must(Result<T> result) {
  if (!result) {
    std::fprintf(stderr, "The library refused a call, with status %d.\n", static_cast<int>(result.status));
    std::exit(1);
  }
  return std::move(result.value);
}

static Level castle() {
  return must(Level::build(
      {rectangle(0, 0, 48, 32)},
      {
          // The west wall has a crack, the north wall a side door, and the east wall the gate.
          rectangle(13, 6, 14.5, 17), rectangle(13, 17.45, 14.5, 26),
          rectangle(13, 6, 20, 7.5), rectangle(21.4, 6, 39, 7.5),
          rectangle(37.5, 6, 39, 14), rectangle(37.5, 18, 39, 26),
          rectangle(13, 24.5, 39, 26),
          // Four towers, a well and the keep.
          blob(13.75, 6.75, 2.4), blob(38.25, 6.75, 2.4), blob(13.75, 25.25, 2.4), blob(38.25, 25.25, 2.4),
          blob(19, 18, 1.3), rectangle(27, 11, 33, 17.5),
      }));
}

// Every outline here overlaps another, and one of the rocks crosses itself.
static Level cave() {
  return must(Level::build(
      {
          blob(7, 16, 6, 0.1), blob(15, 8, 6.5, 0.15), blob(25, 6.5, 6, 0.1), blob(35, 8, 6.5, 0.15),
          blob(40.5, 16, 6.5, 0.1), blob(23, 25, 5, 0.2),
          {{8, 19}, {21, 24}, {20.5, 25.6}, {7.5, 20.6}}, {{25, 24}, {40, 19}, {40.5, 20.6}, {25.5, 25.6}},
          {{10, 16}, {24, 17}, {38, 15.6}, {38, 16.2}, {24, 17.6}, {10, 16.6}},
      },
      {blob(14, 6, 2, 0.3), blob(16, 7.5, 1.6, 0.3), {{34, 4.5}, {38, 8.5}, {38, 4.5}, {34, 8.5}}, blob(23, 24, 1.6, 0.2)}));
}

static void put_points(std::FILE *svg, const char *element, const std::vector<Point> &points) {
  std::fprintf(svg, "<%s points='", element);
  for (Point point : points) std::fprintf(svg, "%.3f,%.3f ", point.x, point.y);
  std::fputs("' ", svg);
}

static void chase(std::FILE *svg, const Level &level, const Character &character, Point start, Point player) {
  std::fprintf(svg, "<circle cx='%g' cy='%g' r='%g' fill='%s'/>\n", start.x, start.y, character.width / 2, character.color);
  const Approach approach = must(level.approach(start, player, character.width, 1, character.margin));
  const std::vector<Point> &path = approach.waypoints;
  std::printf("  The %s walks %.1f, by %zu waypoints.\n", character.name, length_of(path), path.size());
  if (!approach.arrives) {
    const Point end = path.back();
    std::printf("  It's shut out, and stops %.1f from the player.\n", distance(player, end));
    std::fprintf(svg, "<circle cx='%g' cy='%g' r='%g' fill='%s'/>\n", end.x, end.y, character.width / 2, character.color);
    put_points(svg, "polyline", {end, player});
    std::fprintf(svg, "stroke='%s' stroke-width='0.12' stroke-dasharray='0.3'/>\n", character.color);
  }

  // The pale band is all that the character sweeps over.
  for (const auto &[width, opacity] : {std::pair{character.width, 0.3}, std::pair{0.12, 1.0}}) {
    put_points(svg, "polyline", path);
    std::fprintf(svg, "fill='none' stroke='%s' stroke-width='%g' stroke-opacity='%g' stroke-linejoin='round' "
                 "stroke-linecap='round'/>\n", character.color, width, opacity);
  }
}

static void show(std::FILE *svg, int panel, const char *title, const Level &level, Point start, Point player,
                 const std::vector<Outline> &barricades = {}, const Character *guest = nullptr) {
  std::printf("%s\n", title);
  std::fprintf(svg, "<text x='%d' y='%d' font-family='sans-serif' font-size='20' fill='white'>%s</text>\n",
               panel % 2 * 750 + 15, panel / 2 * 525 + 30, title);
  std::fprintf(svg, "<g transform='scale(15) translate(%d %d)'>\n", panel % 2 * 50 + 1, panel / 2 * 35 + 3);
  for (const Triangle &triangle : must(level.triangles())) {
    put_points(svg, "polygon", {triangle.a, triangle.b, triangle.c});
    std::fputs("fill='#f4eedd' stroke='#d5cbb0' stroke-width='0.05' stroke-linejoin='round'/>\n", svg);
  }
  for (const Outline &barricade : barricades) {
    put_points(svg, "polygon", barricade);
    std::fputs("fill='#c92a2a'/>\n", svg);
  }
  for (const Character &character : characters) chase(svg, level, character, start, player);
  if (guest) chase(svg, level, *guest, start, player);
  std::fprintf(svg, "<circle cx='%g' cy='%g' r='0.5' fill='#862e9c'/>\n</g>\n", player.x, player.y);
}

int main(int argument_count, char **arguments) {
  const char *file = argument_count > 1 ? arguments[1] : "routes.svg";
  std::FILE *svg = std::fopen(file, "w");
  if (!svg) {
    std::perror(file);
    return 1;
  }
  std::fputs("<svg xmlns='http://www.w3.org/2000/svg' width='1500' height='1065'>\n"
             "<rect width='1500' height='1065' fill='#343a40'/>\n", svg);

  const Point start{4, 15}, player{23.5, 19.5};
  const Outline across_door = rectangle(19.5, 5.2, 22, 6.2), across_gate = rectangle(38.8, 13.5, 39.8, 18.5);
  Level level = castle();
  show(svg, 0, "The castle", level, start, player);

  const BarricadeId door = must(level.raise_barricade(across_door));
  show(svg, 1, "The side door is barricaded", level, start, player, {across_door});

  if (level.lower_barricade(door) != Status::ok) return 1;
  must(level.raise_barricade(across_gate));
  show(svg, 2, "The gate is shut: the ogre gets near, and the pink knight has a margin", level, start, player,
       {across_gate}, &cloaked_knight);

  show(svg, 3, "A cave of sloppy outlines", cave(), {5, 17}, {43, 18});
  std::fputs("</svg>\n", svg);
  if (std::fclose(svg) != 0) {
    std::perror(file);
    return 1;
  }
}
