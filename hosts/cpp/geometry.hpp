// Shapes and measures, for the demo and the programs that test the library.
#pragma once

#include <algorithm>
#include <cmath>

#include "walkways.hpp"

namespace geometry {

using namespace walkways;

inline Outline rectangle(double left, double bottom, double right, double top) {
  return {{left, bottom}, {right, bottom}, {right, top}, {left, top}};
}

inline Outline box(double x, double y, double width, double height) { return rectangle(x, y, x + width, y + height); }

inline Outline ring(Point center, double radius, int corners) {
  Outline outline;
  for (int i = 0; i < corners; i++) {
    const double angle = 2 * M_PI * i / corners;
    outline.push_back({center.x + radius * std::cos(angle), center.y + radius * std::sin(angle)});
  }
  return outline;
}

inline double distance(Point a, Point b) { return std::hypot(a.x - b.x, a.y - b.y); }

inline double length_of(const std::vector<Point> &route) {
  double length = 0;
  for (std::size_t i = 1; i < route.size(); i++) length += distance(route[i - 1], route[i]);
  return length;
}

inline bool is_same(Point a, Point b) { return a.x == b.x && a.y == b.y; }

inline bool are_the_same(const std::vector<Point> &a, const std::vector<Point> &b) {
  return std::equal(a.begin(), a.end(), b.begin(), b.end(), is_same);
}

// Turns a point, an outline or a list of outlines around the origin.
struct Rotation {
  double cosine, sine;

  static Rotation by(double angle) { return {std::cos(angle), std::sin(angle)}; }

  Point operator()(Point point) const { return {point.x * cosine - point.y * sine, point.x * sine + point.y * cosine}; }

  template <typename Item>
  std::vector<Item> operator()(std::vector<Item> items) const {
    for (Item &item : items) item = (*this)(item);
    return items;
  }
};

}  // namespace geometry
