// The C++17 face of the library. It owns the library's memory for you, and reports every problem
// as a Status, so it works in an engine that's built without exceptions. The one thing that it
// doesn't catch is a std::vector's running out of memory.
#pragma once

#include <atomic>
#include <cstddef>
#include <cstdint>
#include <optional>
#include <utility>
#include <vector>

// With hidden visibility, GCC would warn about every class of the engine's that holds a Level.
#ifndef STET_HIDES_NOTHING
#define STET_HIDES_NOTHING
#endif
#include "walkways.h"

namespace walkways {

using Point = walkways_Point;
using Triangle = walkways_Triangle;
using Outline = std::vector<Point>;

// No two barricades get the same id in one run of the program, whichever Levels they're in.
enum class BarricadeId : std::int64_t {};

namespace detail {
// With hidden visibility, each of the engine's shared libraries would count by itself.
[[gnu::visibility("default")]] inline std::atomic<std::int64_t> next_barricade_id{1};
}  // namespace detail

enum class Status {
  ok,
  // A coordinate isn't a number, or is beyond walkways_max_coordinate.
  bad_floor,
  bad_obstacle,
  bad_barricade,
  bad_position,
  // The width is negative, or isn't a finite number.
  bad_width,
  // There, the character would be off the ground or overlap a wall. For an approach, no step that's
  // allowed would take it clear.
  start_blocked,
  goal_blocked,
  // The character fits at both ends, but no way between them is wide enough.
  no_way,
  // That barricade isn't up, or another Level gave its id.
  unknown_barricade,
  // The library ran out of memory or met a bug of its own, and walkways_stopped() says which. If it
  // was raising or lowering a barricade, the Level is now empty and has to be built again.
  aborted,
  // An approach's step limit is negative, or isn't a finite number.
  bad_limit,
  // The margin is negative, or isn't a finite number.
  bad_margin,
};

struct Approach {
  std::vector<Point> waypoints;
  // If this is true, the last waypoint is exactly the goal. Otherwise the route stops short.
  bool arrives = false;
};

// The value is empty unless the status is ok.
template <typename T>
struct [[nodiscard]] Result {
  Status status;
  T value{};
  explicit operator bool() const { return status == Status::ok; }
};

// A triangulated level. Its const methods may be called from several threads at once, but nothing
// else may use it while a barricade is being raised or lowered.
class Level {
 public:
  // An empty handle, like one that's been moved from. Its calls give Status::aborted.
  Level() = default;
  Level(Level &&other) noexcept : handle_(std::exchange(other.handle_, std::nullopt)) {}
  Level &operator=(Level other) noexcept {
    std::swap(handle_, other.handle_);
    return *this;
  }
  ~Level() {
    if (handle_) walkways_drop_Level(&*handle_);
  }

  // If an outline is refused, its position is written to `culprit`.
  static Result<Level> build(const std::vector<Outline> &floors, const std::vector<Outline> &obstacles,
                             std::size_t *culprit = nullptr) {
    const auto floor_views = views_of(floors), obstacle_views = views_of(obstacles);
    const walkways_PointListSlice floor_slice{floor_views.data(), floor_views.size()};
    const walkways_PointListSlice obstacle_slice{obstacle_views.data(), obstacle_views.size()};
    walkways_LevelOrBadOutline made;
    if (!returns([&] { made = walkways_Level_new(floor_slice, obstacle_slice); })) return {Status::aborted};

    if (made.kind == walkways_LevelOrBadOutline_failed) {
      const bool is_floor = made.failed.kind == walkways_BadOutline_floor;
      if (culprit) *culprit = static_cast<std::size_t>(is_floor ? made.failed.floor : made.failed.obstacle);
      return {is_floor ? Status::bad_floor : Status::bad_obstacle};
    }
    Level level;
    level.handle_ = made.ok;
    return {Status::ok, std::move(level)};
  }

  // Returns the waypoints for a character that's a disc of this width, from the start to the goal.
  // The route keeps `margin` between the character and the walls. That's only for looks, so it never
  // changes which way the character goes, and gives way where there's no room.
  Result<std::vector<Point>> find_path(Point start, Point goal, double width, double margin = 0) const {
    walkways_PointListOrNoPath found;
    if (!handle_ || !returns([&] { found = walkways_Level_find_path(&*handle_, &start, &goal, width, margin); })) {
      return {Status::aborted};
    }
    if (found.kind == walkways_PointListOrNoPath_failed) return {status_of(found.failed)};

    std::vector<Point> waypoints(found.ok.data, found.ok.data + found.ok.size);
    walkways_drop_PointList(&found.ok);
    return {Status::ok, std::move(waypoints)};
  }

  // Like find_path, but if the character can't get to the goal, its route stops at the nearest spot
  // that it can get to. If it doesn't fit at the start, the route begins one straight step away, by
  // no more than `step_limit`, and it's up to you to move the character to that first waypoint.
  // The margin only shapes the route, and has no say in where that begins or ends.
  Result<Approach> approach(Point start, Point goal, double width, double step_limit, double margin = 0) const {
    walkways_ApproachOrNoApproach found;
    if (!handle_ ||
        !returns([&] { found = walkways_Level_approach(&*handle_, &start, &goal, width, step_limit, margin); })) {
      return {Status::aborted};
    }
    if (found.kind == walkways_ApproachOrNoApproach_failed) return {approach_status_of(found.failed)};

    const walkways_PointList &route = found.ok.waypoints;
    Approach approach{{route.data, route.data + route.size}, found.ok.arrives};
    walkways_drop_Approach(&found.ok);
    return {Status::ok, std::move(approach)};
  }

  // Paths that were found earlier may now be blocked, so ask for them again.
  Result<BarricadeId> raise_barricade(const Outline &outline) {
    const walkways_PointSlice corners{outline.data(), outline.size()};
    const std::int64_t id = detail::next_barricade_id++;
    walkways_IntOrBadBarricade raised;
    if (!edits([&] { raised = walkways_Level_raise_barricade(&*handle_, corners, id); })) return {Status::aborted};
    if (raised.kind == walkways_IntOrBadBarricade_failed) return {Status::bad_barricade};
    return {Status::ok, BarricadeId{raised.ok}};
  }

  Status lower_barricade(BarricadeId id) {
    bool was_up = false;
    if (!edits([&] { was_up = walkways_Level_lower_barricade(&*handle_, static_cast<std::int64_t>(id)); })) {
      return Status::aborted;
    }
    return was_up ? Status::ok : Status::unknown_barricade;
  }

  Result<std::vector<Triangle>> triangles() const {
    walkways_TriangleList list;
    if (!handle_ || !returns([&] { list = walkways_Level_triangles(&*handle_); })) return {Status::aborted};

    std::vector<Triangle> copied(list.data, list.data + list.size);
    walkways_drop_TriangleList(&list);
    return {Status::ok, std::move(copied)};
  }

 private:
  // A call that stops jumps back here, so it mustn't create anything that has a destructor.
  template <typename Call>
  static bool returns(Call call) {
    return walkways_TRY(nullptr, call()) == walkways_RETURNED;
  }

  // A handle that was being edited when its call stopped can't be used again, or even freed.
  template <typename Call>
  bool edits(Call call) {
    if (handle_ && !returns(call)) handle_.reset();
    return handle_.has_value();
  }

  static Status status_of(walkways_NoPath reason) {
    switch (reason) {
      case walkways_NoPath_bad_position: return Status::bad_position;
      case walkways_NoPath_bad_width: return Status::bad_width;
      case walkways_NoPath_start_blocked: return Status::start_blocked;
      case walkways_NoPath_goal_blocked: return Status::goal_blocked;
      case walkways_NoPath_no_way: return Status::no_way;
      case walkways_NoPath_bad_margin: return Status::bad_margin;
    }
    return Status::aborted;
  }

  static Status approach_status_of(walkways_NoApproach reason) {
    switch (reason) {
      case walkways_NoApproach_bad_position: return Status::bad_position;
      case walkways_NoApproach_bad_width: return Status::bad_width;
      case walkways_NoApproach_bad_limit: return Status::bad_limit;
      case walkways_NoApproach_start_blocked: return Status::start_blocked;
      case walkways_NoApproach_bad_margin: return Status::bad_margin;
    }
    return Status::aborted;
  }

  // A list whose capacity is 0 is only read, and stays the caller's.
  static std::vector<walkways_PointList> views_of(const std::vector<Outline> &outlines) {
    std::vector<walkways_PointList> views;
    for (const Outline &outline : outlines) views.push_back({const_cast<Point *>(outline.data()), outline.size(), 0});
    return views;
  }

  std::optional<walkways_Level> handle_;
};

}  // namespace walkways
