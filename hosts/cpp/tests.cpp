// Tests the built library the way that an engine calls it.
#include <atomic>
#include <cmath>
#include <cstdio>
#include <cstdlib>
#include <map>
#include <random>
#include <thread>

#include "geometry.hpp"
#include "walkways.hpp"

using namespace geometry;
using namespace walkways;

#define EXPECT(condition)                                               \
  do {                                                                  \
    if (!(condition)) {                                                 \
      std::printf("%s:%d: failed: %s\n", __FILE__, __LINE__, #condition); \
      std::exit(1);                                                     \
    }                                                                   \
  } while (false)

static void a_level_is_built_and_can_be_moved() {
  auto built = Level::build({rectangle(0, 0, 10, 10), {}}, {rectangle(4, 4, 6, 6)});
  EXPECT(built);
  Level level;
  level = std::move(built.value);
  EXPECT(level.triangles().value.size() == 8);
  EXPECT(built.value.triangles().status == Status::aborted);
  EXPECT(Level::build({}, {}).value.triangles());
}

static void a_bad_outline_is_named() {
  std::size_t culprit = 9;
  EXPECT(Level::build({rectangle(0, 0, 1, 1), {{NAN, 0}}}, {}, &culprit).status == Status::bad_floor);
  EXPECT(culprit == 1);
  EXPECT(Level::build({}, {{{0, 2e6}}}, &culprit).status == Status::bad_obstacle);
  EXPECT(culprit == 0);
}

// Two rooms, and a door between them that's 1 wide.
static Level two_rooms() {
  return Level::build({rectangle(0, 0, 5, 6), rectangle(5, 4, 6, 5), rectangle(6, 0, 11, 6)}, {}).value;
}

static void a_path_or_a_reason_comes_back() {
  const Level level = two_rooms();
  const auto path = level.find_path({1, 1}, {10, 1}, 1);
  EXPECT(path && path.value.size() > 2 && path.value.front().x == 1 && path.value.back().x == 10);
  EXPECT(level.find_path({1, 1}, {10, 1}, 1.01).status == Status::no_way);
  EXPECT(level.find_path({-1, 1}, {10, 1}, 1).status == Status::start_blocked);
  EXPECT(level.find_path({1, 1}, {10.9, 1}, 1).status == Status::goal_blocked);
  EXPECT(level.find_path({NAN, 1}, {10, 1}, 1).status == Status::bad_position);
  EXPECT(level.find_path({1, 1}, {10, 1}, -1).status == Status::bad_width);
}

static void a_barricade_goes_up_and_comes_down() {
  Level level = two_rooms();
  EXPECT(level.raise_barricade({{INFINITY, 0}}).status == Status::bad_barricade);
  const auto barricade = level.raise_barricade(rectangle(5.2, 3, 5.8, 6));
  EXPECT(barricade && level.find_path({1, 1}, {10, 1}, 0.1).status == Status::no_way);
  EXPECT(level.lower_barricade(barricade.value) == Status::ok);
  EXPECT(level.lower_barricade(barricade.value) == Status::unknown_barricade);
  EXPECT(level.find_path({1, 1}, {10, 1}, 1));
}

// A wall runs most of the way across, and the gate shuts the rest.
static Level yard() { return Level::build({rectangle(0, 0, 20, 10)}, {rectangle(9, 0, 11, 8)}).value; }

static BarricadeId raise_gate(Level &level) {
  const auto gate = level.raise_barricade(rectangle(9, 7, 11, 11));
  EXPECT(gate);
  return gate.value;
}

static Status crossing(const Level &level) { return level.find_path({2, 2}, {18, 2}, 1).status; }

static bool is_at(Point point, double x, double y) { return point.x == x && point.y == y; }

static void an_approach_or_a_reason_comes_back() {
  Level level = yard();
  const auto open = level.approach({2, 2}, {18, 2}, 1, 0);
  EXPECT(open && open.value.arrives && is_at(open.value.waypoints.back(), 18, 2));

  raise_gate(level);
  const auto shut = level.approach({2, 0.3}, {18, 2}, 1, 0.25);
  EXPECT(shut && !shut.value.arrives && shut.value.waypoints.size() == 2);
  EXPECT(is_at(shut.value.waypoints[0], 2, 0.5) && is_at(shut.value.waypoints[1], 8.5, 2));

  EXPECT(level.approach({2, 0.3}, {18, 2}, 1, 0.1).status == Status::start_blocked);
  EXPECT(level.approach({2, 2}, {18, 2}, 1, NAN).status == Status::bad_limit);
  EXPECT(level.approach({2, 2}, {18, 2}, -1, -1).status == Status::bad_width);
  EXPECT(level.approach({2, 2}, {2e6, 2}, 1, -1).status == Status::bad_position);
  EXPECT(Level().approach({2, 2}, {18, 2}, 1, 0).status == Status::aborted);
}

static_assert(static_cast<int>(Status::aborted) == 10 && static_cast<int>(Status::bad_limit) == 11,
              "The old statuses keep their numbers.");

static bool passes_at(const std::vector<Point> &path, double y) {
  return !path.empty() && std::abs(path[path.size() / 2].y - y) < 0.0001;
}

static void a_margin_is_optional() {
  const Level level = yard();
  EXPECT(passes_at(level.find_path({2, 2}, {18, 2}, 1).value, 8.5));
  EXPECT(passes_at(level.find_path({2, 2}, {18, 2}, 1, 0.25).value, 8.75));
  EXPECT(level.find_path({2, 2}, {18, 2}, 1, NAN).status == Status::bad_margin);

  EXPECT(passes_at(level.approach({2, 2}, {18, 2}, 1, 2).value.waypoints, 8.5));
  EXPECT(passes_at(level.approach({2, 2}, {18, 2}, 1, 2, 0.25).value.waypoints, 8.75));
  EXPECT(level.approach({2, 2}, {18, 2}, 1, 2, -1).status == Status::bad_margin);
  EXPECT(level.approach({2, 2}, {18, 2}, 1, -1, -1).status == Status::bad_limit);
}

static void an_id_from_before_a_reload_is_unknown() {
  const auto old = yard().raise_barricade(rectangle(1, 8, 2, 9));
  EXPECT(old);
  Level level = yard();
  const BarricadeId gate = raise_gate(level);
  EXPECT(level.lower_barricade(old.value) == Status::unknown_barricade);
  EXPECT(crossing(level) == Status::no_way);
  EXPECT(level.lower_barricade(gate) == Status::ok);
  EXPECT(crossing(level) == Status::ok);
}

static void twin_levels_keep_their_own_ids_when_moved() {
  Level first = yard(), second = yard();
  const BarricadeId first_gate = raise_gate(first), second_gate = raise_gate(second);
  EXPECT(first.lower_barricade(second_gate) == Status::unknown_barricade);
  EXPECT(second.lower_barricade(first_gate) == Status::unknown_barricade);
  EXPECT(crossing(first) == Status::no_way && crossing(second) == Status::no_way);

  Level moved = std::move(first);
  EXPECT(moved.lower_barricade(first_gate) == Status::ok);
  EXPECT(moved.lower_barricade(first_gate) == Status::unknown_barricade);
  EXPECT(crossing(moved) == Status::ok && crossing(second) == Status::no_way);
}

static void levels_built_at_once_keep_their_own_ids() {
  constexpr int count = 8;
  Level levels[count];
  BarricadeId gates[count];
  std::atomic<int> ready{0};
  std::vector<std::thread> threads;
  for (int i = 0; i < count; i++) {
    threads.emplace_back([&, i] {
      for (ready++; ready < count;) std::this_thread::yield();
      levels[i] = yard();
      gates[i] = raise_gate(levels[i]);
    });
  }
  for (std::thread &thread : threads) thread.join();

  for (int i = 0; i < count; i++) {
    for (int other = 0; other < count; other++) {
      if (other != i) EXPECT(levels[i].lower_barricade(gates[other]) == Status::unknown_barricade);
    }
    EXPECT(levels[i].lower_barricade(gates[i]) == Status::ok);
  }
}

// From plugin.cpp, which is built as a shared library.
Result<BarricadeId> raise_in_plugin(Level &level, const Outline &outline);

// A corridor with four doorways in a row, and the barricades that should be up in those.
struct Storey {
  Level level = Level::build({rectangle(0, 0, 10, 2)}, {}).value;
  std::map<BarricadeId, int> doorway_of;

  void expect_just_those_shut() const {
    for (int doorway = 0; doorway < 4; doorway++) {
      bool is_shut = false;
      for (const auto &barricade : doorway_of) is_shut |= barricade.second == doorway;
      const Status status = level.find_path({2.0 * doorway + 1, 1}, {2.0 * doorway + 3, 1}, 1).status;
      EXPECT(status == (is_shut ? Status::no_way : Status::ok));
    }
  }
};

// Levels are reloaded, moved and assigned at random, and are offered any id that was ever given.
static void a_barricade_comes_down_only_by_its_own_id(unsigned seed) {
  std::mt19937 dice(seed);
  Storey storeys[3];
  std::vector<BarricadeId> given{BarricadeId{}};
  for (int step = 0; step < 100; step++) {
    Storey &storey = storeys[dice() % 3];
    const unsigned choice = dice() % 12;
    if (choice == 0) {
      storey = Storey();
    } else if (choice == 1) {
      std::swap(storey, storeys[dice() % 3]);
    } else if (choice < 5) {
      const int doorway = dice() % 4;
      const Outline fence{{2.0 * doorway + 2, 0}, {2.0 * doorway + 2, 2}};
      const auto raised = choice == 2 ? raise_in_plugin(storey.level, fence) : storey.level.raise_barricade(fence);
      EXPECT(raised);
      for (BarricadeId id : given) EXPECT(id != raised.value);
      given.push_back(raised.value);
      storey.doorway_of[raised.value] = doorway;
    } else {
      const BarricadeId id = given[dice() % given.size()];
      const bool was_up = storey.doorway_of.erase(id);
      EXPECT(storey.level.lower_barricade(id) == (was_up ? Status::ok : Status::unknown_barricade));
    }
    for (const Storey &each : storeys) each.expect_just_those_shut();
  }
}

static void threads_share_a_level() {
  const Level level = two_rooms();
  std::vector<std::thread> threads;
  for (double width : {0.1, 0.5, 1.0, 1.5}) {
    threads.emplace_back([&level, width, alone = level.find_path({1, 1}, {10, 1}, width)] {
      for (int i = 0; i < 5000; i++) {
        const auto path = level.find_path({1, 1}, {10, 1}, width);
        EXPECT(path.status == alone.status && path.value.size() == alone.value.size());
        EXPECT(!path || path.value[1].y == alone.value[1].y);
      }
    });
  }
  for (std::thread &thread : threads) thread.join();
}

static void threads_approach_at_once() {
  const Level level = two_rooms();
  std::vector<std::thread> threads;
  for (double width : {0.1, 0.5, 1.0, 1.5}) {
    threads.emplace_back([&level, width, alone = level.approach({0.2, 1}, {10.9, 1}, width, 1).value] {
      for (int i = 0; i < 2000; i++) {
        const auto found = level.approach({0.2, 1}, {10.9, 1}, width, 1);
        EXPECT(found && found.value.arrives == alone.arrives && found.value.waypoints.size() == alone.waypoints.size());
        for (std::size_t at = 0; at < alone.waypoints.size(); at++) {
          EXPECT(is_at(found.value.waypoints[at], alone.waypoints[at].x, alone.waypoints[at].y));
        }
      }
    });
  }
  for (std::thread &thread : threads) thread.join();
}

// If this is negative, there's no limit.
static long allocations_left = -1;

static bool may_allocate() { return allocations_left < 0 || (allocations_left > 0 && allocations_left--); }

static std::atomic<long> blocks_in_use{0};

static void *counted(void *block) {
  if (block) blocks_in_use++;
  return block;
}

static const walkways_Allocator rationed_allocator = {
    [](std::size_t size) { return may_allocate() ? counted(std::malloc(size)) : nullptr; },
    [](std::size_t size) { return may_allocate() ? counted(std::calloc(size, 1)) : nullptr; },
    [](void *block, std::size_t size) {
      if (!may_allocate()) return static_cast<void *>(nullptr);
      return block ? std::realloc(block, size) : counted(std::malloc(size));
    },
    [](void *block) {
      if (block) blocks_in_use--;
      std::free(block);
    },
};

// A game asks for paths all day, so even a small leak would end it.
static void every_call_gives_its_memory_back() {
  const long before = blocks_in_use;
  {
    const Level level = two_rooms();
    EXPECT(blocks_in_use > before);
  }
  a_level_is_built_and_can_be_moved();
  a_bad_outline_is_named();
  a_path_or_a_reason_comes_back();
  a_barricade_goes_up_and_comes_down();
  an_approach_or_a_reason_comes_back();
  a_margin_is_optional();
  EXPECT(blocks_in_use == before);
}

// Memory runs out at each allocation in turn, until there's enough for every call.
static void running_out_of_memory_is_survived() {
  for (long ration = 0;; ration++) {
    Level level = two_rooms();
    allocations_left = ration;
    const Status found = level.find_path({1, 1}, {10, 1}, 1).status;
    allocations_left = -1;
    EXPECT(found == Status::ok || (found == Status::aborted && level.find_path({1, 1}, {10, 1}, 1)));

    allocations_left = ration;
    const Status neared = level.approach({0.2, 1}, {10, 1}, 1.5, 1).status;
    allocations_left = -1;
    EXPECT(neared == Status::ok || (neared == Status::aborted && level.approach({0.2, 1}, {10, 1}, 1.5, 1)));

    allocations_left = ration;
    const Status raised = level.raise_barricade(rectangle(2, 2, 3, 3)).status;
    allocations_left = -1;
    EXPECT(raised == Status::ok || (raised == Status::aborted && level.triangles().status == Status::aborted));

    if (ration == 0) EXPECT(found == Status::aborted && neared == Status::aborted && raised == Status::aborted);
    if (found == Status::ok && neared == Status::ok && raised == Status::ok) return;
  }
}

int main() {
  walkways_use_allocator(&rationed_allocator);
  a_level_is_built_and_can_be_moved();
  a_bad_outline_is_named();
  a_path_or_a_reason_comes_back();
  a_barricade_goes_up_and_comes_down();
  an_approach_or_a_reason_comes_back();
  a_margin_is_optional();
  for (unsigned seed = 0; seed < 100; seed++) a_barricade_comes_down_only_by_its_own_id(seed);
  an_id_from_before_a_reload_is_unknown();
  twin_levels_keep_their_own_ids_when_moved();
  for (int round = 0; round < 100; round++) levels_built_at_once_keep_their_own_ids();
  threads_share_a_level();
  threads_approach_at_once();
  every_call_gives_its_memory_back();
  running_out_of_memory_is_survived();
  std::puts("The C++ tests passed.");
}
