// Compares routes through made-up levels with the model.

import random
import vectors { vec2 }
import ../walkways { Level, NoPath }
import ./levels {
  Smudged, Style, any_place, any_placement, box, lattice_place, level_of, made_up, places, point,
  roomy_place, smudged, tolerance, transform,
}
import ./measures { curved_length, length_of, turn_at }
import ./model { Model, Place }
import ./requests { Request }

// Expects a route that clips no wall, and returns it.
fn expect_route(model: Model, level: Level, start: Place, goal: Place, width: F64) -> List<Place> {
  route = places(level.find_path(point(start), point(goal), width))
  expect route[0] == start and route[route.size - 1] == goal
  for i in 1..route.size {
    expect model.clearance(route[i - 1], route[i]) >= width / 2.0 - tolerance
  }

  route
}

fn expect_agreement(model: Model, level: Level, start: Place, goal: Place, share: F64) {
  widest = model.widest(start, goal)
  expect level.find_path(point(start), point(goal), widest + 0.0001) fails :start_blocked
    | :goal_blocked | :no_way

  if widest < 0.001 { return }
  for width in [widest, widest * share, 0.0001] {
    route = expect_route(model, level, start, goal, width)

    // A chase asks again from wherever the character has got to.
    at = route.size / 2
    _ = expect_route(model, level, route[at - 1].mix(route[at], share), goal, width)
  }
}

test "the widest character that fits gets a clear route, and a wider one gets none" (seed: u64) {
  var rng = random.new(seed)
  model = made_up(edit rng, each(Style.all), rng.below(25))
  (start, goal) = (roomy_place(model, edit rng), roomy_place(model, edit rng))
  expect_agreement(model, level_of(model), start, goal, rng.float())
}

test "just the characters that fit get a route at any angle and size, and far from the origin" (
  seed: u64,
) {
  check_transformed(seed, each(Style.blocks, Style.rubble))
}

fn check_transformed(seed: u64, style: Style) {
  var rng = random.new(seed)
  model = made_up(edit rng, style, rng.below(25))
  placement = any_placement(edit rng, -1.0, 4.0, 700_000.0)
  transformed = transform(model, place => placement.of(place))
  expect_agreement(
    transformed,
    level_of(transformed),
    placement.of(roomy_place(model, edit rng)),
    placement.of(roomy_place(model, edit rng)),
    rng.float(),
  )
}

// In an open level, a search that wrongly rules one way out usually finds another. Here, every way
// doubles back around the end of one long fence, and there are posts crowded around that.
test "just the characters that fit get a route around a hairpin turn through a crowd of posts" (
  seed: u64,
) {
  var rng = random.new(seed)
  tip = vec2(20.0, 5.0) + any_place(edit rng, 2.0)
  var obstacles: List<List<Place>> = [[vec2(-1.0, 6.0), tip]]
  for _ in 0..rng.between(1, 8) {
    post = tip + any_place(edit rng, 4.0) - vec2(1.5, 2.5)
    obstacles.push(List.filled_by(rng.between(1, 2), _ => post + any_place(edit rng, 1.0)))
  }

  model = Model([box(vec2(0.0, 0.0), 26, 12)], obstacles)
  (start, goal) =
    (vec2(3.0, 2.0) + any_place(edit rng, 2.0), vec2(3.0, 8.0) + any_place(edit rng, 2.0))
  expect_agreement(model, level_of(model), start, goal, rng.float())
}

test "a refusal gives the right reason" (seed: u64) {
  var rng = random.new(seed)
  model = made_up(edit rng, each(Style.all), rng.below(25))
  level = level_of(model)
  for _ in 0..5 {
    (start, goal) = (any_place(edit rng, 13.0), any_place(edit rng, 13.0))
    (at_start, at_goal) = (2.0 * model.clearance(start, start), 2.0 * model.clearance(goal, goal))
    widest = model.widest(start, goal)
    for width in [at_start, at_goal, widest].map(limit => limit + 0.0001) {
      // Just over one limit may be too near another to call.
      if [at_start, at_goal].any(limit => (width - limit).abs() < 2.0 * tolerance) { continue }

      reason: NoPath = if width > at_start {
        :start_blocked
      } else if width > at_goal {
        :goal_blocked
      } else {
        :no_way
      }

      expect Request { model, start, goal, width }.refusal(level) == reason
    }
  }
}

test "a route only turns around a wall, and is as short as the model's" (seed: u64) {
  var rng = random.new(seed)
  model = made_up(edit rng, each(Style.blocks, Style.rubble), 7)
  (start, goal) = (roomy_place(model, edit rng), roomy_place(model, edit rng))
  width = model.widest(start, goal) * rng.float()
  if width < 0.01 { return }

  route = expect_route(model, level_of(model), start, goal, width)

  // Legs around the outside of an arc are up to 1.3% longer than it.
  expect length_of(route)
    <= model.rough_length(start, goal, width)
      + 0.013 * width * F64(route.size - 2) / 4.0
      + tolerance

  expect_taut(model, route, width)
}

fn expect_taut(model: Model, route: [Place], width: F64) {
  for i in 1..route.size - 1 {
    inward =
      (route[i - 1] - route[i]).normalize_or_zero() + (route[i + 1] - route[i]).normalize_or_zero()
    pulled = route[i] + inward.normalize_or_zero().scale(0.011 * width + tolerance)
    expect model.clearance(pulled, pulled) < width / 2.0
  }
}

// The other levels are so small that the search seldom turns to sketches.
test "a detour through a field of posts fits the widest character, and is taut" (seed: u64) {
  var rng = random.new(seed)
  var obstacles: List<List<Place>> = [
    [vec2(25.0, -1.0), vec2(20.0, 40.0) + any_place(edit rng, 9.0)],
  ]
  for _ in 0..120 { obstacles.push([vec2(0.0, 5.0) + any_place(edit rng, 50.0)]) }

  model = Model([box(vec2(0.0, 0.0), 50, 50)], obstacles)
  level = level_of(model)
  (start, goal) = (vec2(15.0, 2.5), vec2(35.0, 2.5))
  expect_agreement(model, level, start, goal, rng.float())

  width = model.widest(start, goal) * rng.float()
  if width >= 0.01 {
    expect_taut(model, expect_route(model, level, start, goal, width), width)
  }
}

test "the narrowest character's route is just as short as the model's" (seed: u64) {
  var rng = random.new(seed)
  model = made_up(edit rng, :rubble, 10)
  level = level_of(model)
  for _ in 0..3 {
    (start, goal) = (roomy_place(model, edit rng), roomy_place(model, edit rng))
    if model.widest(start, goal) < 0.001 { continue }
    route = expect_route(model, level, start, goal, 0.0001)
    expect (curved_length(route, 0.0001) - model.rough_length(start, goal, 0.0001)).abs() < 0.001
  }
}

// The model's lengths are rough for a wide character. But where two ways are nearly as long, a
// search that misjudged one would switch between them too soon or too late, and the length would
// jump.
test "a step to the side changes the length of a route by no more than that step" (seed: u64) {
  var rng = random.new(seed)
  model = made_up(edit rng, each(Style.all), 10)
  (start, first) = (roomy_place(model, edit rng), roomy_place(model, edit rng))
  width = model.widest(start, first) * (0.3 + 0.7 * rng.float())
  if width < 0.01 { return }

  level = level_of(model)
  step = (any_place(edit rng, 12.0) - first).normalize_or_zero().scale(0.05)
  var goal = first, length = curved_length(expect_route(model, level, start, goal, width), width)
  while model.clearance(goal, goal + step) >= width / 2.0 {
    goal += step
    route = places(level.find_path(point(start), point(goal), width))
    expect (curved_length(route, width) - length).abs() <= 0.05 + 0.001
    length = curved_length(route, width)
  }
}

test "a route turns by about 22.5 degrees at most, and never repeats a waypoint" (seed: u64) {
  var rng = random.new(seed)
  model = made_up(edit rng, each(Style.all), rng.below(25))
  (start, goal) = (roomy_place(model, edit rng), roomy_place(model, edit rng))
  width = model.widest(start, goal) * each(1.0, 0.5)
  if width < 0.01 { return }

  route = expect_route(model, level_of(model), start, goal, width)
  for i in 1..route.size - 1 {
    shorter = min((route[i] - route[i - 1]).length(), (route[i + 1] - route[i]).length())
    expect shorter > 0.0

    // Rounding its ends to a millionth swings a short leg around.
    expect turn_at(route, i) <= 22.5.to_radians() + 2.0 * tolerance / shorter
  }
}

test "a chase can go on from a point that rounding has put too near a wall" {
  check_transformed(5170425328138, :rubble)
}

test "routes respect just the barricades that are up" (seed: u64) {
  var rng = random.new(seed), standing = List<(Int, List<Place>)>()
  bare = made_up(edit rng, each(Style.all), 8)
  var level = level_of(bare)
  for outline in made_up(edit rng, rng.choice(Style.all) else panic("no styles"), 8).obstacles {
    standing.push((level.raise_barricade(outline.map(point)), outline))
    if rng.chance(0.4) {
      expect level.lower_barricade(standing.remove(rng.below(standing.size)).0)
    }
  }

  model = Model(bare.floors, bare.obstacles + standing.map(((_, outline)) => outline))
  (start, goal) = (roomy_place(model, edit rng), roomy_place(model, edit rng))
  expect_agreement(model, level, start, goal, rng.float())

  for (id, _) in standing { expect level.lower_barricade(id) }
  expect level.triangles() == level_of(bare).triangles()
}

test "obstacles that miss each other by a hair are handled like any others" (seed: u64) {
  check_near_misses(seed, each(0.000_002, 0.000_015, 0.001))
}

test "a gap that's a hair too narrow doesn't hide the way around it" {
  check_near_misses(6511903010007596852, 0.000_015)
}

fn check_near_misses(seed: u64, smudge: F64) {
  var rng = random.new(seed)
  neat = made_up(edit rng, :blocks, rng.below(20))
  model = Model(neat.floors, smudged(edit rng, neat.obstacles, smudge))
  (start, goal) = (roomy_place(model, edit rng), roomy_place(model, edit rng))
  expect_agreement(model, level_of(model), start, goal, rng.float())
}

test "smudged and microscopic scribbles get an answer" (seed: u64) {
  var rng = random.new(seed)
  neat = made_up(edit rng, :scribbles, rng.below(12))
  scale = each(0.000_001, 0.000_05, 0.001, 1.0, 50_000.0)
  Smudged { floors, obstacles, .. } = Smudged(edit rng, neat, [0.0, 0.000_003, 0.002], scale)
  level = Level(floors, obstacles)
  for _ in 0..10 {
    (start, goal) = (lattice_place(edit rng).scale(scale), any_place(edit rng, 12.0 * scale))
    width = F64(rng.below(5)) * scale / 4.0
    route = level.find_path(point(start), point(goal), width) catch :start_blocked | :goal_blocked
        | :no_way {
      continue
    }

    expect route.first() == point(start) and route.last() == point(goal)
  }
}
