// Compares routes through made-up levels with the model.

import random { Rng }
import vectors { vec2 }
import ../walkways { Level, NoPath, Point }
import ./model { Model, Place }

// README.md promises this.
const tolerance = 0.00002

type Style =
  // Blocks on a lattice, which touch, line up and leave many gaps of just the same width.
  | blocks
  // Triangles, fences and posts at any position.
  | rubble
  // Floors and obstacles that cross themselves and each other.
  | scribbles

fn box(corner: Place, width: Int, height: Int) -> List<Place> {
  [(0, 0), (width, 0), (width, height), (0, height)].map(((x, y)) => corner + vec2(F64(x), F64(y)))
}

fn lattice_place(edit rng: Rng) -> Place { vec2(F64(rng.below(13)), F64(rng.below(13))) }

fn any_place(edit rng: Rng, size: F64) -> Place { vec2(rng.float(), rng.float()).scale(size) }

fn made_up(edit rng: Rng, style: Style, obstacle_count: Int) -> Model {
  var floors: List<List<Place>> = [box(vec2(0.0, 0.0), 12, 12)], obstacles = List<List<Place>>()
  for _ in 0..obstacle_count {
    obstacles.push(match style {
      :blocks => box(lattice_place(edit rng) - vec2(1.0, 1.0), rng.below(4), rng.below(4))
      :rubble => {
        corner = any_place(edit rng, 12.0) - vec2(2.0, 2.0)
        List.filled_by(rng.between(1, 3), _ => corner + any_place(edit rng, 4.0))
      }
      :scribbles => {
        corner = lattice_place(edit rng)
        List.filled_by(rng.below(6), _ => corner + lattice_place(edit rng).scale(0.25))
      }
    })
  }

  if style == :scribbles {
    floors = List.filled_by(3, _ => List.filled_by(rng.between(3, 5), _ => lattice_place(edit rng)))
    floors.push(box(lattice_place(edit rng).scale(0.5), 6, 6))
  }

  Model(floors, obstacles)
}

// Turns, scales and moves a level so that no corner is on the library's grid.
fn Model.transformed(self, change: pure fn(Place) -> Place) -> Model {
  Model(@floors.map(floor => floor.map(change)), @obstacles.map(obstacle => obstacle.map(change)))
}

// The roomiest of several places is chosen, so that it's usually a gap that limits the width.
fn Model.roomy_place(self, edit rng: Rng) -> Place {
  places = List.filled_by(5, _ => any_place(edit rng, 12.0))
  places.max_by(place => @clearance(place, place)) else panic("there are five")
}

fn point(place: Place) -> Point { Point { x: place.x, y: place.y } }

fn Model.level(self) -> Level {
  Level(@floors.map(floor => floor.map(point)), @obstacles.map(obstacle => obstacle.map(point)))
}

// Expects a route that clips no wall, and returns it.
fn expect_route(model: Model, level: Level, start: Place, goal: Place, width: F64) -> List<Place> {
  route = level.find_path(point(start), point(goal), width).map(stop => vec2(stop.x, stop.y))
  expect route[0] == start and route[route.size - 1] == goal
  for i in 1..route.size {
    expect model.clearance(route[i - 1], route[i]) >= width / 2.0 - tolerance
  }

  route
}

fn expect_agreement(model: Model, level: Level, start: Place, goal: Place, share: F64) {
  widest = model.widest(start, goal)
  expect level.find_path(point(start), point(goal), widest + 0.0001) fails :start_blocked
    | :goal_blocked | :no_way

  if widest < 0.001 { return }
  for width in [widest, widest * share, 0.0001] {
    route = expect_route(model, level, start, goal, width)

    // A chase asks again from wherever the character has got to.
    at = route.size / 2
    _ = expect_route(model, level, route[at - 1].mix(route[at], share), goal, width)
  }
}

test "the widest character that fits gets a clear route, and a wider one gets none" (seed: u64) {
  var rng = random.new(seed)
  model = made_up(edit rng, each(Style.all), rng.below(25))
  (start, goal) = (model.roomy_place(edit rng), model.roomy_place(edit rng))
  expect_agreement(model, model.level(), start, goal, rng.float())
}

test "the same holds at any angle and size, and far from the origin" (seed: u64) {
  check_transformed(seed, each(Style.blocks, Style.rubble))
}

fn check_transformed(seed: u64, style: Style) {
  var rng = random.new(seed)
  model = made_up(edit rng, style, rng.below(25))
  angle = rng.float() * 7.0
  across = vec2(angle.cos(), angle.sin()).scale(10.0.pow(rng.float() * 5.0 - 1.0))
  origin = any_place(edit rng, 700_000.0)
  transformed = model.transformed(place => moved(place, origin, across))
  expect_agreement(
    transformed,
    transformed.level(),
    moved(model.roomy_place(edit rng), origin, across),
    moved(model.roomy_place(edit rng), origin, across),
    rng.float(),
  )
}

fn moved(place: Place, origin: Place, across: Place) -> Place {
  origin + across.scale(place.x) + vec2(-across.y, across.x).scale(place.y)
}

// In an open level, a search that wrongly rules one way out usually finds another. Here, every way
// doubles back around the end of one long fence, and there are posts crowded around that.
test "the same holds for a hairpin turn through a crowd of posts" (seed: u64) {
  var rng = random.new(seed)
  tip = vec2(20.0, 5.0) + any_place(edit rng, 2.0)
  var obstacles: List<List<Place>> = [[vec2(-1.0, 6.0), tip]]
  for _ in 0..rng.between(1, 8) {
    post = tip + any_place(edit rng, 4.0) - vec2(1.5, 2.5)
    obstacles.push(List.filled_by(rng.between(1, 2), _ => post + any_place(edit rng, 1.0)))
  }

  model = Model([box(vec2(0.0, 0.0), 26, 12)], obstacles)
  (start, goal) =
    (vec2(3.0, 2.0) + any_place(edit rng, 2.0), vec2(3.0, 8.0) + any_place(edit rng, 2.0))
  expect_agreement(model, model.level(), start, goal, rng.float())
}

test "a refusal gives the right reason" (seed: u64) {
  var rng = random.new(seed)
  model = made_up(edit rng, each(Style.all), rng.below(25))
  level = model.level()
  for _ in 0..5 {
    (start, goal) = (any_place(edit rng, 13.0), any_place(edit rng, 13.0))
    (at_start, at_goal) = (2.0 * model.clearance(start, start), 2.0 * model.clearance(goal, goal))
    widest = model.widest(start, goal)
    for width in [at_start, at_goal, widest].map(limit => limit + 0.0001) {
      // Just over one limit may be too near another to call.
      if [at_start, at_goal].any(limit => (width - limit).abs() < 2.0 * tolerance) { continue }

      reason: NoPath = if width > at_start {
        :start_blocked
      } else if width > at_goal {
        :goal_blocked
      } else {
        :no_way
      }

      expect refusal(level, start, goal, width) == reason
    }
  }
}

fn refusal(level: Level, start: Place, goal: Place, width: F64) -> NoPath? {
  _ = level.find_path(point(start), point(goal), width) catch reason { return reason }
  none
}

test "a route only turns around a wall, and is as short as the model's" (seed: u64) {
  var rng = random.new(seed)
  model = made_up(edit rng, each(Style.blocks, Style.rubble), 7)
  (start, goal) = (model.roomy_place(edit rng), model.roomy_place(edit rng))
  width = model.widest(start, goal) * rng.float()
  if width < 0.01 { return }

  route = expect_route(model, model.level(), start, goal, width)
  var length = 0.0
  for i in 1..route.size { length += (route[i] - route[i - 1]).length() }

  // Legs around the outside of an arc are up to 1.3% longer than it.
  expect length
    <= model.rough_length(start, goal, width)
      + 0.013 * width * F64(route.size - 2) / 4.0
      + tolerance

  expect_taut(model, route, width)
}

fn expect_taut(model: Model, route: [Place], width: F64) {
  for i in 1..route.size - 1 {
    inward =
      (route[i - 1] - route[i]).normalize_or_zero() + (route[i + 1] - route[i]).normalize_or_zero()
    pulled = route[i] + inward.normalize_or_zero().scale(0.011 * width + tolerance)
    expect model.clearance(pulled, pulled) < width / 2.0
  }
}

// The other levels are so small that the search seldom turns to sketches.
test "a detour through a field of posts fits the widest character, and is taut" (seed: u64) {
  var rng = random.new(seed)
  var obstacles: List<List<Place>> = [
    [vec2(25.0, -1.0), vec2(20.0, 40.0) + any_place(edit rng, 9.0)],
  ]
  for _ in 0..120 { obstacles.push([vec2(0.0, 5.0) + any_place(edit rng, 50.0)]) }

  model = Model([box(vec2(0.0, 0.0), 50, 50)], obstacles)
  level = model.level()
  (start, goal) = (vec2(15.0, 2.5), vec2(35.0, 2.5))
  expect_agreement(model, level, start, goal, rng.float())

  width = model.widest(start, goal) * rng.float()
  if width >= 0.01 {
    expect_taut(model, expect_route(model, level, start, goal, width), width)
  }
}

// Returns the angle by which a route turns at one of its waypoints.
fn turn_at(route: [Place], i: Int) -> F64 {
  (before, after) = (route[i] - route[i - 1], route[i + 1] - route[i])
  before.cross(after).atan2(before.dot(after)).abs()
}

// Returns a route's length if the legs at each turn were the arc that they go around.
fn curved_length(route: [Place], width: F64) -> F64 {
  var length = 0.0
  for i in 1..route.size { length += (route[i] - route[i - 1]).length() }
  for i in 1..route.size - 1 {
    length -= width * ((turn_at(route, i) / 2.0).tan() - turn_at(route, i) / 2.0)
  }

  length
}

test "the narrowest character's route is just as short as the model's" (seed: u64) {
  var rng = random.new(seed)
  model = made_up(edit rng, :rubble, 10)
  level = model.level()
  for _ in 0..3 {
    (start, goal) = (model.roomy_place(edit rng), model.roomy_place(edit rng))
    if model.widest(start, goal) < 0.001 { continue }
    route = expect_route(model, level, start, goal, 0.0001)
    expect (curved_length(route, 0.0001) - model.rough_length(start, goal, 0.0001)).abs() < 0.001
  }
}

// The model's lengths are rough for a wide character. But where two ways are nearly as long, a
// search that misjudged one would switch between them too soon or too late, and the length would
// jump.
test "a step to the side changes the length of a route by no more than that step" (seed: u64) {
  var rng = random.new(seed)
  model = made_up(edit rng, each(Style.all), 10)
  (start, first) = (model.roomy_place(edit rng), model.roomy_place(edit rng))
  width = model.widest(start, first) * (0.3 + 0.7 * rng.float())
  if width < 0.01 { return }

  level = model.level()
  step = (any_place(edit rng, 12.0) - first).normalize_or_zero().scale(0.05)
  var goal = first, length = curved_length(expect_route(model, level, start, goal, width), width)
  while model.clearance(goal, goal + step) >= width / 2.0 {
    goal += step
    route = level.find_path(point(start), point(goal), width).map(stop => vec2(stop.x, stop.y))
    expect (curved_length(route, width) - length).abs() <= 0.05 + 0.001
    length = curved_length(route, width)
  }
}

test "a route turns by about 22.5 degrees at most, and never repeats a waypoint" (seed: u64) {
  var rng = random.new(seed)
  model = made_up(edit rng, each(Style.all), rng.below(25))
  (start, goal) = (model.roomy_place(edit rng), model.roomy_place(edit rng))
  width = model.widest(start, goal) * each(1.0, 0.5)
  if width < 0.01 { return }

  route = expect_route(model, model.level(), start, goal, width)
  for i in 1..route.size - 1 {
    shorter = min((route[i] - route[i - 1]).length(), (route[i + 1] - route[i]).length())
    expect shorter > 0.0

    // Rounding its ends to a millionth swings a short leg around.
    expect turn_at(route, i) <= 22.5.to_radians() + 2.0 * tolerance / shorter
  }
}

test "a chase can go on from a point that rounding has put too near a wall" {
  check_transformed(5170425328138, :rubble)
}

test "routes respect just the barricades that are up" (seed: u64) {
  var rng = random.new(seed), standing = List<(Int, List<Place>)>()
  bare = made_up(edit rng, each(Style.all), 8)
  var level = bare.level()
  for outline in made_up(edit rng, rng.choice(Style.all) else panic("no styles"), 8).obstacles {
    standing.push((level.raise_barricade(outline.map(point)), outline))
    if rng.chance(0.4) {
      expect level.lower_barricade(standing.remove(rng.below(standing.size)).0)
    }
  }

  model = Model(bare.floors, bare.obstacles + standing.map(((_, outline)) => outline))
  (start, goal) = (model.roomy_place(edit rng), model.roomy_place(edit rng))
  expect_agreement(model, level, start, goal, rng.float())

  for (id, _) in standing { expect level.lower_barricade(id) }
  expect level.triangles() == bare.level().triangles()
}

// Scales outlines, repeats some of their corners, and moves each by up to `size`.
fn smudged(
  edit rng: Rng,
  outlines: [List<Place>],
  size: F64,
  scale: F64 = 1.0,
) -> List<List<Place>> {
  outlines.map(outline => outline.flat_map(corner => {
    List.filled_by(rng.between(1, 2), _ => corner.scale(scale) + any_place(edit rng, size))
  }))
}

test "obstacles that miss each other by a hair are handled like any others" (seed: u64) {
  check_smudged(seed, each(0.000_002, 0.000_015, 0.001))
}

test "a gap that's a hair too narrow doesn't hide the way around it" {
  check_smudged(6511903010007596852, 0.000_015)
}

fn check_smudged(seed: u64, smudge: F64) {
  var rng = random.new(seed)
  neat = made_up(edit rng, :blocks, rng.below(20))
  model = Model(neat.floors, smudged(edit rng, neat.obstacles, smudge))
  (start, goal) = (model.roomy_place(edit rng), model.roomy_place(edit rng))
  expect_agreement(model, model.level(), start, goal, rng.float())
}

// The model can't judge these, since they're welded or are only a few ticks across. But a route
// that clipped a wall would panic.
test "smudged and microscopic scribbles get an answer" (seed: u64) {
  var rng = random.new(seed)
  neat = made_up(edit rng, :scribbles, rng.below(12))
  scale = each(0.000_001, 0.000_05, 0.001, 1.0, 50_000.0)
  smudge = rng.choice([0.0, 0.000_003, 0.002]) else panic("no sizes")
  level = Level(
    smudged(edit rng, neat.floors, smudge, scale).map(floor => floor.map(point)),
    smudged(edit rng, neat.obstacles, smudge, scale).map(obstacle => obstacle.map(point)),
  )

  for _ in 0..10 {
    (start, goal) = (lattice_place(edit rng).scale(scale), any_place(edit rng, 12.0 * scale))
    width = F64(rng.below(5)) * scale / 4.0
    route = level.find_path(point(start), point(goal), width) catch :start_blocked | :goal_blocked
        | :no_way {
      continue
    }

    expect route.first() == point(start) and route.last() == point(goal)
  }
}
