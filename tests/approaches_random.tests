// Compares approaches through made-up levels with the model.

import math { pi }
import random { Rng }
import vectors { vec2 }
import ../walkways { Approach, Level }
import ./levels {
  Smudged, Style, any_place, any_smudged, box, in_32_bits, lattice_place, level_of, made_up, places,
  point, roomy_place, speck, tolerance, transform,
}
import ./measures { curved_length }
import ./model { Model, Place, is_under }
import ./requests { Request }

// Many goals are on a wall or a corner, or halfway between two, and many widths fit a gap exactly.
fn any_chase(edit rng: Rng, style: Style) -> Request {
  model = made_up(edit rng, style, rng.below(20))
  start = roomy_place(model, edit rng)
  goal = match rng.below(4) {
    0 => lattice_place(edit rng).mix(lattice_place(edit rng), 0.5)
    1 => rng.choice(model.walls)?.from else start
    2 => any_place(edit rng, 12.0)
    else => any_place(edit rng, 20.0) - vec2(4.0, 4.0)
  }

  widest = model.widest(start, if rng.chance(0.5) { start } else { roomy_place(model, edit rng) })
  width = max(widest * if rng.chance(0.5) { 1.0 } else { rng.float() }, 0.001)
  Request { model, start, goal, width }
}

fn exact_route(level: Level, start: Place, goal: Place, width: F64) -> List<Place>? {
  route = level.find_path(point(start), point(goal), width) catch _ { return none }
  places(route)
}

// Expects all that's promised of an approach, from where its route begins.
fn Request.expect_best(self, level: Level, approach: Approach, is_at_speck: Bool = false) {
  route = places(approach.waypoints)
  (begin, end) = (route[0], route[route.size - 1])
  for i in 1..route.size {
    expect @model.clearance(route[i - 1], route[i]) >= @width / 2.0 - tolerance
  }

  exact = exact_route(level, begin, @goal, @width)
  expect approach.arrives == (exact is not none)
  if approach.arrives {
    expect exact == route and end == @goal
    return
  }

  expect level.approach(point(end), point(@goal), @width)
    == Approach { waypoints: [point(end), point(end)], arrives: false }

  walk = curved_length(route, @width)
  direct = exact_route(level, begin, end, @width) else panic("the exact request refuses an end")
  expect walk <= curved_length(direct, @width) + 0.001

  // A place that's at least as near is out of reach, or else it's a tie, and no shorter a walk.
  distance = (end - @goal).length()
  rivals = @model.touching_places(@width, @goal, place => {
    (place - @goal).length() <= distance + 1e-9 and @model.fits(place, @width)
  })

  for rival in rivals {
    other = exact_route(level, begin, rival, @width) else continue
    expect (rival - @goal).length() >= distance - 0.001

    // Along a wall, the distance grows so slowly that a tie has some length. Around a speck at the
    // goal, that can be half of the circle.
    tie_length = (0.0004 * distance).sqrt() + if is_at_speck { pi * @width / 2.0 } else { 0.0 }
    expect walk <= curved_length(other, @width) + 0.001 + tie_length
  }
}

fn check_chase(chase: Request, is_at_speck: Bool = false) {
  if not chase.model.fits(chase.start, chase.width) { return }

  level = level_of(chase.model)
  approach = level.approach(point(chase.start), point(chase.goal), chase.width)
  expect approach.waypoints[0] == point(chase.start)
  chase.expect_best(level, approach, is_at_speck)
}

test "a character gets as near as it can by the shortest way, and then stays there" (seed: u64) {
  var rng = random.new(seed)
  check_chase(any_chase(edit rng, each(Style.all)))
}

test "a character gets as near as it can at any angle and size, and far from the origin" (
  seed: u64,
) {
  var rng = random.new(seed)
  check_chase(
    any_chase(edit rng, each(Style.blocks, Style.rubble)).askew(edit rng, least_power: -1.0)
  )
}

test "a character gets as near as it can to a goal in or beside a speck" (seed: u64) {
  var rng = random.new(seed)
  chase = any_chase(edit rng, each(Style.all))
  is_at_speck = each(true, false)
  near = chase.goal + if is_at_speck { vec2(0.0, 0.0) } else { vec2(0.3 * chase.width, 0.0) }
  model = Model(chase.model.floors, chase.model.obstacles + [speck(edit rng, near)])
  check_chase(Request { ..chase, model }, is_at_speck)
}

// The last few of the chase's obstacles are barricades.
fn check_step(chase: Request, barricade_count: Int, limit: F64) {
  Request { model, start, goal, width, .. } = chase
  fixed = model.obstacles[..model.obstacles.size - barricade_count]
  barricades = model.obstacles[fixed.size..]
  var level = level_of(Model(model.floors, fixed))
  for outline in barricades { _ = level.raise_barricade(outline.map(point)) }

  hindering = Model(model.floors, copy fixed + barricades.filter(each => not is_under(each, start)))
  room = min(hindering.clearance(start, start), width / 2.0)

  // A start that's all but touching a wall, or all but clear of one, is too near to call.
  overlap = width / 2.0 - model.clearance(start, start)
  if 1e-9 < room < tolerance or 1e-9 < overlap < tolerance { return }

  approach: Approach? = level.approach(
    point(start),
    point(goal),
    width,
    limit,
  ) catch :start_blocked {
    none
  }

  if room <= 1e-9 {
    expect approach is none
    return
  }

  var length = limit + 0.001 - tolerance
  if approach is some(found) {
    begin = vec2(found.waypoints[0].x, found.waypoints[0].y)
    length = (begin - start).length()
    expect (begin == start) == model.fits(start, width)
    expect length <= limit + tolerance
    expect hindering.clearance(start, begin) >= room - tolerance
    chase.expect_best(level, found)
  } else {
    expect not model.fits(start, width)
  }

  shorter = model.touching_places(width, start, place => {
    (place - start).length() < length - 0.001
      and model.fits(place, width)
      and hindering.clearance(start, place) >= room - 1e-9
  })

  expect shorter.is_empty()
}

fn check_any_step(edit rng: Rng, style: Style, is_askew: Bool) {
  bare = made_up(edit rng, style, rng.below(20))
  start = if rng.chance(0.3) {
    lattice_place(edit rng).mix(lattice_place(edit rng), 0.25)
  } else {
    any_place(edit rng, 12.0)
  }

  // Some barricades land on the character, and others beside it.
  barricades = List.filled_by(rng.below(4), _ => {
    if rng.chance(0.5) {
      return List.filled_by(
        rng.between(1, 4),
        _ => start + any_place(edit rng, 8.0) - vec2(4.0, 4.0),
      )
    }

    corner = vec2(start.x.floor() - F64(rng.below(4)), start.y.floor() - F64(rng.below(4)))
    box(corner, rng.below(7), rng.below(7))
  })

  model = Model(bare.floors, bare.obstacles + barricades)
  width = if rng.chance(0.5) { F64(rng.between(1, 3)) } else { 0.001 + 3.0 * rng.float() }
  chase = Request { model, start, goal: any_place(edit rng, 12.0), width }
  limit = if rng.chance(0.5) { 1e9 } else { 4.0 * rng.float() }
  check_step(
    if is_askew { chase.askew(edit rng, least_power: -1.0) } else { chase },
    barricades.size,
    limit,
  )
}

test "a step is the shortest that's allowed, and there's one whenever the model has one" (
  seed: u64,
) {
  var rng = random.new(seed)
  check_any_step(edit rng, each(Style.all), false)
}

test "a step is the shortest at any angle and size, and far from the origin" (seed: u64) {
  var rng = random.new(seed)
  check_any_step(edit rng, each(Style.blocks, Style.rubble), true)
}

// The model's sample would miss this step, since just one direction will do.
test "a character backs straight out of a slot at any angle" (seed: u64) {
  var rng = random.new(seed)
  model =
    Model([box(vec2(0.0, 0.0), 20, 11)], [box(vec2(0.0, 0.0), 15, 5), box(vec2(0.0, 6.0), 15, 5)])
  start = vec2(1.0 + 13.0 * rng.float(), 5.5)
  chase =
    Request { model, start, goal: vec2(16.2, 5.5), width: 2.6 }.askew(edit rng, least_power: -1.0)
  approach = level_of(chase.model).approach(point(chase.start), point(chase.goal), chase.width, 1e9)
  expect (vec2(approach.waypoints[0].x, approach.waypoints[0].y) - chase.goal).length() < 0.001
}

test "a chase goes on from a 32-bit position on its route, 2,000 from the origin" (seed: u64) {
  var rng = random.new(seed)
  model = made_up(edit rng, each(Style.all), rng.below(25))
  (start, goal) = (roomy_place(model, edit rng), roomy_place(model, edit rng))
  width = model.widest(start, goal) * each(1.0, 0.5)
  if width < 0.01 { return }

  far = vec2(2000.0, -2000.0) + any_place(edit rng, 1.0)
  level = level_of(transform(model, place => place + far))
  route = exact_route(level, start + far, goal + far, width) else panic("there's no route")
  for i in 1..route.size {
    position = in_32_bits(route[i - 1].mix(route[i], rng.float()))
    expect level.approach(point(position), point(goal + far), width, 0.05).arrives
  }
}

test "a jog in an exact fit doesn't make one walk look shorter than another" {
  var rng = random.new(1284)
  check_any_step(edit rng, :blocks, true)
}

fn check_ends_are_accepted(edit rng: Rng, scale: F64) {
  Smudged { floors, obstacles, smudge } = any_smudged(edit rng, scale)
  var level = Level(floors, obstacles[..obstacles.size / 2])
  for outline in obstacles[obstacles.size / 2..] { _ = level.raise_barricade(outline) }

  for _ in 0..10 {
    [start, goal] = List.filled_by(2, _ => {
      place = lattice_place(edit rng).mix(lattice_place(edit rng), 0.25).scale(scale)
      point(place + any_place(edit rng, smudge))
    }) else panic("there are two")

    width = F64(rng.below(9)) * scale / 4.0
    approach = level.approach(start, goal, width, 1e9) catch :start_blocked { continue }
    (begin, end) = (approach.waypoints[0], approach.waypoints[approach.waypoints.size - 1])
    expect level.find_path(begin, begin, width) succeeds
    expect level.find_path(end, end, width) succeeds
    expect approach.arrives == (end == goal)
  }
}

test "smudged and microscopic levels get an answer, whose ends the exact request accepts" (
  seed: u64,
) {
  var rng = random.new(seed)
  check_ends_are_accepted(edit rng, each(0.000_001, 0.000_05, 0.001, 1.0, 50_000.0))
}
