// Compares routes with a margin, through made-up levels, with the model.

import random { Rng }
import vectors { vec2 }
import ../walkways { Level }
import ./levels {
  Smudged, Style, any_place, any_smudged, box, lattice_place, level_of, made_up, places, point,
  ring, roomy_place, speck, tolerance,
}
import ./measures { curved_length, turn_at, walked }
import ./model { Model, Place, Wall }
import ./requests { Request }

// Many widths fit a gap exactly, and many margins are far wider than the character.
fn any_request(edit rng: Rng, style: Style) -> Request {
  model = made_up(edit rng, style, rng.below(25))
  (start, goal) = (roomy_place(model, edit rng), roomy_place(model, edit rng))
  share = rng.choice([1.0, rng.float(), 0.1 * rng.float()]) else panic("no shares")
  margin =
    rng.choice([0.000_003, 0.25, 0.5, rng.float(), 4.0 * rng.float(), 1e9]) else panic("none")
  Request { model, start, goal, width: max(model.widest(start, goal) * share, 0.001), margin }
}

// Expects a route that goes the same way as the bare one, which has no margin, and that has what
// room there is. If that's the whole margin, then it's the shortest that does, since it's taut.
fn Request.expect_good(self, route: [Place], bare: [Place]) {
  expect route[0] == bare[0] and route.last() == bare.last()
  expect @model.is_same_way(route, bare)

  room = if @model.widest_along(bare) >= 2.0 * @wanted() { @wanted() } else { @width / 2.0 }
  for i in 1..route.size {
    leg = Wall { from: route[i - 1], to: route[i] }
    expect @model.clearance(leg.from, leg.to) >= room - tolerance
    for corner in @model.walls.flat_map(wall => [wall.from, wall.to]) {
      if leg.distance_to(corner) >= @wanted() - tolerance or not passes(route, i, corner) {
        continue
      }

      if not @model.sees_corner(leg.at(leg.fraction_at(corner)), corner) { continue }

      gap = min(@model.gap_beside(corner, route), @model.gap_beside(corner, bare))
      at_ends = min((route[0] - corner).length(), (route[route.size - 1] - corner).length())
      expect leg.distance_to(corner) >= min(gap / 2.0, at_ends) - tolerance
    }
  }

  @expect_taut(route)
}

// Says whether a route stops getting nearer to a corner on the leg that ends at waypoint i.
fn passes(route: [Place], i: Int, corner: Place) -> Bool {
  fraction = Wall { from: route[i - 1], to: route[i] }.fraction_at(corner)
  onward = Wall { from: route[i], to: route.get(i + 1) else route[i] }
  fraction > 0.0 and (fraction < 1.0 or onward.fraction_at(corner) == 0.0)
}

// Each turn is gentle, and is around a corner on its inside that's no farther off than the margin.
fn Request.expect_taut(self, route: [Place]) {
  joints = @model.joints()
  for i in 1..route.size - 1 {
    (back, on) = (route[i - 1] - route[i], route[i + 1] - route[i])
    expect min(back.length(), on.length()) > 0.0

    // Rounding its ends to a millionth swings a short leg around.
    swing = 2.0 * tolerance / min(back.length(), on.length())
    expect turn_at(route, i) <= 22.5.to_radians() + swing
    if turn_at(route, i) < swing { continue }

    inward = (back.normalize_or_zero() + on.normalize_or_zero()).normalize_or_zero()
    expect joints.any(joint => {
      offset = joint - route[i]
      offset.length() <= 1.02 * @wanted() + tolerance
        and offset.dot(inward) >= 0.97 * offset.length()
    })
  }
}

fn check_path(request: Request) {
  Request { model, start, goal, width, margin } = request
  level = level_of(model)
  expect request.refusal(level) == Request { ..request, margin: 0.0 }.refusal(level)

  bare = level.find_path(point(start), point(goal), width) catch _ { return }
  route = places(level.find_path(point(start), point(goal), width, margin))
  request.expect_good(route, places(bare))

  // If a character that's wider by the margin would go the same way, it has the same route.
  wide = 2.0 * request.wanted()
  if model.widest(start, goal) < wide { return }
  shortest = places(level.find_path(point(start), point(goal), wide))
  if not model.is_same_way(shortest, places(bare)) { return }

  for i in 1..route.size {
    expect model.clearance(route[i - 1], route[i]) >= wide / 2.0 - tolerance
  }

  expect curved_length(route, wide).is_near(curved_length(shortest, wide), 0.001)
}

fn check_any_path(seed: u64, style: Style, is_askew: Bool) {
  var rng = random.new(seed)
  request = any_request(edit rng, style)
  check_path(if is_askew { request.askew(edit rng, least_power: 0.0) } else { request })
}

test "a margin never changes the way, and each corner gets as much of it as there's room for" (
  seed: u64,
) {
  check_any_path(seed, each(Style.all), false)
}

test "a margin keeps its way and its room at any angle and size, and far from the origin" (
  seed: u64,
) {
  check_any_path(seed, each(Style.blocks, Style.rubble), true)
}

// The character is small for its margin, so it sees along the wall at a very slight angle.
fn check_against_walls(seed: u64, style: Style) {
  var rng = random.new(seed)
  model = made_up(edit rng, style, 1 + rng.below(12))
  (width, margin) = (0.001 + 0.3 * rng.float() * rng.float(), 3.0 * rng.float())
  [start, goal] = List.filled_by(2, _ => {
    wall = rng.choice(model.walls) else panic("there are no walls")
    aside = vec2(wall.from.y - wall.to.y, wall.to.x - wall.from.x).normalize_or_zero()
    sides = [1.0, -1.0].map(side => wall.at(rng.float()) + aside.scale(side * width / 2.0))
    sides.first_where(place => model.fits(place, width)) else roomy_place(model, edit rng)
  }) else panic("there are two")

  check_path(Request { model, start, goal, width, margin })
}

test "a small character that starts and ends against a wall has room at each corner" (seed: u64) {
  check_against_walls(seed, each(Style.all))
}

test "a corner gets its room, though it only comes into view once the route is eased out" {
  check_against_walls(1301, :blocks)
  check_against_walls(each(3990, 4635), :rubble)
  check_any_path(3068, :scribbles, false)
}

// Round pillars have many corners close together, and the margin is just what the way has room for.
fn check_exact_margin(seed: u64, style: Style) {
  var rng = random.new(seed)
  bare = made_up(edit rng, style, rng.below(12))
  pillars = List.filled_by(rng.below(3), _ => {
    ring(any_place(edit rng, 12.0), 10.0.pow(-5.0 * rng.float()), rng.between(3, 24))
  })

  model = Model(bare.floors, bare.obstacles + pillars)
  (start, goal) = (roomy_place(model, edit rng), roomy_place(model, edit rng))
  width = max(model.widest(start, goal) * rng.float(), 0.001)
  route = level_of(model).find_path(point(start), point(goal), width) catch _ { return }
  margin = max(model.widest_along(places(route)) - width - 1e-9, 0.0) / 2.0
  check_path(Request { model, start, goal, width, margin })
}

test "a margin that fits the way exactly is kept whole" (seed: u64) {
  check_exact_margin(seed, each(Style.all))
}

// Sloppy exports have specks, whose corners all but coincide. These are in the straight line's way.
fn check_specks(seed: u64, style: Style) {
  var rng = random.new(seed)
  request = any_request(edit rng, style)
  specks = List.filled_by(rng.between(1, 3), _ => {
    center = request.start.mix(request.goal, rng.float())
    speck(edit rng, center + any_place(edit rng, request.width * rng.float()))
  })

  model = Model(request.model.floors, request.model.obstacles + specks)
  width = request.width * if rng.chance(0.3) { 10.0.pow(-4.0 * rng.float()) } else { 0.5 }
  check_path(Request { ..request, model, width: max(width, 0.000_1) })
}

test "a route goes around specks as it would around posts" (seed: u64) {
  check_specks(seed, each(Style.all))
}

test "a route neither circles a speck nor loses its margin there" {
  check_exact_margin(each(639, 349, 904), :blocks)
}

// A fence runs from a pillar to the floor's edge, and the ends are close by on its two sides. So
// the route wraps nearly all the way around the pillar, and around any others that stand beside it.
fn check_wrapping(seed: u64, style: Style) {
  var rng = random.new(seed)
  center = vec2(8.0, 8.0)
  pillars = List.filled_by(rng.between(1, 3), i => {
    aside = if i == 0 { vec2(0.0, 0.0) } else { any_place(edit rng, 3.0) - vec2(1.5, 1.5) }
    ring(center + aside, 2.0 * 10.0.pow(-2.0 * rng.float()), rng.between(3, 32))
  })

  fence: List<Place> = [center, vec2(8.0, 0.0)]
  clutter = made_up(edit rng, style, rng.below(4)).obstacles
  model = Model([box(vec2(0.0, 0.0), 16, 16)], pillars + [fence] + clutter)
  width = 0.001 + 3.0 * rng.float()
  [start, goal] = [-1.0, 1.0].map(side => {
    vec2(8.0 + side * (width / 2.0 + 2.0 * rng.float()), 2.0 + 5.0 * rng.float())
  }) else panic("there are two")

  check_path(Request { model, start, goal, width, margin: 3.0 * 10.0.pow(-3.0 * rng.float()) })
}

test "a route keeps its margin all the way around round pillars" (seed: u64) {
  check_wrapping(seed, each(Style.all))
}

test "a route keeps its margin where it wraps far past the last corner that it's sure of" {
  check_exact_margin(44494, :rubble)
}

test "a route keeps its margin among a speck's corners, whose berths all but swallow each other" {
  check_specks(12913, :scribbles)
  check_specks(22558, :blocks)
}

// All is on a lattice of quarters, so legs run exactly along walls, and corners are exactly
// abreast.
fn check_square(seed: u64) {
  var rng = random.new(seed)
  walls = List.filled_by(rng.between(1, 12), _ => {
    (corner, thin, long) = (lattice_place(edit rng), rng.below(4), rng.below(24))
    shape = if rng.chance(0.5) {
      box(vec2(0.0, 0.0), thin, long)
    } else {
      box(vec2(0.0, 0.0), long, thin)
    }

    shape.map(place => corner + place.scale(0.25))
  })

  model = Model([box(vec2(0.0, 0.0), 14, 14)], walls)
  [start, goal] =
    List.filled_by(2, _ => lattice_place(edit rng) + vec2(0.5, 0.5)) else panic("there are two")
  (width, margin) = (0.5 * F64(rng.between(1, 4)), 0.25 * F64(rng.between(1, 8)))
  check_path(Request { model, start, goal, width, margin })
}

test "a margin keeps its way and its room around thin walls that are exactly square" (seed: u64) {
  check_square(seed)
}

test "a route keeps its margin where two berths touch, and the leg between them has no length" {
  check_any_path(each(4480, 8727), :rubble, false)
}

test "a corner that's exactly abreast of where the route leaves another gets its room" {
  check_wrapping(each(5211, 5764), :scribbles)
}

test "corners that crowd the start or the goal get as much room as there is" {
  (seed, style, is_askew) = each(
    (22, Style.rubble, false),
    (97, Style.rubble, true),
    (834, Style.blocks, false),
    (13148, Style.scribbles, false),
    (62138, Style.scribbles, false),
    (138708, Style.blocks, false),
    (154394, Style.scribbles, false),
    (223883, Style.scribbles, false),
  )

  check_any_path(u64(seed), style, is_askew)
}

test "a route doesn't bend for a kink that rounding has put in a wall" {
  check_any_path(1161, :blocks, true)
}

test "a long arc's legs don't cut into the margin of a corner across the gap" {
  check_any_path(175611, :blocks, true)
}

test "an arc's legs don't cut into the margin of a flat wall, if the way has room for it all" {
  check_any_path(each(1599, 3543), :rubble, false)
  check_any_path(5596, :blocks, false)
}

fn check_approach(seed: u64, style: Style) {
  var rng = random.new(seed)
  request = any_request(edit rng, style)
  (level, width, margin) = (level_of(request.model), request.width, request.margin)
  (start, goal) = (point(any_place(edit rng, 12.0)), point(any_place(edit rng, 13.0)))
  bare = level.approach(start, goal, width, 2.0) catch :start_blocked {
    expect level.approach(start, goal, width, 2.0, margin) fails :start_blocked
    return
  }

  found = level.approach(start, goal, width, 2.0, margin)
  expect found.arrives == bare.arrives
  request.expect_good(places(found.waypoints), places(bare.waypoints))
  if found.arrives {
    expect found.waypoints == level.find_path(found.waypoints[0], goal, width, margin)
  }
}

test "an approach begins and ends where it would with no margin, and has room between" (seed: u64) {
  check_approach(seed, each(Style.all))
}

// The character starts against the wall of a closet, whose door is too narrow for its margin. The
// pillars are far apart, and the goal is against the far wall.
fn check_courtyard(seed: u64) {
  var rng = random.new(seed)
  (width, margin) = (rng.float(), rng.float())
  (sill, door) = (2.0 + 20.0 * rng.float(), max(width, 0.001) + 2.0 * margin * rng.float())
  pillars = List.filled_by(16, i => {
    center = vec2(F64(10 + i % 4 * 8), F64(5 + i / 4 * 8)) + any_place(edit rng, 1.0)
    List.filled_by(rng.between(1, 6), _ => center + any_place(edit rng, 3.0) - vec2(1.5, 1.5))
  })

  closet: List<List<Place>> = [
    [vec2(4.0, 0.0), vec2(4.0, sill)],
    [vec2(4.0, sill + door), vec2(4.0, 36.0)],
  ]
  level = level_of(Model([box(vec2(0.0, 0.0), 42, 36)], closet + pillars))
  start = vec2(width / 2.0 + tolerance + 0.000_05, 1.0 + 34.0 * rng.float())
  approach = level.approach(point(start), point(vec2(43.0, 36.0 * rng.float())), width, 0.0, margin)
  route = places(approach.waypoints)
  expect route[route.size - 1].x > 41.0

  courtyard = Model([box(vec2(-9.0, -9.0), 60, 60)], pillars)
  for i in 1..route.size {
    expect courtyard.clearance(route[i - 1], route[i]) >= width / 2.0 + margin - tolerance
  }
}

test "every pillar in a courtyard gets the whole margin, however tight the way in" (seed: u64) {
  check_courtyard(seed)
}

// A chase asks again as it goes. If it were sent another way each time, it might never arrive.
fn check_following(seed: u64, style: Style) {
  var rng = random.new(seed)
  Request { model, start, goal, width, margin } = any_request(edit rng, style)
  level = level_of(model)
  var route = places(level.find_path(point(start), point(goal), width, margin) catch _ { return })
  for _ in 0..400 {
    position = walked(route, 0.3)
    if position == route.last() { return }
    strayed = position + any_place(edit rng, 0.000_2) - vec2(0.000_1, 0.000_1)
    route = places(level.approach(point(strayed), point(goal), width, 0.05, margin).waypoints)
  }

  panic("it never arrives")
}

test "a character that keeps asking again, and strays a little, arrives" (seed: u64) {
  check_following(seed, each(Style.all))
}

// If no stride takes a character farther from its goal, by the shortest way, then it can't be sent
// back and forth. Each stride ends somewhere new, often beside a wall or in a gap.
fn check_progress(seed: u64, style: Style) {
  var rng = random.new(seed)
  request = any_request(edit rng, style)
  Request { model, goal, width, margin, .. } = request
  level = level_of(model)
  var position = request.start, left = request.length_left(level, position) else return
  for _ in 0..20 {
    route = places(level.find_path(point(position), point(goal), width, margin))
    stride = 0.01 + 2.0 * rng.float() * rng.float()
    position = walked(route, stride)
    if position == goal { return }

    // The legs around an arc drift outward, by a fifth of their length at most.
    before = replace(edit left, request.length_left(level, position) else panic("it's stranded"))
    expect left < before + min(0.2 * stride, 0.02 * request.wanted())
  }
}

fn Request.length_left(self, level: Level, from: Place) -> F64? {
  bare = level.find_path(point(from), point(@goal), @width) catch _ { return none }
  curved_length(places(bare), @width)
}

test "no stride along a route takes a character farther from its goal" (seed: u64) {
  check_progress(seed, each(Style.all))
}

fn check_same_ends(seed: u64, scale: F64) {
  var rng = random.new(seed)
  Smudged { floors, obstacles, .. } = any_smudged(edit rng, scale)
  level = Level(floors, obstacles)
  for _ in 0..10 {
    start = point(lattice_place(edit rng).mix(lattice_place(edit rng), 0.25).scale(scale))
    (goal, width) = (point(any_place(edit rng, 12.0 * scale)), F64(rng.below(5)) * scale / 4.0)
    margin = rng.choice([0.000_001, 0.25 * scale, scale, 1e308]) else panic("no margins")
    bare = (level.approach(start, goal, width, 1e9) catch :start_blocked { continue }).waypoints
    route = level.approach(start, goal, width, 1e9, margin).waypoints
    expect route.first() == bare.first() and route.last() == bare.last()
  }
}

test "smudged and microscopic levels get an answer, with the same ends" (seed: u64) {
  check_same_ends(seed, each(0.000_001, 0.000_05, 0.001, 1.0, 50_000.0))
}
