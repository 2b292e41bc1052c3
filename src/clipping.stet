// The last word on whether a route clips a wall. It uses only whole numbers, looks at every wall,
// and is proved, so a mistake in the search or its floats can't send a character through one.

import ./grid { Bounds, Point, Segment, Vector, turned_left }

pub type Distance = Int where 0 <= it <= grid.max_ticks

// No point of the leg is nearer than `distance` to any point of the wall. The points are s/n of
// the way along the one and t/n along the other, and everything is multiplied by n to stay whole.
pub spec fn stays_away(leg: Segment, wall: Segment, distance: Int) -> Bool {
  opaque
  every n: Int, s: Int, t: Int {
    if 0 <= s <= n and 0 <= t <= n { is_far_at(leg, wall, distance, n, s, t) }
  }
}

spec fn is_far_at(leg: Segment, wall: Segment, distance: Int, n: Int, s: Int, t: Int) -> Bool {
  dx = between(leg.from.x, leg.to.x, s, n) - between(wall.from.x, wall.to.x, t, n)
  dy = between(leg.from.y, leg.to.y, s, n) - between(wall.from.y, wall.to.y, t, n)
  dx * dx + dy * dy >= (distance * n) * (distance * n)
}

spec fn between(from: Int, to: Int, step: Int, steps: Int) -> Int {
  from * (steps - step) + to * step
}

pub spec fn never_clips(route: [Point], walls: [Segment], distance: Int) -> Bool {
  every i in 1..route.size {
    every wall in walls {
      stays_away(Segment { from: route[i - 1], to: route[i] }, wall, distance)
    }
  }
}

pub spec fn is_beside(a: Point, b: Point) -> Bool { -3 <= a.x - b.x <= 3 and -3 <= a.y - b.y <= 3 }

// If this returns false, some leg is within a tick of being too near a wall, or nearer.
pub fn is_safe(route: [Point], walls: [Segment], distance: Distance) -> Bool {
  claim if result { never_clips(route, walls, distance) }

  if route.size < 2 { return true }

  // Each half of the route is only compared with the walls that are near the whole of it.
  bounds = bounds_of(route)
  near = walls.filter(wall => not is_beyond(bounds, wall, distance))
  prove every i in 1..route.size, wall in walls {
    near.has(wall) or stays_away(Segment { from: route[i - 1], to: route[i] }, wall, distance)
  } by {
    beyond_bounds(bounds, Segment { from: route[i - 1], to: route[i] }, wall, distance)
  }

  if route.size == 2 {
    return near.all(wall => are_apart(Segment { from: route[0], to: route[1] }, wall, distance))
  }

  middle = route.size / 2
  is_safe(route[..middle + 1], near, distance) and is_safe(route[middle..], near, distance)
}

pub fn is_beyond(bounds: Bounds, wall: Segment, distance: Distance) -> Bool {
  min(wall.from.x, wall.to.x) - distance >= bounds.right
    or max(wall.from.x, wall.to.x) + distance <= bounds.left
    or min(wall.from.y, wall.to.y) - distance >= bounds.top
    or max(wall.from.y, wall.to.y) + distance <= bounds.bottom
}

pub fn bounds_of(route: [Point]) -> Bounds {
  require route.size > 0
  claim every point in route { holds(result, point) }

  var bounds = route[0].bounds()
  for point in route { bounds = bounds.joined(point.bounds()) }
  bounds
}

pub spec fn holds(bounds: Bounds, point: Point) -> Bool {
  bounds.left <= point.x <= bounds.right and bounds.bottom <= point.y <= bounds.top
}

// Two segments are apart if their shadows on some line are. Floats suggest the lines, and one of
// these runs along the shortest way between the segments.
fn are_apart(leg: Segment, wall: Segment, distance: Distance) -> Bool {
  claim if result { stays_away(leg, wall, distance) }

  for direction in directions_to_try(leg, wall) {
    if separates(axis_along(direction), leg, wall, distance) { return true }
  }

  false
}

const axis_length = 1 << 52
type Component = Int where -axis_length <= it <= axis_length

// A direction, as a vector that's no longer than axis_length.
type Axis { x: Component, y: Component }

fn directions_to_try(leg: Segment, wall: Segment) -> [Vector; 8] {
  across_leg = turned_left(leg.to.vector() - leg.from.vector())
  across_wall = turned_left(wall.to.vector() - wall.from.vector())
  [
    across_leg,
    -across_leg,
    across_wall,
    -across_wall,
    leg.from.vector() - wall.from.vector(),
    leg.to.vector() - wall.from.vector(),
    leg.from.vector() - wall.to.vector(),
    leg.to.vector() - wall.to.vector(),
  ]
}

// It's made a little short, so that rounding can't make it too long.
fn axis_along(direction: Vector) -> Axis {
  scaled = direction.normalize_or_zero().scale(F64(axis_length - 64))
  Axis {
    x: scaled.x.round().to_int(-axis_length, axis_length) else panic("a direction is too long"),
    y: scaled.y.round().to_int(-axis_length, axis_length) else panic("a direction is too long"),
  }
}

fn separates(axis: Axis, leg: Segment, wall: Segment, distance: Distance) -> Bool {
  claim if result { stays_away(leg, wall, distance) }

  proof shadows_apart(axis.x, axis.y, axis_length, leg, wall, distance)
  gap = min(axis.shadow(leg.from), axis.shadow(leg.to))
    - max(axis.shadow(wall.from), axis.shadow(wall.to))
  i128(axis.x) * axis.x + i128(axis.y) * axis.y <= i128(axis_length) * axis_length
    and gap >= i128(distance) * axis_length
}

fn Axis.shadow(self, point: Point) -> i128 { i128(@x) * point.x + i128(@y) * point.y }

// The rest is the proof that segments whose shadows are apart are at least as far apart themselves.

spec fn shadow_gap(x: Int, y: Int, a: Point, b: Point) -> Int {
  (x * a.x + y * a.y) - (x * b.x + y * b.y)
}

spec fn ends_are_apart(x: Int, y: Int, leg: Segment, wall: Segment, gap: Int) -> Bool {
  shadow_gap(x, y, leg.from, wall.from) >= gap
    and shadow_gap(x, y, leg.from, wall.to) >= gap
    and shadow_gap(x, y, leg.to, wall.from) >= gap
    and shadow_gap(x, y, leg.to, wall.to) >= gap
}

pub proof fn beyond_bounds(bounds: Bounds, leg: Segment, wall: Segment, distance: Distance) {
  require holds(bounds, leg.from), holds(bounds, leg.to)
  claim if is_beyond(bounds, wall, distance) { stays_away(leg, wall, distance) }

  shadows_apart(1, 0, 1, leg, wall, distance)
  shadows_apart(-1, 0, 1, leg, wall, distance)
  shadows_apart(0, 1, 1, leg, wall, distance)
  shadows_apart(0, -1, 1, leg, wall, distance)
}

proof fn shadows_apart(x: Int, y: Int, length: Int, leg: Segment, wall: Segment, distance: Int) {
  require length > 0, distance >= 0
  claim if x * x + y * y <= length * length and ends_are_apart(x, y, leg, wall, distance * length) {
    stays_away(leg, wall, distance)
  }

  if x * x + y * y <= length * length and ends_are_apart(x, y, leg, wall, distance * length) {
    prove every n: Int, s: Int, t: Int {
      if 0 <= s <= n and 0 <= t <= n { is_far_at(leg, wall, distance, n, s, t) }
    } by {
      far_at(x, y, length, leg, wall, distance, n, s, t)
    }
  }
}

proof fn far_at(
  x: Int,
  y: Int,
  length: Int,
  leg: Segment,
  wall: Segment,
  distance: Int,
  n: Int,
  s: Int,
  t: Int,
) {
  require length > 0, distance >= 0, 0 <= s <= n, 0 <= t <= n
  require x * x + y * y <= length * length, ends_are_apart(x, y, leg, wall, distance * length)
  claim is_far_at(leg, wall, distance, n, s, t)

  dx = between(leg.from.x, leg.to.x, s, n) - between(wall.from.x, wall.to.x, t, n)
  dy = between(leg.from.y, leg.to.y, s, n) - between(wall.from.y, wall.to.y, t, n)
  leg_from = x * leg.from.x + y * leg.from.y
  leg_to = x * leg.to.x + y * leg.to.y
  wall_from = x * wall.from.x + y * wall.from.y
  wall_to = x * wall.to.x + y * wall.to.y

  // A point partway along a segment casts its shadow as far along the segment's shadow.
  prove x * dx + y * dy == between(leg_from, leg_to, s, n) - between(wall_from, wall_to, t, n)
  gap_between(leg_from, leg_to, wall_from, wall_to, distance * length, n, s, t)
  shadow_is_shorter(x, y, length, dx, dy, distance * n)
}

// A gap between two ranges is also between any points in them.
proof fn gap_between(a: Int, b: Int, c: Int, d: Int, gap: Int, n: Int, s: Int, t: Int) {
  require 0 <= s <= n, 0 <= t <= n, min(a, b) - max(c, d) >= gap
  claim between(a, b, s, n) - between(c, d, t, n) >= gap * n
}

// This is the Cauchy-Schwarz inequality.
proof fn shadow_is_shorter(x: Int, y: Int, length: Int, dx: Int, dy: Int, least: Int) {
  require length > 0,
    least >= 0,
    x * x + y * y <= length * length,
    x * dx + y * dy >= least * length
  claim dx * dx + dy * dy >= least * least

  along = x * dx + y * dy
  across = x * dy - y * dx
  squared = dx * dx + dy * dy

  // This is Pythagoras, measured along the axis and across it.
  prove along * along + across * across == (x * x + y * y) * squared
  prove across * across >= 0 and squared >= 0
  prove (x * x + y * y) * squared <= (length * length) * squared
  squares_keep_order(least * length, along)
}

proof fn squares_keep_order(small: Int, large: Int) {
  require 0 <= small <= large
  claim small * small <= large * large
}

// Moving each waypoint by up to 3 ticks in x and in y brings the route at most 5 ticks nearer.
pub proof fn nudged_route(route: [Point], nudged: [Point], walls: [Segment], distance: Int) {
  require distance >= 5, never_clips(route, walls, distance)
  require nudged.size == route.size, every i in 0..route.size { is_beside(route[i], nudged[i]) }
  claim never_clips(nudged, walls, distance - 5)

  prove every i in 1..route.size, wall in walls {
    stays_away(Segment { from: nudged[i - 1], to: nudged[i] }, wall, distance - 5)
  } by {
    nudged_leg(
      Segment { from: route[i - 1], to: route[i] },
      Segment { from: nudged[i - 1], to: nudged[i] },
      wall,
      distance,
    )
  }
}

proof fn nudged_leg(leg: Segment, nudged: Segment, wall: Segment, distance: Int) {
  require distance >= 5, stays_away(leg, wall, distance)
  require is_beside(leg.from, nudged.from), is_beside(leg.to, nudged.to)
  claim stays_away(nudged, wall, distance - 5)

  prove every n: Int, s: Int, t: Int {
    if 0 <= s <= n and 0 <= t <= n { is_far_at(nudged, wall, distance - 5, n, s, t) }
  } by {
    nudged_at(leg, nudged, wall, distance, n, s, t)
  }
}

proof fn nudged_at(
  leg: Segment,
  nudged: Segment,
  wall: Segment,
  distance: Int,
  n: Int,
  s: Int,
  t: Int,
) {
  require distance >= 5, 0 <= s <= n, is_far_at(leg, wall, distance, n, s, t)
  require is_beside(leg.from, nudged.from), is_beside(leg.to, nudged.to)
  claim is_far_at(nudged, wall, distance - 5, n, s, t)

  dx = between(nudged.from.x, nudged.to.x, s, n) - between(wall.from.x, wall.to.x, t, n)
  dy = between(nudged.from.y, nudged.to.y, s, n) - between(wall.from.y, wall.to.y, t, n)
  back_x = between(leg.from.x, leg.to.x, s, n) - between(nudged.from.x, nudged.to.x, s, n)
  back_y = between(leg.from.y, leg.to.y, s, n) - between(nudged.from.y, nudged.to.y, s, n)
  moves_little(leg.from.x, leg.to.x, nudged.from.x, nudged.to.x, n, s)
  moves_little(leg.from.y, leg.to.y, nudged.from.y, nudged.to.y, n, s)
  triangle_inequality(dx, dy, (distance - 5) * n, back_x, back_y, 5 * n)
}

proof fn moves_little(a: Int, b: Int, c: Int, d: Int, n: Int, s: Int) {
  require 0 <= s <= n, -3 <= a - c <= 3, -3 <= b - d <= 3

  spec move = between(a, b, s, n) - between(c, d, s, n)
  claim move * move <= 9 * n * n

  prove -3 * n <= move <= 3 * n
}

// If (x, y) is shorter than a, and (u, v) is no longer than b, their sum is shorter than a + b.
proof fn triangle_inequality(x: Int, y: Int, a: Int, u: Int, v: Int, b: Int) {
  require a >= 0, b >= 0, u * u + v * v <= b * b
  claim if x * x + y * y < a * a { (x + u) * (x + u) + (y + v) * (y + v) < (a + b) * (a + b) }

  if x * x + y * y < a * a and x * u + y * v > a * b { shadow_is_shorter(u, v, b, x, y, a) }
}
