// Routes with a margin, whose answers can be worked out by hand.

import vectors { vec2 }
import ../walkways { Approach, Level, Point }
import ./by_hand { at, field, gate, length_of, rectangle, yard }
import ./levels { places, point, tolerance }
import ./measures { walked }
import ./model { Wall }

fn square(obstacles: [List<Point>]) -> Level { Level([rectangle(0.0, 0.0, 20.0, 20.0)], obstacles) }

fn highest(route: [Point]) -> F64 { route.map(stop => stop.y).max() else panic("it's empty") }

fn lowest(route: [Point]) -> F64 { route.map(stop => stop.y).min() else panic("it's empty") }

// Returns how near a route comes to a point.
fn berth(route: [Point], x: F64, y: F64) -> F64 {
  stops = places(route)
  legs = List.filled_by(route.size - 1, i => Wall { from: stops[i], to: stops[i + 1] })
  legs.map(leg => leg.distance_to(vec2(x, y))).min() else panic("it has no legs")
}

test "a route passes over the wall with its margin to spare" {
  (start, goal) = (at(2.0, 2.0), at(18.0, 2.0))
  (margin, height, length) = each((0.25, 8.75, 21.57), (0.5, 9.0, 21.97))
  route = yard().find_path(start, goal, 1.0, margin)
  expect route.first() == start and route.last() == goal
  expect highest(route).is_near(height, tolerance) and length_of(route).is_near(length, 0.05)
}

test "a margin of 0 is the same as none" {
  route = yard().find_path(at(2.0, 2.0), at(18.0, 2.0), 1.0, each(0.0, -0.0))
  expect route == yard().find_path(at(2.0, 2.0), at(18.0, 2.0), 1.0)
  expect highest(route).is_near(8.5, tolerance)
}

test "a route bends for a post only if that's within the margin" {
  level = field([[at(5.0, 5.6)]])
  (start, goal) = (at(2.0, 5.0), at(8.0, 5.0))
  expect level.find_path(start, goal, 1.0, 0.05) == [start, goal]

  route = level.find_path(start, goal, 1.0, 0.4)
  expect lowest(route).is_near(4.7, 0.001) and length_of(route).is_near(6.03, 0.05)
}

test "a character with no width has its margin too" {
  route = field([[at(5.0, 5.6)]]).find_path(at(2.0, 5.5), at(8.0, 5.5), 0.0, 0.5)
  expect lowest(route).is_near(5.1, 0.001)
}

test "the floor's edges count" {
  level = Level([rectangle(0.0, 0.0, 10.0, 4.0), rectangle(6.0, 0.0, 10.0, 10.0)], [])
  route = level.find_path(at(2.0, 2.0), at(8.0, 8.0), 1.0, 1.0)
  expect berth(route, 6.0, 4.0) >= 1.5 and length_of(route).is_near(10.43, 0.05)
}

test "a barricade counts while it's up" {
  var level = field([])
  (start, goal) = (at(2.0, 4.5), at(10.0, 4.5))
  expect level.find_path(start, goal, 1.0, 0.5) == [start, goal]

  id = level.raise_barricade(rectangle(4.0, 4.0, 6.0, 6.0))
  route = level.find_path(start, goal, 1.0, 0.5)
  expect lowest(route).is_near(3.0, tolerance) and length_of(route).is_near(8.84, 0.05)

  expect level.lower_barricade(id)
  expect level.find_path(start, goal, 1.0, 0.5) == [start, goal]
}

test "a request that's blocked without a margin is blocked with one" {
  var level = yard()
  expect level.find_path(at(10.0, 2.0), at(2.0, 2.0), 1.0, 0.25) fails :start_blocked
  expect level.find_path(at(2.0, 2.0), at(10.0, 2.0), 1.0, 0.25) fails :goal_blocked

  _ = level.raise_barricade(gate)
  expect level.find_path(at(2.0, 2.0), at(18.0, 2.0), 1.0, 0.25) fails :no_way
}

test "a margin never shuts out a character that fits" {
  margin = each(0.000_001, 0.25, 5.0, 1e308)
  expect yard().find_path(at(2.0, 2.0), at(18.0, 2.0), 2.0, margin) succeeds
  expect yard().find_path(at(8.5, 2.0), at(19.5, 0.5), 1.0, margin) succeeds
}

// A wall across the field has a door at y = 2 that's 1.2 wide, and a gate at the top that's 3 wide.
fn door_and_gate() -> Level {
  field([rectangle(9.0, 0.0, 11.0, 1.4), rectangle(9.0, 2.6, 11.0, 7.0)])
}

test "a character takes the door, though only the gate has room for its margin" {
  (start, goal) = (at(2.0, 2.0), at(18.0, 2.0))
  expect door_and_gate().find_path(start, goal, 1.0, each(0.1, 0.25, 1.25)) == [start, goal]
}

test "a bad margin is refused, after a bad position and a bad width" {
  (start, goal) = (at(2.0, 2.0), at(18.0, 2.0))
  bad = each(-1.0, F64.infinity(), F64.nan())
  expect yard().find_path(start, goal, 1.0, bad) fails :bad_margin
  expect yard().find_path(at(10.0, 2.0), goal, 1e308, bad) fails :bad_margin
  expect yard().find_path(start, goal, -1.0, bad) fails :bad_width
  expect yard().find_path(start, at(2e6, 2.0), 1.0, bad) fails :bad_position
}

test "an approach that arrives has the exact request's waypoints" {
  (start, goal) = (at(2.0, 2.0), at(18.0, 2.0))
  expect yard().approach(start, goal, 1.0, 2.0, 0.25)
    == Approach { waypoints: yard().find_path(start, goal, 1.0, 0.25), arrives: true }
}

test "an approach steps and stops where it would with no margin" {
  var level = yard()
  _ = level.raise_barricade(gate)
  expect level.approach(at(2.0, 0.3), at(18.0, 2.0), 1.0, 0.2, 0.25)
    == Approach { waypoints: [at(2.0, 0.5), at(8.5, 2.0)], arrives: false }
  expect level.approach(at(8.5, 2.0), at(18.0, 2.0), 1.0, 2.0, 0.25)
    == Approach { waypoints: [at(8.5, 2.0), at(8.5, 2.0)], arrives: false }

  // A character that's only within its margin of a wall needs no step.
  expect level.approach(at(2.0, 0.6), at(5.0, 5.0), 1.0, each(0.0, 2.0), 0.25)
    == Approach { waypoints: [at(2.0, 0.6), at(5.0, 5.0)], arrives: true }
}

test "an approach refuses a bad margin, after a bad position, width and limit" {
  (start, goal) = (at(2.0, 2.0), at(18.0, 2.0))
  bad = each(-1.0, F64.infinity(), F64.nan())
  expect yard().approach(start, goal, 1.0, 2.0, bad) fails :bad_margin
  expect yard().approach(at(10.0, 2.0), goal, 1e308, 2.0, bad) fails :bad_margin
  expect yard().approach(start, goal, 1.0, -1.0, bad) fails :bad_limit
  expect yard().approach(start, goal, -1.0, 2.0, bad) fails :bad_width
  expect yard().approach(start, at(2e6, 2.0), 1.0, 2.0, bad) fails :bad_position
}

test "a character that starts or ends by a wall still gives the corners its margin" {
  start = each(at(2.0, 2.0), at(8.5, 2.0), at(8.4, 2.0), at(0.5, 0.5))
  goal = each(at(11.5, 2.0), at(19.5, 0.5))
  route = yard().find_path(start, goal, 1.0, 0.25)
  expect berth(route, 9.0, 8.0).is_near(0.75, tolerance)
  expect berth(route, 11.0, 8.0).is_near(0.75, tolerance)

  // It doesn't step away from the wall first.
  expect lowest(route[1..route.size - 1]) > 7.9
}

test "a character by a wall takes the same way as one that's clear of it" {
  (start, goal) = (each(at(2.0, 0.749_9), at(0.5, 0.5)), at(19.5, 2.0))
  route = door_and_gate().find_path(start, goal, 1.0, 0.25)
  expect berth(route, 9.0, each(1.4, 2.6)).is_near(0.6, tolerance)
}

test "a corner that's near the start or the goal gets as much room as that has" {
  (near, far) = (at(8.4, 8.0), at(18.0, 2.0))
  (start, goal) = each((near, far), (far, near))
  route = yard().find_path(start, goal, 1.0, 0.4)
  expect berth(route, 9.0, 8.0).is_near(0.6, tolerance)
  expect berth(route, 11.0, 8.0).is_near(0.9, tolerance)
}

test "a character takes the middle of a narrow door, and has its margin in the courtyard beyond" {
  half = each(0.5, 0.6)
  jambs = [rectangle(4.0, 0.0, 5.0, 5.0 - half), rectangle(4.0, 5.0 + half, 5.0, 10.0)]
  level = field(jambs + [rectangle(11.0, 4.0, 13.0, 7.0)])
  route = level.find_path(at(2.0, 2.0), at(18.0, 5.0), 1.0, 0.5)
  expect berth(route, each(4.0, 5.0), 5.0 - half).is_near(half, tolerance)
  expect berth(route, each(11.0, 13.0), 4.0).is_near(1.0, tolerance)
}

test "a narrow gap on a corner's far side doesn't cost it its margin" {
  level =
    field([[at(10.0, 1.1)], rectangle(16.0, 0.0, 17.0, 2.4), rectangle(16.0, 3.6, 17.0, 10.0)])
  route = level.find_path(at(2.0, 2.5), at(18.0, 3.0), 1.0, 2.0)
  expect berth(route, 10.0, 1.1).is_near(2.5, tolerance)
}

test "a route doesn't bend for a post that's behind a fence, or for the inside of a corner" {
  level = field([[at(0.0, 5.0), at(20.0, 5.0)], [at(10.0, 5.1)]])
  expect level.find_path(at(2.0, 4.5), at(18.0, 4.5), 1.0, 1.0).size == 2

  bent = field([[at(2.0, 2.0), at(2.0, 9.0)], [at(2.0, 2.0), at(9.0, 2.0)]])
  expect bent.find_path(at(2.5, 4.0), at(4.0, 2.5), 1.0, 2.0).size == 2
}

test "a route bends for a kink in a wall only if that wins it the whole margin" {
  wall = [at(0.0, 0.0), at(500.0, 0.02), at(1000.0, 0.0)]
  level = Level([rectangle(0.0, 0.0, 1000.0, 10.0)], [wall])
  roomy = level.find_path(at(2.0, 1.001), at(998.0, 1.001), 1.0, 0.5)
  expect berth(roomy, 500.0, 0.02).is_near(1.0, tolerance)
  expect level.find_path(at(2.0, 0.9), at(998.0, 0.9), 1.0, 0.5).size == 2
}

test "an approach that steps or stops short gives the corners its margin" {
  approach = yard().approach(at(8.7, 2.0), at(10.1, 2.0), 1.0, 2.0, 0.25)
  route = approach.waypoints
  expect route.first() == at(8.5, 2.0) and route.last() == at(11.5, 2.0) and not approach.arrives
  expect berth(route, each(9.0, 11.0), 8.0).is_near(0.75, tolerance)
}

type Kind = exact | approach

fn Kind.route(
  self,
  level: Level,
  start: Point,
  goal: Point,
  width: F64,
  margin: F64,
) -> List<Point> {
  match self {
    :exact => level.find_path(start, goal, width, margin)
    :approach => level.approach(start, goal, width, 2.0, margin).waypoints
  }
}

// Returns where a character with a width and a margin of 1 is at first, and after each call.
fn Kind.chase(
  self,
  level: Level,
  start: Point,
  goal: Point,
  stride: F64,
  calls: Int,
) -> List<Point> {
  var trail: List<Point> = [start]
  for i in 0..calls {
    route = @route(level, trail[i], goal, 1.0, 1.0)
    trail.push(point(walked(places(route), stride)))
  }

  trail
}

test "a chase goes on under an obstacle, though there's more room over it" {
  (level, goal) = (field([rectangle(9.0, 1.2, 11.0, 6.0)]), at(18.0, 2.0))
  trail = each(Kind.all).chase(level, at(8.5, 0.8), goal, 0.5, 22)
  expect trail.last() == goal and highest(trail) <= 2.0
}

test "a chase in short strides goes on through a door that it just fits" {
  jambs = [rectangle(10.0, 0.0, 10.5, 8.0), rectangle(10.0, 9.0, 10.5, 15.0)]
  (level, goal) = (square(jambs + [[at(17.0, 11.0), at(10.5, 9.5)]]), at(4.7, 0.5))
  expect each(Kind.all).chase(level, at(11.0, 8.6), goal, 0.1, 115).last() == goal
}

test "a margin doesn't send a character the length of a hall, past a door" {
  jambs = [rectangle(9.0, 0.0, 11.0, 4.4), rectangle(9.0, 5.6, 11.0, 95.0)]
  level = Level([rectangle(0.0, 0.0, 20.0, 100.0)], jambs)
  (start, goal) = (at(5.0, 5.0), at(15.0, 5.0))
  expect each(Kind.all).route(level, start, goal, 1.0, each(0.1, 0.11, 0.25)) == [start, goal]
}

test "a margin doesn't send a character around a block, to a goal in plain sight" {
  level = square([rectangle(13.0, 9.0, 14.5, 13.0), rectangle(15.0, 3.5, 16.0, 7.5)])
  route = each(Kind.all).route(level, at(15.5, 8.3), at(13.7, 7.8), 1.0, 1.0)
  expect length_of(route).is_near(1.9, 0.05)
}

test "a character takes the middle of the door, and the gate once the door is barricaded" {
  var level = field([rectangle(9.0, 0.0, 10.0, 1.0), rectangle(9.0, 2.2, 10.0, 8.0)])
  (kind, start, goal) = (each(Kind.all), at(0.85, 0.76), at(18.0, 2.0))
  route = kind.route(level, start, goal, 1.0, 0.25)
  expect berth(route, 9.5, 1.6) < 0.001 and length_of(route).is_near(17.2, 0.05)

  _ = level.raise_barricade(rectangle(9.0, 0.0, 10.0, 3.0))
  expect highest(kind.route(level, start, goal, 1.0, 0.25)).is_near(8.75, tolerance)
}

test "a small character that starts or ends against a wall has room at that wall's corner" {
  level = square([rectangle(12.5, 6.0, 13.5, 9.0)])
  (far, near) = (at(4.0, 13.0), at(12.45, 7.0))
  (start, goal) = each((far, near), (near, far))
  route = each(Kind.all).route(level, start, goal, 0.1, 2.0)
  expect berth(route, 12.5, 9.0).is_near(2.0, 0.002) and length_of(route).is_near(10.44, 0.05)
}

test "a margin is rounded to a millionth, and one that's over 1,000,000 counts as that" {
  (start, goal) = (at(2.0, 2.0), at(18.0, 2.0))
  expect yard().find_path(start, goal, 1.0, 0.000_000_4) == yard().find_path(start, goal, 1.0)

  widest = yard().find_path(start, goal, 1.0, 1e6)
  expect yard().find_path(start, goal, 1.0, each(2e6, 1e308)) == widest
  expect highest(widest).is_near(9.0, 0.001)
}

test "a character that's at its goal stays against the wall, whatever its margin" {
  start = at(8.5, 2.0)
  expect yard().find_path(start, start, 1.0, 5.0) == [start, start]
}

test "a route doesn't bend away from a flat wall" {
  (start, goal) = (at(1.0, 0.5), at(19.0, 0.5))
  expect field([]).find_path(start, goal, 1.0, 0.5) == [start, goal]
}
