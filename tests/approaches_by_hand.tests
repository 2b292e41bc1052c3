// Approaches whose answers can be worked out by hand.

import ../walkways { Approach, Level, Point }
import ./by_hand { at, field, gate, length_of, rectangle, wall, yard }

fn Approach.end(self) -> Point { @waypoints[@waypoints.size - 1] }

fn rounded(point: Point) -> Text { "({point.x.round_to(4)}, {point.y.round_to(4)})" }

fn Approach.summary(self) -> Text {
  verb = if @arrives { "arrives at" } else { "stops at" }
  "{rounded(@waypoints[0])} {verb} {rounded(@end())}"
}

test "an approach takes the exact route, and stops at the wall while the gate is up" {
  var level = yard()
  (start, goal) = (at(2.0, 2.0), at(18.0, 2.0))
  exact = Approach { waypoints: level.find_path(start, goal, 1.0), arrives: true }
  expect level.approach(start, goal, 1.0) == exact

  id = level.raise_barricade(gate)
  expect level.approach(start, goal, 1.0).summary() == "(2, 2) stops at (8.5, 2)"
  expect level.lower_barricade(id)
  expect level.approach(start, goal, 1.0) == exact
}

test "the goal may be off the floor or inside an obstacle" {
  expect yard().approach(at(2.0, 2.0), at(each(25.0, 1e6), 5.0), 1.0).summary()
    == "(2, 2) stops at (19.5, 5)"

  around = yard().approach(at(2.0, 2.0), at(10.1, 2.0), 1.0)
  expect around.summary() == "(2, 2) stops at (11.5, 2)"
  expect length_of(around.waypoints).round_to(1) == 18.4
}

test "in a tie, the character takes the shorter walk" {
  expect yard().approach(at(2.0, 2.0), at(10.0, 2.0), 1.0).summary() == "(2, 2) stops at (8.5, 2)"
  expect yard().approach(at(18.0, 2.0), at(10.0, 2.0), 1.0).summary()
    == "(18, 2) stops at (11.5, 2)"

  // The spot on the near side of the pillar is the longer walk, around the fence.
  level = field([rectangle(9.0, 4.0, 11.0, 6.0), [at(7.0, 0.0), at(7.0, 6.0), at(9.0, 6.0)]])
  expect level.approach(at(2.0, 5.0), at(10.0, 5.0), 1.0).summary() == "(2, 5) stops at (10, 6.5)"
}

test "a tie is no reason to give up if one of its spots is out of reach" {
  var level = yard()
  _ = level.raise_barricade(gate)
  expect level.approach(at(2.0, 2.0), at(10.0, 2.0), 1.0).end() == at(8.5, 2.0)
  expect level.approach(at(18.0, 2.0), at(10.0, 2.0), 1.0).end() == at(11.5, 2.0)
}

test "a character heads straight for a goal that's on a post or a corner, and stops on touching it" {
  expect field([wall, [at(5.0, 5.0)]]).approach(at(2.0, 1.0), at(5.0, 5.0), 1.0).summary()
    == "(2, 1) stops at (4.7, 4.6)"
  expect yard().approach(at(7.4, 9.2), at(9.0, 8.0), 1.0).summary()
    == "(7.4, 9.2) stops at (8.6, 8.3)"

  // It can't head straight for the corner from here, since the wall's side is in the way.
  goal = at(9.0, each(8.0, 7.999_97, 8.000_03))
  expect yard().approach(at(2.0, 2.0), goal, 1.0).summary() == "(2, 2) stops at (8.5, 8)"

  // Its last leg leaves the wall's corner on a tangent.
  expect field([wall, [at(14.0, 8.5)]]).approach(at(2.0, 2.0), at(14.0, 8.5), 1.0).summary()
    == "(2, 2) stops at (13.5, 8.5)"
}

test "a character gets as near as its width allows, and then stays there" {
  (goal, width, end) = each(
    (at(19.7, 0.3), 2.0, "(19, 1)"),
    (at(19.7, 0.3), 2.4, "(7.8, 1.2)"),
    (at(18.0, 9.0), 2.4, "(8.1056, 8.8)"),
  )

  first = yard().approach(at(2.0, 2.0), goal, width)
  expect first.summary() == "(2, 2) stops at {end}"
  expect yard().approach(first.end(), goal, width)
    == Approach { waypoints: [first.end(), first.end()], arrives: false }
}

test "a character that stays gets its own point twice, even if rounding has put it too near a wall" {
  start = at(each(8.499_999_9, 8.500_009), 2.0 + 1.0 / 3.0)
  expect yard().approach(start, at(9.5, start.y), 1.0).waypoints == [start, start]
}

test "a goal that's only just too near a wall isn't arrived at" {
  expect yard().approach(at(2.0, 2.0), at(8.500_02, 2.0), 1.0)
    == Approach { waypoints: [at(2.0, 2.0), at(8.5, 2.0)], arrives: false }
}

test "the largest characters approach across the largest level" {
  level = Level([rectangle(-1e6, -1e6, 1e6, 1e6)], [])
  expect level.approach(at(0.0, 0.0), at(1e6, -1e6), 1e6).end() == at(5e5, -5e5)
  expect level.approach(at(0.0, 0.0), at(1e6, -1e6), 2e6).end() == at(0.0, 0.0)
  expect level.approach(at(0.0, 0.0), at(1e6, -1e6), 1e308) fails :start_blocked
}

test "a character that overlaps a wall steps clear, if the limit allows" {
  (level, goal) = (yard(), at(2.0, 2.0))
  expect level.approach(at(8.7, 2.0), goal, 1.0, each(0.2, 0.25, 1e308)).summary()
    == "(8.5, 2) arrives at (2, 2)"
  expect level.approach(at(8.7, 0.1), goal, 1.0, 0.5).summary() == "(8.5, 0.5) arrives at (2, 2)"
  for limit in [0.199_999, 0.1, 0.0, -0.0] {
    expect level.approach(at(8.7, 2.0), goal, 1.0, limit) fails :start_blocked
  }
}

test "a center that's off the floor, on its edge, or in or on an obstacle can't step" {
  var level = yard()
  start = each(at(9.1, 2.0), at(-0.1, 2.0), at(0.0, 2.0), at(9.0, 2.0), at(9.0, 8.0))
  expect level.approach(start, at(2.0, 2.0), 1.0, 5.0) fails :start_blocked

  _ = level.raise_barricade(rectangle(start.x - 1.0, start.y - 1.0, start.x + 1.0, start.y + 1.0))
  expect level.approach(start, at(2.0, 2.0), 1.0, 5.0) fails :start_blocked
}

test "a character steps out of a barricade by the nearest side, wherever the goal is" {
  var level = yard()
  _ = level.raise_barricade(rectangle(4.0, 4.0, 6.0, 6.0))
  around = level.approach(at(5.6, 5.0), at(2.0, 5.0), 1.0, 2.0)
  expect around.summary() == "(6.5, 5) arrives at (2, 5)"
    and length_of(around.waypoints).round_to(1) == 6.3
  expect level.approach(at(5.6, 5.0), at(2.0, 5.0), 1.0, 0.8) fails :start_blocked
  expect level.approach(at(6.0, 5.0), at(2.0, 5.0), 1.0, 2.0) == around

  _ = level.raise_barricade(gate)
  expect level.approach(at(10.2, 9.0), at(18.0, 9.0), 1.0, 2.0).summary()
    == "(11.5, 9) arrives at (18, 9)"
  expect level.approach(at(9.8, 9.0), at(18.0, 9.0), 1.0, 2.0)
    == Approach { waypoints: [at(8.5, 9.0), at(8.5, 9.0)], arrives: false }
}

fn barricaded_fence(has_crack: Bool) -> Level {
  crack = if has_crack { 0.15 } else { 0.0 }
  var level =
    field([[at(10.0, 0.0), at(10.0, 5.0 - crack)], [at(10.0, 5.0 + crack), at(10.0, 10.0)]])
  _ = level.raise_barricade(rectangle(6.0, 0.0, 10.0, 10.0))
  level
}

test "a step doesn't go through a fence under the barricade, or a crack that's too tight" {
  (start, goal) = (at(9.4, 5.0), at(18.0, 5.0))
  level = barricaded_fence(each(false, true))
  expect level.approach(start, goal, 1.0, 2.0) fails :start_blocked
  expect level.approach(start, goal, 1.0, 5.0).summary() == "(5.5, 5) stops at (5.5, 5)"
  expect barricaded_fence(true).approach(start, goal, 0.2, 2.0).summary()
    == "(10.1, 5) arrives at (18, 5)"
}

test "a step crosses a seam under the barricade, but not a gap between floors" {
  (gap, begin) = each((0.0, "(11.5, 5)"), (0.000_5, "(11.5, 5)"), (0.1, "(4.5, 5)"))
  var level = Level([rectangle(0.0, 0.0, 10.0, 10.0), rectangle(10.0 + gap, 0.0, 20.0, 10.0)], [])
  _ = level.raise_barricade(rectangle(5.0, -1.0, 11.0, 11.0))
  expect rounded(level.approach(at(9.0, 5.0), at(2.0, 2.0), 1.0, 9.0).waypoints[0]) == begin
}

test "a barricade that doesn't cover the center is a wall" {
  var level = field([])
  _ = level.raise_barricade(rectangle(2.0, 0.0, 10.0, 10.0))
  _ = level.raise_barricade([at(9.5, 0.0), at(9.5, 10.0)])
  expect level.approach(at(9.0, 5.0), at(1.0, 5.0), 1.0, 9.0).waypoints[0] == at(1.5, 5.0)
  expect level.approach(at(9.5, 5.0), at(1.0, 5.0), 1.0, 9.0).waypoints[0] == at(10.5, 5.0)
}

test "a character that's stuck in a slot backs straight out, and one that's shut in stays stuck" {
  var level = field([rectangle(0.0, 0.0, 15.0, 4.7), rectangle(0.0, 5.3, 15.0, 10.0)])
  expect level.approach(at(1.0, 5.0), at(18.0, 5.0), 1.0, 1e9).summary()
    == "(15.4, 5) arrives at (18, 5)"

  _ = level.raise_barricade([at(14.0, 5.0)])
  expect level.approach(at(1.0, 5.0), at(18.0, 5.0), 1.0, 1e9) fails :start_blocked
}

test "a bad limit is refused, after a bad position and a bad width" {
  (start, goal) = (at(2.0, 2.0), at(18.0, 2.0))
  bad = each(-1.0, F64.infinity(), F64.nan())
  expect yard().approach(start, goal, 1.0, bad) fails :bad_limit
  expect yard().approach(at(10.0, 2.0), goal, 1e308, bad) fails :bad_limit
  expect yard().approach(start, goal, bad, bad) fails :bad_width
  expect yard().approach(start, at(2e6, 2.0), each(1.0, bad), bad) fails :bad_position
  expect yard().approach(at(2.0, F64.nan()), goal, 1.0, bad) fails :bad_position
}

test "a tie between steps doesn't depend on the order in which the barricades went up" {
  barricades = [
    rectangle(2.0, 0.0, 11.0, 10.0),
    rectangle(10.9, 5.0, 11.0, 5.1),
    rectangle(10.9, 4.9, 11.0, 5.0),
  ]
  var first = field([]), second = field([])
  for outline in barricades { _ = first.raise_barricade(outline) }
  for outline in barricades.reversed() { _ = second.raise_barricade(outline) }
  (start, goal) = (at(9.0, 5.0), at(18.0, 5.0))
  expect first.approach(start, goal, 1.0, 9.0) == second.approach(start, goal, 1.0, 9.0)
}

test "a spot that's nearer by 0.00008 is a tie, and one that's nearer by 0.0002 isn't" {
  expect yard().approach(at(2.0, 2.0), at(10.000_04, 2.0), 1.0).summary()
    == "(2, 2) stops at (8.5, 2)"

  around = yard().approach(at(2.0, 2.0), at(10.000_1, 2.0), 1.0)
  expect around.summary() == "(2, 2) stops at (11.5, 2)"
    and length_of(around.waypoints).round_to(1) == 18.4
}

test "a character moves to get 0.0003 nearer, but not to get 0.0001 nearer" {
  (near, far, goal) = (at(8.499_9, 2.0), at(8.499_7, 2.0), at(9.5, 2.0))
  expect yard().approach(near, goal, 1.0) == Approach { waypoints: [near, near], arrives: false }
  expect yard().approach(far, goal, 1.0)
    == Approach { waypoints: [far, at(8.5, 2.0)], arrives: false }
}

test "a center can step from two millionths off a wall, and not from one" {
  goal = at(2.0, 2.0)
  expect yard().approach(at(each(0.000_001, 8.999_999), 2.0), goal, 1.0, 1.0) fails :start_blocked

  (x, clear) = each((0.000_002, 0.5), (8.999_998, 8.5))
  expect yard().approach(at(x, 2.0), goal, 1.0, 1.0)
    == Approach { waypoints: [at(clear, 2.0), goal], arrives: true }
}

test "a step can come out on a barricade's far side" {
  var level = field([])
  _ = level.raise_barricade(rectangle(9.0, -1.0, 11.0, 11.0))
  expect level.approach(at(10.1, 5.0), at(2.0, 5.0), 1.0, 2.0).summary()
    == "(11.5, 5) stops at (11.5, 5)"
}
