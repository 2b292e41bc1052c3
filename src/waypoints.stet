// Turns a way's arcs into straight legs. A chord would cut the corner, so the legs go around the
// outside of each arc, and they're made shorter wherever that brings them too near another wall.

import math { pi }
import ./body { Body }
import ./grid { Point, Vector, turned_left }
import ./ground { Ground }
import ./search { Bend, angle_noise }

// The most that a route turns at one waypoint.
const max_turn = pi / 8.0

// A point where an arc starts or ends is in line with its neighbors, so it's seldom needed.
type Stop { point: Point, is_needed: Bool }

// Returns the start, each point where the route turns, and the goal.
pub fn trace_route(
  ground: Ground,
  body: Body,
  start: Point,
  bends: [Bend],
  goal: Point,
) -> List<Point> {
  claim result.size >= 2 and result[0] == start and result[result.size - 1] == goal

  var stops = List<Stop>()
  for bend in bends {
    stops.push(Stop { point: bend.body.on_orbit(bend.center, bend.from), is_needed: false })
    pieces = ((bend.sweep.abs() - angle_noise) / max_turn).ceil().to_int()
      else panic("a sweep isn't finite")

    var from = bend.from
    for piece in 1..=pieces {
      angle = bend.sweep * F64(piece) / F64(pieces)
      to = bend.from.scale(angle.cos()) + turned_left(bend.from).scale(angle.sin())
      go_around(ground, body, bend, from, to, edit stops)
      from = to
    }
  }

  var route: List<Point> = [start], last = start
  for i, stop in stops {
    following = stops.get(i + 1)?.point else goal
    if stop.point == goal { break }
    if stop.point == last { continue }
    if stop.is_needed or not body.can_walk(ground, last, following) {
      route.push(stop.point)
      last = stop.point
    }
  }

  route.push(goal)
  route
}

// Adds the stops that lead around a short arc, up to and including its end.
fn go_around(
  ground: Ground,
  body: Body,
  bend: Bend,
  from: Vector,
  to: Vector,
  edit stops: List<Stop>,
) {
  // The tangents at the arc's two ends meet here.
  toward_apex = (from + to).scale(1.0 / (1.0 + from.dot(to)))
  apex = bend.body.on_orbit(bend.center, toward_apex)
  end = bend.body.on_orbit(bend.center, to)

  // The search found the arc itself to be clear, so legs this close to it need no test.
  hugs_arc = (toward_apex.length() - 1.0) * bend.body.orbit() < 0.25
  if hugs_arc
      or (body.can_walk(ground, bend.body.on_orbit(bend.center, from), apex)
        and body.can_walk(ground, apex, end)) {
    stops.extend([Stop { point: apex, is_needed: true }, Stop { point: end, is_needed: false }])
    return
  }

  middle = toward_apex.scale(1.0 / toward_apex.length())
  go_around(ground, body, bend, from, middle, edit stops)
  go_around(ground, body, bend, middle, to, edit stops)
}
