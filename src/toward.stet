// Gets a body as near as it can to a goal that it can't reach.

import ./body { Body, Spot }
import ./corners { Corners }
import ./grid { Point, nearest_point }
import ./ground { Ground }
import ./reach { Reach }
import ./rests { Rest, Rests, tie }
import ./search { End }
import ./sketch { find_route }

// A body stays where it is unless it can get this much nearer. That's more than a tie, so that it
// never leaves one spot for another that it has passed over.
const worth_moving = 2.0 * tie

// The nearest rest is usually in reach and close by, so the search for it tries this many tangents
// before anything is flooded. That only affects how long it takes.
const patience = 20_000

// Returns the shortest route to the reachable spot that's nearest the goal. In a tie, it's to the
// one that's the shortest walk.
pub fn route_toward(
  ground: Ground,
  corners: Corners,
  body: Body,
  start: Spot,
  goal: Point,
) -> List<Point> {
  claim result.size >= 2 and result[0] == start.point

  limit = start.point.distance_to(goal) - worth_moving
  var rests = Rests(ground, body, goal), tied = Deque<Rest>()
  var reach = Reach(ground, corners, 2 * body.clearance(), start), has_failed = false
  loop {
    nearest =
      tied.pop_front() else (rests.next_within(limit, box => reach.may_overlap(box)) else break)
    if has_failed and not reach.may_include(nearest.spot) { continue }

    while rests.next_within(min(nearest.distance + tie, limit), box => reach.may_overlap(box))
        is some(rest) {
      tied.push_back(rest)
    }

    others = tied.map(rest => End { spot: rest.spot })
      + circles_around(ground, corners, body, goal, nearest.distance)
    found = find_route(ground, corners, body, start, nearest.spot, others, work => {
      work.tangents > patience and not reach.may_include(nearest.spot)
    })

    if found is some(route) { return route }

    // The flood must have got through a gap that's a few ticks too narrow, and the search didn't.
    // Every rest beyond that would cost a search too.
    if has_failed and reach.width < body.sure_gap() {
      reach = Reach(ground, corners, body.sure_gap(), start)
    }

    has_failed = true
  }

  [start.point, start.point]
}

// If the goal is on a corner or a post, then all the spots that touch that are a tie. This returns
// the circles of those, if they're `distance` from the goal.
fn circles_around(
  ground: Ground,
  corners: Corners,
  body: Body,
  goal: Point,
  distance: F64,
) -> List<End> {
  if (distance - F64(body.radius)).abs() > tie { return [] }

  corners.all.filter_map(corner => {
    if corner.point.distance_to(goal) > tie / 2.0 { return none }

    // The middle is put just in the open, so that it's plain which side of the walls it's on.
    point = nearest_point(corner.point.vector() + corner.facing.scale(3.0))
    End { spot: Spot { point, triangle: try ground.triangle_at(point) }, short_by: body.radius }
  })
}
