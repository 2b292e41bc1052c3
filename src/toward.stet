// Gets a body as near as it can to a goal that it can't reach.

import ./body { Body, Spot }
import ./corners { Corners }
import ./grid { Point }
import ./ground { Ground }
import ./rests { Rests, tie }
import ./sketch { find_route }

// A body stays where it is unless it can get this much nearer. That's more than a tie, so that it
// never leaves one spot for another that it has passed over.
const worth_moving = 2.0 * tie

// Returns the shortest route to the reachable spot that's nearest the goal.
pub fn route_toward(
  ground: Ground,
  corners: Corners,
  body: Body,
  start: Spot,
  goal: Point,
) -> List<Point> {
  claim result.size >= 2 and result[0] == start.point

  limit = (goal.vector() - start.point.vector()).length() - worth_moving
  var rests = Rests(ground, body, goal)
  while rests.next_within(limit) is some(rest) {
    if find_route(ground, corners, body, start, rest.spot) is some(route) { return route }
  }

  [start.point, start.point]
}
