// Gives a route some spare room, for looks.
//
// The route for the bare body is found first, and is only eased away from the corners. So a margin
// never decides whether a character gets somewhere, or which way it goes. That's also why a chase
// arrives: each stride along the eased route shortens the bare one, which is the shortest there is.

import ./band { pull_taut }
import ./body { Body }
import ./corners { Corners }
import ./grid { Point, Segment, max_ticks }
import ./ground { Ground }
import ./pegs { Peg, Survey }
import ./waypoints { trace_route }

pub type Margin = Int where 0 <= it <= max_ticks

// Returns a route that goes the same way, and is taut around the widest berth that each corner has
// room for.
pub fn with_margin(
  ground: Ground,
  corners: Corners,
  body: Body,
  margin: Margin,
  take bare: List<Point>,
) -> List<Point> {
  require bare.size >= 2
  claim result.size >= 2 and result[0] == bare[0] and result.last() == bare.last()
  claim if margin == 0 { result == bare }

  (start, goal) = (bare[0], bare[bare.size - 1])
  if margin == 0 or start == goal { return bare }

  // No level has room for more than the largest body.
  wide = Body { radius: min(body.radius + margin, max_ticks) }
  var survey = Survey(ground, corners, body, wide, bare)
  loop {
    route = eased(ground, body, wide, start, goal, survey.pegs) else return bare
    if not survey.look_from(route) { return route }
  }
}

// Among very crowded corners, there may be no such route.
fn eased(
  ground: Ground,
  body: Body,
  wide: Body,
  start: Point,
  goal: Point,
  found: [Peg],
) -> List<Point>? {
  claim if result is some(route) {
    route.size >= 2 and route[0] == start and route.last() == goal
  }

  has_room = [start, goal].all(end => wide.can_walk(ground, end, end))
    and found.all(peg => peg.body.radius >= wide.clearance())

  // Flat walls and their kinks only count if the way has room for the whole margin.
  pegs = found.map(peg => if peg.is_kink and not has_room { Peg { ..peg, body } } else { peg })
  bends = try pull_taut(body, wide, start, goal, pegs)
  route = trace_route(ground, if has_room { wide } else { body }, start, bends, goal)

  // The band only minds the corners.
  for i in 1..route.size {
    if not ground.is_clear(Segment { from: route[i - 1], to: route[i] }, body.eased_clearance()) {
      return none
    }
  }

  route
}
