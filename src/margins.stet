// Gives a route some spare room, for looks.
//
// The route for the bare body is found first, and is only eased away from the corners. So a margin
// never decides whether a character gets somewhere, or which way it goes. That's also why a chase
// arrives: each stride along the eased route shortens the bare one, which is the shortest there is.

import ./band { pull_taut }
import ./body { Body }
import ./corners { Corners }
import ./grid { Point, Segment, max_ticks }
import ./ground { Ground }
import ./pegs { Peg, pegs_along }
import ./waypoints { trace_route }

pub type Margin = Int where 0 <= it <= max_ticks

// Returns a route that goes the same way, and is taut around the widest berth that each corner has
// room for.
pub fn with_margin(
  ground: Ground,
  corners: Corners,
  body: Body,
  margin: Margin,
  take bare: List<Point>,
) -> List<Point> {
  require bare.size >= 2
  claim result.size >= 2 and result[0] == bare[0] and result.last() == bare.last()
  claim if margin == 0 { result == bare }

  (start, goal) = (bare[0], bare[bare.size - 1])
  if margin == 0 or start == goal { return bare }

  // No level has room for more than the largest body.
  wide = Body { radius: min(body.radius + margin, max_ticks) }
  var pegs = pegs_along(ground, corners, body, wide, bare)
  has_room = [start, goal].all(end => wide.can_walk(ground, end, end))
    and pegs.all(peg => peg.body.radius >= wide.clearance())

  // Flat walls only count if the way has room for the whole margin.
  if not has_room {
    pegs = pegs.map(peg => if peg.is_kink { Peg { ..peg, body } } else { peg })
  }

  // Among very crowded corners, the band may not be laid.
  bends = pull_taut(body, wide, start, goal, pegs) else return bare
  route = trace_route(ground, if has_room { wide } else { body }, start, bends, goal)

  // The band only minds the corners. The 2 ticks are for rounding in an exact fit.
  for i in 1..route.size {
    if not ground.is_clear(Segment { from: route[i - 1], to: route[i] }, body.clearance() - 2) {
      return bare
    }
  }

  route
}
