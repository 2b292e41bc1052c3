// Gives a route some spare room, for looks.
//
// The route for the bare body is found first, so a margin never decides whether a character gets
// somewhere, but only how.

import ./body { Body }
import ./corners { Corners }
import ./grid { Point, max_ticks }
import ./ground { Ground }
import ./sketch { find_route }

pub type Margin = Int where 0 <= it <= max_ticks

// Returns the shortest route between the same ends that has the whole margin, if there is one.
pub fn with_margin(
  ground: Ground,
  corners: Corners,
  body: Body,
  margin: Margin,
  take bare: List<Point>,
) -> List<Point> {
  require bare.size >= 2
  claim result.size >= 2 and result[0] == bare[0] and result.last() == bare.last()
  claim if margin == 0 { result == bare }

  if margin == 0 { return bare }

  // No level has room for more than the largest body.
  wide = Body { radius: min(body.radius + margin, max_ticks) }
  from = wide.spot_exactly_at(ground, bare[0]) else return bare
  to = wide.spot_exactly_at(ground, bare[bare.size - 1]) else return bare
  find_route(ground, corners, wide, from, to, [], _ => false) else bare
}
