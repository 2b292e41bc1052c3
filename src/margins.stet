// Gives a route some spare room, for looks.
//
// The route for the bare body is found first, so a margin never decides whether a character gets
// somewhere, but only how.

import ./band { pull_taut }
import ./body { Body, Spot }
import ./corners { Corners }
import ./grid { Point, Segment, max_ticks, nearest_point }
import ./ground { Ground }
import ./pegs { pegs_along }
import ./sketch { find_route }
import ./waypoints { trace_route }

pub type Margin = Int where 0 <= it <= max_ticks

// Returns the shortest route between the same ends that has the whole margin, if there is one.
// Otherwise each corner gets as much as there's room for.
pub fn with_margin(
  ground: Ground,
  corners: Corners,
  body: Body,
  margin: Margin,
  take bare: List<Point>,
) -> List<Point> {
  require bare.size >= 2
  claim result.size >= 2 and result[0] == bare[0] and result.last() == bare.last()
  claim if margin == 0 { result == bare }

  (start, goal) = (bare[0], bare[bare.size - 1])
  if margin == 0 or start == goal { return bare }

  // No level has room for more than the largest body.
  wide = Body { radius: min(body.radius + margin, max_ticks) }

  // An end that's by a wall mustn't change which way the character goes, or one that strayed into
  // its margin would turn back for a narrow door.
  if spot_beside(ground, body, wide, start) is some(from)
      and spot_beside(ground, body, wide, goal) is some(to)
      and find_route(ground, corners, wide, from, to, [], _ => false) is some(route) {
    if from.point == start and to.point == goal { return route }
    if eased(ground, corners, body, wide, [start] + route + [goal], wide) is some(found) {
      return found
    }
  }

  eased(ground, corners, body, wide, bare, body) else bare
}

// Returns the spot where the wide body stands once it's pushed off the walls that it overlaps. That
// takes two pushes in the corner of a room, and no number of them would do in a narrow gap.
fn spot_beside(ground: Ground, body: Body, wide: Body, wanted: Point) -> Spot? {
  var point = wanted
  for _ in 0..2 {
    var gaps = List<grid.Vector>()
    ground.each_wall_within(Segment { from: point, to: point }, wide.clearance(), at => {
      gaps.push(ground.walls[at].offset_from(point.vector()))
    })

    gap = gaps.min_by(gap => gap.length()) else break
    point = nearest_point(point.vector() + gap - (try gap.normalize()).scale(F64(wide.radius)))
  }

  if point != wanted and not body.can_walk(ground, wanted, point) { return none }
  wide.spot_exactly_at(ground, point)
}

// Returns a route that goes the same way as one that was found for `guided`, and is taut around the
// widest berth that each corner has room for. Among very crowded corners, there may be none.
fn eased(
  ground: Ground,
  corners: Corners,
  body: Body,
  wide: Body,
  guide: [Point],
  guided: Body,
) -> List<Point>? {
  require guide.size >= 2
  claim if result is some(route) {
    route.size >= 2 and route[0] == guide[0] and route.last() == guide.last()
  }

  (start, goal) = (guide[0], guide[guide.size - 1])
  pegs = pegs_along(ground, corners, body, wide, guide)
  bends = try pull_taut(body, wide, start, goal, pegs, guided)
  route = trace_route(ground, body, start, bends, goal)

  // The band only minds the corners. The 2 ticks are for rounding in an exact fit.
  for i in 1..route.size {
    if not ground.is_clear(Segment { from: route[i - 1], to: route[i] }, body.clearance() - 2) {
      return none
    }
  }

  route
}
