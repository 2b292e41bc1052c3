// A level's ground with the barricades that are up, and the routes across it. Every route is
// checked in exact arithmetic before it leaves here.

import ./body { Body }
import ./clipping { is_beside, never_clips }
import ./corners { Corners }
import ./grid { Point }
import ./ground { Ground, Outline }
import ./margins { Margin, with_margin }
import ./outlines { Outlines, avoids, is_on }
import ./sketch { find_route }
import ./toward { route_toward }

pub data Barricade { id: Int, outline: Outline }

pub type NoRoute = start_blocked | goal_blocked | no_way

// All that's worked out from the outlines. It's made afresh for each change. Patching it would be
// quicker, but each patch would round the walls that it crosses again, and they'd drift. Its
// obstacles include the barricades.
pub type Terrain {
  pub readonly ground: Ground,
  corners: Corners,
  pub readonly floors: Outlines,
  pub readonly obstacles: Outlines,
}

pub fn Terrain.new(floors: [Outline], obstacles: [Outline], barricades: [Barricade]) -> Terrain {
  claim result.floors.all == floors
  claim result.obstacles.all == obstacles + barricades.map(barricade => barricade.outline)

  in_the_way = copy obstacles + barricades.map(barricade => barricade.outline)
  walkable = Ground(floors, in_the_way)
  Terrain {
    corners: Corners(walkable),
    ground: walkable,
    floors: Outlines(floors),
    obstacles: Outlines(in_the_way),
  }
}

pub fn Terrain.route(self, body: Body, margin: Margin, start: Point, goal: Point) -> List<Point>
    fails NoRoute {
  claim if succeeds {
    @has_room_for(body, result) and result[0] == start and result[result.size - 1] == goal
  }

  from = body.spot_at(@ground, start) else fail NoRoute.start_blocked
  to = body.spot_at(@ground, goal) else fail NoRoute.goal_blocked
  bare = find_route(@ground, @corners, body, from, to, [], _ => false) else fail NoRoute.no_way
  @finished(body, margin, bare, start, goal)
}

// Returns none unless the body fits at the start.
pub fn Terrain.route_short_of(
  self,
  body: Body,
  margin: Margin,
  start: Point,
  goal: Point,
) -> List<Point>? {
  claim if result is some(route) { @has_room_for(body, route) and route[0] == start }

  from = try body.spot_at(@ground, start)
  bare = route_toward(@ground, @corners, body, from, goal)
  last = bare[bare.size - 1]
  @finished(body, margin, bare, start, if last == from.point { start } else { last })
}

// A bare route runs between spots where the body fits, which may have been nudged from the start
// and the end that were asked for. This eases it for the margin, puts those back, and checks it.
fn Terrain.finished(
  self,
  body: Body,
  margin: Margin,
  take bare: List<Point>,
  start: Point,
  end: Point,
) -> List<Point> {
  require bare.size >= 2
  proved require is_beside(bare[0], start) and is_beside(bare[bare.size - 1], end)
  claim @has_room_for(body, result) and result[0] == start and result[result.size - 1] == end

  var route = with_margin(@ground, @corners, body, margin, bare)
  if not clipping.is_safe(route, @ground.walls, body.checked_clearance()) {
    panic("a route clips a wall")
  }

  spec checked = route
  route[0] = start
  route[route.size - 1] = end
  proof clipping.nudged_route(checked, route, @ground.walls, body.checked_clearance())

  @check_outlines(body, route)
  route
}

fn Terrain.check_outlines(self, body: Body, route: [Point]) {
  require route.size >= 2
  claim @respects_outlines(body, route)

  if not @floors.cover(route[0]) or not @floors.cover(route[route.size - 1]) {
    panic("a route is off the floor")
  }

  if not @obstacles.are_avoided_by(route, body.final_clearance()) {
    panic("a route clips an obstacle")
  }
}

pub spec fn Terrain.has_room_for(self, body: Body, route: [Point]) -> Bool {
  @respects_outlines(body, route) and never_clips(route, @ground.walls, body.final_clearance())
}

spec fn Terrain.respects_outlines(self, body: Body, route: [Point]) -> Bool {
  route.size >= 2
    and (any floor in @floors.all { is_on(floor, route[0]) })
    and (any floor in @floors.all { is_on(floor, route[route.size - 1]) })
    and (every obstacle in @obstacles.all { avoids(route, obstacle, body.final_clearance()) })
}
