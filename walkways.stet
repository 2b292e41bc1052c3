// Turns a level's outlines into walkable ground, and finds routes that fit a character's width.

import ./src/allowances { float_error }
import ./src/body { Body, min_radius }
import ./src/clipping
import ./src/grid { max_ticks, ticks_per_unit }
import ./src/ground { Outline }
import ./src/margins { Margin }
import ./src/outlines { avoids, is_on }
import ./src/steps { Limit, find_step, is_no_longer, longest_step }
import ./src/terrain { Barricade, NoRoute, Terrain }
import ./src/triangulation { edges_of }
import ./src/weld { weld }

// A position on the ground, in the engine's own units. It's rounded to a millionth of a unit.
pub data Point { x: F64, y: F64 }

// The corners run counterclockwise, if y is up.
pub data Triangle { a: Point, b: Point, c: Point }

// A coordinate has to be a number from -max_coordinate to max_coordinate.
export const max_coordinate = max_ticks / ticks_per_unit

// Says which outline, counting from 0, has a coordinate that's out of range or isn't a number.
pub type BadOutline = floor(Size) | obstacle(Size)

// Says why there's no route.
pub type NoPath =
  // A coordinate of the start or the goal is out of range, or isn't a number.
  | bad_position
  // The width is negative, or isn't a finite number.
  | bad_width
  // At the start, the character would be off the ground or overlap a wall.
  | start_blocked
  // The same, at the goal.
  | goal_blocked
  // The character fits at both ends, but no way between them is wide enough.
  | no_way
  // The margin is negative, or isn't a finite number.
  | bad_margin

// A route that gets as near to a goal as it can.
pub data Approach { waypoints: List<Point>, arrives: Bool }

// Says why an approach has no route.
pub type NoApproach =
  // These two are as in NoPath.
  | bad_position
  | bad_width
  // The step limit is negative, or isn't a finite number.
  | bad_limit
  // The character doesn't fit at the start, and no step that's allowed takes it to where it does.
  | start_blocked
  // This is as in NoPath.
  | bad_margin

// A barricade's outline has a coordinate that's out of range or isn't a number.
pub type BadBarricade = bad_corner

// A triangulated level. Any number of threads may read one at the same time.
pub type Level {
  floors: List<Outline>,
  obstacles: List<Outline>,
  barricades: List<Barricade> = [],
  next_id: Int = 1,
  terrain: Terrain,
}
  // A barricade leaves no trace, since the terrain depends only on those that are up.
  claim identical(@terrain, Terrain(@floors, @obstacles, @barricades))
  // A route is checked against these outlines and no others.
  claim @terrain.floors.all == @floors
  claim @terrain.obstacles.all == @obstacles + @barricades.map(barricade => barricade.outline)
  // An id is never used again, so a stale one can't bring down another barricade.
  claim every barricade in @barricades { barricade.id < @next_id }
  claim every method { @next_id >= old @next_id }
  claim every method { @floors == old @floors and @obstacles == old @obstacles }

// The ground is whatever is inside some floor and outside every obstacle. An outline is a list of
// corners, in either direction, and its last corner is joined to its first. Outlines may touch,
// overlap or cross themselves. An obstacle with two corners is a fence, and with one, a post.
export fn Level.new(floors: [List<Point>], obstacles: [List<Point>]) -> Level fails BadOutline {
  claim fails
    == (floors.any(floor => outline_on_grid(floor) is none)
      or obstacles.any(obstacle => outline_on_grid(obstacle) is none))
  claim if succeeds {
    result.floors == weld(floors.map(floor => floor.map(nearest)))
  }

  claim if succeeds {
    result.obstacles == obstacles.map(obstacle => obstacle.map(nearest))
  }

  claim if succeeds { result.barricades.is_empty() }

  var floor_outlines = List<Outline>(), obstacle_outlines = List<Outline>()
  for i, corners in floors {
    floor_outlines.push(outline_on_grid(corners) else fail BadOutline.floor(i))
  }

  for i, corners in obstacles {
    obstacle_outlines.push(outline_on_grid(corners) else fail BadOutline.obstacle(i))
  }

  prove floor_outlines == floors.map(floor => floor.map(nearest))
  welded = weld(floor_outlines)
  terrain = Terrain(welded, obstacle_outlines, [])
  Level { floors: welded, obstacles: obstacle_outlines, terrain }
}

// Adds an obstacle until it's lowered, and returns its id. Routes that were found earlier may now
// be blocked, so ask for them again. The id is `wanted_id` if that's above all that this level has
// given, so a caller that counts up across its levels never gets the same id from two of them.
export fn Level.raise_barricade(edit self, corners: [Point], wanted_id: Int = 1) -> Int
    fails BadBarricade {
  claim fails == corners.any(corner => on_grid(corner) is none)
  claim if fails { identical(self, old self) }
  claim if succeeds {
    result == max(wanted_id, old @next_id) and @next_id == result + 1
  }

  claim if succeeds and outline_on_grid(corners) is some(outline) {
    @barricades == old @barricades + [Barricade { id: result, outline }]
  }

  outline = outline_on_grid(corners) else fail BadBarricade.bad_corner
  id = max(wanted_id, @next_id)
  @next_id = id + 1
  @barricades.push(Barricade { id, outline })
  @terrain = Terrain(@floors, @obstacles, @barricades)
  id
}

// Takes a barricade down. Returns false if none with that id is up.
export fn Level.lower_barricade(edit self, id: Int) -> Bool {
  claim result == (old @barricades).any(barricade => barricade.id == id)
  claim @barricades == (old @barricades).filter(barricade => barricade.id != id)
  claim result or identical(self, old self)

  if not @barricades.any(barricade => barricade.id == id) { return false }
  @barricades.retain(barricade => barricade.id != id)
  @terrain = Terrain(@floors, @obstacles, @barricades)
  true
}

// Returns the shortest route for a character that's a disc of the given width. Its first waypoint
// is the start, its last is the goal, and the character's center goes straight from each to the
// next. A width under 0.0001 counts as that. The route keeps a margin between the character and
// the walls, which never changes the way that it goes, and gives way where that has no room.
export fn Level.find_path(
  self,
  start: Point,
  goal: Point,
  width: F64,
  margin: F64 = 0.0,
) -> List<Point> fails NoPath {
  // A request is only called bad if it is.
  spec has_bad_position = on_grid(start) is none or on_grid(goal) is none
  spec has_bad_width = not (width.is_finite() and width >= 0.0)
  claim (fails NoPath.bad_position) == has_bad_position
  claim (fails NoPath.bad_width) == (not has_bad_position and has_bad_width)
  claim (fails NoPath.bad_margin)
    == (not has_bad_position and not has_bad_width and not (margin.is_finite() and margin >= 0.0))

  claim if succeeds {
    result.size >= 2 and identical(result[0], start) and identical(result[result.size - 1], goal)
  }

  // Nothing is so large that `millionths` would clamp it, so the claims below only round.
  claim if succeeds {
    width <= 4e6 and every waypoint in result { is_in_reach(waypoint) }
  }

  claim if succeeds { @has_room_along(result.map(nearest), room_for(width)) }

  from = on_grid(start) else fail NoPath.bad_position
  to = on_grid(goal) else fail NoPath.bad_position
  if not width.is_finite() or width < 0.0 { fail NoPath.bad_width }
  if not margin.is_finite() or margin < 0.0 { fail NoPath.bad_margin }

  body = body_of(width) else fail NoPath.start_blocked
  route = @terrain.route(body, margin_of(margin), from, to) catch reason {
    fail no_path_for(reason)
  }

  var waypoints = route.map(in_units)

  // The engine gets its own points back, so that it can compare them.
  waypoints[0] = start
  waypoints[waypoints.size - 1] = goal
  prove waypoints.map(nearest) == route
  waypoints
}

// Returns find_path's route if there is one. Otherwise the route stops short, by the shortest way
// to the reachable spot that's nearest the goal. If the character doesn't fit at the start, the
// route begins at the nearest spot that one straight step, no longer than the limit, can take it
// to. The margin only shapes the route, and has no say in where that begins or ends.
export fn Level.approach(
  self,
  start: Point,
  goal: Point,
  width: F64,
  step_limit: F64 = 0.0,
  margin: F64 = 0.0,
) -> Approach fails NoApproach {
  // A request is only called bad if it is.
  spec has_bad_position = on_grid(start) is none or on_grid(goal) is none
  spec has_bad_width = not (width.is_finite() and width >= 0.0)
  spec has_bad_limit = not (step_limit.is_finite() and step_limit >= 0.0)
  claim (fails NoApproach.bad_position) == has_bad_position
  claim (fails NoApproach.bad_width) == (not has_bad_position and has_bad_width)
  claim (fails NoApproach.bad_limit)
    == (not has_bad_position and not has_bad_width and has_bad_limit)
  claim (fails NoApproach.bad_margin)
    == (not (has_bad_position or has_bad_width or has_bad_limit)
      and not (margin.is_finite() and margin >= 0.0))

  claim if succeeds { @is_sound(result, goal, width) }
  claim if succeeds {
    identical(result.waypoints[0], start)
      or (@has_room_to_step(nearest(start), nearest(result.waypoints[0]))
        and is_no_longer(nearest(start), nearest(result.waypoints[0]), millionths(step_limit) + 1))
  }

  from = on_grid(start) else fail NoApproach.bad_position
  if on_grid(goal) is none { fail NoApproach.bad_position }
  if not width.is_finite() or width < 0.0 { fail NoApproach.bad_width }
  if not step_limit.is_finite() or step_limit < 0.0 { fail NoApproach.bad_limit }
  if not margin.is_finite() or margin < 0.0 { fail NoApproach.bad_margin }

  if @approach_from(start, goal, width, margin) is some(approach) { return approach }

  body = body_of(width) else fail NoApproach.start_blocked
  begin = @step(body, from, limit_of(step_limit)) else fail NoApproach.start_blocked
  proof within_longer_limit(
    from,
    begin,
    limit_of(step_limit) + float_error,
    millionths(step_limit) + 1,
  )
  @approach_from(in_units(begin), goal, width, margin)
    else panic("a step ends where there's no room")
}

// Returns the walkable ground, for the engine to draw.
export fn Level.triangles(self) -> List<Triangle> {
  mesh = @terrain.ground.mesh
  var found = List<Triangle>()
  for triangle, is_walkable in @terrain.ground.is_walkable {
    if not is_walkable { continue }
    [a, b, c] = edges_of(triangle)
    found.push(Triangle {
      a: in_units(mesh.start(a)),
      b: in_units(mesh.start(b)),
      c: in_units(mesh.start(c)),
    })
  }

  found
}

// Those are all of the public calls. Next come their workings, and then the terms of their claims.

// Returns where the shortest step that's allowed would end.
fn Level.step(self, body: Body, start: grid.Point, limit: Limit) -> grid.Point? {
  claim if result is some(end) {
    @has_room_to_step(start, end) and is_no_longer(start, end, limit + float_error)
  }

  // The terrain's obstacles are the level's, and then its barricades.
  Terrain { ground, floors, obstacles, .. } = @terrain
  find_step(ground, floors, obstacles, @obstacles.size, body, start, limit)
}

// Returns none unless the character fits at the start.
fn Level.approach_from(self, start: Point, goal: Point, width: F64, margin: F64) -> Approach? {
  require width.is_finite() and width >= 0.0
  claim if result is some(approach) {
    @is_sound(approach, goal, width) and identical(approach.waypoints[0], start)
  }

  waypoints = @find_path(start, goal, width, margin) catch reason {
    if reason is not :goal_blocked | :no_way { return none }
    return Approach { waypoints: try @stop_short(start, goal, width, margin), arrives: false }
  }

  Approach { waypoints, arrives: true }
}

fn Level.stop_short(self, start: Point, goal: Point, width: F64, margin: F64) -> List<Point>? {
  require width.is_finite() and width >= 0.0
  claim if result is some(waypoints) {
    @is_walkable(waypoints, width) and identical(waypoints[0], start)
  }

  from = try on_grid(start)
  route =
    try @terrain.route_short_of(try body_of(width), margin_of(margin), from, try on_grid(goal))

  // A character that stays where it is gets its own point twice.
  waypoints = route.map(point => if point == from { start } else { in_units(point) })
  prove waypoints.map(nearest) == route
  waypoints
}

table no_path_for(reason: NoRoute) -> NoPath {
  :start_blocked => :start_blocked
  :goal_blocked  => :goal_blocked
  :no_way        => :no_way
}

// A character that's wider than the whole grid fits nowhere, and gets none.
fn body_of(width: F64) -> Body? {
  if width > F64(2 * max_coordinate) { return none }
  radius = (width / 2.0 * F64(ticks_per_unit)).round().to_int() else panic("a width isn't finite")
  Body { radius: max(radius, min_radius) }
}

// A limit that's longer than any step is as good as none.
fn limit_of(step_limit: F64) -> Limit {
  (step_limit * F64(ticks_per_unit)).round().to_int_clamped(0, longest_step)
}

// No level has room for a margin that's any larger.
fn margin_of(margin: F64) -> Margin {
  (margin * F64(ticks_per_unit)).round().to_int_clamped(0, max_ticks)
}

fn outline_on_grid(corners: [Point]) -> Outline? {
  claim (result is none) == corners.any(corner => on_grid(corner) is none)
  claim if result is some(outline) { outline == corners.map(nearest) }

  var outline = List<grid.Point>()
  for corner in corners { outline.push(try on_grid(corner)) }
  outline
}

fn on_grid(point: Point) -> grid.Point? {
  claim if point.x.abs() <= 1e6 and point.y.abs() <= 1e6 { result is not none }
  claim if result is some(found) { is_in_reach(point) and found == nearest(point) }

  x = try (point.x * F64(ticks_per_unit)).round().to_int(-max_ticks, max_ticks)
  y = try (point.y * F64(ticks_per_unit)).round().to_int(-max_ticks, max_ticks)
  grid.Point { x, y }
}

fn in_units(point: grid.Point) -> Point {
  claim is_in_reach(result) and nearest(result) == point

  Point { x: F64(point.x) / F64(ticks_per_unit), y: F64(point.y) / F64(ticks_per_unit) }
}

// An approach's route has room, and it only arrives if it ends exactly at the goal.
spec fn Level.is_sound(self, approach: Approach, goal: Point, width: F64) -> Bool {
  @is_walkable(approach.waypoints, width)
    and (not approach.arrives or identical(approach.waypoints[approach.waypoints.size - 1], goal))
}

// This is what find_path claims of its route.
spec fn Level.is_walkable(self, waypoints: [Point], width: F64) -> Bool {
  width <= 4e6
    and (every waypoint in waypoints { is_in_reach(waypoint) })
    and @has_room_along(waypoints.map(nearest), room_for(width))
}

// A step starts on a floor, and never touches a rim, an obstacle or a barricade, apart from a
// barricade that it starts in or on.
spec fn Level.has_room_to_step(self, start: grid.Point, end: grid.Point) -> Bool {
  (any floor in @floors { is_on(floor, start) })
    and clipping.never_clips([start, end], @terrain.ground.rims, 1)
    and (every obstacle in @obstacles { avoids([start, end], obstacle, 1) })
    and (every barricade in @barricades {
      is_on(barricade.outline, start) or avoids([start, end], barricade.outline, 1)
    })
}

proof fn within_longer_limit(from: grid.Point, to: grid.Point, short: Int, long: Int) {
  require 0 <= short <= long, is_no_longer(from, to, short)
  claim is_no_longer(from, to, long)
}

// A route has room if it starts and ends on a floor, and keeps its distance from every obstacle,
// every barricade that's up, and every wall. Only the walls say where the floors end.
spec fn Level.has_room_along(self, route: [grid.Point], room: Int) -> Bool {
  route.size >= 2
    and (any floor in @floors { is_on(floor, route[0]) })
    and (any floor in @floors { is_on(floor, route[route.size - 1]) })
    and (every obstacle in @obstacles { avoids(route, obstacle, room) })
    and (every barricade in @barricades { avoids(route, barricade.outline, room) })
    and clipping.never_clips(route, @terrain.ground.walls, room)
}

// The claims measure in millionths of a unit. They have README.md's numbers written out, so that a
// change to one of the code's constants can't change what's promised.
spec fn millionths(units: F64) -> grid.Coordinate {
  claim if units.abs() <= 4e6 { (F64(result) - units * 1e6).abs() <= 0.501 }

  (units * 1e6).round().to_int_clamped(-4_000_000_000_000, 4_000_000_000_000)
}

spec fn is_in_reach(point: Point) -> Bool { point.x.abs() <= 4e6 and point.y.abs() <= 4e6 }

spec fn nearest(point: Point) -> grid.Point {
  grid.Point { x: millionths(point.x), y: millionths(point.y) }
}

// Half the width, which counts as at least 0.0001, less 0.000015 for rounding.
spec fn room_for(width: F64) -> Int { max(millionths(width / 2.0), 50) - 15 }
