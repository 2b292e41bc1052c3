// Turns a level's outlines into walkable ground, and finds routes that fit a character's width.

import arrays
import ./src/body { Body, min_radius }
import ./src/clipping
import ./src/corners { Corners }
import ./src/search { find_bends }
import ./src/waypoints { trace_route }
import ./src/grid { max_ticks, ticks_per_unit }
import ./src/ground { Ground }
import ./src/triangulation { edges_of }
import ./src/weld { weld }

// A position on the ground, in the engine's own units. It's rounded to a millionth of a unit.
pub data Point { x: F64, y: F64 }

// The corners run counterclockwise, if y is up.
pub data Triangle { a: Point, b: Point, c: Point }

// A coordinate has to be a number from -max_coordinate to max_coordinate.
export const max_coordinate = max_ticks / ticks_per_unit

// Says which outline, counting from 0, has a coordinate that's out of range or isn't a number.
pub type BadOutline = floor(Size) | obstacle(Size)

// Says why there's no route.
pub type NoPath =
  // A coordinate of the start or the goal is out of range, or isn't a number.
  | bad_position
  // The width is negative, or isn't a finite number.
  | bad_width
  // At the start, the character would be off the ground or overlap a wall.
  | start_blocked
  // The same, at the goal.
  | goal_blocked
  // The character fits at both ends, but no way between them is wide enough.
  | no_way

// A triangulated level. Any number of threads may read one at the same time.
pub type Level { ground: Ground, corners: Corners }

// The ground is whatever is inside some floor and outside every obstacle. An outline is a list of
// corners, in either direction, and its last corner is joined to its first. Outlines may touch,
// overlap or cross themselves. An obstacle with two corners is a fence, and with one, a post.
export fn Level.new(floors: [List<Point>], obstacles: [List<Point>]) -> Level fails BadOutline {
  var floor_outlines = List<ground.Outline>(), obstacle_outlines = List<ground.Outline>()
  for i, corners in floors {
    floor_outlines.push(outline_on_grid(corners) else fail BadOutline.floor(i))
  }

  for i, corners in obstacles {
    obstacle_outlines.push(outline_on_grid(corners) else fail BadOutline.obstacle(i))
  }

  walkable = Ground(weld(floor_outlines), obstacle_outlines)
  Level { corners: Corners(walkable), ground: walkable }
}

// Returns the shortest route for a character that's a disc of the given width. Its first waypoint
// is the start, its last is the goal, and the character's center goes straight from each to the
// next. A width under 0.0001 counts as that.
export fn Level.find_path(self, start: Point, goal: Point, width: F64) -> List<Point> fails NoPath {
  from = on_grid(start) else fail NoPath.bad_position
  to = on_grid(goal) else fail NoPath.bad_position
  if not width.is_finite() or width < 0.0 { fail NoPath.bad_width }

  // A character that's wider than the whole grid fits nowhere.
  radius =
    (width * F64(ticks_per_unit) / 2.0).round().to_int(0, max_ticks) else fail NoPath.start_blocked
  var route = @route(Body { radius: max(radius, min_radius) }, from, to).map(in_units)

  // The engine gets its own points back, so that it can compare them.
  route[0] = start
  route[route.size - 1] = goal
  route
}

fn Level.route(self, body: Body, start: grid.Point, goal: grid.Point) -> List<grid.Point> {
  // The 10 ticks allow for rounding, and are a hundred-thousandth of a unit.
  claim if succeeds {
    clipping.never_clips(result, @ground.walls, body.radius - 10)
  }

  from = body.spot_at(@ground, start) else fail NoPath.start_blocked
  to = body.spot_at(@ground, goal) else fail NoPath.goal_blocked
  bends = find_bends(@ground, @corners, body, from, to) else fail NoPath.no_way
  route = trace_route(@ground, body, from.point, bends, to.point)
  if not clipping.is_safe(route, @ground.walls, body.radius - 10) { panic("a route clips a wall") }
  route
}

// Returns the walkable ground, for the engine to draw.
export fn Level.triangles(self) -> List<Triangle> {
  var found = List<Triangle>()
  for triangle, is_walkable in @ground.is_walkable {
    if not is_walkable { continue }
    [a, b, c] = arrays.map(edges_of(triangle), edge => in_units(@ground.mesh.start(edge)))
    found.push(Triangle { a, b, c })
  }

  found
}

fn outline_on_grid(corners: [Point]) -> ground.Outline? {
  var outline = List<grid.Point>()
  for corner in corners { outline.push(try on_grid(corner)) }
  outline
}

fn on_grid(point: Point) -> grid.Point? {
  x = try (point.x * F64(ticks_per_unit)).round().to_int(-max_ticks, max_ticks)
  y = try (point.y * F64(ticks_per_unit)).round().to_int(-max_ticks, max_ticks)
  grid.Point { x, y }
}

fn in_units(point: grid.Point) -> Point {
  Point { x: F64(point.x) / F64(ticks_per_unit), y: F64(point.y) / F64(ticks_per_unit) }
}
