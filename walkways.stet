// Turns a level's outlines into walkable ground, and finds routes that fit a character's width.

import arrays
import ./src/grid { max_ticks, ticks_per_unit }
import ./src/ground { Ground }
import ./src/triangulation { edges_of }
import ./src/weld { weld }

// A position on the ground, in the engine's own units. It's rounded to a millionth of a unit.
pub data Point { x: F64, y: F64 }

// The corners run counterclockwise, if y is up.
pub data Triangle { a: Point, b: Point, c: Point }

// A coordinate has to be a number from -max_coordinate to max_coordinate.
export const max_coordinate = max_ticks / ticks_per_unit

// Says which outline, counting from 0, has a coordinate that's out of range or isn't a number.
pub type BadOutline = floor(Size) | obstacle(Size)

// A triangulated level. Any number of threads may read one at the same time.
pub type Level { ground: Ground }

// The ground is whatever is inside some floor and outside every obstacle. An outline is a list of
// corners, in either direction, and its last corner is joined to its first. Outlines may touch,
// overlap or cross themselves. An obstacle with two corners is a fence, and with one, a post.
export fn Level.new(floors: [List<Point>], obstacles: [List<Point>]) -> Level fails BadOutline {
  var floor_outlines = List<ground.Outline>(), obstacle_outlines = List<ground.Outline>()
  for i, corners in floors {
    floor_outlines.push(outline_on_grid(corners) else fail BadOutline.floor(i))
  }

  for i, corners in obstacles {
    obstacle_outlines.push(outline_on_grid(corners) else fail BadOutline.obstacle(i))
  }

  Level { ground: Ground(weld(floor_outlines), obstacle_outlines) }
}

// Returns the walkable ground, for the engine to draw.
export fn Level.triangles(self) -> List<Triangle> {
  var found = List<Triangle>()
  for triangle, is_walkable in @ground.is_walkable {
    if not is_walkable { continue }
    [a, b, c] = arrays.map(edges_of(triangle), edge => in_units(@ground.mesh.start(edge)))
    found.push(Triangle { a, b, c })
  }

  found
}

fn outline_on_grid(corners: [Point]) -> ground.Outline? {
  var outline = List<grid.Point>()
  for corner in corners { outline.push(try on_grid(corner)) }
  outline
}

fn on_grid(point: Point) -> grid.Point? {
  x = try (point.x * F64(ticks_per_unit)).round().to_int(-max_ticks, max_ticks)
  y = try (point.y * F64(ticks_per_unit)).round().to_int(-max_ticks, max_ticks)
  grid.Point { x, y }
}

fn in_units(point: grid.Point) -> Point {
  Point { x: F64(point.x) / F64(ticks_per_unit), y: F64(point.y) / F64(ticks_per_unit) }
}
