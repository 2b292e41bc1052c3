// Points on a fine integer grid. Whatever decides the shape of the level is worked out exactly on
// this grid, so that no two tests can disagree about which side of a line a point is on.

import vectors { Vec2, vec2 }

// The grid's step is called a tick. This is the number of them in one of the engine's units.
pub const ticks_per_unit = 1_000_000

// How far from the origin an outline may reach, in ticks. Finding where two edges cross multiplies
// three distances, and that has to fit an i128.
pub const max_ticks = 1_000_000_000_000

// This leaves room for the frame that's put around a level.
pub type Coordinate = Int where -4 * max_ticks <= it <= 4 * max_ticks

pub data Point { x: Coordinate, y: Coordinate }
pub data Segment { from: Point, to: Point }

// A position or an offset in ticks that needn't be on the grid.
pub type Vector = Vec2<F64>

pub fn Point.vector(self) -> Vector { vec2(F64(@x), F64(@y)) }

pub fn Point.distance_to(self, other: Point) -> F64 { (other.vector() - @vector()).length() }

pub fn nearest_point(position: Vector) -> Point {
  Point {
    x: position.x.round().to_int() else panic("a position isn't finite"),
    y: position.y.round().to_int() else panic("a position isn't finite"),
  }
}

// Which way a route turns around something, which is also the side that it passes that on.
pub table Turn | sign: F64 {
  left         | 1.0
  right        | -1.0
}

pub fn Turn.opposite(self) -> Turn {
  if self == :left { :right } else { :left }
}

pub fn turned_left(vector: Vector) -> Vector { vec2(-vector.y, vector.x) }

// Returns twice the area of a triangle, which is positive if c is to the left of the line from a
// to b, and negative if it's to the right.
pub fn turn(a: Point, b: Point, c: Point) -> i128 {
  i128(b.x - a.x) * i128(c.y - a.y) - i128(b.y - a.y) * i128(c.x - a.x)
}

// Returns a number that grows as a point moves in the segment's direction, and is 0 at its start.
pub fn Segment.progress(self, point: Point) -> i128 {
  i128(@to.x - @from.x) * i128(point.x - @from.x) + i128(@to.y - @from.y) * i128(point.y - @from.y)
}

// Returns a vector of length 1, or of length 0 if the segment has none.
pub fn Segment.direction(self) -> Vector { (@to.vector() - @from.vector()).normalize_or_zero() }

// Returns the shortest offset from a position to the segment.
pub fn Segment.offset_from(self, position: Vector) -> Vector {
  start = @from.vector() - position
  along = @to.vector() - @from.vector()
  progress = -start.dot(along)
  if progress <= 0.0 { return start }
  start + along.scale(min(progress / along.length_squared(), 1.0))
}

pub fn Segment.distance_to(self, position: Vector) -> F64 { @offset_from(position).length() }

// Says whether two segments come nearer to each other than a given distance.
pub fn Segment.is_within(self, other: Segment, distance: F64) -> Bool {
  limit = distance * distance
  other.offset_from(@from.vector()).length_squared() < limit
    or other.offset_from(@to.vector()).length_squared() < limit
    or @offset_from(other.from.vector()).length_squared() < limit
    or @offset_from(other.to.vector()).length_squared() < limit
    or @crosses(other)
}

// Says whether two segments pass through each other. Touching or overlapping isn't crossing.
pub fn Segment.crosses(self, other: Segment) -> Bool {
  @has_ends_either_side_of(other) and other.has_ends_either_side_of(self)
}

fn Segment.has_ends_either_side_of(self, line: Segment) -> Bool {
  turn(line.from, line.to, @from).sign() * turn(line.from, line.to, @to).sign() < 0
}

// Returns the sides of a closed outline, leaving out those of no length.
pub fn sides(outline: [Point]) -> List<Segment> {
  var found = List<Segment>()
  for i, from in outline {
    to = outline[(i + 1) % outline.size]
    if from != to { found.push(Segment { from, to }) }
  }

  found
}

// An upright rectangle, which includes its edges.
pub data Bounds { left: Int, bottom: Int, right: Int, top: Int }

pub fn Point.bounds(self) -> Bounds { Bounds { left: @x, bottom: @y, right: @x, top: @y } }

pub fn Segment.bounds(self) -> Bounds { @from.bounds().joined(@to.bounds()) }

pub fn Bounds.joined(self, other: Bounds) -> Bounds {
  Bounds {
    left: min(@left, other.left),
    bottom: min(@bottom, other.bottom),
    right: max(@right, other.right),
    top: max(@top, other.top),
  }
}

pub fn Bounds.grown(self, by: Int) -> Bounds {
  Bounds { left: @left - by, bottom: @bottom - by, right: @right + by, top: @top + by }
}

pub fn Bounds.corners(self) -> [Point; 4] {
  [
    Point { x: @left, y: @bottom },
    Point { x: @right, y: @bottom },
    Point { x: @right, y: @top },
    Point { x: @left, y: @top },
  ]
}

pub fn Bounds.distance_to(self, point: Point) -> F64 {
  dx = max(max(@left - point.x, point.x - @right), 0)
  dy = max(max(@bottom - point.y, point.y - @top), 0)
  vec2(F64(dx), F64(dy)).length()
}

// Returns the center and radius of a circle around the box, with room for rounding.
pub fn Bounds.circle(self) -> (Point, Int) {
  diagonal = vec2(F64(@right - @left), F64(@top - @bottom)).length()
  reach = (diagonal / 2.0 + 3.0).to_int() else panic("a box isn't finite")
  (Point { x: (@left + @right) / 2, y: (@bottom + @top) / 2 }, reach)
}

pub fn Bounds.overlaps(self, other: Bounds) -> Bool {
  (@left <= other.right) & (other.left <= @right) & (@bottom <= other.top) & (other.bottom <= @top)
}
