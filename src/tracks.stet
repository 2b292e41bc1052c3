// Where a body's center is while it touches a wall. That's on a line along either side of the wall,
// or on a circle around either end.

import ./grid { Segment, Vector, turned_left }

// Its direction has length 1, and its wall is on the right.
pub data Line { from: Vector, direction: Vector, length: F64 }

// A circle is given by its center, and has the body's radius.
pub type Track = line(Line) | circle(Vector)

pub fn tracks_around(wall: Segment, radius: F64) -> [Track; 4] {
  (from, to) = (wall.from.vector(), wall.to.vector())
  length = (to - from).length()
  direction = (to - from).scale(1.0 / length)
  aside = turned_left(direction).scale(radius)
  [
    :line(Line { from: from + aside, direction, length }),
    :line(Line { from: to - aside, direction: -direction, length }),
    :circle(from),
    :circle(to),
  ]
}

// Returns the direction, of length 1, in which a body on the track touches the wall.
pub fn Track.toward_wall(self, position: Vector) -> Vector {
  match self {
    :line(line) => -turned_left(line.direction)
    :circle(center) => (center - position).normalize_or_zero()
  }
}

pub fn Track.distance_to(self, position: Vector, radius: F64) -> F64 {
  match self {
    :line(line) => {
      along = (position - line.from).dot(line.direction).clamp(0.0, line.length)
      (line.from + line.direction.scale(along) - position).length()
    }
    :circle(center) => ((position - center).length() - radius).abs()
  }
}

// Says whether all of the track that's within reach of a position is nearer than `room` to a wall.
// It may say no if that's only just so.
pub fn Track.is_buried(
  self,
  position: Vector,
  reach: F64,
  radius: F64,
  wall: Segment,
  room: F64,
) -> Bool {
  match self {
    :line(line) => {
      along = (position - line.from).dot(line.direction)
      [along - reach, along + reach].all(end => {
        wall.distance_to(line.from + line.direction.scale(end.clamp(0.0, line.length))) < room
      })
    }
    :circle(center) => {
      // How much farther a point is from the wall than from the center, in squares, is linear.
      (to_center, to_wall) = (center - position, wall.offset_from(position))
      apart = to_wall - to_center
      apart.dot(to_wall + to_center) + 2.0 * reach * apart.length()
        < (room - radius) * (room + radius)
    }
  }
}

// Returns the position at which the track runs square to the way to a target, if there's just one
// that's nearest. It may be up to `overrun` beyond the end of a line.
pub fn Track.abreast_of(self, target: Vector, radius: F64, overrun: F64) -> Vector? {
  match self {
    :line(line) => line.at((target - line.from).dot(line.direction), overrun)
    :circle(center) => center + (try (target - center).normalize()).scale(radius)
  }
}

// The extra tick keeps rounding from losing a position that's at the very end.
fn Line.at(self, along: F64, overrun: F64 = 1.0) -> Vector? {
  if -overrun <= along <= @length + overrun { @from + @direction.scale(along) } else { none }
}

// Returns the positions that are on both tracks. Tracks that run together give none.
pub fn Track.crossings(self, other: Track, radius: F64) -> [Vector?; 2] {
  match (self, other) {
    (:line(a), :line(b)) => [lines_crossing(a, b), none]
    (:line(line), :circle(center)) | (:circle(center), :line(line)) => {
      aside = line.direction.cross(center - line.from)
      along = line.direction.dot(center - line.from)
      half = half_chord(radius, aside) else return [none, none]
      [line.at(along - half), line.at(along + half)]
    }
    (:circle(a), :circle(b)) => {
      half = half_chord(radius, (b - a).length() / 2.0) else return [none, none]
      across = turned_left(b - a).normalize() else return [none, none]
      [a.mix(b, 0.5) - across.scale(half), a.mix(b, 0.5) + across.scale(half)]
    }
  }
}

// It's measured along one line, so that it's on both even if they're all but parallel.
fn lines_crossing(a: Line, b: Line) -> Vector? {
  slant = a.direction.cross(b.direction)
  if slant == 0.0 { return none }

  position = try a.at((b.from - a.from).cross(b.direction) / slant)
  b.at((position - b.from).dot(b.direction))
}

// Returns half the length of a circle's chord that passes this far from its center.
pub fn half_chord(radius: F64, aside: F64) -> F64? {
  if aside.abs() > radius { none } else { ((radius - aside) * (radius + aside)).sqrt() }
}
