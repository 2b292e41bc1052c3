// Small levels, for the tests whose answers can be worked out by hand.

import ../walkways { Level, Point }
import ./levels { places, point }
import ./measures

pub fn at(x: F64, y: F64) -> Point { Point { x, y } }

pub fn rectangle(left: F64, bottom: F64, right: F64, top: F64) -> List<Point> {
  levels.rectangle(left, bottom, right, top).map(point)
}

pub fn field(obstacles: [List<Point>]) -> Level {
  Level([rectangle(0.0, 0.0, 20.0, 10.0)], obstacles)
}

// A wall runs most of the way across the yard, and the gate shuts the rest.
pub const wall = rectangle(9.0, 0.0, 11.0, 8.0)
pub const gate = rectangle(9.0, 7.0, 11.0, 11.0)

pub fn yard() -> Level { field([wall]) }

pub fn length_of(route: [Point]) -> F64 { measures.length_of(places(route)) }
