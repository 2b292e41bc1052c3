// Outlines on the grid, for tests.

import random { Rng }
import ./grid { Point }

pub const unit = 1_000_000

pub fn outline(corners: [(Int, Int)]) -> List<Point> { corners.map(((x, y)) => Point { x, y }) }

pub fn rectangle(left: Int, bottom: Int, right: Int, top: Int) -> List<Point> {
  outline([(left, bottom), (right, bottom), (right, top), (left, top)])
}

// Returns a point in a square that's `size` units across. With a coarse step, walls line up and
// many gaps fit a body exactly.
pub fn place(edit rng: Rng, size: Int, step: Int) -> Point {
  Point { x: rng.below(size * unit / step) * step, y: rng.below(size * unit / step) * step }
}

// A kind of level, with obstacles that are scattered over a square. Its sizes are in units.
pub data Clutter {
  size: Int,
  fewer_than: Int,
  most_corners: Int,
  small_size: Int,
  large_size: Int,
  chance_of_large: F64,
}

pub fn Clutter.any_obstacles(self, edit rng: Rng, step: Int) -> List<List<Point>> {
  List.filled_by(rng.below(@fewer_than), _ => {
    middle = place(edit rng, @size, step)
    size = if rng.chance(@chance_of_large) { @large_size } else { @small_size }
    List.filled_by(rng.between(1, @most_corners), _ => {
      offset = place(edit rng, size, step)
      Point { x: middle.x + offset.x - size * unit / 2, y: middle.y + offset.y - size * unit / 2 }
    })
  })
}
