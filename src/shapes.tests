// Outlines on the grid, for tests.

import ./grid { Point }

pub fn outline(corners: [(Int, Int)]) -> List<Point> { corners.map(((x, y)) => Point { x, y }) }

pub fn rectangle(left: Int, bottom: Int, right: Int, top: Int) -> List<Point> {
  outline([(left, bottom), (right, bottom), (right, top), (left, top)])
}
