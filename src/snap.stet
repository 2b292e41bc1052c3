// Untangles segments that cross, touch or overlap, by snap rounding.
//
// Each grid point has a cell, which is the square of positions that round to it. A cell is hot if
// a segment ends in it or two cross in it, and every segment is bent to go through the middle of
// each hot cell that it meets. That moves nothing by as much as a tick, and unlike splitting
// segments at their rounded crossings, it can't create new crossings.

import ./box_tree { BoxTree, in_spatial_order }
import ./grid { Point, Segment, turn }

// Part of one of the segments. Its ends are positions in the Arrangement's points.
pub data Piece { from: Int, to: Int, segment: Int }

// The points are all different, and in spatial order. No two pieces cross, and no point is in the
// middle of a piece. Where segments overlap, each of them has its own copy of the piece.
pub data Arrangement { points: List<Point>, pieces: List<Piece> }

pub fn untangle(segments: [Segment]) -> Arrangement {
  points = in_spatial_order(hot_cells(segments))
  tree = BoxTree(points.map(point => point.bounds()))

  var pieces = List<Piece>(), stops = List<Int>()
  for index, segment in segments {
    stops.clear()
    tree.each_near(segment, 1, at => {
      if meets_cell(segment, points[at]) { stops.push(at) }
    })

    stops.sort_with((a, b) => segment.progress(points[a]) < segment.progress(points[b]))
    for i in 1..stops.size {
      pieces.push(Piece { from: stops[i - 1], to: stops[i], segment: index })
    }
  }

  Arrangement { points, pieces }
}

fn hot_cells(segments: [Segment]) -> List<Point> {
  tree = BoxTree(segments.map(segment => segment.bounds()))
  var cells = Set<Point>()
  for index, segment in segments {
    cells.add(segment.from)
    cells.add(segment.to)
    tree.each_near(segment, 0, other => {
      if other > index and crossing(segment, segments[other]) is some(cell) { cells.add(cell) }
    })
  }

  cells.keys()
}

// Returns the cell in which two segments cross. Segments that only touch or overlap give none.
fn crossing(a: Segment, b: Segment) -> Point? {
  if not a.crosses(b) { return none }

  part = turn(b.from, b.to, a.from).abs()
  whole = part + turn(b.from, b.to, a.to).abs()
  Point {
    x: a.from.x + rounded_share(a.to.x - a.from.x, part, whole),
    y: a.from.y + rounded_share(a.to.y - a.from.y, part, whole),
  }
}

// Halves round up, so a cell includes its left and bottom edges, and not the other two.
fn rounded_share(amount: Int, part: i128, whole: i128) -> Int {
  Int((2 * i128(amount) * part + whole).floor_div(2 * whole))
}

fn meets_cell(segment: Segment, cell: Point) -> Bool {
  if not segment.bounds().overlaps(cell.bounds()) { return false }

  dx = segment.to.x - segment.from.x
  dy = segment.to.y - segment.from.y
  offset = 2 * turn(segment.from, segment.to, cell)

  // The second test is for a line that only touches the cell's lower left corner.
  offset.abs() < dx.abs() + dy.abs() or offset == dx - dy
}
