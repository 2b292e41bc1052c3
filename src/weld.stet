// Closes the hairline cracks between floors that were meant to meet. Rounding leaves those along
// any slanted seam, and to a character, a crack of any size is a wall.

import ./box_tree { BoxTree }
import ./grid { Point, Segment, sides, ticks_per_unit }

// This is more than the error in an engine's 32-bit floats, within thousands of units of the
// origin.
pub const weld_distance = ticks_per_unit / 1000

// Merges corners that nearly meet, and then bends each side through the corners that it nearly
// touches. The two sides of a seam then go through the same points.
pub fn weld(floors: [List<Point>]) -> List<List<Point>> {
  merged = merge_corners(floors)
  corners = Set.of(merged.flat_map(floor => floor)).keys()
  tree = BoxTree(corners.map(corner => corner.bounds()))

  merged.map(floor => sides(floor).flat_map(side => {
    var stops: List<Point> = [side.from]
    tree.each_near(side, weld_distance, at => {
      is_beside = 0 < side.progress(corners[at]) < side.progress(side.to)
      if is_beside and side.distance_to(corners[at].vector()) <= F64(weld_distance) {
        stops.push(corners[at])
      }
    })

    stops.sort_with((a, b) => side.progress(a) < side.progress(b))
    stops
  }))
}

// A corner that others have moved to stays where it is, so a row of close corners can't creep.
fn merge_corners(floors: [List<Point>]) -> List<List<Point>> {
  corners = Set.of(floors.flat_map(floor => floor)).keys()
  tree = BoxTree(corners.map(corner => corner.bounds()))

  var moved_to = Map<Point, Point>()
  for corner in corners {
    if moved_to.has(corner) { continue }
    tree.each_near(Segment { from: corner, to: corner }, weld_distance, at => {
      if (corners[at].vector() - corner.vector()).length() <= F64(weld_distance) {
        _ = moved_to.get_or_insert(corners[at], corner)
      }
    })
  }

  floors.map(
    floor => floor.map(corner => moved_to.get(corner) else panic("a corner wasn't visited"))
  )
}
