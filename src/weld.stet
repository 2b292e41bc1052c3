// Closes the hairline cracks between floors that were meant to meet. Rounding leaves those along
// any slanted seam, and to a character, a crack of any size is a wall.

import ./box_tree { BoxTree }
import ./grid { Point, Segment, nearest_point, sides, ticks_per_unit, turn }
import ./ground { Ground }

// This is more than the error in an engine's 32-bit floats, within thousands of units of the
// origin.
pub const weld_distance = ticks_per_unit / 1000

// Each side of a crack may move by twice the weld distance, so a crack can open to this.
const widest_crack = 5 * weld_distance

// Returns outlines that cover the floors and the cracks between them. A floor with no area is left
// out, since welding could widen it into a bridge, or pull other floors toward it.
pub fn weld(floors: [List<Point>]) -> List<List<Point>> {
  (joined, bent_sides) = join_seams(floors.filter(has_area))
  var ground = Ground(joined, [])
  var welded = joined + lost_strips(bent_sides, ground)
  if welded.size > joined.size { ground = Ground(welded, []) }

  plugs = find_plugs(ground)
  if plugs.is_empty() { return welded }

  // A plug can open the end of a crack that rounding had shut, which then needs a plug too.
  welded.append(plugs)
  welded + find_plugs(Ground(welded, []))
}

// Rounding can give a line an area, but of less than two ticks for each tick of its outline.
fn has_area(floor: [Point]) -> Bool {
  var doubled: i128 = 0, from_rounding = 0.0
  for side in sides(floor) {
    doubled += turn(floor[0], side.from, side.to)
    from_rounding += 2.0 * (side.to.vector() - side.from.vector()).length()
  }

  // The sum is quick, but the loops of a twisted floor cancel each other in it.
  F64(doubled.abs() / 2) > from_rounding or F64(Ground([floor], []).area()) > from_rounding
}

// Merges corners that nearly meet, and then bends each side through the corners that it nearly
// touches. The two sides of a seam then go through the same points. The floors come back in the
// same order, followed by any patches, along with what became of each side.
fn join_seams(floors: [List<Point>]) -> (List<List<Point>>, List<BentSide>) {
  given = CornerTree(floors)
  moved_to = merge_corners(given)
  merged = CornerTree(floors.map(floor => floor.map(corner => moved_to[corner])))

  var welded = List<List<Point>>(), bent_sides = List<BentSide>(), near_misses = Set<Point>()
  for floor in floors {
    var outline = List<Point>()
    for side in sides(floor) {
      moved = Segment { from: moved_to[side.from], to: moved_to[side.to] }
      stops = bend(moved, merged, edit near_misses)
      outline.extend(stops[..stops.size - 1])
      bent_sides.push(BentSide { given: side, stops })
    }

    welded.push(outline)
  }

  // Where corners are about the weld distance apart, some are joined and others aren't, which can
  // leave a crack or even open one. Only those places are patched, since patches slow down both
  // building and searching.
  for side in bent_sides {
    if side.stops.any(stop => near_misses.has(stop))
        and side.patch(given, moved_to) is some(patch) {
      welded.push(patch)
    }
  }

  (welded, bent_sides)
}

// A wall that has moved inward leaves a strip of its floor behind, and narrows the way past it.
// Returns the strip that each side has swept, unless the ground still covers where the side was.
fn lost_strips(bent_sides: [BentSide], ground: Ground) -> List<List<Point>> {
  bent_sides
    .filter(side => side.has_moved() and not side.is_covered(ground))
    .map(side => side.stops + [side.given.to, side.given.from])
}

// Says whether the side as it was given is on the ground, with no wall as near as it could have
// moved. It may end at a wall, since a strip for every seam that does makes searching far slower.
fn BentSide.is_covered(self, ground: Ground) -> Bool {
  inner = trimmed(@given, 4)
  without_fixed_ends = Segment {
    from: if @stops.first() == @given.from { inner.from } else { @given.from },
    to: if @stops.last() == @given.to { inner.to } else { @given.to },
  }

  middle = trimmed(@given, widest_crack)
  ground.is_clear(without_fixed_ends, 1)
    and ground.is_clear(middle, 2 * weld_distance)
    and ground.triangle_at(middle.from) is not none
}

fn trimmed(side: Segment, at_each_end: Int) -> Segment {
  (from, to) = (side.from.vector(), side.to.vector())
  share = min(F64(at_each_end) / (to - from).length(), 0.5)
  Segment { from: nearest_point(from.mix(to, share)), to: nearest_point(to.mix(from, share)) }
}

// The corners of some floors, each of them once.
type CornerTree { corners: List<Point>, tree: BoxTree }

fn CornerTree.new(floors: [List<Point>]) -> CornerTree {
  corners = Set.of(floors.flat_map(floor => floor)).keys()
  CornerTree { tree: BoxTree(corners.map(corner => corner.bounds())), corners }
}

fn CornerTree.each_within(self, reach: Int, side: Segment, visit: fn(Point)) {
  @tree.each_near(side, reach, at => {
    if is_within(reach, side, @corners[at]) { visit(@corners[at]) }
  })
}

fn is_within(reach: Int, side: Segment, corner: Point) -> Bool {
  side.distance_to(corner.vector()) <= F64(reach)
}

// Returns where each corner goes. A corner that others have moved to stays where it is, so a row of
// close corners can't creep.
fn merge_corners(given: CornerTree) -> Map<Point, Point> {
  var moved_to = Map<Point, Point>()
  for corner in given.corners {
    if moved_to.has(corner) { continue }
    given.each_within(weld_distance, Segment { from: corner, to: corner }, other => {
      _ = moved_to.get_or_insert(other, corner)
    })
  }

  moved_to
}

// Returns the points that a side goes through, from its start to its end. If it passes close by a
// corner that isn't one of those, that corner and the side's ends are added to the near misses.
fn bend(side: Segment, merged: CornerTree, edit near_misses: Set<Point>) -> List<Point> {
  var stops: List<Point> = [side.from]
  if side.from == side.to { return stops }

  merged.each_within(widest_crack, side, corner => {
    is_beside = 0 < side.progress(corner) < side.progress(side.to)
    if is_beside and is_within(weld_distance, side, corner) {
      stops.push(corner)
    } else if corner != side.from and corner != side.to {
      near_misses.extend([corner, side.from, side.to])
    }
  })

  stops.sort_with((a, b) => side.progress(a) < side.progress(b))
  stops.push(side.to)
  stops
}

type BentSide { given: Segment, stops: List<Point> }

// Sliding along its own line doesn't count.
fn BentSide.has_moved(self) -> Bool { @stops.any(stop => turn(@given.from, @given.to, stop) != 0) }

// Returns a sliver of floor between the side and every corner that it nearly touched as it was
// given, wherever that corner has gone since. Returns none if that has no area.
fn BentSide.patch(self, given: CornerTree, moved_to: Map<Point, Point>) -> List<Point>? {
  var points = copy @stops
  given.each_within(weld_distance, @given, corner => points.push(moved_to[corner]))
  hull = hull_of(points)
  if hull.size >= 3 { hull } else { none }
}

// Sides that cross can leave a hole with no corner near it to weld.
fn find_plugs(ground: Ground) -> List<List<Point>> {
  ground.holes().map(hull_of).filter(is_pinhole).map(plug_for)
}

// Says whether a convex hole fits between two lines that are the weld distance apart.
fn is_pinhole(hole: [Point]) -> Bool {
  sides(hole).any(side => {
    hole.all(
      corner => side.direction().cross(corner.vector() - side.from.vector()) <= F64(weld_distance)
    )
  })
}

// A plug is a few ticks larger than its hole, whose corners have been rounded.
fn plug_for(hole: [Point]) -> List<Point> {
  offsets: List<(Int, Int)> = [(3, 0), (0, 3), (-3, 0), (0, -3)]
  hull_of(hole.flat_map(corner => offsets.map(((x, y)) => Point {
    x: corner.x + x,
    y: corner.y + y,
  })))
}

// Returns the convex hull, counterclockwise.
fn hull_of(points: [Point]) -> List<Point> {
  sorted = points.sorted_by(point => (point.x, point.y))
  half_hull(sorted) + half_hull(sorted.reversed())
}

// Returns one side of the convex hull of some sorted points, without its last corner.
fn half_hull(points: [Point]) -> List<Point> {
  var chain = List<Point>()
  for point in points {
    while chain is [.., before, last] and turn(before, last, point) <= 0 { _ = chain.pop() }
    chain.push(point)
  }

  _ = chain.pop()
  chain
}
