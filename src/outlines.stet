// The last word on whether a route is on the floor and out of the obstacles. It reads the outlines
// themselves, so a mistake in finding the triangles or the walls can't get past it.

import ./clipping { Distance, bounds_of, holds, is_beyond, never_clips, stays_away }
import ./grid { Bounds, Point, Segment, turn }
import ./ground { Outline }

// Counts the times that an outline goes counterclockwise around a point, by the sides that cross a
// ray from the point to the right. It's inside the outline unless this is 0.
pub spec fn winding(outline: [Point], point: Point) -> Int {
  range_list(0, outline.size).sum(i => crossing(side_at(outline, i), point))
}

spec fn crossing(side: Segment, point: Point) -> Int {
  if side.from.y <= point.y < side.to.y and leftness(side, point) > 0 { return 1 }
  if side.to.y <= point.y < side.from.y and leftness(side, point) < 0 { return -1 }
  0
}

spec fn leftness(side: Segment, point: Point) -> Int {
  (side.to.x - side.from.x) * (point.y - side.from.y)
    - (side.to.y - side.from.y) * (point.x - side.from.x)
}

// The last corner is joined to the first, so a post has one side, of no length.
spec fn side_at(outline: [Point], i: Int) -> Segment {
  origin = Point { x: 0, y: 0 }
  Segment {
    from: outline.get(i) else origin,
    to: outline.get(if i + 1 == outline.size { 0 } else { i + 1 }) else origin,
  }
}

// The side meets the square that reaches a tick from the point in each direction.
spec fn touches(side: Segment, point: Point) -> Bool {
  min(side.from.x, side.to.x) - 1 <= point.x <= max(side.from.x, side.to.x) + 1
    and min(side.from.y, side.to.y) - 1 <= point.y <= max(side.from.y, side.to.y) + 1
    and leftness(side, point).abs()
      <= (side.to.x - side.from.x).abs() + (side.to.y - side.from.y).abs()
}

// Touching counts, since rounding closes a pinhole between floors that's less than a tick across.
pub spec fn is_on(floor: [Point], point: Point) -> Bool {
  winding(floor, point) != 0 or any i in 0..floor.size { touches(side_at(floor, i), point) }
}

// The route starts and ends outside the obstacle, and never comes within `distance` of its sides.
pub spec fn avoids(route: [Point], obstacle: [Point], distance: Int) -> Bool {
  route.size >= 2
    and winding(obstacle, route[0]) == 0
    and winding(obstacle, route[route.size - 1]) == 0
    and never_clips(route, range_list(0, obstacle.size).map(i => side_at(obstacle, i)), distance)
}

// Outlines, with a box around each for passing over those that are far away.
pub type Outlines { pub readonly all: List<Outline>, boxes: List<Bounds> }
  claim @boxes.size == @all.size
  claim every i, outline in @all {
    every corner in outline { holds(@boxes[i], corner) }
  }

pub fn Outlines.new(take all: List<Outline>) -> Outlines {
  claim result.all == all

  boxes = all.map(outline => if outline.is_empty() {
    Point { x: 0, y: 0 }.bounds()
  } else {
    bounds_of(outline)
  })

  Outlines { all, boxes }
}

// Says whether a point is on one of these floors.
pub fn Outlines.cover(self, point: Point) -> Bool {
  claim if result {
    any floor in @all { is_on(floor, point) }
  }

  near = point.bounds().grown(1)
  for i, box in @boxes {
    if box.overlaps(near) and is_covered(@all[i], point) { return true }
  }

  false
}

// Returns the positions of the outlines that a point is in or on.
pub fn Outlines.covering(self, point: Point) -> List<Int> {
  claim every i in result { 0 <= i < @all.size and is_on(@all[i], point) }

  near = point.bounds().grown(1)
  var found = List<Int>()
  for i, box in @boxes {
    if box.overlaps(near) and is_covered(@all[i], point) { found.push(i) }
  }

  found
}

fn is_covered(outline: [Point], point: Point) -> Bool {
  claim if result { is_on(outline, point) }

  count_windings(outline, point) != 0 or is_on_edge(outline, point)
}

// Returns the sides whose boxes meet an area, apart from those of the outlines that are excused.
pub fn Outlines.sides_in(self, area: Bounds, excused: [Int]) -> List<Segment> {
  var found = List<Segment>()
  for i, box in @boxes {
    if not box.overlaps(area) or excused.has(i) { continue }
    for k in 0..@all[i].size {
      side = side_of(@all[i], k)
      if side.bounds().overlaps(area) { found.push(side) }
    }
  }

  found
}

// Says whether a route keeps out of these obstacles, with `distance` to spare. Those at the
// positions in `excused` don't count.
pub fn Outlines.are_avoided_by(
  self,
  route: [Point],
  distance: Distance,
  excused: [Int] = [],
) -> Bool {
  require route.size >= 2
  claim if result {
    every i, obstacle in @all { excused.has(i) or avoids(route, obstacle, distance) }
  }

  (start, goal) = (route[0], route[route.size - 1])
  bounds = bounds_of(route)
  reach = bounds.grown(distance)
  var near = List<Segment>()
  for i, box in @boxes {
    invariant every j in 0..i {
      excused.has(j) or (winding(@all[j], start) == 0 and winding(@all[j], goal) == 0)
    }

    invariant every j in 0..i, k in 0..@all[j].size {
      excused.has(j)
        or near.has(side_at(@all[j], k))
        or is_beyond(bounds, side_at(@all[j], k), distance)
    }

    if box.overlaps(reach) and not excused.has(i) {
      if box.overlaps(start.bounds()) and count_windings(@all[i], start) != 0 { return false }
      if box.overlaps(goal.bounds()) and count_windings(@all[i], goal) != 0 { return false }
      for k in 0..@all[i].size { near.push(side_of(@all[i], k)) }
    }

    proof outside_box(@all[i], box, start)
    proof outside_box(@all[i], box, goal)
  }

  prove every i in 1..route.size, j in 0..@all.size, k in 0..@all[j].size {
    excused.has(j)
      or near.has(side_at(@all[j], k))
      or stays_away(Segment { from: route[i - 1], to: route[i] }, side_at(@all[j], k), distance)
  } by {
    clipping.beyond_bounds(
      bounds,
      Segment { from: route[i - 1], to: route[i] },
      side_at(@all[j], k),
      distance,
    )
  }

  clipping.is_safe(route, near, distance)
}

fn side_of(outline: [Point], i: Int) -> Segment {
  require 0 <= i < outline.size
  claim result == side_at(outline, i)

  Segment { from: outline[i], to: outline[if i + 1 == outline.size { 0 } else { i + 1 }] }
}

fn count_windings(outline: [Point], point: Point) -> Int {
  claim result == winding(outline, point)

  var count = 0
  for i in 0..outline.size {
    side = side_of(outline, i)
    if side.from.y <= point.y < side.to.y and turn(side.from, side.to, point) > 0 { count += 1 }
    if side.to.y <= point.y < side.from.y and turn(side.from, side.to, point) < 0 { count -= 1 }
  }

  count
}

fn is_on_edge(outline: [Point], point: Point) -> Bool {
  claim if result {
    any i in 0..outline.size { touches(side_at(outline, i), point) }
  }

  for i in 0..outline.size {
    side = side_of(outline, i)
    size = (side.to.x - side.from.x).abs() + (side.to.y - side.from.y).abs()
    if side.bounds().grown(1).overlaps(point.bounds())
        and turn(side.from, side.to, point).abs() <= size {
      return true
    }
  }

  false
}

// An outline doesn't wind around a point that's outside its box.
proof fn outside_box(outline: [Point], box: Bounds, point: Point) {
  require every corner in outline { holds(box, corner) }
  claim holds(box, point) or winding(outline, point) == 0

  if not holds(box, point) and outline.size > 0 {
    crossings_so_far(outline, box, point, outline.size)
  }
}

// From the left of the box, the ray meets every side that passes its height, so the sides that go
// up cancel those that come back down. From anywhere else outside, it meets none.
proof fn crossings_so_far(outline: [Point], box: Bounds, point: Point, count: Int) {
  require every corner in outline { holds(box, corner) }
  require not holds(box, point), 0 <= count <= outline.size, outline.size > 0
  decreases count
  claim range_list(0, count).sum(i => crossing(side_at(outline, i), point))
    == level_of(box, point, outline[if count == outline.size { 0 } else { count }])
      - level_of(box, point, outline[0])

  if count > 0 {
    crossings_so_far(outline, box, point, count - 1)
    crossing_from_outside(side_at(outline, count - 1), box, point)
  }
}

// This is 1 for a corner that's above a ray from the left of the box, and otherwise 0.
spec fn level_of(box: Bounds, point: Point, corner: Point) -> Int {
  if point.x < box.left and corner.y > point.y { 1 } else { 0 }
}

proof fn crossing_from_outside(side: Segment, box: Bounds, point: Point) {
  require holds(box, side.from), holds(box, side.to), not holds(box, point)
  claim crossing(side, point) == level_of(box, point, side.to) - level_of(box, point, side.from)

  // If the side passes the point's height, both terms have one sign, set by where the box is.
  prove leftness(side, point)
    == (side.to.x - point.x) * (point.y - side.from.y)
      + (side.from.x - point.x) * (side.to.y - point.y)
}
