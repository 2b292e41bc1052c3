// Finds the shortest straight step that takes a body to where it fits.
//
// Each wall casts a shadow in which a step can't end. So the step ends at a rest that's in no
// shadow, or else it runs along the edge of one, as far as the first spot where the body fits.

import math { tau }
import ./allowances { drift, float_error }
import ./body { Body }
import ./box_tree { BoxTree }
import ./clipping { never_clips }
import ./grid { Bounds, Point, Segment, Turn, Vector, max_ticks, nearest_point, turned_left }
import ./ground { Ground }
import ./outlines { Outlines, avoids, is_on }
import ./rests { Rests }
import ./tracks { Line, Track, half_chord, tracks_around }

// No two points are as far apart as this.
pub const longest_step = 3 * max_ticks
pub type Limit = Int where 0 <= it <= longest_step

// Rounding can't tell a point that's this near a line from one that's on it.
const touching = 1.01

// Returns where the shortest step that's allowed would end, and checks it in exact arithmetic. The
// obstacles from `first_barricade` on are barricades.
pub fn find_step(
  ground: Ground,
  floors: Outlines,
  obstacles: Outlines,
  first_barricade: Int,
  body: Body,
  start: Point,
  limit: Limit,
) -> Point? {
  claim if result is some(end) {
    (any floor in floors.all { is_on(floor, start) })
      and never_clips([start, end], ground.rims, 1)
      and (every i, outline in obstacles.all {
        (i >= first_barricade and is_on(outline, start)) or avoids([start, end], outline, 1)
      })
      and is_no_longer(start, end, limit + float_error)
  }

  if limit == 0 or not floors.cover(start) { return none }

  // Only barricades can be stepped out of.
  covering = obstacles.covering(start)
  if covering.any(at => at < first_barricade) or is_on_rim(ground, start) { return none }

  end = try shortest_step(ground, body, start, limit, area => {
    ground.rims_in(area) + obstacles.sides_in(area, covering)
  })

  if not obstacles.are_avoided_by([start, end], 1, covering)
      or not clipping.is_safe([start, end], ground.rims, 1) {
    panic("a step goes through a wall")
  }

  longest = limit + float_error
  if Segment { from: start, to: end }.progress(end) > i128(longest) * longest {
    panic("a step is too long")
  }

  end
}

pub spec fn is_no_longer(from: Point, to: Point, length: Int) -> Bool {
  (to.x - from.x) * (to.x - from.x) + (to.y - from.y) * (to.y - from.y) <= length * length
}

// Rounding can move a point that's on a rim a little way from it.
fn is_on_rim(ground: Ground, point: Point) -> Bool {
  ground.rims_in(point.bounds().grown(drift))
    .any(rim => rim.distance_to(point.vector()) < F64(drift))
}

// `walls_in` returns at least those of the walls that hinder the step which meet a box.
fn shortest_step(
  ground: Ground,
  body: Body,
  start: Point,
  limit: Limit,
  walls_in: fn(Bounds) -> List<Segment>,
) -> Point? {
  // Most steps are short, whatever the limit, so this looks nearby first.
  var reach = min(2 * body.radius, limit), rests = Rests(ground, body, start)
  loop {
    outlook =
      Outlook(ground, body, start, reach, walls_in(start.bounds().grown(reach + body.radius)))
    if outlook.nearest_end(edit rests) is some(end) { return end }
    if reach == limit or outlook.is_all_in_shadow() { return none }
    reach = min(4 * reach, limit)
  }
}

// What decides the steps that are no longer than `reach`.
type Outlook {
  ground: read Ground,
  body: Body,
  start: Point,
  reach: Int,
  walls: List<Segment>,
  wall_tree: BoxTree,
  // How far a step has to stay from every wall.
  room: F64,
}

fn Outlook.new(ground: Ground, body: Body, start: Point, reach: Int, near: [Segment]) -> Outlook {
  walls = near.filter(wall => wall.distance_to(start.vector()) <= F64(reach + body.radius))
  var room = F64(body.radius)
  for wall in walls { room = min(room, wall.distance_to(start.vector())) }

  wall_tree = BoxTree(walls.map(wall => wall.bounds()))
  Outlook { ground, body, start, reach, walls, wall_tree, room }
}

// A step gets the same allowance for rounding as a route, but may never touch a wall.
fn Outlook.clearance(self) -> F64 { max(@room - F64(allowances.for_search), touching) }

fn Outlook.is_in_shadow(self, point: Point) -> Bool { @is_one_shadow_on([point]) }

fn Outlook.hides(self, box: Bounds) -> Bool { @is_one_shadow_on(box.corners()) }

// A wall's shadow is convex, so this also covers all that's between the points.
fn Outlook.is_one_shadow_on(self, points: [Point]) -> Bool {
  clearance = @clearance()
  near = clearance.ceil().to_int() else panic("a clearance isn't finite")
  @wall_tree.any_near(Segment { from: @start, to: points[0] }, near, at => {
    points.all(point => Segment { from: @start, to: point }.is_within(@walls[at], clearance))
  })
}

fn Outlook.nearest_end(self, edit rests: Rests) -> Point? {
  var nearest: Point? = none, length = F64(@reach)
  while rests.next_within(length, box => not @hides(box)) is some(rest) {
    if not @is_in_shadow(rest.spot.point) {
      (nearest, length) = (rest.spot.point, rest.distance)
      break
    }
  }

  // They're sorted so that a tie doesn't depend on the order in which the barricades went up.
  var corners = @walls.flat_map(wall => [wall.from, wall.to]).sorted_by(point => (point.x, point.y))
  corners.dedup()
  for corner in corners {
    for side in Turn.all {
      if @end_past(corner, side, length) is some(end) {
        (nearest, length) = (end, end.distance_to(@start))
      }
    }
  }

  nearest
}

// Returns the end of the shortest step that just has room to pass a corner on one side, unless
// that's longer than `length`.
fn Outlook.end_past(self, corner: Point, side: Turn, length: F64) -> Point? {
  from = @start.vector()
  offset = corner.vector() - from
  ahead = half_chord(offset.length(), @room) else 0.0
  direction = try (offset.scale(ahead) + turned_left(offset).scale(side.sign * @room)).normalize()

  // The shadow's edge begins abreast of the corner, unless that's hidden.
  if ahead > length or @is_in_shadow(nearest_point(from + direction.scale(ahead))) { return none }

  // It may run into another wall long before that length.
  var span = min(ahead + F64(@body.radius), length)
  while span < length and not @is_in_shadow(nearest_point(from + direction.scale(span))) {
    span = min(2.0 * span, length)
  }

  (ground, radius) = (@ground, F64(@body.radius))
  edge = Track.line(Line { from, direction, length: span })
  longest = Segment { from: @start, to: nearest_point(from + direction.scale(span)) }
  var ends = List<Point>()
  ground.each_wall_within(longest, @body.touching_reach(), at => {
    for track in tracks_around(ground.walls[at], radius) {
      for crossing in edge.crossings(track, radius) {
        ends.push(nearest_point(crossing else continue))
      }
    }
  })

  ends.sort_by(end => end.distance_to(@start))
  ends.first_where(end => {
    end.distance_to(@start) <= length
      and @body.spot_exactly_at(ground, end) is not none
      and not @is_in_shadow(end)
  })
}

// Says whether a wall stops every step within reach, so that there's no use in looking farther.
fn Outlook.is_all_in_shadow(self) -> Bool {
  shadows = @walls.filter_map(wall => @shadow_of(wall)).sorted_by(shadow => shadow.from)

  // Some shadows run on past a whole turn.
  var covered = shadows.map(shadow => shadow.to - tau).max() else return false
  for shadow in shadows {
    if shadow.from > covered { return false }
    covered = max(covered, shadow.to)
  }

  true
}

// A range of directions, as angles. It starts between 0 and a whole turn.
type Shadow { from: F64, to: F64 }

// Returns the shadow of the part of a wall that's within reach.
fn Outlook.shadow_of(self, wall: Segment) -> Shadow? {
  (from, to) = (wall.from.vector() - @start.vector(), wall.to.vector() - @start.vector())
  if wall.distance_to(@start.vector()) > F64(@reach) { return none }

  along = wall.direction()
  half = try half_chord(F64(@reach), along.cross(from))
  first = from + along.scale(max(-half - along.dot(from), 0.0))
  last = to - along.scale(max(along.dot(to) - half, 0.0))

  first_angle = first.y.atan2(first.x)
  last_angle = first_angle + first.cross(last).atan2(first.dot(last))
  low = min(first_angle - @spread_at(first), last_angle - @spread_at(last))
  high = max(first_angle + @spread_at(first), last_angle + @spread_at(last))
  Shadow { from: low.floor_mod(tau), to: low.floor_mod(tau) + (high - low) }
}

// Returns the angle by which a step has to miss a point at this offset from the start.
fn Outlook.spread_at(self, offset: Vector) -> F64 {
  min(@clearance() / offset.length(), 1.0).asin()
}
