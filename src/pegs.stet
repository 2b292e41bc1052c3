// The corners beside a route, and how wide a berth each can be given without shutting the way.
//
// A circle around a corner can only shut the way if it covers one of the route's ends, or meets
// something that's on the route's other side. So each stops at the ends, and halfway across every
// gap that the route goes through.

import math { tau }
import ./allowances
import ./body { Body, Pivot }
import ./box_tree { BoxTree }
import ./corners { Corner, Corners }
import ./grid { Point, Segment, Turn, Vector, nearest_point, turn }
import ./ground { Ground }

// A corner that a route passes, once for each time that it does.
pub data Peg {
  center: Point,
  // The side of the route that it's on.
  side: Turn,
  // The body whose orbit is the berth.
  body: Body,
  // How far along the route it's passed, at what distance, and which way the route then heads.
  station: F64,
  distance: F64,
  heading: F64,
  // Whether it's behind the start or past the goal. It then has a peg for either side.
  is_beyond: Bool,
  is_kink: Bool,
}

pub fn Peg.pivot(self) -> Pivot {
  Pivot { center: @center, radius: @side.sign * @body.orbit() }
}

// A heading is an angle that counts whole turns too. This returns the one that's nearest `about`.
pub fn heading_of(direction: Vector, about: F64) -> F64 {
  angle = direction.y.atan2(direction.x)
  angle + tau * ((about - angle) / tau).round()
}

// Less than this, in ticks, may be just rounding.
const hair = 20.0

// Rounding can bend a straight wall by this angle. That's no corner to the eye.
const kink = 0.000_1

// How many pegs most_berth_for looks at. Any number gives a true limit, and more give a lower one,
// so this only affects how long it takes.
const nearby_pegs = 32

// A route, without its jogs.
type Course { legs: List<Segment>, tree: BoxTree }

fn Course.new(route: [Point]) -> Course {
  legs = legs_of(route)
  Course { tree: BoxTree(legs.map(leg => leg.bounds())), legs }
}

// A corner that the route comes abreast of, and the offset from it to the route. Its peg's berth
// isn't worked out until it's in view.
type Passing { corner: Int, offset: Vector, peg: Peg }

pub type Survey {
  ground: read Ground,
  corners: read Corners,
  body: Body,
  wide: Body,
  ends: [Point; 2],
  course: Course,
  // In the order that they're passed. Each has a body from `body` up to `wide`.
  pub readonly pegs: List<Peg> = [],
  hidden: List<Passing> = [],
  // By corner.
  berths: Map<Int, Body> = Map(),
}

pub fn Survey.new(
  ground: Ground,
  corners: Corners,
  body: Body,
  wide: Body,
  route: [Point],
) -> Survey {
  ends = [route[0], route[route.size - 1]]
  var survey = Survey { ground, corners, body, wide, ends, course: Course(route) }
  for passing in survey.passings() {
    corner = corners.all[passing.corner]
    if survey.sees(corner, passing.offset) {
      survey.add(passing)
    } else {
      survey.hidden.push(passing)
    }
  }

  survey.pegs.sort_by(peg => peg.station)
  survey
}

// An eased route may have a view of corners that the first one didn't. This adds pegs for those
// that it passes too closely, and returns false if there are none.
pub fn Survey.look_from(edit self, eased: [Point]) -> Bool {
  if @hidden.is_empty() { return false }

  course = Course(eased)
  var cut = List<Passing>()
  for passing in replace(edit @hidden, []) {
    if @is_cut(passing, course) { cut.push(passing) } else { @hidden.push(passing) }
  }

  for passing in cut { @add(passing) }
  @pegs.sort_by(peg => peg.station)
  not cut.is_empty()
}

fn Survey.is_cut(edit self, passing: Passing, course: Course) -> Bool {
  Peg { center, side, is_beyond, .. } = passing.peg
  reach = @most_berth_for(passing.peg)
  course.tree.any_near(Segment { from: center, to: center }, reach, at => {
    leg = course.legs[at]
    offset = leg.offset_from(center.vector())
    offset.length() < F64(reach)
      and course.is_abreast(at, center)
      and (is_beyond or (turn(leg.from, leg.to, center) > 0) == (side == :left))
      and @sees(@corners.all[passing.corner], offset)
      and offset.length() < @berth_of(passing.corner).orbit() - hair
  })
}

// Returns a limit on a peg's berth, which is slow to work out if it's far from the route. This only
// looks at the gaps to the pegs that are passed just before and after it.
fn Survey.most_berth_for(self, peg: Peg) -> Int {
  at = @pegs.partition_point(other => other.station < peg.station)
  var across = 2.0 * @distance_to_ends(peg.center)
  for other in @pegs[max(at - nearby_pegs / 2, 0)..].first_items(nearby_pegs) {
    gap = peg.center.distance_to(other.center)
    if gap < min(across, 2.0 * @wide.orbit())
        and other.side != peg.side
        and not other.is_kink
        and @goes_between(peg.center, other.center) {
      across = gap
    }
  }

  (across / 2.0).ceil().to_int_clamped(0, @wide.radius)
}

fn Survey.add(edit self, passing: Passing) {
  peg = Peg { ..passing.peg, body: @berth_of(passing.corner) }
  @pegs.push(peg)
  if peg.is_beyond { @pegs.push(Peg { ..peg, side: peg.side.opposite() }) }
}

fn Survey.berth_of(edit self, corner: Int) -> Body {
  if not @berths.has(corner) { @berths[corner] = @widest_around(@corners.all[corner]) }
  @berths[corner]
}

fn Survey.passings(self) -> List<Passing> {
  legs = @course.legs
  var found = List<Passing>(), station = 0.0, heading = 0.0
  for at, leg in legs {
    heading = heading_of(leg.direction(), heading)
    var near = List<Int>()
    @corners.each_near(@ground, leg, 2 * @wide.radius, index => {
      if @course.is_abreast(at, @corners.all[index].point) { near.push(index) }
    })

    near.sort()
    near.dedup()
    for index in near {
      corner = @corners.all[index]
      offset = leg.offset_from(corner.point.vector())
      is_beyond = (at == 0 and leg.progress(corner.point) <= 0)
        or (at == legs.size - 1 and leg.progress(corner.point) >= leg.progress(leg.to))

      // A corner that's past the end of a leg is on the outside of the turn there.
      is_past = not is_beyond and leg.progress(corner.point) > leg.progress(leg.to)
      is_left = if is_past {
        turn(leg.from, leg.to, legs[at + 1].to) < 0
      } else {
        turn(leg.from, leg.to, corner.point) > 0
      }

      peg = Peg {
        center: corner.point,
        side: if is_left { :left } else { :right },
        body: @body,
        station: station + (corner.point.vector() + offset - leg.from.vector()).length(),
        distance: offset.length(),
        heading,
        is_beyond,
        is_kink: is_kink(corner),
      }

      found.push(Passing { corner: index, offset, peg })
    }

    station += leg.from.distance_to(leg.to)
  }

  found
}

// An exact fit can leave a jog that heads any which way, so that's left out.
fn legs_of(route: [Point]) -> List<Segment> {
  var legs = List<Segment>(), from = route[0]
  for to in route {
    if from.distance_to(to) > hair {
      legs.push(Segment { from, to })
      from = to
    }
  }

  legs
}

// Says whether the route stops getting nearer to a point on this leg.
fn Course.is_abreast(self, at: Int, point: Point) -> Bool {
  leg = @legs[at]
  if leg.progress(point) <= 0 { return at == 0 }
  leg.progress(point) <= leg.progress(leg.to)
    or at == @legs.size - 1
    or @legs[at + 1].progress(point) <= 0
}

// A corner that's behind a wall is no reason to bend. The line of sight may all but run along one
// of the corner's own walls, so those only hide it by their directions.
fn Survey.sees(self, corner: Corner, offset: Vector) -> Bool {
  center = corner.point
  sight = Segment { from: center, to: nearest_point(center.vector() + offset) }
  offset.normalize_or_zero().dot(corner.facing) >= corner.first_wall.dot(corner.facing)
    and not @ground.any_wall_across(sight)
}

fn is_kink(corner: Corner) -> Bool { (corner.first_wall + corner.last_wall).length() < kink }

fn Survey.distance_to_ends(self, point: Point) -> F64 {
  min(point.distance_to(@ends[0]), point.distance_to(@ends[1]))
}

fn Survey.widest_around(self, corner: Corner) -> Body {
  center = corner.point
  var across = 2.0 * min(@wide.orbit(), @distance_to_ends(center))

  // A margin may be far wider than any gap, so this looks nearby first.
  var reach = 0
  while F64(reach) < across {
    reach = min(max(4 * reach, 16 * @body.radius), @wide.orbit_span())
    @ground.each_wall_near(center, reach, at => {
      wall = @ground.walls[at]
      gap = wall.offset_from(center.vector())
      is_square = gap.length() < across and gap.dot(wall.direction()).abs() <= kink * gap.length()
      if is_square and @goes_between(center, nearest_point(center.vector() + gap)) {
        across = gap.length()
      }
    })

    @corners.each_near(@ground, Segment { from: center, to: center }, reach, index => {
      other = @corners.all[index]
      gap = center.distance_to(other.point)
      if gap < across and not is_kink(other) and @goes_between(center, other.point) { across = gap }
    })
  }

  radius = across / 2.0 - F64(allowances.orbit_padding)
  Body { radius: radius.floor().to_int_clamped(@body.radius, @wide.radius) }
}

fn Survey.goes_between(self, from: Point, to: Point) -> Bool {
  gap = Segment { from, to }
  from.distance_to(to) > F64(@body.radius)
    and @course.tree.any_near(gap, 1, at => gap.is_within(@course.legs[at], 1.0))
}
