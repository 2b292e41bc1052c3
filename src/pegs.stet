// The corners beside a route, and how wide a berth each can be given without shutting the way.
//
// A circle around a corner can only shut the way if it covers one of the route's ends, or meets
// something that's on the route's other side. So each stops at the ends, and halfway across every
// gap that the route goes through.

import math { tau }
import ./body { Body, Pivot }
import ./box_tree { BoxTree }
import ./corners { Corner, Corners }
import ./grid { Point, Segment, Vector, nearest_point, turn }
import ./ground { Ground }

// A corner that a route passes, once for each time that it does.
pub data Peg {
  center: Point,
  // 1 if it's on the route's left, and -1 if it's on the right.
  side: F64,
  // The body whose orbit is the berth.
  body: Body,
  // How far along the route it's passed, at what distance, and which way the route then heads.
  station: F64,
  distance: F64,
  heading: F64,
  // Whether it's behind the start or past the goal. It then has a peg for either side.
  is_beyond: Bool,
  is_kink: Bool,
}

pub fn Peg.pivot(self) -> Pivot { Pivot { center: @center, radius: @side * @body.orbit() } }

// A heading is an angle that counts whole turns too. This returns the one that's nearest `about`.
pub fn heading_of(direction: Vector, about: F64) -> F64 {
  angle = direction.y.atan2(direction.x)
  angle + tau * ((about - angle) / tau).round()
}

// Less than this, in ticks, may be just rounding.
const hair = 20.0

// Rounding can bend a straight wall by this angle. That's no corner to the eye.
const kink = 0.000_1

type Survey {
  ground: read Ground,
  corners: read Corners,
  body: Body,
  wide: Body,
  legs: List<Segment>,
  leg_tree: BoxTree,
}

// Returns the pegs in the order that they're passed. Each has a body from `body` up to `wide`.
pub fn pegs_along(
  ground: Ground,
  corners: Corners,
  body: Body,
  wide: Body,
  route: [Point],
) -> List<Peg> {
  legs = legs_of(route)
  leg_tree = BoxTree(legs.map(leg => leg.bounds()))
  survey = Survey { ground, corners, body, wide, legs, leg_tree }

  var pegs = List<Peg>(), bodies = Map<Int, Body>(), station = 0.0, heading = 0.0
  for at, leg in legs {
    heading = heading_of(leg.direction(), heading)
    var near = List<Int>()
    corners.each_near(ground, leg, 2 * wide.radius, index => {
      if survey.is_abreast(at, corners.all[index].point) { near.push(index) }
    })

    near.sort()
    near.dedup()
    for index in near {
      corner = corners.all[index]
      offset = leg.offset_from(corner.point.vector())
      if not survey.sees(corner, offset) { continue }

      is_beyond = (at == 0 and leg.progress(corner.point) <= 0)
        or (at == legs.size - 1 and leg.progress(corner.point) >= leg.progress(leg.to))

      // A corner that's past the end of a leg is on the outside of the turn there.
      is_past = not is_beyond and leg.progress(corner.point) > leg.progress(leg.to)
      is_left = if is_past {
        turn(leg.from, leg.to, legs[at + 1].to) < 0
      } else {
        turn(leg.from, leg.to, corner.point) > 0
      }

      peg = Peg {
        center: corner.point,
        side: if is_left { 1.0 } else { -1.0 },
        body: bodies.get_or_insert_by(index, () => survey.widest_around(corner, route)),
        station: station + (corner.point.vector() + offset - leg.from.vector()).length(),
        distance: offset.length(),
        heading,
        is_beyond,
        is_kink: is_kink(corner),
      }

      pegs.push(peg)
      if is_beyond { pegs.push(Peg { ..peg, side: -peg.side }) }
    }

    station += leg.from.distance_to(leg.to)
  }

  pegs.sorted_by(peg => peg.station)
}

// An exact fit can leave a jog that heads any which way, so that's left out.
fn legs_of(route: [Point]) -> List<Segment> {
  var legs = List<Segment>(), from = route[0]
  for to in route {
    if from.distance_to(to) > hair {
      legs.push(Segment { from, to })
      from = to
    }
  }

  legs
}

// Says whether the route stops getting nearer to a point on this leg.
fn Survey.is_abreast(self, at: Int, point: Point) -> Bool {
  leg = @legs[at]
  if leg.progress(point) <= 0 { return at == 0 }
  leg.progress(point) <= leg.progress(leg.to)
    or at == @legs.size - 1
    or @legs[at + 1].progress(point) <= 0
}

// A corner that's behind a wall is no reason to bend.
fn Survey.sees(self, corner: Corner, offset: Vector) -> Bool {
  (center, direction) = (corner.point.vector(), offset.normalize_or_zero())
  sight = Segment {
    from: nearest_point(center + direction.scale(hair)),
    to: nearest_point(center + offset),
  }

  direction.dot(corner.facing) >= corner.first_wall.dot(corner.facing)
    and @ground.is_clear(sight, 1)
}

fn is_kink(corner: Corner) -> Bool { (corner.first_wall + corner.last_wall).length() < kink }

fn Survey.widest_around(self, corner: Corner, route: [Point]) -> Body {
  center = corner.point
  to_ends = min(center.distance_to(route[0]), center.distance_to(route[route.size - 1]))
  var across = 2.0 * min(@wide.orbit(), to_ends)

  // A margin may be far wider than any gap, so this looks nearby first.
  var reach = 0
  while F64(reach) < across {
    reach = min(max(4 * reach, 16 * @body.radius), 2 * @wide.radius + 8)
    @ground.each_wall_near(center, reach, at => {
      wall = @ground.walls[at]
      gap = wall.offset_from(center.vector())
      is_square = gap.length() < across and gap.dot(wall.direction()).abs() <= kink * gap.length()
      if is_square and @goes_between(center, nearest_point(center.vector() + gap)) {
        across = gap.length()
      }
    })

    @corners.each_near(@ground, Segment { from: center, to: center }, reach, index => {
      other = @corners.all[index]
      gap = center.distance_to(other.point)
      if gap < across and not is_kink(other) and @goes_between(center, other.point) { across = gap }
    })
  }

  radius = across / 2.0 - (@body.orbit() - F64(@body.radius))
  Body { radius: radius.floor().to_int_clamped(@body.radius, @wide.radius) }
}

fn Survey.goes_between(self, from: Point, to: Point) -> Bool {
  gap = Segment { from, to }
  from.distance_to(to) > F64(@body.radius)
    and @leg_tree.any_near(gap, 1, at => gap.is_within(@legs[at], 1.0))
}
