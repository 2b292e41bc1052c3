// How a round character fits among the walls, and how it swings around a corner.

import ./allowances { drift, float_error }
import ./clipping
import ./corners { Corner }
import ./grid { Point, Segment, Vector, max_ticks, nearest_point }
import ./ground { Ground }

// The smallest radius is well above the allowances for rounding.
pub const min_radius = 50
pub type Radius = Int where min_radius <= it <= max_ticks

pub data Body { radius: Radius }

// The radius of the circle that a route follows around a corner.
pub fn Body.orbit(self) -> F64 { F64(@radius + allowances.orbit_padding) }

// How near a wall a route may pass: when it's found, once it's eased for a margin, when it's
// checked, and once its ends are put back.
pub fn Body.clearance(self) -> Int { @radius - allowances.for_search }
pub fn Body.eased_clearance(self) -> Int { @clearance() - allowances.for_easing }
pub fn Body.checked_clearance(self) -> Int { @eased_clearance() - allowances.for_check }
pub fn Body.final_clearance(self) -> Int { @checked_clearance() - allowances.for_nudge }

// The narrowest gap that a route can be sure to get through.
pub fn Body.sure_gap(self) -> Int { 2 * (@radius - drift) }

// A line across a gap that's narrower than this is clear of wherever the body fits, even if its
// ends are rounded.
pub fn Body.shut_gap(self) -> Int { 2 * (@clearance() - drift) }

// Any wall that the body touches is within this distance of its rounded center.
pub fn Body.touching_reach(self) -> Int { @radius + drift }

// Anything that's within two orbits of a corner is within this distance, even if it's rounded.
pub fn Body.orbit_span(self) -> Int { 2 * (@radius + allowances.orbit_padding) + drift }

// A position that's nearer a wall than this can't be rounded to a spot where the body fits.
pub fn Body.buried_within(self) -> Int { @clearance() - allowances.for_rest }

// How much nearer than the orbit a wall may be.
pub fn Body.slack(self) -> F64 { @orbit() - F64(@clearance()) }

pub fn Body.can_walk(self, ground: Ground, from: Point, to: Point) -> Bool {
  ground.is_clear(Segment { from, to }, @clearance())
}

// A doubtful gap is a few ticks too narrow, so it lets some legs through and not others.
pub type Passage = sure | doubtful | blocked

pub fn Body.passage(self, ground: Ground, leg: Segment) -> Passage {
  if ground.is_clear(leg, @sure_gap() / 2) { return :sure }
  if not @can_walk(ground, leg.from, leg.to) { return :blocked }

  // The leg is clear of a gap's near side, so the far side is no farther off than the rest of it.
  reach = @sure_gap() - @clearance() + float_error
  var beside = List<Segment>()
  ground.each_wall_within(leg, reach, at => beside.push(ground.walls[at]))
  is_tight = beside.any(a => beside.any(b => {
    a.is_within(b, F64(@sure_gap())) and not a.is_within(b, F64(2 * @clearance() - float_error))
  }))

  if is_tight { :doubtful } else { :sure }
}

// A point where the body fits, and its triangle.
pub data Spot { point: Point, triangle: Int }

const nudges = [(0, 0), (3, 0), (0, 3), (-3, 0), (0, -3), (2, 2), (-2, 2), (-2, -2), (2, -2)]

// Returns a spot at the point or within 3 ticks of it. A chase asks again from partway along its
// last route, and rounding may put that just too near a wall.
pub fn Body.spot_at(self, ground: Ground, wanted: Point) -> Spot? {
  claim if result is some(spot) { clipping.is_beside(spot.point, wanted) }

  for (dx, dy) in nudges {
    point = Point { x: wanted.x + dx, y: wanted.y + dy }
    if @can_walk(ground, point, point) {
      return Spot { point, triangle: try ground.triangle_at(point) }
    }
  }

  none
}

// Like spot_at, but for a point that the library picks, which needs no nudge.
pub fn Body.spot_exactly_at(self, ground: Ground, point: Point) -> Spot? {
  if not @can_walk(ground, point, point) { return none }
  Spot { point, triangle: try ground.triangle_at(point) }
}

// Returns where the body stands when it's on a corner's orbit, in a direction of length 1.
pub fn Body.on_orbit(self, center: Point, direction: Vector) -> Point {
  nearest_point(center.vector() + direction.scale(@orbit()))
}

// Returns a quick test's limit: the body overlaps a corner's own wall if it stands in a direction
// whose dot product with that wall's is more than this.
pub fn Body.max_lean(self) -> F64 { (1.0 - (F64(@clearance()) / @orbit()).powi(2)).sqrt() }

// Returns the directions in which a wall squeezes a corner's orbit. If the body fits at both ends
// of an arc of the orbit, then it can follow the arc unless that includes one of these.
pub fn Body.pinches(self, ground: Ground, corner: Corner) -> List<Vector> {
  center = corner.point.vector()
  reach = @orbit() + F64(@clearance())
  var found = List<Vector>()
  ground.each_wall_near(corner.point, 2 * @radius, at => {
    wall = ground.walls[at]
    nearest = wall.offset_from(center)
    if nearest.length() > @slack() {
      if nearest.length() < reach { found.push(nearest) }
    } else {
      // This wall all but touches the corner, so what matters is where it heads from there.
      for end in [wall.from, wall.to] {
        offset = end.vector() - center
        if offset.length() > @slack() {
          found.push(nearest.mix(offset, min(@orbit() / (offset - nearest).length(), 1.0)))
        }
      }
    }
  })

  found
}

// A circle that a route goes around. The radius is positive for a left turn, negative for a right
// turn, and 0 for a point that the route starts or ends at.
pub data Pivot { center: Point, radius: F64 }

// A straight line that leaves one pivot and meets another without a kink. `left` has length 1, and
// points to the left of the direction of travel.
pub data Tangent { left: Vector, length: F64 }

// If the circles overlap by no more than the slack, they're taken to touch.
pub fn Body.tangent(self, from: Pivot, to: Pivot) -> Tangent? {
  between = to.center.vector() - from.center.vector()
  shift = to.radius - from.radius
  squared = between.length_squared()
  if squared > shift * shift {
    length = (squared - shift * shift).sqrt()
    left = (grid.turned_left(between).scale(length) + between.scale(shift)).scale(1.0 / squared)
    return Tangent { left, length }
  }

  distance = squared.sqrt()
  if distance == 0.0 or distance < shift.abs() - @slack() { return none }
  Tangent { left: between.scale(shift.sign() / distance), length: 0.0 }
}

// Returns the direction from the pivot's center to where the tangent touches it.
pub fn Pivot.toward(self, tangent: Tangent) -> Vector { tangent.left.scale(-@radius.sign()) }

pub fn Pivot.contact(self, tangent: Tangent) -> Point {
  nearest_point(@center.vector() - tangent.left.scale(@radius))
}
