// Pulls a route taut around pegs, like a rubber band, and keeps each peg on its own side.
//
// The band starts on the pegs that the route touched, and is laid from one to the next. If it cuts
// into another peg, it's laid around that one first. If it has to bend the wrong way around one, it
// lets go of that.

import math { pi, tau }
import ./body { Body, Tangent }
import ./grid { Point, Vector, turned_left }
import ./pegs { Peg, heading_of }
import ./search { Bend, angle_noise }

// A peg that the band is on, with the tangent and the heading by which it gets there.
type Hold { peg: Peg, tangent: Tangent, heading: F64 }

// A peg that's cut into by no more than this, in ticks, is left alone. In an exact fit, the orbits
// on the two sides overlap by a little less.
const graze = 8.0

const steps_per_peg = 50

// `touched` is how near a peg the route came if it bent around it. Returns none if the band can't
// be laid.
pub fn pull_taut(
  body: Body,
  wide: Body,
  start: Point,
  goal: Point,
  pegs: [Peg],
  touched: F64,
) -> List<Bend>? {
  (first, last) = (pegs.first() else return [], pegs.last() else return [])
  var ahead: List<Peg> = [Peg { ..last, center: goal, side: 0.0 }]
  ahead.append(pegs.filter(peg => peg.distance <= touched).reversed())

  origin = Peg { ..first, center: start, side: 0.0 }
  var holds: List<Hold> = [
    Hold { peg: origin, tangent: Tangent { left: Vector.zero(), length: 0.0 }, heading: 0.0 },
  ]
  for _ in 0..steps_per_peg * pegs.size {
    next = ahead.pop() else return bends_of(holds)
    hold = holds[holds.size - 1]
    tangent = body.tangent(hold.peg.pivot(), next.pivot()) else {
      // Two orbits on the same side have no tangent if one is inside the other.
      if hold.peg.side != next.side or next.side == 0.0 { return none }
      if hold.peg.body.radius < next.body.radius {
        holds.pop()
        ahead.push(next)
      } else {
        holds[holds.size - 1].peg = Peg { ..hold.peg, station: next.station, heading: next.heading }
      }

      continue
    }

    heading = heading_of(-turned_left(tangent.left), (hold.peg.heading + next.heading) / 2.0)
    onward = Hold { peg: next, tangent, heading }
    if hold.sweep_to(onward) < -angle_noise {
      holds.pop()
      ahead.push(next)
      continue
    }

    reach = 2.0 * wide.orbit()
    near = pegs[
      pegs.partition_point(peg => peg.station < hold.peg.station - reach)..pegs.partition_point(
        peg => peg.station <= next.station + reach
      )
    ]
    if deepest(near, peg => hold.arc_depth(onward, peg)) is some(peg) {
      ahead.extend([
        next,
        hold.peg,
        Peg { ..peg, station: hold.peg.station, heading: hold.heading_toward(peg) },
      ])
    } else if deepest(near, peg => hold.leg_depth(onward, peg)) is some(peg) {
      ahead.extend([
        next,
        Peg { ..peg, station: peg.station.clamp(hold.peg.station, next.station), heading },
      ])
    } else {
      holds.push(onward)
    }
  }

  none
}

fn deepest(pegs: [Peg], depth_of: fn(Peg) -> F64) -> Peg? {
  peg = try pegs.max_by(depth_of)
  if depth_of(peg) > graze { peg } else { none }
}

fn Hold.sweep_to(self, next: Hold) -> F64 { @peg.side * (next.heading - @heading) }

// Returns the heading that the band would have, going on around this peg, when it faced another.
fn Hold.heading_toward(self, other: Peg) -> F64 {
  offset = other.center.vector() - @peg.center.vector()
  heading_of(turned_left(offset).scale(@peg.side), @heading + @peg.side * pi)
}

// Returns how far a peg sticks out of the arc that leads on to the next hold.
fn Hold.arc_depth(self, next: Hold, peg: Peg) -> F64 {
  distance = peg.center.distance_to(@peg.center)
  depth = peg.body.orbit() - (distance - @peg.body.orbit()).abs()
  if peg.side != @peg.side or depth <= graze { return 0.0 }
  if @peg.side * (next.heading - @heading_toward(peg)) > 0.0 { depth } else { 0.0 }
}

// Returns how far a peg sticks out across the leg to the next hold.
fn Hold.leg_depth(self, next: Hold, peg: Peg) -> F64 {
  left = next.tangent.left
  offset = peg.center.vector() - @peg.center.vector() + left.scale(@peg.pivot().radius)
  if not 0.0 < offset.cross(left) < next.tangent.length { return 0.0 }

  // If it seems to be on the wrong side, it may belong to another stretch of a winding route.
  aside = peg.side * offset.dot(left)
  is_here = @peg.station <= peg.station <= next.peg.station
    and (peg.heading - next.heading).abs() < pi / 2.0
  if aside > 0.0 or is_here { peg.body.orbit() - aside } else { 0.0 }
}

fn bends_of(holds: [Hold]) -> List<Bend> {
  List.filled_by(holds.size - 2, i => {
    (hold, next) = (holds[i + 1], holds[i + 2])
    Bend {
      center: hold.peg.center,
      body: hold.peg.body,
      from: hold.peg.pivot().toward(hold.tangent),
      sweep: next.heading - hold.heading,
    }
  })
}
