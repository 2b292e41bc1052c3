// Pulls a route taut around pegs, like a rubber band, and keeps each peg on its own side.
//
// The band starts on the pegs that the route touched, and is laid from one to the next. If it cuts
// into another peg, it's laid around that one first. If it has to bend the wrong way around one, it
// lets go of that.

import math { pi }
import vectors { vec2 }
import ./body { Body, Tangent }
import ./grid { Point, turned_left }
import ./pegs { Peg, heading_of }
import ./search { Bend, angle_noise }

type Hold {
  peg: Peg,
  // The heading by which the band gets to the peg, and its arc around the one before.
  heading: F64,
  bends: List<Bend>,
  // The station of the last peg that this one has swallowed, or else its own.
  until: F64,
}

// A peg that's cut into by no more than this, in ticks, is left alone. In an exact fit, the orbits
// on the two sides overlap by a little less.
const graze = 8.0

// The legs around an arc stay within this many radii of its center.
const bulge = 1.02

// It takes a few steps for each peg, so this many would mean that it's going around in circles.
const steps_per_peg = 50

// The pegs are along a route that was found for `body`. Returns none if the band can't be laid.
pub fn pull_taut(body: Body, wide: Body, start: Point, goal: Point, pegs: [Peg]) -> List<Bend>? {
  (first, last) = (pegs.first() else return [], pegs.last() else return [])
  touched = pegs.filter(peg => {
    not peg.is_beyond and (peg.distance - body.orbit()).abs() <= 2.0 * body.slack()
  })

  // The next peg is the last of these. Each one's heading is roughly the band's on the way to it.
  end = Peg { ..last, center: goal, side: 0.0, heading: touched.last()?.heading else last.heading }
  var ahead = [end] + spaced_out(touched, body).reversed()
  var holds: List<Hold> = [
    Hold { peg: Peg { ..first, center: start, side: 0.0 }, heading: 0.0, bends: [], until: 0.0 },
  ]
  var has_let_go = false
  for _ in 0..steps_per_peg * pegs.size {
    next = ahead.pop() else return holds.flat_map(hold => hold.bends)
    hold = holds[holds.size - 1]

    // If the band has just let go of a peg for this one, then passing it over would bring that
    // back.
    if swallows(hold.peg, next, if replace(edit has_let_go, false) { 0.0 } else { graze }) {
      holds[holds.size - 1].until = next.station
      continue
    }

    if swallows(next, hold.peg) {
      holds.pop()
      has_let_go = true
      ahead.push(Peg { ..next, heading: hold.heading })
      continue
    }

    tangent = body.tangent(hold.peg.pivot(), next.pivot()) else return none
    heading = heading_of(-turned_left(tangent.left), next.heading)
    if hold.peg.side * (heading - hold.heading) < -angle_noise {
      holds.pop()
      has_let_go = true
      ahead.push(Peg { ..next, heading: (hold.heading + heading) / 2.0 })
      continue
    }

    reach = 2.0 * wide.orbit()
    from = pegs.partition_point(peg => peg.station < hold.peg.station - reach)
    near = pegs[from..pegs.partition_point(peg => peg.station <= next.station + reach)]
    if deepest(near, peg => hold.arc_depth(heading, peg)) is some(peg) {
      ahead.push(Peg { ..next, heading })
      ahead.push(Peg {
        ..peg,
        station: peg.station.clamp(hold.until, next.station),
        heading: (hold.heading + hold.heading_toward(peg)) / 2.0,
      })
    } else if deepest(near, peg => hold.leg_depth(tangent, Peg { ..next, heading }, peg))
        is some(peg) {
      ahead.push(Peg { ..next, heading })
      ahead.push(Peg { ..peg, station: peg.station.clamp(hold.until, next.station), heading })
    } else {
      holds.push(Hold {
        peg: next,
        heading,
        bends: hold.bends_to(heading, near),
        until: next.station,
      })
    }
  }

  none
}

// A route touches several of a speck's corners at each waypoint, and a band that went back and
// forth among those would wind around it. So it starts on just one, and finds the others itself.
fn spaced_out(touched: [Peg], body: Body) -> List<Peg> {
  var kept = List<Peg>()
  for peg in touched {
    if kept.last() is some(last) and last.side == peg.side {
      offset = peg.center.vector() - last.center.vector()
      if offset.dot(vec2(peg.heading.cos(), peg.heading.sin())) < body.orbit() { continue }
    }

    kept.push(peg)
  }

  kept
}

fn swallows(outer: Peg, inner: Peg, leeway: F64 = graze) -> Bool {
  outer.side == inner.side
    and outer.side != 0.0
    and outer.center.distance_to(inner.center) + inner.body.orbit() <= outer.body.orbit() + leeway
}

// Says whether there's no way between two pegs that the band would have to go between.
fn shuts(a: Peg, b: Peg) -> Bool {
  a.side * b.side < 0.0
    and a.center.distance_to(b.center) < a.body.orbit() + b.body.orbit() - a.body.slack()
}

fn deepest(pegs: [Peg], depth_of: fn(Peg) -> F64) -> Peg? {
  peg = try pegs.max_by(depth_of)
  if depth_of(peg) > graze { peg } else { none }
}

// Returns the heading that the band would have, going on around this peg, when it faced another.
fn Hold.heading_toward(self, other: Peg) -> F64 {
  offset = other.center.vector() - @peg.center.vector()
  heading_of(turned_left(offset).scale(@peg.side), @heading + @peg.side * pi)
}

// Says whether the band faces a peg as it goes around this one, before it leaves on a heading.
fn Hold.passes(self, leaving: F64, peg: Peg) -> Bool {
  @peg.side * (leaving - @heading_toward(peg)) > 0.0
}

// Returns how far a peg sticks out of the arc around this one.
fn Hold.arc_depth(self, leaving: F64, peg: Peg) -> F64 {
  distance = peg.center.distance_to(@peg.center)
  depth = peg.body.orbit() - (distance - @peg.body.orbit()).abs()
  if peg.side == @peg.side and depth > 0.0 and @passes(leaving, peg) { depth } else { 0.0 }
}

// Returns how far a peg sticks out across the leg to the next one.
fn Hold.leg_depth(self, tangent: Tangent, next: Peg, peg: Peg) -> F64 {
  left = tangent.left
  offset = peg.center.vector() - @peg.center.vector() + left.scale(@peg.pivot().radius)

  // The extra ticks take in a peg that's exactly abreast of an end, which an arc may leave out.
  if tangent.length == 0.0 or not -1.0 < offset.cross(left) < tangent.length + 1.0 { return 0.0 }

  // This is only so of a leg that runs on past the goal, or back past the start, and won't be kept.
  if shuts(@peg, peg) or shuts(peg, next) { return 0.0 }

  // If it seems to be on the wrong side, it may belong to another stretch of a winding route.
  aside = peg.side * offset.dot(left)
  is_here = not peg.is_beyond
    and @until <= peg.station <= next.station
    and (peg.heading - next.heading).abs() < pi / 2.0
  if aside > 0.0 or is_here { peg.body.orbit() - aside } else { 0.0 }
}

// Returns the arc around this peg. Its legs will bulge a little, but not where it's split.
fn Hold.bends_to(self, leaving: F64, pegs: [Peg]) -> List<Bend> {
  Peg { center, side, body, .. } = @peg
  if side == 0.0 { return [] }

  var splits: List<F64> = [@heading, leaving]
  for peg in pegs {
    at = @split_for(peg) else continue
    if side * (leaving - at) <= 0.0 { continue }

    // Just beside another split, they bulge by less than a tick.
    if splits.all(split => (split - at).powi(2) * body.orbit() > 1.0) { splits.push(at) }
  }

  splits.sort_by(split => side * split)
  List.filled_by(splits.size - 1, i => {
    from = vec2(splits[i].sin(), -splits[i].cos()).scale(side)
    Bend { center, body, from, sweep: splits[i + 1] - splits[i] }
  })
}

// Returns the heading at which the arc around this peg is split for another, if it gets so far.
fn Hold.split_for(self, other: Peg) -> F64? {
  offset = other.center.vector() - @peg.center.vector()

  // A post is two pegs. As with no margin, the route touches the line from one to the other.
  if offset.length() > 0.0 and swallows(@peg, other) and swallows(other, @peg) {
    return @heading + @peg.side * (@peg.side * (heading_of(offset, 0.0) - @heading)).floor_mod(pi)
  }

  // The legs mustn't cut into a peg on the other side.
  is_near = offset.length() < bulge * @peg.body.orbit() + other.body.orbit()
  if is_near and other.side != @peg.side and not shuts(@peg, other) {
    @heading_toward(other)
  } else {
    none
  }
}
