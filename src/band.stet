// Pulls a route taut around pegs, like a rubber band, and keeps each peg on its own side.
//
// The band starts on the pegs that the route touched, and is laid from one to the next. If it cuts
// into another peg, it's laid around that one first. If it has to bend the wrong way around one, it
// lets go of that.

import math { pi }
import vectors { vec2 }
import ./body { Body, Pivot, Tangent }
import ./grid { Point, turned_left }
import ./pegs { Peg, heading_of }
import ./search { Bend, angle_noise }

// A peg that's cut into by no more than this, in ticks, is left alone. In an exact fit, the orbits
// on the two sides overlap by a little less.
const graze = 8.0

// The legs around an arc stay within this many radii of its center.
const bulge = 1.02

// It takes a few moves for each peg, so this many would mean that it's going around in circles.
const moves_per_peg = 50

// What the band is laid on. The ends are the route's start and its goal.
type Anchor = end(Point) | peg(Peg)

// An anchor that the band has yet to get to.
type Target {
  anchor: Anchor,
  // Where along the route the band takes it, which may not be where the route itself passes it.
  station: F64,
  // Roughly the band's heading on the way to it, which settles how many whole turns that has.
  rough_heading: F64,
  // It's passed over if it sticks out of the peg before it by no more than this.
  leeway: F64 = graze,
}

// An anchor that the band is on.
type Hold {
  anchor: Anchor,
  station: F64,
  // The station of the last target that was passed over from here, or else its own.
  until: F64,
  // The heading by which the band gets here, and its arc around the anchor before.
  heading: F64,
  bends: List<Bend>,
}

type Band {
  body: Body,
  wide: Body,
  pegs: [Peg],
  holds: List<Hold>,
  // The next is the last of these.
  targets: List<Target>,
}

// What the band does about its next target.
type Move =
  // The target is inside the peg that the band is on.
  | pass_over
  // It lets go of that peg, and will try again from the one before, by roughly this heading.
  | let_go(F64)
  // It cuts into another peg on the way, when it leaves by this heading, so that peg comes first.
  | take_up(F64, Target)
  | lay(Hold)

// The pegs are along a route that was found for `body`. Returns none if the band can't be laid.
pub fn pull_taut(body: Body, wide: Body, start: Point, goal: Point, pegs: [Peg]) -> List<Bend>? {
  if pegs.is_empty() { return [] }

  var band = Band(body, wide, start, goal, pegs)
  for _ in 0..moves_per_peg * pegs.size {
    next = band.targets.pop() else return band.holds.flat_map(hold => hold.bends)
    match try band.move_toward(next) {
      :pass_over => band.holds[band.holds.size - 1].until = next.station
      :let_go(heading) => band.let_go(next, heading)
      :take_up(heading, first) => band.take_up(first, next, heading)
      :lay(hold) => band.holds.push(hold)
    }
  }

  none
}

fn Band.new(body: Body, wide: Body, start: Point, goal: Point, pegs: [Peg]) -> Band {
  (first, last) = (pegs[0], pegs[pegs.size - 1])
  touched = pegs.filter(peg => {
    not peg.is_beyond and (peg.distance - body.orbit()).abs() <= 2.0 * body.slack()
  })

  var targets = spaced_out(touched, body).map(peg => {
    Target { anchor: :peg(peg), station: peg.station, rough_heading: peg.heading }
  })

  rough_heading = touched.last()?.heading else last.heading
  targets.push(Target { anchor: :end(goal), station: last.station, rough_heading })
  targets.reverse()

  hold = Hold { anchor: :end(start), station: first.station, until: 0.0, heading: 0.0, bends: [] }
  Band { body, wide, pegs, holds: [hold], targets }
}

// A route touches several of a speck's corners at each waypoint, and a band that went back and
// forth among those would wind around it. So it starts on just one, and finds the others itself.
fn spaced_out(touched: [Peg], body: Body) -> List<Peg> {
  var kept = List<Peg>()
  for peg in touched {
    if kept.last() is some(last) and last.side == peg.side {
      offset = peg.center.vector() - last.center.vector()
      if offset.dot(vec2(peg.heading.cos(), peg.heading.sin())) < body.orbit() { continue }
    }

    kept.push(peg)
  }

  kept
}

// Returns none if there's no tangent from the last hold to the target.
fn Band.move_toward(self, next: Target) -> Move? {
  hold = @holds[@holds.size - 1]
  if hold.anchor is :peg(held) and next.anchor is :peg(ahead) {
    if swallows(held, ahead, next.leeway) { return :pass_over }
    if swallows(ahead, held) { return :let_go(hold.heading) }
  }

  pivot = hold.anchor.pivot()
  tangent = try @body.tangent(pivot, next.anchor.pivot())
  heading = heading_of(-turned_left(tangent.left), next.rough_heading)
  arc = hold.arc_to(heading)
  if arc is some(turning) and turning.is_backward() {
    return :let_go((hold.heading + heading) / 2.0)
  }

  near = @pegs_between(hold.station, next.station)
  if arc is some(turning) and deepest(near, peg => turning.depth_of(peg)) is some(peg) {
    halfway = (hold.heading + turning.heading_toward(peg)) / 2.0
    return :take_up(heading, hold.target_before(next, peg, halfway))
  }

  leg = Leg { from: hold, to: next, pivot, tangent, heading }
  if deepest(near, peg => leg.depth_of(peg)) is some(peg) {
    return :take_up(heading, hold.target_before(next, peg, heading))
  }

  bends = arc.map(turning => turning.bends(near)) else []
  :lay(Hold { anchor: next.anchor, station: next.station, until: next.station, heading, bends })
}

// Passing the target over would only bring back the peg that was let go for it, so it gets no
// leeway.
fn Band.let_go(edit self, next: Target, rough_heading: F64) {
  @holds.pop()
  @targets.push(Target { ..next, rough_heading, leeway: 0.0 })
}

fn Band.take_up(edit self, first: Target, next: Target, rough_heading: F64) {
  @targets.push(Target { ..next, rough_heading, leeway: graze })
  @targets.push(first)
}

// Returns the pegs that could be in the band's way between two stations.
fn Band.pegs_between(self, from: F64, to: F64) -> [Peg] {
  reach = 2.0 * @wide.orbit()
  first = @pegs.partition_point(peg => peg.station < from - reach)
  @pegs[first..@pegs.partition_point(peg => peg.station <= to + reach)]
}

fn Anchor.pivot(self) -> Pivot {
  match self {
    :end(center) => Pivot { center, radius: 0.0 }
    :peg(peg) => peg.pivot()
  }
}

fn swallows(outer: Peg, inner: Peg, leeway: F64 = graze) -> Bool {
  outer.side == inner.side
    and outer.center.distance_to(inner.center) + inner.body.orbit() <= outer.body.orbit() + leeway
}

// Says whether there's no way between two pegs that the band would have to go between.
fn shuts(a: Peg, b: Peg) -> Bool {
  a.side != b.side
    and a.center.distance_to(b.center) < a.body.orbit() + b.body.orbit() - a.body.slack()
}

fn deepest(pegs: [Peg], depth_of: fn(Peg) -> F64) -> Peg? {
  peg = try pegs.max_by(depth_of)
  if depth_of(peg) > graze { peg } else { none }
}

// Makes a target of a peg that's in the way from here to the next one.
fn Hold.target_before(self, next: Target, peg: Peg, rough_heading: F64) -> Target {
  Target { anchor: :peg(peg), station: peg.station.clamp(@until, next.station), rough_heading }
}

// The band's straight run from a hold, whose pivot this is, to the next target.
type Leg { from: read Hold, to: read Target, pivot: Pivot, tangent: Tangent, heading: F64 }

// Returns how far a peg sticks out across the leg.
fn Leg.depth_of(self, peg: Peg) -> F64 {
  Tangent { left, length } = @tangent
  offset = peg.center.vector() - @pivot.center.vector() + left.scale(@pivot.radius)

  // The extra ticks take in a peg that's exactly abreast of an end, which an arc may leave out.
  if length == 0.0 or not -1.0 < offset.cross(left) < length + 1.0 { return 0.0 }

  // This is only so of a leg that runs on past the goal, or back past the start, and won't be kept.
  if @from.anchor is :peg(held) and shuts(held, peg) { return 0.0 }
  if @to.anchor is :peg(ahead) and shuts(peg, ahead) { return 0.0 }

  // If it seems to be on the wrong side, it may belong to another stretch of a winding route.
  aside = peg.side.sign * offset.dot(left)
  is_here = not peg.is_beyond
    and @from.until <= peg.station <= @to.station
    and (peg.heading - @heading).abs() < pi / 2.0
  if aside > 0.0 or is_here { peg.body.orbit() - aside } else { 0.0 }
}

// The band's turn around a peg, from the heading that it arrives by to the one that it leaves by.
type Arc { peg: Peg, arriving: F64, leaving: F64 }

// The band has no arc around an end.
fn Hold.arc_to(self, leaving: F64) -> Arc? {
  :peg(peg) = @anchor else return none
  Arc { peg, arriving: @heading, leaving }
}

// Returns how much farther the band turns after it has a given heading.
fn Arc.turn_after(self, heading: F64) -> F64 { @peg.side.sign * (@leaving - heading) }

fn Arc.is_backward(self) -> Bool { @turn_after(@arriving) < -angle_noise }

// Returns the heading that the band would have, going on around this peg, when it faced another.
fn Arc.heading_toward(self, other: Peg) -> F64 {
  (offset, sign) = (other.center.vector() - @peg.center.vector(), @peg.side.sign)
  heading_of(turned_left(offset).scale(sign), @arriving + sign * pi)
}

// Returns how far another peg sticks out of the arc.
fn Arc.depth_of(self, other: Peg) -> F64 {
  if other.side != @peg.side { return 0.0 }

  distance = other.center.distance_to(@peg.center)
  depth = other.body.orbit() - (distance - @peg.body.orbit()).abs()
  if depth > 0.0 and @turn_after(@heading_toward(other)) > 0.0 { depth } else { 0.0 }
}

// Splits the arc into bends. Their legs will bulge a little, but not where it's split.
fn Arc.bends(self, pegs: [Peg]) -> List<Bend> {
  Peg { center, side, body, .. } = @peg
  var splits: List<F64> = [@arriving, @leaving]
  for peg in pegs {
    at = @split_for(peg) else continue
    if @turn_after(at) <= 0.0 { continue }

    // Just beside another split, they bulge by less than a tick.
    if splits.all(split => (split - at).powi(2) * body.orbit() > 1.0) { splits.push(at) }
  }

  splits.sort_by(split => side.sign * split)
  List.filled_by(splits.size - 1, i => {
    from = vec2(splits[i].sin(), -splits[i].cos()).scale(side.sign)
    Bend { center, body, from, sweep: splits[i + 1] - splits[i] }
  })
}

// Returns the heading at which the arc is split for another peg, if it gets so far.
fn Arc.split_for(self, other: Peg) -> F64? {
  (offset, sign) = (other.center.vector() - @peg.center.vector(), @peg.side.sign)

  // A post is two pegs. As with no margin, the route touches the line from one to the other.
  if offset.length() > 0.0 and swallows(@peg, other) and swallows(other, @peg) {
    return @arriving + sign * (sign * (heading_of(offset, 0.0) - @arriving)).floor_mod(pi)
  }

  // The legs mustn't cut into a peg on the other side.
  is_near = offset.length() < bulge * @peg.body.orbit() + other.body.orbit()
  if is_near and other.side != @peg.side and not shuts(@peg, other) {
    @heading_toward(other)
  } else {
    none
  }
}
