// Finds the shortest way for a body.
//
// That's always made of arcs around corners and the tangents between them, so this is an A* search
// whose steps are those tangents. The triangulation says which corners are in sight of each other.
// Searching the triangles themselves would be quicker, but a chain of triangles that are each wide
// enough may have no way through it, and its taut path may clip a corner from outside the chain.
//
// The plain search, which is here, tries a leg to every corner in sight. If that takes too long, it
// stops, and the one in long_search.stet carries on from there.

part long_search

import ./body { Body, Passage, Pivot, Spot, Tangent }
import ./corners { Corner, Corners, Gaze, Window }
import ./grid { Bounds, Point, Segment, Turn, Vector, nearest_point, turned_left }
import ./ground { Ground }
import ./rings { Rings }

// An arc of a body's orbit around a corner. It starts in the direction `from`, and `sweep` is its
// angle, which is positive for a left turn.
pub data Bend { center: Point, body: Body, from: Vector, sweep: F64 }

// Where a way may end. Its last leg heads for the spot, and stops `short_by` before it, so an end
// is either the spot itself or anywhere on a circle around it.
pub data End { spot: Spot, short_by: Int = 0 }

pub data Way { bends: List<Bend>, end: Point }

// Where a leg starts or ends.
type Stop = start | end(u32) | corner(u32, Turn)

// A tangent that the route might follow. The angles say where it touches its corners. `cost` is the
// shortest way found to its far end, which gets there from the leg `previous`.
type Leg {
  from: Stop,
  to: Stop,
  tangent: Tangent,
  angle: F64,
  end_angle: F64,
  cost: F64 = F64.infinity(),
  previous: u32? = none,
  is_tried: Bool = false,
}

// What's known of a corner that the search has reached. All angles are measured counterclockwise
// from the way that the corner faces.
type Visit { corner: u32, pinches: List<F64>, arrivals: List<Arrival>, legs: List<u32> = [] }

// A leg that's clear, and the point where it meets its corner's orbit.
type Arrival { leg: u32, corner: u32, point: Point, angle: F64, turn: Turn, cost: F64 }

// The legs that may leave a visited corner after one kind of turn, for corners and ends in sight.
type Fan { visit: u32, leaving: Turn, corners: List<Int>, ends: List<Stop> }

fn Fan.effort(self) -> Int { Turn.all.size * @corners.size + @ends.size }

// How much a search has done so far, and from how many corners. One unit of effort is about the
// time that it takes to try a tangent.
pub data Work { effort: Int, corners: Int }

// A plain search only follows legs.
type Step = follow(u32) | look_farther(u32)

// No way that depends on the step is shorter than its estimate.
type Candidate { estimate: F64, step: Step }

// Rounding can turn an arc of nothing, between corners that are in line, into one this far
// backward.
pub const angle_noise = 1e-9

// Arrivals whose angles differ by less than this are at the same place on an orbit. If one beats
// another that's just behind it, it has to be able to leave by all of that one's legs, and each of
// those is then farther backward by so much. So this is a small part of `angle_noise`.
const same_angle = angle_noise / 100.0

// Costs that differ by less than this, in ticks, are a tie.
const cost_noise = 0.01

// A way that's shorter by this much, in ticks, isn't just so by rounding.
const clear_lead = 100.0

// In the open, trying every corner takes time that grows with the square of their number. So the
// search spends about a tenth of its time looking for a ring of walls that would let it give up.
const effort_per_comparison = 24

type Search {
  ground: read Ground,
  corners: read Corners,
  body: Body,
  max_lean: F64,
  start: Point,
  ends: List<End>,
  around_ends: Bounds,
  // For each end, the corners that it sees.
  in_sight: List<Set<Int>>,
  rings: Rings,
  legs: List<Leg> = [],
  effort: Int = 0,
  // These are added to `legs` before the next step is taken.
  fans: Deque<Fan> = Deque(),
  queue: Heap<Candidate> = Heap(),
  // That of the step that's being taken. It only grows, apart from rounding.
  estimate: F64 = 0.0,
  visits: List<Visit> = [],
  // For each corner, its position in `visits`.
  visit_of: List<u32?>,
}

// Returns the shortest way to the goal or any of the other ends. If there's no way to the goal, it
// may return none without trying those. It asks `should_stop` before each step, and returns none if
// that's true. It becomes a long search when its effort gets to `long_after`, since putting off
// looks only pays in a search that's as long as that.
pub fn find_way(
  ground: Ground,
  corners: Corners,
  body: Body,
  start: Spot,
  goal: Spot,
  others: [End],
  should_stop: fn(Work) -> Bool,
  long_after: Int = 200_000,
) -> Way? {
  claim if others.is_empty() and result is some(way) { way.end == goal.point }

  straight = nearest_end(start.point, goal.point, others)
  if body.can_walk(ground, start.point, straight) { return Way { bends: [], end: straight } }

  // The search would have to try every corner that it can reach before it gave up.
  if not ground.may_connect(start.triangle, goal.triangle, 2 * body.clearance()) { return none }

  var ends: List<End> = [End { spot: goal }], around_ends = goal.point.bounds()
  for end in others {
    ends.push(end)
    around_ends = around_ends.joined(end.spot.point.bounds().grown(end.short_by))
  }

  var search = Search {
    ground,
    corners,
    body,
    max_lean: body.max_lean(),
    start: start.point,
    in_sight: ends.map(end => Set.of(corners.seen_from(ground, end.spot.point, end.spot.triangle))),
    ends,
    around_ends,
    rings: Rings(ground, body, start.point, goal.point),
    visit_of: List.filled(corners.all.size, none),
  }

  for corner in corners.seen_from(ground, start.point, start.triangle) {
    for turn in Turn.all { search.set_out(:corner(u32(corner), turn)) }
  }

  if not others.is_empty() {
    for end in 0..search.ends.size { search.set_out(:end(u32(end))) }
  }

  last = match search.run(long_after, should_stop) {
    :found(leg) => leg
    :no_way => return none
    :too_long => try finish_long_search(edit search, should_stop)
  }

  end = if others.is_empty() { goal.point } else { search.end_of(search.legs[last]) }
  Way { bends: search.bends_before(last), end }
}

// Returns where the shortest way would end if there were no walls.
pub fn nearest_end(start: Point, goal: Point, others: [End]) -> Point {
  claim if others.is_empty() { result == goal }

  var nearest = goal
  for end in others {
    point = end.reached_along(Segment { from: start, to: end.spot.point }.direction())
    if point.distance_to(start) < nearest.distance_to(start) { nearest = point }
  }

  nearest
}

fn End.reached_along(self, direction: Vector) -> Point {
  nearest_point(@spot.point.vector() - direction.scale(F64(@short_by)))
}

// The leg that's found is the one that reaches an end.
type Outcome = found(u32) | no_way | too_long

// Runs the plain search, and stops before its effort would get to `long_after`.
fn Search.run(edit self, long_after: Int, should_stop: fn(Work) -> Bool) -> Outcome {
  while @effort + (@fans.first().map(fan => fan.effort()) else 0) < long_after {
    if @fans.pop_front() is some(fan) {
      @add_legs(fan, beats_onward)
      continue
    }

    step = @next_step(should_stop) else return :no_way
    :follow(leg) = step else panic("a plain search has put off a look")
    if @follow(leg) { return :found(leg) }
  }

  :too_long
}

// Returns true if the leg gets to an end. Most legs are never needed, so whether one is clear of
// the walls isn't tested until now.
fn Search.follow(edit self, leg: u32) -> Bool {
  line = @try_leg(leg, beats_onward) else return false
  if not @body.can_walk(@ground, line.from, line.to) { return false }

  arrival = @arrival_by(leg, line.to) else return true
  if @visit_of[arrival.corner] is some(visit) {
    @go_around(visit, arrival, beats_onward)
  } else {
    corner = @corners.all[arrival.corner]
    seen = @corners.seen_from(@ground, corner.point, corner.triangle)
    @fan_out(@add_visit(arrival), seen, @ends_seen_from(arrival.corner))
  }

  false
}

// Returns none if there's no way, or if the search is told to stop.
fn Search.next_step(edit self, should_stop: fn(Work) -> Bool) -> Step? {
  candidate = try @queue.pop(is_better)
  if @rings.find_cut(@effort / effort_per_comparison) { return none }
  if should_stop(Work { effort: @effort, corners: @visits.size }) { return none }

  @estimate = candidate.estimate
  candidate.step
}

fn is_better(a: Candidate, b: Candidate) -> Bool { a.estimate < b.estimate }

// Marks a leg as tried, and returns its line, unless it was tried before or is beaten.
fn Search.try_leg(edit self, at: u32, beats: fn(Search, Arrival, Leg) -> Bool) -> Segment? {
  if replace(edit @legs[at].is_tried, true) { return none }

  leg = @legs[at]
  if @is_beaten(leg, beats) { none } else { @line_of(leg) }
}

// Returns none if the leg goes to an end, and not to a corner.
fn Search.arrival_by(self, at: u32, point: Point) -> Arrival? {
  leg = @legs[at]
  :corner(corner, turn) = leg.to else return none
  Arrival { leg: at, corner, point, angle: leg.end_angle, turn, cost: leg.cost }
}

// Offers each leg that can be reached by following a corner's orbit onward from an arrival.
fn Search.go_around(edit self, at: u32, arrival: Arrival, beats: fn(Search, Arrival, Leg) -> Bool) {
  @visits[at].arrivals.push(arrival)
  for i in 0..@visits[at].legs.size {
    next = @visits[at].legs[i]
    if @legs[next].is_tried { continue }

    leg = @continued(@visits[at], arrival, @legs[next]) else continue
    if not @is_beaten(leg, beats) {
      @legs[next] = leg
      @offer(next)
    }
  }
}

// Returns a leg as it's reached from an arrival, if it can be, and that's the best way yet.
fn Search.continued(self, visit: Visit, arrival: Arrival, leg: Leg) -> Leg? {
  if leg.from != :corner(visit.corner, arrival.turn) { return none }

  sweep = arrival.turn.sign * (leg.angle - arrival.angle)
  if sweep < -angle_noise or not visit.is_open(arrival.angle, leg.angle) { return none }

  cost = arrival.cost + sweep.abs() * @body.orbit() + leg.tangent.length
  if cost < leg.cost { Leg { ..leg, cost, previous: arrival.leg } } else { none }
}

fn Search.offer(edit self, at: u32) {
  leg = @legs[at]
  remaining = @around_ends.distance_to(@pivot(leg.to).contact(leg.tangent))
  @queue.push(Candidate { estimate: leg.cost + remaining, step: :follow(at) }, is_better)
}

// Says whether a leg is of no use, because an earlier arrival at its corner `beats` it, and can go
// around the orbit to its end.
fn Search.is_beaten(self, leg: Leg, beats: fn(Search, Arrival, Leg) -> Bool) -> Bool {
  :corner(corner, _) = leg.to else return false
  visit = @visits[@visit_of[corner] else return false]
  visit.arrivals.any(earlier => {
    beats(self, earlier, leg) and visit.is_open(earlier.angle, leg.end_angle)
  })
}

// Says whether an arrival gets to a leg's end as cheaply, by going on in the way that both turn.
fn beats_onward(search: Search, earlier: Arrival, leg: Leg) -> Bool {
  leg.to is :corner(_, turn)
    and turn == earlier.turn
    and turn.sign * (leg.end_angle - earlier.angle) >= -same_angle
    and search.lead_of(earlier, leg) >= -cost_noise
}

// Returns how much shorter it is to get to a leg's end by going around the orbit from an arrival.
fn Search.lead_of(self, earlier: Arrival, leg: Leg) -> F64 {
  leg.cost - (earlier.cost + (leg.end_angle - earlier.angle).abs() * @body.orbit())
}

fn Visit.is_open(self, from: F64, to: F64) -> Bool {
  not @pinches.any(pinch => min(from, to) <= pinch <= max(from, to))
}

fn Search.set_out(edit self, to: Stop) {
  @effort += 1
  leg = @leg_between(:start, to) else return
  @legs.push(Leg { ..leg, cost: leg.tangent.length })
  @offer(u32(@legs.size - 1))
}

// Records the first arrival at a corner, and returns the visit's position in `visits`.
fn Search.add_visit(edit self, arrival: Arrival) -> u32 {
  (corner, at) = (@corners.all[arrival.corner], u32(@visits.size))
  pinches = @body.pinches(@ground, corner).map(pinch => angle_from_facing(corner, pinch))
  @visit_of[arrival.corner] = at
  @visits.push(Visit { corner: arrival.corner, pinches, arrivals: [arrival] })
  at
}

fn Search.ends_seen_from(self, corner: u32) -> List<Stop> {
  var ends = List<Stop>()
  for end, in_sight in @in_sight {
    if in_sight.has(corner) { ends.push(:end(u32(end))) }
  }

  ends
}

fn Search.fan_out(edit self, visit: u32, take corners: List<Int>, take ends: List<Stop>) {
  @fans.push_back(Fan { visit, leaving: :left, corners, ends })
  @fans.push_back(Fan { visit, leaving: :right, corners, ends })
}

fn Search.add_legs(edit self, fan: Fan, beats: fn(Search, Arrival, Leg) -> Bool) {
  @effort += fan.effort()
  index = @visits[fan.visit].corner
  (eye, from) = (@corners.all[index].point.vector(), Stop.corner(index, fan.leaving))
  for other in fan.corners {
    line = @corners.all[other].point.vector() - eye
    if @runs_into_walls(index, fan.leaving, line) { continue }
    for turn in Turn.all {
      if @runs_into_walls(other, turn, line) { continue }
      @add_leg(fan.visit, from, :corner(u32(other), turn), beats)
    }
  }

  for end in fan.ends { @add_leg(fan.visit, from, end, beats) }
}

// Rules out most of the tangents that avoids_own_walls would, from just the line between corners.
fn Search.runs_into_walls(self, index: Int, turn: Turn, line: Vector) -> Bool {
  corner = @corners.all[index]
  limit = 3.0 * @body.orbit() + @max_lean * (line.x.abs() + line.y.abs())
  max(turn.sign * corner.first_wall.cross(line), turn.sign * corner.last_wall.cross(line)) > limit
}

fn Search.add_leg(
  edit self,
  at: u32,
  from: Stop,
  to: Stop,
  beats: fn(Search, Arrival, Leg) -> Bool,
) {
  var leg = @leg_between(from, to) else return
  for arrival in @visits[at].arrivals { leg = @continued(@visits[at], arrival, leg) else continue }

  // Most legs are beaten already, however they're reached, and would only fill memory.
  later = @least_new_cost(@pivot(from).contact(leg.tangent)) + leg.tangent.length
  if @is_beaten(Leg { ..leg, cost: min(leg.cost, later) }, beats) { return }

  @visits[at].legs.push(u32(@legs.size))
  @legs.push(leg)
  if leg.cost.is_finite() and not @is_beaten(leg, beats) { @offer(u32(@legs.size - 1)) }
}

// No way to a point that's yet to be found is shorter than this.
fn Search.least_new_cost(self, point: Point) -> F64 {
  @estimate - @around_ends.distance_to(point) - clear_lead
}

fn Search.leg_between(self, from: Stop, to: Stop) -> Leg? {
  var tangent = try @body.tangent(@pivot(from), @pivot(to))
  if to is :end(end) {
    tangent.length -= F64(@ends[end].short_by)
    if tangent.length < 0.0 { return none }
  }

  if not @avoids_own_walls(from, tangent) or not @avoids_own_walls(to, tangent) { return none }
  Leg { from, to, tangent, angle: @angle_at(from, tangent), end_angle: @angle_at(to, tangent) }
}

fn Search.avoids_own_walls(self, stop: Stop, tangent: Tangent) -> Bool {
  :corner(index, _) = stop else return true
  corner = @corners.all[index]
  direction = @pivot(stop).toward(tangent)
  direction.dot(corner.first_wall) <= @max_lean
    and direction.dot(corner.last_wall) <= @max_lean
    and direction.dot(corner.facing) >= -@max_lean
}

fn Search.pivot(self, stop: Stop) -> Pivot {
  match stop {
    :start => Pivot { center: @start, radius: 0.0 }
    :end(at) => Pivot { center: @ends[at].spot.point, radius: 0.0 }
    :corner(at, turn) => Pivot { center: @corners.all[at].point, radius: turn.sign * @body.orbit() }
  }
}

fn Search.line_of(self, leg: Leg) -> Segment {
  Segment { from: @pivot(leg.from).contact(leg.tangent), to: @end_of(leg) }
}

fn Search.end_of(self, leg: Leg) -> Point {
  :end(at) = leg.to else return @pivot(leg.to).contact(leg.tangent)
  @ends[at].reached_along(-turned_left(leg.tangent.left))
}

fn Search.angle_at(self, stop: Stop, tangent: Tangent) -> F64 {
  :corner(index, _) = stop else return 0.0
  angle_from_facing(@corners.all[index], @pivot(stop).toward(tangent))
}

fn angle_from_facing(corner: Corner, direction: Vector) -> F64 {
  corner.facing.cross(direction).atan2(corner.facing.dot(direction))
}

fn Search.bends_before(self, last: Int) -> List<Bend> {
  var bends = List<Bend>(), leaving = copy @legs[last]
  while leaving.previous is some(previous) {
    arriving = @legs[previous]
    pivot = @pivot(arriving.to)
    bends.push(Bend {
      center: pivot.center,
      body: @body,
      from: pivot.toward(arriving.tangent),
      sweep: leaving.angle - arriving.end_angle,
    })

    leaving = arriving
  }

  bends.reverse()
  bends
}
