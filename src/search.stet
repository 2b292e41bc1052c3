// Finds the shortest way for a body.
//
// That's always made of arcs around corners and the tangents between them, so this is an A* search
// whose steps are those tangents. The triangulation says which corners are in sight of each other.
// Searching the triangles themselves would be quicker, but a chain of triangles that are each wide
// enough may have no way through it, and its taut path may clip a corner from outside the chain.

import ./body { Body, Pivot, Spot, Tangent }
import ./corners { Corner, Corners }
import ./grid { Bounds, Point, Segment, Vector, nearest_point, turned_left }
import ./ground { Ground }
import ./rings { Rings }

// An arc of a body's orbit around a corner. It starts in the direction `from`, and `sweep` is its
// angle, which is positive for a left turn.
pub data Bend { center: Point, body: Body, from: Vector, sweep: F64 }

// Where a way may end. Its last leg heads for the spot, and stops `short_by` before it, so an end
// is either the spot itself or anywhere on a circle around it.
pub data End { spot: Spot, short_by: Int = 0 }

pub data Way { bends: List<Bend>, end: Point }

table Turn | sign: F64 {
  left     | 1.0
  right    | -1.0
}

// Where a leg starts or ends.
type Stop = start | end(u32) | corner(u32, Turn)

// A tangent that the route might follow. `angle` says where it leaves its corner. `cost` is the
// shortest way found to its far end, which gets there from the leg `previous`.
type Leg {
  from: Stop,
  to: Stop,
  tangent: Tangent,
  angle: F64,
  cost: F64 = F64.infinity(),
  previous: u32? = none,
  is_tried: Bool = false,
}

// What's known of a corner that the search has reached. Its legs are first_leg..last_leg. All
// angles are measured counterclockwise from the way that the corner faces.
type Visit { first_leg: Int, last_leg: Int, pinches: List<F64>, arrivals: List<Arrival> }
type Arrival { angle: F64, turn: Turn, cost: F64 }

// How many tangents a search has tried so far, and from how many corners.
pub data Work { tangents: Int, corners: Int }

type Candidate { estimate: F64, leg: Int }

// Rounding can turn an arc of nothing, between corners that are in line, into one this far
// backward.
pub const angle_noise = 1e-9

// Costs that differ by less than this, in ticks, are a tie.
const cost_noise = 0.01

// In the open, trying every corner takes time that grows with the square of their number. So the
// search spends about a tenth of its time looking for a ring of walls that would let it give up.
const tangents_per_comparison = 24

type Search {
  ground: read Ground,
  corners: read Corners,
  body: Body,
  max_lean: F64,
  start: Point,
  ends: List<End>,
  around_ends: Bounds,
  // For each end, the corners that it sees.
  in_sight: List<Set<Int>>,
  legs: List<Leg> = [],
  tangents_tried: Int = 0,
  queue: Heap<Candidate> = Heap(),
  visits: List<Visit> = [],
  // For each corner, its position in `visits`.
  visit_of: List<u32?>,
}

// Returns the shortest way to the goal or any of the other ends. If there's no way to the goal, it
// may return none without trying those. It asks `should_stop` before each step, and returns none if
// that's true.
pub fn find_way(
  ground: Ground,
  corners: Corners,
  body: Body,
  start: Spot,
  goal: Spot,
  others: [End],
  should_stop: fn(Work) -> Bool,
) -> Way? {
  claim if others.is_empty() and result is some(way) { way.end == goal.point }

  straight = nearest_end(start.point, goal.point, others)
  if body.can_walk(ground, start.point, straight) { return Way { bends: [], end: straight } }

  // The search would have to try every corner that it can reach before it gave up.
  if not ground.may_connect(start.triangle, goal.triangle, 2 * body.clearance()) { return none }

  var ends: List<End> = [End { spot: goal }], around_ends = goal.point.bounds()
  for end in others {
    ends.push(end)
    around_ends = around_ends.joined(end.spot.point.bounds().grown(end.short_by))
  }

  var search = Search {
    ground,
    corners,
    body,
    max_lean: body.max_lean(),
    start: start.point,
    in_sight: ends.map(end => Set.of(corners.seen_from(ground, end.spot.point, end.spot.triangle))),
    ends,
    around_ends,
    visit_of: List.filled(corners.all.size, none),
  }

  search.add_legs(:start, corners.seen_from(ground, start.point, start.triangle))
  if not others.is_empty() {
    for end in 0..search.ends.size { search.add_leg(:start, :end(u32(end))) }
  }

  for leg in 0..search.legs.size { search.offer(leg, 0.0, none) }

  last = try search.run(should_stop)
  end = if others.is_empty() { goal.point } else { search.end_of(search.legs[last]) }
  Way { bends: search.bends_before(last), end }
}

// Returns where the shortest way would end if there were no walls.
pub fn nearest_end(start: Point, goal: Point, others: [End]) -> Point {
  claim if others.is_empty() { result == goal }

  var nearest = goal
  for end in others {
    point = end.reached_along(Segment { from: start, to: end.spot.point }.direction())
    if point.distance_to(start) < nearest.distance_to(start) { nearest = point }
  }

  nearest
}

fn End.reached_along(self, direction: Vector) -> Point {
  nearest_point(@spot.point.vector() - direction.scale(F64(@short_by)))
}

// Returns the leg that reaches an end. Most legs are never needed, so whether one is clear of the
// walls isn't tested until its turn comes.
fn Search.run(edit self, should_stop: fn(Work) -> Bool) -> Int? {
  var rings = Rings(@ground, @body, @start, @ends[0].spot.point)
  while @queue.pop(is_better) is some(candidate) {
    if rings.find_cut(@tangents_tried / tangents_per_comparison) { return none }
    if should_stop(Work { tangents: @tangents_tried, corners: @visits.size }) { return none }

    leg = @legs[candidate.leg]
    if leg.is_tried { continue }
    @legs[candidate.leg].is_tried = true
    if @is_beaten(leg) { continue }

    from = @pivot(leg.from).contact(leg.tangent)
    if not @body.can_walk(@ground, from, @end_of(leg)) { continue }

    :corner(corner, turn) = leg.to else return candidate.leg
    @go_around(
      corner,
      Arrival { angle: @angle_at(leg.to, leg.tangent), turn, cost: leg.cost },
      candidate.leg,
    )
  }

  none
}

fn is_better(a: Candidate, b: Candidate) -> Bool { a.estimate < b.estimate }

// Offers each leg that can be reached by following a corner's orbit onward from an arrival.
fn Search.go_around(edit self, corner: u32, arrival: Arrival, previous: Int) {
  at = @visit_of[corner] else @visit(corner)
  @visits[at].arrivals.push(arrival)
  for next in @visits[at].first_leg..@visits[at].last_leg {
    leg = @legs[next]
    if leg.is_tried or leg.from != :corner(corner, arrival.turn) { continue }

    sweep = arrival.turn.sign * (leg.angle - arrival.angle)
    if sweep >= -angle_noise and @visits[at].is_open(arrival.angle, leg.angle) {
      @offer(next, arrival.cost + sweep.abs() * @body.orbit(), u32(previous))
    }
  }
}

fn Search.offer(edit self, at: Int, cost_before: F64, previous: u32?) {
  leg = Leg { ..@legs[at], cost: cost_before + @legs[at].tangent.length, previous }
  if leg.cost >= @legs[at].cost or @is_beaten(leg) { return }

  @legs[at] = leg
  remaining = @around_ends.distance_to(@pivot(leg.to).contact(leg.tangent))
  @queue.push(Candidate { estimate: leg.cost + remaining, leg: at }, is_better)
}

// Says whether a leg's end can be reached as cheaply by going on around its corner from an earlier
// arrival. Doubling back from one mustn't count. That arrival may have come through a gap that's a
// few ticks too narrow, which can let one tangent through and not the one that's needed.
fn Search.is_beaten(self, leg: Leg) -> Bool {
  :corner(corner, turn) = leg.to else return false
  visit = @visits[@visit_of[corner] else return false]
  angle = @angle_at(leg.to, leg.tangent)
  visit.arrivals.any(earlier => {
    sweep = turn.sign * (angle - earlier.angle)
    earlier.turn == turn
      and sweep >= -angle_noise / 100.0
      and earlier.cost + sweep * @body.orbit() <= leg.cost + cost_noise
      and visit.is_open(earlier.angle, angle)
  })
}

fn Visit.is_open(self, from: F64, to: F64) -> Bool {
  not @pinches.any(pinch => min(from, to) <= pinch <= max(from, to))
}

// Finds the legs that leave a corner, and returns its position in `visits`.
fn Search.visit(edit self, index: u32) -> u32 {
  corner = @corners.all[index]
  first_leg = @legs.size
  seen = @corners.seen_from(@ground, corner.point, corner.triangle)
  for turn in Turn.all {
    @add_legs(:corner(index, turn), seen)
    for end in 0..@ends.size {
      if @in_sight[end].has(index) { @add_leg(:corner(index, turn), :end(u32(end))) }
    }
  }

  at = u32(@visits.size)
  pinches = @body.pinches(@ground, corner).map(pinch => angle_from_facing(corner, pinch))
  @visits.push(Visit { first_leg, last_leg: @legs.size, pinches, arrivals: [] })
  @visit_of[index] = at
  at
}

fn Search.add_legs(edit self, from: Stop, seen: [Int]) {
  for corner in seen {
    for turn in Turn.all { @add_leg(from, :corner(u32(corner), turn)) }
  }
}

fn Search.add_leg(edit self, from: Stop, to: Stop) {
  @tangents_tried += 1
  var tangent = @body.tangent(@pivot(from), @pivot(to)) else return
  if to is :end(end) {
    tangent.length -= F64(@ends[end].short_by)
    if tangent.length < 0.0 { return }
  }

  if @avoids_own_walls(from, tangent) and @avoids_own_walls(to, tangent) {
    @legs.push(Leg { from, to, tangent, angle: @angle_at(from, tangent) })
  }
}

fn Search.avoids_own_walls(self, stop: Stop, tangent: Tangent) -> Bool {
  :corner(index, _) = stop else return true
  corner = @corners.all[index]
  direction = @pivot(stop).toward(tangent)
  direction.dot(corner.first_wall) <= @max_lean
    and direction.dot(corner.last_wall) <= @max_lean
    and direction.dot(corner.facing) >= -@max_lean
}

fn Search.pivot(self, stop: Stop) -> Pivot {
  match stop {
    :start => Pivot { center: @start, radius: 0.0 }
    :end(at) => Pivot { center: @ends[at].spot.point, radius: 0.0 }
    :corner(at, turn) => Pivot { center: @corners.all[at].point, radius: turn.sign * @body.orbit() }
  }
}

fn Search.end_of(self, leg: Leg) -> Point {
  :end(at) = leg.to else return @pivot(leg.to).contact(leg.tangent)
  @ends[at].reached_along(-turned_left(leg.tangent.left))
}

fn Search.angle_at(self, stop: Stop, tangent: Tangent) -> F64 {
  :corner(index, _) = stop else return 0.0
  angle_from_facing(@corners.all[index], @pivot(stop).toward(tangent))
}

fn angle_from_facing(corner: Corner, direction: Vector) -> F64 {
  corner.facing.cross(direction).atan2(corner.facing.dot(direction))
}

fn Search.bends_before(self, last: Int) -> List<Bend> {
  var bends = List<Bend>(), leaving = copy @legs[last]
  while leaving.previous is some(previous) {
    arriving = @legs[previous]
    pivot = @pivot(arriving.to)
    bends.push(Bend {
      center: pivot.center,
      body: @body,
      from: pivot.toward(arriving.tangent),
      sweep: leaving.angle - @angle_at(arriving.to, arriving.tangent),
    })

    leaving = arriving
  }

  bends.reverse()
  bends
}
