// Carries on a search that has turned out to be long, and leaves out most of its legs.
//
// In a town, every corner sees hundreds of others down the streets, and few of those matter. So a
// long search only looks where a leg could be needed by now, and stops for good at another leg that
// has a shorter way. It still finds the shortest route, which is what keeps a chase from dithering.

part of search

// A view that's put off counts as this much effort, as if a few corners had been seen there.
const effort_per_view = 8

// What a long search keeps, beside the Search that it has taken over.
type LongSearch {
  sure_ways: SureWays,
  // For each visit. The plain search's have none, since it saw all that there is to see from them.
  looks: List<Look?>,
}

// A look around from a corner, which is taken a little at a time.
type Look {
  gaze: Gaze,
  // The search's estimate when it began.
  first_estimate: F64,
  // The corners that the gaze has passed, and that haven't yet been tried as a screen.
  passed: List<Int> = [],
}

// Returns the leg that reaches an end.
fn finish_long_search(edit search: Search, should_stop: fn(Work) -> Bool) -> u32? {
  var long = LongSearch(search)
  loop {
    while search.fans.pop_front() is some(fan) {
      search.add_legs(fan, (so_far, earlier, leg) => long.beats(so_far, earlier, leg))
    }

    match try search.next_step(should_stop) {
      :follow(leg) => if long.follow(edit search, leg) { return leg }
      :look_farther(visit) => long.look_farther(edit search, visit)
    }
  }
}

fn LongSearch.new(search: Search) -> LongSearch {
  LongSearch {
    sure_ways: SureWays { by_leg: List.filled(search.legs.size, none) },
    looks: List.filled(search.visits.size, none),
  }
}

// Here an arrival also beats a leg by doubling back, since that way has a shortcut, which the
// search will find if the way is sure. This can lose a lucky tangent through a doubtful gap, so the
// plain search does without it.
fn LongSearch.beats(edit self, search: Search, earlier: Arrival, leg: Leg) -> Bool {
  beats_onward(search, earlier, leg)
    or (search.lead_of(earlier, leg) > clear_lead and @sure_ways.has(search, earlier.leg))
}

// Returns true if the leg gets to an end.
fn LongSearch.follow(edit self, edit search: Search, leg: u32) -> Bool {
  line = search.try_leg(leg, (so_far, earlier, later) => @beats(so_far, earlier, later))
    else return false
  passage = search.body.passage(search.ground, line)
  if passage == :blocked { return false }

  arrival = search.arrival_by(leg, line.to) else return true
  @sure_ways.record(search, leg, passage)
  if search.visit_of[arrival.corner] is some(visit) {
    // The new arrival may head for a view that the others couldn't.
    if @looks[visit] is some(look) and look.gaze.view_count() > 0 {
      search.look_farther_at(search.estimate, visit)
    }

    search.go_around(visit, arrival, (so_far, earlier, later) => @beats(so_far, earlier, later))
  } else {
    @look_around(edit search, search.add_visit(arrival))
  }

  false
}

// Begins the look from a corner that has just been reached.
fn LongSearch.look_around(edit self, edit search: Search, visit: u32) {
  index = search.visits[visit].corner
  corner = search.corners.all[index]
  var seen = List<Int>()
  gaze = search.corners.gaze_from(search.ground, corner.point, corner.triangle, edit seen)
  var look = Look { gaze, first_estimate: search.estimate }
  look.advance(edit search, visit, edit seen)
  @looks.push(look)
  search.fan_out(visit, seen, search.ends_seen_from(index))
}

fn LongSearch.look_farther(edit self, edit search: Search, visit: u32) {
  edit look = @looks[visit] else panic("a corner's look was never begun")
  look.screen(search, visit, edit @sure_ways)

  var seen = List<Int>()
  look.advance(edit search, visit, edit seen)
  search.fan_out(visit, seen, [])
}

fn Search.look_farther_at(edit self, estimate: F64, visit: u32) {
  @queue.push(Candidate { estimate, step: :look_farther(visit) }, is_better)
}

// Adds to `seen` the corners whose legs from here may soon be needed, and puts off the rest.
fn Look.advance(edit self, edit search: Search, visit: u32, edit seen: List<Int>) {
  (corner, arrivals) =
    (search.corners.all[search.visits[visit].corner], search.visits[visit].arrivals)
  (eye, body, now) = (corner.point.vector(), search.body, search.estimate)

  // It looks a little ahead, and more so each time, or it would take a step for every corner.
  horizon = now + (now - @first_estimate) / 4.0 + now / 400.0

  // A leg's ends are each an orbit from a corner, and each of those can shorten two distances.
  (goal, radius) = search.around_ends.circle()
  cost = @first_estimate - search.around_ends.distance_to(corner.point)
  base = cost - F64(radius) - 4.0 * body.orbit()

  var resume = F64.infinity()
  search.corners.extend_gaze(search.ground, edit @gaze, edit seen, window => {
    // This has to wait for another arrival.
    if not arrivals.any(arrival => arrival.may_lead_to(window, corner, body)) { return true }

    estimate = base + window.edge.distance_to(eye) + window.edge.distance_to(goal.vector())
    if estimate > horizon { resume = min(resume, estimate) }
    estimate > horizon
  })

  // The more that's put off, the more open the level is, and the likelier that a sketch will pay.
  search.effort += effort_per_view * @gaze.view_count()
  if resume.is_finite() {
    search.look_farther_at(resume, visit)
    @passed.extend(seen)
  } else {
    @passed = []
  }
}

// Returns false only if every corner beyond a window is one that the body would have to turn back
// for, or go through this corner's own walls.
fn Arrival.may_lead_to(self, window: Window, corner: Corner, body: Body) -> Bool {
  eye = corner.point.vector()
  right = (window.right.vector() - eye).normalize_or_zero()
  left = (window.left.vector() - eye).normalize_or_zero()

  // A tangent is aslant of the line between its corners, and an arc may lean at both of its ends.
  limit = 3.0 * body.orbit() / window.edge.distance_to(eye) + 3.0 * body.max_lean()
  barred = [
    (@point.vector() - eye).scale(1.0 / body.orbit()),
    turned_left(corner.first_wall).scale(@turn.sign),
    turned_left(corner.last_wall).scale(@turn.sign),
  ]

  not barred.any(direction => min(direction.dot(right), direction.dot(left)) > limit)
}

// Ends the gaze at each leg across it that has a shorter way. A way from here that crossed such a
// leg would do better to have come along it. It's enough to compare them at the leg's end, since no
// way gets longer faster than the leg's own does, on going along it.
fn Look.screen(edit self, search: Search, visit: u32, edit sure_ways: SureWays) {
  corners = search.corners.all
  for corner in replace(edit @passed, []) {
    other = search.visit_of[corner] else {
      @passed.push(corner)
      continue
    }

    for arrival in search.visits[other].arrivals {
      if search.least_cost(visit, arrival.point) < arrival.cost + clear_lead { continue }
      if not sure_ways.has(search, arrival.leg) { continue }

      :corner(from, _) = search.legs[arrival.leg].from else continue
      @gaze.screen(search.ground, Segment { from: corners[from].point, to: corners[corner].point })
      if @gaze.view_count() == 0 { return }
    }
  }
}

// No way to a point around a corner is shorter than this, even from an arrival that's yet to come.
fn Search.least_cost(self, visit: u32, point: Point) -> F64 {
  center = @corners.all[@visits[visit].corner].point
  var least = @least_new_cost(center) + center.distance_to(point) - 2.0 * @body.orbit()
  for arrival in @visits[visit].arrivals {
    least = min(least, arrival.cost + arrival.point.distance_to(point))
  }

  least
}

// A way is sure if it goes through no doubtful gap. Only then is the search sure to find any
// shortcut that there is along it. Each is known by its last leg, which has to have been followed.
type SureWays { by_leg: List<Bool?> }

fn SureWays.record(edit self, search: Search, leg: u32, passage: Passage) {
  var is_sure = passage == :sure
  if is_sure and search.legs[leg].previous is some(previous) { is_sure = @has(search, previous) }
  @by_leg.grow_to(search.legs.size, none)
  @by_leg[leg] = is_sure
}

fn SureWays.has(edit self, search: Search, last: u32) -> Bool {
  @by_leg[last] else @retrace(search, last)
}

// The plain search's legs weren't recorded, so they're tested again if they turn out to matter.
fn SureWays.retrace(edit self, search: Search, last: u32) -> Bool {
  var way = List<u32>(), at: u32? = last
  while at is some(leg) and @by_leg[leg] is none {
    way.push(leg)
    at = search.legs[leg].previous
  }

  var is_sure = at.map(leg => @by_leg[leg] == true) else true
  while way.pop() is some(leg) {
    line = search.line_of(search.legs[leg])
    is_sure = is_sure and search.body.passage(search.ground, line) == :sure
    @by_leg[leg] = is_sure
  }

  is_sure
}
