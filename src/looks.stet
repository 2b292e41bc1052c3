// How far the search looks from a corner that it has reached.
//
// In a town, every corner sees hundreds of others down the streets, and few of those matter. So a
// long search only looks where a leg could be needed by now, and stops for good at another leg that
// has a shorter way. It still finds the shortest route, which is what keeps a chase from dithering.

part of search

// A view that's put off counts as this much effort, as if a few corners had been seen there.
const effort_per_view = 8

fn Search.is_long(self) -> Bool { @effort >= @long_after }

// Adds to `seen` the corners whose legs from here may soon be needed, and puts off the rest.
fn Search.look(edit self, at: u32, edit seen: List<Int>) {
  (corner, first) = (@corners.all[@visits[at].corner], @visits[at].estimate)
  (eye, body, arrivals) = (corner.point.vector(), @body, @visits[at].arrivals)
  is_eager = not @is_long()

  // It looks a little ahead, and more so each time, or it would take a step for every corner.
  horizon = @estimate + (@estimate - first) / 4.0 + @estimate / 400.0

  // A leg's ends are each an orbit from a corner, and each of those can shorten two distances.
  (goal, radius) = @around_ends.circle()
  base = first - @around_ends.distance_to(corner.point) - F64(radius) - 4.0 * body.orbit()

  var resume = F64.infinity()
  @corners.extend_gaze(@ground, edit @visits[at].gaze, edit seen, window => {
    if is_eager { return false }

    // This has to wait for another arrival.
    if not arrivals.any(arrival => arrival.may_lead_to(window, corner, body)) { return true }

    estimate = base + window.edge.distance_to(eye) + window.edge.distance_to(goal.vector())
    if estimate > horizon { resume = min(resume, estimate) }
    estimate > horizon
  })

  // The more that's put off, the more open the level is, and the likelier that a sketch will pay.
  @effort += effort_per_view * @visits[at].gaze.view_count()
  if resume.is_finite() {
    @queue.push(Candidate { estimate: resume, step: :look_farther(at) }, is_better)
    @visits[at].passed.extend(seen)
  } else {
    @visits[at].passed = []
  }
}

// Returns false only if every corner beyond a window is one that the body would have to turn back
// for, or go through this corner's own walls.
fn Arrival.may_lead_to(self, window: Window, corner: Corner, body: Body) -> Bool {
  eye = corner.point.vector()
  right = (window.right.vector() - eye).normalize_or_zero()
  left = (window.left.vector() - eye).normalize_or_zero()

  // A tangent is aslant of the line between its corners, and an arc may lean at both of its ends.
  limit = 3.0 * body.orbit() / window.edge.distance_to(eye) + 3.0 * body.max_lean()
  barred = [
    (@point.vector() - eye).scale(1.0 / body.orbit()),
    turned_left(corner.first_wall).scale(@turn.sign),
    turned_left(corner.last_wall).scale(@turn.sign),
  ]

  not barred.any(direction => min(direction.dot(right), direction.dot(left)) > limit)
}

// Ends a corner's gaze at each leg across it that has a shorter way. A way from here that crossed
// such a leg would do better to have come along it. It's enough to compare them at the leg's end,
// since no way gets longer faster than the leg's own does, on going along it.
fn Search.screen(edit self, at: u32) {
  for corner in replace(edit @visits[at].passed, []) {
    other = @visit_of[corner] else {
      @visits[at].passed.push(corner)
      continue
    }

    for i in 0..@visits[other].arrivals.size {
      rival = @visits[other].arrivals[i]
      if not rival.is_sure or @least_cost(at, rival.point) < rival.cost + clear_lead { continue }

      :corner(from, _) = @legs[rival.leg].from else continue
      line = Segment { from: @corners.all[from].point, to: @corners.all[corner].point }
      @visits[at].gaze.screen(@ground, line)
      if @visits[at].gaze.view_count() == 0 { return }
    }
  }
}

// No way to a point around a corner is shorter than this, even from an arrival that's yet to come.
fn Search.least_cost(self, at: u32, point: Point) -> F64 {
  center = @corners.all[@visits[at].corner].point
  var least = @least_new_cost(center) + center.distance_to(point) - 2.0 * @body.orbit()
  for arrival in @visits[at].arrivals {
    least = min(least, arrival.cost + arrival.point.distance_to(point))
  }

  least
}

// No way to a point that's yet to be found is shorter than this.
fn Search.least_new_cost(self, point: Point) -> F64 {
  @estimate - @around_ends.distance_to(point) - clear_lead
}
