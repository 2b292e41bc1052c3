// Finds the shortest route without trying every corner of an open level.
//
// Where thousands of corners see each other, the search's work grows with the square of their
// number, though few of them matter. A sketch is a ground that has only some of the walls. Leaving
// walls out can only shorten a route, so if the shortest one through a sketch is clear of the walls
// that were left out, it's the shortest of all. If it isn't, those walls are drawn in, and the
// sketch is searched again. And if a sketch has no way, neither does the level.

import ./body { Body, Spot }
import ./corners { Corners }
import ./grid { Point, Segment }
import ./ground { Ground }
import ./search { End, Work, find_way, nearest_end }
import ./waypoints { trace_route }

// These only affect how long a request takes, and are all counted in the search's effort.
//
// Among rooms, a corner sees few others and nearly every wall matters, so sketches would only waste
// time. The whole level's search therefore gets a head start, and an allowance for each corner.
const head_start = 20_000
const allowance_per_corner = 200

// Past that, sketches get this many times the work that it does. It isn't dropped, since it may be
// about to finish, and sketches of a crowded level can take many rounds.
const share = 4
const cost_of_drawing_a_wall = 20

// Sketches that have cost this much, and this much more for each of the level's corners, are
// unlikely to win, as in a town, where every block matters. The shares are then reversed.
const patience = 1_000_000
const patience_per_corner = 50

// Returns how much work sketches may have done by now.
fn budget_for(work: Work, corner_count: Int) -> Int {
  excess = work.effort - head_start - allowance_per_corner * work.corners
  min(excess * share, patience + patience_per_corner * corner_count + excess / share)
}

// Returns the start, each point where the shortest route turns, and the goal, or none if there's no
// way. It goes to one of the other ends instead if that's a shorter walk, and gives up if
// `should_stop`. The same request always takes the same steps, since work is counted and not timed.
pub fn find_route(
  ground: Ground,
  corners: Corners,
  body: Body,
  start: Spot,
  goal: Spot,
  others: [End],
  should_stop: fn(Work) -> Bool,
) -> List<Point>? {
  claim if result is some(route) { route.size >= 2 and route[0] == start.point }
  claim if others.is_empty() and result is some(route) { route.last() == goal.point }

  var sketch = Sketch(ground, body, start.point, goal.point, others), is_solved = false
  found = find_way(ground, corners, body, start, goal, others, work => {
    if should_stop(work) { return true }

    if budget_for(work, corners.all.size) <= sketch.cost { return false }
    if not sketch.redraw() { return true }
    is_solved = sketch.is_enough()
    is_solved
  })

  if is_solved { return sketch.route }
  way = try found
  trace_route(ground, body, start.point, way.bends, way.end)
}

type Sketch {
  ground: read Ground,
  body: Body,
  start: Point,
  goal: Point,
  others: [End],
  // Positions in the ground's walls.
  drawn: Set<Int> = Set(),
  // The shortest route among those.
  route: List<Point>,
  // Walls this near the route are drawn next. It grows, since a route that's put off one wall often
  // runs into its neighbor, and finding those one by one would take a round each.
  reach: Int,
  cost: Int = 0,
}
  claim @route.size >= 2 and @route[0] == @start
  claim if @others.is_empty() { @route[@route.size - 1] == @goal }
  claim every method {
    @start == old @start and @goal == old @goal and @others == old @others
  }

fn Sketch.new(ground: Ground, body: Body, start: Point, goal: Point, others: [End] = []) -> Sketch {
  claim result.start == start and result.goal == goal and result.others == others

  end = nearest_end(start, goal, others)
  Sketch { ground, body, start, goal, others, route: [start, end], reach: body.clearance() }
}

// Says whether the route is clear of the walls that were left out.
fn Sketch.is_enough(self) -> Bool { @undrawn_within(@body.clearance()).is_empty() }

// Draws the walls in the route's way, and finds a new route. Returns false if there's no way.
fn Sketch.redraw(edit self) -> Bool {
  @draw(@undrawn_within(@reach))
  @reach += @reach / 2

  ground = @ground.with_only(@drawn.keys())
  (start, goal) = (spot_on(ground, @start), spot_on(ground, @goal))
  others = @others.map(end => End { ..end, spot: spot_on(ground, end.spot.point) })

  // Minding the width slows each look a little. It pays in a sketch, whose triangles are long and
  // thin.
  corners = Corners(ground, 2 * @body.clearance())
  var effort = 0
  found = find_way(ground, corners, @body, start, goal, others, work => {
    effort = work.effort
    false
  })

  @cost += effort + cost_of_drawing_a_wall * @drawn.size
  way = found else return false
  @route = trace_route(ground, @body, @start, way.bends, way.end)
  true
}

fn spot_on(ground: Ground, point: Point) -> Spot {
  Spot { point, triangle: ground.triangle_at(point) else panic("a sketch's floor is too small") }
}

// Some walls are returned more than once.
fn Sketch.undrawn_within(self, distance: Int) -> List<Int> {
  var found = List<Int>()
  for i in 1..@route.size {
    @ground.each_wall_within(Segment { from: @route[i - 1], to: @route[i] }, distance, wall => {
      if not @drawn.has(wall) { found.push(wall) }
    })
  }

  found
}

// Also draws the walls that are too near these to pass between, and so on, so that a barrier of
// many pieces is drawn in one round. That could lead all over a castle, so the rest of a very large
// one waits until a route runs into it.
fn Sketch.draw(edit self, walls: [Int]) {
  var pending = Deque<Int>()
  for wall in walls {
    if @drawn.add(wall) { pending.push_back(wall) }
  }

  ground = @ground
  limit = @drawn.size * 3 / 2 + 1000
  while @drawn.size < limit and pending.pop_front() is some(wall) {
    ground.each_wall_within(ground.walls[wall], 2 * @body.clearance(), other => {
      if @drawn.add(other) { pending.push_back(other) }
    })
  }
}
