import random
import ../tests/measures { curved_length }
import ./clipping
import ./shapes { Clutter, outline, place, rectangle, unit }

const clutter = Clutter {
  size: 30,
  fewer_than: 50,
  most_corners: 4,
  small_size: 3,
  large_size: 20,
  chance_of_large: 0.1,
}

// Returns none if there's no way.
fn by_sketches(edit sketch: Sketch) -> List<Point>? {
  while not sketch.is_enough() {
    if not sketch.redraw() { return none }
  }

  sketch.route
}

fn length_for(body: Body, route: [Point]) -> F64 {
  curved_length(route.map(point => point.vector()), 2.0 * body.orbit())
}

test "sketches give as short a route as the whole level does, or none if it has none" (seed: u64) {
  var rng = random.new(seed)
  step = each(1, unit / 2)
  obstacles = clutter.any_obstacles(edit rng, step)
  floors = [rectangle(0, 0, 30 * unit, 20 * unit), rectangle(0, 0, 20 * unit, 30 * unit)]
  ground = Ground(floors, obstacles)
  for radius in [50, unit / 4, unit / 2, unit] {
    body = Body { radius }
    start = body.spot_at(ground, place(edit rng, 30, step)) else continue
    goal = body.spot_at(ground, place(edit rng, 30, step)) else continue
    if not expect_alike(ground, body, start, goal, []) { continue }

    others = List.filled_by(3, _ => body.spot_at(ground, place(edit rng, 30, step)))
    _ = expect_alike(ground, body, start, goal, others.filter_map(spot => End { spot: try spot }))
  }
}

// Returns whether there's a way.
fn expect_alike(ground: Ground, body: Body, start: Spot, goal: Spot, others: [End]) -> Bool {
  found = find_way(ground, Corners(ground), body, start, goal, others, _ => false)
  var sketch = Sketch(ground, body, start.point, goal.point, others)
  sketched = by_sketches(edit sketch)
  expect (sketched is none) == (found is none)

  (route, way) = (sketched else return false, found else return false)
  expect clipping.is_safe(route, ground.walls, body.radius - 10)
  plain = trace_route(ground, body, start.point, way.bends, way.end)
  expect length_for(body, route).is_near(length_for(body, plain), 100.0)
  true
}

// A fence of this many pieces runs up the middle of a hall, and stops 2 short of the top. There's a
// post far off to each side.
fn across_a_fence(pieces: Int, radius: Int) -> (List<Point>?, Int) {
  fence = List.filled_by(pieces, i => outline([(0, i * unit), (0, (i + 1) * unit)]))
  posts = [outline([(-14 * unit, 5 * unit)]), outline([(14 * unit, 5 * unit)])]
  ground = Ground([rectangle(-20 * unit, 0, 20 * unit, (pieces + 2) * unit)], fence + posts)
  ends = outline([(-3 * unit, 2 * unit), (3 * unit, 2 * unit)])
  var sketch = Sketch(ground, Body { radius }, ends[0], ends[1])
  (by_sketches(edit sketch), ground.walls.size - sketch.drawn.size)
}

test "a barrier is drawn to its end, however many pieces it has, and far posts are left out" {
  pieces = each(10, 3000)
  (route, left_out) = across_a_fence(pieces, unit)
  expect route is some(found) and found.any(point => point.y > pieces * unit)
  expect left_out == 2
  expect across_a_fence(pieces, unit + 50).0 is none
}
