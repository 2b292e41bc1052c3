import random
import ./grid { max_ticks }
import ./shapes { outline }

fn wall(from: (Int, Int), to: (Int, Int)) -> Segment {
  ends = outline([from, to])
  Segment { from: ends[0], to: ends[1] }
}

test "a route that cuts a corner or goes through a wall is caught" {
  walls = [wall((0, 0), (-900, 0))]
  expect is_safe(outline([(-500, -101), (101, -101), (101, 101), (-500, 101)]), walls, 100)
  expect not is_safe(outline([(-500, -101), (0, -101), (101, 0), (101, 500)]), walls, 100)
  expect not is_safe(outline([(-500, -500), (-500, 500)]), walls, 1)
  expect not is_safe(outline([(-500, 99), (-500, 99)]), walls, 100)
}

test "a route passes at its true distance, to within a tick" (seed: u32) {
  var rng = random.new(seed)
  size = each(100, max_ticks / 3)
  points =
    List.filled_by(7, _ => Point { x: rng.between(-size, size), y: rng.between(-size, size) })
  fence = Segment { from: points[0], to: points[1] }
  route = points[2..4 + rng.below(4)]

  var least = F64.infinity()
  for i in 1..route.size {
    leg = Segment { from: route[i - 1], to: route[i] }
    if leg.crosses(fence) { least = 0.0 }
    for end in [leg.from, leg.to] { least = min(least, fence.distance_to(end.vector())) }
    for end in [fence.from, fence.to] { least = min(least, leg.distance_to(end.vector())) }
  }

  distance = least.round().to_int() else panic("the route has a leg")
  expect not is_safe(route, [fence], distance + 1)
  if distance > 1 { expect is_safe(route, [fence], distance - 1) }
}
