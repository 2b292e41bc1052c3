import random
import vectors { vec2 }
import ./body { Body, Pivot }
import ./grid { Segment }
import ./shapes { outline, rectangle }

test "a pillar's corners and a fence's ends stick out, and a room's corners don't" {
  ground =
    Ground([rectangle(0, 0, 20, 20)], [rectangle(2, 2, 4, 4), outline([(9, 9), (12, 9), (15, 9)])])
  corners = Corners(ground).all
  expected = rectangle(2, 2, 4, 4) + outline([(9, 9), (15, 9)])
  expect corners.size == 6 and Set.of(corners.map(corner => corner.point)) == Set.of(expected)
  expect corners.any(corner => corner.point.x == 15 and corner.facing == vec2(1.0, 0.0))
}

fn points_seen(ground: Ground, eye: Point, width: Int = 0) -> Set<Point> {
  corners = Corners(ground, width)
  triangle = ground.triangle_at(eye) else panic("the eye is off the ground")
  Set.of(corners.seen_from(ground, eye, triangle).map(corner => corners.all[corner].point))
}

test "sight along a row of pillars ends at the first, even from where four floors meet" {
  floors = [(0, 0), (-20, 0), (0, -20), (-20, -20)].map(((x, y)) => rectangle(x, y, x + 20, y + 20))
  ground = Ground(floors, [rectangle(2, 0, 4, 2), rectangle(6, 0, 8, 2)])
  expected = outline([(2, 2), (2, 0)])
  expect points_seen(ground, Point { x: each(0, -1), y: 0 }) == Set.of(expected)
}

test "sight runs along a wall that's made of several blocks" {
  blocks = [rectangle(0, 0, 4, 2), rectangle(4, 0, 8, 2), rectangle(8, 0, 12, 2)]
  ground = Ground([rectangle(-20, -20, 20, 20)], blocks)
  corners = Corners(ground)
  from =
    corners.all.first_where(corner => corner.point == Point { x: 0, y: 0 }) else panic("no corner")
  seen =
    corners.seen_from(ground, from.point, from.triangle).map(corner => corners.all[corner].point)
  expect Set.of(seen) == Set.of(outline([(12, 0), (0, 2)]))
}

test "a corner is seen unless a wall is in the way" (seed: u32) {
  var rng = random.new(seed)
  fences = List.filled_by(8, _ => {
    List.filled_by(2, _ => Point { x: rng.below(1 << 30), y: rng.below(1 << 30) })
  })

  ground = Ground([rectangle(-1, -1, 1 << 30, 1 << 30)], fences)
  eye = Point { x: rng.below(1 << 30), y: rng.below(1 << 30) }
  seen = points_seen(ground, eye)
  for corner in Corners(ground).all {
    is_hidden = ground.walls.any(wall => wall.crosses(Segment { from: eye, to: corner.point }))
    expect seen.has(corner.point) != is_hidden
  }
}

test "sight through a palisade ends soon after it, for a body that can't get through" {
  posts = List.filled_by(19, i => outline([(5000, 500 * i + 500)]))
  (near, far) = (Point { x: 5600, y: 5300 }, Point { x: 9000, y: 5500 })
  others = outline([(7500, 4000), (7500, 7000)]) + [near, far]
  ground = Ground([rectangle(0, 0, 10_000, 10_000)], posts + others.map(post => [post]))
  eye = Point { x: 1000, y: 5100 }
  expect points_seen(ground, eye, 600).has(near) and not points_seen(ground, eye, 600).has(far)
  expect points_seen(ground, eye, 400).has(far)
}

test "a narrow gap never hides a corner that a body can go straight to" (seed: u32) {
  var rng = random.new(seed)
  posts = List.filled_by(60, _ => outline([(rng.below(1 << 25), rng.below(1 << 22))]))
  ground = Ground([rectangle(-(1 << 22), -(1 << 22), 1 << 26, 1 << 23)], posts)
  body = Body { radius: rng.between(1 << 17, 1 << 19) }
  for eye in posts[..10].map(post => post[0]) {
    seen = points_seen(ground, eye, 2 * body.clearance())
    for hidden in points_seen(ground, eye).difference(seen) {
      for (first, second) in [(1.0, 1.0), (1.0, -1.0), (-1.0, 1.0), (-1.0, -1.0)] {
        from = Pivot { center: eye, radius: first * body.orbit() }
        to = Pivot { center: hidden, radius: second * body.orbit() }
        tangent = body.tangent(from, to) else continue

        // A leg that only just grazes a post can bend around that instead.
        leg = Segment { from: from.contact(tangent), to: to.contact(tangent) }
        expect not ground.is_clear(leg, body.radius + 1)
      }
    }
  }
}
