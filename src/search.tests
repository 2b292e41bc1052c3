import ./shapes { outline, rectangle }

// Returns the corners that a body goes around in a room of 10,000 by 10,000, each with 1 for a
// left turn or -1 for a right turn.
fn turns(
  obstacles: [List<Point>],
  radius: Int,
  from: (Int, Int),
  to: (Int, Int),
) -> List<(Int, Int, F64)>? {
  ground = Ground([rectangle(0, 0, 10_000, 10_000)], obstacles)
  spots = outline([from, to]).map(point => {
    Spot { point, triangle: ground.triangle_at(point) else panic("a spot is off the ground") }
  })

  way = try find_way(ground, Corners(ground), Body { radius }, spots[0], spots[1], [], _ => false)
  way.bends.map(bend => (bend.center.x, bend.center.y, bend.sweep.sign()))
}

test "a clear line has no bends" { expect turns([], 500, (1000, 1000), (9000, 9000)) == [] }

test "the way goes around the nearer side of a pillar, if the body fits there" {
  pillar = rectangle(4000, 1000, 6000, 7000)
  expect turns([pillar], 400, (2000, 3000), (8000, 3000)) == [(4000, 1000, 1.0), (6000, 1000, 1.0)]
  expect turns([pillar], 600, (2000, 3000), (8000, 3000))
    == [(4000, 7000, -1.0), (6000, 7000, -1.0)]
  expect turns([pillar], 1600, (2000, 3000), (8000, 3000)) is none
}

test "the way doubles back around the ends of fences" {
  fences = [outline([(0, 3000), (8000, 3000)]), outline([(2000, 6000), (10_000, 6000)])]
  expect turns(fences, 900, (1000, 1000), (9000, 9000)) == [(8000, 3000, 1.0), (2000, 6000, -1.0)]
}

test "a gap that's only narrow in the middle of a turn is still too narrow" {
  fence = outline([(0, 5000), (9000, 5000)])
  expect turns([fence], 500, (1000, 4000), (1000, 6000)) == [(9000, 5000, 1.0)]
  expect turns([fence], 510, (1000, 4000), (1000, 6000)) is none
}

test "the way bends for a post that's beside the straight line and not across it" {
  expect turns([outline([(5000, 5200), (5000, 9999)])], 500, (1000, 5000), (9000, 5000))
    == [(5000, 5200, 1.0)]
}

test "the way comes back to a corner that it couldn't get around the first time" {
  // The fence's end can be reached from the start, but the short fence stands too near to pass.
  fences = [outline([(0, 0), (5000, 5000)]), outline([(5950, 5000), (7000, 4500)])]
  expect turns(fences, 500, (4000, 1000), (1000, 4000))
    == [(7000, 4500, 1.0), (5950, 5000, 1.0), (5000, 5000, 1.0)]
}
