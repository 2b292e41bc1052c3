import ./shapes { outline, rectangle }

// Says whether a cut parts two points, in the triangle that the first of them is in.
fn are_parted(ground: Ground, width: Int, first: (Int, Int), second: (Int, Int)) -> Bool {
  corners = Corners(ground)
  points = outline([first, second])
  var cuts = Cuts(ground, corners, width, 100)
  cuts.survey(points[0].bounds())
  triangle = ground.triangle_at(points[0]) else panic("a point is off the ground")
  cuts.across(triangle).any(cut => cut.has_on_left(points[0]) != cut.has_on_left(points[1]))
}

test "a gap between a corner and the middle of a wall is cut, if it's too narrow" {
  // The posts make thin triangles along the wall, and the cut has to cross them all.
  obstacles = [outline([(5000, 0), (5000, 9000)]), outline([(2000, 9500)]), outline([(1000, 9800)])]
  ground = Ground([rectangle(0, 0, 10_000, 10_000)], obstacles)
  y = 9001 + 50 * each(0..20)
  expect are_parted(ground, 1001, (4999, y), (5001, y))
  expect not are_parted(ground, 1000, (4999, y), (5001, y))
}

test "a door is cut even if tiles meet in the middle of it" {
  tiles = List.filled_by(
    100,
    i => rectangle(i % 10 * 1000, i / 10 * 1000, i % 10 * 1000 + 1000, i / 10 * 1000 + 1000),
  )
  jamb = each(5000, 5400)
  ground =
    Ground(tiles, [outline([(jamb, 0), (jamb, 3000)]), outline([(jamb, 7000), (jamb, 10_000)])])
  y = 3100 + 500 * each(0..8)
  expect are_parted(ground, 4001, (jamb - 1, y), (jamb + 1, y))
  expect not are_parted(ground, 4000, (jamb - 1, y), (jamb + 1, y))
}
