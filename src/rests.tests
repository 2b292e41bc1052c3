import ./shapes { outline, rectangle }

// Returns the rests of a body that's 1000 wide, in a room of 10,000 by 10,000.
fn all_rests(obstacles: [List<Point>], x: Int, y: Int, limit: F64 = 1e9) -> List<(Int, Int)> {
  ground = Ground([rectangle(0, 0, 10_000, 10_000)], obstacles)
  var rests = Rests(ground, Body { radius: 500 }, Point { x, y }), found = List<(Int, Int)>()
  while rests.next_within(limit, _ => true) is some(rest) {
    found.push((rest.spot.point.x, rest.spot.point.y))
  }

  found
}

test "in a bare room, a body rests against a wall or in a corner, unless it fits at the target" {
  expect all_rests([], 12_000, 3000) == [(9500, 3000)]
  expect all_rests([], 9900, 200) == [(9500, 500)]
  expect all_rests([], 5000, 3000) == []
}

test "the sides of a pillar come nearest first, as far as the limit, and none is inside it" {
  pillar = rectangle(3000, 3000, 7000, 7000)
  expect all_rests([pillar], 4000, 4500) == [(2500, 4500), (4000, 2500), (4000, 7500), (7500, 4500)]
  expect all_rests([pillar], 4000, 4500, 2000.0) == [(2500, 4500), (4000, 2500)]
}

// A post would do, but it's kept as a line that's a tick long, and so has rests a tick apart.
fn tooth(y: Int) -> List<Point> { outline([(5000, y), (5500, y)]) }

test "a body is wedged in the mouth of a narrow gap, and slides around a corner that's alone" {
  teeth = [tooth(4700), tooth(5300)]
  expect all_rests(teeth, 8000, 5000) == [(4600, 5000)]
  expect all_rests(teeth[..1], 8000, 5000) == []
  expect all_rests([tooth(800)], 8000, 600) == [(4600, 500)]
}

test "a body rests at the end of a slot that it fits exactly" {
  expect all_rests([rectangle(5000, 1000, 10_000, 10_000)], 12_000, 400) == [(9500, 500)]
}

test "each tooth of a long comb has its rest, whichever box that's in" {
  teeth = List.filled_by(15, i => tooth(800 + 600 * i))
  found = all_rests(teeth, 1_000_000, 5000).filter(((x, _)) => x < 5000)
  expect found.sorted() == List.filled_by(16, i => (4600, 500 + 600 * i))
}
