import random { Rng }
import ./shapes { outline, rectangle }

// Returns the corners that a body goes around in a room of 10,000 by 10,000, each with 1 for a
// left turn or -1 for a right turn.
fn turns(
  obstacles: [List<Point>],
  radius: Int,
  from: (Int, Int),
  to: (Int, Int),
) -> List<(Int, Int, F64)>? {
  ground = Ground([rectangle(0, 0, 10_000, 10_000)], obstacles)
  spots = outline([from, to]).map(point => {
    Spot { point, triangle: ground.triangle_at(point) else panic("a spot is off the ground") }
  })

  way = try find_way(ground, Corners(ground), Body { radius }, spots[0], spots[1], [], _ => false)
  way.bends.map(bend => (bend.center.x, bend.center.y, bend.sweep.sign()))
}

test "a clear line has no bends" { expect turns([], 500, (1000, 1000), (9000, 9000)) == [] }

test "the way goes around the nearer side of a pillar, if the body fits there" {
  pillar = rectangle(4000, 1000, 6000, 7000)
  expect turns([pillar], 400, (2000, 3000), (8000, 3000)) == [(4000, 1000, 1.0), (6000, 1000, 1.0)]
  expect turns([pillar], 600, (2000, 3000), (8000, 3000))
    == [(4000, 7000, -1.0), (6000, 7000, -1.0)]
  expect turns([pillar], 1600, (2000, 3000), (8000, 3000)) is none
}

test "the way doubles back around the ends of fences" {
  fences = [outline([(0, 3000), (8000, 3000)]), outline([(2000, 6000), (10_000, 6000)])]
  expect turns(fences, 900, (1000, 1000), (9000, 9000)) == [(8000, 3000, 1.0), (2000, 6000, -1.0)]
}

test "a gap that's only narrow in the middle of a turn is still too narrow" {
  fence = outline([(0, 5000), (9000, 5000)])
  expect turns([fence], 500, (1000, 4000), (1000, 6000)) == [(9000, 5000, 1.0)]
  expect turns([fence], 510, (1000, 4000), (1000, 6000)) is none
}

test "the way bends for a post that's beside the straight line and not across it" {
  expect turns([outline([(5000, 5200), (5000, 9999)])], 500, (1000, 5000), (9000, 5000))
    == [(5000, 5200, 1.0)]
}

test "the way comes back to a corner that it couldn't get around the first time" {
  // The fence's end can be reached from the start, but the short fence stands too near to pass.
  fences = [outline([(0, 0), (5000, 5000)]), outline([(5950, 5000), (7000, 4500)])]
  expect turns(fences, 500, (4000, 1000), (1000, 4000))
    == [(7000, 4500, 1.0), (5950, 5000, 1.0), (5000, 5000, 1.0)]
}

// A way's length in ticks, or none if there's no way.
fn length_by(ground: Ground, body: Body, ends: [Spot], long_after: Int) -> F64? {
  others = ends[2..].map(spot => End { spot })
  way = try find_way(
    ground,
    Corners(ground),
    body,
    ends[0],
    ends[1],
    others,
    _ => false,
    long_after,
  )
  var length = 0.0, at = ends[0].point
  for bend in way.bends {
    length += at.distance_to(body.on_orbit(bend.center, bend.from))
      + bend.sweep.abs() * body.orbit()
    onward = bend.from.scale(bend.sweep.cos()) + turned_left(bend.from).scale(bend.sweep.sin())
    at = body.on_orbit(bend.center, onward)
  }

  length + at.distance_to(way.end)
}

// Blocks, fences and posts that stand in rows, with streets that are 30,000 wide. Each corner is
// then moved by less than `jitter`. Also returns from two to four crossroads that are in the open.
fn any_town(edit rng: Rng, jitter: Int, widest: Body) -> (Ground, List<Spot>)? {
  side = rng.between(2, 7)
  blocks = List.filled_by(side * side, i => {
    (x, y) = (100_000 * (i % side), 100_000 * (i / side))
    block = rectangle(x + 30_000, y + 30_000, x + 100_000, y + 100_000).map(corner => {
      Point { x: corner.x + rng.below(jitter), y: corner.y + rng.below(jitter) }
    })

    copy block[..if rng.chance(0.8) { 4 } else { rng.below(4) }]
  })

  size = 100_000 * side + 30_000
  ground = Ground([rectangle(0, 0, size, size)], blocks)
  crossroads = List.filled_by(rng.between(2, 4), _ => {
    Point { x: 100_000 * rng.below(side + 1) + 15_000, y: 100_000 * rng.below(side + 1) + 15_000 }
  })

  ends = crossroads.filter_map(point => widest.spot_exactly_at(ground, point))
  if ends.size < 2 { none } else { (ground, ends) }
}

test "a long search finds as short a way as one that tries every leg" (seed: u64) {
  var rng = random.new(seed)
  body = Body { radius: each(50, 5000, 15_000) }
  (ground, all) = any_town(edit rng, each(1, 8000, 60_000), body) else return

  // The other ends needn't be tried if there's no way to the goal.
  has_way = length_by(ground, body, all[..2], Int.max_value()) is not none
  ends = if has_way { all[..] } else { all[..2] }
  long = length_by(ground, body, ends, each(0, 300))
  expect (long is not none) == has_way
  if length_by(ground, body, ends, Int.max_value()) is some(shortest) {
    expect long is some(length) and length.is_near(shortest, 20.0)
  }
}

fn check_doubtful_gaps(seed: u64, jitter: Int) {
  var rng = random.new(seed)
  wider = Body { radius: 15_007 }
  (ground, ends) = any_town(edit rng, jitter, wider) else return
  shortest = length_by(ground, wider, ends[..2], Int.max_value()) else return
  found = length_by(ground, Body { radius: 15_000 }, ends[..2], 0)
  expect found is some(length) and length < shortest + 20.0
}

test "gaps that are a few ticks too narrow never cost a long search a wider way" (seed: u64) {
  check_doubtful_gaps(seed, each(20, 40))
}

test "a way through such a gap doesn't screen off the only sure one" {
  check_doubtful_gaps(11008347670217777424, 40)
}
