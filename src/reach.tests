import random { Rng }
import ./body { Body }
import ./search { find_way }
import ./shapes { Clutter, outline, place, rectangle, unit }

const clutter = Clutter {
  size: 20,
  fewer_than: 40,
  most_corners: 3,
  small_size: 2,
  large_size: 16,
  chance_of_large: 0.3,
}

fn check_reach(edit rng: Rng, step: Int, is_tiled: Bool) {
  obstacles = clutter.any_obstacles(edit rng, step)
  side = if is_tiled { 20 } else { 1 }
  tile = 20 * unit / side
  floors = List.filled_by(side * side, i => {
    (x, y) = (i % side * tile, i / side * tile)
    rectangle(x, y, x + tile, y + tile)
  })

  ground = Ground(floors, obstacles)
  corners = Corners(ground)
  for radius in [50, unit / 4, unit / 2, unit, 3 * unit / 2] {
    body = Body { radius }
    spots =
      List.filled_by(20, _ => place(edit rng, 20, step)).filter_map(at => body.spot_at(ground, at))
    start = spots.first() else continue
    var reach = Reach(ground, corners, body, start, :cuts)
    for spot in spots {
      way = find_way(ground, corners, body, start, spot, [], _ => false)
      for _ in 0..20 { expect reach.may_overlap(spot.point.bounds()) or way is none }

      // The search may not find a way through a gap that's a few ticks too narrow.
      thinner = Body { radius: max(radius - 10, 50) }
      if reach.may_include(spot) {
        expect way is not none
          or find_way(ground, corners, thinner, start, spot, [], _ => false) is not none
      } else {
        expect way is none
      }
    }
  }
}

test "a spot is in reach just if the search finds a way to it" (seed: u64) {
  var rng = random.new(seed)
  check_reach(edit rng, each(1, unit / 2), each(false, true))
}

test "a box that's beyond a slanted fence is ruled out, once enough have been asked about" {
  fence: List<Point> = [Point { x: 0, y: 0 }, Point { x: 10_000, y: 10_000 }]
  ground = Ground([rectangle(0, 0, 10_000, 10_000)], [fence])
  corners = Corners(ground)
  start = Body { radius: 500 }.spot_at(ground, Point { x: 8000, y: 2000 }) else panic("no room")
  var reach = Reach(ground, corners, Body { radius: 500 }, start, :edges)

  beyond = Bounds { left: 1000, bottom: 5001, right: 5000, top: 9000 }
  expect reach.may_overlap(beyond)
  expect not reach.may_overlap(beyond) and reach.may_overlap(beyond.grown(1))
}

test "a gap is found beside the end of a fence" {
  var rng = random.new(1906)
  check_reach(edit rng, 1, true)
}

test "a gap amid a row of posts along a wall is only found with the most care" {
  x = 10 * unit + unit / 2
  var obstacles = List.filled_by(100, i => outline([((2 * i + 1) * unit, unit)]))
  obstacles.push([Point { x, y: unit }, Point { x, y: 50 * unit }])
  ground = Ground([rectangle(0, 0, 200 * unit, 50 * unit)], obstacles)
  (corners, body) = (Corners(ground), Body { radius: 3 * unit / 5 })
  spots = [5, 15].map(
    at => body.spot_at(ground, Point { x: at * unit, y: 9 * unit }) else panic("no room")
  )

  care = each(Care.all)
  var reach = Reach(ground, corners, body, spots[0], care)
  expect reach.may_include(spots[1]) == (care != :long_cuts)
}
