// Sends characters over the seams between floors. The distances here are README.md's, written out
// so that they don't follow a change to the library's constants.

import math { tau }
import random { Rng }
import vectors { vec2 }
import ../walkways { Level, Point }
import ./levels { Placement, in_32_bits, point, rectangle }
import ./model { Model, Place }

fn level_of(floors: [List<Place>]) -> Level { Level(floors.map(floor => floor.map(point)), []) }

// Paves a hall of 12 by 8 with rows of tiles. Their lengths differ, so that some of their corners
// meet other corners, and some meet the middle of a side.
fn paving(edit rng: Rng) -> List<List<Place>> {
  var tiles = List<List<Place>>()
  for bottom in 0..8 by 2 {
    var left = 0
    while left < 12 {
      right = min(left + rng.between(1, 4), 12)
      tile = rectangle(F64(left), F64(bottom), F64(right), F64(bottom + 2))
      tiles.push(if rng.chance(0.5) { tile } else { tile.reversed() })
      left = right
    }
  }

  rng.shuffle(edit tiles)
  tiles
}

// Returns where a hall is put, at its own size and within reach of the origin in x and in y.
fn any_hall(edit rng: Rng, reach: F64) -> Placement {
  angle = rng.float() * tau
  Placement {
    origin: vec2(rng.float() - 0.5, rng.float() - 0.5).scale(2.0 * reach),
    along: vec2(angle.cos(), angle.sin()),
  }
}

// A character that all but fills the hall sweeps over every seam, so any crack would stop it.
fn expect_open_hall(tiles: [List<Place>], hall: Placement) {
  level = level_of(tiles)
  (start, goal) = (point(hall.of(vec2(4.0, 4.0))), point(hall.of(vec2(8.0, 4.0))))
  expect level.find_path(start, goal, 7.99) == [start, goal]
  expect level.find_path(start, goal, 8.01) fails :start_blocked

  for (from, to) in [(vec2(0.1, 0.1), vec2(11.9, 7.9)), (vec2(0.1, 7.9), vec2(11.9, 0.1))] {
    ends = [from, to].map(end => point(hall.of(end)))
    expect level.find_path(ends[0], ends[1], 0.1) == ends
  }
}

test "slanted tiles that were kept in 32-bit floats are one floor" (seed: u64) {
  var rng = random.new(seed)
  hall = any_hall(edit rng, each(10.0, 500.0, 8000.0))
  expect_open_hall(
    paving(edit rng).map(tile => tile.map(corner => in_32_bits(hall.of(corner)))),
    hall,
  )
}

// Moves each corner outward in both directions, by amounts from `least` to `most`.
fn grown(edit rng: Rng, tile: [Place], least: F64, most: F64) -> List<Place> {
  middle = tile[0].mix(tile[2], 0.5)
  tile.map(corner => {
    [x, y] = [least + (most - least) * rng.float(), least + (most - least) * rng.float()]
    corner + vec2(x.copysign(corner.x - middle.x), y.copysign(corner.y - middle.y))
  })
}

fn check_grown(seed: u64, least: F64, most: F64) {
  var rng = random.new(seed)
  hall = any_hall(edit rng, 10.0)
  tiles = paving(edit rng).map(tile => grown(edit rng, tile, least, most))
  expect_open_hall(tiles.map(tile => tile.map(corner => hall.of(corner))), hall)
}

test "tiles that overlap, or miss each other by less than 0.001, are one floor" (seed: u64) {
  set_time_limit(120s)
  check_grown(seed, each(-0.000_49, 0.000_01), each(0.000_02, 0.000_5, 0.001, 0.002))
}

test "triangles that nearly meet are one floor, though their angles are sharp" (seed: u64) {
  set_time_limit(120s)
  var rng = random.new(seed), triangles = List<List<Place>>()
  hall = any_hall(edit rng, 10.0)
  overlap = each(0.0, 0.001, 0.003)
  for tile in paving(edit rng) {
    for triangle in [[tile[0], tile[1], tile[2]], [tile[2], tile[3], tile[0]]] {
      middle = (triangle[0] + triangle[1] + triangle[2]).scale(1.0 / 3.0)
      triangles.push(triangle.map(corner => {
        outward = (corner - middle).normalize_or_zero()
        hall.of(corner + outward.scale(rng.float() * (overlap + 0.000_49) - 0.000_49))
      }))
    }
  }

  expect_open_hall(triangles, hall)
}

test "welding doesn't open a crack between tiles that overlap" {
  check_grown(13919192201689112431, 0.000_01, 0.001)
}

test "a corner is joined to a side that it nearly touches, though that side is welded away from it" {
  ledge = rectangle(-1.0, 0.000_9, 0.0, 1.0)
  level = level_of([ledge, rectangle(0.0, 0.0, 10.0, 4.0), rectangle(1.0, -3.0, 4.0, -0.000_9)])
  expect level.find_path(Point { x: 2.5, y: 2.0 }, Point { x: 2.5, y: -1.5 }, 2.9) succeeds
}

test "a crack of 0.001 is closed, and one that's any wider is a wall" {
  // The porch's corners meet either the hall's corners or the middle of its side.
  (bottom, top) = each((0.0, 4.0), (1.0, 3.0))
  hall = rectangle(0.0, 0.0, 4.0, 4.0)
  (start, goal) = (Point { x: 2.0, y: 2.0 }, Point { x: 6.0, y: 2.0 })
  expect level_of([hall, rectangle(4.001, bottom, 8.0, top)]).find_path(start, goal, 1.0)
    == [start, goal]
  expect level_of([hall, rectangle(4.001_001, bottom, 8.0, top)])
    .find_path(start, goal, 0.0) fails :no_way
}

fn Level.has_ground_at(self, place: Place) -> Bool {
  _ = @find_path(point(place), point(place), 0.0) catch :start_blocked { return false }
  true
}

test "a row of close corners doesn't drag a floor's edge along" {
  // Each spike's tip is 0.0009 farther into the hall than the last.
  spikes = List.filled_by(6, i => {
    tip = vec2(2.0, 0.000_9 * F64(i + 1))
    [vec2(0.0, 0.0), vec2(-0.1, 1.0), vec2(0.1, 1.0)].map(offset => tip + offset)
  })

  hall: List<Place> = [
    vec2(2.0, 0.0),
    vec2(4.0, 0.0),
    vec2(4.0, 4.0),
    vec2(0.0, 4.0),
    vec2(0.0, 0.0),
  ]
  level = level_of(each([hall] + spikes, spikes.reversed() + [hall]))
  for step in 1..40 {
    expect level.has_ground_at(vec2(F64(step) / 10.0, 0.002_1))
    expect not level.has_ground_at(vec2(F64(step) / 10.0, -0.002))
  }
}

test "welding moves no floor's edge by more than 0.002" (seed: u64) {
  // These floors are so small that most of their corners are welded to something.
  var rng = random.new(seed)
  size = each(0.01, 0.03)
  floors = List.filled_by(rng.between(1, 6), _ => {
    List.filled_by(rng.between(3, 6), _ => vec2(rng.float(), rng.float()).scale(size))
  })

  (level, model) = (level_of(floors), Model(floors, []))
  for _ in 0..300 {
    place =
      vec2(rng.float() - 0.5, rng.float() - 0.5).scale(size + 0.006) + vec2(size, size).scale(0.5)

    // Even the narrowest character needs another 0.00005 to stand in.
    if model.distance_to_outlines(place) > 0.002_05 {
      expect level.has_ground_at(place) == model.is_ground(place)
    }
  }
}

test "a floor with no area is no bridge over a chasm" {
  banks = [rectangle(0.0, 0.0, 4.0, 4.0), rectangle(10.0, 0.0, 14.0, 4.0)]
  level = level_of([banks[0], banks[1], [vec2(2.0, 3.998_5), vec2(12.0, 3.999_5)]])
  expect level.find_path(Point { x: 2.0, y: 2.0 }, Point { x: 12.0, y: 2.0 }, 0.0) fails :no_way
}

test "a floor with no area doesn't narrow a corridor" {
  level = level_of([rectangle(0.0, 0.0, 10.0, 1.0), [vec2(5.0, 0.000_9)]])
  expect level.find_path(Point { x: 0.5, y: 0.5 }, Point { x: 9.5, y: 0.5 }, 1.0) succeeds
}

test "floors with no area change nothing, wherever they are in the list" (seed: u64) {
  var rng = random.new(seed)
  hall = any_hall(edit rng, 10.0)
  tiles = paving(edit rng)[..8].map(tile => tile.map(corner => hall.of(corner)))
  corners = tiles.flat_map(tile => grown(edit rng, tile, -0.002, 0.002))

  var floors = copy tiles
  for _ in 0..5 {
    stops = List.filled_by(rng.between(1, 4), _ => corners[rng.below(corners.size)])
    there_and_back = stops + stops.reversed()
    in_line = stops.map(_ => stops[0].mix(stops[stops.size - 1], rng.float()))
    floors.insert(
      rng.below(floors.size + 1),
      if rng.chance(0.5) { there_and_back } else { in_line },
    )
  }

  expect level_of(floors).triangles() == level_of(tiles).triangles()
}

test "a side passage that overlaps a corridor almost to its far wall doesn't narrow it" {
  level = level_of([rectangle(0.0, 0.0, 10.0, 1.0), rectangle(4.0, 0.000_5, 5.0, 9.0)])
  (start, goal) = (Point { x: 0.5, y: 0.5 }, Point { x: 9.5, y: 0.5 })
  expect level.find_path(start, goal, 1.0) == [start, goal]
}

test "a character that just fits a floor still does, whatever other floors are drawn" (seed: u64) {
  var rng = random.new(seed)
  hall = any_hall(edit rng, 10.0)
  width = each(0.000_5, 0.01, 1.0)
  corridor = rectangle(0.0, 0.0, 10.0, width)

  // Each of the other corners is near one of the corridor's corners or sides.
  var floors = List.filled_by(rng.between(1, 4), _ => List.filled_by(rng.between(3, 5), _ => {
    near = vec2(2.5 * F64(rng.below(5)), width * F64(rng.below(2)))
    near + vec2(rng.float() - 0.5, rng.float() - 0.5).scale(0.004)
  }))

  floors.insert(rng.below(floors.size + 1), corridor)
  level = level_of(floors.map(floor => floor.map(corner => hall.of(corner))))
  ends = [width / 2.0, 10.0 - width / 2.0].map(x => point(hall.of(vec2(x, width / 2.0))))
  expect level.find_path(ends[0], ends[1], width) == ends
}

test "a corner that's welded inward leaves no notch, though its side is all but covered" {
  tip = vec2(0.000_033, 0.000_002)
  level = level_of([
    rectangle(-1.0, 0.0, 0.0, 1.0),
    [vec2(0.000_027, -1.0), vec2(2.0, -1.0), vec2(2.0, 0.0), vec2(-0.000_004, -0.000_004)],
    [tip, vec2(1.0, -1.0), vec2(-2.0, -1.0), vec2(-1.0, 2.0)],
  ])

  center = vec2(-0.28, -0.23)
  expect level.find_path(point(center), point(center), 2.0 * (tip - center).length()) succeeds
}

test "a pinhole where three floors cross doesn't stand in a hall like a post" {
  wing: List<Place> = [vec2(6.0, -1.0), vec2(1.000_2, -1.0), vec2(-0.999_8, 1.0), vec2(6.0, 1.0)]
  level = level_of([rectangle(-6.0, -1.0, 6.0, 0.0), wing, wing.map(at => vec2(-at.x, at.y))])
  (start, goal) = (Point { x: -4.0, y: 0.0 }, Point { x: 4.0, y: 0.0 })
  expect level.find_path(start, goal, 1.5) == [start, goal]
}

// Returns floors that leave just a hole between them, and whose corners are all far from it. The
// hole has to be convex, and run counterclockwise.
fn floors_around(hole: [Place]) -> List<List<Place>> {
  List.filled_by(hole.size, i => {
    along = (hole[(i + 1) % hole.size] - hole[i]).normalize_or_zero()
    rectangle(-9.0, -5.0, 9.0, 0.0).map(corner => Placement { origin: hole[i], along }.of(corner))
  })
}

test "a hole up to 0.001 across is closed with no corner near, and a wider one isn't" (seed: u64) {
  var rng = random.new(~seed)
  any_size = 0.000_9 * rng.float()
  check_hole(seed, each(0.000_001, 0.000_005, any_size, 0.000_99, 0.001_01), each(0.005, 1.0))
}

test "plugging a hole doesn't open the end of it that rounding had shut" {
  check_hole(12054016771048308057, 0.000_001, 0.005)
}

fn check_hole(seed: u64, across: F64, length: F64) {
  var rng = random.new(seed)
  hall = any_hall(edit rng, 10.0)
  var hole: List<Place> = [vec2(0.0, across), vec2(-length, 0.0), vec2(length, 0.0)]
  if rng.chance(0.5) { hole.push(vec2(length, across * (0.2 + 0.6 * rng.float()))) }
  level = level_of(floors_around(hole).map(floor => floor.map(corner => hall.of(corner))))

  (start, goal) = (point(hall.of(vec2(0.0, -2.0))), point(hall.of(vec2(0.0, 2.0))))
  expect (level.find_path(start, goal, 3.0) == [start, goal]) == (across <= 0.001)
}

test "a character that just fits inside any one floor fits in the level" (seed: u64) {
  var rng = random.new(seed)
  smudge = each(0.000_05, 0.002)
  floors = List.filled_by(rng.between(2, 6), _ => List.filled_by(rng.between(3, 5), _ => {
    vec2(F64(rng.below(4)), F64(rng.below(4))) + vec2(rng.float(), rng.float()).scale(smudge)
  }))

  level = level_of(floors)
  for floor in floors {
    alone = Model([floor], [])
    for corner in floor {
      for reach in [0.003, 0.003, 1.0, 1.0] {
        place = corner + vec2(rng.float() - 0.5, rng.float() - 0.5).scale(2.0 * reach)
        width = 2.0 * alone.distance_to_outlines(place)
        if width >= 0.000_1 and alone.is_ground(place) {
          expect level.find_path(point(place), point(place), width) succeeds
        }
      }
    }
  }
}
