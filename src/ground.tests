import random
import ./grid { max_ticks, turn }
import ./shapes { outline, rectangle }

test "an obstacle makes a hole, whichever way the outlines run" {
  floor = rectangle(0, 0, 10, 10)
  pillar = rectangle(4, 4, 6, 6)
  ground = Ground([each(floor, floor.reversed())], [each(pillar, pillar.reversed())])
  expect ground.area() == 96 and ground.walls.size == 8
}

test "floors that touch or overlap have no wall between them" {
  expect Ground([rectangle(0, 0, 10, 10), rectangle(10, 0, 20, 10)], []).walls.size == 6
  overlapping = Ground([rectangle(0, 0, 10, 10), rectangle(5, 5, 15, 15)], [])
  expect overlapping.area() == 175 and overlapping.walls.size == 8
}

test "the backward loop of a twisted obstacle doesn't cancel the obstacle under it" {
  bow_tie = outline([(2, 2), (8, 8), (8, 2), (2, 8)])
  expect Ground([rectangle(0, 0, 10, 10)], [rectangle(2, 2, 8, 8), bow_tie]).area() == 64
}

test "an obstacle that's only a line or a point is a wall" {
  ground = Ground([rectangle(0, 0, 10, 10)], [each(outline([(2, 2), (8, 5)]), outline([(5, 5)]))])
  expect ground.area() == 100 and ground.walls.size == 5
}

test "a level with no floor has no ground" {
  ground = Ground([[], outline([(1, 1)])], [[], rectangle(0, 0, 5, 5)])
  expect ground.area() == 0 and ground.walls.is_empty()
}

fn winds_around(corners: [Point], point: Point) -> Bool {
  var winding = 0
  for side in sides(corners) {
    is_on_left = turn(side.from, side.to, point) > 0
    if side.from.y <= point.y < side.to.y and is_on_left { winding += 1 }
    if side.to.y <= point.y < side.from.y and not is_on_left { winding -= 1 }
  }

  winding != 0
}

fn scribbles(edit rng: random.Rng) -> List<Outline> {
  List.filled_by(rng.below(4), _ => {
    List.filled_by(rng.below(8), _ => Point { x: rng.below(7) * 1000, y: rng.below(7) * 1000 })
  })
}

test "the ground is what's inside a floor and outside every obstacle" (seed: u32) {
  var rng = random.new(seed)
  floors = scribbles(edit rng)
  obstacles = scribbles(edit rng)
  ground = Ground(floors, obstacles)

  // No line between two lattice points comes within several ticks of these.
  for i in 0..36 {
    point = Point { x: i % 6 * 1000 + 71, y: i / 6 * 1000 + 500 }
    is_ground = floors.any(floor => winds_around(floor, point))
      and not obstacles.any(obstacle => winds_around(obstacle, point))

    expect (ground.triangle_at(point) is not none) == is_ground
  }
}

test "a leg is clear if no part of it is too near a wall" {
  ground = Ground([rectangle(0, 0, 100, 100)], [outline([(50, 20), (50, 60)])])
  above = Segment { from: Point { x: 20, y: 70 }, to: Point { x: 80, y: 70 } }
  expect ground.is_clear(above, 10) and not ground.is_clear(above, 11)

  toward = Segment { from: Point { x: 20, y: 40 }, to: Point { x: 45, y: 40 } }
  expect ground.is_clear(toward, 5) and not ground.is_clear(toward, 6)
  expect not ground.is_clear(Segment { ..toward, to: Point { x: 80, y: 40 } }, 1)
}

test "the walls within a distance of a leg are those that keep it from being clear" {
  fences = [outline([(50, 20), (50, 60)]), outline([(30, 81), (70, 81)])]
  ground = Ground([rectangle(0, 0, 100, 100)], fences)
  leg = Segment { from: Point { x: 20, y: 70 }, to: Point { x: 80, y: 70 } }
  (distance, expected) = each((10, 0), (11, 1), (12, 2), (21, 4))
  var count = 0
  ground.each_wall_within(leg, distance, _ => { count += 1 })
  expect count == expected
}

fn ends_of(walls: [Segment]) -> Set<(Point, Point)> {
  Set.of(walls.flat_map(wall => [(wall.from, wall.to), (wall.to, wall.from)]))
}

test "a ground with only some walls has just those, unmoved, inside a frame" (seed: u32) {
  var rng = random.new(seed)
  size = each(10, 1000, max_ticks)
  obstacles = List.filled_by(6, _ => {
    List.filled_by(rng.below(5), _ => {
      Point { x: rng.between(-size, size), y: rng.between(-size, size) }
    })
  })

  floor = rectangle(-size, -size, size, size)
  ground = Ground([floor], obstacles)
  var kept = List<Int>()
  for at in 0..ground.walls.size {
    if rng.chance(0.6) { kept.push(at) }
  }

  fewer = ground.with_only(kept)
  expect fewer.walls.size == kept.size + 3
  expect ends_of(fewer.walls).has_all(ends_of(kept.map(at => ground.walls[at])))
  expect ground.walls.all(wall => fewer.triangle_at(wall.from) is not none)
}

test "two rooms may connect only if the door between them is wide enough" {
  // The door is made of two floors, whose short edges end in the open.
  door = [rectangle(100, 40, 110, 50), rectangle(100, 50, 110, 60)]
  ground = Ground([rectangle(0, 0, 100, 100), rectangle(110, 0, 210, 100)] + door, [])
  left = ground.triangle_at(Point { x: 30, y: 50 }) else panic("off the ground")
  right = ground.triangle_at(Point { x: 180, y: 50 }) else panic("off the ground")
  expect ground.may_connect(left, right, 20)

  walled =
    Ground([rectangle(0, 0, 210, 100)], [rectangle(100, 0, 110, 40), rectangle(100, 60, 110, 100)])
  near = walled.triangle_at(Point { x: 30, y: 50 }) else panic("off the ground")
  far = walled.triangle_at(Point { x: 180, y: 50 }) else panic("off the ground")
  expect walled.may_connect(near, far, 20) and not walled.may_connect(near, far, 21)
}
