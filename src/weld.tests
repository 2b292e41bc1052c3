import random
import ./ground { Ground }
import ./shapes { outline, rectangle, unit }

test "floors that are well apart are left alone" {
  floors = [rectangle(0, 0, unit, unit), rectangle(unit + weld_distance + 1, 0, 2 * unit, unit)]
  expect weld(floors) == floors
}

test "a corner that just misses a slanted side is joined to it" {
  hall = outline([(0, 0), (3 * unit, unit), (0, unit)])
  porch = outline([(2 * unit, 666_660), (unit, 333_330), (2 * unit, 0)])
  expect weld([hall, porch])[0] == [hall[0], porch[1], porch[0], hall[1], hall[2]]
}

test "bricks that are each a little off leave no crack or pinhole" (seed: u32) {
  var rng = random.new(seed), bricks = List<List<Point>>()
  stagger = each(0, unit)
  for row in 0..4 {
    for column in 0..4 {
      left = column * 2 * unit + row % 2 * stagger
      bricks.push(rectangle(left, row * unit, left + 2 * unit, (row + 1) * unit).map(corner => {
        Point { x: corner.x + rng.between(-300, 300), y: corner.y + rng.between(-300, 300) }
      }))
    }
  }

  // A patch where none is needed would only slow the level down. Only the outer walls need any.
  for patch in weld(bricks)[bricks.size..] {
    expect not patch.all(corner => is_inner(corner.vector()))
  }

  for wall in Ground(weld(bricks), []).walls {
    expect not is_inner(wall.from.vector().mix(wall.to.vector(), 0.5))
  }
}

fn is_inner(position: grid.Vector) -> Bool {
  1.1 < position.x / F64(unit) < 7.9 and 0.1 < position.y / F64(unit) < 3.9
}
