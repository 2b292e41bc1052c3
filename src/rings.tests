import random
import ./shapes { outline, rectangle }

fn is_cut_off(ground: Ground, radius: Int, start: Point, goal: Point) -> Bool {
  var rings = Rings(ground, Body { radius }, start, goal)
  rings.find_cut(Int.max_value())
}

test "a fence that ends near the middle of a wall cuts off only a body that's wider than the gap" {
  ground = Ground([rectangle(0, 0, 10_000, 10_000)], [outline([(0, 5000), (9000, 5000)])])
  (start, goal) = (Point { x: 1000, y: 1000 }, Point { x: 1000, y: 9000 })
  expect not is_cut_off(ground, 500, start, goal)
  expect is_cut_off(ground, 510, start, goal)
  expect not is_cut_off(ground, 510, start, Point { x: 9000, y: 1000 })
}

// The model in tests/ looks for rings too, so this checks them in another way. The line between
// two cells often goes right through a corner.
test "in a maze, a cell is cut off just if a walk from cell to cell can't reach it" (seed: u64) {
  var rng = random.new(seed), fences = List<List<Point>>(), reachable = UnionFind()
  for cell in 0..36 {
    (right, top) = (cell % 6 * 1000 + 1000, cell / 6 * 1000 + 1000)
    for (dx, dy) in [(1, 0), (0, 1)] {
      if rng.chance(0.5) {
        // The gaps at a fence's ends are too narrow, even where two of them meet.
        ends = [100 * rng.below(4), 1000 - 100 * rng.below(4)]
        fences.push(outline(ends.map(back => (right - dy * back, top - dx * back))))
      } else if right + dx <= 6000 and top + dy <= 6000 {
        _ = reachable.union(cell, cell + dx + 6 * dy)
      }
    }
  }

  ground = Ground([rectangle(0, 0, 6000, 6000)], fences)
  start = rng.below(36)
  radius = each(320, 500)
  for goal in 0..36 {
    expect is_cut_off(ground, radius, middle_of(start), middle_of(goal))
      == (reachable.find(start) != reachable.find(goal))
  }
}

fn middle_of(cell: Int) -> Point { Point { x: cell % 6 * 1000 + 500, y: cell / 6 * 1000 + 500 } }
