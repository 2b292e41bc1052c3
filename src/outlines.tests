import ./ground { Ground }
import ./shapes { outline, rectangle }

test "a point is on a floor if it's inside one or within a tick of its edge" {
  ramp = outline([(0, 0), (1000, 0), (0, 500)])
  floors = Outlines([[], each(ramp, ramp.reversed())])
  for point in outline([(100, 100), (0, 0), (-1, -1), (500, 250), (500, 251), (1001, 0)]) {
    expect floors.cover(point)
  }

  for point in outline([(500, 252), (900, 400), (-2, 100), (1002, 0), (100, -2)]) {
    expect not floors.cover(point)
  }
}

test "a pinhole that rounding closes counts as floor" {
  // A side of each floor misses the origin by a thousandth of a tick.
  floors = [
    outline([(-999, -1), (1000, 1), (0, -2000)]),
    outline([(-1, -1000), (1, 999), (2000, 0)]),
    outline([(1000, 999), (-999, -998), (-2000, 2000)]),
  ]

  origin = Point { x: 0, y: 0 }
  expect floors.all(floor => count_windings(floor, origin) == 0)
  expect Ground(floors, []).is_clear(Segment { from: origin, to: origin }, 100)
  expect Outlines(floors).cover(origin)
}

test "a route that's wholly inside an obstacle is caught, though it's far from every side" {
  block = rectangle(0, 0, 1000, 1000)
  obstacles = Outlines([[], each(block, block.reversed(), block + block)])
  expect not obstacles.are_avoided_by(outline([(400, 500), (600, 500)]), 10)
}

test "a route may use the hollow of an obstacle" {
  horseshoe = outline([(0, 0), (90, 0), (90, 90), (60, 90), (60, 30), (30, 30), (30, 90), (0, 90)])
  route = outline([(45, 50), (45, 200)])
  expect Outlines([horseshoe]).are_avoided_by(route, 14)
  expect not Outlines([horseshoe]).are_avoided_by(route, 16)
}

test "a post, a fence and the last side of a block all count" {
  obstacle = each(outline([(0, 0)]), outline([(0, 0), (90, 0)]), rectangle(0, -500, 90, 500))
  route = outline([(-100, -50), (-100, 50)])
  expect Outlines([obstacle]).are_avoided_by(route, 99)
  expect not Outlines([obstacle]).are_avoided_by(route, 101)
}
