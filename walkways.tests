fn at(x: F64, y: F64) -> Point { Point { x, y } }

fn rectangle(left: F64, bottom: F64, right: F64, top: F64) -> List<Point> {
  [at(left, bottom), at(right, bottom), at(right, top), at(left, top)]
}

fn Level.area(self) -> F64 {
  var area = 0.0
  for t in @triangles() {
    area += ((t.b.x - t.a.x) * (t.c.y - t.a.y) - (t.b.y - t.a.y) * (t.c.x - t.a.x)) / 2.0
  }

  area
}

test "the triangles cover the floor, apart from the obstacles" {
  level = Level([rectangle(0.0, 0.0, 10.0, 5.0)], [rectangle(9.5, 1.0, 12.0, 2.0)])
  expect level.area() == 49.5
}

test "a level may fill the whole range" {
  limit = F64(max_coordinate)
  twisted = [at(-limit, -limit), at(limit, limit), at(limit, -limit), at(-limit, limit)]
  expect Level([twisted], []).area() == 2.0 * limit * limit
}

test "an outline with a bad coordinate is named" {
  bad = each(F64.nan(), F64.infinity(), -1_000_000.001, 1e300)
  room = rectangle(0.0, 0.0, 1.0, 1.0)
  expect Level([room, [at(bad, 0.0)]], []) fails BadOutline.floor(1)
  expect Level([room], [[at(0.0, bad)]]) fails BadOutline.obstacle(0)
}
