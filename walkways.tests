import ./tests/by_hand { at, rectangle, wall, yard }

fn Level.area(self) -> F64 {
  var area = 0.0
  for t in @triangles() {
    area += ((t.b.x - t.a.x) * (t.c.y - t.a.y) - (t.b.y - t.a.y) * (t.c.x - t.a.x)) / 2.0
  }

  area
}

test "the triangles cover the floor, apart from the obstacles" {
  level = Level([rectangle(0.0, 0.0, 10.0, 5.0)], [rectangle(9.5, 1.0, 12.0, 2.0)])
  expect level.area() == 49.5
}

test "a level may fill the whole range" {
  limit = F64(max_coordinate)
  twisted = [at(-limit, -limit), at(limit, limit), at(limit, -limit), at(-limit, limit)]
  expect Level([twisted], []).area() == 2.0 * limit * limit
}

test "an outline with a bad coordinate is named" {
  bad = each(F64.nan(), F64.infinity(), -1_000_000.001, 1e300)
  room = rectangle(0.0, 0.0, 1.0, 1.0)
  expect Level([room, [at(bad, 0.0)]], []) fails BadOutline.floor(1)
  expect Level([room], [[at(0.0, bad)]]) fails BadOutline.obstacle(0)
}

// A wall across a yard, with a crack at y = 2, a side door at y = 8 and a gate at y = 16.
fn castle() -> Level {
  walls = [(0.0, 1.85), (2.15, 7.5), (8.5, 14.5), (17.5, 20.0)]
  Level(
    [rectangle(0.0, 0.0, 20.0, 20.0)],
    walls.map(((low, high)) => rectangle(9.0, low, 11.0, high)),
  )
}

// Returns the height at which a route across the castle goes through its wall.
fn Level.opening_taken(self, width: F64) -> F64 {
  route = @find_path(at(3.0, 2.0), at(17.0, 2.0), width)
  after = route.find_where(point => point.x > 10.0) else panic("the route doesn't cross the wall")
  route[after - 1].y.round_to(1)
}

test "the rat takes the crack, the knight the side door and the ogre the gate" {
  expect castle().opening_taken(0.2) == 2.0
  expect castle().opening_taken(0.8) == 7.9
  expect castle().opening_taken(2.4) == 15.7
  expect castle().opening_taken(3.1) fails :no_way
}

test "a door fits a character that's exactly as wide, and none that's wider" {
  expect castle().opening_taken(1.0) == 8.0
  expect castle().opening_taken(1.0001) == 15.0
}

test "a straight route is just the start and the goal, as they were given" {
  start = at(1.000_000_1, 1.0 + 1.0 / 3.0)
  goal = each(at(7.0, 19.0), start)
  expect castle().find_path(start, goal, 1.0) == [start, goal]
}

test "a right angle is rounded in four even steps" {
  level = Level([rectangle(0.0, 0.0, 10.0, 10.0)], [rectangle(0.0, 5.0, 5.0, 10.0)])
  route = level.find_path(at(1.0, 3.999_997), at(6.000_003, 9.0), 2.0)
  expect route[1..route.size - 1].map(point => (point.x.round_to(2), point.y.round_to(2)))
    == [(5.2, 4.0), (5.57, 4.15), (5.85, 4.43), (6.0, 4.8)]
}

test "a character has to fit at both ends" {
  blocked = each(at(10.0, 5.0), at(8.7, 5.0), at(0.0, 0.0), at(-5.0, 5.0), at(1e6, 1e6))
  expect castle().find_path(blocked, at(3.0, 3.0), 1.0) fails :start_blocked
  expect castle().find_path(at(3.0, 3.0), blocked, 1.0) fails :goal_blocked
  expect castle().find_path(blocked, at(10.0, 12.0), 1.0) fails :start_blocked
  expect castle().find_path(at(3.0, 3.0), at(4.0, 4.0), each(2e6, 1e308)) fails :start_blocked
}

test "a character may start and end touching a wall" {
  expect castle().find_path(at(8.5, 5.0), at(11.5, 5.0), 1.0) succeeds
}

test "a character with no width can't slip between obstacles that touch" {
  blocks = [rectangle(0.0, 4.0, 5.0, 5.0), rectangle(5.0, 5.0, 10.0, 6.0)]
  level = Level([rectangle(0.0, 0.0, 10.0, 10.0)], blocks)
  expect level.find_path(at(9.0, 1.0), at(1.0, 9.0), 0.0) fails :no_way
  expect castle().opening_taken(0.0) == 2.0
}

test "a character that's narrower than 0.0001 counts as that wide" {
  (gap, fits) = each((0.000_1, true), (0.000_08, false))
  walls = [rectangle(0.0, 4.0, 5.0, 6.0), rectangle(5.0 + gap, 4.0, 10.0, 6.0)]
  level = Level([rectangle(0.0, 0.0, 10.0, 10.0)], walls)
  width = each(0.0, -0.0, 0.000_01, 0.000_1)
  if fits {
    expect level.find_path(at(1.0, 1.0), at(9.0, 9.0), width) succeeds
  } else {
    expect level.find_path(at(1.0, 1.0), at(9.0, 9.0), width) fails :no_way
  }
}

test "the largest level has room for the largest characters" {
  floor = rectangle(-1e6, -1e6, 1e6, 1e6)
  expect Level([floor], []).find_path(at(0.0, 0.0), at(0.0, 0.0), 2e6) succeeds

  divided = Level([floor], [[at(0.0, -1e6), at(0.0, 0.0)]])
  expect divided.find_path(at(-5e5, -5e5), at(5e5, -5e5), 1e6) succeeds
  expect divided.find_path(at(-5e5, -5e5), at(5e5, -5e5), 1e6 + 0.000_1) fails :start_blocked
}

test "a character gets through a thousand hairpin turns that are just wide enough" {
  fences = List.filled_by(1000, i => {
    x = F64(i + 1)
    [0.0, 2.0].map(y => at(x, y + F64(i % 2)))
  })

  level = Level([rectangle(0.0, 0.0, 1001.0, 3.0)], fences)
  route = level.find_path(at(0.5, 0.5), at(1000.5, 0.5), 1.0)
  for i in 1..route.size {
    (from, to) = (route[i - 1], route[i])
    if from.x.floor() != to.x.floor() {
      // It passes each fence through the middle of the gap, which is at the top of every other one.
      y = from.y + (to.y - from.y) * (to.x.floor() - from.x) / (to.x - from.x)
      expect y.is_near(if to.x.floor().floor_mod(2.0) == 1.0 { 2.5 } else { 0.5 }, 0.000_02)
    }
  }
}

test "a request that isn't numbers is refused" {
  bad = each(F64.nan(), F64.infinity(), -1e7)
  expect castle().find_path(at(bad, 3.0), at(3.0, 3.0), 1.0) fails :bad_position
  expect castle().find_path(at(3.0, 3.0), at(3.0, bad), 1.0) fails :bad_position
  expect castle().find_path(at(3.0, 3.0), at(4.0, 4.0), bad) fails :bad_width
}

test "barricades send the knight to the gate, shut him out, and let him back in" {
  var level = castle()
  door = level.raise_barricade(rectangle(8.5, 7.0, 9.5, 9.0))
  expect level.opening_taken(0.8) == 14.9

  gate = level.raise_barricade([at(10.0, 14.0), at(10.0, 18.0)])
  expect level.opening_taken(0.8) fails :no_way
  expect level.opening_taken(0.2) == 2.0

  expect level.lower_barricade(door)
  expect level.opening_taken(0.8) == 7.9
  expect level.lower_barricade(gate)
  expect level.triangles() == castle().triangles()
}

test "a stale id doesn't bring down a later barricade in the same place" {
  var level = castle()
  first = level.raise_barricade(rectangle(8.5, 7.0, 9.5, 9.0))
  expect level.lower_barricade(first)
  _ = level.raise_barricade(rectangle(8.5, 7.0, 9.5, 9.0))
  expect not level.lower_barricade(first)
  expect level.opening_taken(0.8) == 14.9
}

test "a barricade gets the id that's wanted, unless the level has counted past it" {
  var level = castle()
  expect [7, 9, 9, 2].map(id => level.raise_barricade([at(1.0, 1.0)], id)) == [7, 9, 10, 11]
  expect not level.lower_barricade(8)
}

test "a barricade that's refused changes nothing" {
  var level = castle()
  expect level.raise_barricade([at(1.0, 1.0), at(F64.nan(), 2.0)]) fails :bad_corner
  expect level.barricades.is_empty() and level.triangles() == castle().triangles()
}

test "a barricade with no corners blocks nothing, and comes down once by its id" {
  var level = yard()
  before = level.find_path(at(2.0, 2.0), at(18.0, 2.0), 1.0)
  id = level.raise_barricade([])
  expect level.find_path(at(2.0, 2.0), at(18.0, 2.0), 1.0) == before
  expect level.lower_barricade(id)
  expect not level.lower_barricade(id)
}

test "a level with no floor builds, and blocks every start" {
  level = Level([], [wall])
  expect level.triangles().is_empty()
  expect level.find_path(at(2.0, 2.0), at(18.0, 2.0), 0.0) fails :start_blocked
  expect level.approach(at(2.0, 2.0), at(18.0, 2.0), 0.0, 100.0) fails :start_blocked
}
