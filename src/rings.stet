// Shows that there's no way, without trying every corner that can be reached.
//
// A body can't pass between two walls that are closer than its width, so they may as well be
// joined. It's cut off if joined walls make a ring around just one of the start and the goal, and
// such a ring crosses the straight line between those an odd number of times.

import graph { UnionFind }
import ./body { Body }
import ./grid { Point, Segment, nearest_point, turn }
import ./ground { Ground }

pub type Rings {
  ground: read Ground,
  line: Segment,
  width: Int,
  // Wall w's start is 2w after an even number of crossings, and 2w + 1 after an odd number.
  joined: UnionFind = UnionFind(),
  next_wall: Int = 0,
  comparisons: Int = 0,
}

// The body has to fit at the start and at the goal, so that no join touches those.
pub fn Rings.new(ground: Ground, body: Body, start: Point, goal: Point) -> Rings {
  Rings { ground, line: Segment { from: start, to: goal }, width: body.shut_gap() }
}

// Goes on joining walls until it has compared about `budget` pairs since it was made. Returns true
// when it finds a ring that cuts the start off from the goal.
pub fn Rings.find_cut(edit self, budget: Int) -> Bool {
  while @next_wall < @ground.walls.size and @comparisons < budget {
    wall = @next_wall
    @next_wall += 1
    @join_neighbors(wall)
    if @joined.find(2 * wall) == @joined.find(2 * wall + 1) { return true }
  }

  false
}

// Walls don't cross, so two of them are closest at an end of one.
fn Rings.join_neighbors(edit self, at: Int) {
  ground = @ground
  wall = ground.walls[at]
  for end in [wall.from, wall.to] {
    ground.each_wall_near(end, @width, other => {
      @comparisons += 1
      gap = ground.walls[other].offset_from(end.vector())
      if gap.length() >= F64(@width) { return }

      across = nearest_point(end.vector() + gap)
      crossings = count_crossings(@line, [wall.from, end, across, ground.walls[other].from])
      for before in 0..2 {
        _ = @joined.union(2 * at + before, 2 * other + (before + crossings) % 2)
      }
    })
  }
}

// A stop that's on the line counts as being to its right.
fn count_crossings(line: Segment, stops: [Point]) -> Int {
  var count = 0
  for i in 1..stops.size {
    step = Segment { from: stops[i - 1], to: stops[i] }
    if straddles(step, line) and straddles(line, step) { count += 1 }
  }

  count
}

fn straddles(step: Segment, line: Segment) -> Bool {
  (turn(line.from, line.to, step.from) > 0) != (turn(line.from, line.to, step.to) > 0)
}
