// A slow, plain model of a level, written from the spec. It works on the outlines as they were
// given, with no grid, triangles or search, and calls nothing of the library's.

import math { pi, tau }
import vectors { Vec2, vec2 }

pub type Place = Vec2<F64>
pub data Wall { from: Place, to: Place }
pub data Model { floors: List<List<Place>>, obstacles: List<List<Place>>, walls: List<Wall> }

pub fn Model.new(floors: [List<Place>], obstacles: [List<Place>]) -> Model {
  var walls = obstacles.flat_map(sides_of)

  // Part of a floor's side is a wall unless there's floor on both sides of it.
  floor_sides = floors.flat_map(sides_of).filter(side => side.from != side.to)
  for side in floor_sides {
    along = side.to - side.from
    var cuts: List<F64> = [0.0, 1.0]
    for other in floor_sides {
      (on_side, on_other) = closest_places(side, other)
      if (on_side - on_other).length() < 1e-9 { cuts.push(side.fraction_at(on_side)) }
      cuts.push(side.fraction_at(other.from))
    }

    cuts.sort_by(cut => cut)
    aside = vec2(-along.y, along.x).scale(1e-8)
    for i in 1..cuts.size {
      middle = side.at((cuts[i - 1] + cuts[i]) / 2.0)
      is_seam = covers(floors, middle + aside) and covers(floors, middle - aside)
      if cuts[i] - cuts[i - 1] > 1e-6 and not is_seam {
        walls.push(Wall { from: side.at(cuts[i - 1]), to: side.at(cuts[i]) })
      }
    }
  }

  Model { floors, obstacles, walls }
}

fn sides_of(corners: List<Place>) -> List<Wall> {
  List.filled_by(corners.size, i => Wall { from: corners[i], to: corners[(i + 1) % corners.size] })
}

fn covers(outlines: [List<Place>], place: Place) -> Bool {
  outlines.any(corners => {
    var angle = 0.0
    for side in sides_of(corners) {
      angle += (side.from - place).cross(side.to - place)
        .atan2((side.from - place).dot(side.to - place))
    }

    angle.abs() > 3.0
  })
}

pub fn Wall.at(self, fraction: F64) -> Place { @from.mix(@to, fraction) }

pub fn Wall.fraction_at(self, place: Place) -> F64 {
  if @from == @to { return 0.0 }
  ((place - @from).dot(@to - @from) / (@to - @from).length_squared()).clamp(0.0, 1.0)
}

pub fn Wall.distance_to(self, place: Place) -> F64 { (@at(@fraction_at(place)) - place).length() }

fn Wall.height_of(self, place: Place) -> F64 { (@to - @from).cross(place - @from) }

fn Wall.is_crossed_by(self, other: Wall) -> Bool {
  (@height_of(other.from) > 0.0) != (@height_of(other.to) > 0.0)
    and (other.height_of(@from) > 0.0) != (other.height_of(@to) > 0.0)
}

fn closest_places(a: Wall, b: Wall) -> (Place, Place) {
  var tried: List<Place> = [a.from, a.to, a.at(a.fraction_at(b.from)), a.at(a.fraction_at(b.to))]
  if a.is_crossed_by(b) {
    tried.push(a.at(b.height_of(a.from) / (b.height_of(a.from) - b.height_of(a.to))))
  }

  pairs = tried.map(place => (place, b.at(b.fraction_at(place))))
  pairs.min_by(((p, q)) => (p - q).length()) else panic("nothing was tried")
}

pub fn Model.is_ground(self, place: Place) -> Bool {
  covers(@floors, place) and not covers(@obstacles, place)
}

// This counts every side, even a seam between floors.
pub fn Model.distance_to_outlines(self, place: Place) -> F64 {
  distances = (@floors + @obstacles).flat_map(sides_of)
    .map(side => (side.at(side.fraction_at(place)) - place).length())
  distances.min() else F64.infinity()
}

// Returns how near a straight walk comes to a wall, or 0 if it starts off the ground.
pub fn Model.clearance(self, from: Place, to: Place) -> F64 {
  if not @is_ground(from) { return 0.0 }

  var least = F64.infinity()
  for wall in @walls {
    (p, q) = closest_places(Wall { from, to }, wall)
    least = min(least, (p - q).length())
  }

  least
}

// Returns the width of the widest character that can get from one place to another.
//
// A character can't pass between two walls that are closer than its width, so they may as well be
// joined. It's cut off exactly when joined walls make a ring with one of the places inside, and
// such a ring crosses the line between the places an odd number of times.
pub fn Model.widest(self, start: Place, goal: Place) -> F64 {
  at_ends = 2.0 * min(@clearance(start, start), @clearance(goal, goal))
  line = Wall { from: start, to: goal }

  var joins = List<(F64, Int, Int, Int)>()
  for i, a in @walls {
    for j, b in @walls[..i] {
      (p, q) = closest_places(a, b)
      if (p - q).length() >= at_ends { continue }
      steps = [Wall { from: a.from, to: p }, Wall { from: p, to: q }, Wall { from: q, to: b.from }]
      joins.push(((p - q).length(), i, j, steps.count(step => line.is_crossed_by(step))))
    }
  }

  // A wall's parity counts the crossings on the way to it from the first wall of its group.
  var group = List.filled_by(@walls.size, i => i), parity = List.filled(@walls.size, 0)
  for (gap, i, j, crossings) in joins.sorted_by(join => join.0) {
    mismatch = (parity[i] + parity[j] + crossings) % 2
    (kept, merged) = (group[i], group[j])
    if kept == merged and mismatch == 1 { return gap }
    for k in 0..group.size {
      if group[k] == merged { (group[k], parity[k]) = (kept, (parity[k] + mismatch) % 2) }
    }
  }

  at_ends
}

// Returns the length of the shortest route that only turns at places on rings around the corners.
// That's a little longer than the best one, and it's infinite if no such route fits.
pub fn Model.rough_length(self, start: Place, goal: Place, width: F64) -> F64 {
  var places: List<Place> = [goal, start]
  for corner in (@floors + @obstacles).flat_map(corners => corners) {
    for step in 0..12 {
      angle = F64(30 * step).to_radians()
      place = corner + vec2(angle.cos(), angle.sin()).scale(0.52 * width)
      if @clearance(place, place) >= width / 2.0 { places.push(place) }
    }
  }

  var lengths = List.filled(places.size, F64.infinity()), left = List.filled_by(places.size, i => i)
  lengths[1] = 0.0
  loop {
    nearest =
      left.find_min_by(i => lengths[i] + (places[i] - goal).length()) else panic("the goal is left")
    from = left.remove(nearest)
    if from == 0 { return lengths[0] }
    for to in left {
      length = lengths[from] + (places[to] - places[from]).length()
      if length < lengths[to] and @clearance(places[from], places[to]) >= width / 2.0 {
        lengths[to] = length
      }
    }
  }
}

// Says whether a character fits at a place, to within what floats can tell.
pub fn Model.fits(self, place: Place, width: F64) -> Bool {
  @walls.all(wall => wall.distance_to(place) >= width / 2.0 - 1e-9) and @is_ground(place)
}

// Returns a sample of the places where a character would touch a wall, and that `is_allowed`. It
// has those that are nearest a target, and those where the ones that are allowed begin and end.
pub fn Model.touching_places(
  self,
  width: F64,
  target: Place,
  is_allowed: fn(Place) -> Bool,
) -> List<Place> {
  var found = List<Place>()
  for wall in @walls {
    foot = wall.at(wall.fraction_at(target))
    away = (target - foot).normalize_or_zero().scale(width / 2.0)
    found.append([foot + away, foot - away].filter(place => is_allowed(place)))

    allowed = List.filled_by(32, i => is_allowed(wall.circled(width, F64(i) / 8.0)))
    for i in 0..32 {
      if not allowed[i] { continue }
      found.push(wall.circled(width, F64(i) / 8.0))
      for neighbor in [i - 1, i + 1] {
        if allowed[neighbor.floor_mod(32)] { continue }

        var inside = F64(i) / 8.0, outside = F64(neighbor) / 8.0
        for _ in 0..16 {
          middle = (inside + outside) / 2.0
          if is_allowed(wall.circled(width, middle)) { inside = middle } else { outside = middle }
        }

        found.push(wall.circled(width, inside))
      }
    }
  }

  found
}

// Returns where a character is that walks around a wall and touches it all the way. Each side and
// each end takes 1 of its progress.
fn Wall.circled(self, width: F64, progress: F64) -> Place {
  if progress < 0.0 { return @circled(width, progress + 4.0) }

  along = (@to - @from).normalize() else vec2(1.0, 0.0)
  (from, to, ahead) = if progress < 2.0 { (@from, @to, along) } else { (@to, @from, -along) }
  part = progress - if progress < 2.0 { 0.0 } else { 2.0 }
  angle = (180.0 * max(part - 1.0, 0.0)).to_radians()
  outward = vec2(-ahead.y, ahead.x).scale(angle.cos()) + ahead.scale(angle.sin())
  from.mix(to, min(part, 1.0)) + outward.scale(width / 2.0)
}

// Says whether a place is in an outline or on its edge.
pub fn is_under(outline: List<Place>, place: Place) -> Bool {
  covers([outline], place) or sides_of(outline).any(side => side.distance_to(place) < 1e-9)
}

// Returns the width of the narrowest gap that a route goes through, between a corner and a wall,
// or else `at_most`.
pub fn Model.gap_beside(self, corner: Place, route: [Place], at_most: F64 = F64.infinity()) -> F64 {
  var narrowest = at_most
  for across in @walls.flat_map(wall => [wall.from, wall.to, wall.at(wall.fraction_at(corner))]) {
    for i in 1..route.size {
      if (across - corner).length() >= narrowest { break }
      leg = Wall { from: route[i - 1], to: route[i] }
      (p, q) = closest_places(Wall { from: corner, to: across }, leg)
      if (p - q).length() < 0.000_01 { narrowest = (across - corner).length() }
    }
  }

  narrowest
}

// Returns the outlines' corners, and the places where their sides cross.
pub fn Model.joints(self) -> List<Place> {
  sides = (@floors + @obstacles).flat_map(sides_of)
  var joints = sides.map(side => side.from)
  for i, a in sides {
    for b in sides[..i] {
      if a.is_crossed_by(b) { joints.push(closest_places(a, b).0) }
    }
  }

  joints
}

// Says whether two routes between the same ends pass every wall on the same side. Imagine a line
// drawn straight up from each wall's start. Two such routes cross the same lines in the same order,
// apart from any that they cross and then come straight back over.
pub fn Model.is_same_way(self, first: [Place], second: [Place]) -> Bool {
  feet = @walls.map(wall => wall.from).sorted_by(foot => foot.x)
  lines_crossed(feet, first) == lines_crossed(feet, second)
}

fn lines_crossed(feet: [Place], route: [Place]) -> List<Int> {
  var crossed = List<Int>()
  for i in 1..route.size {
    leg = Wall { from: route[i - 1], to: route[i] }
    is_rightward = leg.from.x < leg.to.x
    for step in 0..feet.size {
      line = if is_rightward { step } else { feet.size - 1 - step }
      foot = feet[line]
      if (leg.from.x < foot.x) == (leg.to.x < foot.x) { continue }
      if (leg.height_of(foot) < 0.0) != is_rightward { continue }
      if crossed.last() == line { crossed.pop() } else { crossed.push(line) }
    }
  }

  crossed
}

// Returns the width of the widest character that can go the same way as a taut route.
pub fn Model.widest_along(self, route: [Place]) -> F64 {
  var widest = F64.infinity()
  for end in [route[0], route[route.size - 1]] { widest = min(widest, 2.0 * @clearance(end, end)) }
  for wall in @walls {
    for corner in [wall.from, wall.to] { widest = @gap_beside(corner, route, widest) }
  }

  widest
}

// Says whether a place has a clear view of a corner that sticks out, by more than a kink.
pub fn Model.sees_corner(self, place: Place, corner: Place) -> Bool {
  sight = Wall { from: corner, to: place }
  var angles = List<F64>()
  for wall in @walls {
    if wall.distance_to(corner) > 0.000_01 {
      (p, q) = closest_places(sight, wall)
      if (p - q).length() < 0.000_01 { return false }
      continue
    }

    for along in [wall.from - corner, wall.to - corner] {
      angle = (place - corner).cross(along).atan2((place - corner).dot(along))
      if along.length() > 0.000_01 { angles.push(angle.floor_mod(tau)) }
    }
  }

  // A post has no walls that lead away from it.
  (angles.max() else 0.0) - (angles.min() else 0.0) < pi - 0.000_2
}
