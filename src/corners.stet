// The corners that stick out into the ground, which are the only places where a taut route bends,
// and which of them can be seen from where.

import ./grid { Point, Segment, Vector, turn, turned_left }
import ./ground { Ground }
import ./triangulation { edges_of, next, previous, triangle_of }

// The vectors have length 1. Two run along the corner's walls, and `facing` points out into the
// ground, halfway between them.
pub data Corner {
  point: Point,
  triangle: Int,
  first_wall: Vector,
  last_wall: Vector,
  facing: Vector,
}

pub type Corners {
  pub readonly all: List<Corner>,
  // For each of the mesh's points. Only one corner there can have over half of the way around.
  pub readonly at_vertex: List<u32?>,
  // If these are for just one body, its width, and otherwise 0.
  width: Int,
}

pub fn Corners.new(ground: Ground, width: Int = 0) -> Corners {
  mesh = ground.mesh
  var corners = Corners { all: [], at_vertex: List.filled(mesh.points.size, none), width }
  for first in 0..mesh.edge_count() {
    if not ground.is_wall[first] or not ground.is_walkable[triangle_of(first)] { continue }

    var last = mesh.rotated(first)
    while not ground.is_wall[last] { last = mesh.rotated(last) }

    // If the two are the same, this is the end of a fence.
    if last != first and mesh.side(first, mesh.start(next(last))) >= 0 { continue }

    first_wall = mesh.segment(first).direction()
    last_wall = mesh.segment(last).direction()

    // Both terms point the right way. The first vanishes at a spike, and the second at a flat.
    outward = turned_left(first_wall - last_wall) - (first_wall + last_wall)
    corners.at_vertex[mesh.origin(first)] = u32(corners.all.size)
    corners.all.push(Corner {
      point: mesh.start(first),
      triangle: triangle_of(first),
      first_wall,
      last_wall,
      facing: outward.scale(1.0 / outward.length()),
    })
  }

  corners
}

// Visits each corner that's within reach of a segment, some of them more than once.
pub fn Corners.each_near(self, ground: Ground, leg: Segment, reach: Int, visit: fn(Int)) {
  ground.each_wall_edge_near(leg, reach, wall => {
    for edge in [wall, next(wall)] {
      at = @at_vertex[ground.mesh.origin(edge)] else continue
      if leg.distance_to(@all[at].point.vector()) <= F64(reach) { visit(at) }
    }
  })
}

// A line of sight, through a point. It ends at the first corner on it, since a route to one that's
// farther along can go by way of that. Otherwise, every pillar in a row would see all the others.
type Ray { through: Point, has_ended: Bool }

// The part of an edge that the eye sees, which is between two rays. Nothing matters that's farther
// from the eye than `reach`.
type View { edge: Int, right: Ray, left: Ray, reach: F64? = none }

// The part of an edge that's between the rays from an eye through two points.
pub data Window { edge: Segment, right: Point, left: Point }

// A look around from a point, which can be put off partway and taken up again.
pub type Gaze { eye: Point, views: List<View> }

// Returns the corners that can be seen from a point in or on a walkable triangle, some of them more
// than once. A line of sight may run along a wall. It may leave out those that are seen through
// a gap that's narrower than `width`, since a body that wide can't go straight to them.
pub fn Corners.seen_from(self, ground: Ground, eye: Point, triangle: Int) -> List<Int> {
  var seen = List<Int>(), gaze = @gaze_from(ground, eye, triangle, edit seen)
  @extend_gaze(ground, edit gaze, edit seen, _ => false)
  seen
}

// Begins what seen_from does, and adds the nearest corners to `seen`.
pub fn Corners.gaze_from(
  self,
  ground: Ground,
  eye: Point,
  triangle: Int,
  edit seen: List<Int>,
) -> Gaze {
  var views = List<View>()
  for edge in edges_around(ground, eye, triangle) {
    right = @look_at(ground, edge, edit seen)
    left = @look_at(ground, next(edge), edit seen)
    views.push(View { edge, right, left })
  }

  Gaze { eye, views }
}

// Adds more of a gaze's corners to `seen`. What's beyond an edge that `can_wait` is left for later.
pub fn Corners.extend_gaze(
  self,
  ground: Ground,
  edit gaze: Gaze,
  edit seen: List<Int>,
  can_wait: fn(Window) -> Bool,
) {
  (mesh, eye) = (ground.mesh, gaze.eye)
  var views = replace(edit gaze.views, [])
  while views.pop() is some(widest) {
    var view = copy widest
    while not ground.is_wall[view.edge] {
      if @width > 0 and not view.is_worth_following(ground, eye, @width) { break }

      entry = mesh.twin(view.edge)
      apex = previous(entry)
      from_right = turn(eye, view.right.through, mesh.start(apex))
      from_left = turn(eye, view.left.through, mesh.start(apex))
      if from_right <= 0 {
        if from_right == 0 and not view.right.has_ended {
          view.right = @look_at(ground, apex, edit seen)
        }

        view.edge = apex
      } else if from_left >= 0 {
        if from_left == 0 and not view.left.has_ended {
          view.left = @look_at(ground, apex, edit seen)
        }

        view.edge = next(entry)
      } else if can_wait(Window {
        edge: mesh.segment(view.edge),
        right: view.right.through,
        left: view.left.through,
      }) {
        gaze.views.push(view)

        break
      } else {
        middle = @look_at(ground, apex, edit seen)
        views.push(View { ..view, edge: apex, right: middle })
        view = View { ..view, edge: next(entry), left: middle }
      }
    }
  }
}

pub fn Gaze.view_count(self) -> Int { @views.size }

// Gives up on what can only be seen across a line between two corners.
pub fn Gaze.screen(edit self, ground: Ground, line: Segment) {
  eye = @eye
  (right, left) = if turn(eye, line.from, line.to) > 0 {
    (line.from, line.to)
  } else {
    (line.to, line.from)
  }

  // Rounding could put a corner that's this near the line on either side of it.
  (origin, along) = (right.vector(), left.vector() - right.vector())
  near = 20.0 * along.length()
  if along.cross(eye.vector() - origin) < near { return }

  @views.retain(view => {
    is_spanned =
      turn(eye, right, view.right.through) >= 0 and turn(eye, view.left.through, left) >= 0
    not is_spanned or [view.edge, next(view.edge)].any(edge => {
      along.cross(ground.mesh.start(edge).vector() - origin) > -near
    })
  })
}

// Ends a view soon after it passes through a narrow gap, or else every post in a palisade would see
// all the others. A body may lean into such a gap to touch a corner that's just behind it, so the
// gap only counts if it's well away from both the eye and the corner.
fn View.is_worth_following(edit self, ground: Ground, eye: Point, width: Int) -> Bool {
  if @reach is some(reach) {
    return ground.mesh.segment(@edge).distance_to(eye.vector()) <= reach
  }

  if ground.is_too_narrow(@edge, width) {
    distance = (ground.mesh.start(@edge).vector() - eye.vector()).length()
    well_away = 3.0 * F64(width)
    if distance > well_away { @reach = distance + well_away }
  }

  true
}

// Returns the ray through the start of an edge, and records the corner that's there, if any.
fn Corners.look_at(self, ground: Ground, edge: Int, edit seen: List<Int>) -> Ray {
  corner = @at_vertex[ground.mesh.origin(edge)]
  if corner is some(index) { seen.push(index) }
  Ray { through: ground.mesh.start(edge), has_ended: corner is not none }
}

// Returns the edges that face the eye, from the triangles that touch it. It may be on an edge or a
// vertex, so this goes around it both ways, until it meets a wall or is back where it began.
fn edges_around(ground: Ground, eye: Point, triangle: Int) -> List<Int> {
  mesh = ground.mesh
  var facing = edges_of(triangle).filter(edge => mesh.side(edge, eye) > 0)
  for first in edges_of(triangle) {
    var exit: Int? = if mesh.side(first, eye) == 0 { first } else { none }
    while exit is some(edge) and not ground.is_wall[edge] {
      entry = mesh.twin(edge)
      if triangle_of(entry) == triangle { return facing }

      exit = none
      for other in [next(entry), previous(entry)] {
        if mesh.side(other, eye) > 0 { facing.push(other) } else { exit = other }
      }
    }
  }

  facing
}
