// Finds the gaps that are too narrow for a body, and that aren't edges of the triangulation.
//
// A cut is a straight line across such a gap, from a corner to the middle of a wall, or to a corner
// that's beyond a seam between floors. A body can never stand on one.

import ./corners { Corner, Corners }
import ./grid { Bounds, Point, Segment, Turn, Vector, turn }
import ./ground { Ground }
import ./triangulation { edges_of, next, previous, triangle_of }

// Only the line matters, since it's kept with each triangle that it goes right across.
pub type Cut { from: Point, through: Point }

// A point that's on the line counts as being to its right.
pub fn Cut.has_on_left(self, point: Point) -> Bool { turn(@from, @through, point) > 0 }

// Returns how far along a segment the line crosses it, from 0 to 1, if its ends are on either side.
pub fn Cut.crossing(self, segment: Segment) -> F64? {
  (first, last) = (turn(@from, @through, segment.from), turn(@from, @through, segment.to))
  if (first > 0) == (last > 0) { none } else { F64(first) / F64(first - last) }
}

// The part of an edge that a corner sees, which is between the rays through two points.
type View { edge: Int, right: Point, left: Point }

pub type Cuts {
  ground: read Ground,
  corners: read Corners,
  width: Int,
  // A cut that goes across more triangles than this is left out.
  longest: Int,
  // For each corner.
  is_surveyed: List<Bool>,
  by_triangle: Map<Int, List<Cut>> = Map(),
  views: List<View> = [],
}

pub fn Cuts.new(ground: Ground, corners: Corners, width: Int, longest: Int) -> Cuts {
  Cuts { ground, corners, width, longest, is_surveyed: List.filled(corners.all.size, false) }
}

// Returns the cuts across a triangle. It has them all once the triangle has been surveyed.
pub fn Cuts.across(self, triangle: Int) -> [Cut] { @by_triangle.get(triangle) else [] }

// Finds the cuts across the triangles that are within an area.
pub fn Cuts.survey(edit self, area: Bounds) {
  (ground, corners) = (@ground, @corners)
  ground.each_wall_edge_in(area.grown(@width), wall => {
    for edge in [wall, next(wall)] {
      at = corners.at_vertex[ground.mesh.origin(edge)] else continue
      if not replace(edit @is_surveyed[at], true) { @look_around(corners.all[at]) }
    }
  })
}

fn Cuts.look_around(edit self, corner: Corner) {
  mesh = @ground.mesh
  var spoke = first_spoke(@ground, corner)
  loop {
    (right, left) = (mesh.start(next(spoke)), mesh.start(previous(spoke)))
    if not leans_on(corner, corner.first_wall, left, :left)
        and not leans_on(corner, corner.last_wall, right, :right) {
      @views.push(View { edge: next(spoke), right, left })
      while @views.pop() is some(view) { @look(corner, view) }
    }

    spoke = mesh.rotated(spoke)
    if @ground.is_wall[spoke] { return }
  }
}

// Says whether the way from a corner to a point is less than a right angle from one of its walls,
// turning to the given side. A gap in such a direction is narrower somewhere along that wall.
fn leans_on(corner: Corner, wall: Vector, point: Point, side: Turn) -> Bool {
  offset = point.vector() - corner.point.vector()
  (along, across) = (wall.dot(offset), side.sign * wall.cross(offset))

  // Rounding mustn't make a right angle count, or the way along the other side of a fence.
  min(along, across) > 1e-9 * (along.abs() + across.abs())
}

// Returns the edge that leaves a corner along its first wall.
fn first_spoke(ground: Ground, corner: Corner) -> Int {
  edges_of(corner.triangle).first_where(edge => ground.mesh.start(edge) == corner.point)
    else panic("a corner isn't in its triangle")
}

fn Cuts.look(edit self, corner: Corner, view: View) {
  (ground, mesh, eye) = (@ground, @ground.mesh, corner.point)
  line = mesh.segment(view.edge)

  // If the edge is nearest at another wall, then no gap beyond it is narrowest at this corner.
  progress = line.progress(eye)
  (is_before, is_after) = (progress <= 0, progress >= line.progress(line.to))
  if is_before and ground.is_on_wall[mesh.origin(view.edge)] { return }
  if is_after and ground.is_on_wall[mesh.origin(next(view.edge))] { return }
  if line.distance_to(eye.vector()) >= F64(@width) { return }

  if ground.is_wall[view.edge] {
    square = Point { x: eye.x + (line.to.y - line.from.y), y: eye.y - (line.to.x - line.from.x) }
    @add(corner, Cut { from: eye, through: square }, none)
    return
  }

  entry = mesh.twin(view.edge)
  apex = mesh.start(previous(entry))
  (from_right, from_left) = (turn(eye, view.right, apex), turn(eye, view.left, apex))
  if from_right >= 0
      and from_left <= 0
      and ground.is_on_wall[mesh.origin(previous(entry))]
      and apex.distance_to(eye) < F64(@width) {
    @add(corner, Cut { from: eye, through: apex }, apex)
  }

  if from_right > 0 {
    @views.push(View {
      ..view,
      edge: next(entry),
      left: if from_left < 0 { apex } else { view.left },
    })
  }

  if from_left < 0 {
    @views.push(View {
      ..view,
      edge: previous(entry),
      right: if from_right > 0 { apex } else { view.right },
    })
  }
}

// Follows a cut through the triangles, until it meets a wall or the vertex that it ends at.
fn Cuts.add(edit self, corner: Corner, cut: Cut, end: Point?) {
  if leans_on(corner, corner.first_wall, cut.through, :left)
      or leans_on(corner, corner.last_wall, cut.through, :right) {
    return
  }

  (ground, mesh) = (@ground, @ground.mesh)
  var spoke = first_spoke(ground, corner)
  while cut.has_on_left(mesh.start(next(spoke)))
      or not cut.has_on_left(mesh.start(previous(spoke))) {
    spoke = mesh.rotated(spoke)
    if ground.is_wall[spoke] { return }
  }

  var exit = next(spoke), crossed: List<Int> = [triangle_of(spoke)]
  while not ground.is_wall[exit] and mesh.start(exit) != end {
    if crossed.size == @longest { return }

    entry = mesh.twin(exit)
    exit = if cut.has_on_left(mesh.start(previous(entry))) { next(entry) } else { previous(entry) }
    crossed.push(triangle_of(entry))
  }

  for triangle in crossed { @by_triangle.get_or_insert(triangle, []).push(cut) }
}
