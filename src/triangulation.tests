import random
import ./snap
import ./grid { max_ticks, sides }

// Expects that the triangles fit together and fill the frame, and that no edge needs a flip.
fn expect_sound(mesh: Triangulation) {
  expect mesh.triangle_count() == 2 * mesh.points.size - 4
  for vertex, edge in mesh.outgoing { expect mesh.origin(edge) == vertex }
  for edge in 0..mesh.edge_count() {
    twin = mesh.twin(edge)
    expect mesh.twin(twin) == edge and mesh.origin(twin) == mesh.origin(next(edge))
    expect (mesh.side(edge, mesh.start(previous(edge))) > 0) == (triangle_of(edge) != outside)
    expect not mesh.needs_flip(edge)
  }
}

// A small lattice has many points that are in line, or on one circle.
fn lattice_points(edit rng: random.Rng, scale: Int) -> List<Point> {
  drawn = List.filled_by(rng.below(60), _ => {
    Point { x: rng.between(-5, 5) * scale, y: rng.between(-5, 5) * scale }
  })

  Set.of(drawn).keys()
}

test "any points are triangulated" (seed: u32) {
  var rng = random.new(seed)
  expect_sound(Triangulation(lattice_points(edit rng, each(1, max_ticks / 5))))
}

test "no points, one point and a long row are triangulated" {
  expect_sound(Triangulation(List.filled_by(each(0, 1, 5000), x => Point { x, y: 0 })))
}

test "a flat diamond is split along its short diagonal" {
  mesh = Triangulation([(-9, 0), (9, 0), (0, 2), (0, -2)].map(((x, y)) => Point { x, y }))
  var joined = Set<(Int, Int)>()
  for edge in 0..mesh.edge_count() { joined.add((mesh.origin(edge), mesh.origin(next(edge)))) }
  expect joined.has((2, 3)) and not joined.has((0, 1))
}

test "a point is located in a triangle that holds it" (seed: u32) {
  var rng = random.new(seed)
  points = lattice_points(edit rng, 2)
  mesh = Triangulation(points)
  for point in points {
    triangle = mesh.locate(point)
    expect triangle != outside and edges_of(triangle).all(edge => mesh.side(edge, point) >= 0)
  }

  expect mesh.locate(Point { x: -100, y: 0 }) == outside
}

test "an edge and its twin agree when four points are very nearly on a circle" {
  var rng = random.new(2741193655)
  expect_sound(Triangulation(lattice_points(edit rng, max_ticks / 5)))
}

test "every piece of an untangled scribble becomes an edge" (seed: u32) {
  var rng = random.new(seed)
  scribble = lattice_points(edit rng, each(1, 1000, max_ticks / 5))
  arrangement = snap.untangle(sides(scribble.first_items(14)))
  var mesh = Triangulation(arrangement.points)
  mesh.constrain(arrangement.pieces.map(piece => (piece.from, piece.to)))

  expect_sound(mesh)
  for piece in arrangement.pieces {
    edge = mesh.edge_between(piece.from, piece.to)
    expect mesh.origin(edge) == piece.from and mesh.origin(next(edge)) == piece.to
    expect mesh.edges[edge].is_fixed
  }
}

test "a long edge is forced between two close rows" {
  rows = List.filled_by(100, i => Point { x: i / 2 * 10, y: i % 2 * 2 - 1 })
  var mesh = Triangulation(rows + [Point { x: -50, y: 0 }, Point { x: 550, y: 0 }])
  mesh.constrain([(100, 101)])
  expect_sound(mesh)
  expect mesh.find_edge(100, 101) is not none
}
