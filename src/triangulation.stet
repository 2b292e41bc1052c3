// A constrained Delaunay triangulation of grid points.
//
// Triangle t has the edges 3t, 3t + 1 and 3t + 2, which run counterclockwise, so an edge has its
// triangle on its left. Its twin is the same line, seen from the triangle on the other side.

import ./grid { Point, Segment, turn }

// A fixed edge is never flipped.
type Edge { origin: u32, twin: u32 = 0, is_fixed: Bool = false }

pub type Triangulation {
  // The points that were given, and then the three corners of a frame around them.
  pub readonly points: List<Point>,
  edges: List<Edge>,
  // For each point, one of the edges that leave it.
  outgoing: List<u32>,
}

// Everything beyond the frame counts as one more triangle, so that every edge has a twin.
pub const outside = 0

pub fn next(edge: Int) -> Int {
  if edge % 3 == 2 { edge - 2 } else { edge + 1 }
}

pub fn previous(edge: Int) -> Int {
  if edge % 3 == 0 { edge + 2 } else { edge - 1 }
}

pub fn triangle_of(edge: Int) -> Int { edge / 3 }

pub fn edges_of(triangle: Int) -> [Int; 3] { [3 * triangle, 3 * triangle + 1, 3 * triangle + 2] }

pub fn Triangulation.edge_count(self) -> Int { @edges.size }

pub fn Triangulation.triangle_count(self) -> Int { @edges.size / 3 }

pub fn Triangulation.twin(self, edge: Int) -> Int { @edges[edge].twin }

pub fn Triangulation.is_fixed(self, edge: Int) -> Bool { @edges[edge].is_fixed }

// Returns the position in `points` at which an edge starts.
pub fn Triangulation.origin(self, edge: Int) -> Int { @edges[edge].origin }

pub fn Triangulation.start(self, edge: Int) -> Point { @points[@origin(edge)] }

pub fn Triangulation.segment(self, edge: Int) -> Segment {
  Segment { from: @start(edge), to: @start(next(edge)) }
}

// Returns the next edge that leaves the same point, going counterclockwise.
pub fn Triangulation.rotated(self, edge: Int) -> Int { @twin(previous(edge)) }

// Returns a number that's positive if the point is to the left of the edge, and 0 if it's in line.
pub fn Triangulation.side(self, edge: Int, point: Point) -> i128 {
  turn(@start(edge), @start(next(edge)), point)
}

// The points must all be different. It's quickest if they're in spatial order.
pub fn Triangulation.new(points: [Point]) -> Triangulation {
  var mesh = framed(points), triangle = outside + 1, pending = List<Int>()
  for vertex in coarse_to_fine(points.size) {
    triangle = mesh.locate(points[vertex], triangle)
    mesh.insert(vertex, triangle, edit pending)
  }

  mesh
}

// Returns the numbers below `count`: a thin sample first, and then denser ones. In plain order,
// each of a long row of points or edges would flip most of what the one before it had made.
fn coarse_to_fine(count: Int) -> List<Int> {
  var order = List<Int>()
  for stride in [4096, 256, 16, 1] {
    for i in 0..count by stride {
      if stride == 4096 or i % (16 * stride) != 0 { order.push(i) }
    }
  }

  order
}

// Returns one empty triangle that surrounds the points.
fn framed(points: [Point]) -> Triangulation {
  var bounds = (points.first() else Point { x: 0, y: 0 }).bounds()
  for point in points { bounds = bounds.joined(point.bounds()) }

  x = bounds.left - 1
  y = bounds.bottom - 1
  size = (bounds.right - x) + (bounds.top - y) + 1
  a = points.size
  var mesh = Triangulation {
    points: copy points + [Point { x, y }, Point { x: x + size, y }, Point { x, y: y + size }],
    edges: [a, a + 2, a + 1, a, a + 1, a + 2].map(origin => Edge { origin: u32(origin) }),
    outgoing: List.filled(a, u32(0)) + [3, 4, 5],
  }

  for edge in edges_of(outside) { mesh.link(edge, 5 - edge, is_fixed: true) }
  mesh
}

// Returns a triangle that has the point inside it or on its border, by walking toward the point.
pub fn Triangulation.locate(self, point: Point, from: Int = outside + 1) -> Int {
  var triangle = from, dice: u32 = 1
  while triangle != outside {
    // A walk that always tried the edges in the same order could go in circles.
    dice = dice *% 1_664_525 +% 1_013_904_223
    first = 3 * triangle + Int(dice >> 16) % 3
    exit =
      [first, next(first), previous(first)].first_where(edge => @side(edge, point) < 0) else break
    triangle = triangle_of(@twin(exit))
  }

  triangle
}

// Makes each pair of vertices the ends of a fixed edge. No two of those may cross, and none may
// pass through another vertex.
pub fn Triangulation.constrain(edit self, pairs: [(Int, Int)]) {
  for i in coarse_to_fine(pairs.size) {
    (from, to) = pairs[i]
    if @find_edge(from, to) is none { @clear_way(from, to) }
    edge = @edge_between(from, to)
    @link(edge, @twin(edge), is_fixed: true)
  }

  var pending = List<Int>()
  for first in 0..@edges.size {
    if first < @twin(first) { pending.push(first) }
    while pending.pop() is some(edge) {
      if @needs_flip(edge) {
        pending.extend([edge, next(edge), @twin(edge), next(@twin(edge))])
        @flip(edge)
      }
    }
  }
}

// Returns the edge from one vertex to another, which must exist.
pub fn Triangulation.edge_between(self, from: Int, to: Int) -> Int {
  @find_edge(from, to) else panic("an edge that should be in the triangulation isn't")
}

// Looks around both ends at once, since one of them may have a great many edges.
fn Triangulation.find_edge(self, from: Int, to: Int) -> Int? {
  var forward = Int(@outgoing[from]), backward = Int(@outgoing[to])
  loop {
    if @origin(next(forward)) == to { return forward }
    if @origin(next(backward)) == from { return @twin(backward) }
    (forward, backward) = (@rotated(forward), @rotated(backward))
    if forward == @outgoing[from] or backward == @outgoing[to] { return none }
  }
}

// Flips the edges that cross the line between two vertices until none does (Sloan's method).
fn Triangulation.clear_way(edit self, from: Int, to: Int) {
  var in_the_way = @edges_crossing(from, to)
  line = Segment { from: @points[from], to: @points[to] }
  while in_the_way.pop_front() is some((a, b)) {
    edge = @edge_between(a, b)
    if @edges[edge].is_fixed { panic("two fixed edges cross") }

    // An edge can only be flipped if its other diagonal crosses it. One of those in the way can be.
    (c, d) = (@origin(previous(edge)), @origin(previous(@twin(edge))))
    diagonal = Segment { from: @points[c], to: @points[d] }
    if diagonal.crosses(@segment(edge)) {
      @flip(edge)
      if diagonal.crosses(line) { in_the_way.push_back((c, d)) }
    } else {
      in_the_way.push_back((a, b))
    }
  }
}

// Returns the ends of each edge that's crossed on the way between two vertices that aren't joined.
fn Triangulation.edges_crossing(self, from: Int, to: Int) -> Deque<(Int, Int)> {
  goal = @points[to]
  var edge = Int(@outgoing[from])
  while @side(edge, goal) <= 0 or @side(previous(edge), goal) <= 0 {
    edge = @rotated(edge)
    if edge == @outgoing[from] { panic("a fixed edge passes through a vertex") }
  }

  var crossed = Deque<(Int, Int)>()
  edge = next(edge)
  loop {
    crossed.push_back((@origin(edge), @origin(next(edge))))
    entered = @twin(edge)
    if @origin(previous(entered)) == to { return crossed }

    side = turn(@points[from], goal, @start(previous(entered)))
    if side == 0 { panic("a fixed edge passes through a vertex") }
    edge = if side > 0 { next(entered) } else { previous(entered) }
  }
}

// Splits a triangle in three at a new vertex, and flips edges until all are Delaunay again.
fn Triangulation.insert(edit self, vertex: Int, triangle: Int, edit pending: List<Int>) {
  [ab, bc, ca] = edges_of(triangle)
  (old_bc, old_ca) = (@edges[bc], @edges[ca])
  (a, b, c) = (@origin(ab), @origin(bc), @origin(ca))
  new_bc = @edges.size
  new_ca = new_bc + 3

  @edges[ca].origin = u32(vertex)
  for origin in [b, c, vertex, c, a, vertex] { @edges.push(Edge { origin: u32(origin) }) }
  @link(new_bc, old_bc.twin, old_bc.is_fixed)
  @link(new_ca, old_ca.twin, old_ca.is_fixed)
  @link(next(ab), previous(new_bc))
  @link(next(new_bc), previous(new_ca))
  @link(next(new_ca), previous(ab))
  @outgoing[c] = u32(new_ca)
  @outgoing[vertex] = u32(previous(ab))

  // Each pending edge faces the new vertex. If that's on the edge itself, one of the three
  // triangles is flat, and the flip removes it.
  pending.extend([ab, new_bc, new_ca])
  while pending.pop() is some(edge) {
    if @side(edge, @points[vertex]) == 0 or @needs_flip(edge) {
      pending.extend([edge, next(@twin(edge))])
      @flip(edge)
    }
  }
}

fn Triangulation.link(edit self, edge: Int, twin: Int, is_fixed: Bool = false) {
  @edges[edge] = Edge { ..@edges[edge], twin: u32(twin), is_fixed }
  @edges[twin] = Edge { ..@edges[twin], twin: u32(edge), is_fixed }
}

// Replaces an edge with the other diagonal of its two triangles, which is then `previous(edge)`.
// The four edges around them are then `edge`, its old twin, and the edge after each of those.
fn Triangulation.flip(edit self, edge: Int) {
  twin = @twin(edge)
  (near, far) = (@edges[previous(edge)], @edges[previous(twin)])
  @outgoing[@origin(edge)] = u32(next(twin))
  @outgoing[@origin(twin)] = u32(next(edge))
  @edges[edge].origin = far.origin
  @edges[twin].origin = near.origin
  @link(edge, far.twin, far.is_fixed)
  @link(twin, near.twin, near.is_fixed)
  @link(previous(edge), previous(twin))
}

fn Triangulation.needs_flip(self, edge: Int) -> Bool {
  if @edges[edge].is_fixed { return false }

  // Rounding could give an edge and its twin different answers, so it's always the same one of
  // them that's asked.
  asked = if @origin(edge) < @origin(next(edge)) { edge } else { @twin(edge) }
  across = @start(previous(@twin(asked)))
  is_surely_in_circle(across, @start(asked), @start(next(asked)), @start(previous(asked)))
}

// Says whether a point is inside the circle through a counterclockwise triangle. If rounding leaves
// any doubt, the answer is no. So every flip is a true improvement, and flipping comes to an end.
fn is_surely_in_circle(point: Point, first: Point, second: Point, third: Point) -> Bool {
  a = first.vector() - point.vector()
  b = second.vector() - point.vector()
  c = third.vector() - point.vector()

  var determinant = 0.0, magnitude = 0.0
  for (lifted, u, v) in [(a, b, c), (b, c, a), (c, a, b)] {
    determinant += lifted.length_squared() * u.cross(v)
    magnitude += lifted.length_squared() * ((u.x * v.y).abs() + (u.y * v.x).abs())
  }

  determinant > 1e-14 * magnitude
}
