// The walkable ground: whatever is inside some floor and outside every obstacle, as triangles, and
// the walls around it.

import graph { UnionFind }
import ./box_tree { BoxTree, in_spatial_order }
import ./grid { Point, Segment, sides }
import ./snap { Piece }
import ./triangulation { Triangulation, edges_of, next, outside, previous, triangle_of }

pub type Outline = List<Point>

pub type Ground {
  pub readonly mesh: Triangulation,
  // For each triangle.
  pub readonly is_walkable: List<Bool>,
  // For each edge. Both twins are marked.
  pub readonly is_wall: List<Bool>,
  // For each of the mesh's points.
  pub readonly is_on_wall: List<Bool>,
  pub readonly walls: List<Segment>,
  // For each wall, one of its two edges.
  wall_edges: List<u32>,
  wall_tree: BoxTree,
  // Where the floors end, even if that's under an obstacle.
  pub readonly rims: List<Segment> = [],
}

// An outline may run either way around. If it crosses itself, it covers all that it winds around.
pub fn Ground.new(floors: [Outline], obstacles: [Outline]) -> Ground {
  var segments = List<Segment>(), outline_of = List<Int>()
  for outline in 0..floors.size + obstacles.size {
    segments.append(
      if outline < floors.size {
        sides(floors[outline])
      } else {
        obstacle_sides(obstacles[outline - floors.size])
      }
    )

    outline_of.grow_to(segments.size, outline)
  }

  arrangement = snap.untangle(segments)
  var mesh = Triangulation(arrangement.points)
  mesh.constrain(arrangement.pieces.map(piece => (piece.from, piece.to)))
  borders = Borders(mesh, arrangement.pieces, outline_of)
  (is_floor, is_walkable) = find_walkable(mesh, borders, Cover(floors.size, obstacles.size))
  rims = find_rims(mesh, is_floor)

  // An obstacle that's only a line has ground on both sides, and still has to block the way.
  var ground = with_walls(
    mesh,
    is_walkable,
    edge => borders.along(edge).any(outline => outline >= floors.size),
  )
  ground.rims = rims
  ground
}

fn find_rims(mesh: Triangulation, is_floor: [Bool]) -> List<Segment> {
  var rims = List<Segment>()
  for edge in 0..mesh.edge_count() {
    if not is_floor[triangle_of(edge)] and is_floor[triangle_of(mesh.twin(edge))] {
      rims.push(mesh.segment(edge))
    }
  }

  rims
}

// Returns a ground that has just some of these walls, given by their positions in `walls`. They
// stand as fences on a floor that's larger than this ground. They're already untangled, and doing
// that again could move them.
pub fn Ground.with_only(self, kept: [Int]) -> Ground {
  whole = @wall_tree.bounds() else panic("there's no ground")
  var ends =
    Set.of([Point { x: whole.left, y: whole.bottom }, Point { x: whole.right, y: whole.top }])
  for at in kept { ends.extend([@walls[at].from, @walls[at].to]) }

  points = in_spatial_order(ends.keys())
  var vertex_at = Map<Point, Int>()
  for vertex, point in points { vertex_at[point] = vertex }

  var mesh = Triangulation(points)
  mesh.constrain(kept.map(at => (vertex_at[@walls[at].from], vertex_at[@walls[at].to])))
  is_walkable = List.filled_by(mesh.triangle_count(), triangle => triangle != outside)
  is_fence = List.filled_by(mesh.edge_count(), edge => mesh.is_fixed(edge))
  with_walls(mesh, is_walkable, edge => is_fence[edge])
}

// There's a wall wherever the walkable triangles end, and along each fence among them.
fn with_walls(
  take mesh: Triangulation,
  take is_walkable: List<Bool>,
  is_fence: fn(Int) -> Bool,
) -> Ground {
  var is_wall = List.filled(mesh.edge_count(), false), walls = List<Segment>()
  var is_on_wall = List.filled(mesh.points.size, false), wall_edges = List<u32>()
  for edge in 0..mesh.edge_count() {
    twin = mesh.twin(edge)
    if not is_walkable[triangle_of(edge)] or is_wall[edge] { continue }

    if is_fence(edge) or is_fence(twin) or not is_walkable[triangle_of(twin)] {
      (is_wall[edge], is_wall[twin]) = (true, true)
      (is_on_wall[mesh.origin(edge)], is_on_wall[mesh.origin(twin)]) = (true, true)
      walls.push(mesh.segment(edge))
      wall_edges.push(u32(edge))
    }
  }

  wall_tree = BoxTree(walls.map(wall => wall.bounds()))
  Ground { mesh, is_walkable, is_wall, is_on_wall, walls, wall_edges, wall_tree }
}

// An obstacle that's only a point becomes the shortest possible line, so that it still blocks.
fn obstacle_sides(outline: [Point]) -> List<Segment> {
  found = sides(outline)
  if found.is_empty() and outline.first() is some(post) {
    return sides([post, Point { x: post.x + 1, y: post.y }])
  }

  found
}

// Says which outlines run along each edge, in the edge's direction. Those of edge e are
// outlines[starts[e]..starts[e + 1]].
type Borders { starts: List<Int>, outlines: List<Int> }

fn Borders.new(mesh: Triangulation, pieces: [Piece], outline_of: [Int]) -> Borders {
  edges = pieces.map(piece => mesh.edge_between(piece.from, piece.to))
  var starts = List.filled(mesh.edge_count() + 1, 0), outlines = List.filled(pieces.size, 0)
  for edge in edges { starts[edge] += 1 }
  for edge in 1..starts.size { starts[edge] += starts[edge - 1] }
  for i, edge in edges {
    starts[edge] -= 1
    outlines[starts[edge]] = outline_of[pieces[i].segment]
  }

  Borders { starts, outlines }
}

fn Borders.along(self, edge: Int) -> [Int] { @outlines[@starts[edge]..@starts[edge + 1]] }

// Tracks which outlines cover a spot as it moves. Each has its own winding number, since in a sum,
// a loop that runs backward would cancel another outline that it overlaps.
type Cover { floor_count: Int, windings: List<Int>, floors: Int = 0, obstacles: Int = 0 }

fn Cover.new(floor_count: Int, obstacle_count: Int) -> Cover {
  Cover { floor_count, windings: List.filled(floor_count + obstacle_count, 0) }
}

fn Cover.wind(edit self, outline: Int, turns: Int) {
  before = @windings[outline]
  @windings[outline] = before + turns
  change = Int(before + turns != 0) - Int(before != 0)
  if outline < @floor_count { @floors += change } else { @obstacles += change }
}

type Move = explore(Int) | go_back(Int)

// Tours every triangle from the outside, depth first, counting the outlines that are crossed.
// Returns which triangles are on a floor, and which of those are walkable.
fn find_walkable(
  mesh: Triangulation,
  borders: Borders,
  take cover: Cover,
) -> (List<Bool>, List<Bool>) {
  var is_floor = List.filled(mesh.triangle_count(), false)
  var is_walkable = List.filled(mesh.triangle_count(), false)
  var is_visited = List.filled_by(mesh.triangle_count(), triangle => triangle == outside)
  var moves: List<Move> = [:explore(edges_of(outside)[0])]
  while moves.pop() is some(move) {
    exit = match move {
      :explore(edge) | :go_back(edge) => edge
    }

    entry = mesh.twin(exit)
    triangle = triangle_of(entry)
    if move is :explore(_) and is_visited[triangle] { continue }

    for outline in borders.along(exit) { cover.wind(outline, -1) }
    for outline in borders.along(entry) { cover.wind(outline, 1) }
    if move is :explore(_) {
      is_visited[triangle] = true
      is_floor[triangle] = cover.floors > 0
      is_walkable[triangle] = cover.floors > 0 and cover.obstacles == 0
      moves.extend([:go_back(entry), :explore(next(entry)), :explore(previous(entry))])
    }
  }

  (is_floor, is_walkable)
}

// Returns the walkable area in square ticks, rounded down.
pub fn Ground.area(self) -> i128 {
  var doubled: i128 = 0
  for triangle, is_walkable in @is_walkable {
    [a, _, c] = edges_of(triangle)
    if is_walkable { doubled += @mesh.side(a, @mesh.start(c)) }
  }

  doubled / 2
}

// Returns the corners of each hole that the ground surrounds, in no order, and with repeats.
pub fn Ground.holes(self) -> List<List<Point>> {
  var regions = UnionFind()
  for edge in 0..@mesh.edge_count() {
    if not @is_wall[edge] {
      _ = regions.union(triangle_of(edge), triangle_of(@mesh.twin(edge)))
    }
  }

  var corners = Map<Int, List<Point>>()
  for edge in 0..@mesh.edge_count() {
    region = regions.find(triangle_of(edge))
    if not @is_walkable[region] and region != regions.find(outside) {
      corners.get_or_insert(region, []).push(@mesh.start(edge))
    }
  }

  corners.values()
}

// Returns the walkable triangle that a point is in, if there is one. For a point that's on a wall,
// it may give either answer.
pub fn Ground.triangle_at(self, point: Point) -> Int? {
  triangle = @mesh.locate(point)
  if @is_walkable[triangle] { triangle } else { none }
}

// Says whether a segment stays at least a given distance from every wall.
pub fn Ground.is_clear(self, leg: Segment, distance: Int) -> Bool {
  not @wall_tree.any_near(leg, distance, at => leg.is_within(@walls[at], F64(distance)))
}

// Says whether a line of sight touches a wall, other than one that ends where it starts.
pub fn Ground.any_wall_across(self, sight: Segment) -> Bool {
  @wall_tree.any_near(sight, 1, at => {
    wall = @walls[at]
    wall.from != sight.from and wall.to != sight.from and sight.is_within(wall, 0.01)
  })
}

// Visits the position in `walls` of each that's nearer than a given distance to a segment.
pub fn Ground.each_wall_within(self, leg: Segment, distance: Int, visit: fn(Int)) {
  @wall_tree.each_near(leg, distance, at => {
    if leg.is_within(@walls[at], F64(distance)) { visit(at) }
  })
}

// Visits the position in `walls` of each that's within reach of a point, or a little farther.
pub fn Ground.each_wall_near(self, point: Point, reach: Int, visit: fn(Int)) {
  @wall_tree.each_near(Segment { from: point, to: point }, reach, visit)
}

// Like each_wall_near, but stops as soon as `matches` returns true.
pub fn Ground.any_wall_near(self, point: Point, reach: Int, matches: fn(Int) -> Bool) -> Bool {
  @wall_tree.any_near(Segment { from: point, to: point }, reach, matches)
}

// Visits an edge of each wall whose box meets an area.
pub fn Ground.each_wall_edge_in(self, area: grid.Bounds, visit: fn(Int)) {
  _ = @wall_tree.any_in(area, at => {
    visit(@wall_edges[at])
    false
  })
}

// Visits an edge of each wall that's within reach of a segment, or a little farther.
pub fn Ground.each_wall_edge_near(self, leg: Segment, reach: Int, visit: fn(Int)) {
  @wall_tree.each_near(leg, reach, at => visit(@wall_edges[at]))
}

// Returns the rims whose boxes meet an area.
pub fn Ground.rims_in(self, area: grid.Bounds) -> List<Segment> {
  @rims.filter(rim => rim.bounds().overlaps(area))
}

// Returns the box around the ground, if there's any.
pub fn Ground.bounds(self) -> grid.Bounds? { @wall_tree.bounds() }

// Returns false if every way between two triangles crosses a wall, or an edge between walls that's
// shorter than `width`. True only means that there may be a way. This floods from both ends, so it
// stops as soon as they meet or the smaller side is full.
pub fn Ground.may_connect(self, first: Int, second: Int, width: Int) -> Bool {
  if first == second { return true }

  var flooded_by = List.filled(@is_walkable.size, u8(0))
  var fronts = [Deque<Int>(), Deque<Int>()]
  for end, triangle in [first, second] {
    flooded_by[triangle] = u8(end + 1)
    fronts[end].push_back(triangle)
  }

  loop {
    for end in 0..2 {
      triangle = fronts[end].pop_front() else return false
      for edge in edges_of(triangle) {
        beyond = triangle_of(@mesh.twin(edge))
        if flooded_by[beyond] == end + 1 or @is_too_narrow(edge, width) { continue }
        if flooded_by[beyond] != 0 { return true }
        flooded_by[beyond] = u8(end + 1)
        fronts[end].push_back(beyond)
      }
    }
  }
}

// Says whether an edge is a wall, or a gap between walls that's narrower than `width`.
pub fn Ground.is_too_narrow(self, edge: Int, width: Int) -> Bool {
  if @is_wall[edge] { return true }

  // Where floors meet, an edge may end in the open.
  line = @mesh.segment(edge)
  line.progress(line.to) < i128(width) * width
    and @is_on_wall[@mesh.origin(edge)]
    and @is_on_wall[@mesh.origin(next(edge))]
}
