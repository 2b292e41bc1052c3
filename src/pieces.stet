// The pieces that cuts split triangles into, and which of those are neighbors.
//
// A triangle that has no cuts is one piece, with the triangle's own number. The pieces of the
// others are numbered after those, as they're needed.

import ./cuts { Cut, Cuts }
import ./grid { Point }
import ./triangulation { Triangulation, edges_of, triangle_of }

// Where a piece meets one of its triangle's edges. `along` is how far along the edge the middle of
// that is, from 0 to 1.
pub data Border { edge: Int, along: F64 }

type Piece { triangle: Int, borders: List<Border> = [] }

// The part of an edge that one piece has, which ends at `to`.
type Stretch { to: F64, piece: Int }

// Says which cuts a piece is on the left of, as a hash. Beside a long wall, a triangle can have
// hundreds. If two pieces ever had the same, they'd count as one, which rules out no way.
type Sides = u64

pub type Pieces {
  mesh: read Triangulation,
  pub cuts: Cuts,
  all: List<Piece> = [],
  number_of: Map<(Int, Sides), Int> = Map(),
  // For each edge of the triangles that have been split.
  stretches: Map<Int, List<Stretch>> = Map(),
}

pub fn Pieces.new(mesh: Triangulation, take cuts: Cuts) -> Pieces { Pieces { mesh, cuts } }

pub fn Pieces.triangle_with(self, piece: Int) -> Int {
  @all.get(piece - @mesh.triangle_count())?.triangle else piece
}

// Returns one of a piece's borders, counting from 0, if it has that many.
pub fn Pieces.border(self, piece: Int, at: Int) -> Border? {
  if @all.get(piece - @mesh.triangle_count()) is some(found) { return found.borders.get(at) }
  Border { edge: try edges_of(piece).get(at), along: 0.5 }
}

// The triangle must have been surveyed.
pub fn Pieces.at(edit self, triangle: Int, point: Point) -> Int {
  if not @split(triangle) { return triangle }
  @number(triangle, sides_at(@cuts.across(triangle), point))
}

// Returns the piece that's across a border. Its triangle must have been surveyed.
pub fn Pieces.beyond(edit self, border: Border) -> Int {
  entry = @mesh.twin(border.edge)
  if not @split(triangle_of(entry)) { return triangle_of(entry) }

  stretches = @stretches[entry]
  stretches[stretches.partition_point(stretch => stretch.to < 1.0 - border.along)].piece
}

// Finds a triangle's pieces, if that hasn't been done yet. Returns false if it has no cuts.
fn Pieces.split(edit self, triangle: Int) -> Bool {
  if @cuts.across(triangle).is_empty() { return false }

  for edge in edges_of(triangle) {
    if not @stretches.has(edge) { @stretches[edge] = @split_edge(edge) }
  }

  true
}

fn Pieces.split_edge(edit self, edge: Int) -> List<Stretch> {
  (triangle, line) = (triangle_of(edge), @mesh.segment(edge))
  var crossings: List<(F64, Sides)> = [(1.0, 0)]
  for i, cut in @cuts.across(triangle) {
    if cut.crossing(line) is some(along) { crossings.push((along, side_of(i))) }
  }

  var stretches = List<Stretch>(), from = 0.0, sides = sides_at(@cuts.across(triangle), line.from)
  for (to, crossed) in crossings.sorted_by(crossing => crossing.0) {
    if to > from {
      piece = @number(triangle, sides)
      @all[piece - @mesh.triangle_count()].borders.push(Border { edge, along: (from + to) / 2.0 })
      stretches.push(Stretch { to, piece })
    }

    (from, sides) = (to, sides ^ crossed)
  }

  stretches
}

fn Pieces.number(edit self, triangle: Int, sides: Sides) -> Int {
  unused = @mesh.triangle_count() + @all.size
  number = @number_of.get_or_insert((triangle, sides), unused)
  if number == unused { @all.push(Piece { triangle }) }
  number
}

fn sides_at(cuts: [Cut], point: Point) -> Sides {
  var sides: Sides = 0
  for i, cut in cuts {
    if cut.has_on_left(point) { sides ^= side_of(i) }
  }

  sides
}

// Returns bits that look random, and that stand for one of a triangle's cuts.
fn side_of(cut: Int) -> Sides {
  bits = u64(cut + 1) *% 0x9e37_79b9_7f4a_7c15
  (bits ^ (bits >> 31)) *% 0xbf58_476d_1ce4_e5b9
}
