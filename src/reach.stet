// Says which spots a body can get to, without finding the way to any of them.
//
// It floods the triangles, as Ground.may_connect does, but is also stopped by cuts, and keeps what
// it has learned. So a whole region is ruled out once, however many spots are asked about.

import ./body { Body, Spot }
import ./box_tree { BoxTree }
import ./corners { Corners }
import ./cuts { Cuts }
import ./grid { Bounds, Point }
import ./ground { Ground }
import ./triangulation { edges_of, previous, triangle_of }

// Searching a box for rests is about as much work as flooding this many pieces. It only affects how
// long that takes.
const pieces_per_box = 100

// Says which gaps stop a flood. Each stops it at more of them than the one before.
pub type Care =
  // The edges that are too narrow. In most levels, that's every narrow door.
  | edges
  // The cuts as well, which take several times as long to find.
  | cuts
  // Also the gaps that are only a few ticks too narrow, which the search may or may not get
  // through.
  | doubtful_gaps

// One flood spreads from the start, and the other from each spot in turn.
type Source = start | spot

// Cuts split a triangle into pieces. For each cut, this says whether the piece is on its left.
type Piece { triangle: Int, sides: List<Bool> }

// The pieces before `done` have spread to their neighbors. All of them are in `surveyed`.
type Flood { pieces: List<u32> = [], done: Int = 0, surveyed: Bounds? = none }

// A triangle that has no cuts is one piece, with the triangle's own number. The pieces of the
// others are numbered after those.
pub type Reach {
  ground: read Ground,
  pub readonly care: Care,
  width: Int,
  cuts: Cuts,
  cut_pieces: List<Piece> = [],
  number_of: Map<Piece, Int> = Map(),
  // For each piece. Between calls, one that's marked as a spot's is out of reach.
  flooded_by: List<Source?>,
  floods: [Flood; 2] = [Flood {}, Flood {}],
  start: Spot,
  // The pieces of the spots that were found to be in reach.
  approved: Set<Int> = Set(),
  // How many pieces the boxes that were asked about have paid for.
  budget: Int = 0,
  // This holds the start's pieces, once they're all known.
  tree: BoxTree? = none,
}

pub fn Reach.new(ground: Ground, corners: Corners, body: Body, start: Spot, care: Care) -> Reach {
  width = if care == :doubtful_gaps { body.sure_gap() } else { 2 * body.clearance() }
  flooded_by = List<Source?>.filled(ground.mesh.triangle_count(), none)
  Reach { ground, care, width, cuts: Cuts(ground, corners, width), flooded_by, start }
}

// Returns false only if there's no way to a spot. This floods from both ends, so it stops as soon
// as they meet or the smaller side is full.
pub fn Reach.may_include(edit self, spot: Spot) -> Bool {
  @begin()
  piece = @piece_at(:spot, spot)
  if @flooded_by[piece] is some(source) { return source == :start }
  if @approved.has(piece) { return true }

  (@floods[Int(Source.spot)].pieces, @floods[Int(Source.spot)].done) = ([], 0)
  _ = @fill(:spot, piece)
  loop {
    if @is_full(:start) or @is_full(:spot) { return false }
    if @spread(:start) or @spread(:spot) { break }
  }

  for flooded in @floods[Int(Source.spot)].pieces {
    if @flooded_by[flooded] == :spot { @flooded_by[flooded] = none }
  }

  @approved.add(piece)
  true
}

// Returns false only if there's no way to any spot in a box. Each call floods a little farther from
// the start, so the answer gets better the more that it's asked.
pub fn Reach.may_overlap(edit self, box: Bounds) -> Bool {
  if @tree is some(tree) {
    return tree.any_in(box, at => @is_in_box(@floods[Int(Source.start)].pieces[at], box))
  }

  @begin()
  @budget += pieces_per_box
  while @floods[Int(Source.start)].done < @budget {
    if @is_full(:start) {
      @tree = BoxTree(@floods[Int(Source.start)].pieces.map(piece => @bounds_of(piece)))
      break
    }

    _ = @spread(:start)
  }

  true
}

fn Reach.triangle_with(self, piece: Int) -> Int {
  count = @ground.mesh.triangle_count()
  if piece < count { piece } else { @cut_pieces[piece - count].triangle }
}

fn Reach.bounds_of(self, piece: Int) -> Bounds {
  [first, second, _] = edges_of(@triangle_with(piece))
  @ground.mesh.start(first).bounds().joined(@ground.mesh.segment(second).bounds())
}

// The bounds of a long, slanted triangle take in far more than it does.
fn Reach.is_in_box(self, piece: Int, box: Bounds) -> Bool {
  corners = [
    (box.left, box.bottom),
    (box.right, box.bottom),
    (box.right, box.top),
    (box.left, box.top),
  ]
  edges_of(@triangle_with(piece)).all(edge => {
    corners.any(((x, y)) => @ground.mesh.side(edge, Point { x, y }) >= 0)
  })
}

// Nothing is flooded until it's needed.
fn Reach.begin(edit self) {
  if @floods[Int(Source.start)].pieces.is_empty() { _ = @fill(:start, @piece_at(:start, @start)) }
}

fn Reach.is_full(self, source: Source) -> Bool {
  @floods[Int(source)].done == @floods[Int(source)].pieces.size
}

// Spreads a flood from one more of its pieces. Returns true if it meets the other flood.
fn Reach.spread(edit self, source: Source) -> Bool {
  (ground, mesh) = (@ground, @ground.mesh)
  piece = Int(@floods[Int(source)].pieces[@floods[Int(source)].done])
  @floods[Int(source)].done += 1

  var has_met = false
  for edge in edges_of(@triangle_with(piece)) {
    entry = mesh.twin(edge)
    if @flooded_by[triangle_of(entry)] == source or ground.is_too_narrow(edge, @width) { continue }

    var beyond = triangle_of(entry)
    if @care != :edges {
      @survey(source, mesh.start(previous(entry)))
      beyond = @piece_beyond(edge, @border_along(piece, edge) else continue)
    }

    if @fill(source, beyond) { has_met = true }
  }

  has_met
}

// Returns true if the other flood has got there already. The start's then takes the piece over.
fn Reach.fill(edit self, source: Source, piece: Int) -> Bool {
  before = @flooded_by[piece]
  if before is none or (before == :spot and source == :start) {
    @flooded_by[piece] = source
    @floods[Int(source)].pieces.push(u32(piece))
  }

  before is not none and before != source
}

// Finds the cuts out to a point. It goes a little farther, so that it's seldom needed.
fn Reach.survey(edit self, source: Source, point: Point) {
  surveyed = @floods[Int(source)].surveyed
  if surveyed is some(area) and area.overlaps(point.bounds()) { return }

  before = surveyed else point.bounds()
  Bounds { left, bottom, right, top } = before.joined(point.bounds())
  (dx, dy) = ((right - left) / 8, (top - bottom) / 8)
  after = Bounds { left: left - dx, bottom: bottom - dy, right: right + dx, top: top + dy }
  @cuts.survey(Bounds { ..after, right: before.left })
  @cuts.survey(Bounds { ..after, left: before.right })
  @cuts.survey(Bounds { ..before, bottom: after.bottom, top: before.bottom })
  @cuts.survey(Bounds { ..before, bottom: before.top, top: after.top })
  @floods[Int(source)].surveyed = after
}

// Returns how far along an edge the middle of a piece's part of it is, from 0 to 1, if it has one.
fn Reach.border_along(self, number: Int, edge: Int) -> F64? {
  piece = @cut_pieces.get(number - @ground.mesh.triangle_count()) else return 0.5
  line = @ground.mesh.segment(edge)
  var low = 0.0, high = 1.0
  for i, cut in @cuts.across(piece.triangle) {
    has_start = cut.has_on_left(line.from) == piece.sides[i]
    if cut.crossing(line) is some(along) {
      if has_start { high = min(high, along) } else { low = max(low, along) }
    } else if not has_start {
      return none
    }
  }

  if low < high { (low + high) / 2.0 } else { none }
}

// Returns the piece that's across an edge, at a given share of the way along it.
fn Reach.piece_beyond(edit self, edge: Int, along: F64) -> Int {
  triangle = triangle_of(@ground.mesh.twin(edge))
  line = @ground.mesh.segment(edge)
  @number(triangle, @cuts.across(triangle).map(cut => {
    is_past = cut.crossing(line) is some(crossing) and along > crossing
    cut.has_on_left(if is_past { line.to } else { line.from })
  }))
}

fn Reach.piece_at(edit self, source: Source, spot: Spot) -> Int {
  if @care == :edges { return spot.triangle }

  for edge in edges_of(spot.triangle) { @survey(source, @ground.mesh.start(edge)) }
  @number(spot.triangle, @cuts.across(spot.triangle).map(cut => cut.has_on_left(spot.point)))
}

fn Reach.number(edit self, triangle: Int, take sides: List<Bool>) -> Int {
  if sides.is_empty() { return triangle }

  piece = Piece { triangle, sides }
  if @number_of.get(piece) is some(known) { return known }

  @number_of[piece] = @flooded_by.size
  @cut_pieces.push(piece)
  @flooded_by.push(none)
  @flooded_by.size - 1
}
