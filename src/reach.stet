// Says which spots a body can get to, without finding the way to any of them.
//
// It floods the triangles, as Ground.may_connect does, but is also stopped by cuts, and keeps what
// it has learned. So a whole region is ruled out once, however many spots are asked about.

import ./body { Body, Spot }
import ./box_tree { BoxTree }
import ./corners { Corners }
import ./cuts { Cuts }
import ./grid { Bounds, Point }
import ./ground { Ground }
import ./pieces { Pieces }
import ./triangulation { edges_of, previous, triangle_of }

// Searching a box for rests is about as much work as flooding this many pieces. It only affects how
// long that takes.
const pieces_per_box = 100

// Says which gaps stop a flood. Each stops it at more of them than the one before.
pub type Care =
  // The edges that are too narrow. In most levels, that's every narrow door.
  | edges
  // The cuts as well, which take several times as long to find.
  | cuts
  // Also the gaps that are only a few ticks too narrow, which the search may or may not get
  // through.
  | doubtful_gaps
  // Also the cuts across many triangles. Where a row of posts stands along a wall, the work for
  // those grows with the square of their number.
  | long_cuts

const longest_short_cut = 24

// One flood spreads from the start, and the other from each spot in turn.
type Source = start | spot

// The pieces before `done` have spread to their neighbors. All of them are in `surveyed`.
type Flood { pieces: List<u32> = [], done: Int = 0, surveyed: Bounds? = none }

pub type Reach {
  ground: read Ground,
  pub readonly care: Care,
  width: Int,
  pieces: Pieces,
  // For each piece. Between calls, one that's marked as a spot's is out of reach.
  flooded_by: List<Source?>,
  floods: [Flood; 2] = [Flood {}, Flood {}],
  start: Spot,
  // The pieces of the spots that were found to be in reach.
  approved: Set<Int> = Set(),
  // How many pieces the boxes that were asked about have paid for.
  budget: Int = 0,
  // This holds the start's pieces, once they're all known.
  tree: BoxTree? = none,
}

pub fn Reach.new(ground: Ground, corners: Corners, body: Body, start: Spot, care: Care) -> Reach {
  width = if care is :edges | :cuts { 2 * body.clearance() } else { body.sure_gap() }
  longest = if care == :long_cuts { ground.mesh.triangle_count() } else { longest_short_cut }
  pieces = Pieces(ground.mesh, Cuts(ground, corners, width, longest))
  flooded_by = List<Source?>.filled(ground.mesh.triangle_count(), none)
  Reach { ground, care, width, pieces, flooded_by, start }
}

// Returns false only if there's no way to a spot. This floods from both ends, so it stops as soon
// as they meet or the smaller side is full.
pub fn Reach.may_include(edit self, spot: Spot) -> Bool {
  @begin()
  piece = @piece_at(:spot, spot)
  if @flooded_by[piece] is some(source) { return source == :start }
  if @approved.has(piece) { return true }

  (@floods[Int(Source.spot)].pieces, @floods[Int(Source.spot)].done) = ([], 0)
  _ = @fill(:spot, piece)
  loop {
    if @is_full(:start) or @is_full(:spot) { return false }
    if @spread(:start) or @spread(:spot) { break }
  }

  for flooded in @floods[Int(Source.spot)].pieces {
    if @flooded_by[flooded] == :spot { @flooded_by[flooded] = none }
  }

  @approved.add(piece)
  true
}

// Returns false only if there's no way to any spot in a box. Each call floods a little farther from
// the start, so the answer gets better the more that it's asked.
pub fn Reach.may_overlap(edit self, box: Bounds) -> Bool {
  if @tree is some(tree) {
    return tree.any_in(box, at => @is_in_box(@floods[Int(Source.start)].pieces[at], box))
  }

  @begin()
  @budget += pieces_per_box
  while @floods[Int(Source.start)].done < @budget {
    if @is_full(:start) {
      @tree = BoxTree(@floods[Int(Source.start)].pieces.map(piece => @bounds_of(piece)))
      break
    }

    _ = @spread(:start)
  }

  true
}

fn Reach.bounds_of(self, piece: Int) -> Bounds {
  [first, second, _] = edges_of(@pieces.triangle_with(piece))
  @ground.mesh.start(first).bounds().joined(@ground.mesh.segment(second).bounds())
}

// The bounds of a long, slanted triangle take in far more than it does.
fn Reach.is_in_box(self, piece: Int, box: Bounds) -> Bool {
  edges_of(@pieces.triangle_with(piece))
    .all(edge => box.corners().any(corner => @ground.mesh.side(edge, corner) >= 0))
}

// Nothing is flooded until it's needed.
fn Reach.begin(edit self) {
  if @floods[Int(Source.start)].pieces.is_empty() { _ = @fill(:start, @piece_at(:start, @start)) }
}

fn Reach.is_full(self, source: Source) -> Bool {
  @floods[Int(source)].done == @floods[Int(source)].pieces.size
}

// Spreads a flood from one more of its pieces. Returns true if it meets the other flood.
fn Reach.spread(edit self, source: Source) -> Bool {
  (ground, mesh) = (@ground, @ground.mesh)
  piece = Int(@floods[Int(source)].pieces[@floods[Int(source)].done])
  @floods[Int(source)].done += 1

  var has_met = false
  var at = 0
  while @pieces.border(piece, at) is some(border) {
    at += 1
    entry = mesh.twin(border.edge)
    if @flooded_by[triangle_of(entry)] == source or ground.is_too_narrow(border.edge, @width) {
      continue
    }

    var beyond = triangle_of(entry)
    if @care != :edges {
      @survey(source, mesh.start(previous(entry)))
      beyond = @with_room_for(@pieces.beyond(border))
    }

    if @fill(source, beyond) { has_met = true }
  }

  has_met
}

// Returns true if the other flood has got there already. The start's then takes the piece over.
fn Reach.fill(edit self, source: Source, piece: Int) -> Bool {
  before = @flooded_by[piece]
  if before is none or (before == :spot and source == :start) {
    @flooded_by[piece] = source
    @floods[Int(source)].pieces.push(u32(piece))
  }

  before is not none and before != source
}

// Finds the cuts out to a point. It goes a little farther, so that it's seldom needed.
fn Reach.survey(edit self, source: Source, point: Point) {
  surveyed = @floods[Int(source)].surveyed
  if surveyed is some(area) and area.overlaps(point.bounds()) { return }

  before = surveyed else point.bounds()
  Bounds { left, bottom, right, top } = before.joined(point.bounds())
  (dx, dy) = ((right - left) / 8, (top - bottom) / 8)
  after = Bounds { left: left - dx, bottom: bottom - dy, right: right + dx, top: top + dy }
  @pieces.cuts.survey(Bounds { ..after, right: before.left })
  @pieces.cuts.survey(Bounds { ..after, left: before.right })
  @pieces.cuts.survey(Bounds { ..before, bottom: after.bottom, top: before.bottom })
  @pieces.cuts.survey(Bounds { ..before, bottom: before.top, top: after.top })
  @floods[Int(source)].surveyed = after
}

fn Reach.piece_at(edit self, source: Source, spot: Spot) -> Int {
  if @care != :edges {
    for edge in edges_of(spot.triangle) { @survey(source, @ground.mesh.start(edge)) }
  }

  @with_room_for(@pieces.at(spot.triangle, spot.point))
}

fn Reach.with_room_for(edit self, piece: Int) -> Int {
  if piece >= @flooded_by.size { @flooded_by.grow_to(piece + 1, none) }
  piece
}
