// A tree of bounding boxes, for finding the few items that are near a segment.

import vectors { vec2 }
import ./grid { Bounds, Point, Segment }

// The nodes are stored with each parent before its children. `skip` is the position after a node's
// last descendant, and only a leaf has an item.
type Node { bounds: Bounds, skip: u32, item: u32 }

pub type BoxTree { nodes: List<Node> }

// An item, and its place along a curve that visits nearby points together.
type Ranked { rank: Int, item: u32 }

// Each item is known by its position in `boxes`.
pub fn BoxTree.new(boxes: [Bounds]) -> BoxTree {
  var tree = BoxTree { nodes: [] }
  if not boxes.is_empty() { _ = tree.add_branch(boxes, ranked(boxes)) }
  tree
}

fn BoxTree.add_branch(edit self, boxes: [Bounds], items: [Ranked]) -> Bounds {
  at = @nodes.size
  first = items[0]
  @nodes.push(Node { bounds: boxes[first.item], skip: u32(at + 1), item: first.item })
  if items.size > 1 {
    split = split_point(items)
    before = @add_branch(boxes, items[..split])
    after = @add_branch(boxes, items[split..])
    @nodes[at].bounds = before.joined(after)
    @nodes[at].skip = u32(@nodes.size)
  }

  @nodes[at].bounds
}

// Splits at the highest bit in which the ranks differ, which cuts their part of the plane in half.
fn split_point(items: [Ranked]) -> Int {
  first = items[0].rank
  differing = u64(first ^ items[items.size - 1].rank)
  if differing == 0 { return items.size / 2 }

  bit = 63 - Int(differing.leading_zeros())
  items.partition_point(item => (item.rank >> bit) == (first >> bit))
}

// Returns the box around all of the items, if there are any.
pub fn BoxTree.bounds(self) -> Bounds? { @nodes.first()?.bounds }

// Calls `matches` on every item whose box comes within `reach` of the segment, and on some that
// are a little farther, until it returns true.
pub fn BoxTree.any_near(self, segment: Segment, reach: Int, matches: fn(Int) -> Bool) -> Bool {
  area = segment.bounds().grown(reach)
  origin = segment.from.vector()
  along = segment.to.vector() - origin

  // The extra tick is far more than the floats can be off by.
  limit = F64(reach + 1) * along.length()

  var at = 0
  while at < @nodes.size {
    node = @nodes[at]
    box = node.bounds
    var is_near = area.overlaps(box)
    if is_near {
      half = vec2(F64(box.right - box.left), F64(box.top - box.bottom)).scale(0.5)
      middle = vec2(F64(box.left), F64(box.bottom)) + half - origin
      is_near = along.cross(middle).abs() <= limit + half.x * along.y.abs() + half.y * along.x.abs()
    }

    if is_near and node.skip == at + 1 and matches(node.item) { return true }
    at = if is_near { at + 1 } else { Int(node.skip) }
  }

  false
}

// Like any_near, but visits them all.
pub fn BoxTree.each_near(self, segment: Segment, reach: Int, visit: fn(Int)) {
  _ = @any_near(segment, reach, item => {
    visit(item)
    false
  })
}

// Calls `matches` on each item whose box meets an area, until it returns true.
pub fn BoxTree.any_in(self, area: Bounds, matches: fn(Int) -> Bool) -> Bool {
  var at = 0
  while at < @nodes.size {
    node = @nodes[at]
    is_in = area.overlaps(node.bounds)
    if is_in and node.skip == at + 1 and matches(node.item) { return true }
    at = if is_in { at + 1 } else { Int(node.skip) }
  }

  false
}

// Returns the points in an order that keeps most neighbors together.
pub fn in_spatial_order(points: [Point]) -> List<Point> {
  ranked(points.map(point => point.bounds())).map(entry => points[entry.item])
}

// Sorts boxes along a Z-shaped curve through their lower left corners.
fn ranked(boxes: [Bounds]) -> List<Ranked> {
  var whole = boxes.first() else return []
  for box in boxes { whole = whole.joined(box) }

  var shift = 0
  while (max(whole.right - whole.left, whole.top - whole.bottom) >> shift) >= (1 << 24) {
    shift += 1
  }

  var entries = List.filled_by(boxes.size, i => {
    x = spread_bits((boxes[i].left - whole.left) >> shift)
    y = spread_bits((boxes[i].bottom - whole.bottom) >> shift)
    Ranked { rank: x | (y << 1), item: u32(i) }
  })

  entries.sort_by_int(entry => entry.rank)
  entries
}

// Puts a zero between each two bits of a 24-bit number.
fn spread_bits(number: Int) -> Int {
  var bits = (number | (number << 16)) & 0x0000_ffff_0000_ffff
  bits = (bits | (bits << 8)) & 0x00ff_00ff_00ff_00ff
  bits = (bits | (bits << 4)) & 0x0f0f_0f0f_0f0f_0f0f
  bits = (bits | (bits << 2)) & 0x3333_3333_3333_3333
  (bits | (bits << 1)) & 0x5555_5555_5555_5555
}
