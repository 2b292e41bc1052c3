import random
import ./grid { max_ticks }

fn segment(x1: Int, y1: Int, x2: Int, y2: Int) -> Segment {
  Segment { from: Point { x: x1, y: y1 }, to: Point { x: x2, y: y2 } }
}

fn Arrangement.path_of(self, index: Int) -> List<Segment> {
  @pieces
    .filter(piece => piece.segment == index)
    .map(piece => Segment { from: @points[piece.from], to: @points[piece.to] })
}

test "segments that cross are split at the nearest grid point" {
  arrangement = untangle([segment(0, 0, 10, 1), segment(7, -5, 7, 5)])
  expect arrangement.path_of(0) == [segment(0, 0, 7, 1), segment(7, 1, 10, 1)]
  expect arrangement.path_of(1) == [segment(7, -5, 7, 1), segment(7, 1, 7, 5)]
}

test "segments that overlap share a piece" {
  arrangement = untangle([segment(0, 0, 6, 0), segment(9, 0, 3, 0)])
  expect arrangement.path_of(0) == [segment(0, 0, 3, 0), segment(3, 0, 6, 0)]
  expect arrangement.path_of(1) == [segment(9, 0, 6, 0), segment(6, 0, 3, 0)]
}

// At a scale of 1, nearly every crossing is off the grid and beside another.
test "any tangle comes apart, and no segment moves by a tick" (seed: u32) {
  var rng = random.new(seed), segments = List<Segment>()
  scale = each(1, 7, max_ticks / 6)
  for _ in 0..10 {
    ends = List.filled_by(4, _ => rng.between(-6, 6) * scale)
    drawn = segment(ends[0], ends[1], ends[2], ends[3])
    if drawn.from != drawn.to { segments.push(drawn) }
  }

  arrangement = untangle(segments)
  expect Set.of(arrangement.points).size == arrangement.points.size

  var all = List<Segment>()
  for index, whole in segments {
    path = arrangement.path_of(index)
    length = (whole.to.vector() - whole.from.vector()).length()
    expect path[0].from == whole.from and path[path.size - 1].to == whole.to
    for i in 1..path.size {
      expect path[i - 1].to == path[i].from
      expect F64(turn(whole.from, whole.to, path[i].from).abs()) / length < 0.71
    }

    all.extend(path)
  }

  for a in all {
    expect all.all(b => not straddles(a, b) or not straddles(b, a))
    expect arrangement.points.all(point => {
      turn(a.from, a.to, point) != 0 or not 0 < a.progress(point) < a.progress(a.to)
    })
  }
}

fn straddles(a: Segment, line: Segment) -> Bool {
  turn(line.from, line.to, a.from).sign() * turn(line.from, line.to, a.to).sign() < 0
}
