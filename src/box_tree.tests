import random
import ./grid { max_ticks }

fn random_point(edit rng: random.Rng, scale: Int) -> Point {
  Point { x: rng.between(-10, 10) * scale, y: rng.between(-10, 10) * scale }
}

test "every box that's within reach of a segment is visited once" (seed: u32) {
  var rng = random.new(seed)
  scale = each(1, max_ticks / 10)
  boxes = List.filled_by(rng.below(40), _ => {
    Segment { from: random_point(edit rng, scale), to: random_point(edit rng, scale) }.bounds()
  })

  segment = Segment { from: random_point(edit rng, scale), to: random_point(edit rng, scale) }
  reach = rng.below(3) * scale
  var visits = List.filled(boxes.size, 0)
  BoxTree(boxes).each_near(segment, reach, item => { visits[item] += 1 })

  expect visits.all(count => count <= 1)
  for step in 0..=20 {
    x = F64(segment.from.x) + F64((segment.to.x - segment.from.x) * step) / 20.0
    y = F64(segment.from.y) + F64((segment.to.y - segment.from.y) * step) / 20.0
    for i, box in boxes {
      gap = vec2(
        x - x.clamp(F64(box.left), F64(box.right)),
        y - y.clamp(F64(box.bottom), F64(box.top)),
      )
      if gap.length() <= F64(reach) { expect visits[i] == 1 }
    }
  }
}

test "a long diagonal passes over the boxes that are far from it" {
  boxes = List.filled_by(10_000, i => Point { x: i % 100 * 10, y: i / 100 * 10 }.bounds())
  diagonal = Segment { from: Point { x: 0, y: 0 }, to: Point { x: 990, y: 990 } }
  var visits = 0
  BoxTree(boxes).each_near(diagonal, 1, _ => { visits += 1 })
  expect visits == 100
}
