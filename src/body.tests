import vectors { vec2 }
import ./corners { Corners }
import ./shapes { outline, rectangle }

// Its orbit is 300.
const knight = Body { radius: 297 }

fn pivot(x: Int, y: Int, radius: F64) -> Pivot { Pivot { center: Point { x, y }, radius } }

test "a tangent between two left turns runs beside their centers" {
  (from, to) = (pivot(0, 0, 300.0), pivot(1000, 0, 300.0))
  tangent = knight.tangent(from, to) else panic("no tangent")
  expect tangent.length == 1000.0
  expect [from.contact(tangent), to.contact(tangent)] == outline([(0, -300), (1000, -300)])
}

test "a tangent from a left turn to a right turn passes between them" {
  (from, to) = (pivot(0, 0, 300.0), pivot(1000, 0, -300.0))
  tangent = knight.tangent(from, to) else panic("no tangent")
  expect tangent.length == 800.0
  expect [from.contact(tangent), to.contact(tangent)] == outline([(180, -240), (820, 240)])
}

test "there's a tangent through an exact fit, and none through a narrower gap" {
  expect knight.tangent(pivot(0, 0, 300.0), pivot(594, 0, -300.0))?.length == 0.0
  expect knight.tangent(pivot(0, 0, 300.0), pivot(580, 0, -300.0)) is none
}

test "a wall pinches a corner's orbit only if the body can't pass between them" {
  gap = each(500, 594)
  ground = Ground([rectangle(-5000, -5000, gap, 5000)], [outline([(-2000, 0), (0, 0)])])
  tip = Corners(ground).all.first_where(corner => corner.point.x == 0) else panic("no corner")
  ahead = knight.pinches(ground, tip).filter(pinch => pinch.x > 0.0)
  expect ahead.size == Int(gap == 500)
  expect ahead.all(pinch => (pinch - vec2(500.0, 0.0)).length() < 0.001)
}

test "a wall that starts a tick away from a corner pinches it" {
  fences = [outline([(-2000, 0), (0, 0)]), outline([(0, 1), (2000, 1)])]
  ground = Ground([rectangle(-5000, -5000, 5000, 5000)], fences)
  tip = Corners(ground).all.first_where(corner => corner.point == Point { x: 0, y: 0 })
    else panic("no corner")

  expect knight.pinches(ground, tip).any(pinch => pinch.x > 299.0)
}
