// Compares approaches through made-up levels with the model.

import random { Rng }
import vectors { vec2 }
import ../walkways { Approach, Level }
import ./levels {
  Style, any_place, curved_length, lattice_place, level_of, made_up, moved, point, roomy_place,
  tolerance, transform,
}
import ./model { Model, Place }

type Chase { model: Model, start: Place, goal: Place, width: F64 }

// Many goals are on a wall or a corner, or halfway between two, and many widths fit a gap exactly.
fn any_chase(edit rng: Rng, style: Style) -> Chase {
  model = made_up(edit rng, style, rng.below(20))
  start = roomy_place(model, edit rng)
  goal = match rng.below(4) {
    0 => lattice_place(edit rng).mix(lattice_place(edit rng), 0.5)
    1 => rng.choice(model.walls)?.from else start
    2 => any_place(edit rng, 12.0)
    else => any_place(edit rng, 20.0) - vec2(4.0, 4.0)
  }

  widest = model.widest(start, if rng.chance(0.5) { start } else { roomy_place(model, edit rng) })
  width = max(widest * if rng.chance(0.5) { 1.0 } else { rng.float() }, 0.001)
  Chase { model, start, goal, width }
}

// Turns, scales and moves a chase so that no corner is on the library's grid.
fn Chase.askew(self, edit rng: Rng) -> Chase {
  (angle, scale) = (rng.float() * 7.0, 10.0.pow(rng.float() * 3.0 - 1.0))
  (origin, across) = (any_place(edit rng, 5000.0), vec2(angle.cos(), angle.sin()).scale(scale))
  Chase {
    model: transform(@model, place => moved(place, origin, across)),
    start: moved(@start, origin, across),
    goal: moved(@goal, origin, across),
    width: @width * scale,
  }
}

fn exact_route(level: Level, start: Place, goal: Place, width: F64) -> List<Place>? {
  route = level.find_path(point(start), point(goal), width) catch _ { return none }
  route.map(stop => vec2(stop.x, stop.y))
}

// Expects all that's promised of an approach, from where its route begins.
fn Chase.expect_best(self, level: Level, approach: Approach) {
  route = approach.waypoints.map(stop => vec2(stop.x, stop.y))
  (begin, end) = (route[0], route[route.size - 1])
  for i in 1..route.size {
    expect @model.clearance(route[i - 1], route[i]) >= @width / 2.0 - tolerance
  }

  exact = exact_route(level, begin, @goal, @width)
  expect approach.arrives == (exact is not none)
  if approach.arrives {
    expect exact == route and end == @goal
    return
  }

  expect level.approach(point(end), point(@goal), @width)
    == Approach { waypoints: [point(end), point(end)], arrives: false }

  walk = curved_length(route, @width)
  direct = exact_route(level, begin, end, @width) else panic("the exact request refuses an end")
  expect walk <= curved_length(direct, @width) + 0.001

  // A place that's at least as near is out of reach, or else it's a tie, and no shorter a walk.
  distance = (end - @goal).length()
  rivals = @model.touching_places(@width, @goal, place => {
    (place - @goal).length() <= distance + 1e-9 and @model.fits(place, @width)
  })

  for rival in rivals {
    other = exact_route(level, begin, rival, @width) else continue
    expect (rival - @goal).length() >= distance - 0.001

    // Along a wall, the distance grows so slowly that a tie has some length.
    expect walk <= curved_length(other, @width) + 0.001 + (0.0004 * distance).sqrt()
  }
}

fn check_chase(chase: Chase) {
  if not chase.model.fits(chase.start, chase.width) { return }

  level = level_of(chase.model)
  approach = level.approach(point(chase.start), point(chase.goal), chase.width)
  expect approach.waypoints[0] == point(chase.start)
  chase.expect_best(level, approach)
}

test "a character gets as near as it can by the shortest way, and then stays there" (seed: u64) {
  var rng = random.new(seed)
  check_chase(any_chase(edit rng, each(Style.all)))
}

test "the same holds at any angle and size, and far from the origin" (seed: u64) {
  var rng = random.new(seed)
  check_chase(any_chase(edit rng, each(Style.blocks, Style.rubble)).askew(edit rng))
}
