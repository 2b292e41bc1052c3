// Made-up levels, and ways to measure the routes through them.

import math { tau }
import random { Rng }
import vectors { vec2 }
import ../walkways { Level, Point }
import ./model { Model, Place }

// README.md promises this.
pub const tolerance = 0.00002

pub type Style =
  // Blocks on a lattice, which touch, line up and leave many gaps of just the same width.
  | blocks
  // Triangles, fences and posts at any position.
  | rubble
  // Floors and obstacles that cross themselves and each other.
  | scribbles

pub fn box(corner: Place, width: Int, height: Int) -> List<Place> {
  [(0, 0), (width, 0), (width, height), (0, height)].map(((x, y)) => corner + vec2(F64(x), F64(y)))
}

pub fn ring(center: Place, radius: F64, corners: Int) -> List<Place> {
  List.filled_by(corners, i => {
    angle = tau * F64(i) / F64(corners)
    center + vec2(angle.cos(), angle.sin()).scale(radius)
  })
}

// Returns a ring or a scribble that's from a few millionths to a hundredth across.
pub fn speck(edit rng: Rng, center: Place) -> List<Place> {
  size = 0.01 * 10.0.pow(-3.5 * rng.float())
  if rng.chance(0.5) { return ring(center, size / 2.0, rng.between(3, 32)) }
  List.filled_by(rng.between(2, 10), _ => center + any_place(edit rng, size))
}

pub fn lattice_place(edit rng: Rng) -> Place { vec2(F64(rng.below(13)), F64(rng.below(13))) }

pub fn any_place(edit rng: Rng, size: F64) -> Place { vec2(rng.float(), rng.float()).scale(size) }

pub fn made_up(edit rng: Rng, style: Style, obstacle_count: Int) -> Model {
  var floors: List<List<Place>> = [box(vec2(0.0, 0.0), 12, 12)], obstacles = List<List<Place>>()
  for _ in 0..obstacle_count {
    obstacles.push(match style {
      :blocks => box(lattice_place(edit rng) - vec2(1.0, 1.0), rng.below(4), rng.below(4))
      :rubble => {
        corner = any_place(edit rng, 12.0) - vec2(2.0, 2.0)
        List.filled_by(rng.between(1, 3), _ => corner + any_place(edit rng, 4.0))
      }
      :scribbles => {
        corner = lattice_place(edit rng)
        List.filled_by(rng.below(6), _ => corner + lattice_place(edit rng).scale(0.25))
      }
    })
  }

  if style == :scribbles {
    floors = List.filled_by(3, _ => List.filled_by(rng.between(3, 5), _ => lattice_place(edit rng)))
    floors.push(box(lattice_place(edit rng).scale(0.5), 6, 6))
  }

  Model(floors, obstacles)
}

// Turns, scales and moves a level so that no corner is on the library's grid.
pub fn transform(model: Model, change: pure fn(Place) -> Place) -> Model {
  Model(
    model.floors.map(floor => floor.map(change)),
    model.obstacles.map(obstacle => obstacle.map(change)),
  )
}

// The roomiest of several places is chosen, so that it's usually a gap that limits the width.
pub fn roomy_place(model: Model, edit rng: Rng) -> Place {
  places = List.filled_by(5, _ => any_place(edit rng, 12.0))
  places.max_by(place => model.clearance(place, place)) else panic("there are five")
}

pub fn point(place: Place) -> Point { Point { x: place.x, y: place.y } }

pub fn level_of(model: Model) -> Level {
  Level(
    model.floors.map(floor => floor.map(point)),
    model.obstacles.map(obstacle => obstacle.map(point)),
  )
}

pub fn moved(place: Place, origin: Place, across: Place) -> Place {
  origin + across.scale(place.x) + vec2(-across.y, across.x).scale(place.y)
}

// Returns the angle by which a route turns at one of its waypoints.
pub fn turn_at(route: [Place], i: Int) -> F64 {
  (before, after) = (route[i] - route[i - 1], route[i + 1] - route[i])
  before.cross(after).atan2(before.dot(after)).abs()
}

// Returns a route's length if the legs at each turn were the arc that they go around.
pub fn curved_length(route: [Place], width: F64) -> F64 {
  var length = 0.0
  for i in 1..route.size { length += (route[i] - route[i - 1]).length() }
  for i in 1..route.size - 1 {
    // An exact fit can leave a jog of a few millionths, whose legs are too short to be an arc's.
    shorter = min((route[i] - route[i - 1]).length(), (route[i + 1] - route[i]).length())
    if shorter < width / 4.0 * (turn_at(route, i) / 2.0).tan() { continue }

    length -= width * ((turn_at(route, i) / 2.0).tan() - turn_at(route, i) / 2.0)
  }

  length
}

// Scales outlines, repeats some of their corners, and moves each by up to `size`.
pub fn smudged(
  edit rng: Rng,
  outlines: [List<Place>],
  size: F64,
  scale: F64 = 1.0,
) -> List<List<Place>> {
  outlines.map(outline => outline.flat_map(corner => {
    List.filled_by(rng.between(1, 2), _ => corner.scale(scale) + any_place(edit rng, size))
  }))
}

// Returns where a character is after it has walked this far along a route, or to its end.
pub fn walked(route: [Place], stride: F64) -> Place {
  var left = stride
  for i in 1..route.size {
    length = (route[i] - route[i - 1]).length()
    if left < length { return route[i - 1].mix(route[i], left / length) }
    left -= length
  }

  route[route.size - 1]
}
