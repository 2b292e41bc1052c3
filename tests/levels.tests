// Made-up levels, and how to pass them to the library.

import math { tau }
import random { Rng }
import vectors { vec2 }
import ../walkways { Level, Point }
import ./model { Model, Place }

// README.md promises this.
pub const tolerance = 0.00002

pub type Style =
  // Blocks on a lattice, which touch, line up and leave many gaps of just the same width.
  | blocks
  // Triangles, fences and posts at any position.
  | rubble
  // Floors and obstacles that cross themselves and each other.
  | scribbles

pub fn rectangle(left: F64, bottom: F64, right: F64, top: F64) -> List<Place> {
  [vec2(left, bottom), vec2(right, bottom), vec2(right, top), vec2(left, top)]
}

pub fn box(corner: Place, width: Int, height: Int) -> List<Place> {
  rectangle(corner.x, corner.y, corner.x + F64(width), corner.y + F64(height))
}

pub fn ring(center: Place, radius: F64, corners: Int) -> List<Place> {
  List.filled_by(corners, i => {
    angle = tau * F64(i) / F64(corners)
    center + vec2(angle.cos(), angle.sin()).scale(radius)
  })
}

// Returns a ring or a scribble that's from a few millionths to a hundredth across.
pub fn speck(edit rng: Rng, center: Place) -> List<Place> {
  size = 0.01 * 10.0.pow(-3.5 * rng.float())
  if rng.chance(0.5) { return ring(center, size / 2.0, rng.between(3, 32)) }
  List.filled_by(rng.between(2, 10), _ => center + any_place(edit rng, size))
}

pub fn lattice_place(edit rng: Rng) -> Place { vec2(F64(rng.below(13)), F64(rng.below(13))) }

pub fn any_place(edit rng: Rng, size: F64) -> Place { vec2(rng.float(), rng.float()).scale(size) }

pub fn made_up(edit rng: Rng, style: Style, obstacle_count: Int) -> Model {
  var floors: List<List<Place>> = [box(vec2(0.0, 0.0), 12, 12)], obstacles = List<List<Place>>()
  for _ in 0..obstacle_count {
    obstacles.push(match style {
      :blocks => box(lattice_place(edit rng) - vec2(1.0, 1.0), rng.below(4), rng.below(4))
      :rubble => {
        corner = any_place(edit rng, 12.0) - vec2(2.0, 2.0)
        List.filled_by(rng.between(1, 3), _ => corner + any_place(edit rng, 4.0))
      }
      :scribbles => {
        corner = lattice_place(edit rng)
        List.filled_by(rng.below(6), _ => corner + lattice_place(edit rng).scale(0.25))
      }
    })
  }

  if style == :scribbles {
    floors = List.filled_by(3, _ => List.filled_by(rng.between(3, 5), _ => lattice_place(edit rng)))
    floors.push(box(lattice_place(edit rng).scale(0.5), 6, 6))
  }

  Model(floors, obstacles)
}

pub fn transform(model: Model, change: pure fn(Place) -> Place) -> Model {
  Model(
    model.floors.map(floor => floor.map(change)),
    model.obstacles.map(obstacle => obstacle.map(change)),
  )
}

// The roomiest of several places is chosen, so that it's usually a gap that limits the width.
pub fn roomy_place(model: Model, edit rng: Rng) -> Place {
  tried = List.filled_by(5, _ => any_place(edit rng, 12.0))
  tried.max_by(place => model.clearance(place, place)) else panic("there are five")
}

pub fn point(place: Place) -> Point { Point { x: place.x, y: place.y } }

pub fn places(route: [Point]) -> List<Place> { route.map(stop => vec2(stop.x, stop.y)) }

pub fn level_of(model: Model) -> Level {
  Level(
    model.floors.map(floor => floor.map(point)),
    model.obstacles.map(obstacle => obstacle.map(point)),
  )
}

pub fn in_32_bits(place: Place) -> Place { vec2(F64(F32(place.x)), F64(F32(place.y))) }

// Where a level is put in the world. Its x axis goes in the direction `along`, which has length 1.
pub data Placement { origin: Place, along: Place, scale: F64 = 1.0 }

pub fn Placement.of(self, place: Place) -> Place {
  across = @along.scale(@scale)
  @origin + across.scale(place.x) + vec2(-across.y, across.x).scale(place.y)
}

// Its scale is between two powers of 10, and its origin is up to `reach` away in x and in y.
pub fn any_placement(edit rng: Rng, least_power: F64, most_power: F64, reach: F64) -> Placement {
  angle = rng.float() * 7.0
  scale = 10.0.pow(rng.float() * (most_power - least_power) + least_power)
  Placement { origin: any_place(edit rng, reach), along: vec2(angle.cos(), angle.sin()), scale }
}

// Scales outlines, repeats some of their corners, and moves each by up to `size`.
pub fn smudged(
  edit rng: Rng,
  outlines: [List<Place>],
  size: F64,
  scale: F64 = 1.0,
) -> List<List<Place>> {
  outlines.map(outline => outline.flat_map(corner => {
    List.filled_by(rng.between(1, 2), _ => corner.scale(scale) + any_place(edit rng, size))
  }))
}

// The model can't judge these levels, since they're welded or are only a few ticks across. But a
// step or a route that went through a wall would panic.
pub data Smudged { floors: List<List<Point>>, obstacles: List<List<Point>>, smudge: F64 }

pub fn Smudged.new(edit rng: Rng, neat: Model, smudges: [F64], scale: F64) -> Smudged {
  smudge = rng.choice(smudges) else panic("no smudges")
  Smudged {
    floors: smudged(edit rng, neat.floors, smudge, scale).map(floor => floor.map(point)),
    obstacles: smudged(edit rng, neat.obstacles, smudge, scale).map(outline => outline.map(point)),
    smudge,
  }
}

pub fn any_smudged(edit rng: Rng, scale: F64) -> Smudged {
  neat = made_up(edit rng, rng.choice(Style.all) else panic("no styles"), rng.below(16))
  Smudged(edit rng, neat, [0.0, 0.000_003, 0.000_015, 0.002], scale)
}
