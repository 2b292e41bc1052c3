// A request in a made-up level.

import random { Rng }
import ../walkways { Level, NoPath }
import ./levels { any_placement, point, transform }
import ./model { Model, Place }

pub data Request { model: Model, start: Place, goal: Place, width: F64, margin: F64 = 0.0 }

// Turns, scales and moves a request so that no corner is on the library's grid. The scale is from
// 10 to the power of `least_power`, up to a thousand times that.
pub fn Request.askew(self, edit rng: Rng, least_power: F64) -> Request {
  placement = any_placement(edit rng, least_power, least_power + 3.0, 5000.0)
  Request {
    model: transform(@model, place => placement.of(place)),
    start: placement.of(@start),
    goal: placement.of(@goal),
    width: @width * placement.scale,
    margin: @margin * placement.scale,
  }
}

// How far the character's center should be from the walls.
pub fn Request.wanted(self) -> F64 { @width / 2.0 + @margin }

pub fn Request.refusal(self, level: Level) -> NoPath? {
  _ = level.find_path(point(@start), point(@goal), @width, @margin) catch reason { return reason }
  none
}
