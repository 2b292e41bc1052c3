// The allowances for rounding that decide how near a wall a body may be. They're all in ticks.
//
// Rounding to the grid moves walls and waypoints a little. These are chosen so that this neither
// makes a route cut a corner nor closes a door that fits the character exactly.

// Rounding moves a point by less than a tick, so the distance between two things by less than this.
pub const drift = 2

// A route goes around a corner by this much more than the body's radius, to cover the rounding of
// both the corner and the waypoints.
pub const orbit_padding = 3

// Each of the next four lets a route come nearer a wall than its body's radius, on top of those
// before it.
//
// In an exact fit, the orbit's padding pushes a leg toward one side, and rounding may take 4 more.
pub const for_search = orbit_padding + 4

// A route that's eased for a margin is traced and rounded again.
pub const for_easing = drift

// The exact check may refuse a route that's within a tick of its limit, so no route uses this one.
pub const for_check = 1

// A start or a goal may be moved by 3 ticks in x and in y to where the body fits, and is put back
// once the route has been checked.
pub const for_nudge = 5

// README.md promises 0.000015, and a route uses less than that.
claim for_search + for_easing + for_check + for_nudge <= 15

// The rest take no room from a route.
//
// A position may be this much too near a wall, and still be rounded to a spot where the body fits.
pub const for_rest = 3

// A distance that's worked out in floats is off by less than this.
pub const float_error = 1
