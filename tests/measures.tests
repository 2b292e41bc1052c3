// Ways to measure a route, in any units.

import ./model { Place }

pub fn length_of(route: [Place]) -> F64 {
  var length = 0.0
  for i in 1..route.size { length += (route[i] - route[i - 1]).length() }
  length
}

// Returns the angle by which a route turns at one of its waypoints.
pub fn turn_at(route: [Place], i: Int) -> F64 {
  (before, after) = (route[i] - route[i - 1], route[i + 1] - route[i])
  before.cross(after).atan2(before.dot(after)).abs()
}

// Returns a route's length if the legs at each turn were the arc that they go around.
pub fn curved_length(route: [Place], width: F64) -> F64 {
  var length = length_of(route)
  for i in 1..route.size - 1 {
    // An exact fit can leave a jog of a few millionths, whose legs are too short to be an arc's.
    shorter = min((route[i] - route[i - 1]).length(), (route[i + 1] - route[i]).length())
    if shorter < width / 4.0 * (turn_at(route, i) / 2.0).tan() { continue }

    length -= width * ((turn_at(route, i) / 2.0).tan() - turn_at(route, i) / 2.0)
  }

  length
}

// Returns where a character is after it has walked this far along a route, or to its end.
pub fn walked(route: [Place], stride: F64) -> Place {
  var left = stride
  for i in 1..route.size {
    length = (route[i] - route[i - 1]).length()
    if left < length { return route[i - 1].mix(route[i], left / length) }
    left -= length
  }

  route[route.size - 1]
}
