// Gets a body as near as it can to a goal that it can't reach.

import ./body { Body, Spot }
import ./corners { Corners }
import ./grid { Point, nearest_point }
import ./ground { Ground }
import ./reach { Care, Reach }
import ./rests { Rest, Rests, tie }
import ./search { End }
import ./sketch { find_route }

// A body stays where it is unless it can get this much nearer. That's more than a tie, so that it
// never leaves one spot for another that it has passed over.
const worth_moving = 2.0 * tie

// In a short chase, the nearest rest is close to the goal and easy to get to, and a flood would
// only waste time. So nothing is flooded until the rests are this many radii from the goal, or a
// search fails, or it has tried this many corners. These only affect how long it takes.
const close_radii = 2
const patience = 50

// Long cuts can take as long to find as this many searches.
const many_failures = 8

// Returns the shortest route to the reachable spot that's nearest the goal. In a tie, it's to the
// one that's the shortest walk. The caller has found that there's no route to the goal itself.
pub fn route_toward(
  ground: Ground,
  corners: Corners,
  body: Body,
  start: Spot,
  goal: Point,
) -> List<Point> {
  claim result.size >= 2 and result[0] == start.point

  var pursuit = Pursuit(ground, corners, body, start, goal), tied = Deque<Rest>()
  if body.spot_at(ground, goal) is some(spot) { pursuit.learn_no_way_to(spot) }

  limit = start.point.distance_to(goal) - worth_moving
  while (tied.pop_front() else pursuit.next_rest(limit)) is some(nearest) {
    if pursuit.failures > 0 and not pursuit.reach.may_include(nearest.spot) { continue }
    while pursuit.next_rest(min(nearest.distance + tie, limit)) is some(rest) {
      tied.push_back(rest)
    }

    others = tied.map(rest => End { spot: rest.spot }) + pursuit.circles_at(nearest.distance)
    found = find_route(ground, corners, body, start, nearest.spot, others, work => {
      work.corners > patience and pursuit.is_hopeless(nearest.spot)
    })

    if found is some(route) { return route }
    pursuit.learn_no_way_to(nearest.spot)
  }

  [start.point, start.point]
}

type Pursuit {
  ground: read Ground,
  corners: read Corners,
  body: Body,
  start: Spot,
  goal: Point,
  rests: Rests,
  reach: Reach,
  // How many searches have found no way.
  failures: Int = 0,
}

fn Pursuit.new(ground: Ground, corners: Corners, body: Body, start: Spot, goal: Point) -> Pursuit {
  (rests, reach) = (Rests(ground, body, goal), Reach(ground, corners, body, start, :edges))
  Pursuit { ground, corners, body, start, goal, rests, reach }
}

fn Pursuit.next_rest(edit self, limit: F64) -> Rest? {
  (goal, close) = (@goal, if @failures > 0 { 0 } else { close_radii * @body.radius })
  @rests.next_within(limit, box => box.distance_to(goal) < F64(close) or @reach.may_overlap(box))
}

fn Pursuit.is_hopeless(edit self, spot: Spot) -> Bool {
  if @reach.care == :edges { @flood_again(:cuts) }
  not @reach.may_include(spot)
}

// If the flood gets to a spot that the search didn't, it has leaked through some gap. That has to
// be stopped, or every rest beyond it would cost a search too.
fn Pursuit.learn_no_way_to(edit self, spot: Spot) {
  @failures += 1
  if @reach.care == :edges and @reach.may_include(spot) { @flood_again(:cuts) }
  if @reach.care == :cuts and @reach.may_include(spot) { @flood_again(:doubtful_gaps) }
  if @reach.care == :doubtful_gaps and @failures > many_failures and @reach.may_include(spot) {
    @flood_again(:long_cuts)
  }
}

fn Pursuit.flood_again(edit self, care: Care) {
  @reach = Reach(@ground, @corners, @body, @start, care)
}

// If the goal is on a corner or a post, then all the spots that touch that are a tie. This returns
// the circles of those, if they're `distance` from the goal.
fn Pursuit.circles_at(self, distance: F64) -> List<End> {
  if (distance - F64(@body.radius)).abs() > tie { return [] }

  @corners.all.filter_map(corner => {
    if corner.point.distance_to(@goal) > tie / 2.0 { return none }

    // The middle is put just in the open, so that it's plain which side of the walls it's on.
    point = nearest_point(corner.point.vector() + corner.facing.scale(3.0))
    End { spot: Spot { point, triangle: try @ground.triangle_at(point) }, short_by: @body.radius }
  })
}
