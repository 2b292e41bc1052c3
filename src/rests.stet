// Finds the spots at which a body comes to rest when it's pulled toward a target, nearest first.
//
// If a body can't get to the target, the nearest spot that it can get to is a rest. There, it's
// held back by one wall or wedged between two. The level is searched in boxes, nearest first, which
// are halved until few walls matter in them. So the work depends on how far the search goes,
// and not on the size of the level.

import ./body { Body, Spot }
import ./grid { Bounds, Point, Segment, Vector, nearest_point }
import ./ground { Ground }
import ./tracks { Track, tracks_around }

// Distances from the target that differ by no more than this, in ticks, are a tie.
pub const tie = 100.0

// These only affect how long it takes. Halving a box that's much smaller than the body drops few of
// its walls, and none of a speck's, so what counts there is the tracks that the body could be on.
const walls_per_box = 6
const tracks_per_small_box = 24
const smallest_reach = 1000

pub data Rest { spot: Spot, distance: F64 }

type Place = box(Bounds) | point(Point)

// For a box, the distance is to its nearest point.
type Lead { distance: F64, place: Place }

pub type Rests {
  ground: read Ground,
  body: Body,
  target: Point,
  leads: Heap<Lead> = Heap(),
  offered: Set<Point> = Set(),
}

pub fn Rests.new(ground: Ground, body: Body, target: Point) -> Rests {
  var rests = Rests { ground, body, target }
  if ground.bounds() is some(whole) { rests.offer_box(whole) }
  rests
}

// Returns the next rest, unless it's farther than `limit` from the target. It may leave out those
// in a box that isn't wanted.
pub fn Rests.next_within(edit self, limit: F64, is_wanted: fn(Bounds) -> Bool) -> Rest? {
  while @leads.peek() is some(lead) and lead.distance <= limit {
    @leads.pop(is_nearer)
    match lead.place {
      :box(box) => if is_wanted(box) { @search(box) }
      :point(point) => {
        if @body.spot_exactly_at(@ground, point) is some(spot) {
          return Rest { spot, distance: lead.distance }
        }
      }
    }
  }

  none
}

fn is_nearer(a: Lead, b: Lead) -> Bool { a.distance < b.distance }

fn Rests.search(edit self, box: Bounds) {
  (ground, body) = (@ground, @body)
  (middle, reach) = box.circle()

  // One wall may keep the body out of the whole box.
  overlap = body.clearance() - reach
  if overlap > 0 and not ground.is_clear(Segment { from: middle, to: middle }, overlap) { return }

  if @few_tracks_near(middle, reach) is some(near) {
    @offer_rests(box, near)
  } else if box.right - box.left > box.top - box.bottom {
    @offer_box(Bounds { ..box, right: middle.x })
    @offer_box(Bounds { ..box, left: middle.x })
  } else {
    @offer_box(Bounds { ..box, top: middle.y })
    @offer_box(Bounds { ..box, bottom: middle.y })
  }
}

// Returns the tracks that the body could be on within reach of a point, unless there are many, and
// would be far fewer in a smaller box.
fn Rests.few_tracks_near(self, middle: Point, reach: Int) -> List<Track>? {
  (ground, position, radius) = (@ground, middle.vector(), F64(@body.radius))
  (is_large, can_halve) = (reach > @body.radius / 4, reach > smallest_reach)
  var walls = List<Segment>()
  is_crowded = ground.any_wall_near(middle, @body.radius + reach, at => {
    wall = ground.walls[at]
    if wall.distance_to(position) <= radius + F64(reach) { walls.push(wall) }
    can_halve and is_large and walls.size > walls_per_box
  })

  if is_crowded { return none }
  nearest = walls.min_by(wall => wall.distance_to(position)) else return []

  room = F64(@body.buried_within())
  var near = List<Track>()
  for wall in walls {
    for track in tracks_around(wall, radius) {
      if track.distance_to(position, radius) <= F64(reach)
          and not track.is_buried(position, F64(reach), radius, nearest, room) {
        near.push_unique(track)
      }
    }
  }

  // No box is small enough to part the tracks that all but run together.
  gap = nearest.offset_from(position)
  touching = position + gap - gap.normalize_or_zero().scale(radius)
  together = near.count(track => track.distance_to(touching, radius) <= @body.slack())
  if can_halve and near.size > tracks_per_small_box + 2 * together { none } else { near }
}

// Offers the positions in a box at which one or two of these tracks hold the body back.
fn Rests.offer_rests(edit self, box: Bounds, near: [Track]) {
  (radius, target) = (F64(@body.radius), @target.vector())
  for i, track in near {
    if rest_on(track, target, radius) is some(position) { @offer_point(box, position) }
    for other in near[..i] {
      for crossing in track.crossings(other, radius) {
        position = crossing else continue
        if is_wedged(track.toward_wall(position), other.toward_wall(position), target - position) {
          @offer_point(box, position)
        }
      }
    }
  }
}

// Returns where one wall holds the body back by itself.
fn rest_on(track: Track, target: Vector, radius: F64) -> Vector? {
  // If the target is all but on a wall's end, the whole of that circle is a tie. The lines that
  // lead onto it then have to give the rests at its ends.
  position = try track.abreast_of(target, radius, tie)
  if track.toward_wall(position).dot(target - position) >= 0.0 { position } else { none }
}

// Says whether a pull lies between the directions of two walls, so that the body slides along
// neither.
fn is_wedged(first: Vector, second: Vector, pull: Vector) -> Bool {
  (right, left) = if first.cross(second) >= 0.0 { (first, second) } else { (second, first) }
  right.cross(pull) >= -tie and pull.cross(left) >= -tie and (right + left).dot(pull) >= -2.0 * tie
}

fn Rests.offer_box(edit self, box: Bounds) {
  @leads.push(Lead { distance: box.distance_to(@target), place: :box(box) }, is_nearer)
}

fn Rests.offer_point(edit self, box: Bounds, position: Vector) {
  point = nearest_point(position)
  if box.overlaps(point.bounds()) and @offered.add(point) {
    @leads.push(Lead { distance: point.distance_to(@target), place: :point(point) }, is_nearer)
  }
}
