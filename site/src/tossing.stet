// Where a new thing starts, and how it's thrown.
import ./ball { gravity }
import ./body { Body }
import ./hall
import ./shapes { Kind }
import ./thing { Thing, Things }
import ./vector { Vector, up }

// `luck` runs from -1 to 1, and varies the throw. A surfer aims for an empty mattress or sofa if
// one is being carried, and everything else goes in at the back of the hall.
pub fn toss(kind: Kind, things: Things, luck: F64) -> Body {
  if kind == :surfer
      and things.values().last_where(thing => is_free_ride(thing, things)) is some(ride) {
    return throw_onto(ride, things)
  }

  start = Vector { x: 0.7, y: hall.width / 2.0 + luck * 1.3, z: 3.3 }
  velocity = Vector { x: 2.2, y: -luck * 0.3, z: 2.4 }
  shapes.build(kind, clear_of(things, start), angle: angle_for(luck), velocity: velocity)
}

// Lets go of a thing above a place in the hall.
pub fn drop(kind: Kind, things: Things, place: Vector, luck: F64) -> Body {
  shapes.build(kind, clear_of(things, place.at_height(3.5)), angle: angle_for(luck))
}

// Nothing is thrown quite square to the hall, where one of its sides would hide the other.
fn angle_for(luck: F64) -> F64 { (0.35).copysign(luck) + luck * 0.3 }

fn is_free_ride(thing: Thing, things: Things) -> Bool {
  center = thing.body.center()
  neighbors = things.count((_, other) => (other.body.center() - center).flat().length() < 1.0)
  is_carried = thing.age > 0.9 and 1.7 < center.z < 2.9 and center.x < hall.stage_edge - 2.0
  thing.kind != :surfer and is_carried and neighbors == 1
}

fn throw_onto(ride: Thing, things: Things) -> Body {
  corners = shapes.corners(ride.kind)
  (first, last) = (ride.body.balls[corners[0]].place(), ride.body.balls[corners[2]].place())
  angle = (last.y - first.y).atan2(last.x - first.x)

  // A sofa's center is toward its back, and the surfer should land on the seat.
  seat = ride.body.center() + Vector { y: -0.1, z: 0.3 }.turned(angle)
  start = clear_of(things, seat + Vector { x: -0.4, z: 1.3 })
  seconds = (2.0 * (start.z - seat.z) / gravity).sqrt()

  // A ride that has only just been asked to wait will have stopped by the time the surfer lands.
  drift = if ride.is_asked_to_wait() { Vector {} } else { ride.body.velocity().flat() }
  velocity = drift + (seat - start).flat() / seconds
  shapes.build(:surfer, start, angle: angle, velocity: velocity)
}

// No ball of a new thing is further than this from its starting place, to either side.
const room_to_start = 1.1

// Moves a starting place in from the walls, and up until it's above whatever is in the way.
fn clear_of(things: Things, place: Vector) -> Vector {
  margin = room_to_start - hall.aisle
  var start = Vector {
    x: place.x.clamp(margin, hall.stage_back - room_to_start),
    y: place.y.clamp(margin, hall.width - margin),
    z: place.z,
  }

  while things.any((_, thing) => is_in_the_way(thing.body.center() - start)) { start += up * 0.3 }
  start
}

fn is_in_the_way(offset: Vector) -> Bool { offset.flat().length() < 2.2 and offset.z.abs() < 1.0 }
