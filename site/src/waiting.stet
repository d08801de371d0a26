// Which way the crowd pushes things while any of them is waiting. show.stet has which ones are.
import ./contacts { is_riding }
import ./effort { passing_speed }
import ./thing { Thing, Things }
import ./vector { Vector }

// How fast hands move a thing to where it should be, in m/s for each meter that it's off.
const urgency = 3.0

// The velocity that hands try to give each thing that isn't just being passed along as usual.
pub fn courses(things: Things) -> Map<Int, Vector> {
  var found = Map<Int, Vector>()
  if not things.any((_, thing) => thing.is_waiting()) { return found }
  for id, _ in things {
    load = things[load_of(id, things)]
    if load.waits_at is some(place) { found[id] = toward(place - load.body.center()) }
  }

  found
}

// The hands on a rider go the same way as those on the ride, or they'd pull the two apart.
fn load_of(id: Int, things: Things) -> Int {
  things.keys().first_where(ride => is_riding(things[id], things[ride])) else id
}

fn toward(offset: Vector) -> Vector { (offset.flat() * urgency).limited_to(passing_speed) }

// How much too low a waiting thing is, which is zero for any other. A thing that was stopped in
// mid-air can't be held any higher than the rest are.
pub fn sag(thing: Thing) -> F64 {
  place = thing.waits_at else return 0.0
  max(min(place.z, 2.2) - thing.body.center().z, 0.0)
}
