// Which way the crowd pushes things while any of them is waiting. show.stet has which ones are.
import ./effort { passing_speed }
import ./thing { Things }
import ./vector { Vector }

// How fast hands move a thing to where it should be, in m/s for each meter that it's off.
const urgency = 3.0

// The velocity that hands try to give each thing that isn't just being passed along as usual.
pub fn courses(things: Things) -> Map<Int, Vector> {
  var found = Map<Int, Vector>()
  for id, thing in things {
    if thing.waits_at is some(place) { found[id] = toward(place - thing.body.center()) }
  }

  found
}

fn toward(offset: Vector) -> Vector { (offset.flat() * urgency).limited_to(passing_speed) }
