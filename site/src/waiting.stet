// How things are held, steered and let past while any of them is waiting. show.stet has which are.
import ./ball { Microns }
import ./body { Body }
import ./contacts { Bump, are_in_contact, is_riding }
import ./effort { passing_speed }
import ./hall
import ./thing { Thing, Things }
import ./vector { Vector }

// How fast hands move a thing to where it should be, in m/s for each meter that it's off.
const urgency = 3.0

// The velocity that hands try to give each thing that isn't just being passed along as usual.
// `pulled` is what the player is holding.
pub fn courses(things: Things, pulled: Int?) -> Map<Int, Vector> {
  // While nothing waits, no hand is given a different course.
  claim if (every _, thing in things { thing.waits_at is none }) { result.is_empty() }

  // Nothing is held back unless it's waiting, or riding on something that is. The 0.8 is
  // `passing_speed`, written out again so that a slip in that constant can't change both.
  claim every id, course in result {
    identical(course.x, 0.8)
      or things.get(id) is some(thing)
        and (thing.waits_at is not none
          or any _, ride in things { ride.waits_at is not none and is_riding(thing, ride) })
  }

  var found = Map<Int, Vector>()
  if not things.any((_, thing) => thing.is_waiting()) { return found }
  for id, _ in things {
    load = load_of(id, things)
    if things[load].waits_at is some(place) {
      found[id] = hold(load, place, things, pulled)
    } else if detour(things[load].body, things) is some(sideways) {
      found[id] = Vector { x: passing_speed, y: sideways }
    }
  }

  found
}

// The hands on a rider go the same way as those on the ride, or they'd pull the two apart.
fn load_of(id: Int, things: Things) -> Int {
  things.keys().first_where(ride => is_riding(things[id], things[ride])) else id
}

fn is_held_back(id: Int, things: Things) -> Bool { things[load_of(id, things)].is_waiting() }

// A thing that's going slower than this, in m/s, and is touching a waiting one, is stuck on it.
const stuck_speed = 0.3

// One thing is right under another if their centers are this near, along the floor.
const right_under = 0.6

// A waiting thing gives way to one that's stuck on it or on its rider, which would otherwise have
// to wait too.
fn hold(load: Int, place: Vector, things: Things, pulled: Int?) -> Vector {
  center = things[load].body.center()
  parts = things.keys().filter(id => load_of(id, things) == load)
  home = ((place - center).flat() * urgency).limited_to(passing_speed)
  for id, other in things {
    if pulled != id
        and other.body.velocity().x < stuck_speed
        and not is_held_back(id, things)
        and parts.any(part => are_in_contact(things[part].body, other.body)) {
      // From right under something, either way will do, so it goes where there's more room.
      away = (center - other.body.center()).flat()
      way = if away.length() < right_under { hall.width / 2.0 - place.y } else { away.y }
      return Vector { ..home, y: passing_speed.copysign(way) }
    }
  }

  home
}

// Where one lies over the other, a thing that's held back has no grip on one that's going on.
// Otherwise two mattresses would nest, and giving way would just take the top one along.
pub fn let_slide(edit bumps: List<Bump>, things: Things) {
  // Each is held up just as before, and while nothing waits, nothing changes.
  claim bumps.size == (old bumps).size and every i, bump in bumps {
    identical(bump, (old bumps)[i]) or identical(bump, upright((old bumps)[i]))
  }

  claim if (every _, thing in things { thing.waits_at is none }) { identical(bumps, old bumps) }

  if not things.any((_, thing) => thing.is_waiting()) { return }
  held = things.keys().filter(id => is_held_back(id, things))
  for edit bump in bumps {
    if held.has(bump.first) != held.has(bump.second) and is_one_over_the_other(bump, things) {
      bump = upright(bump)
    }
  }
}

// Even a sofa, the narrowest thing, is this wide, so two that are side by side are this far apart.
const side_by_side = 1.2

// Either the two things are too near to be side by side, or one of the bump's balls is at least 30
// degrees above the other.
fn is_one_over_the_other(bump: Bump, things: Things) -> Bool {
  (one, other) = (things[bump.first].body, things[bump.second].body)
  apart = one.balls[bump.on_first.ball].place() - other.balls[bump.on_second.ball].place()
  (one.center() - other.center()).flat().length() < side_by_side or apart.unit().z.abs() >= 0.5
}

fn upright(take bump: Bump) -> Bump {
  bump.on_first.nudge = Microns { z: bump.on_first.nudge.z }
  bump.on_second.nudge = Microns { z: bump.on_second.nudge.z }
  bump
}

// A stretch across the hall.
data Span { low: F64, high: F64 }

fn span_of(body: Body) -> Span {
  var span = Span { low: hall.width, high: 0.0 }
  for ball in body.balls {
    span.low = min(span.low, ball.place().y - ball.radius)
    span.high = max(span.high, ball.place().y + ball.radius)
  }

  span
}

// Where across the hall a thing's center may be steered. They're 10 cm apart, and stop far enough
// from each side for the thing to stay over the crowd.
const lane_count = 52
const lane_margin = 0.7

const lanes = List.filled_by(lane_count, i => {
  lane_margin + F64(i) * (hall.width - 2.0 * lane_margin) / F64(lane_count - 1)
})

// People start to steer round a waiting thing when it's this far ahead, and leave it this much
// room.
const foresight = 4.5
const clearance = 0.15

// They go on steering until they have a thing's center this far past the waiting one's.
const safely_past = 1.0

// In choosing a lane, a meter of overlap with what's waiting counts as this many meters of detour.
const cost_of_overlap = 10.0

// The speed across the hall that takes a body round what's waiting ahead, if any of that's in its
// way. It makes for the nearest clear lane, or failing that, the least blocked.
fn detour(body: Body, things: Things) -> F64? {
  (center, own) = (body.center(), span_of(body))
  var blocked = List<Span>()
  for _, other in things {
    if other.is_waiting() and -safely_past < other.body.center().x - center.x < foresight {
      Span { low, high } = span_of(other.body)
      blocked.push(Span {
        low: low - clearance - (own.high - center.y),
        high: high + clearance + (center.y - own.low),
      })
    }
  }

  if depth_in(blocked, center.y) == 0.0 { return none }
  lane = lanes.min_by(y => depth_in(blocked, y) * cost_of_overlap + (y - center.y).abs())
    else panic("there are no lanes")

  ((lane - center.y) * urgency).clamp(-passing_speed, passing_speed)
}

fn depth_in(spans: [Span], y: F64) -> F64 {
  spans.sum(span => max(min(y - span.low, span.high - y), 0.0))
}

// About how high the crowd holds the center of what it carries.
const carrying_height = 2.2

// How much too low a waiting thing is, which is zero for any other. A thing that was stopped in
// mid-air can't be held any higher than the rest are.
pub fn sag(thing: Thing) -> F64 {
  place = thing.waits_at else return 0.0
  max(min(place.z, carrying_height) - thing.body.center().z, 0.0)
}
