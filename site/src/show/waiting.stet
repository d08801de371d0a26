// Wait here: which things wait, how they're held in place, and how the others get round them.
//
// - A thing is *asked to wait* if a press was for that very thing.
// - It's *waiting*, as the button shows, if it was asked, or it's holding on to a ride that was.
// - It's *held back* by the crowd if it was asked, or it's lying on a ride that was.
//
// The last two only differ for a surfer who is being picked up off a ride. They let go of it at
// once, but the crowd's hands treat the two as one load until they've been lifted clear.
part of show

// What Wait here acts on, and shows the state of, while the news is about `subject`.
fn Show.wait_target(self, subject: Int) -> Int {
  claim result == subject or is_riding(@things[subject], @things[result])

  @ride_of(subject) else subject
}

pub fn Show.is_waiting(self, subject: Int) -> Bool {
  @things[@wait_target(subject)].is_asked_to_wait()
}

// The hands on a rider go the same way as those on the ride, or they'd pull the two apart.
fn load_of(id: Int, things: Things) -> Int { ride_under(id, things) else id }

fn is_held_back(id: Int, things: Things) -> Bool { things[load_of(id, things)].is_asked_to_wait() }

fn Show.can_wait(self, id: Int) -> Bool {
  thing = @things[id]
  not (thing.touches_floor() or thing.is_on_stage() or @is_picked_up(id) or @would_tip(id))
}

// Any nearer to the stage, the front row tires under a ride and its rider, and lets the ride tip.
const room_for_a_pair = 1.1

// This goes by the place to wait, since a ride that's stopped just in time drifts on a little.
fn Show.would_tip(self, id: Int) -> Bool {
  place = @things[id].waits_at else @things[id].body.center()
  place.x > hall.stage_edge - room_for_a_pair and @things.any((rider, _) => @is_clinging(rider, id))
}

// Whether two things are the same, apart from any wait.
spec fn is_same_but_for_wait(thing: Thing, was: Thing) -> Bool {
  identical(thing, Thing { ..was, waits_at: thing.waits_at })
}

pub fn Show.toggle_wait(edit self, subject: Int) {
  // A press switches the wait of just one thing, which is then to stay where it is now.
  spec target = (old self).wait_target(subject)
  spec is_allowed = (old self).can_wait(subject) and (old self).can_wait(target)
  claim @things.size == (old @things).size and every id, thing in @things {
    (old @things).get(id) is some(was)
      and is_same_but_for_wait(thing, was)
      and if id != target or not is_allowed {
        identical(thing.waits_at, was.waits_at)
      } else if was.waits_at is none {
        identical(thing.waits_at, some(was.body.center()))
      } else {
        thing.waits_at is none
      }
  }

  id = @wait_target(subject)
  if not @can_wait(subject) or not @can_wait(id) { return }
  edit thing = @things[id]
  thing.waits_at = if thing.is_asked_to_wait() { none } else { thing.body.center() }
}

// Nothing is left waiting where the button couldn't send it on. That includes a surfer who has got
// onto a ride, and would otherwise hold it back, and a ride by the stage that has gained a rider.
pub fn Show.end_waits(edit self) {
  claim identical(self, Show { ..old self, things: @things })
  claim every id, _ in old @things { @things.has(id) }
  claim every id, thing in @things {
    (old @things).get(id) is some(was)
      and is_same_but_for_wait(thing, was)
      and (thing.waits_at is none or identical(thing.waits_at, was.waits_at))
  }

  claim @has_no_stray_wait()

  over = @things.keys().filter(id => {
    @things[id].is_asked_to_wait() and (not @can_wait(id) or @ride_of(id) is not none)
  })

  for id, edit thing in @things {
    if over.has(id) { thing.waits_at = none }
  }
}

// Whether each thing that's waiting was already, and for the same place, in `before`.
spec fn Show.has_started_no_wait(self, before: Show) -> Bool {
  every id, thing in @things {
    thing.waits_at is none
      or (before.things.get(id) is some(was) and identical(thing.waits_at, was.waits_at))
  }
}

// Whether nothing is waiting in the player's hand, or on the stage.
spec fn Show.has_no_stray_wait(self) -> Bool {
  every id, thing in @things {
    thing.waits_at is none or (@pull?.spot.thing != id and not thing.is_on_stage())
  }
}

// How fast hands move a thing to where it should be, in m/s for each meter that it's off.
const urgency = 3.0

// The velocity that hands try to give each thing that isn't just being passed along as usual.
// `pulled` is what the player is holding.
fn courses(things: Things, pulled: Int?) -> Map<Int, Vector> {
  // While nothing waits, no hand is given a different course.
  claim if (every _, thing in things { thing.waits_at is none }) { result.is_empty() }

  // Nothing is held back unless it was asked to wait, or is lying on a ride that was. The 0.8 is
  // `passing_speed`, written out again so that a slip in that constant can't change both.
  claim every id, course in result {
    identical(course.x, 0.8)
      or things.get(id) is some(thing)
        and (thing.waits_at is not none
          or any _, ride in things { ride.waits_at is not none and is_riding(thing, ride) })
  }

  var found = Map<Int, Vector>()
  if not things.any((_, thing) => thing.is_asked_to_wait()) { return found }
  for id, _ in things {
    load = load_of(id, things)
    if things[load].waits_at is some(place) {
      found[id] = hold(load, place, things, pulled)
    } else if detour(things[load].body, things) is some(sideways) {
      found[id] = Vector { x: passing_speed, y: sideways }
    }
  }

  found
}

// A thing that's going slower than this, in m/s, and is touching a waiting one, is stuck on it.
const stuck_speed = 0.3

// One thing is right under another if their centers are this near, along the floor.
const right_under = 0.6

// A waiting thing gives way to one that's stuck on it or on its rider, which would otherwise have
// to wait too.
fn hold(load: Int, place: Vector, things: Things, pulled: Int?) -> Vector {
  center = things[load].body.center()
  parts = things.keys().filter(id => load_of(id, things) == load)
  home = ((place - center).flat() * urgency).limited_to(passing_speed)
  for id, other in things {
    if pulled != id
        and other.body.velocity().x < stuck_speed
        and not is_held_back(id, things)
        and parts.any(part => are_in_contact(things[part].body, other.body)) {
      // From right under something, either way will do, so it goes where there's more room.
      away = (center - other.body.center()).flat()
      way = if away.length() < right_under { hall.width / 2.0 - place.y } else { away.y }
      return Vector { ..home, y: passing_speed.copysign(way) }
    }
  }

  home
}

// A stretch across the hall.
data Span { low: F64, high: F64 }

fn span_of(body: Body) -> Span {
  var span = Span { low: hall.width, high: 0.0 }
  for ball in body.balls {
    span.low = min(span.low, ball.place().y - ball.radius)
    span.high = max(span.high, ball.place().y + ball.radius)
  }

  span
}

// Where across the hall a thing's center may be steered. They're 10 cm apart, and stop far enough
// from each side for the thing to stay over the crowd.
const lane_count = 52
const lane_margin = 0.7

const lanes = List.filled_by(lane_count, i => {
  lane_margin + F64(i) * (hall.width - 2.0 * lane_margin) / F64(lane_count - 1)
})

// People start to steer round a waiting thing when it's this far ahead, and leave it this much
// room.
const foresight = 4.5
const clearance = 0.15

// They go on steering until they have a thing's center this far past the waiting one's.
const safely_past = 1.0

// In choosing a lane, a meter of overlap with what's waiting counts as this many meters of detour.
const cost_of_overlap = 10.0

// The speed across the hall that takes a body round what's waiting ahead, if any of that's in its
// way. It makes for the nearest clear lane, or failing that, the least blocked.
fn detour(body: Body, things: Things) -> F64? {
  (center, own) = (body.center(), span_of(body))
  var blocked = List<Span>()
  for _, other in things {
    if other.is_asked_to_wait() and -safely_past < other.body.center().x - center.x < foresight {
      Span { low, high } = span_of(other.body)
      blocked.push(Span {
        low: low - clearance - (own.high - center.y),
        high: high + clearance + (center.y - own.low),
      })
    }
  }

  if depth_in(blocked, center.y) == 0.0 { return none }
  lane = lanes.min_by(y => depth_in(blocked, y) * cost_of_overlap + (y - center.y).abs())
    else panic("there are no lanes")

  ((lane - center.y) * urgency).clamp(-passing_speed, passing_speed)
}

fn depth_in(spans: [Span], y: F64) -> F64 {
  spans.sum(span => max(min(y - span.low, span.high - y), 0.0))
}
