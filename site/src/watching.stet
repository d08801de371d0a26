// How people react to what they see: they look, get their hands up, brace, duck and make room.
import ./body { Body }
import ./dancing
import ./hall
import ./person { Intent, Person }
import ./thing { Thing, Things }
import ./vector { Vector }

// `heading` is where the thing will be by the time that someone has raised their arms.
data Sight { id: Int, center: Vector, heading: Vector, sag: F64 = 0.0 }

// People take notice of what's heading for a place within this many meters of them.
const noticing_distance = 4.0

pub fn make_up_minds(edit people: List<Person>, things: Things, seconds: F64, is_bouncing: Bool) {
  sights = things.map((id, thing) => {
    center = thing.body.center()
    heading = center + thing.body.velocity().flat().limited_to(3.0) * 0.6
    Sight { id, center, heading, sag: sag(thing) }
  })

  for edit person in people {
    var intent = dancing.dance(person, seconds, is_bouncing)
    keep_footing(edit intent, person)
    watch(edit intent, person, sights)
    for sight in sights {
      if distance(person, sight.center) < 1.7 {
        make_room(edit intent, person, things[sight.id].body, sight.center)
      }
    }

    person.intent = intent
  }
}

// About how high the crowd holds the center of what it carries.
const carrying_height = 2.2

// How much too low a waiting thing is, which is zero for any other. A thing that was stopped in
// mid-air can't be held any higher than the rest are.
fn sag(thing: Thing) -> F64 {
  place = thing.waits_at else return 0.0
  max(min(place.z, carrying_height) - thing.body.center().z, 0.0)
}

fn distance(person: Person, place: Vector) -> F64 { (place - person.feet).flat().length() }

fn walk_to(place: Vector, person: Person) -> Vector {
  ((place - person.feet).flat() * 1.5).limited_to(0.4)
}

// With nothing in the way, people drift back to where they stood. Their knees give under a load.
fn keep_footing(edit intent: Intent, person: Person) {
  intent.walk = walk_to(person.home, person)
  intent.crouch += min(person.load() * 0.0005, 0.15)

  // Someone who is lowering a body squats to stay with it.
  for arm in person.arms {
    if arm.force.z > 0.0 {
      intent.crouch = max(intent.crouch, min(person.height * 0.8 - arm.palm.z, 0.6))
    }
  }
}

// People look at the nearest thing. They stop waving as it comes close, and those in its path get
// their hands up under it.
fn watch(edit intent: Intent, person: Person, sights: [Sight]) {
  nearest = sights.min_by(sight => distance(person, sight.heading)) else return
  gap = distance(person, nearest.heading)
  if gap < noticing_distance { intent.gaze = (nearest.center - person.head()).unit() }
  if gap < 2.4 {
    intent.sway = 0.0
    intent.readiness = readiness_for(nearest, person)
  }

  if nearest.sag > 0.0 { close_in(edit intent, person, nearest) }

  loads = sights.count(sight => {
    needs_carrying(sight) and distance(person, sight.heading) < noticing_distance
  })

  intent.is_hurried = loads > 1
}

// The arms under a waiting thing can all be spent, as in the front row. So as it sags, the people
// around it step closer, to where they can take a turn.
fn close_in(edit intent: Intent, person: Person, sight: Sight) {
  offset = (sight.center - person.home).flat()
  if offset.length() > 2.3 { return }
  intent.walk = walk_to(person.home + offset * min(sight.sag * 6.0, 0.6), person)
}

fn needs_carrying(sight: Sight) -> Bool {
  sight.center.z >= 1.2 and sight.center.x <= hall.stage_edge
}

fn readiness_for(sight: Sight, person: Person) -> F64 {
  if not needs_carrying(sight) { return 0.0 }
  offset = sight.heading - person.feet
  ((1.9 - offset.x.hypot(offset.y * 1.5)) * 3.0).clamp(0.0, 1.0)
}

const deepest_duck = 0.3

// People duck under whatever comes down to their heads, and step out from under what's lower still.
fn make_room(edit intent: Intent, person: Person, body: Body, center: Vector) {
  for ball in body.balls {
    spot = ball.underside()
    clearance = distance(person, spot) - ball.radius - 0.22
    if clearance > 0.1 or spot.x > hall.stage_edge { continue }

    overlap = person.height - spot.z
    intent.crouch = max(intent.crouch, if spot.z < 0.6 { 0.0 } else { min(overlap, deepest_duck) })
    if overlap > deepest_duck + 0.15 {
      away = (person.feet - center).flat().unit()
      if clearance < 0.0 { intent.walk = away * 1.4 }
      if intent.walk.dot(away) < 0.0 { intent.walk = Vector {} }
    }
  }
}
