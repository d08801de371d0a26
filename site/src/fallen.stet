// What can be told about a fallen surfer by looking. rescues.stet decides what's done about it.
import ./ball { Ball }
import ./body { Body, Column }
import ./contacts
import ./person { Person }
import ./shapes { Joint }
import ./thing { Thing, Things }
import ./vector { Vector }

// A body whose center is this low is down among people's shoulders.
pub fn is_low(center_height: F64) -> Bool { center_height < 1.1 }

// Such a surfer is down, unless somebody is holding them.
pub fn is_low_surfer(thing: Thing) -> Bool {
  thing.kind == :surfer and is_low(thing.body.center().z) and not thing.is_on_stage()
}

// It goes by where someone usually stands, since people step back from whatever falls among them.
pub fn is_neighbor(person: Person, place: Vector) -> Bool {
  person.is_here and (person.home - place).flat().length() <= 1.5
}

pub fn has_enough_neighbors(people: [Person], place: Vector) -> Bool {
  people.count(person => is_neighbor(person, place)) >= 14
}

// Whether a mattress or a sofa is lying on a low surfer, and on more than a hand or a foot.
pub fn is_pinned(surfer: Thing, things: Things) -> Bool {
  is_low_surfer(surfer) and things.any((_, ride) => {
    if ride.kind == :surfer or ride.body.center().z < surfer.body.center().z { return false }
    var limbs = 0
    for i, ball in surfer.body.balls {
      if not is_under(ball, ride.body) { continue }
      if not Joint.all[i].is_limb { return true }
      limbs += 1
    }

    limbs > 2
  })
}

// Where a ride has to be to lie on a ball. Any lower, and it's beside the ball. There's room for
// another surfer between the two, but what the crowd is carrying is too high. There's no margin,
// since a ride that's only near a ball puts no weight on it.
const on_top = Column { low: 120_000, high: 700_000, margin: 0.0 }

pub fn is_under(ball: Ball, body: Body) -> Bool { body.has_ball_in(on_top, ball) }

// This goes by their centers, since two tangled surfers can each have a limb over the other.
pub fn lies_on(upper: Body, lower: Body) -> Bool {
  upper.center().z > lower.center().z and contacts.are_in_contact(upper, lower)
}
