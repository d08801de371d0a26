import ./helpers { any_angle, between, either_way }
import ./shapes { Kind }
import ./show { Show }
import ./turnout

const people = turnout.audience(1)

// A thing that's lying flat, within a meter of the middle of the crowd.
data Placing { kind: Kind, along: i8, across: i8, turn: u8 }

fn put(edit show: Show, placing: Placing, z: F64) {
  place = Vector {
    x: 6.0 + either_way(placing.along, 1.0),
    y: 3.0 + either_way(placing.across, 1.0),
    z,
  }

  show.add(placing.kind, shapes.build(placing.kind, place, angle: any_angle(placing.turn)))
}

fn offers_for_first(show: Show) -> List<Offer> {
  offers(people, Grips(), show.things, Rescues()).filter(offer => offer.spot.thing == 0)
}

test "what lies on the floor makes no difference to who reaches for a thing overhead" (
  carried: Placing,
  lift: u8,
  fallen: (Placing, Placing),
) {
  // This runs from the height at which children carry a thing to that at which adults do.
  var show = Show([])
  put(edit show, carried, between(lift, 1.6, 2.11))
  over_bare_floor = offers_for_first(show)
  expect not over_bare_floor.is_empty()

  put(edit show, fallen.0, 0.2)
  put(edit show, fallen.1, 0.2)
  expect offers_for_first(show) == over_bare_floor
}

test "nobody reaches through a mattress or a sofa for a surfer who is on it or just above it" {
  var show = Show([])
  put(edit show, Placing { kind: :surfer, along: 0, across: 0, turn: 0 }, 2.1)
  expect offers_for_first(show).any(offer => offer.spot.ball == Int(shapes.Joint.left_hip))

  ride = Placing { kind: each(Kind.mattress, Kind.sofa), along: 0, across: 0, turn: 0 }
  put(edit show, ride, each(1.8, 1.4))
  expect not offers_for_first(show).any(offer => offer.spot.ball == Int(shapes.Joint.left_hip))
}
