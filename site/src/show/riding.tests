import ../helpers { center, dropped_on, run }
import ../turnout

// A thing that's lying flat, with its center exactly at a place.
fn centered_at(kind: Kind, place: Vector) -> Thing {
  Thing { kind, body: shapes.build(kind, place - shapes.build(kind, Vector {}).center()) }
}

test "a surfer rides what they touch, if their center is higher and within 80 cm along the floor" {
  ride = centered_at(each(Kind.mattress, Kind.sofa), Vector { z: 2.0 })
  for (x, higher, touches, rides) in [
    (0.79, 0.1, true, true),
    (0.81, 0.1, true, false),
    (0.79, -0.1, true, false),
    (0.79, 1.0, false, false),
  ] {
    surfer = centered_at(:surfer, Vector { x, z: 2.0 + higher })
    expect are_in_contact(surfer.body, ride.body) == touches and is_riding(surfer, ride) == rides
  }
}

test "a surfer rides on a mattress or a sofa, with no hands on their back" {
  var show = dropped_on(turnout.audience(1), each(Kind.mattress, Kind.sofa), 2.0)
  run(edit show, 1.0)
  show.add(
    :surfer,
    shapes.build(:surfer, center(show) + Vector { x: 0.3, y: -0.1, z: 1.0 }, angle: 0.3),
  )
  run(edit show, 8.0)
  rider = center(show, id: 1) - center(show)
  expect center(show).x > 7.0 and rider.z > 0.05 and rider.flat().length() < 0.5
  expect not show.crowd.grips.spots.any((_, spot) => spot.thing == 1 and spot.ball < 8)
}
