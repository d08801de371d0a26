import ./helpers { center, dropped_on, run }
import ./shapes { Kind }
import ./show { Show }
import ./turnout
import ./vector { Vector }

test "a surfer rides on a mattress or a sofa, with no hands on their back" {
  var show = dropped_on(turnout.audience(1), each(Kind.mattress, Kind.sofa), 2.0)
  run(edit show, 1.0)
  show.add(
    :surfer,
    shapes.build(:surfer, center(show) + Vector { x: 0.3, y: -0.1, z: 1.0 }, angle: 0.3),
  )
  run(edit show, 8.0)
  rider = center(show, id: 1) - center(show)
  expect center(show).x > 7.0 and rider.z > 0.05 and rider.flat().length() < 0.5
  expect not show.crowd.grips.spots.any((_, spot) => spot.thing == 1 and spot.ball < 8)
}

test "things that tangle in the air can't hold each other up" (
  lower: Kind,
  upper: Kind,
  offset: u8,
) {
  var show = Show([])
  place = Vector { x: 6.0, y: 3.0, z: 20.0 }
  shift = Vector { x: F64(offset) / 255.0, z: 0.1 }
  show.add(lower, shapes.build(lower, place))
  show.add(upper, shapes.build(upper, place + shift, angle: 1.0, velocity: Vector { z: -1.0 }))

  run(edit show, 0.5)

  // Together they fall as one body would, from the speed that the upper one had.
  climbs = [0, 1].map(id => show.things[id].body.velocity().z * show.things[id].kind.kilograms)
  total = lower.kilograms + upper.kilograms
  expect ((climbs[0] + climbs[1]) / total).is_near(-4.896 - upper.kilograms / total, 0.01)
}

test "two balls touch only when they're closer than their radiuses add up to" {
  ball = Ball(Vector {}, Vector {}, 0.2)
  expect are_touching(ball, Ball(Vector { z: 0.29 }, Vector {}, 0.1))
  expect not are_touching(ball, Ball(Vector { z: 0.31 }, Vector {}, 0.1))
}
