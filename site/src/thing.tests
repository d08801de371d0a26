import ./ball { Ball }
import ./vector { Vector }

// A thing of two balls with a radius of 10 cm, one of them a meter above the other.
fn upright(place: Vector) -> Thing {
  balls = [place + Vector { z: 1.0 }, place].map(center => Ball(center, Vector {}, 0.1))
  Thing { kind: :surfer, body: Body(balls, [], 4.0) }
}

test "a thing touches the floor if any part is within 3 cm of it, and the stage isn't the floor" {
  expect upright(Vector { x: 5.0, z: 0.129 }).touches_floor()
  expect not upright(Vector { x: 5.0, z: 0.131 }).touches_floor()
  expect not upright(Vector { x: 14.0, z: 1.39 }).touches_floor()
}

test "a thing has made it only while it's both on the stage and counted" {
  (on_stage, over_crowd) = (upright(Vector { x: 14.0, z: 1.4 }), upright(Vector { x: 5.0, z: 1.4 }))
  expect Thing { ..on_stage, has_arrived: true }.has_made_it()
  expect not on_stage.has_made_it()
  expect not Thing { ..over_crowd, has_arrived: true }.has_made_it()
}
