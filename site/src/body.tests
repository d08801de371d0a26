import ./ball { ticks_per_second }
import ./hall

// Two balls, 10 m up and a meter apart, on a link that wants them `length` apart.
fn dumbbell(length: F64) -> Body {
  balls: List<Ball> = [
    Ball(Vector { z: 9.5 }, Vector {}, 0.1),
    Ball(Vector { z: 10.5 }, Vector {}, 0.1),
  ]
  link = Link { first: 0, second: 1, shortest: length, longest: length, stiffness: 0.1 }
  Body(balls, [link], 2.0)
}

test "a body falls 4.9 m in a second, even while its link pulls it into shape" {
  var body = dumbbell(0.4)
  for _ in 0..ticks_per_second { body.advance([], hall.bounds) }
  expect body.center().z.is_near(10.0 - 4.9, 0.03)
  expect body.balls[0].place().distance_to(body.balls[1].place()).is_near(0.4, 0.001)
}

test "a push on one ball of two gives the body half of that speed" {
  var body = dumbbell(1.0)
  body.advance([Push(0, Vector { x: 3.0 })], hall.bounds)
  expect body.velocity().x.is_near(1.5, 0.001)
}
