// How things push on each other, so that a surfer can lie on a mattress or a sofa.
import ./ball { Ball, Microns, tick_seconds }
import ./body { Body, Push }
import ./thing { Thing }
import ./vector { Vector }

pub fn are_touching(ball: Ball, other: Ball) -> Bool {
  ball.place().distance_to(other.place()) < ball.radius + other.radius
}

pub spec fn touches(body: Body, other: Body) -> Bool {
  any ball in body.balls {
    any other_ball in other.balls { are_touching(ball, other_ball) }
  }
}

// No ball is further than this from the center of its body.
const widest_body = 1.5

// The pushes that `other` gives `body` in one tick. With the two swapped, it gives the reaction.
pub fn pushes_on(body: Body, other: Body) -> List<Push> {
  claim result.is_empty() or touches(body, other)

  var pushes = List<Push>()
  center = other.center()
  share = other.ball_kilograms / (body.ball_kilograms + other.ball_kilograms)
  for i, ball in body.balls {
    if ball.place().distance_to(center) > widest_body { continue }
    for other_ball in other.balls {
      if are_close(ball, other_ball) and are_touching(ball, other_ball) {
        pushes.push(Push(i, rebound(ball, other_ball) * share))
      }
    }
  }

  pushes
}

// A surfer hangs on to what they're riding, or they'd soon be shaken off. This is the pull on
// either one of the two, and it's level, so it holds nothing up.
pub fn clinging(thing: Thing, other: Thing) -> List<Push> {
  claim every push in result { push.nudge.z == 0 }

  newtons = (other.body.center() - thing.body.center()) * 500.0
  nudge = Microns.level(newtons * (tick_seconds * tick_seconds / thing.kind.kilograms))
  List.filled_by(thing.body.balls.size, ball => Push { ball, nudge })
}

pub fn is_riding(rider: Thing, ride: Thing) -> Bool {
  if rider.kind != :surfer or ride.kind == :surfer { return false }
  offset = rider.body.center() - ride.body.center()
  offset.z > 0.0
    and offset.flat().length() < 0.8
    and not pushes_on(rider.body, ride.body).is_empty()
}

// This is much quicker than a distance, and rules out most pairs. No two radiuses add up to more.
fn are_close(ball: Ball, other: Ball) -> Bool {
  (ball.at.x - other.at.x).abs() < 400_000 and (ball.at.y - other.at.y).abs() < 400_000
}

// How much faster two balls that overlap should be moving apart. A ball often touches several at
// once, so each contact only does a part of the job.
fn rebound(ball: Ball, other: Ball) -> Vector {
  apart = ball.place() - other.place()
  normal = apart.unit()
  overlap = min(ball.radius + other.radius - apart.length(), 0.1)
  closing = other.velocity() - ball.velocity()
  firmness = max(0.3 * overlap / tick_seconds + 0.3 * closing.dot(normal), 0.0)
  slip = closing - normal * closing.dot(normal)
  normal * firmness + (slip * 0.2).limited_to(firmness)
}
