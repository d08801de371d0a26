// How things push on each other, so that a surfer can lie on a mattress or a sofa.
import ./ball { Ball, Microns, tick_seconds }
import ./body { Body, Push, lift }
import ./thing { Thing, Things }
import ./vector { Vector }

pub fn are_touching(ball: Ball, other: Ball) -> Bool {
  ball.at.distance_to(other.at) < ball.radius + other.radius
}

pub spec fn touches(body: Body, other: Body) -> Bool {
  any ball in body.balls {
    any other_ball in other.balls { are_touching(ball, other_ball) }
  }
}

// No ball is further than this from the center of its body.
const widest_body = 1.5

// A ball of the thing numbered `first` has met one of the thing numbered `second`, and each is
// pushed.
pub data Bump { first: Int, second: Int, on_first: Push, on_second: Push }

// Whether a bump is between two things that touch, and lifts neither by more than it presses the
// other down.
pub spec fn Bump.is_fair(self, things: Things) -> Bool {
  @first != @second
    and things.get(@first) is some(one)
    and things.get(@second) is some(other)
    and touches(one.body, other.body)
    and touches(other.body, one.body)
    and one.body.ball_grams * @on_first.nudge.z + other.body.ball_grams * @on_second.nudge.z <= 0
}

pub spec fn Bump.lift_for(self, id: Int) -> Int {
  (if @first == id { @on_first.nudge.z } else { 0 })
    + (if @second == id { @on_second.nudge.z } else { 0 })
}

// All of the bumps in one tick.
pub fn bumps(things: Things) -> List<Bump> {
  claim every bump in result { bump.is_fair(things) }

  var found = List<Bump>()
  for first, one in things {
    for second, other in things {
      // Each pair is taken once. The lighter ball goes second, where rounding loses the least.
      if (one.body.ball_grams, first) <= (other.body.ball_grams, second) { continue }
      for (i, j) in touching_balls(one.body, other.body) {
        (on_first, on_second) = push_apart(one.body, i, other.body, j)
        found.push(Bump { first, second, on_first, on_second })
      }
    }
  }

  found
}

// The pushes that some bumps give one thing.
pub fn pushes_on(id: Int, all: [Bump]) -> List<Push> {
  claim result.is_empty() or any bump in all { bump.first == id or bump.second == id }
  claim lift(result) == all.sum(bump => bump.lift_for(id))

  var pushes = List<Push>()
  for bump in all {
    if bump.first == id { pushes.push(bump.on_first) }
    if bump.second == id { pushes.push(bump.on_second) }
  }

  pushes
}

fn touching_balls(body: Body, other: Body) -> List<(Size, Size)> {
  claim result.is_empty() or (touches(body, other) and touches(other, body))

  var pairs = List<(Size, Size)>()
  center = other.center()
  for i, ball in body.balls {
    if ball.place().distance_to(center) > widest_body { continue }
    for j, other_ball in other.balls {
      if are_close(ball, other_ball) and are_touching(ball, other_ball) { pairs.push((i, j)) }
    }
  }

  pairs
}

pub fn are_in_contact(body: Body, other: Body) -> Bool {
  not touching_balls(body, other).is_empty()
}

// The second push is the reaction to the first. It's rounded down, so rounding gives no lift.
fn push_apart(body: Body, i: Size, other: Body, j: Size) -> (Push, Push) {
  claim -other.ball_grams
    < body.ball_grams * result.0.nudge.z + other.ball_grams * result.1.nudge.z
    <= 0

  share = F64(other.ball_grams) / F64(body.ball_grams + other.ball_grams)
  push = Push(i, rebound(body.balls[i], other.balls[j]) * share)
  nudge = Microns {
    x: -push.nudge.x * body.ball_grams / other.ball_grams,
    y: -push.nudge.y * body.ball_grams / other.ball_grams,
    z: (-push.nudge.z * body.ball_grams).floor_div(other.ball_grams),
  }

  (push, Push { ball: j, nudge })
}

// This is much quicker than a distance, and rules out most pairs. No two radiuses add up to more.
fn are_close(ball: Ball, other: Ball) -> Bool {
  (ball.at.x - other.at.x).abs() < 400_000 and (ball.at.y - other.at.y).abs() < 400_000
}

// How much faster two balls that overlap should be moving apart. A ball often touches several at
// once, so each contact only does a part of the job.
fn rebound(ball: Ball, other: Ball) -> Vector {
  apart = ball.place() - other.place()
  normal = apart.unit()
  overlap = min(ball.radius + other.radius - apart.length(), 0.1)
  closing = other.velocity() - ball.velocity()
  firmness = max(0.3 * overlap / tick_seconds + 0.3 * closing.dot(normal), 0.0)
  slip = closing - normal * closing.dot(normal)
  normal * firmness + (slip * 0.2).limited_to(firmness)
}
