// A body is some balls of equal weight, and the links that hold them in shape.
import ./ball { Ball, Microns, gravity_per_tick, tick_seconds }
import ./vector { Vector }

// A link keeps two balls from `shortest` to `longest` apart. `stiffness` is the share of an error
// that it mends at a time.
pub data Link { first: Size, second: Size, shortest: F64, longest: F64, stiffness: F64 }

// A change to one ball's step, which comes from outside its body.
pub data Push { ball: Size, nudge: Microns }

pub fn Push.new(ball: Size, change_of_velocity: Vector) -> Push {
  Push { ball, nudge: Microns.from(change_of_velocity * tick_seconds) }
}

// Level pushes, such as a wall's, can move a body sideways but can't hold it up.
pub spec fn are_level(pushes: [Push]) -> Bool {
  every push in pushes { push.nudge.z == 0 }
}

pub spec fn lift(pushes: [Push]) -> Int { pushes.sum(push => push.nudge.z) }

// A ball's weight is a whole number too, so that two bodies' momentums can be added up exactly.
type Grams = Int where it > 0

pub type Body { pub readonly balls: List<Ball>, links: List<Link>, pub readonly ball_grams: Grams }

pub fn Body.new(take balls: List<Ball>, take links: List<Link>, kilograms: F64) -> Body {
  ball_grams = (kilograms * 1000.0 / F64(balls.size)).round().to_int_clamped()
  Body { balls, links, ball_grams }
}

pub fn Body.ball_kilograms(self) -> F64 { F64(@ball_grams) / 1000.0 }

pub fn Body.center(self) -> Vector {
  var total = Vector {}
  for ball in @balls { total += ball.place() }
  total / F64(@balls.size)
}

pub fn Body.velocity(self) -> Vector {
  var total = Vector {}
  for ball in @balls { total += ball.velocity() }
  total / F64(@balls.size)
}

// The space straight above or below a ball. It runs from `low` to `high` microns above the ball's
// center, and takes in what comes within `margin` meters of the upright line through that.
pub data Column { low: Int, high: Int, margin: F64 }

pub fn Body.has_ball_in(self, column: Column, from: Ball) -> Bool {
  place = from.place()
  @balls.any(ball => {
    column.low < ball.at.z - from.at.z < column.high
      and (ball.place() - place).flat().length() < ball.radius + column.margin
  })
}

// These are the height and the upward speed of the center of mass, times the number of balls.
spec fn height(balls: [Ball]) -> Int { balls.sum(ball => ball.at.z) }
spec fn climb(balls: [Ball]) -> Int { balls.sum(ball => ball.step.z) }

// Whether a tick that took a body from `before` to `after` was exactly a tick of free fall.
pub spec fn fell_freely(before: Body, after: Body) -> Bool {
  opaque
  climb(after.balls) == climb(before.balls) - gravity_per_tick * before.balls.size
    and height(after.balls) == height(before.balls) + climb(after.balls)
}

// How much more a body is climbing after a tick than free fall would have left it.
pub spec fn lift_between(before: Body, after: Body) -> Int {
  opaque
  climb(after.balls) - (climb(before.balls) - gravity_per_tick * before.balls.size)
}

// Whether a tick moved a body up or down by just its speed, and left its weight as it was.
pub spec fn has_coasted(before: Body, after: Body) -> Bool {
  opaque
  height(after.balls) == height(before.balls) + climb(after.balls)
    and after.balls.size == before.balls.size
    and after.ball_grams == before.ball_grams
}

// How far a ball's center can go along the hall and across it. There's no limit up or down.
pub data Bounds { low: Microns, high: Microns }

pub spec fn are_within(balls: [Ball], bounds: Bounds) -> Bool {
  every ball in balls {
    bounds.low.x <= ball.at.x <= bounds.high.x and bounds.low.y <= ball.at.y <= bounds.high.y
  }
}

// Moves the body on by one tick.
pub fn Body.advance(edit self, pushes: [Push], bounds: Bounds) {
  // However its links pull, a body can't hold itself up.
  claim if are_level(pushes) { fell_freely(old self, self) }
  claim lift_between(old self, self) == lift(pushes) and has_coasted(old self, self)
  claim if are_within(old @balls, bounds) { are_within(@balls, bounds) }

  for push in pushes { @balls[push.ball].step.add(push.nudge) }
  apply_gravity(edit @balls)

  // A pass in one direction alone feeds energy into a stiff body, until it shakes itself apart.
  for link in @links { link.tighten(edit @balls) }
  for link in reverse @links { link.tighten(edit @balls) }
  move(edit @balls, bounds)
}

fn apply_gravity(edit balls: List<Ball>) {
  claim climb(balls) == climb(old balls) - gravity_per_tick * (old balls).size
  claim height(balls) == height(old balls) and balls.size == (old balls).size

  for edit ball in balls { ball.step.z -= gravity_per_tick }
}

fn Link.tighten(self, edit balls: List<Ball>) {
  claim climb(balls) == climb(old balls) and height(balls) == height(old balls)
  claim balls.size == (old balls).size

  nudge = @pull(balls[@first], balls[@second])
  balls[@first].step.add(nudge)
  balls[@second].step.subtract(nudge)
}

fn move(edit balls: List<Ball>, bounds: Bounds) {
  claim if are_within(old balls, bounds) { are_within(balls, bounds) }
  claim climb(balls) == climb(old balls) and height(balls) == height(old balls) + climb(balls)
  claim balls.size == (old balls).size

  for edit ball in balls {
    ball.step.x = cut_short(ball.step.x, ball.at.x, bounds.low.x, bounds.high.x)
    ball.step.y = cut_short(ball.step.y, ball.at.y, bounds.low.y, bounds.high.y)
    ball.at.add(ball.step)
  }
}

// As much of a step from `at` as goes no further past `low` or `high`.
fn cut_short(step: Int, at: Int, low: Int, high: Int) -> Int {
  step.clamp(min(low - at, 0), max(high - at, 0))
}

// The share of their difference in speed that two linked balls lose at each pull, so that a
// swinging limb comes to rest.
const link_friction = 0.002

// What the link adds to its first ball's step, and takes from its second's.
fn Link.pull(self, first: Ball, second: Ball) -> Microns {
  apart = second.next_place() - first.next_place()
  length = max(apart.length(), 1e-6)
  stretch = length - length.clamp(@shortest, @longest)
  slip = second.step.meters() - first.step.meters()
  Microns.from(apart * (stretch / length * @stiffness / 2.0) + slip * link_friction)
}
