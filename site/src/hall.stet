// The hall's floor, stage and walls, and how they push on a body.
import ./ball { Ball, Microns, gravity, tick_seconds }
import ./body { Body, Bounds, Push }
import ./vector { Vector }

pub const width = 6.5
pub const stage_edge = 12.4
pub const stage_back = 15.8
pub const stage_height = 1.3

// The walls are this far outside the crowd, so that there's room for a limb to hang over its edge.
pub const aisle = 0.5

// An outer wall is springy for this many meters, and then solid.
const give = 0.1

pub const bounds = Bounds {
  low: Microns.level(Vector { x: -aisle - give, y: -aisle - give }),
  high: Microns.level(Vector { x: stage_back + give, y: width + aisle + give }),
}

// Whether no ball's center is more than 10 cm into an outer wall. These are microns.
pub spec fn contains(body: Body) -> Bool {
  every ball in body.balls {
    -600_000 <= ball.at.x <= 15_900_000 and -600_000 <= ball.at.y <= 7_100_000
  }
}

// The height of whatever solid ground is under a place.
pub fn ground_under(place: Vector) -> F64 {
  if place.x >= stage_edge and is_above_stage(place) { stage_height } else { 0.0 }
}

pub const highest_drag = 6.5

// The nearest place that a thing can be dragged to.
pub fn nearest_inside(place: Vector) -> Vector {
  Vector {
    x: place.x.clamp(0.0, stage_back - 1.0),
    y: place.y.clamp(0.0, width),
    z: min(place.z, highest_drag),
  }
}

fn is_above_stage(place: Vector) -> Bool { place.z > stage_height - 0.1 }

pub fn touches_ground(ball: Ball) -> Bool { ball.underside().z <= ground_under(ball.place()) }

// The pushes that the hall gives a body in one tick.
pub fn pushes_on(body: Body) -> List<Push> {
  // A wall never holds anything up, and the ground only holds up what touches it.
  claim every push in result { push.nudge.z == 0 or body.balls.any(touches_ground) }

  var pushes = List<Push>()
  for i, ball in body.balls {
    if touches_ground(ball) { pushes.push(Push(i, ground_reaction(ball))) }
    if wall_reaction(ball) is some(nudge) { pushes.push(Push { ball: i, nudge }) }
  }

  pushes
}

// How fast a ball comes back out of the ground or a wall, in m/s for each meter that it's in.
const firmness = 40.0

fn ground_reaction(ball: Ball) -> Vector {
  ground = ground_under(ball.place())
  velocity = ball.velocity()
  depth = ground - ball.underside().z
  lift = max(min(depth * firmness, 1.0) - velocity.z + gravity * tick_seconds, 0.0)

  // The stage is polished, so that the front row can slide things onto it.
  friction = if ground > 0.0 { 0.08 } else { 0.7 }
  (-velocity.flat()).limited_to(lift * friction).at_height(lift)
}

fn wall_reaction(ball: Ball) -> Microns? {
  claim if result is some(nudge) { nudge.z == 0 }

  (place, velocity) = (ball.place(), ball.velocity())
  front = (if is_above_stage(place) { stage_back } else { stage_edge }) - ball.radius
  x = rebound(place.x, velocity.x, -aisle, front)
  y = rebound(place.y, velocity.y, -aisle, width + aisle)
  if x == 0.0 and y == 0.0 { return none }
  Microns.level(Vector { x, y } * tick_seconds)
}

// The change of speed that keeps something from `low` to `high`, along one axis.
fn rebound(at: F64, speed: F64, low: F64, high: F64) -> F64 {
  if at < low { return push_out_of_wall(low - at, -speed) }
  if at > high { return -push_out_of_wall(at - high, speed) }
  0.0
}

fn push_out_of_wall(depth: F64, inward: F64) -> F64 {
  max(min(depth * firmness, 1.0) + inward, 0.0)
}
