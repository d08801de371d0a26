// The player's own hand, which can hold one spot like anyone else's.
import ./ball { gravity, tick_seconds }
import ./body { Body, Push }
import ./camera { Camera, Point }
import ./grips { Spot }
import ./thing { Things }
import ./vector { Vector }

pub data Pull { spot: Spot, target: Vector }

// Things are dragged at this height, where the crowd's hands still brush them.
pub const dragging_height = 2.4

const stiffness = 45.0
const damping = 10.0
const hardest_pull = 45.0  // In m/s².

// The ball that's held leads, and the rest trail after it and droop. They get some of the pull too,
// or a surfer who was lifted off the floor would hang down into the crowd and fall straight back.
pub fn Pull.pushes_on(self, id: Int, body: Body) -> List<Push> {
  claim result.is_empty() or @spot.thing == id

  var pushes = List<Push>()
  if @spot.thing != id { return pushes }
  held = body.balls[@spot.ball].place()
  for i, ball in body.balls {
    droop = ball.place().distance_to(held) * 0.2
    error = (@target - held).at_height(@target.z - droop - ball.place().z)
    spring = error * stiffness - ball.velocity() * damping
    pull = spring.at_height(max(spring.z + gravity * 0.5, 0.0)).limited_to(hardest_pull)
    pushes.push(Push(i, pull * (tick_seconds * (if i == @spot.ball { 4.0 } else { 0.8 }))))
  }

  pushes
}

// The spot under a point of the screen, or one that's near enough for a finger to have meant it.
pub fn spot_at(point: Point, camera: Camera, things: Things) -> Spot? {
  var best: Spot? = none, least_miss = 24.0
  for id, thing in things {
    for i, ball in thing.body.balls {
      seen = camera.project(ball.place())
      gap = (seen.x - point.x).hypot(seen.y - point.y) - ball.radius * seen.scale

      // A surfer is drawn over whatever they're riding, so a hit on them beats any other.
      miss = if thing.kind == :surfer and gap < 4.0 { gap - 1000.0 } else { gap }
      if miss < least_miss {
        best = Spot { thing: id, ball: i }
        least_miss = miss
      }
    }
  }

  best
}

// Raises a dragged surfer over any mattress or sofa that's near, so that they can be put on it,
// or taken off it without sweeping it along.
pub fn over_rides(target: Vector, held: Int, things: Things) -> Vector {
  // Only the player takes anything above the 4 m from which the crowd catches a surfer.
  claim if result.z > 4.0 { result.z == target.z }

  if things[held].kind != :surfer { return target }
  surfer = things[held].body.center()
  var z = target.z
  for _, thing in things {
    center = thing.body.center()
    gap = min((center - target).flat().length(), (center - surfer).flat().length())
    closeness = (3.0 - gap).clamp(0.0, 1.0)

    // A ride that's any higher may be lying on the surfer, who could never get above it.
    ride = min(center.z, dragging_height)
    if thing.kind != :surfer and closeness > 0.0 { z = max(z, ride + closeness * 1.2) }
  }

  target.at_height(z)
}
