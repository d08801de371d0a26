// How hard an arm pushes on the spot that it holds, and how that tires it.
import ./ball { Ball, tick_seconds }
import ./fallen
import ./hall
import ./person { Arm, Person, Side }
import ./vector { Vector }

// How fast the crowd tries to pass things toward the stage, in m/s.
pub const passing_speed = 0.8

// What a hand is doing with its spot. Only a helper's lifts a body that's down among the shoulders.
pub type Handling = passing | lifting | easing

// All that an arm has to know of the body that it holds, besides its own spot.
pub data Job {
  handling: Handling,
  center_height: F64,
  course: Vector?,  // This takes the place of the usual push toward the stage.
}

const stiffness = 620.0      // Newtons for each meter that the arm is bent.
const damping = 75.0         // Newtons for each m/s at which the spot comes down.
const full_strength = 230.0  // The most that a fresh arm can lift, in newtons.

// Even a spent arm does a little, which is why a thin patch lowers a surfer and doesn't drop them.
fn strength(person: Person, side: Side) -> F64 {
  full_strength * (person.height / 1.7) * (0.15 + 0.85 * person.arm(side).energy)
}

// The arm is a spring that tries to straighten. A short person's is straight sooner, so a body dips
// as it crosses them. Nobody lifts their part far above the body's center, so when one end sinks,
// the other is lowered with it and isn't tipped over.
pub fn force_on(ball: Ball, kilograms: F64, person: Person, side: Side, job: Job) -> Vector {
  // Whatever a hand is doing, and for a helper too, it lifts no more than its arm's strength.
  claim not (result.z > 0.0 and result.z > strength(person, side))

  Job { handling, center_height, course } = job
  (spot, velocity) = (ball.underside(), ball.velocity())

  // Once a body is down among the shoulders, people stop lifting, and just ease it down.
  is_low = handling == :passing and fallen.is_low(center_height)
  (aim, steadiness) = match handling {
    :passing => if is_low { (spot.z + 0.03, 2.0) } else { (center_height + 0.1, 1.0) }

    // A hard, steady heave goes at much the same pace however many hands there are.
    :lifting => (center_height + 0.15, 3.0)
    :easing => (spot.z, 1.0)
  }

  bend = min(straight_arm_height(person, side, spot), aim) - spot.z

  // Without this, the arm would overshoot in one tick on a ball as light as the mattress's.
  gentleness = 1.0 / (1.0 + damping * tick_seconds / kilograms)
  spring = stiffness * bend + damping * steadiness * (person.rise - velocity.z)
  lift = (spring * gentleness).clamp(0.0, strength(person, side))
  wanted = if is_low or handling != :passing {
    Vector {}
  } else {
    course else passing_velocity(spot)
  }

  shove = (wanted - velocity.flat()) * (damping * 0.5 * gentleness)
  shove.limited_to(0.6 * lift).at_height(lift)
}

// How high the palm would be if the arm were all but straight, and still under the spot.
fn straight_arm_height(person: Person, side: Side, spot: Vector) -> F64 {
  shoulder = person.shoulder(side)
  out = (spot - shoulder).flat().length() * 0.6
  shoulder.z + max(person.reach() * person.reach() - out * out, 0.0).sqrt() * 0.94
}

// People near the sides also steer things back in, so that they don't go over the edge.
fn passing_velocity(spot: Vector) -> Vector {
  Vector { x: passing_speed, y: (spot.y.clamp(1.5, hall.width - 1.5) - spot.y) * 0.7 }
}

// Holding tires an arm, and the more so the heavier the load. It recovers when it has no spot, and
// faster in a hurry. If it always recovered that fast, a thin patch could carry a lone surfer.
pub fn tire(edit arm: Arm, is_holding: Bool, is_hurried: Bool = false) {
  recovery = if is_hurried { 0.64 } else { 0.16 }
  change = if is_holding { -(0.04 + 0.8 * arm.force.z / full_strength) } else { recovery }
  arm.energy = (arm.energy + change * tick_seconds).clamp(0.0, 1.0)
}
