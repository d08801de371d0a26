// Something that has been tossed in.
import ./body { Body }
import ./hall
import ./shapes { Kind }
import ./vector { Vector }

pub data Thing {
  kind: Kind,
  body: Body,
  age: F64 = 0.0,
  seconds_on_stage: F64 = 0.0,  // This starts again if it's taken off the stage.
  has_arrived: Bool = false,    // Whether it's in the count, so that it isn't counted twice.
  waits_at: Vector? = none,     // Where its center was, if the player has asked for it to wait.
}

// Each thing has a number of its own, and they're in the order that they were tossed.
pub type Things = Map<Int, Thing>

// A thing takes its bow for this many seconds, and then the stagehands clear it away.
pub const seconds_of_fame = 5.0

pub fn Thing.is_on_stage(self) -> Bool {
  @body.center().x > hall.stage_edge and @body.center().z < hall.stage_height + 1.0
}

// A rider on a waiting ride isn't asked to wait themselves. Show.is_waiting takes them in too.
pub fn Thing.is_asked_to_wait(self) -> Bool { @waits_at is not none }

pub fn Thing.has_made_it(self) -> Bool { @has_arrived and @is_on_stage() }

pub fn Thing.is_below_stage(self) -> Bool {
  not @is_on_stage() and @body.center().z < hall.stage_height
}

pub fn Thing.touches_floor(self) -> Bool { @body.balls.any(ball => ball.underside().z < 0.03) }
