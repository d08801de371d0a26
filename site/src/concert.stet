// The page's state: the show that's running, and how it's being watched.
import ./ball { tick_seconds }
import ./camera { Camera, Shot }
import ./show { Show }
import ./turnout
import ./vector { Vector }
import ./shapes

pub var show = opening_show()

const shot = Shot {
  target: Vector { x: 5.0, y: 3.0, z: 1.7 },
  turn: 0.3,
  tilt: 0.42,
  across: 9.0,
  down: 5.0,
}

// Time that has passed on the screen and not yet in the show, which only moves in whole ticks.
var seconds_owed = 0.0

fn opening_show() -> Show {
  var first = Show(turnout.audience(1))
  first.add(:surfer, shapes.build(:surfer, Vector { x: 2.0, y: 3.0, z: 3.5 }))
  first.add(:sofa, shapes.build(:sofa, Vector { x: 4.8, y: 3.0, z: 3.0 }, angle: 0.5))
  first.add(:mattress, shapes.build(:mattress, Vector { x: 0.0, y: 2.0, z: 3.0 }, angle: 0.5))
  first
}

pub fn camera_for(width: F64, height: F64) -> Camera { Camera(shot, width, height) }

pub fn advance(seconds: F64) {
  @seconds_owed += seconds
  while @seconds_owed >= tick_seconds {
    @show.tick()
    @seconds_owed -= tick_seconds
  }
}
