// Where the camera is, as it glides from one shot to the next.
import ./camera { Camera, Point, Shot }
import ./concert
import ./vector { Vector }
import ./viewpoint { Viewpoint }

pub var viewpoint = Viewpoint.close

// These are none until the first frame, which cuts straight to its shot.
pub var camera: Camera? = none
var shot: Shot? = none

pub fn watch_from(chosen: Viewpoint) { @viewpoint = chosen }

pub fn next_viewpoint() {
  @viewpoint = Viewpoint.all[(Int(@viewpoint) + 1) % Viewpoint.all.size]
}

pub fn move_camera(seconds: F64, width: F64, height: F64, pressed_at: Point?) {
  var wanted = @viewpoint.shot(concert.subject_place(), height > width)
  before = @shot else wanted

  // Following something that follows the pointer would run away, so a press holds the camera still.
  if pressed_at is some(point) and @viewpoint == :close { wanted = panned(before, point.x / width) }
  now = before + (wanted - before) * (1.0 - (-2.2 * seconds).exp())
  @shot = now
  @camera = Camera(now, width, height)
}

// A drag near either side of the screen moves the camera along the hall.
fn panned(before: Shot, across_screen: F64) -> Shot {
  overshoot = across_screen.clamp(0.0, 1.0) - across_screen.clamp(0.15, 0.85)
  x = (before.target.x + overshoot * 15.0).clamp(min(before.target.x, 2.0), 13.8)
  Shot { ..before, target: Vector { ..before.target, x } }
}
