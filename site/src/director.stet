// Where the camera is, as it glides from one shot to the next.
import ./camera { Camera, Shot }
import ./concert
import ./viewpoint { Viewpoint }

pub var viewpoint = Viewpoint.close

// This is none until the first frame, which cuts straight to its shot.
var shot: Shot? = none

pub fn watch_from(chosen: Viewpoint) { @viewpoint = chosen }

pub fn move_camera(seconds: F64, width: F64, height: F64) -> Camera {
  wanted = @viewpoint.shot(concert.subject_place(), height > width)
  before = @shot else wanted
  now = before + (wanted - before) * (1.0 - (-2.2 * seconds).exp())
  @shot = now
  Camera(now, width, height)
}
