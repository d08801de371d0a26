// Turns places in the hall into points on the screen, and back.
import ./hall
import ./vector { Vector, up }

// Where the camera looks, and from which way. At a `turn` of 0 the stage is on the right. The
// picture is zoomed until it shows at least `across` by `down` meters at the target.
pub data Shot { target: Vector, turn: F64, tilt: F64, across: F64, down: F64 }
pub Shot is vector

// The camera is always this far from its target, which keeps the whole floor in front of it.
const distance = 21.0

// A point on the screen. `scale` is the pixels that a meter takes up there.
pub data Point { x: F64, y: F64, scale: F64 = 0.0 }

pub data Camera {
  eye: Vector,
  ahead: Vector,
  right: Vector,
  above: Vector,
  zoom: F64,
  width: F64,
  height: F64,
}

pub fn Camera.new(shot: Shot, width: F64, height: F64) -> Camera {
  ahead = Vector { y: shot.tilt.cos(), z: -shot.tilt.sin() }.turned(shot.turn)
  right = ahead.cross(up).unit()
  zoom = min(width / shot.across, height / shot.down) * distance
  eye = shot.target - ahead * distance
  Camera { eye, ahead, right, above: right.cross(ahead), zoom, width, height }
}

pub fn Camera.project(self, place: Vector) -> Point {
  // A canvas throws an error at a negative radius, which would stop the show.
  claim if @zoom > 0.0 { not (result.scale < 0.0) }

  // The hall has no ceiling, so what's thrown high enough can get behind a camera that looks down.
  offset = place - @eye
  scale = @zoom / max(offset.dot(@ahead), 1.0)
  Point {
    x: @width / 2.0 + offset.dot(@right) * scale,
    y: @height / 2.0 - offset.dot(@above) * scale,
    scale,
  }
}

// The place in the hall that's under a point of the screen, at a given height. Past the far side of
// the hall the place climbs, which is how something is lifted high.
pub fn Camera.place_under(self, point: Point, z: F64) -> Vector {
  ray = @ahead * @zoom + @right * (point.x - @width / 2.0) + @above * (@height / 2.0 - point.y)
  to_far_side = if @ahead.y.abs() > @ahead.x.abs() {
    (hall.width - 0.8 - @eye.y) / ray.y
  } else {
    ((if @ahead.x < 0.0 { 0.8 } else { hall.stage_back }) - @eye.x) / ray.x
  }

  to_height = if ray.z < 0.0 { (z - @eye.z) / ray.z } else { to_far_side }
  place = @eye + ray * min(to_height, to_far_side)
  hall.nearest_inside(place.at_height(max(place.z, z)))
}

// Whether any of a ball of this radius could be on the screen.
pub fn Camera.sees(self, place: Vector, radius: F64) -> Bool {
  point = @project(place)
  margin = radius * point.scale
  -margin < point.x < @width + margin and -margin < point.y < @height + margin
}

// Whether a surface at `place`, whose outside faces along `normal`, is turned toward the camera.
pub fn Camera.faces(self, place: Vector, normal: Vector) -> Bool {
  (@eye - place).dot(normal) > 0.0
}

const level = Shot {
  target: Vector { x: 5.0, z: 1.0 },
  turn: 0.0,
  tilt: 0.0,
  across: 10.0,
  down: 4.0,
}

test "the target is in the middle, the stage is to the right, and ten meters fill the width" {
  camera = Camera(level, 1000.0, 800.0)
  expect camera.project(level.target) == Point { x: 500.0, y: 400.0, scale: 100.0 }
  expect camera.project(Vector { x: 10.0, z: 2.0 }) == Point { x: 1000.0, y: 300.0, scale: 100.0 }
  expect camera.project(Vector { x: 10.0, y: 21.0, z: 1.0 }).x == 750.0
}
