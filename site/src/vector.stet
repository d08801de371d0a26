// A place or a direction in the hall, in meters. x runs from the back of the hall to the stage, y
// runs across it, and z points up from the floor.
pub data Vector { x: F64 = 0.0, y: F64 = 0.0, z: F64 = 0.0 }
pub Vector is vector

pub const up = Vector { z: 1.0 }
pub const stageward = Vector { x: 1.0 }

pub fn Vector.dot(self, other: Vector) -> F64 { @x * other.x + @y * other.y + @z * other.z }
pub fn Vector.length(self) -> F64 { @dot(self).sqrt() }
pub fn Vector.distance_to(self, other: Vector) -> F64 { (other - self).length() }
pub fn Vector.flat(self) -> Vector { Vector { x: @x, y: @y } }
pub fn Vector.at_height(self, z: F64) -> Vector { Vector { x: @x, y: @y, z } }
pub fn Vector.toward(self, other: Vector, share: F64) -> Vector { self + (other - self) * share }

pub fn Vector.cross(self, other: Vector) -> Vector {
  Vector {
    x: @y * other.z - @z * other.y,
    y: @z * other.x - @x * other.z,
    z: @x * other.y - @y * other.x,
  }
}

// The same direction at a length of one. A vector of zero has no direction, and stays zero.
pub fn Vector.unit(self) -> Vector {
  length = @length()
  if length == 0.0 { self } else { self / length }
}

pub fn Vector.limited_to(self, limit: F64) -> Vector {
  length = @length()
  if length <= limit { self } else { self * (limit / length) }
}

// Turns the vector about the vertical, counterclockwise as seen from above.
pub fn Vector.turned(self, angle: F64) -> Vector {
  (cos, sin) = (angle.cos(), angle.sin())
  Vector { x: @x * cos - @y * sin, y: @x * sin + @y * cos, z: @z }
}

expect Vector { x: 3.0, z: 4.0 }.limited_to(2.5) == Vector { x: 1.5, z: 2.0 }
expect stageward.cross(Vector { y: 1.0 }) == up
expect Vector {}.unit() == Vector {}
