// Everything that the crowd carries is made of balls.
//
// A ball's place and speed are whole numbers of microns. Sums of those are exact, so rounding can't
// give a body any lift, and body.stet can prove that it falls just as fast as gravity says.
import ./vector { Vector }

pub const ticks_per_second = 240
pub const tick_seconds = 1.0 / F64(ticks_per_second)

// 9.8 m/s², as the microns that gravity takes off a ball's step in each tick.
pub const gravity_per_tick = 170
pub const gravity = F64(gravity_per_tick) / 1e6 / (tick_seconds * tick_seconds)

pub data Microns { x: Int = 0, y: Int = 0, z: Int = 0 }

pub fn Microns.from(meters: Vector) -> Microns {
  Microns { x: to_microns(meters.x), y: to_microns(meters.y), z: to_microns(meters.z) }
}

// The same, without any vertical part.
pub fn Microns.level(meters: Vector) -> Microns {
  Microns { x: to_microns(meters.x), y: to_microns(meters.y) }
}

fn to_microns(meters: F64) -> Int {
  (meters * 1e6).round().to_int() else panic("a distance isn't a finite number")
}

pub fn Microns.meters(self) -> Vector { Vector { x: F64(@x), y: F64(@y), z: F64(@z) } * 1e-6 }

// This is in meters, and is exactly the same from either end.
pub fn Microns.distance_to(self, other: Microns) -> F64 {
  Vector { x: gap(@x, other.x), y: gap(@y, other.y), z: gap(@z, other.z) }.length() / 1e6
}

fn gap(one: Int, other: Int) -> F64 { F64(max(one, other)) - F64(min(one, other)) }

pub fn Microns.add(edit self, other: Microns) {
  @x += other.x
  @y += other.y
  @z += other.z
}

pub fn Microns.subtract(edit self, other: Microns) {
  @x -= other.x
  @y -= other.y
  @z -= other.z
}

// `step` is how far the ball moves in one tick.
pub data Ball { at: Microns, step: Microns, radius: F64 }

pub fn Ball.new(place: Vector, velocity: Vector, radius: F64) -> Ball {
  Ball { at: Microns.from(place), step: Microns.from(velocity * tick_seconds), radius }
}

pub fn Ball.place(self) -> Vector { @at.meters() }
pub fn Ball.velocity(self) -> Vector { @step.meters() / tick_seconds }

// Where the ball will be after this tick, if nothing more pushes it.
pub fn Ball.next_place(self) -> Vector { @at.meters() + @step.meters() }

// The spot that a hand can hold.
pub fn Ball.underside(self) -> Vector { @place() - Vector { z: @radius } }

expect gravity.is_near(9.8, 0.01)
expect Microns.from(Vector { x: 1.5, z: -0.0000026 }) == Microns { x: 1_500_000, z: -3 }
