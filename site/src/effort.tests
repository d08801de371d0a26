import ./helpers { any_velocity, between }

// How someone pushes on a heavy ball that's just over their left shoulder, in a body that they'd
// like to be far higher.
fn force_of(height: F64, energy: F64, velocity: Vector, handling: Handling) -> Vector {
  var person = Person(height, Vector { x: 5.0, y: 3.0 })
  person.arms[Int(Side.left)].energy = energy
  ball = Ball(person.shoulder(:left) + Vector { z: 0.2 }, velocity, 0.1)
  force_on(ball, 100.0, person, :left, Job { handling, center_height: 3.0, course: none })
}

test "a fresh arm lifts at most 230 N, and a tired one or a short person's lifts less" {
  handling = each(Handling.all)

  // An arm that's easing only brakes, so it takes a faster fall to call on all its strength.
  fall = Vector { z: if handling == :easing { -4.0 } else { -3.0 } }
  for (height, energy, newtons) in [
    (1.7, 1.0, 230.0), (1.7, 0.5, 132.25), (1.7, 0.0, 34.5), (1.275, 1.0, 172.5),
  ] {
    expect force_of(height, energy, fall, handling).z.is_near(newtons, 0.01)
  }
}

test "an arm never pulls down, and shoves with at most three fifths of what it lifts" (
  energy: u8,
  speed: (i8, i8, i8),
  handling: Handling,
) {
  velocity = any_velocity(speed, 16.0)
  force = force_of(1.7, between(energy, 0.0, 1.0), velocity, handling)
  expect 0.0 <= force.z <= 230.0 and force.flat().length() <= force.z * 0.6 + 1e-9
}

test "in a second, an arm tires by more the more that it bears, or recovers if it has no spot" {
  for (newtons, is_holding, energy) in [
    (0.0, true, 0.56), (115.0, true, 0.16), (230.0, true, 0.0), (0.0, false, 0.76),
  ] {
    var arm = Arm { energy: 0.6, force: Vector { z: newtons } }
    for _ in 0..240 { tire(edit arm, is_holding) }
    expect arm.energy.is_near(energy, 0.001)
  }
}

test "in a hurry, an arm recovers four times as fast, and tires just as it otherwise would" {
  for (is_holding, energy) in [(false, 0.94), (true, 0.06)] {
    var arm = Arm { energy: 0.3, force: Vector { z: if is_holding { 57.5 } else { 0.0 } } }
    for _ in 0..240 { tire(edit arm, is_holding, is_hurried: true) }
    expect arm.energy.is_near(energy, 0.001)
  }
}
