// Each of these is a meter long.
const directions: List<Vector> = [
  Vector { x: 1.0 }, Vector { x: -1.0 }, Vector { y: 1.0 }, Vector { y: -1.0 }, Vector { z: 1.0 },
  Vector { z: -1.0 }, Vector { x: 0.48, y: -0.6, z: 0.64 },
]

fn with_left_palm_at(palm: Vector) -> Person {
  var person = Person(1.7, Vector {})
  person.arms[Int(Side.left)].palm = palm
  person
}

test "someone 1.7 m tall can reach 2.24 m straight up, and less to one side" {
  person = Person(1.7, Vector {})
  expect person.can_reach(:left, Vector { y: 0.17, z: 2.24 })
  expect not person.can_reach(:left, Vector { y: 0.17, z: 2.25 })
  expect not person.can_reach(:right, Vector { y: 0.17, z: 2.24 })
}

test "someone 1.7 m tall can reach 88 cm from a shoulder in any direction, unless they've left" {
  person = Person(1.7, Vector { x: 3.0, y: 2.0 })
  shoulder = Vector { x: 3.0, y: 1.83, z: 1.36 }
  way = each(directions)
  expect person.can_reach(:right, shoulder + way * 0.883)
  expect not person.can_reach(:right, shoulder + way * 0.885)
  expect not Person { ..person, is_here: false }.can_reach(:right, shoulder + way * 0.5)
}

test "a palm touches a spot that's within 6 cm of it in any direction, and the other doesn't" {
  palm = Vector { x: 0.1, z: 1.9 }
  person = with_left_palm_at(palm)
  way = each(directions)
  expect person.touches(:left, palm + way * 0.059)
  expect not person.touches(:left, palm + way * 0.061)
  expect not person.touches(:right, palm + way * 0.059)
}

test "a palm at arm's length doesn't touch a spot just past it" {
  person = with_left_palm_at(Vector { y: 0.17, z: 2.24 })
  expect person.touches(:left, Vector { y: 0.17, z: 2.243 })
  expect not person.touches(:left, Vector { y: 0.17, z: 2.25 })
}

test "a palm that reaches for something too far away stops at arm's length" {
  var person = Person(1.7, Vector {})
  for _ in 0..500 { person.reach_for(:left, Vector { y: 0.17, z: 5.0 }, 0.0) }
  expect person.arm(:left).palm.z.is_near(2.244, 0.001)
}

test "someone who is made shorter takes their hands down with them" {
  var person = Person(1.7, Vector {})
  for _ in 0..500 { person.reach_for(:left, Vector { y: 0.17, z: 5.0 }, 0.0) }
  person.set_height(1.0)
  expect person.arm(:left).palm.z.is_near(1.32, 0.001)
}
