import ./ball { ticks_per_second }
import ./shapes { Kind }

fn after_five_seconds(take body: Body) -> Body {
  for _ in 0..5 * ticks_per_second { body.advance(pushes_on(body), bounds) }
  body
}

fn lowest(body: Body) -> F64 { body.balls.map(ball => ball.underside().z).min() else 0.0 }

test "whatever is dropped comes to rest on the floor, or on the stage" {
  for kind in Kind.all {
    for (x, ground) in [(5.0, 0.0), (14.0, 1.3)] {
      body = after_five_seconds(shapes.build(kind, Vector { x, y: 3.0, z: 4.0 }, angle: 0.5))
      expect lowest(body).is_near(ground, 0.03)
      expect body.velocity().length() < 0.05
    }
  }
}

test "whatever is hurled at a wall or the stage's front stays in the hall" {
  for kind in Kind.all {
    for velocity in [
      Vector { x: 15.0 },
      Vector { x: -40.0 },
      Vector { y: 15.0 },
      Vector { y: -15.0 },
    ] {
      start = Vector { x: 10.0, y: 3.0, z: 0.5 }
      center = after_five_seconds(shapes.build(kind, start, velocity: velocity)).center()
      expect -aisle < center.x < stage_edge and -aisle < center.y < width + aisle
    }
  }
}

test "a sofa keeps its shape through a long fall" {
  before = shapes.build(:sofa, Vector { x: 5.0, y: 3.0, z: 8.0 }, velocity: Vector { y: 6.0 })
  after = after_five_seconds(before)
  for i, ball in before.balls {
    for j, other in before.balls {
      gap = after.balls[i].place().distance_to(after.balls[j].place())
      expect gap.is_near(ball.place().distance_to(other.place()), 0.04)
    }
  }
}

test "a ball touches the ground only at the floor, or at the top of the stage" {
  for (x, z, touches) in [
    (5.0, 0.09, true), (5.0, 0.11, false), (12.3, 1.39, false), (12.5, 1.39, true),
    (12.5, 1.41, false),
  ] {
    expect touches_ground(Ball(Vector { x, z }, Vector {}, 0.1)) == touches
  }
}

test "the front of the stage is a wall, which a ball can't rest on" {
  for z in [0.3, 0.8, 1.19] {
    expect not touches_ground(Ball(Vector { x: 12.41, z }, Vector {}, 0.1))
  }
}
