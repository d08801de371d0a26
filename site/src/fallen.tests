import ./ball { Ball }
import ./body { Body }
import ./shapes { Kind }

test "only a surfer is ever down, and only under 1.1 m and off the stage" {
  for (kind, x, z, is_low) in [
    (Kind.surfer, 4.0, 1.09, true),
    (Kind.surfer, 4.0, 1.11, false),
    (Kind.surfer, 12.39, 1.09, true),
    (Kind.surfer, 12.41, 1.09, false),
    (Kind.mattress, 4.0, 0.2, false),
    (Kind.sofa, 4.0, 0.2, false),
  ] {
    body = Body([Ball(Vector { x, z }, Vector {}, 0.1)], [], 2.0)
    expect is_low_surfer(Thing { kind, body }) == is_low
  }
}

test "it takes 14 people who are present, and usually stand within 1.5 m along the floor" {
  place = Vector { x: 4.0, y: 3.0, z: 1.0 }
  near = Person(1.7, Vector { x: 4.894, y: 4.192 })  // This is 1.49 m away.
  far = Person(1.7, Vector { x: 4.906, y: 4.208 })   // This is 1.51 m away.
  for (fourteenth, is_enough) in [
    (near, true),
    (far, false),
    (Person { ..near, height: 1.1 }, true),
    (Person { ..near, is_here: false }, false),
    (Person { ..near, feet: far.home }, true),
    (Person { ..far, feet: near.home }, false),
  ] {
    expect has_enough_neighbors(List.filled(13, near) + [fourteenth], place) == is_enough
  }
}

test "a ride pins a surfer if it's on their head, their trunk or three limbs' balls, and low" {
  surfer = Thing { kind: :surfer, body: shapes.build(:surfer, Vector { z: 0.1 }) }
  cases: List<(Kind, List<Joint>, F64, Bool)> = [
    (:sofa, [:head], 0.3, true),
    (:mattress, [:right_hip], 0.3, true),
    (:surfer, [:right_hip], 0.3, false),
    (:sofa, [:left_elbow, :left_hand], 0.3, false),
    (:sofa, [:left_elbow, :left_hand, :left_foot], 0.3, true),
    (:sofa, [:head], 0.11, false),  // It's beside them.
    (:sofa, [:head], 0.13, true),
    (:sofa, [:head], 0.69, true),
    (:sofa, [:head], 0.71, false),  // It's passing over them.
  ]

  for (kind, joints, above, is_expected) in cases {
    balls = joints.map(joint => {
      Ball(surfer.body.balls[Int(joint)].place() + Vector { z: above }, Vector {}, 0.1)
    })

    ride = Thing { kind, body: Body(balls, [], 2.0) }
    expect is_pinned(surfer, Map.of_pairs([(0, surfer), (1, ride)])) == is_expected
  }
}
