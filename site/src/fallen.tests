import ./ball { Ball }
import ./body { Body }
import ./shapes { Kind }

test "only a surfer is ever down, and only under 1.1 m and off the stage" {
  for (kind, x, z, is_low) in [
    (Kind.surfer, 4.0, 1.09, true),
    (Kind.surfer, 4.0, 1.11, false),
    (Kind.surfer, 12.39, 1.09, true),
    (Kind.surfer, 12.41, 1.09, false),
    (Kind.mattress, 4.0, 0.2, false),
    (Kind.sofa, 4.0, 0.2, false),
  ] {
    body = Body([Ball(Vector { x, z }, Vector {}, 0.1)], [], 2.0)
    expect is_low_surfer(Thing { kind, body }) == is_low
  }
}

test "it takes 14 people who are present, and usually stand within 1.5 m along the floor" {
  place = Vector { x: 4.0, y: 3.0, z: 1.0 }
  near = Person(1.7, Vector { x: 4.894, y: 4.192 })  // This is 1.49 m away.
  far = Person(1.7, Vector { x: 4.906, y: 4.208 })   // This is 1.51 m away.
  for (fourteenth, is_enough) in [
    (near, true),
    (far, false),
    (Person { ..near, height: 1.1 }, true),
    (Person { ..near, is_here: false }, false),
    (Person { ..near, feet: far.home }, true),
    (Person { ..far, feet: near.home }, false),
  ] {
    expect has_enough_neighbors(List.filled(13, near) + [fourteenth], place) == is_enough
  }
}
