import ./camera { Camera, Point }

const screens = [(1280.0, 720.0), (390.0, 660.0), (844.0, 330.0), (800.0, 800.0)]

test "up close, the subject is on the screen wherever it is in the hall" {
  (width, height) = each(screens)
  subject = Vector { x: each(0.0, 6.0, 14.0), y: each(0.0, 6.5), z: each(0.1, 2.2, 3.5) }
  expect Camera(Viewpoint.close.shot(subject, height > width), width, height).sees(subject, 0.0)
}

test "the whole hall includes the heads in each corner of the crowd" {
  (width, height) = each(screens)
  corner = Vector { x: each(0.0, 12.4), y: each(0.0, 6.5), z: 1.7 }
  expect Camera(Viewpoint.hall.shot(none, height > width), width, height).sees(corner, 0.0)
}

test "from every viewpoint, the place under a point is the one that's drawn there" {
  (width, height) = each(screens)
  place = Vector { x: each(1.0, 11.0), y: each(0.5, 5.0), z: 2.4 }
  camera = Camera(each(Viewpoint.all).shot(place, height > width), width, height)
  expect camera.place_under(camera.project(place), 2.4).distance_to(place) < 0.001
}

test "a pointer that's far off the screen still gives a place in the hall" (
  x: i16,
  y: i16,
  viewpoint: Viewpoint,
  is_tall: Bool,
) {
  camera = Camera(viewpoint.shot(Vector { x: 5.0, y: 3.0, z: 2.2 }, is_tall), 800.0, 600.0)
  place = camera.place_under(Point { x: F64(x), y: F64(y) }, 2.4)
  expect 0.0 <= place.x <= 15.0 and 0.0 <= place.y <= 6.5 and 2.4 <= place.z <= 6.5
}

test "a thing that's so high that it's behind the camera is off the top of the screen" {
  camera = Camera(Viewpoint.hall.shot(none, true), 390.0, 660.0)
  point = camera.project(Vector { x: 1.0, y: 3.0, z: 40.0 })
  expect point.scale > 0.0 and point.y < -0.2 * point.scale
}
