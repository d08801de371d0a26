import ./camera { Camera }

const screens = [(1280.0, 720.0), (390.0, 660.0), (844.0, 330.0), (800.0, 800.0)]

test "up close, the subject is on the screen wherever it is in the hall" {
  (width, height) = each(screens)
  subject = Vector { x: each(0.0, 6.0, 14.0), y: each(0.0, 6.5), z: each(0.1, 2.2, 3.5) }
  expect Camera(Viewpoint.close.shot(subject, height > width), width, height).sees(subject, 0.0)
}

test "the whole hall includes the heads in each corner of the crowd" {
  (width, height) = each(screens)
  corner = Vector { x: each(0.0, 12.4), y: each(0.0, 6.5), z: 1.7 }
  expect Camera(Viewpoint.hall.shot(none, height > width), width, height).sees(corner, 0.0)
}
