import ./helpers { center, dropped_on, run }
import ./show { Show }
import ./turnout
import ./shapes

test "people look at what's coming and raise their hands before it arrives" {
  var show = dropped_on(turnout.audience(1), :surfer, 2.0)
  run(edit show, 3.0)
  surfer = center(show)
  ahead = show.crowd.people.filter(person => distance(person, surfer + stageward * 1.6) < 0.4)
  far = show.crowd.people.filter(person => person.feet.x > surfer.x + 5.0)
  expect ahead.size > 0 and far.size > 0
  expect ahead.all(person => person.gaze.x < -0.8 and person.arm(:left).palm.z > person.height)
  expect far.all(person => person.gaze.x > 0.99)

  // Far from the surfer, only the keenest fans have their hands up, to wave.
  expect far.all(person => person.keenness > 0.55 or person.arm(:left).palm.z < 1.2)
}

test "people step back from a sofa on the floor, and go home when it's gone" {
  var show = Show(turnout.audience(1))
  middle = Vector { x: 6.0, y: 3.0, z: 0.2 }
  show.add(:sofa, shapes.build(:sofa, middle))
  run(edit show, 3.0)
  expect show.crowd.people.all(person => distance(person, middle) > 0.65)

  var crowd = show.crowd
  for _ in 0..2000 { crowd.tick(Map()) }
  expect crowd.people.all(person => distance(person, person.home) < 0.01)
}
