import ./helpers { center, dropped_on, run }
import ./show { Show }
import ./turnout
import ./shapes
import ./vector { stageward }

test "people look at what's coming and raise their hands before it arrives" {
  var show = dropped_on(turnout.audience(1), :surfer, 2.0)
  run(edit show, 3.0)
  surfer = center(show)
  ahead = show.crowd.people.filter(person => distance(person, surfer + stageward * 1.6) < 0.4)
  far = show.crowd.people.filter(person => person.feet.x > surfer.x + 5.0)
  expect ahead.size > 0 and far.size > 0
  expect ahead.all(person => person.gaze.x < -0.8 and person.arm(:left).palm.z > person.height)
  expect far.all(person => person.gaze.x > 0.99)

  // Far from the surfer, only the keenest fans have their hands up, to wave.
  expect far.all(person => person.keenness > 0.55 or person.arm(:left).palm.z < 1.2)
}

test "people step back from a sofa on the floor, and go home when it's gone" {
  var show = Show(turnout.audience(1))
  middle = Vector { x: 6.0, y: 3.0, z: 0.2 }
  show.add(:sofa, shapes.build(:sofa, middle))
  run(edit show, 3.0)
  expect show.crowd.people.all(person => distance(person, middle) > 0.65)

  var crowd = show.crowd
  for _ in 0..2000 { crowd.tick(Map(), none, Map()) }
  expect crowd.people.all(person => distance(person, person.home) < 0.01)
}

// What someone means to do about sofas at these places.
fn intent_of(take person: Person, places: [Vector]) -> Intent {
  var show = Show([]), people: List<Person> = [person]
  for place in places { show.add(:sofa, shapes.build(:sofa, place)) }
  make_up_minds(edit people, show.things, 0.0, false)
  people[0].intent
}

const onlooker = Person(1.7, Vector { x: 5.0, y: 3.0 })

test "of two things, people watch the nearer" {
  (left, right) = (Vector { x: 5.0, y: 5.0, z: 2.3 }, Vector { x: 5.0, y: 0.0, z: 2.3 })
  expect intent_of(onlooker, [left, right]).gaze.y > 0.9
  expect intent_of(onlooker, [right, left]).gaze.y > 0.9
  expect intent_of(onlooker, [right]).gaze.y < -0.9
}

test "people brace their knees under a load" {
  var bearer = onlooker
  bearer.arms[0].palm.z = 2.1
  bearer.arms[0].force.z = 200.0
  expect (intent_of(bearer, []).crouch - intent_of(onlooker, []).crouch).is_near(0.1, 0.001)
}

test "people duck under what comes down to their heads, by up to 30 cm" {
  // A sofa's underside is 20 cm below its place.
  for (z, crouch) in [(1.7, 0.2), (1.5, 0.3), (2.3, intent_of(onlooker, []).crouch)] {
    expect intent_of(onlooker, [Vector { x: 5.0, y: 3.0, z }]).crouch.is_near(crouch, 0.001)
  }
}

test "nobody backs through a wall to make room for a sofa" {
  var show = Show(turnout.audience(1))
  place = Vector { x: each(0.6, 6.0), y: each(0.3, 6.2), z: 0.2 }
  show.add(:sofa, shapes.build(:sofa, place, angle: 0.5))
  run(edit show, 3.0)
  expect show.crowd.people.all(person => person.feet.x > -0.5 and -0.5 < person.feet.y < 7.0)
}

test "someone hurries just when a second thing within 4 m needs carrying" {
  for (x, z, is_hurried) in [
    (6.1, 2.0, true),
    (5.9, 2.0, false),  // It's too far away.
    (9.0, 1.21, true),
    (9.0, 1.19, false),  // It's down among the crowd.
    (12.39, 2.0, true),
    (12.41, 2.0, false),  // It's over the stage.
  ] {
    sights = [Vector { x: 10.0, z: 2.0 }, Vector { x, z }].map(center => {
      Sight { id: 0, center, heading: center }
    })

    var intent = Intent {}
    watch(edit intent, Person(1.7, Vector { x: 10.0 }), sights)
    expect intent.is_hurried == is_hurried
  }
}
