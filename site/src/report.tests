import ./ball { Ball }
import ./body { Body }
import ./helpers { dropped_on, run }
import ./shapes
import ./turnout
import ./vector { Vector }

test "the news follows a surfer through the air, over the crowd and onto the stage" {
  var show = dropped_on(turnout.audience(1), :surfer, 8.0)
  expect of(show, 0) == Report {
    people: 325,
    hands: 0,
    kilograms: 0.0,
    arrivals: 0,
    news: "The surfer is in the air!",
  }

  run(edit show, 3.0)
  carried = of(show, 0)
  expect carried.news == "The surfer is being passed along." and carried.arrivals == 0
  palms =
    show.crowd.grips.spots.map((hand, _) => show.crowd.people[hand.person].arm(hand.side).palm)
  balls = show.things[0].body.balls
  expect carried.hands
    == balls.count(ball => palms.any(palm => palm.distance_to(ball.underside()) <= 0.06))
  run(edit show, 4.5)
  expect of(show, 0).news == "The surfer made it to the stage!" and of(show, 0).arrivals == 1
}

test "with nobody to catch them, a sofa is on the floor and its surfer is on the sofa" {
  var show = dropped_on([], :sofa, 5.0)
  show.add(:surfer, shapes.build(:surfer, Vector { x: 5.0, y: 3.1, z: 3.6 }, angle: 0.3))
  run(edit show, 3.0)
  expect of(show, 0).news == "The sofa is down on the floor. Drag to lift."
  expect of(show, 1).news == "The surfer is riding on the sofa."
  show.add(:mattress, shapes.build(:mattress, Vector { x: 5.0, y: 3.2, z: 1.5 }))
  run(edit show, 1.0)
  expect of(show, 2).news == "The air mattress is on top of the pile."
}

test "the scales show a surfer's weight, even while the crowd bounces" {
  var show = dropped_on(turnout.audience(1), :surfer, 2.0), scales = Scales()
  show.crowd.is_bouncing = each(false, true)
  run(edit show, 3.0)
  for _ in 0..1200 {
    show.tick()
    if scales.weigh(show) {
      expect of(show, 0, scales: scales).kilograms.is_near(65.0, 10.0)
    }
  }
}

test "a sofa that has landed on its end is on the floor, however high its middle is" {
  var show = Show([])
  flat = shapes.build(:sofa, Vector {})
  balls = flat.balls.map(ball => {
    place = ball.place()
    Ball(Vector { x: 5.0 + place.z, y: 3.0 + place.y, z: 1.07 - place.x }, Vector {}, ball.radius)
  })

  show.add(:sofa, Body(balls, [], 55.0))
  expect of(show, 0).news == "The sofa is down on the floor. Drag to lift."
}
