import ./ball { Ball }
import ./body { Body }
import ./helpers { dropped_on, fallen_among, grab, lay, run, thinned_to }
import ./shapes { Kind }
import ./turnout
import ./vector { Vector }

test "the news follows a surfer through the air, over the crowd and onto the stage" {
  var show = dropped_on(turnout.audience(1), :surfer, 8.0)
  expect of(show, 0) == Report {
    people: 325,
    hands: 0,
    kilograms: 0.0,
    arrivals: 0,
    news: "The surfer is in the air!",
    topic: Topic { subject: 0, ride: none, is_waiting: false },
  }

  run(edit show, 3.0)
  carried = of(show, 0)
  expect carried.news == "The surfer is being passed along." and carried.arrivals == 0
  palms =
    show.crowd.grips.spots.map((hand, _) => show.crowd.people[hand.person].arm(hand.side).palm)
  balls = show.things[0].body.balls
  expect carried.hands
    == balls.count(ball => palms.any(palm => palm.distance_to(ball.underside()) <= 0.06))
  run(edit show, 4.5)
  expect of(show, 0).news == "The surfer made it to the stage!" and of(show, 0).arrivals == 1
}

test "with nobody to catch them, a sofa is on the floor and its surfer is on the sofa" {
  var show = dropped_on([], :sofa, 5.0)
  show.crowd.helps_up = false
  show.add(:surfer, shapes.build(:surfer, Vector { x: 5.0, y: 3.1, z: 3.6 }, angle: 0.3))
  run(edit show, 3.0)
  expect of(show, 0).news == "The sofa is down on the floor. Drag to lift."
  expect of(show, 1).news == "The surfer is riding on the sofa."
  show.add(:mattress, shapes.build(:mattress, Vector { x: 5.0, y: 3.2, z: 1.5 }))
  run(edit show, 1.0)
  expect of(show, 2).news == "The air mattress is on top of the pile."
}

test "the scales show a surfer's weight, even while the crowd bounces" {
  var show = dropped_on(turnout.audience(1), :surfer, 2.0), scales = Scales()
  show.crowd.is_bouncing = each(false, true)
  run(edit show, 3.0)
  for _ in 0..1200 {
    show.tick()
    if scales.weigh(show) {
      expect of(show, 0, scales: scales).kilograms.is_near(65.0, 10.0)
    }
  }
}

test "a sofa that has landed on its end is on the floor, however high its middle is" {
  var show = Show([])
  flat = shapes.build(:sofa, Vector {})
  balls = flat.balls.map(ball => {
    place = ball.place()
    Ball(Vector { x: 5.0 + place.z, y: 3.0 + place.y, z: 1.07 - place.x }, Vector {}, ball.radius)
  })

  show.add(:sofa, Body(balls, [], 55.0))
  expect of(show, 0).news == "The sofa is down on the floor. Drag to lift."
}

const too_few = "Too few people to help the surfer up. Fill in, or drag to lift."

test "the news follows a fallen surfer as they wait, are helped up and ride on" {
  var show = fallen_among(turnout.audience(1))
  run(edit show, 1.5)
  expect of(show, 0).news == "The surfer is down. Help is coming."
  run(edit show, 1.5)
  expect of(show, 0).news == "The surfer is being helped up."
  run(edit show, 4.0)
  expect of(show, 0).news == "The surfer is being passed along."
}

test "with Help up off, the news of a fallen surfer is to drag them" {
  var show = fallen_among(turnout.audience(1))
  show.crowd.helps_up = false
  run(edit show, 30.0)
  expect of(show, 0).news == "The surfer is down on the floor. Drag to lift."
}

test "the news says when there are too few people to help, and changes as soon as there aren't" {
  var show = fallen_among(turnout.audience(1, turnout: :thin_patches), x: 7.0)
  run(edit show, 30.0)
  expect of(show, 0).news == too_few
  show.crowd.recast(turnout.audience(1))
  expect of(show, 0).news == "The surfer is down. Help is coming."
  for (count, news) in [(13, too_few), (14, "The surfer is down. Help is coming.")] {
    expect of(fallen_among(thinned_to(count, turnout.audience(1))), 0).news == news
  }
}

test "a surfer on a grounded ride is down, and one under it is pinned however many are there" {
  (kind, count) = (each(Kind.mattress, Kind.sofa), each(0, 99))
  var on_top = Show(thinned_to(count, turnout.audience(1)))
  lay(edit on_top, :surfer, 4.0, 3.15, z: 0.35)
  lay(edit on_top, kind, 4.0, 3.25)
  run(edit on_top, 1.5)
  expect of(on_top, 0).news
    == if count == 0 { too_few } else { "The surfer is down. Help is coming." }

  var under = fallen_among(thinned_to(count, turnout.audience(1)))
  lay(edit under, kind, 4.0, 3.25, z: 0.3)
  run(edit under, 30.0)
  expect of(under, 0).news == "The surfer is pinned. Drag to free them."
}

test "a surfer who is grabbed from their helpers in a bouncing crowd is in the player's hand" {
  var show = fallen_among(turnout.audience(1))
  show.crowd.is_bouncing = true
  run(edit show, 2.8)
  expect of(show, 0).news == "The surfer is being helped up." and of(show, 0).hands > 8
  grab(edit show, 0, 4, Vector { x: 4.1, y: 3.1 })
  expect of(show, 0).news == "The surfer is in your hand."
  for _ in 0..2400 {
    show.tick()
    expect show.crowd.rescues.helpers.is_empty()
  }

  expect show.things[0].touches_floor()
}

test "a report's news stands while it's about the same thing, and no longer" {
  var show = dropped_on(turnout.audience(1), :sofa, 3.0)
  earlier = of(show, 0)
  run(edit show, 2.0)
  expect earlier.news_now(show, 0) == "The sofa is in the air!"
  expect earlier.news_now(show, none) == "The crowd is waiting. Toss something in!"
  show.toggle_wait(0)
  expect earlier.news_now(show, 0) == "The sofa is waiting here."
}
