import ../helpers { either_way, is_on_floor, run, toss_in }
import ../turnout { audience }

test "a thing arrives once it's low over the stage, and is cleared away five seconds later" {
  for (x, z, arrivals) in [(12.41, 2.29, 1), (12.39, 2.29, 0), (12.41, 2.31, 0)] {
    var show = Show([])
    show.add(:mattress, shapes.build(:mattress, Vector { x, y: 3.0, z }))
    show.tick()
    expect show.arrivals == arrivals
  }

  var show = Show([])
  show.add(:sofa, shapes.build(:sofa, Vector { x: 14.0, y: 3.0, z: 1.5 }))
  run(edit show, 4.99)
  expect show.things.size == 1 and show.arrivals == 1
  run(edit show, 0.03)
  expect show.things.is_empty() and show.arrivals == 1
}

test "a surfer who is flung from over the stage back onto the floor isn't left in the count" {
  var show = Show([])
  place = Vector { x: 12.8, y: 3.0, z: 2.2 }
  show.add(:surfer, shapes.build(:surfer, place, velocity: Vector { x: -8.0 }))
  run(edit show, 2.0)
  expect is_on_floor(show.things[0]) and show.arrivals == 0
}

test "of things that are thrown about by the stage, just those that stay on it are counted" (
  kinds: (Kind, Kind),
  along: (i8, i8),
  speed: (i8, i8),
) {
  set_time_limit(2m)
  var show = Show([])
  for (kind, x, dx) in [(kinds.0, along.0, speed.0), (kinds.1, along.1, speed.1)] {
    place = Vector { x: 12.6 + either_way(x, 1.3), y: 3.0, z: 2.2 + F64(show.things.size) }
    show.add(kind, shapes.build(kind, place, velocity: Vector { x: either_way(dx, 11.0) }))
  }

  run(edit show, 4.0)
  on_stage = show.things.count((_, thing) => thing.body.center().x > 12.4)
  below = show.things.count((_, thing) => thing.body.center().z < 1.0)
  expect on_stage <= show.arrivals <= 2 - below
}

test "clearing the hall leaves the count as it is, and the next arrival adds to it" {
  var show = Show(audience(1))
  for arrivals in [1, 2] {
    toss_in(edit show, :surfer)
    run(edit show, 16.0)
    expect show.things.size == 1 and show.arrivals == arrivals
    show.clear()
    expect show.things.is_empty() and show.arrivals == arrivals
  }
}
