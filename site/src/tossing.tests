import ./contacts { are_touching }
import ./helpers { center, run }
import ./show { Show }
import ./turnout

type Luck = Int where -10 <= it <= 10

fn throw(edit show: Show, kind: Kind, luck: Luck) {
  show.add(kind, toss(kind, show.things, F64(luck) / 10.0))
}

test "whatever is tossed onto a full crowd is caught, and reaches the stage" (
  kind: Kind,
  luck: Luck,
  seed: u8,
) {
  set_time_limit(2m)
  var show = Show(turnout.audience(Int(seed)))
  throw(edit show, kind, luck)
  run(edit show, 18.0)
  expect show.arrivals == 1
}

test "a surfer lands on an empty ride, and the next one goes in at the back" {
  var show = Show(turnout.audience(1))
  throw(edit show, each(Kind.mattress, Kind.sofa), each(-10, 0, 7))
  run(edit show, 4.0)
  throw(edit show, :surfer, 0)
  run(edit show, 2.0)
  throw(edit show, :surfer, 0)
  rider = center(show, id: 1) - center(show)
  expect rider.flat().length() < 0.5 and rider.z > 0.1
  expect center(show, id: 2).x < 1.0
  run(edit show, 17.0)
  expect show.arrivals == 3
}

test "things that are tossed all at once don't start inside each other, and the oldest make way" {
  var show = Show([])
  for i in 0..11 { throw(edit show, Kind.all[i % 3], i - 5) }
  expect show.things.keys() == [3, 4, 5, 6, 7, 8, 9, 10]
  for id, thing in show.things {
    for other_id, other in show.things {
      touching = thing.body.balls.any(
        ball => other.body.balls.any(each_ball => are_touching(ball, each_ball))
      )
      expect id == other_id or not touching
    }
  }
}

test "a sofa with a rider stays upright all the way" {
  var show = Show(turnout.audience(each(1, 2, 3)))
  throw(edit show, :sofa, each(-10, 0, 7))
  run(edit show, 2.0)
  throw(edit show, :surfer, 0)
  while center(show).x < 11.0 and show.seconds() < 20.0 {
    run(edit show, 0.1)
    heights = shapes.corners(:sofa).map(corner => show.things[0].body.balls[corner].place().z)
    expect (heights[0] + heights[2] - heights[1] - heights[3]).abs() / 2.0 < 0.3
  }

  expect center(show).x >= 11.0
}
