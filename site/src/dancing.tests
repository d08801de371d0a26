import ./helpers { center, dropped_on, run }
import ./shapes { Kind }
import ./show { Show }
import ./turnout

// How far the thing moves up and down over the next three seconds.
fn heave(edit show: Show) -> F64 {
  var low = 99.0, high = 0.0
  for _ in 0..720 {
    show.tick()
    low = min(low, center(show).z)
    high = max(high, center(show).z)
  }

  high - low
}

test "a bouncing crowd heaves a thing up and down, and still gets it to the stage" {
  var show = dropped_on(turnout.audience(1), each(Kind.all), 1.0)
  run(edit show, 2.0)
  calm = heave(edit show)
  show.crowd.is_bouncing = true
  run(edit show, 1.0)
  expect heave(edit show) > max(calm, 0.15)
  run(edit show, 12.0)
  expect show.arrivals == 1
}

test "people jump once to each beat, and are all back on the floor soon after they stop" {
  var show = Show(turnout.audience(1)), jumps = 0
  show.crowd.is_bouncing = true
  run(edit show, 1.0)
  for _ in 0..2400 {
    was_down = show.crowd.people[0].feet.z == 0.0
    show.tick()
    if was_down and show.crowd.people[0].feet.z > 0.0 { jumps += 1 }
  }

  expect jumps == 21
  show.crowd.is_bouncing = false
  run(edit show, 0.5)
  expect show.crowd.people.all(person => person.feet.z == 0.0)
}
