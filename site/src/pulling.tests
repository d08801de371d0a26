import ./contacts { are_in_contact }
import ./helpers {
  Landing, center, dropped_on, grab, land, lay, pick_ball, run, run_until, toss_in, waiting_at,
}
import ./shapes { Kind }
import ./show { Show }
import ./turnout
import ./report

fn drag(edit show: Show, id: Int, target: Vector, seconds: F64) {
  grab(edit show, id, 4, over_rides(target, id, show.things))
  run(edit show, seconds)
}

test "anything can be lifted off the floor and put back on the crowd" {
  kind = each(Kind.all)
  var show = Show(turnout.audience(1))
  show.add(kind, shapes.build(kind, Vector { x: 8.0, y: 3.0, z: 0.2 }))
  run(edit show, 2.0)
  expect center(show).z < 0.5
  target = Vector { x: 4.0, y: 3.0, z: dragging_height }
  drag(edit show, 0, target, 2.0)
  expect show.things[0].body.balls[4].place().distance_to(target) < 0.35
  show.pull = none
  run(edit show, 3.0)
  expect center(show).z > 1.9 and center(show).x > 5.0
}

test "a thing that's held over the stage doesn't arrive until it's let go, and arrives only once" {
  var show = dropped_on([], :surfer, 11.0)
  for arrivals_before in [0, 1] {
    drag(edit show, 0, Vector { x: 14.0, y: 3.0, z: 2.0 }, 6.0)
    expect show.arrivals == arrivals_before
    show.pull = none
    run(edit show, 2.0)
    expect show.arrivals == 1
  }
}

test "a thing that's dragged back from the stage is carried there again, and only counted once" {
  set_time_limit(2m)
  var show = Show(turnout.audience(1))
  toss_in(edit show, each(Kind.all))
  run_until(edit show, 18.0, now => now.arrivals == 1)
  run(edit show, 1.0)
  grabbed_at = show.seconds()
  grab(edit show, 0, 4, Vector { x: 8.0, y: 3.25, z: 2.6 })
  run_until(edit show, 3.0, now => now.arrivals != 1)
  expect show.arrivals == 1 and show.things[0].body.balls[4].place().x.is_near(8.0, 0.35)
  show.pull = none
  run_until(edit show, 22.0, now => now.arrivals != 1 or now.things[0].is_on_stage())
  expect show.arrivals == 1 and show.things[0].is_on_stage()
  run_until(edit show, grabbed_at + 30.0 - show.seconds(), now => now.arrivals != 1)
  expect show.arrivals == 1 and show.things.is_empty()
}

test "a surfer can be dragged onto a ride, and off it again" {
  var show = dropped_on(turnout.audience(1), each(Kind.mattress, Kind.sofa), 4.0)
  show.add(:surfer, shapes.build(:surfer, Vector { x: 1.0, y: 3.2, z: 2.6 }))
  run(edit show, 1.0)
  for _ in 0..20 {
    drag(edit show, 1, (center(show) + Vector { x: 0.4, y: -0.2 }).at_height(2.4), 0.1)
  }

  show.pull = none
  run(edit show, 1.5)
  expect report.of(show, 1).news.contains("is riding on")
  for _ in 0..20 { drag(edit show, 1, Vector { x: 1.0, y: 3.0, z: 2.4 }, 0.1) }
  expect center(show).x - center(show, id: 1).x > 4.0
}

test "a thing that's let go while it's moving flies on" {
  var show = dropped_on([], each(Kind.all), 1.0)
  for step in 0..40 {
    drag(edit show, 0, Vector { x: 1.0 + F64(step) * 0.12, y: 3.2, z: 4.0 }, 0.025)
  }

  show.pull = none
  let_go_at = center(show).x
  run(edit show, 0.5)

  // The hand was moving at 4.8 m/s.
  expect (center(show).x - let_go_at).is_near(2.4, 0.3)
}

test "a surfer who is held still under a mattress or a sofa isn't hoisted into the roof" {
  var show = dropped_on(turnout.audience(1), :surfer, 3.0)
  kind = each(Kind.mattress, Kind.sofa)
  show.add(kind, shapes.build(kind, center(show) + Vector { z: 0.7 }, angle: 0.3))
  run(edit show, 1.0)
  target = show.things[0].body.balls[4].place().at_height(dragging_height)
  for _ in 0..180 {
    drag(edit show, 0, target, 1.0 / 60.0)
    expect center(show).z < 4.0
  }
}

// Holds thing 1 by a ball, 6 m up, and expects thing 0 to be left on the crowd's hands throughout.
fn expect_to_lift_off(edit show: Show, ball: Size, seconds: Int) {
  target = show.things[1].body.balls[ball].place().at_height(6.0)
  grab(edit show, 1, ball, target)
  for _ in 0..seconds * 10 {
    run(edit show, 0.1)
    expect 1.5 < center(show).z < 3.0
  }

  expect show.crowd.holds(show.things, none).by_crowd == [0]
  expect not are_in_contact(show.things[0].body, show.things[1].body)
}

test "a surfer who lands on a mattress from as high as a drag goes is lifted off it" {
  set_time_limit(3m)
  var show = waiting_at(:mattress, each(3.25, 5.6))
  turn = F64(each(0..20))
  over = center(show) + Vector { x: turn * 0.005 }.turned(turn)
  lay(edit show, :surfer, over.x, over.y, z: 6.2, angle: turn * 0.314)
  run(edit show, 3.0)
  expect are_in_contact(show.things[0].body, show.things[1].body)
  expect_to_lift_off(edit show, 0, 8)
}

test "however a surfer lands on a ride, they're lifted off it by any of their balls" (
  is_sofa: Bool,
  landing: Landing,
  pick: u8,
) {
  set_time_limit(3m)
  var show = waiting_at(if is_sofa { :sofa } else { :mattress }, 3.25)
  land(edit show, landing)
  expect_to_lift_off(edit show, pick_ball(show, 1, pick), 3)
}
