import ./helpers { Luck, center, run, run_until, toss_in }
import ./report
import ./show { Show }

// How low a tossed surfer gets, and whether they reach the stage.
fn outcome(turnout: Turnout, luck: Luck) -> (F64, Bool) {
  var show = Show(audience(1, turnout: turnout)), lowest = 9.0

  // Someone who is let down near the edge of a patch would be helped up, and get across after all.
  show.crowd.helps_up = turnout != :thin_patches
  toss_in(edit show, :surfer, luck: luck)
  while show.arrivals == 0 and show.seconds() < 25.0 {
    show.tick()
    if center(show).x < 11.0 { lowest = min(lowest, center(show).z) }
  }

  (lowest, show.arrivals == 1)
}

test "a surfer dips over the school trip, and is let down by the thin patches" {
  luck = each(-100, -50, 0, 50, 100)
  (dip, is_past_children) = outcome(:school_trip, luck)
  expect is_past_children and 1.2 < dip < 1.8
  (sink, is_past_patch) = outcome(:thin_patches, luck)
  expect not is_past_patch and sink < 0.3
}

test "the thin patches lower a lone surfer to the floor, however they're tossed" (luck: Luck) {
  set_time_limit(2m)
  var show = Show(audience(1, turnout: :thin_patches))
  toss_in(edit show, :surfer, luck: luck)
  run_until(edit show, 25.0, now => now.arrivals > 0 or center(now).z <= 0.2)
  expect center(show).z <= 0.2
}

test "when everyone under a surfer leaves, their hands go too, and the surfer falls" {
  var show = helpers.dropped_on(audience(1), :surfer, 3.0)
  run(edit show, 2.0)
  show.crowd.recast(audience(1).map(person => Person { ..person, is_here: false }))
  expect report.of(show, 0).hands == 0
  run(edit show, 1.0)
  expect center(show).z < 0.3
}

test "the thin patches set a surfer down at under a third of the speed of a fall" {
  var show = Show(audience(1, turnout: :thin_patches))
  toss_in(edit show, :surfer, luck: each(-100, -50, 0, 50, 100))
  run(edit show, 2.0)
  while center(show).z > 0.2 and show.seconds() < 25.0 {
    show.tick()

    // A fall from the hands would land at 6.4 m/s.
    expect show.things[0].body.velocity().z > -6.4 / 3.0
  }

  expect center(show).z <= 0.2
  run(edit show, 2.0)
  expect show.crowd.grips.spots.is_empty()
}
