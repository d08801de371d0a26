import random
import ./contacts { are_touching }
import ./helpers {
  Luck, center, expect_arrivals, expect_nobody_to_help_two, is_on_floor, reliefs_since, run,
  run_aloft, run_until, toss_in,
}
import ./report
import ./show { Show }
import ./turnout

test "whatever is tossed onto a full crowd is caught, and reaches the stage" (
  kind: Kind,
  luck: Luck,
  seed: u8,
) {
  set_time_limit(2m)
  var show = Show(turnout.audience(Int(seed)))
  toss_in(edit show, kind, luck: luck)
  run_aloft(edit show, 18.0)
  expect show.arrivals == 1
}

const eight_lucks: List<Luck> = [30, -100, 0, 0, 100, -40, 70, -10]

// The kinds take turns, until there are eight things.
fn expect_eight_to_arrive(kinds: [Kind], seconds_apart: F64) {
  var show = Show(turnout.audience(1))
  for i, luck in eight_lucks {
    toss_in(edit show, kinds[i % kinds.size], luck: luck)
    run_aloft(edit show, seconds_apart)
  }

  expect_arrivals(edit show, 8, 45.0 - show.seconds())
}

test "a full crowd gets eight things of any kinds to the stage, if they come 3 s apart" {
  set_time_limit(2m)
  mixes: List<List<Kind>> = [
    [:surfer],
    [:mattress],
    [:sofa],
    [:sofa, :surfer],
    [:mattress, :surfer, :sofa],
  ]

  expect_eight_to_arrive(mixes[each(0..5)], 3.0)
}

test "a full crowd gets eight mattresses or eight sofas to the stage, even 0.3 s apart" {
  set_time_limit(2m)
  expect_eight_to_arrive([each(Kind.mattress, Kind.sofa)], 0.3)
}

fn any_luck(edit rng: random.Rng) -> Luck { rng.below(201) - 100 }

test "of eight surfers a second apart, 30 times over, at least 228 of the 240 reach the stage" {
  set_time_limit(10m)
  var rng = random.new(1), arrivals = 0
  for _ in 0..30 {
    var show = Show(turnout.audience(1))
    for _ in 0..8 {
      toss_in(edit show, :surfer, luck: any_luck(edit rng))
      run(edit show, 1.0)
    }

    run_until(edit show, 25.0, now => now.things.is_empty())
    arrivals += show.arrivals
  }

  expect arrivals >= 228
}

// One run can't show a share, so this draws its own crowds, moments and paces, and adds them up.
test "any sold-out crowd gets 19 surfers in 20 to the stage, at an uneven second or so apart" {
  set_time_limit(10m)
  var rng = random.new(2), arrivals = 0
  for _ in 0..20 {
    var show = Show(turnout.audience(rng.below(1000)))
    run(edit show, rng.float())
    for _ in 0..8 {
      toss_in(edit show, :surfer, luck: any_luck(edit rng))
      run(edit show, 1.0 + rng.float() * 0.5)
    }

    run_until(edit show, 25.0, now => now.things.is_empty())
    arrivals += show.arrivals
  }

  expect arrivals >= 152
}

// If the crowd gets stronger, change README.md along with this test.
test "eight surfers 0.3 s apart are too many, and with no help, some stay on the floor" {
  set_time_limit(2m)
  var show = Show(turnout.audience(1))
  show.crowd.helps_up = false
  for luck in eight_lucks {
    toss_in(edit show, :surfer, luck: luck)
    run(edit show, 0.3)
  }

  run(edit show, 25.0)
  expect not show.things.is_empty() and show.arrivals + show.things.size == 8
  expect show.things.any((_, thing) => is_on_floor(thing))
  expect show.things.keys().all(id => center(show, id: id).z < 0.8)
}

test "with help, of eight surfers 0.3 s apart, ten times over, at least 72 reach the stage in 90 s" {
  set_time_limit(10m)
  var rng = random.new(3), arrivals = 0
  for _ in 0..10 {
    var show = Show(turnout.audience(1))
    while show.arrivals < 8 and show.seconds() < 90.0 {
      if show.seconds() < 2.25 { toss_in(edit show, :surfer, luck: any_luck(edit rng)) }
      for _ in 0..72 {
        show.tick()
        expect_nobody_to_help_two(show)
      }
    }

    arrivals += show.arrivals
  }

  expect arrivals >= 72
}

test "a surfer lands on an empty ride, and the next one goes in at the back" {
  var show = Show(turnout.audience(1))
  toss_in(edit show, each(Kind.mattress, Kind.sofa), luck: each(-100, 0, 70))
  run(edit show, 4.0)
  toss_in(edit show, :surfer, luck: 0)
  run(edit show, 2.0)
  toss_in(edit show, :surfer, luck: 0)
  rider = center(show, id: 1) - center(show)
  expect rider.flat().length() < 0.5 and rider.z > 0.1
  expect center(show, id: 2).x < 1.0
  run(edit show, 17.0)
  expect show.arrivals == 3
}

test "a surfer aims for a waiting ride, unless it's in the last 2 m before the stage" {
  (x, is_aimed_for) = each((10.0, true), (10.8, false))
  var show = Show(turnout.audience(1))
  toss_in(edit show, each(Kind.mattress, Kind.sofa))
  while center(show).x < x { show.tick() }
  show.toggle_wait(0)
  run(edit show, 2.0)
  toss_in(edit show, :surfer)
  expect is_aimed_for or center(show, id: 1).x < 1.0
  run(edit show, 3.0)
  expect show.is_waiting(0)
    and if is_aimed_for {
      show.ride_of(1) == 0
    } else {
      report.of(show, 1).news == "The surfer is being passed along."
    }
}

test "things that are tossed all at once don't start inside each other, and the oldest make way" {
  var show = Show([])
  for i in 0..11 { toss_in(edit show, Kind.all[i % 3], luck: (i - 5) * 10) }
  expect show.things.keys() == [3, 4, 5, 6, 7, 8, 9, 10]
  for id, thing in show.things {
    for other_id, other in show.things {
      touching = thing.body.balls.any(
        ball => other.body.balls.any(each_ball => are_touching(ball, each_ball))
      )
      expect id == other_id or not touching
    }
  }
}

test "a surfer who is dropped at the edge of the hall starts inside its walls" {
  place = Vector { x: each(0.0, 14.8), y: each(0.0, 6.5) }
  for ball in drop(:surfer, Map(), place, each(-1.0, 0.0, 1.0)).balls {
    expect -0.5 < ball.place().x < 15.8 and -0.5 < ball.place().y < 7.0
  }
}

test "a sofa with a rider stays upright all the way" {
  var show = Show(turnout.audience(each(1, 2, 3)))
  toss_in(edit show, :sofa, luck: each(-100, 0, 70))
  run(edit show, 2.0)
  toss_in(edit show, :surfer, luck: 0)
  while center(show).x < 11.0 and show.seconds() < 20.0 {
    run(edit show, 0.1)
    heights = shapes.corners(:sofa).map(corner => show.things[0].body.balls[corner].place().z)
    expect (heights[0] + heights[2] - heights[1] - heights[3]).abs() / 2.0 < 0.3
  }

  expect center(show).x >= 11.0
}

test "a sofa and its rider both reach the stage, and on the way a tired arm is relieved" {
  set_time_limit(2m)
  var show = Show(turnout.audience(1)), reliefs = 0
  toss_in(edit show, :sofa, luck: each(-100, 0, 70))
  run(edit show, 3.0)
  toss_in(edit show, :surfer, luck: each(-40, 100))
  run(edit show, 1.5)
  expect show.is_clinging(1, 0)
  while show.arrivals < 2 and show.seconds() < 20.0 {
    before = show.crowd.grips
    show.tick()
    reliefs += reliefs_since(before, show.crowd, show.things).size
  }

  expect show.arrivals == 2 and reliefs >= 1
}
