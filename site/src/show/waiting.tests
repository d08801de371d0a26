import ../helpers {
  Luck, any_angle, between, center, dropped_on, either_way, expect_arrivals, fallen_among, grab,
  is_on_floor, lay, reliefs_since, run, run_aloft, run_until, toss_in, waiters, waiting_at,
  with_a_hole,
}
import ../report
import ../tossing
import ../turnout { audience }

test "each thing's wait is switched on and off by itself, and is for where it was at the press" {
  var show = hall_with([:aloft, :aloft, :aloft])
  for (pressed, waiting) in [(1, [1][..]), (2, [1, 2][..]), (1, [2][..])] {
    show.toggle_wait(pressed)
    expect waiters(show) == waiting
      and show.things.keys().filter(id => show.is_waiting(id)) == waiting
  }

  place = center(show, id: 2)
  run(edit show, 1.0)
  expect show.things[2].waits_at == place
}

test "a thing on the floor, on the stage or in the player's hand can't be made to wait" {
  var show = hall_with([:floor, :stage, :aloft, :aloft])
  grab(edit show, 2, 0, center(show, id: 2))
  for id in 0..4 { show.toggle_wait(id) }
  expect waiters(show) == [3]
}

test "a surfer who is being helped up can't be made to wait, even once they're off the floor" {
  var show = fallen_among(audience(1))
  while center(show).z < 1.2 { show.tick() }
  expect show.crowd.is_helping(0) and not is_on_floor(show.things[0])
  show.toggle_wait(0)
  expect waiters(show).is_empty()
}

test "a press for a rider acts on the ride, unless that's in the player's hand" {
  var show = dropped_on(audience(1), each(Kind.mattress, Kind.sofa), 2.0)
  run(edit show, 2.0)
  toss_in(edit show, :surfer)
  run(edit show, 2.0)
  show.toggle_wait(1)
  expect waiters(show) == [0] and show.is_waiting(1)
  show.toggle_wait(1)
  expect waiters(show).is_empty() and not show.is_waiting(1)
  grab(edit show, 0, 0, center(show))
  show.toggle_wait(1)
  expect waiters(show).is_empty()
}

test "a wait ends when its thing is grabbed, or comes down on the floor or the stage" {
  var show = Show([])
  for (x, z) in [(2.0, 5.0), (5.0, 5.0), (8.0, 0.5), (14.0, 2.4)] {
    show.toggle_wait(lay(edit show, :surfer, x, 3.0, z: z))
  }

  expect waiters(show) == [0, 1, 2, 3]
  grab(edit show, 1, 0, center(show, id: 1))
  run(edit show, 0.5)
  expect waiters(show) == [0]
}

test "waiting makes no difference to which thing makes way, and its successor doesn't wait" {
  var show = hall_with([:aloft, :aloft, :floor, :aloft, :aloft, :aloft, :aloft, :aloft])
  for id in [0, 3] { show.toggle_wait(id) }
  for id in [2, 0, 1] { expect displaced_by_toss(edit show) == [id] }
  expect waiters(show) == [3]
}

// A sold-out hall, five seconds after a thing, whose number is 0, was tossed in.
fn carrying(kind: Kind, luck: Luck = 30) -> Show {
  var show = Show(audience(1))
  toss_in(edit show, kind, luck: luck)
  run(edit show, 5.0)
  show
}

// Has a thing wait, and returns where it was.
fn stop(edit show: Show, id: Int = 0) -> Vector {
  show.toggle_wait(id)
  center(show, id: id)
}

// Like `run_aloft`, but also fails if a thing's center strays half a meter from a place.
fn run_near(edit show: Show, place: Vector, seconds: Int, id: Int = 0) {
  for _ in 0..seconds * 20 {
    run_aloft(edit show, 0.05)
    expect center(show, id: id).distance_to(place) < 0.5
  }
}

table waiting_news(kind: Kind) -> Str {
  :surfer   => "The surfer is waiting here."
  :mattress => "The air mattress is waiting here."
  :sofa     => "The sofa is waiting here."
}

test "each kind of thing waits where it was for 30 s, and then goes on to the stage" {
  set_time_limit(2m)
  kind = each(Kind.all)
  var show = carrying(kind, luck: each(-100, 30))
  place = stop(edit show)
  expect 5.0 < place.x < 7.0
  for _ in 0..30 {
    run_near(edit show, place, 1)
    expect show.is_waiting(0) and report.of(show, 0).news == waiting_news(kind)
  }

  expect show.arrivals == 0
  show.toggle_wait(0)
  expect not show.is_waiting(0) and report.of(show, 0).news.ends_with("is being passed along.")
  expect_arrivals(edit show, 1, 15.0)
}

test "a surfer, who is the most work to hold, is still there after five minutes" {
  set_time_limit(3m)
  var show = carrying(:surfer)
  run_near(edit show, stop(edit show), 300)
}

test "under a waiting sofa, fresh arms keep taking over from tired ones" {
  set_time_limit(2m)
  var show = carrying(:sofa), reliefs = 0
  show.toggle_wait(0)
  end = show.seconds() + 20.0
  while show.seconds() < end {
    before = show.crowd.grips
    show.tick()
    expect not is_on_floor(show.things[0])
    reliefs += reliefs_since(before, show.crowd, show.things).size
  }

  expect reliefs >= 10
}

test "a thing that's stopped in mid-air falls as ever, and is brought back under that place" {
  var show = Show(audience(1))
  toss_in(edit show, each(Kind.all))
  run(edit show, 0.2)
  var unasked = copy show
  place = stop(edit show)
  run(edit show, 0.3)
  run(edit unasked, 0.3)
  expect center(show) == center(unasked) and report.of(show, 0).news.ends_with("is in the air!")
  run_aloft(edit show, 6.0)
  expect show.is_waiting(0) and (center(show) - place).flat().length() < 0.2
}

test "a surfer who's stopped as soon as they've been helped up waits there, at the usual height" {
  var show = fallen_among(audience(1))
  run_until(edit show, 3.0, now => now.crowd.is_helping(0))
  run_until(edit show, 10.0, now => not now.crowd.is_helping(0))
  place = stop(edit show)
  expect place.z.is_near(1.5, 0.01)
  run(edit show, 10.0)
  expect show.is_waiting(0) and 2.0 < center(show).z < 2.3
  for near in [place, Vector { x: 4.0, y: 3.25 }] {
    expect (center(show) - near).flat().length() < 0.1
  }
}

test "a wait ends when the people under it leave, and only a surfer goes on once they're back" {
  set_time_limit(2m)
  kind = each(Kind.all)
  var show = waiting_at(kind, 3.25)
  run(edit show, 1.0)
  expect show.is_waiting(0)
  show.crowd.recast(with_a_hole(2.5))
  run(edit show, 5.0)
  expect is_on_floor(show.things[0]) and not show.is_waiting(0)
  show.crowd.recast(audience(1))
  run(edit show, 30.0)
  expect if kind == :surfer {
    show.arrivals == 1
  } else {
    show.arrivals == 0 and is_on_floor(show.things[0])
  }
}

test "each kind of thing goes on waiting in a bouncing crowd, until it's sent on" {
  set_time_limit(2m)
  var show = carrying(each(Kind.all))
  show.toggle_wait(0)
  show.crowd.is_bouncing = true
  run(edit show, 30.0)
  expect show.is_waiting(0) and show.arrivals == 0
  show.toggle_wait(0)
  expect_arrivals(edit show, 1, 15.0)
}

test "a waiting surfer who is dragged a meter and let go reaches the stage" {
  var show = carrying(:surfer)
  place = stop(edit show)
  run(edit show, 2.0)
  grab(edit show, 0, 4, place + Vector { x: 1.0 })
  run(edit show, 1.0)
  show.pull = none
  expect_arrivals(edit show, 1, 12.0)
}

test "a sofa waits while a mattress beside it goes on" {
  set_time_limit(2m)
  var show = Show(audience(1))
  lay(edit show, :mattress, 2.5, 1.5, z: 2.1)
  lay(edit show, :sofa, 2.5, 5.0, z: 2.1)
  run(edit show, 0.8)
  place = stop(edit show, id: 1)
  expect place.x.is_near(3.0, 0.2) and not show.is_waiting(0) and show.is_waiting(1)
  run_near(edit show, place, 20, id: 1)
  expect show.arrivals == 1 and show.things.keys() == [1]
}

test "eight things can wait at once" {
  set_time_limit(3m)
  var show = Show(audience(1))
  for i in 0..8 {
    lay(edit show, Kind.all[i % 3], 1.5 + F64(i / 2) * 2.6, 1.7 + F64(i % 2) * 3.1, z: 2.1)
  }

  run(edit show, 1.0)
  places = List.filled_by(8, id => center(show, id: id))
  for id in 0..8 { show.toggle_wait(id) }
  for _ in 0..150 {
    run_aloft(edit show, 0.1)
    for id, place in places { expect center(show, id: id).distance_to(place) < 0.5 }
  }
}

const riding_on_sofa = "The surfer is riding on the sofa."

test "a surfer lands on a waiting sofa, waits with it, and sends it on" {
  set_time_limit(2m)
  var show = carrying(:sofa, luck: each(-100, 30, 100))
  place = stop(edit show)
  run_near(edit show, place, 2)
  toss_in(edit show, :surfer)
  run_near(edit show, place, 2)
  for _ in 0..20 {
    run_near(edit show, place, 1)
    expect report.of(show, 1).news == riding_on_sofa and show.is_waiting(1)
  }

  expect show.arrivals == 0
  show.toggle_wait(1)
  expect_arrivals(edit show, 2, 15.0)
}

test "a rider doesn't slide off in a long wait, even at the side of the crowd" {
  set_time_limit(3m)
  var show = Show(audience(1))
  lay(edit show, each(Kind.mattress, Kind.sofa), 4.0, each(0.6, 5.9), z: 2.1, angle: 1.0)
  run(edit show, 1.0)
  place = stop(edit show)
  toss_in(edit show, :surfer)
  run_near(edit show, place, 45)
  expect show.ride_of(1) == 0
}

test "grabbing a rider leaves their sofa waiting" {
  var show = carrying(:sofa)
  place = stop(edit show)
  toss_in(edit show, :surfer)
  run(edit show, 2.0)
  grab(edit show, 1, 4, place.at_height(4.0))
  expect not show.is_waiting(1)
  show.toggle_wait(1)
  run_near(edit show, place, 3)
  expect waiters(show) == [0]
}

test "a rider who is picked up stops waiting at once, but is held back until they're lifted clear" {
  var show = waiting_at(each(Kind.mattress, Kind.sofa), 3.25)
  toss_in(edit show, :surfer)
  run(edit show, 2.0)
  expect not show.things[1].is_asked_to_wait()
  expect show.is_waiting(1) and is_held_back(1, show.things)
  grab(edit show, 1, 4, center(show).at_height(4.0))
  expect not show.is_waiting(1) and is_held_back(1, show.things)
  run(edit show, 1.0)
  expect not is_held_back(1, show.things)
}

test "a surfer who was asked to wait, and then lands on a sofa, doesn't hold it back" {
  var show = carrying(:sofa)
  show.toggle_wait(toss_in(edit show, :surfer))
  expect waiters(show) == [1]
  run(edit show, 2.0)
  expect report.of(show, 1).news == riding_on_sofa and waiters(show).is_empty()
  expect_arrivals(edit show, 2, 8.0)
}

test "a surfer waits right in front of the stage, where there are the fewest arms" {
  set_time_limit(3m)
  var show = carrying(:surfer, luck: each(-70, 60))
  x = each(11.7, 11.9, 12.2)
  while center(show).x < x { show.tick() }
  run_near(edit show, stop(edit show), 40)
  expect show.arrivals == 0
}

// A surfer, whose number is 1, is riding on thing 0, which has just got this near to the stage.
fn riding_up_to(short: F64, kind: Kind, luck: Luck) -> Show {
  var show = Show(audience(1))
  toss_in(edit show, kind, luck: luck)
  run(edit show, 2.0)
  toss_in(edit show, :surfer)
  while center(show).x < 12.4 - short { show.tick() }
  show
}

fn expect_pair_to_wait(edit show: Show, place: Vector, seconds: Int) {
  for _ in 0..seconds {
    run_near(edit show, place, 1)
    expect show.ride_of(1) == 0 and show.is_waiting(1) and show.arrivals == 0
  }

  show.toggle_wait(1)
  expect_arrivals(edit show, 2, 10.0)
}

// Within 1.1 m of the stage both may go on instead, but neither without the other.
fn expect_pair_to_keep_together(edit show: Show, place: Vector, seconds: Int) {
  if show.is_waiting(0) { return expect_pair_to_wait(edit show, place, seconds) }
  expect place.x > 11.3 and not show.is_waiting(1)
  expect_arrivals(edit show, 2, 10.0)
}

test "a ride and its rider that are stopped half a meter short of the stage keep together" {
  set_time_limit(3m)
  var show = riding_up_to(0.5, each(Kind.mattress, Kind.sofa), each(-100, 0, 80))
  show.toggle_wait(1)
  expect_pair_to_keep_together(edit show, center(show), 60)
}

test "a ride and its rider that are stopped over 1.1 m short wait for a minute, and then go on" {
  set_time_limit(3m)
  var show = riding_up_to(each(1.2, 1.105), each(Kind.mattress, Kind.sofa), each(-100, 0, 80))
  show.toggle_wait(1)
  expect_pair_to_wait(edit show, center(show), 60)
}

test "a press does nothing for a ride with a rider just within 1.1 m, whichever it's for" {
  var show = riding_up_to(1.095, each(Kind.mattress, Kind.sofa), 0)
  show.toggle_wait(each(0, 1))
  expect waiters(show).is_empty()
}

// A ride is stopped from 0.3 to 1.6 m short of the stage, and its rider gets on before that or
// after.
data Halt { is_sofa: Bool, short: u8, across: u8, turn: u8, boards_later: Bool }

test "wherever a ride is stopped by the stage, and whenever its rider gets on, they keep together" (
  halt: Halt,
) {
  set_time_limit(3m)
  var show = Show(audience(1))
  (kind, angle) = (if halt.is_sofa { Kind.sofa } else { :mattress }, any_angle(halt.turn))
  lay(edit show, kind, 8.5, between(halt.across, 1.5, 5.0), z: 2.0, angle: angle)
  run(edit show, 1.0)
  if not halt.boards_later { toss_in(edit show, :surfer) }
  while center(show).x < 12.4 - between(halt.short, 0.3, 1.6) { show.tick() }
  place = stop(edit show)
  if halt.boards_later {
    expect show.is_waiting(0)
    lay(edit show, :surfer, place.x, place.y, z: 2.9, angle: angle)
    run(edit show, 1.0)
  }

  expect_pair_to_keep_together(edit show, place, 20)
}

// A thing that's being carried at least a meter from the sides of the crowd, any way round.
data Stop { kind: Kind, along: u8, across: u8, turn: u8 }

test "a thing waits wherever it's stopped in a full crowd" (at: Stop) {
  set_time_limit(2m)
  var show = Show(audience(1))
  (x, y) = (between(at.along, 0.8, 11.7), between(at.across, 1.0, 5.5))
  lay(edit show, at.kind, x, y, z: 2.1, angle: any_angle(at.turn))
  run(edit show, 0.6)
  run_near(edit show, stop(edit show), 10)
  expect show.is_waiting(0)
}

test "what comes up behind a waiting thing goes round it, and is at the stage as soon as ever" {
  set_time_limit(3m)
  var show = carrying(each(Kind.all), luck: 0)
  place = stop(edit show)

  // It's thrown as if the hall were empty, so a surfer doesn't aim for the ride.
  kind = each(Kind.all)
  show.add(kind, tossing.toss(kind, Map(), 0.0))
  run_near(edit show, place, 15)
  expect show.arrivals == 1 and waiters(show) == [0]
}

test "a thing gets through a wall of waiting sofas, which then go back to their places" {
  set_time_limit(3m)
  var show = Show(audience(1))
  for y in [1.1, 3.25, 5.4] { lay(edit show, :sofa, 6.0, y, z: 2.1, angle: 1.57) }
  run(edit show, 0.5)
  places = List.filled_by(3, id => center(show, id: id))
  for id in 0..3 { show.toggle_wait(id) }
  kind = each(Kind.all)
  show.add(kind, tossing.toss(kind, Map(), 0.0))
  expect_arrivals(edit show, 1, 30.0)
  for id, place in places { expect center(show, id: id).distance_to(place) < 0.5 }
}

test "a mattress or a sofa that's dropped on a waiting sofa doesn't stay there" {
  set_time_limit(2m)
  var show = carrying(:sofa)
  place = stop(edit show)
  lay(edit show, each(Kind.mattress, Kind.sofa), place.x - 0.2, place.y + 0.2, z: 3.2)
  expect_arrivals(edit show, 1, 30.0)
  expect waiters(show) == [0] and center(show).distance_to(place) < 0.5
}

test "a mattress that lands on a waiting one from the very same throw goes on to the stage" {
  set_time_limit(3m)
  var show = Show(audience(1))
  luck = each(-100, -50, 0, 50, 100)
  toss_in(edit show, :mattress, luck: luck)
  run(edit show, 1.0)
  place = stop(edit show)
  run(edit show, 1.0)
  toss_in(edit show, :mattress, luck: luck)
  expect_arrivals(edit show, 1, 60.0)
  run_aloft(edit show, 10.0)
  expect waiters(show) == [0] and center(show).distance_to(place) < 0.5
}

// One thing is let go over another that's waiting, either square on it or some way off.
data Stack { under: Kind, has_rider: Bool, on_top: Kind, across: u8, turn: u8, miss: Miss? }
data Miss { along: i8, across: i8, turn: u8 }

fn expect_top_to_go_on(stack: Stack) {
  var show = Show(audience(1))
  angle = any_angle(stack.turn)
  lay(edit show, stack.under, 7.0, between(stack.across, 1.0, 5.5), z: 2.0, angle: angle)
  place = stop(edit show)
  run(edit show, 1.0)
  if stack.has_rider and stack.under != :surfer {
    toss_in(edit show, :surfer)
    run(edit show, 2.0)
  }

  staying = show.things.keys()
  miss = stack.miss else Miss { along: 0, across: 0, turn: 0 }
  over = place + Vector { x: either_way(miss.along, 1.0), y: either_way(miss.across, 0.5) }
  top = lay(edit show, stack.on_top, over.x, over.y, z: 3.3, angle: angle + any_angle(miss.turn))
  run_aloft(edit show, 3.0)
  if show.ride_of(top) == 0 { return }
  expect_arrivals(edit show, 1, 30.0)
  run_aloft(edit show, 6.0)
  expect show.things.keys() == staying and staying.all(id => show.is_waiting(id))
  expect center(show).distance_to(place) < 0.5
}

test "whatever lands on a waiting thing goes on, unless it's a surfer who rides it" (stack: Stack) {
  set_time_limit(3m)
  expect_top_to_go_on(stack)
}

test "each kind of thing goes on after landing square on each other kind, or on its rider" {
  set_time_limit(3m)
  (under, on_top, has_rider) = (each(Kind.all), each(Kind.all), each(false, true))
  expect_top_to_go_on(Stack {
    under,
    has_rider,
    on_top,
    across: each(0, 128, 255),
    turn: 0,
    miss: none,
  })
}

test "a sofa that's wedged between the arms and the back of a waiting one goes on" {
  set_time_limit(3m)
  var show = Show(audience(1))
  lay(edit show, :sofa, 8.0, 4.3, z: 2.0)
  place = stop(edit show)
  lay(edit show, :sofa, 8.1, 4.3 + each(-0.2, 0.2), z: 2.3, angle: F64(each(0..8)) * 0.785)
  expect_arrivals(edit show, 1, 30.0)
  run_aloft(edit show, 6.0)
  expect waiters(show) == [0] and center(show).distance_to(place) < 0.5
}

test "a waiting sofa doesn't give way to what the player is holding" {
  var show = Show([])
  show.toggle_wait(lay(edit show, :sofa, 5.0, 3.0, z: 2.1))
  lay(edit show, :mattress, 5.0, 2.0, z: 2.1)
  expect courses(show.things, none)[0] == Vector { y: 0.8 }
  expect courses(show.things, 1)[0] == Vector {}
}

test "a waiting thing by a side gives way toward the middle to what's right on top of it" {
  (y, inward) = each((0.8, 0.8), (5.7, -0.8))
  var show = Show([])
  show.toggle_wait(lay(edit show, :mattress, 5.0, y, z: 2.1))
  lay(edit show, :mattress, 5.0, y + each(-0.1, 0.1), z: 2.35)
  expect courses(show.things, none)[0] == Vector { y: inward }
}

test "a thing that has nothing waiting in its way is passed along as usual" {
  var show = Show([])
  show.toggle_wait(lay(edit show, :sofa, 6.0, 2.0, z: 2.1))
  for (x, y) in [(3.0, 2.2), (3.0, 4.5), (1.2, 2.0), (8.5, 2.0)] {
    lay(edit show, :mattress, x, y, z: 2.1)
  }

  expect courses(show.things, none).keys() == [0, 1]
}
