import math { tau }
import ./ball { ticks_per_second }
import ./choosing
import ./crowd { Crowd }
import ./grips { Grips, Spot, is_in_reach }
import ./person { Person }
import ./pulling { Pull }
import ./shapes { Kind }
import ./show { Show }
import ./thing { Thing, Things }
import ./tossing
import ./turnout { audience }
import ./vector { Vector }

// These spread a drawn byte evenly over a range.
pub fn between(drawn: u8, from: F64, to: F64) -> F64 { from + (to - from) * F64(drawn) / 255.0 }
pub fn either_way(drawn: i8, most: F64) -> F64 { most * F64(drawn) / 128.0 }
pub fn any_angle(drawn: u8) -> F64 { between(drawn, 0.0, tau) }

pub fn any_velocity(drawn: (i8, i8, i8), most: F64) -> Vector {
  Vector {
    x: either_way(drawn.0, most),
    y: either_way(drawn.1, most),
    z: either_way(drawn.2, most),
  }
}

fn ticks_in(seconds: F64) -> Int { (seconds * F64(ticks_per_second)).to_int_clamped() }

pub fn run(edit show: Show, seconds: F64) {
  for _ in 0..ticks_in(seconds) { show.tick() }
}

// Like `run`, but fails if any part of anything comes down to the floor.
pub fn run_aloft(edit show: Show, seconds: F64) {
  for _ in 0..ticks_in(seconds) {
    show.tick()
    expect not show.things.any((_, thing) => is_on_floor(thing))
  }
}

// Like `run`, but stops as soon as `is_over`.
pub fn run_until(edit show: Show, seconds: F64, is_over: fn(Show) -> Bool) {
  for _ in 0..ticks_in(seconds) {
    if is_over(show) { return }
    show.tick()
  }
}

// Runs by half seconds until "Made it" is `count`, which has to be within `seconds`.
pub fn expect_arrivals(edit show: Show, count: Int, seconds: F64, may_touch_floor: Bool = false) {
  for _ in 0..ticks_in(seconds) / ticks_in(0.5) {
    if show.arrivals >= count { break }
    if may_touch_floor { run(edit show, 0.5) } else { run_aloft(edit show, 0.5) }
  }

  expect show.arrivals == count
}

// One of the 201 throws that the page's buttons pick from, in hundredths.
pub type Luck = Int where -100 <= it <= 100

// Tosses a thing in, as its button would.
pub fn toss_in(edit show: Show, kind: Kind, luck: Luck = 30) -> ignorable Int {
  show.add(kind, tossing.toss(kind, show.things, F64(luck) / 100.0))
}

// A show in which one thing, whose number is 0, has just been let go above these people.
pub fn dropped_on(take people: List<Person>, kind: Kind, x: F64) -> Show {
  var show = Show(people)
  show.add(kind, shapes.build(kind, Vector { x, y: 3.2, z: 2.8 }, angle: 0.3))
  show
}

// Lays a thing down with its center over a place, and its underside about `z` above the floor.
pub fn lay(
  edit show: Show,
  kind: Kind,
  x: F64,
  y: F64,
  z: F64 = 0.0,
  angle: F64 = 0.0,
) -> ignorable Int {
  offset = shapes.build(kind, Vector {}, angle: angle).center().flat()
  show.add(kind, shapes.build(kind, Vector { x, y, z: z + 0.2 } - offset, angle: angle))
}

// Takes one ball of a thing in the player's hand, and draws it toward `target`.
pub fn grab(edit show: Show, id: Int, ball: Size, target: Vector) {
  show.pull = Pull { spot: Spot { thing: id, ball }, target }
}

// The ball of a thing that a drawn byte stands for.
pub fn pick_ball(show: Show, id: Int, pick: u8) -> Size {
  Int(pick) % show.things[id].body.balls.size
}

// Has thing 0 hang from a drag by one ball, and then lets go. `aim` gives the drag's target from
// where that ball is.
pub fn hang(edit show: Show, pick: u8, seconds: F64, aim: fn(Vector) -> Vector) {
  ball = pick_ball(show, 0, pick)
  grab(edit show, 0, ball, aim(show.things[0].body.balls[ball].place()))
  run(edit show, seconds)
  show.pull = none
}

// How a surfer comes down on something: from 3.5 to 6.4 m, up to 22 cm off its center along the
// hall and across it, and flat or after hanging from a drag by one ball.
pub data Landing { below_the_top: u8, off_center: (i8, i8), turn: u8, held_by: u8? }

// Lets a surfer go over thing 0, and gives them three seconds to settle.
pub fn land(edit show: Show, landing: Landing) {
  Landing { below_the_top, off_center, turn, held_by } = landing
  over = center(show)
    + Vector { x: either_way(off_center.0, 0.22), y: either_way(off_center.1, 0.22) }
  var empty = Show([])
  lay(
    edit empty,
    :surfer,
    over.x,
    over.y,
    z: between(below_the_top, 6.2, 3.3),
    angle: any_angle(turn),
  )
  if held_by is some(pick) { hang(edit empty, pick, 1.0, place => place) }
  show.add(:surfer, empty.things[0].body)
  run(edit show, 3.0)
}

// A show in which a surfer, whose number is 0, has just been laid on the floor among these people.
pub fn fallen_among(take people: List<Person>, x: F64 = 4.0, y: F64 = 3.25) -> Show {
  var show = Show(people)
  lay(edit show, :surfer, x, y)
  show
}

// These people, with all but `count` of those whose places are within 1.5 m of (4, 3.25) sent away.
pub fn thinned_to(count: Int, take people: List<Person>) -> List<Person> {
  var left = 0
  for edit person in people {
    if (person.home.x - 4.0).hypot(person.home.y - 3.25) > 1.5 { continue }
    person.is_here = left < count
    left += 1
  }

  people
}

// The sold-out crowd, without those whose places are within `radius` of (5, 3.25).
pub fn with_a_hole(radius: F64) -> List<Person> {
  audience(1).map(person => {
    Person { ..person, is_here: (person.home.x - 5.0).hypot(person.home.y - 3.25) > radius }
  })
}

// A sold-out hall in which a thing, whose number is 0, has waited for a second, 5 m from the back.
pub fn waiting_at(kind: Kind, y: F64) -> Show {
  var show = Show(audience(1))
  show.toggle_wait(lay(edit show, kind, 5.0, y, z: 2.0))
  run(edit show, 1.0)
  show
}

pub fn center(show: Show, id: Int = 0) -> Vector { show.things[id].body.center() }

pub fn is_on_floor(thing: Thing) -> Bool { thing.body.balls.any(ball => ball.underside().z < 0.03) }

// The spots that a tired arm has given up to another in the tick since `before`, though it could
// have kept them. It fails if an arm that took over from a tired one isn't fresh.
pub fn reliefs_since(before: Grips, crowd: Crowd, things: Things) -> List<Spot> {
  var relieved = List<Spot>()
  for hand, spot in before.spots {
    next = crowd.grips.holder_of(spot) else continue
    (person, body) = (crowd.people[hand.person], things[spot.thing].body)
    if next == hand or person.arm(hand.side).energy >= 0.35 { continue }
    expect crowd.people[next.person].arm(next.side).energy > 0.65
    handling = crowd.rescues.handling(hand.person, spot.thing)
    is_done =
      choosing.is_done_with(person, hand.side, body.balls[spot.ball], body.center().z, handling)
    if is_in_reach(hand, spot, crowd.people, things) and not is_done { relieved.push(spot) }
  }

  relieved
}

// Whoever is helping one surfer has no hand on anything else.
pub fn expect_nobody_to_help_two(show: Show) {
  for hand, spot in show.crowd.grips.spots {
    expect (show.crowd.rescues.helpers.get(hand.person) else spot.thing) == spot.thing
  }
}

// The things that have been asked to wait themselves, which leaves out their riders.
pub fn waiters(show: Show) -> List<Int> {
  show.things.filter((_, thing) => thing.waits_at is not none).keys()
}
