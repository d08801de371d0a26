import ./ball { Ball, Microns }
import ./hall
import ./helpers {
  any_angle, any_velocity, between, center, dropped_on, expect_arrivals, grab, hang, is_on_floor,
  reliefs_since, run, run_aloft, run_until,
}
import ./person { Arm }
import ./shapes { Kind }
import ./show { Show }
import ./thing { Thing }
import ./turnout

test "a full crowd carries each thing over its heads, at a walking pace, to the stage" {
  var show = dropped_on(turnout.audience(each(1, 2, 3)), each(Kind.all), 2.0)
  run(edit show, 1.0)
  for _ in 0..10 {
    before = center(show)
    run(edit show, 1.0)
    expect center(show).z > 1.9
    expect 0.5 < center(show).x - before.x < 1.0
  }

  expect show.arrivals == 0
  run(edit show, 4.0)
  expect center(show).x > 12.4 and center(show).z > 1.3 and show.arrivals == 1
  run(edit show, 5.0)
  expect show.things.is_empty() and show.arrivals == 1
}

// At these heights, the crowd makes most catches even at its edge.
table highest_catch(kind: Kind) -> F64 {
  :surfer   => 4.0
  :sofa     => 5.0
  :mattress => 6.5
}

test "at its middle and edges, a full crowd catches a surfer from 4 m, and the rest from higher" {
  set_time_limit(2m)
  kind = each(Kind.all)
  place = Vector { x: each(0.0, 4.0, 8.3, 12.0), y: each(0.0, 3.0, 6.5), z: highest_catch(kind) }
  var show = Show(turnout.audience(1))
  show.add(kind, shapes.build(kind, place, angle: each(0.0, 2.0)))
  expect_arrivals(edit show, 1, 22.0)
}

test "it catches them from those heights when they hang from a drag, too" {
  set_time_limit(2m)
  kind = each(Kind.all)
  var show = dropped_on(turnout.audience(1), kind, 3.0)
  target = Vector { x: 6.0, y: each(1.0, 3.0), z: highest_catch(kind) }
  grab(edit show, 0, each(0, 6, 17), target)
  run(edit show, 2.0)
  expect center(show).z.is_near(target.z, 0.5)
  show.pull = none
  expect_arrivals(edit show, 1, 20.0)
}

// A way to let go of a thing at least a meter from the back and the sides: flat, or from a drag.
data Release { kind: Kind, along: u8, across: u8, below_top: u8, turn: u8, held_by: u8? }

// README.md gives these heights. No drag goes above 6.5 m.
test "away from its edge, a full crowd catches a surfer from 5.5 m, and the rest from 6.5 m" (
  release: Release,
) {
  set_time_limit(2m)
  Release { kind, along, across, below_top, turn, held_by } = release
  place = Vector {
    x: between(along, 1.0, 11.0),
    y: between(across, 1.0, 5.5),
    z: (if kind == :surfer { 5.5 } else { 6.5 }) - between(below_top, 0.0, 2.0),
  }

  var show = Show(turnout.audience(1))
  show.add(kind, shapes.build(kind, place, angle: any_angle(turn)))
  if held_by is some(pick) { hang(edit show, pick, 1.5, _ => place) }
  run_aloft(edit show, 3.0)
  expect center(show).z > 1.9 or show.arrivals == 1
}

test "the middle of a full crowd catches a surfer from as high as a drag goes" {
  var show = Show(turnout.audience(1))
  show.add(:surfer, shapes.build(:surfer, Vector { x: 4.0, y: 3.0, z: 6.5 }))
  run_aloft(edit show, 15.0)
  expect show.arrivals == 1
}

// If the crowd gets stronger, change README.md along with this test.
test "a surfer who is let go from high up, half over an empty aisle, can fall to the floor" {
  var show = dropped_on(turnout.audience(1), :surfer, 3.0)
  grab(edit show, 0, 0, Vector { z: each(4.0, 6.5) })
  run(edit show, 2.0)
  show.pull = none
  run(edit show, 10.0)
  expect is_on_floor(show.things[0]) and show.arrivals == 0
}

// How high the surfer is on reaching `x`.
fn height_at(edit show: Show, x: F64) -> F64 {
  run_until(edit show, 30.0 - show.seconds(), now => center(now).x >= x)
  expect center(show).x >= x
  center(show).z
}

test "a surfer dips over short people, and comes back up after them" {
  people = turnout.audience(1).map(person => {
    Person(if 4.5 < person.feet.x < 7.5 { 1.35 } else { 1.75 }, person.feet)
  })

  var show = dropped_on(people, :surfer, 1.5)
  (before, over, after) =
    (height_at(edit show, 3.0), height_at(edit show, 6.0), height_at(edit show, 10.0))
  expect before - over > 0.35 and after - over > 0.35
}

test "a thin patch lowers a surfer to the floor, more gently than a fall" {
  people = turnout.audience(1).filter(person => person.feet.x < 4.0 or person.feet.x > 8.0)
  var show = dropped_on(people, :surfer, 2.0)
  run(edit show, 1.5)
  var fastest = 0.0
  while center(show).z > 0.3 and show.seconds() < 30.0 {
    show.tick()
    fastest = max(fastest, -show.things[0].body.velocity().z)
  }

  // A fall from the hands would land at 6 m/s.
  expect center(show).z <= 0.3 and fastest < 3.0
}

test "the hands under a thing bear its whole weight between them" {
  kind = each(Kind.all)
  var show = dropped_on(turnout.audience(1), kind, 2.0)
  run(edit show, 2.0)
  var total = 0.0
  for _ in 0..1000 {
    show.tick()
    for person in show.crowd.people { total += person.arms[0].force.z + person.arms[1].force.z }
  }

  expect (total / 1000.0 / 9.8).is_near(kind.kilograms, kind.kilograms * 0.02)
}

test "under a sofa that stays where it is, tired arms give way to fresh ones" {
  things = fixed_at_hand_height(:sofa)
  var crowd = Crowd(turnout.audience(1)), reliefs = 0
  for _ in 0..2400 {
    before = crowd.grips
    crowd.tick(things, none, Map())
    relieved = reliefs_since(before, crowd, things)
    reliefs += relieved.size
    for hand, spot in before.spots {
      // Someone who nods out of reach of a spot loses it, however fresh they are.
      if not is_in_reach(hand, spot, crowd.people, things) { continue }
      expect crowd.grips.holder_of(spot) == hand or relieved.has(spot)
    }
  }

  expect reliefs >= 5
}

fn fixed_at_hand_height(kind: Kind) -> Things {
  var show = Show([])
  show.add(kind, shapes.build(kind, Vector { x: 5.0, y: 3.0, z: 2.05 }))
  show.things
}

// One thing, whose number is 0, made of a ball of 2 kg with a radius of 10 cm.
fn lone_ball(place: Vector, rise: F64 = 0.0) -> Things {
  body = Body([Ball(place, Vector { z: rise }, 0.1)], [], 2.0)
  Map.of_pairs([(0, Thing { kind: :surfer, body })])
}

test "a hand only pushes on the spot that it has chosen, and only from within 6 cm of it" {
  var person = Person(1.7, Vector {})
  person.arms[0] = Arm { palm: Vector { z: 1.9 }, force: Vector { z: 115.2 } }
  var crowd = Crowd([person])
  things = lone_ball(Vector { z: 2.059 })
  expect crowd.pushes_on(0, things[0].body).is_empty()
  (hand, spot) = (Hand { person: 0, side: :left }, Spot { thing: 0, ball: 0 })
  expect crowd.grips.grab(hand, spot, crowd.people, things)

  // In a 240th of a second, 115.2 N speeds 2 kg up by 0.24 m/s, which is a millimeter a tick.
  expect crowd.pushes_on(0, things[0].body) == [Push { ball: 0, nudge: Microns { z: 1000 } }]
  expect crowd.pushes_on(1, things[0].body).is_empty()
  for z in [2.061, 1.939] {
    expect crowd.pushes_on(0, lone_ball(Vector { z })[0].body).is_empty()
  }
}

test "a hand that has no spot, or is still on its way to one, bears none of the weight" {
  var show = dropped_on(turnout.audience(1), each(Kind.all), 2.0), on_their_way = 0
  for _ in 0..720 {
    before = show.crowd.grips
    show.tick()
    for i, person in show.crowd.people {
      for side in Side.all {
        expect person.arm(side).force == Vector {} or before.spots.has(Hand { person: i, side })
      }
    }

    for hand, spot in before.spots {
      arm = show.crowd.people[hand.person].arm(hand.side)
      ball = show.things[0].body.balls[spot.ball]
      if arm.palm.distance_to(ball.place() - Vector { z: ball.radius }) > 0.061 {
        expect arm.force == Vector {}
        on_their_way += 1
      }
    }
  }

  expect on_their_way > 100
}

const bearer = Hand { person: 0, side: :left }
const helper = Hand { person: 1, side: :left }
const lone_spot = Spot { thing: 0, ball: 0 }

// Someone 1.7 m tall, whose left shoulder is at x and y = 0, and whose right arm is spent.
fn one_armed(x: F64, energy: F64) -> Person {
  var person = Person(1.7, Vector { x, y: -0.17 })
  person.arms[0].energy = energy
  person.arms[1].energy = 0.0
  person
}

// Who has a ball at (x, 0, z), a tick after it was in the first person's left hand. With `top`, its
// body has a second ball at that height.
fn next_holder(
  take people: List<Person>,
  x: F64,
  z: F64 = 2.0,
  rise: F64 = 0.0,
  top: F64? = none,
) -> Hand? {
  var things = lone_ball(Vector { x, z }, rise: rise)
  if top is some(height) {
    things[0].body =
      Body(things[0].body.balls + [Ball(Vector { x, z: height }, Vector {}, 0.1)], [], 4.0)
  }

  var crowd = Crowd(people)
  expect crowd.grips.grab(bearer, lone_spot, crowd.people, things)
  crowd.tick(things, none, Map())
  crowd.grips.holder_of(lone_spot)
}

test "an arm gives way just when it's tired, and a fresh one can reach its spot" {
  for (energy, other_energy, other_x, holder) in [
    (0.34, 0.66, 0.2, helper),
    (0.0, 1.0, 0.2, helper),
    (0.36, 1.0, 0.2, bearer),  // It isn't tired yet.
    (0.0, 0.64, 0.2, bearer),  // The other hasn't had enough rest.
    (0.0, 1.0, 0.8, bearer),   // The other is too far away.
  ] {
    expect next_holder([one_armed(0.0, energy), one_armed(other_x, other_energy)], 0.0) == holder
  }
}

test "a spent arm with nobody to take over holds on, and doesn't recover until it's free" {
  things = lone_ball(Vector { z: 2.0 })
  var crowd = Crowd([one_armed(0.0, 0.0)])
  expect crowd.grips.grab(bearer, lone_spot, crowd.people, things)
  for _ in 0..720 {
    crowd.tick(things, none, Map())
    expect crowd.grips.holder_of(lone_spot) == bearer
  }

  expect crowd.people[0].arm(:left).energy == 0.0 and crowd.people[0].load() > 0.0
  for _ in 0..240 { crowd.tick(Map(), none, Map()) }
  expect crowd.people[0].arm(:left).energy.is_near(0.16, 0.001)
}

test "a hand is done with a spot that's well ahead or by the floor, unless it's sinking" {
  // An arm of 88.4 cm pushes a spot 53 cm toward the stage.
  energy = each(0.0, 0.5)
  expect next_holder([one_armed(0.0, energy)], 0.52) == bearer
  expect next_holder([one_armed(0.0, energy)], 0.54) is none
  expect next_holder([one_armed(0.0, energy)], -0.54) == bearer
  expect next_holder([one_armed(0.0, energy)], 0.54, z: 1.7, rise: -0.2) is none
  expect next_holder([one_armed(0.0, energy)], 0.54, z: 1.7, rise: -0.4) == bearer

  squatting = Person { ..one_armed(0.0, energy), crouch: 0.6 }
  expect next_holder([squatting], 0.0, z: 0.51, top: 2.0) == bearer
  expect next_holder([squatting], 0.0, z: 0.49, top: 2.0) is none
  expect next_holder([squatting], 0.0, z: 0.49, rise: -0.4, top: 2.0) == bearer
}

test "a hand is done with a body whose middle is under 1.1 m, unless its spot is sinking" {
  person = one_armed(0.0, each(0.0, 1.0))
  expect next_holder([person], 0.0, z: 1.11) == bearer
  expect next_holder([person], 0.0, z: 1.09) is none
  expect next_holder([person], 0.0, z: 1.09, rise: -0.4) == bearer
  expect next_holder([person], 0.0, z: 1.6, top: 0.5) is none
}

test "a surfer is passed over a mattress or a sofa that's lying on the floor" {
  kind = each(Kind.mattress, Kind.sofa)
  var show = dropped_on(turnout.audience(1), :surfer, 2.0)
  show.add(kind, shapes.build(kind, Vector { x: 6.0, y: 3.2, z: 0.2 }))
  expect_arrivals(edit show, 1, 18.0, may_touch_floor: true)
}

test "people let go of a mattress that has got down between them, and don't prop it up for good" {
  var show = Show(turnout.audience(1))
  place = Vector { x: 6.0, y: each(0.6, 3.0), z: 1.0 }
  show.add(:mattress, shapes.build(:mattress, place, velocity: Vector { z: -6.0 }))
  run(edit show, 20.0)
  expect show.crowd.grips.spots.is_empty() and is_on_floor(show.things[0])
}

test "a palm stays on its spot for as long as that's in reach, however fast it moves" (
  speed: (i8, i8, i8),
) {
  // This is up to 32 m/s each way, which is faster than any throw.
  velocity = any_velocity(speed, 32.0)
  var body = Body([Ball(Vector { z: 1.7 }, velocity, 0.1)], [], 2.0)
  var person = one_armed(0.0, 1.0)
  person.arms[0].palm = body.balls[0].underside()
  while person.can_reach(:left, body.balls[0].underside()) {
    work(edit person, :left, body, 0, Job { handling: :passing, center_height: 1.7, course: none })
    expect person.arm(:left).palm.distance_to(body.balls[0].underside()) < 0.01
    body.advance([], hall.bounds)
  }
}
