import random
import ./fallen
import ./helpers {
  Landing, any_angle, between, center, dropped_on, expect_arrivals, fallen_among, grab, hang,
  is_on_floor, land, lay, reliefs_since, run, run_until, thinned_to, with_a_hole,
}
import ./show { Show }
import ./turnout { audience }
import ./shapes { Kind }

// Runs until the surfer's center is 1.5 m up, which has to be within `seconds` of the show's start.
fn expect_up_within(edit show: Show, seconds: F64) {
  run_until(edit show, seconds - show.seconds(), now => center(now).z >= 1.5)
  expect center(show).z >= 1.5
}

test "a surfer on the floor is lifted to 1.5 m and rides on to the stage, and the helpers go home" {
  var show = fallen_among(audience(1))
  run_until(edit show, 12.0, now => center(now).z >= 1.49)
  expect show.crowd.is_helping(0)
  expect_up_within(edit show, 12.0)
  expect not show.crowd.is_helping(0) and show.crowd.rescues.helpers.is_empty()
  expect_arrivals(edit show, 1, 20.0, may_touch_floor: true)
  expect show.crowd.people.all(person => person.feet.distance_to(person.home) < 0.02)
}

test "with Help up off, a surfer is still on the floor after 30 s" {
  var show = fallen_among(audience(1))
  show.crowd.helps_up = false
  run(edit show, 30.0)
  expect center(show).distance_to(Vector { x: 4.0, y: 3.25, z: 0.11 }) < 0.01
}

test "a surfer in a thin patch stays down until it's filled in, and then reaches the stage" {
  var show = fallen_among(audience(1, turnout: :thin_patches), x: 7.0)
  for _ in 0..60 {
    run(edit show, 0.5)
    expect center(show).z < 0.2
  }

  show.crowd.recast(audience(1))
  expect_up_within(edit show, 42.0)
  expect_arrivals(edit show, 1, 20.0, may_touch_floor: true)
}

test "14 people are enough to lift a surfer, even if they're children" {
  scale = each(1.0, 0.74)
  people = audience(each(1, 2, 3)).map(person => Person(person.height * scale, person.home))
  var show = fallen_among(thinned_to(14, people))
  expect_up_within(edit show, 12.0)
}

test "helpers squat beside the surfer to take hold, tire, and are standing by the end" {
  var show = fallen_among(audience(1))
  run(edit show, 2.7)
  team = show.crowd.rescues.helpers.keys()
  expect show.crowd.grips.spots.size >= 12
  for hand, _ in show.crowd.grips.spots {
    helper = show.crowd.people[hand.person]
    expect team.has(hand.person) and helper.collar().z < helper.height * 0.5
    expect helper.facing.dot(helper.gaze) > 0.0 and helper.arm(hand.side).palm.z > -0.02
  }

  expect_up_within(edit show, 12.0)
  expect team.all(i => show.crowd.people[i].crouch < 0.1)
  expect team.count(i => not show.crowd.people[i].arm(:left).is_fresh()) >= 4
}

test "a helper's tired arm is relieved by a fresh one" {
  // Only the crowd moves, so the lift goes on for long enough.
  show = fallen_among(audience(1))
  var crowd = show.crowd, reliefs = 0
  for _ in 0..240 * 10 {
    before = crowd.grips
    crowd.tick(show.things, none, Map())
    reliefs += reliefs_since(before, crowd, show.things).size
  }

  expect reliefs >= 3
}

test "in a bouncing crowd, helpers who have hold keep their feet on the floor while others jump" {
  var show = Show(audience(1)), jumpers = 0
  show.crowd.is_bouncing = true
  run(edit show, each(1.0, 1.1, 1.2, 1.3))
  lay(edit show, :surfer, 4.0, 3.25)
  run(edit show, 2.1)
  while show.crowd.is_helping(0) {
    for hand, _ in show.crowd.grips.spots { expect show.crowd.people[hand.person].feet.z == 0.0 }
    jumpers = max(jumpers, show.crowd.people.count(person => person.feet.z > 0.05))
    show.tick()
  }

  expect center(show).z >= 1.5 and jumpers > 100
}

test "someone who is carrying one thing isn't called away to help another" {
  var show = fallen_among(audience(1))
  run(edit show, 1.0)
  show.add(:sofa, shapes.build(:sofa, Vector { x: 3.4, y: 4.4, z: 2.4 }))
  run(edit show, 1.1)
  expect show.crowd.is_helping(0) and show.crowd.grips.spots.any((_, spot) => spot.thing == 1)
  while show.crowd.is_helping(0) {
    for hand, spot in show.crowd.grips.spots {
      expect show.crowd.rescues.helpers.has(hand.person) == (spot.thing == 0)
    }

    show.tick()
  }
}

type Stop = switch_off | one_leaves

test "when help stops early, the surfer is eased to the floor, and the helpers let go and go back" {
  (stop, height) = (each(Stop.all), each(0.15, 0.6, 1.2, 1.45))
  people = if stop == :one_leaves { thinned_to(14, audience(1)) } else { audience(1) }
  var show = fallen_among(people)
  run(edit show, 2.0)
  run_until(edit show, 10.0, now => center(now).z >= height)
  expect show.crowd.is_helping(0)
  match stop {
    :switch_off => show.crowd.helps_up = false
    :one_leaves => show.crowd.recast(thinned_to(13, audience(1)))
  }

  for _ in 0..240 * 4 {
    show.tick()
    expect not show.crowd.is_helping(0) and center(show).z < height + 0.05
    expect show.things[0].body.velocity().z > -1.0
  }

  expect center(show).z < 0.15 and show.crowd.grips.spots.is_empty()
  run(edit show, 6.0)
  expect show.crowd.rescues.helpers.is_empty() and center(show).z < 0.15

  // The surfer is lying on some people's places.
  for person in show.crowd.people {
    is_clear =
      show.things[0].body.balls.all(ball => (ball.place() - person.home).flat().length() > 0.6)
    expect person.crouch < 0.1 and (not is_clear or person.feet.distance_to(person.home) < 0.05)
  }

  show.crowd.helps_up = true
  show.crowd.recast(people)
  expect_up_within(edit show, show.seconds() + 10.0)
}

test "a surfer lets go of a grounded ride and is lifted off, and the ride stays on the floor" {
  set_time_limit(2m)
  var show = Show(audience(1))
  lay(edit show, :surfer, 4.0, 3.15, z: 0.35)
  lay(edit show, each(Kind.mattress, Kind.sofa), 4.0, 3.25)
  run(edit show, 1.5)
  expect show.is_clinging(0, 1)
  expect_up_within(edit show, 12.0)
  expect_arrivals(edit show, 1, 20.0, may_touch_floor: true)
  run(edit show, 60.0 - show.seconds())
  expect is_on_floor(show.things[1]) and show.arrivals == 1
  expect center(show, id: 1).distance_to(Vector { x: 4.0, y: 3.25, z: 0.2 }) < 0.2
}

// A mattress or a sofa, whose number is 0, on the floor at (5, 3.25) with nobody within 2 m.
fn grounded_in_a_hole(kind: Kind) -> Show {
  var show = Show(with_a_hole(2.0))
  lay(edit show, kind, 5.0, 3.25)
  show
}

// Fills the crowd in, and expects thing 1 to reach the stage without thing 0.
fn expect_to_be_helped_off(edit show: Show) {
  show.crowd.recast(audience(1))
  expect_arrivals(edit show, 1, 60.0, may_touch_floor: true)
  expect show.things[1].has_arrived
  expect is_on_floor(show.things[0]) and center(show).distance_to(Vector { x: 5.0, y: 3.25 }) < 1.0
}

test "a surfer who lands hard on a grounded mattress is helped off, and it stays where it lay" {
  set_time_limit(3m)
  var show = grounded_in_a_hole(:mattress)
  (height, turn) = (each(5.0, 5.7, 6.4), F64(each(0..16)))
  off = Vector { x: turn * 0.02 }.turned(turn)
  lay(edit show, :surfer, 5.0 + off.x, 3.25 + off.y, z: height - 0.2, angle: turn * 0.393)
  run(edit show, 3.0)
  expect_to_be_helped_off(edit show)
}

test "however a surfer lands on a grounded ride, they're helped off it" (
  is_sofa: Bool,
  landing: Landing,
) {
  set_time_limit(3m)
  var show = grounded_in_a_hole(if is_sofa { :sofa } else { :mattress })
  land(edit show, landing)
  expect_to_be_helped_off(edit show)
}

test "a surfer under a mattress or a sofa gets no help until it's moved" {
  var show = fallen_among(audience(1))
  lay(edit show, each(Kind.mattress, Kind.sofa), 4.0, 3.25, z: 0.3)
  for _ in 0..2400 {
    show.tick()
    expect show.crowd.rescues.helpers.is_empty()
  }

  grab(edit show, 1, 9, Vector { x: 4.0, y: 3.25, z: 5.0 })
  expect_up_within(edit show, 20.0)
}

test "help stops if a mattress comes down on the surfer, so the crowd doesn't pick that up" {
  var show = fallen_among(audience(1))
  run(edit show, 2.6)
  lay(edit show, :mattress, 4.0, 3.25, z: 0.5)
  run(edit show, 0.5)
  expect not show.crowd.is_helping(0)
  run(edit show, 8.0)
  expect center(show).z < 0.2 and center(show, id: 1).z < 0.5 and show.crowd.grips.spots.is_empty()
}

// Drops some surfers on one place of an empty floor, and then lets the crowd in.
fn pile_of(count: Int, seed: Int) -> Show {
  var rng = random.new(seed), empty = Show([]), show = Show(audience(1))
  for _ in 0..count {
    (x, y) = (4.0 + rng.normal() * 0.2, 3.25 + rng.normal() * 0.2)
    lay(edit empty, :surfer, x, y, z: 0.6, angle: rng.float() * 6.3)
    run(edit empty, 0.7)
  }

  for _, thing in empty.things { show.add(:surfer, thing.body) }
  show
}

test "in a pile, the top goes first, though there are people enough for two" {
  var show = fallen_among(audience(1))
  run(edit show, 1.0)
  lay(edit show, :surfer, 4.0, 3.25, z: 0.3, angle: 1.5)

  // The lower one has been down for longer.
  run(edit show, 1.9)
  expect show.crowd.rescues.helpers.is_empty()
  run(edit show, 0.5)
  expect show.crowd.is_helping(1) and not show.crowd.is_helping(0)
  expect_up_within(edit show, 12.0)
}

test "nobody waits for a surfer on top of them who is pinned" {
  var show = fallen_among(audience(1))
  lay(edit show, :surfer, 5.3, 3.25, z: 0.25)
  lay(edit show, :sofa, 6.1, 3.25, z: 0.6, angle: 1.57)
  run(edit show, 1.9)
  expect fallen.lies_on(show.things[1].body, show.things[0].body)
  expect fallen.is_pinned(show.things[1], show.things)
  run(edit show, 0.6)
  expect show.crowd.is_helping(0)
}

test "everyone in a tangled pile of eight gets to the stage" {
  set_time_limit(5m)
  var show = pile_of(8, each(1, 2, 3))
  expect_arrivals(edit show, 8, 90.0, may_touch_floor: true)
}

// A surfer who hangs from a drag by one ball, a meter or more inside the crowd's edges, lands in a
// heap.
data Fall { along: u8, across: u8, turn: u8, held_by: u8?, seed: u8 }

test "however a lone surfer lands in a sold-out crowd, they're up within 12 s of going down" (
  fall: Fall,
) {
  set_time_limit(3m)
  var empty = Show([]), show = Show(audience(Int(fall.seed)))
  (x, y) = (between(fall.along, 1.0, 11.4), between(fall.across, 1.0, 5.5))
  lay(edit empty, :surfer, x, y, z: 1.5, angle: any_angle(fall.turn))
  if fall.held_by is some(pick) { hang(edit empty, pick, 1.0, place => place.at_height(2.4)) }
  while center(empty).z >= 1.1 { empty.tick() }
  show.add(:surfer, empty.things[0].body)
  expect_up_within(edit show, 12.0)
}

test "the crowd bears each kind of thing over a surfer who is being helped up, and both arrive" {
  set_time_limit(3m)
  var show = dropped_on(audience(1), each(Kind.all), 3.0)
  run(edit show, each(0.5, 1.5, 2.5, 3.5))
  lay(edit show, :surfer, 7.5, 3.25)
  while show.arrivals < 2 and show.seconds() < 30.0 {
    show.tick()
    expect not (show.things.get(0) is some(carried) and is_on_floor(carried))
  }

  expect show.arrivals == 2
}
