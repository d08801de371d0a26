import ./ball { ticks_per_second }
import ./person { Person }
import ./shapes { Kind }
import ./show { Show }
import ./thing { Thing }
import ./vector { Vector }

pub fn run(edit show: Show, seconds: F64) {
  for _ in 0..(seconds * F64(ticks_per_second)).to_int_clamped() { show.tick() }
}

// A show in which one thing, whose number is 0, has just been let go above these people.
pub fn dropped_on(take people: List<Person>, kind: Kind, x: F64) -> Show {
  var show = Show(people)
  show.add(kind, shapes.build(kind, Vector { x, y: 3.2, z: 2.8 }, angle: 0.3))
  show
}

// Lays a thing down with its center over a place, and its underside about `z` above the floor.
pub fn lay(
  edit show: Show,
  kind: Kind,
  x: F64,
  y: F64,
  z: F64 = 0.0,
  angle: F64 = 0.0,
) -> ignorable Int {
  offset = shapes.build(kind, Vector {}, angle: angle).center().flat()
  show.add(kind, shapes.build(kind, Vector { x, y, z: z + 0.2 } - offset, angle: angle))
}

// A show in which a surfer, whose number is 0, has just been laid on the floor among these people.
pub fn fallen_among(take people: List<Person>, x: F64 = 4.0, y: F64 = 3.25) -> Show {
  var show = Show(people)
  lay(edit show, :surfer, x, y)
  show
}

// These people, with all but `count` of those whose places are within 1.5 m of (4, 3.25) sent away.
pub fn thinned_to(count: Int, take people: List<Person>) -> List<Person> {
  var left = 0
  for edit person in people {
    if (person.home.x - 4.0).hypot(person.home.y - 3.25) > 1.5 { continue }
    person.is_here = left < count
    left += 1
  }

  people
}

pub fn center(show: Show, id: Int = 0) -> Vector { show.things[id].body.center() }

pub fn is_on_floor(thing: Thing) -> Bool { thing.body.balls.any(ball => ball.underside().z < 0.03) }

// Like `run`, but fails if any part of anything comes down to the floor.
pub fn run_aloft(edit show: Show, seconds: F64) {
  for _ in 0..(seconds * F64(ticks_per_second)).to_int_clamped() {
    show.tick()
    expect not show.things.any((_, thing) => is_on_floor(thing))
  }
}

// Whoever is helping one surfer has no hand on anything else.
pub fn expect_nobody_to_help_two(show: Show) {
  for hand, spot in show.crowd.grips.spots {
    expect (show.crowd.rescues.helpers.get(hand.person) else spot.thing) == spot.thing
  }
}

// The things that have been asked to wait themselves, which leaves out their riders.
pub fn waiters(show: Show) -> List<Int> {
  show.things.filter((_, thing) => thing.waits_at is not none).keys()
}
