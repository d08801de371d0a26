import ./ball { ticks_per_second }
import ./person { Person }
import ./shapes { Kind }
import ./show { Show }
import ./thing { Thing }
import ./vector { Vector }

pub fn run(edit show: Show, seconds: F64) {
  for _ in 0..(seconds * F64(ticks_per_second)).to_int_clamped() { show.tick() }
}

// A show in which one thing, whose number is 0, has just been let go above these people.
pub fn dropped_on(take people: List<Person>, kind: Kind, x: F64) -> Show {
  var show = Show(people)
  show.add(kind, shapes.build(kind, Vector { x, y: 3.2, z: 2.8 }, angle: 0.3))
  show
}

pub fn center(show: Show, id: Int = 0) -> Vector { show.things[id].body.center() }

pub fn is_on_floor(thing: Thing) -> Bool { thing.body.balls.any(ball => ball.underside().z < 0.03) }

// Like `run`, but fails if any part of anything comes down to the floor.
pub fn run_aloft(edit show: Show, seconds: F64) {
  for _ in 0..(seconds * F64(ticks_per_second)).to_int_clamped() {
    show.tick()
    expect not show.things.any((_, thing) => is_on_floor(thing))
  }
}
