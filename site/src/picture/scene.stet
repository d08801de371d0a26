// Paints a whole frame.
import browser
import math
import ./easel { Easel }
import ./furniture
import ./layers
import ./looks
import ./people
import ./surfer
import ./venue
import ../crowd { brush_radius }
import ../hall
import ../show { Show }
import ../vector { Vector }

pub fn paint(easel: Easel, show: Show, brush: Vector?) {
  easel.pen.line_cap = :round
  easel.pen.line_join = :round
  venue.paint_floor(easel)
  spotlights = show.things.map((_, thing) => thing.body.center())
  for piece in layers.back_to_front(show, easel.camera) {
    match piece {
      :stage => venue.paint_stage(easel)
      :person(i) => {
        person = show.crowd.people[i]
        people.paint(easel, person, looks.of(i), light_at(person.feet, spotlights))
      }
      :thing(id) => paint_thing(easel, show, id)
      :near_half_of_sofa(id) => furniture.paint_sofa(easel, show.things[id].body, :near)
    }
  }

  paint_pull(easel, show)
  if brush is some(place) { paint_brush(easel, place) }
}

fn paint_brush(easel: Easel, place: Vector) {
  ring =
    List.filled_by(41, i => place + Vector { x: brush_radius }.turned(F64(i) * math.tau / 40.0))
  easel.panel(ring, "#ffffff22")
  easel.limb(ring, 0.025, "#ffffff")
}

// The player's hand is a bead on the spot that it holds, on a string.
fn paint_pull(easel: Easel, show: Show) {
  pull = show.pull else return
  thing = show.things.get(pull.spot.thing) else return
  held = thing.body.balls[pull.spot.ball].place()
  easel.limb([held, pull.target], 0.025, "#ffffffb0")
  easel.ball(held, 0.11, "#ffffff70")
  easel.ball(held, 0.06, "#ffffff")
}

fn paint_thing(easel: Easel, show: Show, id: Int) {
  thing = show.things[id]
  match thing.kind {
    :surfer => surfer.paint(easel, thing.body, id)
    :mattress => furniture.paint_mattress(easel, thing.body)
    :sofa => furniture.paint_sofa(easel, thing.body, :far)
  }
}

// The hall is dim, apart from the glow of the stage and a spotlight on each thing.
fn light_at(place: Vector, spotlights: [Vector]) -> F64 {
  var light = 0.36 + 0.4 * max(1.0 - (hall.stage_edge - place.x) / 5.0, 0.0)
  for spotlight in spotlights {
    light = max(light, min(1.15 - (spotlight - place).flat().length() * 0.25, 0.85))
  }

  light
}
