// Paints a whole frame.
import browser
import math
import ./band
import ./easel { Easel }
import ./effects
import ./furniture
import ./layers
import ./looks
import ./people
import ./surfer
import ./venue
import ../crowd { brush_radius }
import ../dancing { beats_per_second }
import ../hall
import ../show { Show }
import ../thing { Thing, seconds_of_fame }
import ../vector { Vector }

pub fn paint(easel: Easel, show: Show, brush: Vector?) {
  easel.pen.line_cap = :round
  easel.pen.line_join = :round
  beats = show.seconds() * beats_per_second
  venue.paint_room(easel, beats)
  spotlights = show.things.map((_, thing) => thing.body.center())
  effects.paint_beams(easel, beats, spotlights)
  house_lights = if show.crowd.is_bouncing { 0.54 } else { 0.38 }
  for piece in layers.back_to_front(show, easel.camera) {
    match piece {
      :stage => venue.paint_stage(easel)
      :musician(musician) => band.paint(easel, musician, beats)
      :person(i) => {
        person = show.crowd.people[i]
        light = light_at(person.feet, house_lights, spotlights)
        easel.pen.global_alpha = layers.opacity_of(person, show, easel.camera)
        people.paint(easel, person, looks.of(i), if person.intent.is_helping { 1.0 } else { light })
        easel.pen.global_alpha = 1
      }
      :thing(id) => paint_thing(easel, show.things[id], id, :far)
      :near_half_of_sofa(id) => paint_thing(easel, show.things[id], id, :near)
    }
  }

  for _, thing in show.things { effects.paint_confetti(easel, thing) }
  paint_pull(easel, show)
  if brush is some(place) { paint_brush(easel, place) }
}

fn paint_brush(easel: Easel, place: Vector) {
  ring =
    List.filled_by(41, i => place + Vector { x: brush_radius }.turned(F64(i) * math.tau / 40.0))
  easel.panel(ring, "#ffffff22")
  easel.limb(ring, 0.025, "#ffffff")
}

// The player's hand is a bead on the spot that it holds, on a string.
fn paint_pull(easel: Easel, show: Show) {
  pull = show.pull else return
  thing = show.things.get(pull.spot.thing) else return
  held = thing.body.balls[pull.spot.ball].place()
  easel.limb([held, pull.target], 0.025, "#ffffffb0")
  easel.ball(held, 0.11, "#ffffff70")
  easel.ball(held, 0.06, "#ffffff")
}

// A thing fades out as the stagehands clear it away.
fn paint_thing(easel: Easel, thing: Thing, id: Int, half: furniture.Half) {
  easel.pen.global_alpha = min((seconds_of_fame - thing.seconds_on_stage) * 3.0, 1.0)
  match thing.kind {
    :surfer => surfer.paint(easel, thing.body, id)
    :mattress => furniture.paint_mattress(easel, thing.body)
    :sofa => furniture.paint_sofa(easel, thing.body, half)
  }

  easel.pen.global_alpha = 1
}

// The hall is dim, apart from the glow of the stage and a spotlight on each thing.
fn light_at(place: Vector, house_lights: F64, spotlights: [Vector]) -> F64 {
  var light = house_lights + 0.4 * max(1.0 - (hall.stage_edge - place.x) / 5.0, 0.0)
  for spotlight in spotlights {
    light = max(light, min(1.15 - (spotlight - place).flat().length() * 0.25, 0.85))
  }

  light
}
