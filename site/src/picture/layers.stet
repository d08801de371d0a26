// The order in which to paint things, so that the near ones cover the far ones.
import ./band { Musician }
import ../camera { Camera }
import ../hall
import ../person { Person }
import ../rescues { lifted_height }
import ../show { Show }
import ../thing { Things }
import ../vector { Vector, up }

pub type Piece = stage | musician(Musician) | person(Size) | thing(Int) | near_half_of_sofa(Int)

// A higher `order` is painted later.
data Layer { piece: Piece, order: F64 }

pub fn back_to_front(show: Show, camera: Camera) -> List<Piece> {
  var layers = layers_of_things(show.things, camera)
  layers.push(Layer { piece: :stage, order: stage_order(camera) - 500.0 })
  for musician in Musician.all {
    order = nearness(musician.place(), camera) + stage_order(camera)
    layers.push(Layer { piece: :musician(musician), order })
  }

  for i, person in show.crowd.people {
    if person.is_here and camera.sees(person.feet + up, 1.6) {
      layers.push(Layer { piece: :person(i), order: nearness(person.feet, camera) })
    }
  }

  layers.sort_by(layer => layer.order)
  layers.map(layer => layer.piece)
}

// An onlooker who stands between the camera and a lift fades, or they'd hide the squatting helpers.
pub fn opacity_of(person: Person, show: Show, camera: Camera) -> F64 {
  var fade = 0.0
  for id, rescue in show.crowd.rescues.surfers {
    ticks = match rescue.phase {
      :unaided => continue
      :lifting(_, ticks) => ticks
      :easing(_) => ticks_to_fade
    }

    center = (show.things.get(id) else continue).body.center()
    (offset, outward) = ((person.feet - center).flat(), (camera.eye - center).flat().unit())
    is_in_the_way = 0.0 < offset.dot(outward) < 2.6 and offset.cross(outward).length() < 1.4
    if is_in_the_way and not person.intent.is_helping {
      // They fade as the lift begins, and are back over its last third of a meter.
      (begun, left) = (F64(ticks) / F64(ticks_to_fade), (lifted_height - center.z) * 3.0)
      fade = max(fade, min(min(begun, left), 1.0))
    }
  }

  1.0 - fade * 0.9
}

const ticks_to_fade = 60

fn nearness(place: Vector, camera: Camera) -> F64 { -(place - camera.eye).flat().length() }

// The stage is painted before the crowd or after it, by which side of its edge the camera is on.
fn stage_order(camera: Camera) -> F64 {
  if camera.eye.x > hall.stage_edge { 1000.0 } else { 0.0 }
}

// The camera looks down, so being high counts as being near. That puts a surfer over the hands
// that hold them.
fn order_of_thing(center: Vector, camera: Camera) -> F64 {
  height = center.z - hall.ground_under(center)
  order = nearness(center, camera) + max(height - 0.6, 0.0) * 2.0
  if center.z > hall.stage_height { order + stage_order(camera) } else { order }
}

// A thing also comes after whatever it's lying on.
fn layers_of_things(things: Things, camera: Camera) -> List<Layer> {
  var layers = List<Layer>(), lower = List<(Vector, F64)>()
  for id in things.keys().sorted_by(id => things[id].body.center().z) {
    center = things[id].body.center()
    var order = order_of_thing(center, camera)
    for (other, other_order) in lower {
      if center.distance_to(other) < 1.0 { order = other_order + 0.01 }
    }

    lower.push((center, order))
    layers.push(Layer { piece: :thing(id), order })
    if things[id].kind == :sofa {
      layers.push(Layer { piece: :near_half_of_sofa(id), order: order + 0.1 })
    }
  }

  layers
}
