// Paints a whole frame, from back to front.
import browser
import ./easel { Easel }
import ./looks
import ./people
import ./venue
import ../hall
import ../show { Show }
import ../vector { Vector, up }

type Piece = person(Size) | stage

data Layer { piece: Piece, order: F64 }

pub fn paint(easel: Easel, show: Show) {
  easel.pen.line_cap = :round
  easel.pen.line_join = :round
  venue.paint_floor(easel)
  for layer in layers(easel, show) {
    match layer.piece {
      :person(i) => people.paint(easel, show.crowd.people[i], looks.of(i))
      :stage => venue.paint_stage(easel)
    }
  }
}

fn layers(easel: Easel, show: Show) -> List<Layer> {
  var found: List<Layer> = [Layer { piece: :stage, order: stage_order(easel) - 500.0 }]
  for i, person in show.crowd.people {
    if person.is_here and easel.camera.sees(person.feet + up, 1.6) {
      found.push(Layer { piece: :person(i), order: order_at(easel, person.feet.flat()) })
    }
  }

  found.sort_by(layer => layer.order)
  found
}

// The stage and all that's on it are painted either before the crowd or after it, by which side of
// its edge the camera is on.
fn stage_order(easel: Easel) -> F64 {
  if easel.camera.eye.x > hall.stage_edge { 1000.0 } else { -1000.0 }
}

fn order_at(easel: Easel, place: Vector) -> F64 {
  (if place.x > hall.stage_edge { stage_order(easel) } else { 0.0 }) - easel.camera.depth(place)
}
