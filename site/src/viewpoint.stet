// The places that the show can be watched from.
import ./camera { Shot }
import ./vector { Vector }

pub table Viewpoint | label: Str {
  close             | "Up close"
  hall              | "Whole hall"
  stage             | "From the stage"
}

// A tall screen looks along the hall, since it has no room to look across it. With nothing to
// follow, the close view pulls back.
pub fn Viewpoint.shot(self, subject: Vector?, is_tall: Bool) -> Shot {
  if self == :close and subject is some(place) { return close_to(place, is_tall) }
  match (self, is_tall) {
    (:stage, false) => Shot {
      target: middle(8.5, 2.0),
      turn: 1.5,
      tilt: 0.3,
      across: 10.5,
      down: 7.0,
    }
    (:stage, true) => Shot {
      target: middle(8.0, 1.8),
      turn: 1.57,
      tilt: 0.55,
      across: 7.5,
      down: 11.0,
    }
    (_, false) => Shot { target: middle(8.0, 2.2), turn: 0.2, tilt: 0.4, across: 19.0, down: 9.5 }
    (_, true) => Shot { target: middle(6.5, 1.8), turn: -1.5, tilt: 0.7, across: 10.4, down: 14.5 }
  }
}

fn middle(x: F64, z: F64) -> Vector { Vector { x, y: 3.25, z } }

// The camera leads the subject a little, and looks down more steeply to see one that's on the
// floor.
fn close_to(subject: Vector, is_tall: Bool) -> Shot {
  lowness = ((1.7 - subject.z) / 1.4).clamp(0.0, 1.0)
  x = if is_tall { min(subject.x + 0.5, 13.8) } else { (subject.x + 1.2).clamp(3.8, 11.6) }
  Shot {
    target: Vector { x, y: 1.6 + subject.y / 2.0, z: 2.2 - lowness },
    turn: if is_tall { 0.55 } else { 0.25 },
    tilt: (if is_tall { 0.45 } else { 0.36 }) + lowness * 0.45,
    across: if is_tall { 4.6 } else { 10.0 },
    down: 5.6,
  }
}
