// Who has come to the show, and where they stand.
import random
import ./hall
import ./person { Person }
import ./vector { Vector }

pub table Turnout | label: Str {
  sold_out        | "Sold out"
  school_trip     | "School trip"
  thin_patches    | "Thin patches"
}

const rows = 25
const columns = 13

// People stand in loose, staggered rows, from the back wall to the stage. With one seed, each
// turnout has the same people in the same places, and only changes their heights or leaves them
// out.
pub fn audience(seed: Int, turnout: Turnout = :sold_out) -> List<Person> {
  var rng = random.new(seed), people = List<Person>()
  for row in 0..rows {
    for column in 0..columns {
      x = (F64(row) + 0.2 + 0.4 * rng.float()) * hall.stage_edge / F64(rows)
      y = (F64(column) + 0.05 + 0.5 * F64(row % 2) + 0.4 * rng.float()) * hall.width / F64(columns)
      height = (1.71 + 0.075 * rng.normal()).clamp(1.5, 1.95)
      people.push(cast(turnout, height, Vector { x, y }, rng.float()))
    }
  }

  people
}

fn cast(turnout: Turnout, height: F64, feet: Vector, keenness: F64) -> Person {
  // This is 1 across the middle of the hall, and falls to 0 toward each end.
  middleness = (2.3 - (feet.x - 7.0).abs() * 0.9).clamp(0.0, 1.0)
  shrink = if turnout == :school_trip { 0.26 * middleness } else { 0.0 }
  is_here = turnout != :thin_patches or keenness >= 0.8 * middleness
  Person { ..Person(height * (1.0 - shrink), feet, keenness: keenness), is_here }
}
