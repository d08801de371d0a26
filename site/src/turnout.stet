// Who has come to the show, and where they stand.
import random
import ./hall
import ./person { Person }
import ./vector { Vector }

const rows = 25
const columns = 13

// People stand in loose, staggered rows, from the back wall to the stage.
pub fn audience(seed: Int) -> List<Person> {
  var rng = random.new(seed), people = List<Person>()
  for row in 0..rows {
    for column in 0..columns {
      x = (F64(row) + 0.2 + 0.4 * rng.float()) * hall.stage_edge / F64(rows)
      y = (F64(column) + 0.05 + 0.5 * F64(row % 2) + 0.4 * rng.float()) * hall.width / F64(columns)
      height = (1.71 + 0.075 * rng.normal()).clamp(1.5, 1.95)
      people.push(Person(height, Vector { x, y }, keenness: rng.float()))
    }
  }

  people
}
