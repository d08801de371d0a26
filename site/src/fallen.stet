// What can be told about a fallen surfer by looking. rescues.stet decides what's done about it.
import ./effort
import ./person { Person }
import ./thing { Thing }
import ./vector { Vector }

// Such a surfer is down, unless somebody is holding them.
pub fn is_low_surfer(thing: Thing) -> Bool {
  thing.kind == :surfer and effort.is_lowering(thing.body.center().z) and not thing.is_on_stage()
}

// It goes by where someone usually stands, since people step back from whatever falls among them.
pub fn is_neighbor(person: Person, place: Vector) -> Bool {
  person.is_here and (person.home - place).flat().length() <= 1.5
}

pub fn has_enough_neighbors(people: [Person], place: Vector) -> Bool {
  people.count(person => is_neighbor(person, place)) >= 14
}
