// The whole simulation. It knows nothing about the page.
import ./ball { tick_seconds }
import ./body { Body, Push }
import ./contacts
import ./crowd { Crowd }
import ./hall
import ./person { Person }
import ./shapes { Kind }
import ./thing { Thing, Things }

pub type Show {
  pub readonly crowd: Crowd,
  pub readonly things: Things = Map(),
  next_id: Int = 0,
  ticks: Int = 0,
}

pub fn Show.new(take people: List<Person>) -> Show { Show { crowd: Crowd(people) } }

pub fn Show.seconds(self) -> F64 { F64(@ticks) * tick_seconds }

pub fn Show.add(edit self, kind: Kind, take body: Body) -> ignorable Int {
  @things[@next_id] = Thing { kind, body }
  @next_id += 1
  @next_id - 1
}

pub fn Show.tick(edit self) {
  @move_things()
  @crowd.tick(@things)
  @ticks += 1
}

// All of the pushes are worked out before anything moves, so the order of the things doesn't
// matter.
fn Show.move_things(edit self) {
  pushes = Map.of(@things.keys(), id => (id, @pushes_on(id, @things[id].body)))
  for id, edit thing in @things { thing.body.advance(pushes[id]) }
}

fn Show.pushes_on(self, id: Int, body: Body) -> List<Push> {
  var pushes = @crowd.pushes_on(id, body) + hall.pushes_on(body)
  for other_id, other in @things {
    if other_id != id { pushes.append(contacts.pushes_on(body, other.body)) }
  }

  pushes
}
