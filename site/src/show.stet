// The whole simulation. It knows nothing about the page.
import ./ball { tick_seconds }
import ./body { Body, Push }
import ./contacts
import ./crowd { Crowd }
import ./hall
import ./person { Person }
import ./pulling { Pull }
import ./shapes { Kind }
import ./thing { Thing, Things, seconds_of_fame }

pub const most_things = 8

pub type Show {
  pub crowd: Crowd,
  pub readonly things: Things = Map(),
  pub readonly arrivals: Int = 0,  // How many things have reached the stage.
  pub pull: Pull? = none,
  next_id: Int = 0,
}

pub fn Show.new(take people: List<Person>) -> Show { Show { crowd: Crowd(people) } }

pub fn Show.seconds(self) -> F64 { @crowd.seconds() }

// If the hall is full, the oldest thing makes way. Returns the new one's number.
pub fn Show.add(edit self, kind: Kind, take body: Body) -> ignorable Int {
  if @things.size >= most_things {
    oldest = @things.key_at(0)
    @things.retain((id, _) => id != oldest)
  }

  @things[@next_id] = Thing { kind, body }
  @next_id += 1
  @next_id - 1
}

pub fn Show.is_pulled(self, id: Int) -> Bool { @pull is some(pull) and pull.spot.thing == id }

pub fn Show.clear(edit self) { @things.clear() }

pub fn Show.tick(edit self) {
  @move_things()
  @run_stage()
  @crowd.tick(@things)
}

// All of the pushes are worked out before anything moves, so the order of the things doesn't
// matter.
fn Show.move_things(edit self) {
  pushes = Map.of(@things.keys(), id => (id, @pushes_on(id, @things[id])))
  for id, edit thing in @things { thing.body.advance(pushes[id]) }
}

fn Show.pushes_on(self, id: Int, thing: Thing) -> List<Push> {
  body = thing.body
  var pushes = @crowd.pushes_on(id, body) + hall.pushes_on(body)
  if @pull is some(pull) { pushes.append(pull.pushes_on(id, body)) }
  for other_id, other in @things {
    if other_id == id { continue }
    pushes.append(contacts.pushes_on(body, other.body))
    if @is_clinging(id, other_id) or @is_clinging(other_id, id) {
      pushes.append(contacts.clinging(thing, other))
    }
  }

  pushes
}

// A surfer lets go of their ride when the player picks them up.
pub fn Show.is_clinging(self, rider: Int, ride: Int) -> Bool {
  not @is_pulled(rider) and contacts.is_riding(@things[rider], @things[ride])
}

// Counts each thing as it arrives on the stage, and clears it away a little later.
fn Show.run_stage(edit self) {
  pulled = @pull?.spot.thing
  for id, edit thing in @things {
    has_landed = thing.is_on_stage() and pulled != id
    thing.age += tick_seconds
    thing.seconds_on_stage = if has_landed { thing.seconds_on_stage + tick_seconds } else { 0.0 }
    if has_landed and not thing.has_arrived {
      thing.has_arrived = true
      @arrivals += 1
    }
  }

  @things.retain((_, thing) => thing.seconds_on_stage < seconds_of_fame)
}
