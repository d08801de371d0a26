// A surfer who is lying on a mattress or a sofa, and how they hold on to it.
part of show

fn is_riding(rider: Thing, ride: Thing) -> Bool {
  if rider.kind != :surfer or ride.kind == :surfer { return false }
  offset = rider.body.center() - ride.body.center()
  offset.z > 0.0 and offset.flat().length() < 0.8 and are_in_contact(rider.body, ride.body)
}

// What a surfer is lying on, whether or not they're holding on to it.
fn ride_under(rider: Int, things: Things) -> Int? {
  things.keys().first_where(ride => is_riding(things[rider], things[ride]))
}

// A surfer lets go of their ride when the player or the crowd picks them up, though they go on
// lying on it until they've been lifted clear.
pub fn Show.is_clinging(self, rider: Int, ride: Int) -> Bool {
  not @is_picked_up(rider) and is_riding(@things[rider], @things[ride])
}

// The ride that a surfer is holding on to, which is the one that the player is told of.
pub fn Show.ride_of(self, rider: Int) -> Int? {
  if @is_picked_up(rider) { none } else { ride_under(rider, @things) }
}

// A surfer hangs on to what they're riding, or they'd soon be shaken off. This is the pull on
// either one of the two, and it's level, so it holds nothing up.
fn clinging(thing: Thing, other: Thing) -> List<Push> {
  claim every push in result { push.nudge.z == 0 }

  // Over a long wait, a looser grip lets the rider creep to one side, and tip the ride.
  grip = if thing.is_asked_to_wait() or other.is_asked_to_wait() { 1500.0 } else { 500.0 }
  newtons = (other.body.center() - thing.body.center()) * grip
  nudge = Microns.level(newtons * (tick_seconds * tick_seconds / thing.kind.kilograms))
  List.filled_by(thing.body.balls.size, ball => Push { ball, nudge })
}
