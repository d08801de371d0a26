// The whole simulation. It knows nothing about the page.
import ./ball { tick_seconds }
import ./body { Body, Push, are_level, fell_freely, has_coasted, lift, lift_between }
import ./contacts { Bump }
import ./crowd { Crowd }
import ./hall
import ./heap { fell_together, stands_alone, was_only_bumped }
import ./person { Person }
import ./pulling { Pull }
import ./shapes { Kind }
import ./thing { Thing, Things, seconds_of_fame }
import ./waiting

part show/making_way, show/moving, show/falling, show/stage

pub const most_things = 8

pub type Show {
  pub crowd: Crowd,
  pub readonly things: Things = Map(),
  pub readonly arrivals: Int = 0,  // How many things have reached the stage, and not fallen off.
  pub pull: Pull? = none,
  next_id: Int = 0,
}
  claim @things.size <= most_things
  claim every id, _ in @things { id < @next_id }

pub fn Show.new(take people: List<Person>) -> Show { Show { crowd: Crowd(people) } }

pub fn Show.seconds(self) -> F64 { @crowd.seconds() }

pub fn Show.is_pulled(self, id: Int) -> Bool {
  // The claims on falling excuse what's pulled, so that has to be the one thing and no other.
  claim result == (@pull?.spot.thing == id)

  @pull is some(pull) and pull.spot.thing == id
}

// Whether the player or helpers are lifting a thing.
fn Show.is_picked_up(self, id: Int) -> Bool { @is_pulled(id) or @crowd.is_helping(id) }

pub fn Show.clear(edit self) {
  // What has made it stays in the count, even if it's still on the stage.
  claim @things.is_empty() and @arrivals == old @arrivals

  @things.clear()
}

// What Wait here acts on, and shows the state of, while the news is about `subject`.
fn Show.wait_target(self, subject: Int) -> Int {
  claim result == subject or contacts.is_riding(@things[subject], @things[result])

  @ride_of(subject) else subject
}

pub fn Show.is_waiting(self, subject: Int) -> Bool { @things[@wait_target(subject)].is_waiting() }

fn Show.can_wait(self, id: Int) -> Bool {
  thing = @things[id]
  not (thing.touches_floor() or thing.is_on_stage() or @is_picked_up(id) or @would_tip(id))
}

// Any nearer to the stage, the front row tires under a ride and its rider, and lets the ride tip.
const room_for_a_pair = 1.1

// This goes by the place to wait, since a ride that's stopped just in time drifts on a little.
fn Show.would_tip(self, id: Int) -> Bool {
  place = @things[id].waits_at else @things[id].body.center()
  place.x > hall.stage_edge - room_for_a_pair and @things.any((rider, _) => @is_clinging(rider, id))
}

// Whether two things are the same, apart from any wait.
spec fn is_same_but_for_wait(thing: Thing, was: Thing) -> Bool {
  identical(thing, Thing { ..was, waits_at: thing.waits_at })
}

pub fn Show.toggle_wait(edit self, subject: Int) {
  // A press switches the wait of just one thing, which is then to stay where it is now.
  spec target = (old self).wait_target(subject)
  spec is_allowed = (old self).can_wait(subject) and (old self).can_wait(target)
  claim @things.size == (old @things).size and every id, thing in @things {
    (old @things).get(id) is some(was)
      and is_same_but_for_wait(thing, was)
      and if id != target or not is_allowed {
        identical(thing.waits_at, was.waits_at)
      } else if was.waits_at is none {
        identical(thing.waits_at, some(was.body.center()))
      } else {
        thing.waits_at is none
      }
  }

  id = @wait_target(subject)
  if not @can_wait(subject) or not @can_wait(id) { return }
  @things[id].waits_at = if @things[id].is_waiting() { none } else { @things[id].body.center() }
}

// Nothing is left waiting where the button couldn't send it on. That includes a surfer who has got
// onto a ride, and would otherwise hold it back, and a ride by the stage that has gained a rider.
pub fn Show.end_waits(edit self) {
  claim identical(self, Show { ..old self, things: @things })
  claim every id, _ in old @things { @things.has(id) }
  claim every id, thing in @things {
    (old @things).get(id) is some(was)
      and is_same_but_for_wait(thing, was)
      and (thing.waits_at is none or identical(thing.waits_at, was.waits_at))
  }

  claim @has_no_stray_wait()

  over = @things.keys().filter(id => {
    @things[id].is_waiting() and (not @can_wait(id) or @ride_of(id) is not none)
  })

  for id, edit thing in @things {
    if over.has(id) { thing.waits_at = none }
  }
}

// Whether each thing that's waiting was already, and for the same place, in `before`.
spec fn Show.has_started_no_wait(self, before: Show) -> Bool {
  every id, thing in @things {
    thing.waits_at is none
      or (before.things.get(id) is some(was) and identical(thing.waits_at, was.waits_at))
  }
}

// Whether nothing is waiting in the player's hand, or on the stage.
spec fn Show.has_no_stray_wait(self) -> Bool {
  every id, thing in @things {
    thing.waits_at is none or (@pull?.spot.thing != id and not thing.is_on_stage())
  }
}

pub fn Show.tick(edit self) {
  // Nothing stays aloft without hands or other objects supporting it.
  claim @let_the_unsupported_fall(old self)
  claim @let_heaps_fall(old self)

  // A surfer who is being lifted doesn't take along what they landed on.
  claim @let_nothing_hang(old self)

  // Those are about the things that are left, so a tick mustn't get around them by losing one.
  claim @has_lost_nothing(old self)

  // However hard a thing is dragged or hit, it doesn't go through a wall.
  claim @has_let_nothing_out(old self)

  // Nobody is left with a spot that they can't reach.
  claim @crowd.has_all_in_reach(@things)

  // Nobody drops a spot just for being tired, and only a fresh arm takes one.
  claim @crowd.has_held_on(old @crowd.grips, @things)
  claim @crowd.has_spared_the_tired(old @crowd.grips)

  // No help starts too soon or with too few people, and none goes on for what the player holds.
  claim @crowd.has_helped_rightly(old @crowd, @things, (old @pull)?.spot.thing)

  // Nothing starts to wait by itself, or has its place moved, and grabbing a thing ends its wait.
  claim @has_started_no_wait(old self) and @has_no_stray_wait()

  @move_things()
  @run_stage()
  @end_waits()
  @crowd.tick(@things, @pull?.spot.thing)
}

fn Show.bumps(self) -> List<Bump> {
  claim every bump in result { bump.is_fair(@things) and not @is_snag(bump) }

  var bumps = contacts.bumps(@things)
  waiting.let_slide(edit bumps, @things)
  bumps.filter(bump => not @is_snag(bump))
}

// A hard landing can drive a limb in between the balls of a thing, or right through it. A bump that
// would have the thing hang from that limb is left out, so the limb slips free.
fn Show.is_snag(self, bump: Bump) -> Bool {
  (bump.on_first.nudge.z > 0 and @is_lifted_above(bump.second, bump.first))
    or (bump.on_second.nudge.z > 0 and @is_lifted_above(bump.first, bump.second))
}

fn Show.is_lifted_above(self, id: Int, other_id: Int) -> Bool {
  @things[id].kind == :surfer
    and @is_picked_up(id)
    and @things[id].body.center().z > @things[other_id].body.center().z
}

// A surfer lets go of their ride when the player or the crowd picks them up.
pub fn Show.is_clinging(self, rider: Int, ride: Int) -> Bool {
  not @is_picked_up(rider) and contacts.is_riding(@things[rider], @things[ride])
}

pub fn Show.ride_of(self, rider: Int) -> Int? {
  @things.keys().first_where(ride => @is_clinging(rider, ride))
}
