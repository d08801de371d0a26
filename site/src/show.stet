// The whole simulation. It knows nothing about the page.
import ./ball { Microns, tick_seconds }
import ./body { Body, Push, are_level, fell_freely, has_coasted, lift, lift_between }
import ./contacts { Bump, are_in_contact }
import ./crowd { Crowd }
import ./effort { passing_speed }
import ./hall
import ./heap { fell_together, stands_alone, was_only_bumped }
import ./person { Person }
import ./pulling { Pull }
import ./shapes { Kind }
import ./thing { Thing, Things, seconds_of_fame }
import ./vector { Vector }

part show/making_way, show/stage
part show/moving, show/falling, show/slipping
part show/riding, show/waiting

pub const most_things = 8

pub type Show {
  pub crowd: Crowd,
  pub readonly things: Things = Map(),
  pub readonly arrivals: Int = 0,  // How many things have reached the stage, and not fallen off.
  pub pull: Pull? = none,
  next_id: Int = 0,
}
  claim @things.size <= most_things
  claim every id, _ in @things { id < @next_id }

pub fn Show.new(take people: List<Person>) -> Show { Show { crowd: Crowd(people) } }

pub fn Show.seconds(self) -> F64 { @crowd.seconds() }

pub fn Show.is_pulled(self, id: Int) -> Bool {
  // The claims on falling excuse what's pulled, so that has to be the one thing and no other.
  claim result == (@pull?.spot.thing == id)

  @pull is some(pull) and pull.spot.thing == id
}

// Whether the player or helpers are lifting a thing.
fn Show.is_picked_up(self, id: Int) -> Bool { @is_pulled(id) or @crowd.is_helping(id) }

pub fn Show.clear(edit self) {
  // What has made it stays in the count, even if it's still on the stage.
  claim @things.is_empty() and @arrivals == old @arrivals

  @things.clear()
}

pub fn Show.tick(edit self) {
  // Nothing stays aloft without hands or other objects supporting it.
  claim @let_the_unsupported_fall(old self)
  claim @let_heaps_fall(old self)

  // A surfer who is being lifted doesn't take along what they landed on.
  claim @let_nothing_hang(old self)

  // Those are about the things that are left, so a tick mustn't get around them by losing one.
  claim @has_lost_nothing(old self)

  // However hard a thing is dragged or hit, it doesn't go through a wall.
  claim @has_let_nothing_out(old self)

  // Nobody is left with a spot that they can't reach.
  claim @crowd.has_all_in_reach(@things)

  // Nobody drops a spot just for being tired, and only a fresh arm takes one.
  claim @crowd.has_held_on(old @crowd.grips, @things)
  claim @crowd.has_spared_the_tired(old @crowd.grips)

  // No help starts too soon or with too few people, and none goes on for what the player holds.
  claim @crowd.has_helped_rightly(old @crowd, @things, (old @pull)?.spot.thing)

  // Nothing starts to wait by itself, or has its place moved, and grabbing a thing ends its wait.
  claim @has_started_no_wait(old self) and @has_no_stray_wait()

  @move_things()
  @run_stage()
  @end_waits()
  pulled = @pull?.spot.thing
  @crowd.tick(@things, pulled, courses(@things, pulled))
}
