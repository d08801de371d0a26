// The whole simulation. It knows nothing about the page.
import ./ball { tick_seconds }
import ./body { Body, Push, are_level, fell_freely, has_coasted, lift, lift_between }
import ./contacts { Bump }
import ./crowd { Crowd }
import ./hall
import ./heap { fell_together, stands_alone, was_only_bumped }
import ./person { Person }
import ./pulling { Pull }
import ./shapes { Kind }
import ./thing { Thing, Things, seconds_of_fame }
import ./waiting

pub const most_things = 8

pub type Show {
  pub crowd: Crowd,
  pub readonly things: Things = Map(),
  pub readonly arrivals: Int = 0,  // How many things have reached the stage, and not fallen off.
  pub pull: Pull? = none,
  next_id: Int = 0,
}
  claim @things.size <= most_things
  claim every id, _ in @things { id < @next_id }

pub fn Show.new(take people: List<Person>) -> Show { Show { crowd: Crowd(people) } }

pub fn Show.seconds(self) -> F64 { @crowd.seconds() }

// Whether a thing has to make way before each of the others that the player isn't holding.
spec fn Show.is_first_in_line(self, id: Int) -> Bool {
  @things.get(id) is some(thing) and every other_id, other in @things {
    is_oldest = id <= other_id
    is_on_floor = thing.touches_floor() and not @crowd.is_helping(id)
    is_other_on_floor = other.touches_floor() and not @crowd.is_helping(other_id)
    if @is_pulled(other_id) {
      id != other_id
    } else if thing.has_made_it() or other.has_made_it() {
      thing.has_made_it() and (is_oldest or not other.has_made_it())
    } else if is_on_floor or is_other_on_floor {
      is_on_floor and (is_oldest or not is_other_on_floor)
    } else {
      is_oldest
    }
  }
}

// If the hall is full, one thing makes way. Returns the new one's number.
pub fn Show.add(edit self, kind: Kind, take body: Body) -> ignorable Int {
  // The new thing has the highest number, so the lower a thing's number, the older it is.
  claim @things.has(result) and every id, _ in old @things { id < result }

  // Tossing something in never takes away what the player is holding, or changes the count.
  claim every id, _ in old @things {
    if (old self).is_pulled(id) { @things.has(id) }
  }

  claim identical(@pull, old @pull) and @arrivals == old @arrivals

  // Nothing comes in waiting, even in the place of something that was.
  claim every id, thing in @things { (old @things).has(id) or thing.waits_at is none }

  // A toss removes one thing from a full hall, and nothing from any other.
  claim @things.size == min((old @things).size + 1, most_things)
  claim every id, was in old @things {
    if @things.get(id) is some(thing) {
      identical(thing, was)
    } else {
      (old @things).size == most_things and (old self).is_first_in_line(id)
    }
  }

  if @things.size >= most_things {
    leaving = @first_in_line()
    @things.retain((id, _) => id != leaving)

    // No other thing has gone with it.
    proof pigeonhole((old @things).keys(), id => id, @things.keys() + [leaving])
  }

  @things[@next_id] = Thing { kind, body }
  @next_id += 1
  @next_id - 1
}

// The oldest of the things that would be missed least, leaving out what the player is holding.
fn Show.first_in_line(self) -> Int {
  proved require @things.size > 1
  claim @is_first_in_line(result)
  claim never panics

  free = @things.keys().filter(id => not @is_pulled(id))
  free.filter(id => @things[id].has_made_it()).min()
    else free.filter(id => @things[id].touches_floor() and not @crowd.is_helping(id)).min()
    else free.min()
    else panic("the player can't hold everything in a full hall")
}

pub fn Show.is_pulled(self, id: Int) -> Bool {
  // The claims on falling excuse what's pulled, so that has to be the one thing and no other.
  claim result == (@pull?.spot.thing == id)

  @pull is some(pull) and pull.spot.thing == id
}

pub fn Show.clear(edit self) {
  // What has made it stays in the count, even if it's still on the stage.
  claim @things.is_empty() and @arrivals == old @arrivals

  @things.clear()
}

// What Wait here acts on, and shows the state of, while the news is about `subject`.
fn Show.wait_target(self, subject: Int) -> Int {
  claim result == subject or contacts.is_riding(@things[subject], @things[result])

  @ride_of(subject) else subject
}

pub fn Show.is_waiting(self, subject: Int) -> Bool { @things[@wait_target(subject)].is_waiting() }

fn Show.can_wait(self, id: Int) -> Bool {
  thing = @things[id]
  not (thing.touches_floor() or thing.is_on_stage() or @is_picked_up(id) or @would_tip(id))
}

// Any nearer to the stage, the front row tires under a ride and its rider, and lets the ride tip.
const room_for_a_pair = 1.1

// This goes by the place to wait, since a ride that's stopped just in time drifts on a little.
fn Show.would_tip(self, id: Int) -> Bool {
  place = @things[id].waits_at else @things[id].body.center()
  place.x > hall.stage_edge - room_for_a_pair and @things.any((rider, _) => @is_clinging(rider, id))
}

// Whether two things are the same, apart from any wait.
spec fn is_same_but_for_wait(thing: Thing, was: Thing) -> Bool {
  identical(thing, Thing { ..was, waits_at: thing.waits_at })
}

pub fn Show.toggle_wait(edit self, subject: Int) {
  // A press switches the wait of just one thing, which is then to stay where it is now.
  spec target = (old self).wait_target(subject)
  spec is_allowed = (old self).can_wait(subject) and (old self).can_wait(target)
  claim @things.size == (old @things).size and every id, thing in @things {
    (old @things).get(id) is some(was)
      and is_same_but_for_wait(thing, was)
      and if id != target or not is_allowed {
        identical(thing.waits_at, was.waits_at)
      } else if was.waits_at is none {
        identical(thing.waits_at, some(was.body.center()))
      } else {
        thing.waits_at is none
      }
  }

  id = @wait_target(subject)
  if not @can_wait(subject) or not @can_wait(id) { return }
  @things[id].waits_at = if @things[id].is_waiting() { none } else { @things[id].body.center() }
}

// Nothing is left waiting where the button couldn't send it on. That includes a surfer who has got
// onto a ride, and would otherwise hold it back, and a ride by the stage that has gained a rider.
pub fn Show.end_waits(edit self) {
  claim identical(self, Show { ..old self, things: @things })
  claim every id, _ in old @things { @things.has(id) }
  claim every id, thing in @things {
    (old @things).get(id) is some(was)
      and is_same_but_for_wait(thing, was)
      and (thing.waits_at is none or identical(thing.waits_at, was.waits_at))
  }

  claim @has_no_stray_wait()

  over = @things.keys().filter(id => {
    @things[id].is_waiting() and (not @can_wait(id) or @ride_of(id) is not none)
  })

  for id, edit thing in @things {
    if over.has(id) { thing.waits_at = none }
  }
}

// Whether each thing that's waiting was already, and for the same place, in `before`.
spec fn Show.has_started_no_wait(self, before: Show) -> Bool {
  every id, thing in @things {
    thing.waits_at is none
      or (before.things.get(id) is some(was) and identical(thing.waits_at, was.waits_at))
  }
}

// Whether nothing is waiting in the player's hand, or on the stage.
spec fn Show.has_no_stray_wait(self) -> Bool {
  every id, thing in @things {
    thing.waits_at is none or (@pull?.spot.thing != id and not thing.is_on_stage())
  }
}

// Whether a thing is in someone's hand or the player's, or on the ground.
spec fn Show.is_held_up(self, id: Int, body: Body) -> Bool {
  opaque
  @crowd.has_a_hand_on(id, body) or @is_pulled(id) or body.balls.any(hall.touches_ground)
}

// Whether a thing is held up, or against another thing.
spec fn Show.is_supported(self, id: Int, body: Body) -> Bool {
  opaque
  @is_held_up(id, body)
    or (any other_id, other in @things { other_id != id and contacts.touches(body, other.body) })
}

// Whether all that had no support in `before` has had exactly one tick of free fall since.
spec fn Show.let_the_unsupported_fall(self, before: Show) -> Bool {
  every id, thing in @things {
    before.things.get(id) is some(was)
      and (before.is_supported(id, was.body) or fell_freely(was.body, thing.body))
  }
}

// Whether none of some things is held up, or touches a thing that isn't one of them.
spec fn Show.is_adrift(self, ids: [Int]) -> Bool {
  stands_alone(ids, @things) and every id in ids {
    @things.get(id) is some(thing) and not @is_held_up(id, thing.body)
  }
}

// Whether each heap that was adrift in `before`, and is still in the hall, has fallen for a tick.
spec fn Show.let_heaps_fall(self, before: Show) -> Bool {
  every ids: List<Int> {
    if before.is_adrift(ids) and (every id in ids { @things.has(id) }) {
      fell_together(ids, before.things, @things)
    }
  }
}

// Whether a thing isn't held up, and touches nothing but higher surfers whom the player or helpers
// are lifting.
spec fn Show.could_only_hang(self, id: Int, body: Body) -> Bool {
  not @is_held_up(id, body) and every other_id, other in @things {
    other_id == id
      or not contacts.touches(body, other.body)
      or (other.kind == :surfer
        and (@is_pulled(other_id) or @crowd.is_helping(other_id))
        and other.body.center().z > body.center().z)
  }
}

// Whether each such thing in `before` has fallen since, at least as fast as in free fall.
spec fn Show.let_nothing_hang(self, before: Show) -> Bool {
  every id, thing in @things {
    before.things.get(id) is some(was)
      and (not before.could_only_hang(id, was.body) or lift_between(was.body, thing.body) <= 0)
  }
}

// Whether all that has gone since `before` had had its time on the stage, and that time only counts
// for what's there.
spec fn Show.has_lost_nothing(self, before: Show) -> Bool {
  every id, was in before.things {
    if @things.get(id) is some(thing) {
      thing.seconds_on_stage == 0.0 or thing.is_on_stage()
    } else {
      not (was.seconds_on_stage + tick_seconds < seconds_of_fame)
    }
  }
}

// Whether all that was inside the walls in `before` still is.
spec fn Show.has_let_nothing_out(self, before: Show) -> Bool {
  every id, thing in @things {
    before.things.get(id) is some(was)
      and (hall.contains(thing.body) or not hall.contains(was.body))
  }
}

pub fn Show.tick(edit self) {
  // Nothing stays aloft without hands or other objects supporting it.
  claim @let_the_unsupported_fall(old self)
  claim @let_heaps_fall(old self)

  // A surfer who is being lifted doesn't take along what they landed on.
  claim @let_nothing_hang(old self)

  // Those are about the things that are left, so a tick mustn't get around them by losing one.
  claim @has_lost_nothing(old self)

  // However hard a thing is dragged or hit, it doesn't go through a wall.
  claim @has_let_nothing_out(old self)

  // Nobody is left with a spot that they can't reach.
  claim @crowd.has_all_in_reach(@things)

  // Nobody drops a spot just for being tired, and only a fresh arm takes one.
  claim @crowd.has_held_on(old @crowd.grips, @things)
  claim @crowd.has_spared_the_tired(old @crowd.grips)

  // No help starts too soon or with too few people, and none goes on for what the player holds.
  claim @crowd.has_helped_rightly(old @crowd, @things, (old @pull)?.spot.thing)

  // Nothing starts to wait by itself, or has its place moved, and grabbing a thing ends its wait.
  claim @has_started_no_wait(old self) and @has_no_stray_wait()

  @move_things()
  @run_stage()
  @end_waits()
  @crowd.tick(@things, @pull?.spot.thing)
}

// All of the pushes are worked out before anything moves, so the order of the things doesn't
// matter.
fn Show.move_things(edit self) {
  claim @let_the_unsupported_fall(old self)
  claim @let_heaps_fall(old self) and @let_nothing_hang(old self)
  claim @has_let_nothing_out(old self) and @has_started_no_wait(old self)
  claim every id, was in old @things {
    @things.get(id) is some(thing) and identical(thing.seconds_on_stage, was.seconds_on_stage)
  }

  bumps = @bumps()
  prove every id, thing in @things {
    not @could_only_hang(id, thing.body) or every bump in bumps { bump.lift_for(id) <= 0 }
  }

  var pushes = Map<Int, List<Push>>()
  for id, thing in @things {
    invariant every done, given in pushes {
      @things.get(done) is some(pushed) and (@is_supported(done, pushed.body) or are_level(given))
    }

    invariant every done, given in pushes {
      @things.get(done) is some(pushed)
        and (@is_held_up(done, pushed.body)
          or lift(given) == bumps.sum(bump => bump.lift_for(done)))
    }

    pushes[id] = @pushes_on(id, thing) + contacts.pushes_on(id, bumps)
  }

  advance_all(edit @things, pushes)

  // Only bumps have lifted a heap that's adrift, and each has its reaction in the same heap.
  prove every ids: List<Int> {
    if (old self).is_adrift(ids) and (every id in ids { @things.has(id) }) {
      fell_together(ids, old @things, @things)
    }
  } by {
    heap.bumps_cannot_lift(ids, old @things, @things, bumps)
  }
}

fn Show.bumps(self) -> List<Bump> {
  claim every bump in result { bump.is_fair(@things) and not @is_snag(bump) }

  var bumps = contacts.bumps(@things)
  waiting.let_slide(edit bumps, @things)
  bumps.filter(bump => not @is_snag(bump))
}

// A hard landing can drive a limb in between the balls of a thing, or right through it. A bump that
// would have the thing hang from that limb is left out, so the limb slips free.
fn Show.is_snag(self, bump: Bump) -> Bool {
  (bump.on_first.nudge.z > 0 and @is_lifted_above(bump.second, bump.first))
    or (bump.on_second.nudge.z > 0 and @is_lifted_above(bump.first, bump.second))
}

fn Show.is_lifted_above(self, id: Int, other_id: Int) -> Bool {
  @things[id].kind == :surfer
    and @is_picked_up(id)
    and @things[id].body.center().z > @things[other_id].body.center().z
}

fn Show.is_picked_up(self, id: Int) -> Bool { @is_pulled(id) or @crowd.is_helping(id) }

fn advance_all(edit things: Things, pushes: Map<Int, List<Push>>) {
  claim every id, thing in things {
    (old things).get(id) is some(was)
      and pushes.get(id) is some(given)
      and (not are_level(given) or fell_freely(was.body, thing.body))
      and lift_between(was.body, thing.body) == lift(given)
      and has_coasted(was.body, thing.body)
      and identical(thing.waits_at, was.waits_at)
      and (hall.contains(thing.body) or not hall.contains(was.body))
  }

  claim things.size == (old things).size
  claim every id, was in old things {
    things.get(id) is some(thing) and identical(thing.seconds_on_stage, was.seconds_on_stage)
  }

  for id, edit thing in things { thing.body.advance(pushes[id], hall.bounds) }
}

fn Show.pushes_on(self, id: Int, thing: Thing) -> List<Push> {
  claim @is_held_up(id, thing.body) or are_level(result)

  body = thing.body
  var pushes = @crowd.pushes_on(id, body) + hall.pushes_on(body)
  if @pull is some(pull) { pushes.append(pull.pushes_on(id, body)) }
  for other_id, other in @things {
    if other_id == id { continue }
    if @is_clinging(id, other_id) or @is_clinging(other_id, id) {
      pushes.append(contacts.clinging(thing, other))
    }
  }

  pushes
}

// A surfer lets go of their ride when the player or the crowd picks them up.
pub fn Show.is_clinging(self, rider: Int, ride: Int) -> Bool {
  not @is_picked_up(rider) and contacts.is_riding(@things[rider], @things[ride])
}

pub fn Show.ride_of(self, rider: Int) -> Int? {
  @things.keys().first_where(ride => @is_clinging(rider, ride))
}

// Counts each thing as it arrives on the stage, unless it falls off again, and clears it away a
// little later.
fn Show.run_stage(edit self) {
  claim every id, thing in @things {
    (old @things).get(id) is some(was) and identical(thing.body, was.body)
  }

  claim @has_lost_nothing(old self) and @has_started_no_wait(old self)

  pulled = @pull?.spot.thing
  for id, edit thing in @things {
    has_landed = thing.is_on_stage() and pulled != id
    thing.age += tick_seconds
    thing.seconds_on_stage = if has_landed { thing.seconds_on_stage + tick_seconds } else { 0.0 }
    if has_landed and not thing.has_arrived {
      thing.has_arrived = true
      @arrivals += 1
    } else if thing.has_arrived and thing.is_below_stage() {
      thing.has_arrived = false
      @arrivals -= 1
    }
  }

  @things.retain((_, thing) => thing.seconds_on_stage < seconds_of_fame)
}
