// What happens to a thing once it reaches the stage.
part of show

// Whether all that has gone since `before` had had its time on the stage, and that time only counts
// for what's there.
spec fn Show.has_lost_nothing(self, before: Show) -> Bool {
  every id, was in before.things {
    if @things.get(id) is some(thing) {
      thing.seconds_on_stage == 0.0 or thing.is_on_stage()
    } else {
      not (was.seconds_on_stage + tick_seconds < seconds_of_fame)
    }
  }
}

// Counts each thing as it arrives on the stage, unless it falls off again, and clears it away a
// little later.
fn Show.run_stage(edit self) {
  claim every id, thing in @things {
    (old @things).get(id) is some(was) and identical(thing.body, was.body)
  }

  claim @has_lost_nothing(old self) and @has_started_no_wait(old self)

  pulled = @pull?.spot.thing
  for id, edit thing in @things {
    has_landed = thing.is_on_stage() and pulled != id
    thing.age += tick_seconds
    thing.seconds_on_stage = if has_landed { thing.seconds_on_stage + tick_seconds } else { 0.0 }
    if has_landed and not thing.has_arrived {
      thing.has_arrived = true
      @arrivals += 1
    } else if thing.has_arrived and thing.is_below_stage() {
      thing.has_arrived = false
      @arrivals -= 1
    }
  }

  @things.retain((_, thing) => thing.seconds_on_stage < seconds_of_fame)
}
