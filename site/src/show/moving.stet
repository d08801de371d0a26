// How everything moves in one tick.
part of show

// Whether all that was inside the walls in `before` still is.
spec fn Show.has_let_nothing_out(self, before: Show) -> Bool {
  every id, thing in @things {
    before.things.get(id) is some(was)
      and (hall.contains(thing.body) or not hall.contains(was.body))
  }
}

// All of the pushes are worked out before anything moves, so the order of the things doesn't
// matter.
fn Show.move_things(edit self) {
  claim @let_the_unsupported_fall(old self)
  claim @let_heaps_fall(old self) and @let_nothing_hang(old self)
  claim @has_let_nothing_out(old self) and @has_started_no_wait(old self)
  claim every id, was in old @things {
    @things.get(id) is some(thing) and identical(thing.seconds_on_stage, was.seconds_on_stage)
  }

  bumps = @bumps()
  prove every id, thing in @things {
    not @could_only_hang(id, thing.body) or every bump in bumps { bump.lift_for(id) <= 0 }
  }

  var pushes = Map<Int, List<Push>>()
  for id, thing in @things {
    invariant every done, given in pushes {
      @things.get(done) is some(pushed) and (@is_supported(done, pushed.body) or are_level(given))
    }

    invariant every done, given in pushes {
      @things.get(done) is some(pushed)
        and (@is_held_up(done, pushed.body)
          or lift(given) == bumps.sum(bump => bump.lift_for(done)))
    }

    pushes[id] = @pushes_on(id, thing) + contacts.pushes_on(id, bumps)
  }

  advance_all(edit @things, pushes)

  // Only bumps have lifted a heap that's adrift, and each has its reaction in the same heap.
  prove every ids: List<Int> {
    if (old self).is_adrift(ids) and (every id in ids { @things.has(id) }) {
      fell_together(ids, old @things, @things)
    }
  } by {
    heap.bumps_cannot_lift(ids, old @things, @things, bumps)
  }
}

fn advance_all(edit things: Things, pushes: Map<Int, List<Push>>) {
  claim every id, thing in things {
    (old things).get(id) is some(was)
      and pushes.get(id) is some(given)
      and (not are_level(given) or fell_freely(was.body, thing.body))
      and lift_between(was.body, thing.body) == lift(given)
      and has_coasted(was.body, thing.body)
      and identical(thing.waits_at, was.waits_at)
      and (hall.contains(thing.body) or not hall.contains(was.body))
  }

  claim things.size == (old things).size
  claim every id, was in old things {
    things.get(id) is some(thing) and identical(thing.seconds_on_stage, was.seconds_on_stage)
  }

  for id, edit thing in things { thing.body.advance(pushes[id], hall.bounds) }
}

fn Show.pushes_on(self, id: Int, thing: Thing) -> List<Push> {
  claim @is_held_up(id, thing.body) or are_level(result)

  body = thing.body
  var pushes = @crowd.pushes_on(id, body) + hall.pushes_on(body)
  if @pull is some(pull) { pushes.append(pull.pushes_on(id, body)) }
  for other_id, other in @things {
    if other_id == id { continue }
    if @is_clinging(id, other_id) or @is_clinging(other_id, id) {
      pushes.append(clinging(thing, other))
    }
  }

  pushes
}
