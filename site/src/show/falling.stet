// What the claims on falling mean. This is all proof, and none of it runs.
part of show

// Whether a thing is in someone's hand or the player's, or on the ground.
spec fn Show.is_held_up(self, id: Int, body: Body) -> Bool {
  opaque
  @crowd.has_a_hand_on(id, body) or @is_pulled(id) or body.balls.any(hall.touches_ground)
}

// Whether a thing is held up, or against another thing.
spec fn Show.is_supported(self, id: Int, body: Body) -> Bool {
  opaque
  @is_held_up(id, body)
    or (any other_id, other in @things { other_id != id and contacts.touches(body, other.body) })
}

// Whether all that had no support in `before` has had exactly one tick of free fall since.
spec fn Show.let_the_unsupported_fall(self, before: Show) -> Bool {
  every id, thing in @things {
    before.things.get(id) is some(was)
      and (before.is_supported(id, was.body) or fell_freely(was.body, thing.body))
  }
}

// Whether none of some things is held up, or touches a thing that isn't one of them.
spec fn Show.is_adrift(self, ids: [Int]) -> Bool {
  stands_alone(ids, @things) and every id in ids {
    @things.get(id) is some(thing) and not @is_held_up(id, thing.body)
  }
}

// Whether each heap that was adrift in `before`, and is still in the hall, has fallen for a tick.
spec fn Show.let_heaps_fall(self, before: Show) -> Bool {
  every ids: List<Int> {
    if before.is_adrift(ids) and (every id in ids { @things.has(id) }) {
      fell_together(ids, before.things, @things)
    }
  }
}

// Whether a thing isn't held up, and touches nothing but higher surfers whom the player or helpers
// are lifting.
spec fn Show.could_only_hang(self, id: Int, body: Body) -> Bool {
  not @is_held_up(id, body) and every other_id, other in @things {
    other_id == id
      or not contacts.touches(body, other.body)
      or (other.kind == :surfer
        and (@is_pulled(other_id) or @crowd.is_helping(other_id))
        and other.body.center().z > body.center().z)
  }
}

// Whether each such thing in `before` has fallen since, at least as fast as in free fall.
spec fn Show.let_nothing_hang(self, before: Show) -> Bool {
  every id, thing in @things {
    before.things.get(id) is some(was)
      and (not before.could_only_hang(id, was.body) or lift_between(was.body, thing.body) <= 0)
  }
}
