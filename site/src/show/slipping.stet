// The two ways in which things slip free of each other, where they would otherwise stick.
part of show

// The bumps that count in this tick.
fn Show.bumps(self) -> List<Bump> {
  claim every bump in result { bump.is_fair(@things) and not @is_snag(bump) }

  var bumps = contacts.bumps(@things)
  let_slide(edit bumps, @things)
  bumps.filter(bump => not @is_snag(bump))
}

// Where one lies over the other, a thing that's held back has no grip on one that's going on.
// Otherwise two mattresses would nest, and giving way would just take the top one along.
fn let_slide(edit bumps: List<Bump>, things: Things) {
  // Each is held up just as before, and while nothing waits, nothing changes.
  claim bumps.size == (old bumps).size and every i, bump in bumps {
    identical(bump, (old bumps)[i]) or identical(bump, upright((old bumps)[i]))
  }

  claim if (every _, thing in things { thing.waits_at is none }) { identical(bumps, old bumps) }

  if not things.any((_, thing) => thing.is_asked_to_wait()) { return }
  held = things.keys().filter(id => is_held_back(id, things))
  for edit bump in bumps {
    if held.has(bump.first) != held.has(bump.second) and is_one_over_the_other(bump, things) {
      bump = upright(bump)
    }
  }
}

// Even a sofa, the narrowest thing, is this wide, so two that are side by side are this far apart.
const side_by_side = 1.2

// Either the two things are too near to be side by side, or one of the bump's balls is at least 30
// degrees above the other.
fn is_one_over_the_other(bump: Bump, things: Things) -> Bool {
  (one, other) = (things[bump.first].body, things[bump.second].body)
  apart = one.balls[bump.on_first.ball].place() - other.balls[bump.on_second.ball].place()
  (one.center() - other.center()).flat().length() < side_by_side or apart.unit().z.abs() >= 0.5
}

fn upright(take bump: Bump) -> Bump {
  bump.on_first.nudge = Microns { z: bump.on_first.nudge.z }
  bump.on_second.nudge = Microns { z: bump.on_second.nudge.z }
  bump
}

// A hard landing can drive a limb in between the balls of a thing, or right through it. A bump that
// would have the thing hang from that limb is left out, so the limb slips free.
fn Show.is_snag(self, bump: Bump) -> Bool {
  (bump.on_first.nudge.z > 0 and @is_lifted_above(bump.second, bump.first))
    or (bump.on_second.nudge.z > 0 and @is_lifted_above(bump.first, bump.second))
}

fn Show.is_lifted_above(self, id: Int, other_id: Int) -> Bool {
  @things[id].kind == :surfer
    and @is_picked_up(id)
    and @things[id].body.center().z > @things[other_id].body.center().z
}
