// Why things can't hold each other up in the air, however many of them there are. This is all
// proof, and none of it runs. A heap is a list of things' numbers.
import ./body { has_coasted, lift_between }
import ./contacts { Bump, touches }
import ./thing { Things }

spec fn has_no_repeats(heap: [Int]) -> Bool {
  every later in 0..heap.size {
    every earlier in 0..later { heap[earlier] != heap[later] }
  }
}

// Whether the things in a heap touch no others. They needn't touch each other.
pub spec fn stands_alone(heap: [Int], things: Things) -> Bool {
  has_no_repeats(heap) and every id, thing in things {
    every other_id, other in things {
      not heap.has(id) or heap.has(other_id) or not touches(thing.body, other.body)
    }
  }
}

spec fn ball_grams(things: Things, id: Int) -> Int {
  if things.get(id) is some(thing) { thing.body.ball_grams } else { 0 }
}

// How much more upward momentum a thing has after a tick than free fall would have left it.
spec fn momentum_gained(id: Int, before: Things, after: Things) -> Int {
  was = before.get(id) else return 0
  thing = after.get(id) else return 0
  was.body.ball_grams * lift_between(was.body, thing.body)
}

// Whether the center of mass of a whole heap fell for a tick, at least as fast as in free fall.
pub spec fn fell_together(heap: [Int], before: Things, after: Things) -> Bool {
  heap.sum(id => momentum_gained(id, before, after)) <= 0 and every id in heap {
    before.get(id) is some(was)
      and after.get(id) is some(thing)
      and has_coasted(was.body, thing.body)
  }
}

// Whether these bumps are all that lifted a thing or pressed it down.
pub spec fn was_only_bumped(id: Int, before: Things, after: Things, bumps: [Bump]) -> Bool {
  before.get(id) is some(was)
    and after.get(id) is some(thing)
    and has_coasted(was.body, thing.body)
    and lift_between(was.body, thing.body) == bumps.sum(bump => bump.lift_for(id))
}

pub proof fn bumps_cannot_lift(heap: [Int], before: Things, after: Things, bumps: [Bump]) {
  require stands_alone(heap, before)
  require every bump in bumps { bump.is_fair(before) }
  require every id in heap { was_only_bumped(id, before, after, bumps) }
  claim fell_together(heap, before, after)

  prove every id in heap {
    momentum_gained(id, before, after) == bumps.sum(bump => momentum_from(bump, id, before))
  } by {
    sum_scaled(
      bumps,
      ball_grams(before, id),
      bump => bump.lift_for(id),
      bump => momentum_from(bump, id, before),
    )
  }

  // Adding up by bumps, and not by things, puts each push beside its reaction.
  sum_by_rows_or_columns(
    heap,
    bumps,
    (id, bump) => momentum_from(bump, id, before),
    id => momentum_gained(id, before, after),
    bump => momentum_of(heap, bump, before),
  )

  prove every bump in bumps { momentum_of(heap, bump, before) <= 0 } by {
    counts_each_side_once(heap, bump, before)
  }
}

spec fn momentum_from(bump: Bump, id: Int, things: Things) -> Int {
  ball_grams(things, id) * bump.lift_for(id)
}

spec fn momentum_of(heap: [Int], bump: Bump, things: Things) -> Int {
  heap.sum(id => momentum_from(bump, id, things))
}

proof fn counts_each_side_once(heap: [Int], bump: Bump, things: Things) {
  require has_no_repeats(heap), bump.first != bump.second
  claim momentum_of(heap, bump, things)
    == (if heap.has(bump.first) { momentum_from(bump, bump.first, things) } else { 0 })
      + (if heap.has(bump.second) { momentum_from(bump, bump.second, things) } else { 0 })

  if heap.size > 0 { counts_each_side_once(heap[..heap.size - 1], bump, things) }
}
