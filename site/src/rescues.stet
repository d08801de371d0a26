// Which fallen surfers are being helped up, and by whom. lifting.stet has how the helpers move.
import ./ball { ticks_per_second }
import ./effort { Handling }
import ./fallen { has_enough_neighbors, is_low_surfer, is_neighbor, is_pinned, lies_on }
import ./grips { Grips }
import ./person { Person }
import ./thing { Thing, Things }
import ./vector { Vector }

const ticks_before_help = 2 * ticks_per_second
const ticks_of_trying = 10 * ticks_per_second
const ticks_of_rest = 5 * ticks_per_second

// A surfer who is still on a pile after this much lifting is tangled in it, and only comes up
// along with the next one.
const ticks_to_come_free = 2 * ticks_per_second

// The help is over once the surfer's center is this high.
pub const lifted_height = 1.5

// It takes this many to start, which is a hand for each of a surfer's spots and two to spare.
const team_size = 10

// People are counted from the place where the surfer lay, or the sway of the lift would carry some
// in and out of the count. The place only follows a surfer who is shoved further than this.
const leeway = 0.5

// A surfer who was on the way up takes a moment to start coming down.
const ticks_to_start_sinking = ticks_per_second / 2

// Once help has stopped early, the helpers, and anyone else in reach, just ease the surfer down.
pub type Phase = unaided | lifting(place: Vector, ticks: Int) | easing(ticks: Int)

// How things stand with one surfer.
pub data Rescue { phase: Phase = :unaided, ticks_down: Int = 0, rest_left: Int = 0 }

pub type Rescues {
  pub readonly surfers: Map<Int, Rescue> = Map(),

  // Whom each helper is helping. A person is a key of the map, so nobody helps two at once.
  pub readonly helpers: Map<Size, Int> = Map(),
}

pub fn Rescues.new() -> Rescues { Rescues {} }

pub fn Rescues.phase_of(self, id: Int) -> Phase { @surfers.get(id)?.phase else :unaided }

// What a person does with a spot of one thing.
pub fn Rescues.handling(self, person: Size, id: Int) -> Handling {
  match @phase_of(id) {
    :lifting(_, _) if @helpers.get(person) == id => :lifting
    :easing(_) => :easing
    else => :passing
  }
}

// Helpers keep to their own surfer, and everyone else leaves the lifting to them.
pub fn Rescues.allows(self, person: Size, id: Int) -> Bool {
  if @helpers.get(person) is some(surfer) {
    surfer == id
  } else {
    @phase_of(id) is not :lifting(_, _)
  }
}

// Who has hold of what: the things that have one of the crowd's hands on them, and the player's.
pub data Holds { by_crowd: List<Int>, by_player: Int? }

pub fn is_down(id: Int, thing: Thing, holds: Holds) -> Bool {
  is_low_surfer(thing) and holds.by_player != id and not holds.by_crowd.has(id)
}

// Whether all the help that there is may go on, and any that's new since `before` had the right to
// start. The figures are written out again, so that a slip in a constant can't change both.
pub spec fn Rescues.is_in_order(
  self,
  before: Rescues,
  people: [Person],
  things: Things,
  pulled: Int?,
) -> Bool {
  every id, rescue in @surfers {
    if rescue.phase is :lifting(place, ticks) {
      things.get(id) is some(thing)
        and thing.kind == :surfer
        and pulled != id
        and not is_pinned(thing, things)
        and people.count(person => is_neighbor(person, place)) >= 14
        and if before.phase_of(id) is :lifting(_, ticks_before) {
          ticks == ticks_before + 1 and ticks < 2400 and thing.body.center().z < 1.5
        } else {
          ticks == 0
            and identical(place, thing.body.center())
            and is_low_surfer(thing)
            and rescue.ticks_down >= 480
        }
    }
  }
}

// Whether each helper is present, and usually stands near where their surfer is being lifted.
pub spec fn Rescues.has_only_neighbors(self, people: [Person]) -> Bool {
  every i, id in @helpers {
    people.get(i) is some(helper) and match @phase_of(id) {
      :unaided => false
      :lifting(place, _) => is_neighbor(helper, place)
      :easing(_) => helper.is_here
    }
  }
}

// Whether no helper has a hand on anything but their own surfer.
pub spec fn Rescues.has_no_divided_helper(self, grips: Grips) -> Bool {
  every hand, spot in grips.spots {
    @helpers.get(hand.person) is none or @helpers.get(hand.person) == spot.thing
  }
}

pub spec fn Rescues.lifts_nobody(self) -> Bool {
  every _, rescue in @surfers { rescue.phase is not :lifting(_, _) }
}

// Counts off a tick, and ends whatever help is over or has to stop.
pub fn Rescues.review(edit self, people: [Person], things: Things, holds: Holds, is_on: Bool) {
  claim @is_in_order(old self, people, things, holds.by_player) and @has_only_neighbors(people)
  claim is_on or @lifts_nobody()
  claim every i, id in @helpers { (old @helpers).get(i) == id }

  // The time down starts again whenever a surfer isn't down, and a lift never ends with them down.
  claim every id, rescue in @surfers {
    was = (old @surfers).get(id) else Rescue {}
    things.get(id) is some(thing)
      and if is_down(id, thing, holds) {
        rescue.ticks_down == was.ticks_down + 1
          and not (was.phase is :lifting(_, _) and rescue.phase is :unaided)
      } else {
        rescue.ticks_down == 0
      }
  }

  var reviewed = Map<Int, Rescue>()
  for id, thing in things {
    if thing.kind != :surfer { continue }
    var rescue = @surfers.get(id) else Rescue {}
    rescue.ticks_down = if is_down(id, thing, holds) { rescue.ticks_down + 1 } else { 0 }
    rescue.rest_left = max(rescue.rest_left - 1, 0)
    rescue.go_on(thing, people, things, holds.by_player == id, is_on)
    reviewed[id] = rescue
  }

  @surfers = reviewed
  @helpers.retain((i, id) => reviewed.get(id) is some(rescue) and rescue.keeps(people[i]))
}

fn Rescue.go_on(
  edit self,
  surfer: Thing,
  people: [Person],
  things: Things,
  is_pulled: Bool,
  is_on: Bool,
) {
  body = surfer.body
  @phase = match @phase {
    :lifting(lay, ticks) if not is_pulled and body.center().z < lifted_height => {
      place = if (body.center() - lay).flat().length() > leeway { body.center() } else { lay }
      has_failed = ticks + 1 >= ticks_of_trying
      if has_failed { @rest_left = ticks_of_rest }
      can_go_on = is_on and not has_failed and can_be_helped(surfer, place, people, things)
      if can_go_on { :lifting(place, ticks + 1) } else { :easing(0) }
    }
    :easing(ticks) if not is_pulled => {
      is_on_the_way = ticks < ticks_to_start_sinking or body.velocity().z < -0.05
      if is_on_the_way { :easing(ticks + 1) } else { :unaided }
    }
    else => :unaided
  }
}

fn can_be_helped(surfer: Thing, place: Vector, people: [Person], things: Things) -> Bool {
  has_enough_neighbors(people, place) and not is_pinned(surfer, things)
}

fn Rescue.keeps(self, helper: Person) -> Bool {
  match @phase {
    :unaided => false
    :lifting(place, _) => is_neighbor(helper, place)
    :easing(_) => helper.is_here
  }
}

// Whether each surfer is as they were `before`, or else help that was due has just started.
spec fn Rescues.has_only_started(self, before: Rescues, people: [Person], things: Things) -> Bool {
  every id, rescue in @surfers {
    before.surfers.get(id) is some(was)
      and (identical(rescue, was)
        or (was.is_due()
          and things.get(id) is some(thing)
          and identical(rescue, Rescue { ..was, phase: :lifting(thing.body.center(), 0) })
          and can_be_helped(thing, thing.body.center(), people, things)))
  }
}

// Makes up the teams that are at work, and then starts on each surfer whose turn has come.
pub fn Rescues.send_help(edit self, people: [Person], grips: Grips, things: Things, pulled: Int?) {
  proved require @has_only_neighbors(people) and @has_no_divided_helper(grips)
  claim @has_only_neighbors(people) and @has_no_divided_helper(grips)
  claim @has_only_started(old self, people, things)

  for id, rescue in copy @surfers {
    if rescue.phase is :lifting(place, _) { @enlist(id, place, people, grips) }
  }

  for id in @surfers.keys().sorted_by(id => -things[id].body.center().z) {
    if not @surfers[id].is_due() { continue }
    place = things[id].body.center()
    if not can_be_helped(things[id], place, people, things) { continue }
    if @is_buried(id, people, things, pulled) { continue }
    if @volunteers(place, people, grips).size < team_size { continue }
    @surfers[id].phase = :lifting(place, 0)
    @enlist(id, place, people, grips)
  }
}

fn Rescue.is_due(self) -> Bool {
  @phase is :unaided and @ticks_down >= ticks_before_help and @rest_left == 0
}

// Whether a surfer has to wait for one who is lying on them. Nobody waits for one that the crowd
// can't help, or has given up on for now.
fn Rescues.is_buried(self, id: Int, people: [Person], things: Things, pulled: Int?) -> Bool {
  @surfers.any((other_id, rescue) => {
    other = things[other_id]
    goes_first = if rescue.phase is :lifting(_, ticks) {
      ticks < ticks_to_come_free
    } else {
      is_low_surfer(other) and pulled != other_id and rescue.rest_left == 0
    }

    goes_first
      and lies_on(other.body, things[id].body)
      and can_be_helped(other, other.body.center(), people, things)
  })
}

// The neighbors who aren't helping anyone or carrying anything, with the nearest first.
fn Rescues.volunteers(self, place: Vector, people: [Person], grips: Grips) -> List<Size> {
  claim every i in result {
    people.get(i) is some(person) and is_neighbor(person, place) and grips.is_empty_handed(i)
  }

  var found = List<Size>()
  for i, person in people {
    if is_neighbor(person, place) and not @helpers.has(i) and grips.is_empty_handed(i) {
      found.push(i)
    }
  }

  found.sort_by(i => (people[i].home - place).flat().length())
  found
}

// A team always has someone with both hands free, if it can, to fill a gap or relieve an arm.
fn Rescues.enlist(edit self, id: Int, place: Vector, people: [Person], grips: Grips) {
  proved require @phase_of(id) is :lifting(lay, _) and identical(lay, place)
  proved require @has_only_neighbors(people) and @has_no_divided_helper(grips)
  claim @has_only_neighbors(people) and @has_no_divided_helper(grips)
  claim identical(@surfers, old @surfers)

  for i in @volunteers(place, people, grips) {
    team = @helpers.filter((_, surfer) => surfer == id).keys()
    if team.size >= team_size and team.any(helper => grips.is_empty_handed(helper)) { return }
    @helpers[i] = id
  }
}
