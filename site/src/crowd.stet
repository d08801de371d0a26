// The audience, and what its hands are doing.
import ./ball { tick_seconds }
import ./body { Body, Push }
import ./choosing
import ./effort { Job }
import ./grips { Grips, Hand, Spot, is_in_reach }
import ./lifting
import ./person { Person, Side }
import ./rescues { Holds, Rescues }
import ./thing { Things }
import ./vector { Vector }
import ./watching

// People make up their minds 60 times a second.
const ticks_per_thought = 4

pub type Crowd {
  pub readonly people: List<Person>,
  pub readonly grips: Grips,
  pub readonly rescues: Rescues = Rescues(),
  pub is_bouncing: Bool = false,
  pub helps_up: Bool = true,
  ticks: Int,
}
  // Nobody helps one surfer with one hand, and holds something else with the other.
  claim @rescues.has_no_divided_helper(@grips)

pub fn Crowd.new(take people: List<Person>) -> Crowd { Crowd { people, grips: Grips(), ticks: 0 } }

pub fn Crowd.seconds(self) -> F64 { F64(@ticks) * tick_seconds }

pub fn Crowd.headcount(self) -> Int { @people.count(person => person.is_here) }

// Gives each person the height and the presence of their match in `others`. Whoever stays keeps
// hold of their spots, so nothing is dropped needlessly.
pub fn Crowd.recast(edit self, others: [Person]) {
  for i, edit person in @people {
    person.set_height(others[i].height)
    person.is_here = others[i].is_here
  }
}

pub const brush_radius = 1.0

// Sends away the least keen person near a place, or calls back the keenest who has left it.
pub fn Crowd.change_one_near(edit self, place: Vector, is_wanted: Bool) {
  near = List.filled_by(@people.size, i => i).filter(i => {
    @people[i].is_here != is_wanted and (@people[i].home - place).flat().length() < brush_radius
  })

  chosen = near.min_by(i => @people[i].keenness * (if is_wanted { -1.0 } else { 1.0 })) else return
  @people[chosen].is_here = is_wanted
}

// Whether a hand that has chosen a spot of this body is really there, under it.
pub fn Crowd.is_holding(self, hand: Hand, spot: Spot, body: Body) -> Bool {
  person = @people.get(hand.person) else return false
  ball = body.balls.get(spot.ball) else return false
  person.touches(hand.side, ball.underside())
}

pub spec fn Crowd.has_a_hand_on(self, id: Int, body: Body) -> Bool {
  any hand, spot in @grips.spots { spot.thing == id and @is_holding(hand, spot, body) }
}

// `pulled` is what the player is holding.
pub fn Crowd.holds(self, things: Things, pulled: Int?) -> Holds {
  by_crowd = things.keys().filter(id => {
    @grips.spots.any((hand, spot) => spot.thing == id and @is_holding(hand, spot, things[id].body))
  })

  Holds { by_crowd, by_player: pulled }
}

pub fn Crowd.is_helping(self, id: Int) -> Bool {
  @helps_up and @rescues.phase_of(id) is :lifting(_, _)
}

// The pushes that the crowd gives one thing in this tick.
pub fn Crowd.pushes_on(self, id: Int, body: Body) -> List<Push> {
  claim result.is_empty() or @has_a_hand_on(id, body)

  var pushes = List<Push>()
  for hand, spot in @grips.spots {
    if spot.thing == id and @is_holding(hand, spot, body) {
      force = @people[hand.person].arm(hand.side).force
      pushes.push(Push(spot.ball, force * (tick_seconds / body.ball_kilograms())))
    }
  }

  pushes
}

pub spec fn Crowd.has_all_in_reach(self, things: Things) -> Bool {
  every hand, spot in @grips.spots { is_in_reach(hand, spot, @people, things) }
}

// Whether a hand is tired, and a fresh one has the spot that was its own.
spec fn Crowd.has_relieved(self, hand: Hand, spot: Spot) -> Bool {
  choosing.is_tired(hand, @people)
    and any next, taken in @grips.spots { taken == spot and choosing.is_fresh(next, @people) }
}

// Whether a hand has passed a spot on or set it down. Tiredness has no part in that.
spec fn Crowd.has_finished(self, hand: Hand, spot: Spot, things: Things) -> Bool {
  @people.get(hand.person) is some(person)
    and things.get(spot.thing) is some(thing)
    and thing.body.balls.get(spot.ball) is some(ball)
    and choosing.is_done_with(
      person,
      hand.side,
      ball,
      thing.body.center().z,
      @rescues.handling(hand.person, spot.thing),
    )
}

// Whether each hand still has the spot that it had `before`, or else had a reason to let it go.
pub spec fn Crowd.has_held_on(self, before: Grips, things: Things) -> Bool {
  every hand, spot in before.spots {
    @grips.spots.get(hand) == spot
      or not is_in_reach(hand, spot, @people, things)
      or @has_finished(hand, spot, things)
      or @has_relieved(hand, spot)
  }
}

// Whether each spot that has been taken since `before` was taken by a fresh arm.
pub spec fn Crowd.has_spared_the_tired(self, before: Grips) -> Bool {
  every hand, spot in @grips.spots {
    before.spots.get(hand) == spot or choosing.is_fresh(hand, @people)
  }
}

// Whether the only help since `before` is what the rules allow, from the people who were there
// then.
pub spec fn Crowd.has_helped_rightly(self, before: Crowd, things: Things, pulled: Int?) -> Bool {
  @rescues.is_in_order(before.rescues, before.people, things, pulled)
    and @rescues.has_only_neighbors(before.people)
    and (before.helps_up or @rescues.lifts_nobody())
}

// `pulled` is what the player is holding, and `courses` has the velocity to give each thing that
// isn't just to be passed toward the stage.
pub fn Crowd.tick(edit self, things: Things, pulled: Int?, courses: Map<Int, Vector>) {
  claim @has_all_in_reach(things)
  claim @has_held_on(old @grips, things) and @has_spared_the_tired(old @grips)
  claim @has_helped_rightly(old self, things, pulled)

  is_thinking = @ticks % ticks_per_thought == 0
  holds = @holds(things, pulled)
  @rescues.review(@people, things, holds, @helps_up)
  if is_thinking {
    if @helps_up { @rescues.send_help(@people, @grips, things, pulled) }
    watching.make_up_minds(edit @people, things, @seconds(), @is_bouncing)
    lifting.direct(edit @people, @rescues, @grips, things)
  }

  for edit person in @people { person.follow_intent() }
  @move_arms(things, courses)
  @grips.drop_unreachable(@people, things)
  if is_thinking {
    @pass_on(things)
    @take_spots(things)
  }

  @ticks += 1
}

fn Crowd.pass_on(edit self, things: Things) {
  proved require @has_all_in_reach(things)
  claim @has_all_in_reach(things) and identical(@people, old @people)
  claim every hand, spot in @grips.spots { (old @grips).spots.get(hand) == spot }
  claim every hand, spot in (old @grips).spots {
    @grips.spots.get(hand) == spot or @has_finished(hand, spot, things)
  }

  for hand, spot in copy @grips.spots {
    body = things[spot.thing].body
    ball = body.balls[spot.ball]
    handling = @rescues.handling(hand.person, spot.thing)
    if choosing.is_done_with(@people[hand.person], hand.side, ball, body.center().z, handling) {
      @grips.let_go(hand)
    }
  }
}

fn Crowd.take_spots(edit self, things: Things) {
  proved require @has_all_in_reach(things)
  claim @has_all_in_reach(things) and identical(@people, old @people)
  claim @has_spared_the_tired(old @grips)

  // A tired arm only lets go once a fresh one is there to take its place.
  claim every hand, spot in (old @grips).spots {
    @grips.spots.get(hand) == spot or @has_relieved(hand, spot)
  }

  for offer in choosing.offers(@people, @grips, things, @rescues) {
    invariant @has_all_in_reach(things) and identical(@people, old @people)
    invariant @has_spared_the_tired(old @grips)
    invariant every hand, spot in (old @grips).spots {
      @grips.spots.get(hand) == spot or @has_relieved(hand, spot)
    }

    if @grips.spots.has(offer.hand) { continue }
    if @grips.holder_of(offer.spot) is some(holder) and choosing.is_tired(holder, @people) {
      @grips.let_go(holder)
    }

    _ = @grips.grab(offer.hand, offer.spot, @people, things)
  }
}

fn Crowd.move_arms(edit self, things: Things, courses: Map<Int, Vector>) {
  heights = Map.of(things.keys(), id => (id, things[id].body.center().z))
  for i, edit person in @people {
    for side in Side.all {
      spot = @grips.spots.get(Hand { person: i, side })
      if spot is some(held) and things.get(held.thing) is some(thing) {
        job = Job {
          handling: @rescues.handling(i, held.thing),
          center_height: heights[held.thing],
          course: courses.get(held.thing),
        }

        work(edit person, side, thing.body, held.ball, job)
      } else {
        rest(edit person, side)
      }
    }
  }
}

fn work(edit person: Person, side: Side, body: Body, index: Size, job: Job) {
  ball = body.balls[index]
  person.reach_for(side, ball.underside(), ball.velocity().length())
  person.arms[Int(side)].force = if person.touches(side, ball.underside()) {
    effort.force_on(ball, body.ball_kilograms(), person, side, job)
  } else {
    Vector {}
  }

  effort.tire(edit person.arms[Int(side)], true)
}

fn rest(edit person: Person, side: Side) {
  person.swing(side, person.idle_palm(side))
  person.arms[Int(side)].force = Vector {}
  effort.tire(edit person.arms[Int(side)], false, is_hurried: person.intent.is_hurried)
}
