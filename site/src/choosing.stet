// Which spots people would like. This only makes offers, and grips.stet decides.
import ./ball { Ball }
import ./body { Column }
import ./effort { Handling }
import ./fallen
import ./grips { Grips, Hand, Spot, is_in_reach }
import ./person { Person, Side }
import ./rescues { Rescues }
import ./thing { Thing, Things }
import ./vector { Vector }

pub data Offer { hand: Hand, spot: Spot, awkwardness: F64 }

spec fn is_sound(offer: Offer, people: [Person], things: Things) -> Bool {
  is_fresh(offer.hand, people) and is_in_reach(offer.hand, offer.spot, people, things)
}

// Each pairing of a rested, empty hand with a spot that needs one, with the easiest first.
pub fn offers(people: [Person], grips: Grips, things: Things, rescues: Rescues) -> List<Offer> {
  claim every offer in result { is_sound(offer, people, things) }
  claim every offer in result { rescues.allows(offer.hand.person, offer.spot.thing) }

  covered = Set.of(covered_spots(people, grips))
  var found = List<Offer>()
  for id, thing in things {
    invariant every offer in found { is_sound(offer, people, things) }
    invariant every offer in found { rescues.allows(offer.hand.person, offer.spot.thing) }

    center = thing.body.center()
    hands = hands_near(center, people, grips).filter(hand => rescues.allows(hand.person, id))
    for i, ball in thing.body.balls {
      spot = Spot { thing: id, ball: i }
      if covered.has(spot) { continue }
      for hand in hands {
        person = people[hand.person]
        rating = if rescues.helpers.has(hand.person) {
          helpers_awkwardness(person, hand.side, ball, things)
        } else {
          passers_awkwardness(person, hand.side, ball, thing, center.z, things)
        }

        if rating is some(awkwardness) { found.push(Offer { hand, spot, awkwardness }) }
      }
    }
  }

  found.sort_by(offer => offer.awkwardness)
  found
}

// The spots whose holders don't need relief yet.
pub fn covered_spots(people: [Person], grips: Grips) -> List<Spot> {
  grips.spots.filter((hand, _) => not is_tired(hand, people)).values()
}

pub fn is_tired(hand: Hand, people: [Person]) -> Bool {
  people.get(hand.person) is some(person) and person.arm(hand.side).is_tired()
}

pub spec fn is_fresh(hand: Hand, people: [Person]) -> Bool {
  people.get(hand.person) is some(person) and person.arm(hand.side).is_fresh()
}

fn hands_near(center: Vector, people: [Person], grips: Grips) -> List<Hand> {
  claim every hand in result { is_fresh(hand, people) }

  var hands = List<Hand>()
  for i, person in people {
    if (person.feet - center).flat().length() > 1.8 { continue }
    for side in Side.all {
      hand = Hand { person: i, side }
      if person.arm(side).is_fresh() and not grips.spots.has(hand) { hands.push(hand) }
    }
  }

  hands
}

// Where another ball keeps a hand from coming up to a spot. Any lower, and an arm can get in
// between the two. Any higher, and they're side by side. The margin closes the gaps between a
// ride's balls.
const in_an_arms_way = Column { low: -800_000, high: -150_000, margin: 0.06 }

// Whether another ball is in the way from below, as a mattress is for whoever lies on it.
fn is_sheltered(ball: Ball, things: Things) -> Bool {
  things.any((_, thing) => thing.body.has_ball_in(in_an_arms_way, ball))
}

// People like a spot that's still coming toward them, and use their fresher arm. It's none for one
// that they wouldn't try for.
fn passers_awkwardness(
  person: Person,
  side: Side,
  ball: Ball,
  thing: Thing,
  center_height: F64,
  things: Things,
) -> F64? {
  place = ball.underside()
  if not person.can_reach(side, place) { return none }
  offset = (place - person.shoulder(side)).flat() / person.reach()

  // A spot that's waiting needs no room to be pushed along, so more people can take it.
  furthest = if thing.is_asked_to_wait() { 0.55 } else { 0.25 }
  is_handy = place.z > person.height * 0.62 and offset.x < furthest and offset.length() < 0.7
  if (not is_handy or fallen.is_low(center_height)) and not is_sinking(ball) { return none }
  if is_sheltered(ball, things) { return none }
  (offset - Vector { x: -0.3 }).length() - person.arm(side).energy
}

// A helper takes the nearest spot, once they've landed and got close enough to keep hold of it.
// They reach in from above, so what a spot lies on isn't in their way, but a ride on top of it is.
fn helpers_awkwardness(person: Person, side: Side, ball: Ball, things: Things) -> F64? {
  place = ball.underside()
  if not person.can_reach(side, place) or person.feet.z > 0.0 { return none }
  stretch = person.shoulder(side).distance_to(place) / person.reach()
  if stretch > 0.93 { return none }
  if things.any((_, ride) => ride.kind != :surfer and fallen.is_under(ball, ride.body)) {
    return none
  }

  stretch - person.arm(side).energy
}

// Anyone who can will grab at what's going down, however awkward that is, and won't pass it on.
fn is_sinking(ball: Ball) -> Bool { ball.velocity().z < -0.3 and ball.place().z < 1.8 }

// Whether a hand has pushed its spot as far as it comfortably can, or has set it down. A body
// whose center is down among the shoulders is only held while it sinks, however it lies. A
// helper holds on until the help is over.
pub fn is_done_with(
  person: Person,
  side: Side,
  ball: Ball,
  center_height: F64,
  handling: Handling,
) -> Bool {
  if handling != :passing { return false }
  is_past = ball.place().x - person.shoulder(side).x > person.reach() * 0.6
  is_down = ball.underside().z < 0.4 or fallen.is_low(center_height)
  (is_past or is_down) and not is_sinking(ball)
}
