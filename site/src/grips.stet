// Which hand has which spot. This is the only place where that's recorded, and a hand that isn't
// listed here carries nothing.
import ./person { Person, Side }
import ./thing { Things }

// A hand is named by its owner and a side, so each person has exactly two.
pub data Hand { person: Size, side: Side }

// A spot is the underside of one ball of one thing.
pub data Spot { thing: Int, ball: Size }

// A hand is a key of the map, so it has at most one spot.
pub type Grips { pub readonly spots: Map<Hand, Spot> }
  // No two hands have the same spot.
  claim every hand, spot in @spots {
    every other_hand, other_spot in @spots { hand == other_hand or spot != other_spot }
  }

pub fn Grips.new() -> Grips { Grips { spots: Map() } }

pub fn is_in_reach(hand: Hand, spot: Spot, people: [Person], things: Things) -> Bool {
  person = people.get(hand.person) else return false
  thing = things.get(spot.thing) else return false
  ball = thing.body.balls.get(spot.ball) else return false
  person.can_reach(hand.side, ball.underside())
}

pub fn Grips.holder_of(self, spot: Spot) -> Hand? {
  claim if result is some(hand) {
    @spots.get(hand) == spot
  } else {
    every _, taken in @spots { taken != spot }
  }

  for hand, taken in @spots {
    if taken == spot { return hand }
  }

  none
}

pub fn Grips.is_empty_handed(self, person: Size) -> Bool {
  not @spots.has(Hand { person, side: :left }) and not @spots.has(Hand { person, side: :right })
}

// Gives the spot to the hand, if both are free and the hand can reach it.
pub fn Grips.grab(edit self, hand: Hand, spot: Spot, people: [Person], things: Things) -> Bool {
  spec are_free = every other, taken in old @spots { other != hand and taken != spot }
  claim result == (are_free and is_in_reach(hand, spot, people, things))
  claim if result { @spots.get(hand) == spot } else { identical(self, old self) }
  claim every other: Hand {
    other == hand or @spots.get(other) == (old @spots).get(other)
  }

  if @spots.has(hand) or not is_in_reach(hand, spot, people, things) { return false }
  if @holder_of(spot) is not none { return false }
  @spots[hand] = spot
  true
}

pub fn Grips.let_go(edit self, hand: Hand) {
  claim not @spots.has(hand)
  claim every other: Hand {
    other == hand or @spots.get(other) == (old @spots).get(other)
  }

  @spots.swap_remove(hand)
}

// Lets go of each spot that has moved out of reach or gone, or whose holder has left.
pub fn Grips.drop_unreachable(edit self, people: [Person], things: Things) {
  claim every hand, spot in @spots {
    is_in_reach(hand, spot, people, things) and (old @spots).get(hand) == spot
  }

  claim every hand, spot in old @spots {
    @spots.get(hand) == spot or not is_in_reach(hand, spot, people, things)
  }

  @spots.retain((hand, spot) => is_in_reach(hand, spot, people, things))
}
