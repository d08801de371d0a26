import ./shapes { Joint }
import ./thing { Thing }
import ./vector { Vector }

// A tall person and a short one, side by side under a surfer's back.
const people: List<Person> = [Person(1.8, Vector { y: -0.2 }), Person(1.3, Vector { y: 0.2 })]
const tall_left = Hand { person: 0, side: :left }
const tall_right = Hand { person: 0, side: :right }
const hip = Spot { thing: 7, ball: Int(Joint.left_hip) }
const ribs = Spot { thing: 7, ball: Int(Joint.left_ribs) }

fn surfer_at(z: F64) -> Things {
  Map.of_pairs([(7, Thing { kind: :surfer, body: shapes.build(:surfer, Vector { z }) })])
}

test "a hand takes one spot, and a spot takes one hand" {
  things = surfer_at(2.1)
  var grips = Grips()
  expect grips.grab(tall_left, hip, people, things)
  expect not grips.grab(tall_left, ribs, people, things)
  expect not grips.grab(tall_right, hip, people, things)
  grips.let_go(tall_left)
  expect grips.grab(tall_right, hip, people, things)
}

test "a short person can't take a spot until it comes down to them" {
  hand = Hand { person: 1, side: :right }
  var grips = Grips()
  expect not grips.grab(hand, hip, people, surfer_at(2.1))
  expect grips.grab(hand, hip, people, surfer_at(1.6))
}

test "a spot is dropped when it rises out of reach, or its thing is gone" {
  for (later, count) in [(surfer_at(2.2), 1), (surfer_at(2.6), 0), (Map<Int, Thing>(), 0)] {
    var grips = Grips()
    expect grips.grab(tall_left, hip, people, surfer_at(2.1))
    grips.drop_unreachable(people, later)
    expect grips.spots.size == count
  }
}
