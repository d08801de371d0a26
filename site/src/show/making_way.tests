import ../helpers { center, fallen_among, grab, is_on_floor, lay, run }
import ../turnout { audience }

test "things on the floor make way before those aloft, and the oldest of each goes first" {
  var show = hall_with([:aloft, :aloft, :floor, :aloft, :floor, :aloft, :aloft, :aloft])
  for id in [2, 4, 0] { expect displaced_by_toss(edit show) == [id] }
}

test "a surfer who is being helped up doesn't make way for being on the floor, and the help goes on" {
  var show = fallen_among(audience(1), x: 10.0, y: 1.5)
  run(edit show, 1.1)
  for i in 1..8 {
    (x, y) = (1.5 + F64(i / 2) * 2.0, 1.7 + F64(i % 2) * 3.1)
    lay(edit show, if i == 2 { :sofa } else { :surfer }, x, y, z: if i == 2 { 0.0 } else { 2.2 })
  }

  // Until the helpers start, the surfer is just the oldest thing on the floor.
  run(edit show, 0.8)
  var earlier = copy show
  expect displaced_by_toss(edit earlier) == [0]
  run(edit show, 0.2)
  expect show.things.keys().filter(id => is_on_floor(show.things[id])) == [0, 2]

  var switched_off = copy show
  switched_off.crowd.helps_up = false
  expect displaced_by_toss(edit switched_off) == [0]

  expect displaced_by_toss(edit show) == [2]
  while show.crowd.is_helping(0) { show.tick() }
  expect center(show).z >= 1.5
}

test "a thing on the stage makes way before one on the floor, and stays in the count" {
  var show = hall_with([:aloft, :floor, :aloft, :aloft, :aloft, :stage, :aloft, :aloft])
  expect show.arrivals == 1
  expect displaced_by_toss(edit show) == [5]
  run(edit show, 0.5)
  expect show.arrivals == 1
}

test "a thing that the player has just grabbed doesn't make way, and the drag goes on" {
  var show = hall_with(List.filled(8, Whereabouts.floor))
  grab(edit show, 0, 4, center(show).at_height(4.0))
  expect is_on_floor(show.things[0])
  expect displaced_by_toss(edit show) == [1]
  run(edit show, 2.0)
  expect show.is_pulled(0) and center(show).z > 3.0
}

test "an eighth thing removes nothing, even from the floor or the stage" {
  var show = hall_with([:aloft, :floor, :aloft, :stage, :aloft, :aloft, :aloft])
  expect displaced_by_toss(edit show).is_empty() and show.things.size == 8
}
