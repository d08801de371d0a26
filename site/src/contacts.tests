import ./helpers { any_angle, between, center, dropped_on, either_way, run }
import ./person { Person }
import ./shapes { Kind }
import ./show { Show }
import ./turnout
import ./vector { Vector }

test "things that tangle in the air can't hold each other up" (
  lower: Kind,
  upper: Kind,
  offset: u8,
) {
  var show = Show([])
  place = Vector { x: 6.0, y: 3.0, z: 20.0 }
  shift = Vector { x: between(offset, 0.0, 1.0), z: 0.1 }
  show.add(lower, shapes.build(lower, place))
  show.add(upper, shapes.build(upper, place + shift, angle: 1.0, velocity: Vector { z: -1.0 }))

  run(edit show, 0.5)

  // Together they fall as one body would, from the speed that the upper one had.
  climbs = [0, 1].map(id => show.things[id].body.velocity().z * show.things[id].kind.kilograms)
  total = lower.kilograms + upper.kilograms
  expect ((climbs[0] + climbs[1]) / total).is_near(-4.896 - upper.kilograms / total, 0.01)
}

data Layer { kind: Kind, shift: u8, turn: u8, speed: u8 }
type Layers = List<Layer> where 3 <= it.size <= 8

// Each layer is pressed into the one below it, far above the floor.
fn heaped(heap: [Layer]) -> Show {
  var show = Show([])
  for i, layer in heap {
    place = Vector { x: between(layer.shift, 6.0, 6.65), y: 3.0, z: 20.0 + F64(i) * 0.18 }
    velocity = Vector { z: -between(layer.speed, 0.0, 5.1) }
    body = shapes.build(layer.kind, place, angle: any_angle(layer.turn), velocity: velocity)
    show.add(layer.kind, body)
  }

  show
}

// The height and the upward speed of the center of mass of all that's in the hall.
fn altogether(show: Show) -> (F64, F64) {
  var kilograms = 0.0, height = 0.0, climb = 0.0
  for _, thing in show.things {
    kilograms += thing.kind.kilograms
    height += thing.body.center().z * thing.kind.kilograms
    climb += thing.body.velocity().z * thing.kind.kilograms
  }

  (height / kilograms, climb / kilograms)
}

fn expect_free_fall(edit show: Show) {
  (height, climb) = altogether(show)
  for tick in 1..=120 {
    show.tick()
    expect altogether(show).1.is_near(climb - 9.792 * F64(tick) / 240.0, 0.01)
  }

  // In steps of a 240th of a second, half a second's fall is 1.234 m.
  expect altogether(show).0.is_near(height + climb * 0.5 - 1.234, 0.005)
}

test "a heap of three to eight things in the air falls as one body would" (heap: Layers) {
  var show = heaped(heap)
  expect_free_fall(edit show)
}

test "a surfer who stays pressed into a mattress isn't dragged down by rounding" {
  var show = Show([])
  for i, (kind, angle) in [(Kind.sofa, 0.0), (Kind.mattress, 0.0), (Kind.surfer, 0.925)] {
    place = Vector { x: 6.0, y: 3.0, z: 20.0 + F64(i) * 0.18 }
    show.add(kind, shapes.build(kind, place, angle: angle))
  }

  expect_free_fall(edit show)
}

test "a heap in which every thing is pushed by its neighbors still falls as one body would" {
  first = each(0, 1, 2)
  var show = heaped(List.filled_by(each(3, 8), i => {
    Layer { kind: Kind.all[(first + i) % 3], shift: 0, turn: 0, speed: 0 }
  }))

  var next = copy show
  next.tick()
  for _, thing in next.things {
    expect not thing.body.velocity().z.is_near(-9.792 / 240.0, 0.001)
  }

  expect_free_fall(edit show)
}

test "a sofa, its rider and a mattress on top fall together when the crowd under them leaves" {
  var show = dropped_on(turnout.audience(1), :sofa, 2.0)
  for kind in [Kind.surfer, Kind.mattress] {
    run(edit show, 1.0)
    show.add(
      kind,
      shapes.build(kind, center(show) + Vector { x: 0.3, y: -0.1, z: 1.0 }, angle: 0.3),
    )
  }

  run(edit show, 1.0)
  expect show.is_clinging(1, 0) and center(show).z > 1.8 and center(show, id: 2).z > center(show).z
  show.crowd.recast(turnout.audience(1).map(person => Person { ..person, is_here: false }))
  expect_free_fall(edit show)
}

test "two balls touch only when they're closer than their radiuses add up to" {
  ball = Ball(Vector {}, Vector {}, 0.2)
  for way in [Vector { z: 1.0 }, Vector { x: -1.0 }, Vector { x: 0.48, y: -0.6, z: -0.64 }] {
    expect are_touching(ball, Ball(way * 0.299, Vector {}, 0.1))
    expect not are_touching(ball, Ball(way * 0.301, Vector {}, 0.1))
  }
}

test "a light ball and a heavy one bounce apart with opposite momentums, whichever came first" {
  heavy = Body([Ball(Vector { z: 5.0 }, Vector {}, 0.2)], [], 3.0)
  light = Body([Ball(Vector { z: 5.39 }, Vector {}, 0.2)], [], 1.0)
  (heavy_id, light_id) = each((0, 1), (1, 0))
  found = bumps(Map.of_pairs([
    (heavy_id, Thing { kind: :sofa, body: heavy }),
    (light_id, Thing { kind: :sofa, body: light }),
  ]))

  // A bump undoes three tenths of their overlap of a centimeter.
  expect pushes_on(heavy_id, found) == [Push { ball: 0, nudge: Microns { z: -750 } }]
  expect pushes_on(light_id, found) == [Push { ball: 0, nudge: Microns { z: 2250 } }]
}

test "the quick search finds just the balls that touch, as trying every pair does" (
  kind: Kind,
  other_kind: Kind,
  offset: (i8, i8, i8),
  turn: u8,
) {
  body = shapes.build(kind, Vector {})
  place = Vector {
    x: either_way(offset.0, 2.2),
    y: either_way(offset.1, 1.5),
    z: either_way(offset.2, 0.45),
  }

  expect_every_touch_found(body, shapes.build(other_kind, place, angle: any_angle(turn)))
}

test "the quick search finds things that only touch at their ends" {
  (kind, other_kind) = (each(Kind.all), each(Kind.all))
  for step in -22..=22 {
    other = shapes.build(other_kind, Vector { x: F64(step) / 10.0, y: 0.1 })
    expect_every_touch_found(shapes.build(kind, Vector {}), other)
  }
}

test "two of the largest balls don't touch when they're exactly their radiuses apart" {
  expect not are_touching(Ball(Vector {}, Vector {}, 0.2), Ball(Vector { x: 0.4 }, Vector {}, 0.2))
  expect_every_touch_found(shapes.build(:sofa, Vector {}), shapes.build(:sofa, Vector { x: 0.1 }))
}

fn expect_every_touch_found(body: Body, other: Body) {
  var pairs = List<(Size, Size)>()
  for i, ball in body.balls {
    for j, other_ball in other.balls {
      if are_touching(ball, other_ball) { pairs.push((i, j)) }
    }
  }

  expect touching_balls(body, other) == pairs
}
