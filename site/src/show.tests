import ./helpers {
  between, center, dropped_on, either_way, expect_nobody_to_help_two, fallen_among, grab,
  is_on_floor, lay, pick_ball, run, toss_in,
}
import ./report
import ./tossing
import ./turnout { Turnout, audience }

// A place in the hall, up to as high as the player can drag.
data Place { along: u8, across: u8, high: u8 }

fn Place.meters(self) -> Vector {
  Vector {
    x: between(@along, 0.0, 14.8),
    y: between(@across, 0.0, 6.5),
    z: between(@high, 2.4, 6.5),
  }
}

type Move =
  | toss(Kind)
  | drop(Place)
  | pull(ball: u8, to: Place)
  | let_go
  | bounce
  | switch_help
  | wait_here(u8)
  | invite(Turnout)
  | thin(Place)
  | clear

type Moves = List<Move> where it.size <= 10

fn make(edit show: Show, move: Move) {
  match move {
    :toss(kind) => toss_in(edit show, kind)
    :drop(place) => show.add(:surfer, tossing.drop(:surfer, show.things, place.meters(), -0.5))
    :pull(pick, to) => if show.things.keys().last() is some(id) {
      grab(edit show, id, pick_ball(show, id, pick), to.meters())
    }
    :let_go => show.pull = none
    :bounce => show.crowd.is_bouncing = not show.crowd.is_bouncing
    :switch_help => show.crowd.helps_up = not show.crowd.helps_up
    :wait_here(pick) => if not show.things.is_empty() {
      show.toggle_wait(show.things.keys()[Int(pick) % show.things.size])
    }
    :invite(turnout) => show.crowd.recast(audience(1, turnout: turnout))
    :thin(place) => for _ in 0..10 { show.crowd.change_one_near(place.meters(), false) }
    :clear => show.clear()
  }
}

// These limits are worked out from the people's heights, without the code that keeps them.
fn expect_nothing_uncanny(show: Show) {
  for person in show.crowd.people {
    expect 0.0 <= person.feet.z < 0.25
    expect -0.5 < person.feet.x < 12.4 and -0.5 < person.feet.y < 7.0
    for arm in person.arms {
      expect arm.palm.z < person.height * 1.33 + 0.25
      expect (arm.palm - person.feet).flat().length() < person.height * 0.63
      expect 0.0 <= arm.force.z < 270.0
    }
  }

  for _, thing in show.things {
    for ball in thing.body.balls {
      place = ball.place()
      expect place.z > -0.1 and -0.601 < place.x < 15.901 and -0.601 < place.y < 7.101
      expect place.distance_to(thing.body.center()) < 1.5
    }
  }
}

test "whatever the player does, no arm stretches or pulls, and nothing bursts or leaves the hall" (
  moves: Moves,
) {
  set_time_limit(2m)
  var show = dropped_on(audience(1), :sofa, 3.0)
  for move in moves {
    make(edit show, move)
    for _ in 0..5 {
      run(edit show, 0.1)
      expect_nothing_uncanny(show)
    }
  }
}

test "whatever the player does to three fallen surfers, their helpers do nothing uncanny" (
  moves: Moves,
) {
  set_time_limit(3m)
  var show = fallen_among(audience(1), x: 3.0)
  lay(edit show, :surfer, 5.2, 3.0, angle: 2.0)
  lay(edit show, :surfer, 5.0, 3.4, z: 0.3)
  run(edit show, 2.1)
  expect show.crowd.is_helping(0) and show.crowd.is_helping(2)
  for move in moves {
    make(edit show, move)
    for _ in 0..5 {
      run(edit show, 0.1)
      expect_nothing_uncanny(show)
      expect_nobody_to_help_two(show)
      for i, id in show.crowd.rescues.helpers {
        expect show.crowd.people[i].is_here and not show.is_pulled(id)
      }
    }
  }
}

test "a surfer who is tossed onto a sofa that's held in a corner doesn't start outside the hall" {
  var show = dropped_on(audience(1), :sofa, 3.0)
  corner = Place { along: 0, across: 0, high: 0 }
  for move in [Move.pull(26, corner), :thin(corner), :toss(:surfer)] {
    make(edit show, move)
    for _ in 0..120 {
      show.tick()
      expect_nothing_uncanny(show)
    }
  }
}

test "nothing is forced through the wall by a drag down the whole hall, by any of its balls" {
  set_time_limit(2m)
  kind = each(Kind.all)
  for ball in 0..shapes.build(kind, Vector {}).balls.size {
    var show = dropped_on([], kind, 14.0)
    make(edit show, :pull(u8(ball), Place { along: 0, across: 0, high: 0 }))
    for _ in 0..600 {
      show.tick()
      expect_nothing_uncanny(show)
    }
  }
}

test "a full hall's worth of things, tossed in a heap, all end up on the stage or the floor" {
  set_time_limit(2m)
  var show = Show(audience(1))
  show.crowd.helps_up = false
  first = each(0, 1, 2)
  for i in 0..most_things { toss_in(edit show, Kind.all[(first + i) % 3]) }
  for _ in 0..160 {
    run(edit show, 0.25)
    expect_nothing_uncanny(show)
  }

  expect show.things.keys().all(id => center(show, id: id).z < 1.7)

  // So many at once can be too much for the crowd. tossing.tests has the loads that it does bear.
  expect show.arrivals + show.things.size == most_things
  for _, thing in show.things {
    is_on_pile = show.things.any((_, under) => {
      is_on_floor(under) and contacts.are_in_contact(thing.body, under.body)
    })

    expect not thing.has_arrived and (is_on_floor(thing) or is_on_pile)
  }
}

test "with nobody there, nothing stays up" {
  var show = dropped_on([], each(Kind.all), 3.0)
  run(edit show, 0.5)
  expect center(show).z.is_near(center(dropped_on([], show.things[0].kind, 3.0)).z - 1.225, 0.02)
}

test "the player's hand holds up one thing, and the others fall" {
  var show = Show([])
  for x in [2.0, 6.0, 10.0] {
    show.add(:sofa, shapes.build(:sofa, Vector { x, y: 3.0, z: 5.0 }))
  }

  grab(edit show, 1, 0, show.things[1].body.balls[0].place())
  run(edit show, 0.5)
  expect [0, 1, 2].map(id => show.is_pulled(id)) == [false, true, false]
  expect [0, 1, 2].map(id => center(show, id: id).z < 4.0) == [true, false, true]
}

// A thing that's thrown in among people's shoulders, anywhere in the crowd.
data Tumble { kind: Kind, turnout: Turnout, place: Place, speed: (i8, i8) }

test "what gets in among the crowd is either lifted out again, or set down and let go" (
  tumble: Tumble,
) {
  set_time_limit(2m)
  Tumble { kind, turnout, place, speed } = tumble
  start = Vector {
    x: between(place.along, 0.6, 11.0),
    y: between(place.across, 0.6, 5.8),
    z: between(place.high, 0.72, 1.95),
  }

  var show = Show(audience(1, turnout: turnout))
  show.crowd.helps_up = false
  show.add(kind, shapes.build(kind, start, velocity: Vector {
    x: either_way(speed.0, 8.0),
    y: either_way(speed.1, 8.0),
  }))

  for _ in 0..8 {
    run(edit show, 1.0)
    if center(show).z > 1.3 { return }
  }

  expect is_on_floor(show.things[0]) and show.crowd.grips.spots.is_empty()
  expect report.of(show, 0).news.ends_with("is down on the floor. Drag to lift.")
}

test "no part of a mattress that's dragged fast into a corner comes out through the wall" {
  var show = Show([])
  show.add(:mattress, shapes.build(:mattress, Vector { x: 14.7, y: 5.9, z: 2.4 }, angle: 0.3))
  grab(edit show, 0, 34, Vector { z: 2.4 })
  for _ in 0..400 {
    show.tick()
    for ball in show.things[0].body.balls {
      expect min(ball.place().x, ball.place().y) + ball.radius > -0.5
    }
  }
}

// The tests of the show's parts share what follows.

type Whereabouts = aloft | floor | stage

// A sold-out hall, a second after a surfer was put in each of these places, well apart.
fn hall_with(places: [Whereabouts]) -> Show {
  var show = Show(audience(1))
  for i, whereabouts in places {
    (x, y) = (1.5 + F64(i / 2) * 2.6, 1.7 + F64(i % 2) * 3.1)
    place = match whereabouts {
      :aloft => Vector { x, y, z: 2.4 }
      :floor => Vector { x, y, z: 0.2 }
      :stage => Vector { x: 14.0, y, z: 1.5 }
    }

    show.add(:surfer, shapes.build(:surfer, place))
  }

  run(edit show, 1.0)
  show
}

// Tosses one more in, and returns the things that made way. The first to come in is 0.
fn displaced_by_toss(edit show: Show) -> List<Int> {
  before = show.things.keys()
  toss_in(edit show, :mattress)
  before.filter(id => not show.things.has(id))
}
