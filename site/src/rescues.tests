import ./ball { Ball }
import ./body { Body }
import ./helpers { center, fallen_among, grab, lay, run, thinned_to }
import ./shapes { Kind }
import ./show { Show }
import ./turnout { audience }

fn team_of(show: Show, id: Int = 0) -> List<Size> {
  show.crowd.rescues.helpers.filter((_, surfer) => surfer == id).keys()
}

test "help starts after two seconds down, and comes from within 1.5 m" {
  var show = fallen_among(audience(1))
  run(edit show, 1.98)
  expect not show.crowd.is_helping(0) and team_of(show).is_empty()
  run(edit show, 0.04)
  expect show.crowd.is_helping(0) and not team_of(show).is_empty()
  for i in team_of(show) {
    home = show.crowd.people[i].home
    expect (home.x - 4.0).hypot(home.y - 3.25) <= 1.5
  }
}

test "nobody helps a mattress or a sofa, or anyone while Help up is off" {
  kind = each(Kind.all)
  var show = Show(audience(1))
  show.crowd.helps_up = kind != :surfer
  lay(edit show, kind, 4.0, 3.25)
  run(edit show, 3.0)
  expect show.crowd.rescues.helpers.is_empty() and center(show).z < 0.4
}

test "13 people don't start to help, 14 do, and they stop when one of them leaves" {
  set_time_limit(2m)
  seed = each(1, 2, 3)
  var show = fallen_among(thinned_to(13, audience(seed)))
  for _ in 0..7200 {
    show.tick()
    expect team_of(show).is_empty()
  }

  show.crowd.recast(thinned_to(14, audience(seed)))
  run(edit show, 1.5)
  expect show.crowd.is_helping(0)
  show.crowd.recast(thinned_to(13, audience(seed)))
  show.tick()
  expect not show.crowd.is_helping(0)
}

test "a helper who is sent away is replaced" {
  var show = fallen_among(audience(1))
  run(edit show, 2.2)
  team = team_of(show)
  var people = audience(1)
  people[team[0]].is_here = false
  show.crowd.recast(people)
  run(edit show, 0.05)
  expect team_of(show).size == team.size and not team_of(show).has(team[0])
}

test "a grab stops the help at once, and none starts until two seconds after it ends" {
  var show = fallen_among(audience(1))
  run(edit show, 2.2)
  target = show.things[0].body.balls[4].place().at_height(0.0)
  grab(edit show, 0, 4, target)
  for _ in 0..2400 {
    show.tick()
    expect team_of(show).is_empty() and not show.crowd.is_helping(0)
  }

  expect center(show).z < 0.2
  show.pull = none
  run(edit show, 1.98)
  expect not show.crowd.is_helping(0)
  run(edit show, 0.04)
  expect show.crowd.is_helping(0)
}

test "after ten seconds of trying, the crowd rests for five, and tries again" {
  // Only the crowd moves, so the surfer can't be lifted.
  show = fallen_among(audience(1))
  var crowd = show.crowd, changes = List<F64>()
  for _ in 0..240 * 33 {
    was_helping = crowd.is_helping(0)
    crowd.tick(show.things, none, Map())
    if crowd.is_helping(0) != was_helping { changes.push((crowd.seconds() * 10.0).round() / 10.0) }
  }

  expect changes == [2.0, 12.0, 17.0, 27.0, 32.0]
}

test "a surfer who is too heavy to lift is set down after ten seconds, and tried again later" {
  // This one has a single spot, and no one hand can lift 65 kg.
  var show = Show(audience(1))
  show.add(:surfer, Body([Ball(Vector { x: 4.0, y: 3.25, z: 0.1 }, Vector {}, 0.1)], [], 65.0))
  for (seconds, is_helping, hands) in [
    (11.9, true, 1), (1.1, false, 0), (3.9, false, 0), (1.1, true, 1),
  ] {
    run(edit show, seconds)
    expect show.crowd.is_helping(0) == is_helping and show.crowd.grips.spots.size == hands
  }
}

test "two surfers are helped at once by different people, unless there aren't enough for both" {
  (count, y, is_shared) = each((99, 6.0, false), (16, 3.25, true))
  var show = fallen_among(thinned_to(count, audience(1)))
  lay(edit show, :surfer, 4.0, y, z: if is_shared { 0.3 } else { 0.0 })
  run(edit show, 2.1)
  expect [0, 1].count(id => show.crowd.is_helping(id)) == if is_shared { 1 } else { 2 }
  for id in [0, 1] {
    expect team_of(show, id: id).is_empty() != show.crowd.is_helping(id)
  }
}

test "helpers are free again once their surfer has been cleared away" {
  var show = fallen_among(audience(1))
  run(edit show, 2.2)
  show.clear()
  show.tick()
  expect show.crowd.rescues.helpers.is_empty() and show.crowd.rescues.surfers.is_empty()
}

test "a surfer isn't down while the crowd is still lowering them" {
  var show = Show(audience(1)), ticks_held = 0
  lay(edit show, :surfer, 4.0, 3.25, z: 0.8)
  while not show.crowd.is_helping(0) and show.seconds() < 10.0 {
    show.tick()
    if show.crowd.people.any(person => person.load() > 0.0) {
      ticks_held = (show.seconds() * 240.0).to_int_clamped()
    }
  }

  expect ticks_held > 120 and (show.seconds() - F64(ticks_held) / 240.0).is_near(2.0, 0.1)
}

test "people are counted from where the surfer lay, until the surfer is shoved half a meter" {
  // The only people here are toward the back, and there are just enough of them.
  people = thinned_to(14, audience(1))
    .filter(person => { (person.home.x - 4.0).hypot(person.home.y - 3.25) <= 1.5 })

  var show = fallen_among(people)
  run(edit show, 2.05)
  for (x, is_helping) in [(4.48, true), (4.52, false)] {
    var crowd = copy show.crowd
    crowd.tick(fallen_among([], x: x).things, none, Map())
    expect crowd.is_helping(0) == is_helping
  }
}
