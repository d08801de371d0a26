// How helpers move: they step up beside a fallen surfer, squat, and stand up as the surfer rises.
import ./choosing
import ./grips { Grips, Hand, Spot }
import ./person { Intent, Person, Side }
import ./rescues { Rescues }
import ./thing { Things }
import ./vector { Vector }

// This replaces whatever the helpers meant to do, so they don't dance or step back.
pub fn direct(edit people: List<Person>, rescues: Rescues, grips: Grips, things: Things) {
  var spoken_for = choosing.covered_spots(people, grips)
  for i, id in rescues.helpers {
    body = things[id].body
    var spots = Side.all.filter_map(side => grips.spots.get(Hand { person: i, side }))
    if spots.is_empty() {
      // Each makes for a different spot, or they'd all crowd around the nearest.
      all = List.filled_by(body.balls.size, ball => Spot { thing: id, ball })
      nearest = all.min_by(spot => {
        (spoken_for.has(spot), (body.balls[spot.ball].place() - people[i].feet).flat().length())
      }) else panic("a surfer has no spots")

      spots.push(nearest)
      spoken_for.push(nearest)
    }

    var work = Vector {}
    for spot in spots { work += body.balls[spot.ball].underside() / F64(spots.size) }
    people[i].intent = intent_for(people[i], work, things)
  }
}

// `work` is the middle of the spots that a helper holds, or the one that they're going for.
fn intent_for(helper: Person, work: Vector, things: Things) -> Intent {
  // The shoulders stay a little above the hands, so the legs do the first part of the lift.
  crouch = (helper.height * 0.6 - work.z).clamp(0.0, helper.height * 0.42)
  Intent {
    gaze: (work - helper.head()).unit(),
    crouch,
    walk: (approach(helper, work) + sidestep(helper, things)).limited_to(1.2),
    is_hurried: helper.intent.is_hurried,
    is_helping: true,
  }
}

// A helper would like their work close by, and will step over anything to keep it within reach.
fn approach(helper: Person, work: Vector) -> Vector {
  offset = (work - helper.feet).flat()
  gap = offset.length() / helper.reach()
  offset.unit() * ((gap - 0.4) * 3.0 + max(gap - 0.6, 0.0) * 20.0)
}

// Otherwise they keep their feet off whatever is lying there.
fn sidestep(helper: Person, things: Things) -> Vector {
  var away = Vector {}
  for _, thing in things {
    for ball in thing.body.balls {
      if ball.place().z > helper.height * 0.7 { continue }
      offset = (helper.feet - ball.place()).flat()
      away += offset.unit() * (max(ball.radius + 0.18 - offset.length(), 0.0) * 10.0)
    }
  }

  away.limited_to(1.5)
}
