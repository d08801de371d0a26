// What the page says about the show.
import ./ball { gravity }
import ./contacts { are_touching }
import ./hall
import ./show { Show }
import ./thing { Thing }

pub data Report { hands: Int, kilograms: F64, arrivals: Int, news: Text }

// The news is about `subject`, and the figures are for the whole hall.
pub fn of(show: Show, subject: Int?) -> Report {
  var hands = 0, newtons = 0.0
  for hand, spot in show.crowd.grips.spots {
    thing = show.things.get(spot.thing) else continue
    if show.crowd.is_holding(hand, spot, thing.body) {
      hands += 1
      newtons += show.crowd.people[hand.person].arm(hand.side).force.z
    }
  }

  news = if subject is some(id) {
    news_of(show, id)
  } else {
    "The crowd is waiting. Toss something in!"
  }

  Report { hands, kilograms: newtons / gravity, arrivals: show.arrivals, news }
}

fn news_of(show: Show, id: Int) -> Text {
  thing = show.things[id]
  name = "The {thing.kind.label.lower_ascii()}"
  if show.is_pulled(id) { return "{name} is in your hand." }
  if thing.is_on_stage() { return "{name} made it to the stage!" }
  if is_down(thing) { return "{name} is down on the floor. Drag to lift." }
  if ride_under(show, thing) is some(ride) {
    return "{name} is riding on the {ride.kind.label.lower_ascii()}."
  }

  if show.crowd.pushes_on(id, thing.body).is_empty() { return "{name} is in the air!" }
  if thing.body.center().z < 1.5 { "{name} is sinking…" } else { "{name} is being passed along." }
}

fn is_down(thing: Thing) -> Bool {
  thing.body.center().z < 0.8 and thing.body.balls.any(hall.touches_ground)
}

fn ride_under(show: Show, rider: Thing) -> read Thing? {
  for _, thing in show.things {
    offset = rider.body.center() - thing.body.center()
    is_under = offset.z > 0.03 and offset.flat().length() < 0.8
    if is_under
        and thing.body.balls.any(ball => rider.body.balls.any(other => are_touching(ball, other))) {
      return thing
    }
  }

  none
}
