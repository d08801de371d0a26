// What the page says about the show.
import ./ball { gravity, ticks_per_second }
import ./contacts
import ./dancing { beats_per_second }
import ./fallen
import ./rescues
import ./show { Show }
import ./thing { Thing }

pub data Report {
  people: Int,
  hands: Int,
  kilograms: F64,
  arrivals: Int,
  news: Text,
  topic: Topic?,
}

// What the news is about, which is all that Wait here goes by.
pub data Topic { subject: Int, ride: Int?, is_waiting: Bool }

fn topic_of(show: Show, subject: Int?) -> Topic? {
  id = try subject
  Topic { subject: id, ride: show.ride_of(id), is_waiting: show.is_waiting(id) }
}

// The weight on the hands swings with each bounce, so it's averaged over a beat of the music.
pub type Scales { newtons: F64 = 0.0, readings: Int = 0, kilograms: F64 = 0.0 }

const readings_per_beat = (F64(ticks_per_second) / beats_per_second).round().to_int_clamped()

pub fn Scales.new() -> Scales { Scales {} }

// Takes one tick's reading, and returns true if that completes a beat.
pub fn Scales.weigh(edit self, show: Show) -> Bool {
  for hand, _ in show.crowd.grips.spots {
    @newtons += show.crowd.people[hand.person].arm(hand.side).force.z
  }

  @readings += 1
  if @readings < readings_per_beat { return false }
  self = Scales { kilograms: @newtons / F64(@readings) / gravity }
  true
}

// The news is about `subject`, and the figures are for the whole hall.
pub fn of(show: Show, subject: Int?, scales: Scales = Scales {}) -> Report {
  hands = show.crowd.grips.spots.count((hand, spot) => {
    show.things.get(spot.thing) is some(thing) and show.crowd.is_holding(hand, spot, thing.body)
  })

  Report {
    people: show.crowd.headcount(),
    hands,
    kilograms: scales.kilograms,
    arrivals: show.arrivals,
    news: news_of(show, subject),
    topic: topic_of(show, subject),
  }
}

// A report's news stands until the next, so that it can be read, but never once its topic changes.
// A tick or a drag can do that between reports, and the news mustn't disagree with Wait here.
pub fn Report.news_now(self, show: Show, subject: Int?) -> Text {
  if @topic == topic_of(show, subject) { @news } else { news_of(show, subject) }
}

fn news_of(show: Show, subject: Int?) -> Text {
  id = subject else return "The crowd is waiting. Toss something in!"
  thing = show.things[id]
  name = "The {thing.kind.label.lower_ascii()}"
  if show.is_pulled(id) { return "{name} is in your hand." }
  if thing.is_on_stage() { return "{name} made it to the stage!" }
  if news_of_help(show, id) is some(news) { return news }
  if show.ride_of(id) is some(ride) {
    return "{name} is riding on the {show.things[ride].kind.label.lower_ascii()}."
  }

  has_hands = not show.crowd.pushes_on(id, thing.body).is_empty()
  if thing.touches_floor() and not has_hands { return "{name} is down on the floor. Drag to lift." }
  if show.things.any((other_id, other) => other_id != id and is_resting_on(thing, other)) {
    return "{name} is on top of the pile."
  }

  if not has_hands { return "{name} is in the air!" }
  if thing.body.center().z < 1.5 { return "{name} is sinking…" }
  if thing.is_asked_to_wait() { return "{name} is waiting here." }
  "{name} is being passed along."
}

// This is none for anything but a fallen surfer, and while Help up is off.
fn news_of_help(show: Show, id: Int) -> Text? {
  (crowd, thing) = (show.crowd, show.things[id])
  if crowd.is_helping(id) { return "The surfer is being helped up." }
  holds = crowd.holds(show.things, show.pull?.spot.thing)
  if not crowd.helps_up or not rescues.is_down(id, thing, holds) { return none }
  if fallen.is_pinned(thing, show.things) { return "The surfer is pinned. Drag to free them." }
  if fallen.has_enough_neighbors(crowd.people, thing.body.center()) {
    "The surfer is down. Help is coming."
  } else {
    "Too few people to help the surfer up. Fill in, or drag to lift."
  }
}

fn is_resting_on(thing: Thing, other: Thing) -> Bool {
  is_above = thing.body.center().z > other.body.center().z + 0.15
  is_above and contacts.are_in_contact(thing.body, other.body)
}
