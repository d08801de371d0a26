// The show that's running, and what the player can do to it.
import ./ball { tick_seconds }
import ./body { Body }
import ./grips { Spot }
import ./pulling { Pull }
import ./report
import ./shapes { Kind }
import ./show { Show }
import ./tossing
import ./turnout { Turnout, audience }
import ./vector { Vector }

const audience_seed = 1

pub var show = Show(audience(audience_seed))

// This is none once the player has changed the crowd by hand.
pub var lineup: Turnout? = :sold_out
pub live is_bouncing = @show.crowd.is_bouncing
pub live helps_up = @show.crowd.helps_up
pub live is_waiting = subject() is some(id) and @show.is_waiting(id)

pub var is_paused = false
pub var is_slow = false

// This is only brought up to date once a beat, so that its figures can be read.
pub var latest_report = report.of(Show([]), none)
pub live news = @latest_report.news_now(@show, subject())
var scales = report.Scales()

// Time that has passed on the screen and not yet in the show, which only moves in whole ticks.
var seconds_owed = 0.0

var last_touched = 0

// The camera and the news follow what the player touched last, or else the newest thing.
pub fn subject() -> Int? {
  if @show.things.has(@last_touched) { @last_touched } else { @show.things.keys().last() }
}

// Makes the next thing the subject, and after the newest, the oldest.
pub fn follow_next() {
  current = subject() else return
  ids = @show.things.keys()
  @last_touched = ids.first_where(id => id > current) else ids[0]
  update_report()
}

pub fn subject_place() -> Vector? { @show.things[try subject()].body.center() }

pub fn advance(seconds: F64) {
  if @is_paused { return }
  @seconds_owed += if @is_slow { seconds / 4.0 } else { seconds }
  while @seconds_owed >= tick_seconds {
    @show.tick()
    @seconds_owed -= tick_seconds
    if @scales.weigh(@show) { update_report() }
  }
}

fn update_report() {
  @latest_report = report.of(@show, subject(), scales: @scales)
}

fn luck() -> F64 { F64(Random.below(201) - 100) / 100.0 }

// Someone who has asked for less motion starts with a still picture of a surfer being carried.
pub fn open(is_still: Bool) {
  toss(:surfer)
  if is_still {
    advance(3.0)
    @is_paused = true
  }
}

pub fn toss(kind: Kind) { add(kind, tossing.toss(kind, @show.things, luck())) }

pub fn drop_surfer(place: Vector) {
  add(:surfer, tossing.drop(:surfer, @show.things, place, luck()))
}

// Whatever sets something moving also ends a pause, or it would seem to have done nothing.
fn add(kind: Kind, take body: Body) {
  id = @show.add(kind, body)

  // The keys drag the subject, so that stays the same for as long as the player is holding it.
  if @show.pull is none { @last_touched = id }
  @is_paused = false
  update_report()
}

pub fn toggle_pause() { @is_paused = not @is_paused }
pub fn toggle_slow_motion() { @is_slow = not @is_slow }

// Has the player's hand draw a spot toward `target`, unless the spot's thing has gone.
pub fn pull(spot: Spot, target: Vector) {
  if not @show.things.has(spot.thing) { return }
  if @show.pull is none { @is_paused = false }
  @last_touched = spot.thing
  @show.pull = Pull { spot, target: pulling.over_rides(target, spot.thing, @show.things) }

  // Even a grab that's over before the next tick ends a wait.
  @show.end_waits()
}

pub fn let_go() { @show.pull = none }

pub fn toggle_bouncing() { @show.crowd.is_bouncing = not @is_bouncing }

pub fn toggle_help_up() {
  @show.crowd.helps_up = not @helps_up
  update_report()
}

pub fn toggle_wait() {
  id = subject() else return
  @show.toggle_wait(id)
  update_report()
}

pub fn invite(chosen: Turnout) {
  @lineup = chosen
  @show.crowd.recast(audience(audience_seed, turnout: chosen))
  update_report()
}

pub fn change_one_person_near(place: Vector, is_wanted: Bool) {
  before = @show.crowd.headcount()
  @show.crowd.change_one_near(place, is_wanted)
  if @show.crowd.headcount() != before { @lineup = none }
  update_report()
}

pub fn clear() {
  @show.clear()
  @scales = report.Scales()
  update_report()
}
