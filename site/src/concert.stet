// The show that's running, and what the player can do to it. It only changes in two ways: time
// passes in `advance`, and the player makes a `Change`. Those two keep the report up to date.
import ./ball { tick_seconds }
import ./body { Body }
import ./grips { Spot }
import ./pulling { Pull }
import ./report
import ./shapes { Kind }
import ./show { Show }
import ./tossing
import ./turnout { Turnout, audience }
import ./vector { Vector }

const audience_seed = 1

pub var show = Show(audience(audience_seed))

// This is none once the player has changed the crowd by hand.
pub var lineup: Turnout? = :sold_out
pub live is_bouncing = @show.crowd.is_bouncing
pub live helps_up = @show.crowd.helps_up
pub live is_waiting = subject() is some(id) and @show.is_waiting(id)

pub var is_paused = false
pub var is_slow = false

// A report stands until the next beat or change, so that it can be read.
pub var latest_report = report.of(Show([]), none)
pub live news = @latest_report.news_now(@show, subject())
var scales = report.Scales()

// Time that has passed on the screen and not yet in the show, which only moves in whole ticks.
var seconds_owed = 0.0

var last_touched = 0

// The camera and the news follow what the player touched last, or else the newest thing.
pub fn subject() -> Int? {
  if @show.things.has(@last_touched) { @last_touched } else { @show.things.keys().last() }
}

pub fn subject_place() -> Vector? { @show.things[try subject()].body.center() }

pub fn advance(seconds: F64) {
  if @is_paused { return }
  @seconds_owed += if @is_slow { seconds / 4.0 } else { seconds }
  while @seconds_owed >= tick_seconds {
    @show.tick()
    @seconds_owed -= tick_seconds
    if @scales.weigh(@show) { update_report() }
  }
}

fn update_report() {
  @latest_report = report.of(@show, subject(), scales: @scales)
}

// Someone who has asked for less motion starts with a still picture of a surfer being carried.
pub fn open(is_still: Bool) {
  make(:toss(:surfer))
  if is_still {
    advance(3.0)
    @is_paused = true
  }
}

pub fn toggle_pause() { @is_paused = not @is_paused }
pub fn toggle_slow_motion() { @is_slow = not @is_slow }

// All that the player can do to the show, or to what the news is about. A new handler needs a case
// here and an arm in `make`, and does nothing about the report itself.
pub type Change =
  | toss(Kind)
  | drop_surfer(Vector)
  | clear
  | follow_next
  | toggle_wait
  | toggle_bouncing
  | toggle_help_up
  | invite(Turnout)
  | brush(place: Vector, is_wanted: Bool)
  | pull(spot: Spot, target: Vector)
  | let_go

pub fn make(change: Change) {
  match change {
    :toss(kind) => add(kind, tossing.toss(kind, @show.things, luck()))
    :drop_surfer(place) => add(:surfer, tossing.drop(:surfer, @show.things, place, luck()))
    :clear => clear()
    :follow_next => follow_after(subject() else return)
    :toggle_wait => @show.toggle_wait(subject() else return)
    :toggle_bouncing => @show.crowd.is_bouncing = not @is_bouncing
    :toggle_help_up => @show.crowd.helps_up = not @helps_up
    :invite(chosen) => invite(chosen)
    :brush(place, is_wanted) => change_one_person_near(place, is_wanted)
    :pull(spot, target) => pull(spot, target)
    :let_go => @show.pull = none
  }

  if not plays_out_over_time(change) { update_report() }
}

// Such a change is left to the next beat's report. A drag is made again in every frame, so the
// figures would flicker, and a bounce shows in them only once people have jumped.
fn plays_out_over_time(change: Change) -> Bool {
  change is :pull(_, _) | :let_go | :toggle_bouncing
}

fn luck() -> F64 { F64(Random.below(201) - 100) / 100.0 }

// Whatever sets something moving also ends a pause, or it would seem to have done nothing.
fn add(kind: Kind, take body: Body) {
  id = @show.add(kind, body)

  // The keys drag the subject, so that stays the same for as long as the player is holding it.
  if @show.pull is none { @last_touched = id }
  @is_paused = false
}

fn clear() {
  @show.clear()
  @scales = report.Scales()
}

// Makes the next thing the subject, and after the newest, the oldest.
fn follow_after(current: Int) {
  ids = @show.things.keys()
  @last_touched = ids.first_where(id => id > current) else ids[0]
}

fn invite(chosen: Turnout) {
  @lineup = chosen
  @show.crowd.recast(audience(audience_seed, turnout: chosen))
}

fn change_one_person_near(place: Vector, is_wanted: Bool) {
  before = @show.crowd.headcount()
  @show.crowd.change_one_near(place, is_wanted)
  if @show.crowd.headcount() != before { @lineup = none }
}

// Has the player's hand draw a spot toward `target`, unless the spot's thing has gone.
fn pull(spot: Spot, target: Vector) {
  if not @show.things.has(spot.thing) { return }
  if @show.pull is none { @is_paused = false }
  @last_touched = spot.thing
  @show.pull = Pull { spot, target: pulling.over_rides(target, spot.thing, @show.things) }

  // Even a grab that's over before the next tick ends a wait.
  @show.end_waits()
}
