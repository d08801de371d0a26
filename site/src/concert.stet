// The show that's running, and what the player can do to it.
import ./ball { tick_seconds }
import ./report
import ./shapes { Kind }
import ./show { Show }
import ./tossing
import ./turnout
import ./vector { Vector }

pub var show = Show(turnout.audience(1))

// This is only brought up to date four times a second, so that its figures can be read.
pub var latest_report = report.of(Show([]), none)
var reported_at = 0.0

// Time that has passed on the screen and not yet in the show, which only moves in whole ticks.
var seconds_owed = 0.0

// The thing that the camera and the news follow.
pub fn subject() -> Int? { @show.things.keys().last() }
pub fn subject_place() -> Vector? { @show.things[try subject()].body.center() }

pub fn advance(seconds: F64) {
  @seconds_owed += seconds
  while @seconds_owed >= tick_seconds {
    @show.tick()
    @seconds_owed -= tick_seconds
  }

  if @show.seconds() - @reported_at >= 0.25 { update_report() }
}

fn update_report() {
  @latest_report = report.of(@show, subject())
  @reported_at = @show.seconds()
}

fn luck() -> F64 { F64(Random.below(201) - 100) / 100.0 }

pub fn toss(kind: Kind) {
  @show.add(kind, tossing.toss(kind, @show.things, luck()))
  update_report()
}

pub fn clear() {
  @show.clear()
  update_report()
}
