// How people move to the music.
import math { pi, tau }
import ./hall
import ./person { Intent, Person }

pub const beats_per_second = 126.0 / 60.0

// What someone does while nothing is near them. Everyone nods along, and the keen ones wave.
pub fn dance(person: Person, seconds: F64, is_bouncing: Bool) -> Intent {
  // People take their cue from those in front, so each beat ripples from the stage to the back.
  lateness = (hall.stage_edge - person.home.x) * 0.07 + person.keenness * 0.12
  beats = seconds * beats_per_second - lateness
  phase = beats.floor_mod(1.0)
  mood = person.keenness + 0.2 * (seconds * 0.3 + person.home.x * 9.0).sin()
  Intent {
    crouch: (if is_bouncing { 0.09 } else { 0.03 }) * (1.0 + (tau * (phase + 0.2)).cos()),
    jump: if is_bouncing and phase < 0.15 { 1.65 + 0.3 * person.keenness } else { 0.0 },
    readiness: if mood > (if is_bouncing { 0.35 } else { 0.8 }) { 1.0 } else { 0.0 },
    sway: 0.2 * (beats * pi / 2.0).sin(),
  }
}
