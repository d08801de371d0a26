// Plays the score in time with the show, so that the crowd moves to what's heard.
import browser
import ./concert
import ./dancing { beats_per_second }
import ./score { Note }

// A browser only allows sound after a press, so this is made when it's first turned on.
var audio: AudioContext? = none
pub var is_on = false
var last_eighth = -1

pub fn toggle() {
  if @audio is none and window.supports("AudioContext") { @audio = AudioContext() }
  @is_on = not @is_on and @audio is not none
}

// This runs in every frame. Each note is booked just ahead of its time, so an uneven frame rate
// doesn't upset the rhythm.
pub fn keep_time() {
  context = @audio else return
  now = concert.show.seconds()
  eighth = ((now + 0.06) * beats_per_second * 2.0).floor().to_int_clamped(0)
  if not @is_on or eighth == @last_eighth { return }
  @last_eighth = eighth
  wait = max(F64(eighth) / 2.0 / beats_per_second - now, 0.0)
  for note in score.notes_at(eighth, concert.is_bouncing) {
    play(context, note, context.current_time + wait)
  }
}

fn play(context: AudioContext, note: Note, at: F64) {
  match note {
    :kick => {
      drum = OscillatorNode(context)
      drum.frequency.set_value_at_time(150, at)
      drum.frequency.exponential_ramp_to_value_at_time(42, at + 0.12)
      strike(context, drum, at, 0.45)
    }
    :bass(pitch) => strike(context, tone(context, pitch), at, 0.3)
    :chime(pitch) => strike(context, tone(context, pitch), at, 0.1)
  }
}

fn tone(context: AudioContext, pitch: Int) -> OscillatorNode {
  OscillatorNode(context, frequency: score.hertz(pitch), type: :triangle)
}

// Sounds an oscillator, and lets it die away.
fn strike(context: AudioContext, source: OscillatorNode, at: F64, loudness: F64) {
  volume = GainNode(context, gain: 0)
  volume.gain.set_value_at_time(0, at)
  volume.gain.linear_ramp_to_value_at_time(loudness, at + 0.005)
  volume.gain.exponential_ramp_to_value_at_time(0.001, at + 0.35)
  source.connect(volume)
  volume.connect(context.destination)
  source.start(at)
  source.stop(at + 0.35)
}
