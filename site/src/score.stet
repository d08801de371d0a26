// What the band plays: four chords, a bar each, in eighth notes.

// A pitch is in semitones above the A at 55 Hz.
pub type Note = kick | bass(pitch: Int) | chime(pitch: Int)

// A minor, F, C and G, each as its root and its third.
const chords = [(12, 3), (8, 4), (15, 4), (10, 4)]

// The tune only joins in while the crowd is bouncing.
pub fn notes_at(eighth: Size, is_bouncing: Bool) -> List<Note> {
  (root, third) = chords[eighth / 8 % chords.size]
  var notes: List<Note> = [if eighth % 2 == 0 { :kick } else { :bass(root) }]
  if is_bouncing {
    notes.push(:chime(root + 24 + [0, 7, 12, 7, third, 7, 12, third][eighth % 8]))
  }

  notes
}

pub fn hertz(pitch: Int) -> F64 { 55.0 * (F64(pitch) / 12.0).exp2() }

expect hertz(36) == 440.0
expect notes_at(0, false) == [:kick] and notes_at(9, false) == [:bass(8)]
expect notes_at(36, true) == [:kick, :chime(39)]
