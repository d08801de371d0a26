// Everything that has a key, in one list that also feeds the help.
import widgets/shortcuts { Command }
import ./concert
import ./director
import ./shapes { Kind }
import ./sound

pub type Action =
  | toss(Kind)
  | clear
  | next_thing
  | wait_here
  | bounce
  | help_up
  | next_camera
  | pause
  | slow_motion
  | music
  | help

pub const all: List<Command<Action>> = [
  Command { id: :toss(:surfer), label: "Toss in a surfer", keys: "1" },
  Command { id: :toss(:mattress), label: "Toss in an air mattress", keys: "2" },
  Command { id: :toss(:sofa), label: "Toss in a sofa", keys: "3" },
  Command { id: :clear, label: "Clear everything away", keys: "x" },
  Command { id: :next_thing, label: "Follow the next thing", keys: "n" },
  Command { id: :wait_here, label: "Wait here, or go on", keys: "w" },
  Command { id: :bounce, label: "Start or stop bouncing", keys: "b" },
  Command { id: :help_up, label: "Switch Help up on or off", keys: "h" },
  Command { id: :next_camera, label: "Change the camera", keys: "c" },
  Command { id: :pause, label: "Pause or play", keys: "p" },
  Command { id: :slow_motion, label: "Slow down or speed up", keys: "s" },
  Command { id: :music, label: "Turn the music on or off", keys: "m" },
  Command { id: :help, label: "Show this help", keys: "?" },
]

pub var shows_help = false
var listener = shortcuts.Listener()

pub fn press(event: KeyEvent) {
  // A select counts as a text field, but nothing is typed on this page. The listener keeps each of
  // these keys from the browser, which would choose an option by it, so it hears repeats too.
  chosen = @listener.press(KeyEvent { ..event, in_text_field: false }, all) else return

  // A key that's held down only counts once, or it would rain sofas.
  if not event.repeat { run(chosen) }
}

pub fn run(chosen: Action) {
  match chosen {
    :toss(kind) => concert.make(:toss(kind))
    :clear => concert.make(:clear)
    :next_thing => concert.make(:follow_next)
    :wait_here => concert.make(:toggle_wait)
    :bounce => concert.make(:toggle_bouncing)
    :help_up => concert.make(:toggle_help_up)
    :next_camera => director.next_viewpoint()
    :pause => concert.toggle_pause()
    :slow_motion => concert.toggle_slow_motion()
    :music => sound.toggle()
    :help => @shows_help = true
  }
}

pub fn close_help() { @shows_help = false }
