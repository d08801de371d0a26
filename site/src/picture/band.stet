// Paints the band. They're only scenery, and take no part in the carrying.
import math { pi }
import ./easel { Easel }
import ./looks
import ./people
import ../hall
import ../person { Person }
import ../vector { Vector, stageward, up }

pub table Musician | x: F64 | y: F64 {
  guitarist        | 14.7   | 0.6
  singer           | 14.9   | 2.4
  drummer          | 15.4   | 4.1
  bassist          | 14.6   | 5.9
}

pub fn Musician.place(self) -> Vector { Vector { x: @x, y: @y, z: hall.stage_height } }

pub fn paint(easel: Easel, musician: Musician, beats: F64) {
  player = pose(musician, beats)
  is_seen_from_front = easel.camera.faces(player.feet, player.facing)
  if not is_seen_from_front { paint_instrument(easel, musician, player) }
  people.paint(easel, player, looks.of(Int(musician) * 5 + 2), 1.0)
  if is_seen_from_front { paint_instrument(easel, musician, player) }
}

fn pose(musician: Musician, beats: F64) -> Person {
  (bob, stroke) = ((beats * pi).cos().abs(), (beats * 2.0 * pi).sin())
  facing = (-stageward).turned(0.6)
  crouch = (if musician == :drummer { 0.3 } else { 0.02 }) + 0.07 * bob
  gaze = facing - up * (0.3 * bob)
  var player = Person { ..Person(1.76, musician.place()), facing, gaze, crouch }
  (left, right) = match musician {
    :singer => (near(player, 0.2, 0.3, 0.65 + 0.15 * bob), near(player, 0.26, -0.03, 0.05))
    :drummer => (
      near(player, 0.45, 0.25, 0.12 * stroke - 0.1),
      near(player, 0.45, -0.25, -0.12 * stroke - 0.1),
    )
    else => (near(player, 0.22, 0.5, -0.22), near(player, 0.24, -0.15, 0.07 * stroke - 0.45))
  }

  player.arms[0].palm = left
  player.arms[1].palm = right
  player
}

// A place that's measured from the player's collar.
fn near(player: Person, ahead: F64, left: F64, above: F64) -> Vector {
  player.collar() + player.facing * ahead + player.leftward() * left + up * above
}

fn paint_instrument(easel: Easel, musician: Musician, player: Person) {
  match musician {
    :guitarist => paint_guitar(easel, player, "#ff5470")
    :bassist => paint_guitar(easel, player, "#5ee7ff")
    :drummer => paint_drums(easel, player)
    :singer => {
      microphone = near(player, 0.24, 0.0, 0.13)
      easel.limb([microphone, player.feet + player.facing * 0.35], 0.025, "#cfc6e6")
      easel.ball(microphone, 0.045, "#1a1020")
    }
  }
}

fn paint_guitar(easel: Easel, player: Person, color: Str) {
  (tail, top) = (near(player, 0.2, -0.22, -0.52), near(player, 0.22, 0.7, -0.14))
  easel.ball(tail, 0.17, color)
  easel.ball(tail.toward(top, 0.2), 0.13, color)
  easel.limb([tail, top], 0.05, "#f3dfb8")
}

fn paint_drums(easel: Easel, player: Person) {
  front = player.feet + player.facing * 0.65
  for side in [-1.0, 1.0] {
    aside = player.leftward() * side
    cymbal = front + aside * 0.75 + up * 1.25
    easel.limb([cymbal, cymbal - up * 1.25], 0.02, "#cfc6e6")
    easel.limb([cymbal - aside * 0.2, cymbal + aside * 0.2 + up * 0.05], 0.045, "#ffd83d")
    tom = front + aside * 0.25 + up * 0.82
    easel.limb([tom - aside * 0.06, tom + aside * 0.06], 0.22, "#c73e8e")
  }

  easel.ball(front + up * 0.37, 0.37, "#c73e8e")
  easel.ball(front + player.facing * 0.05 + up * 0.37, 0.3, "#f6f0ff")
}
