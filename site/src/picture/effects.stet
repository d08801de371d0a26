// Paints what hangs in the air: beams of light and confetti.
import browser
import math { pi }
import random
import ./easel { Easel }
import ../hall
import ../thing { Thing }
import ../vector { Vector, up }

// The stage's lights sweep the hall, and a spotlight follows each thing.
pub fn paint_beams(easel: Easel, beats: F64, spotlit: [Vector]) {
  easel.pen.global_composite_operation = :lighter
  for i, color in ["#ff3da6", "#2fc8ff", "#9a5cff", "#ff3da6"] {
    lamp = Vector { x: hall.stage_back - 1.0, y: 0.3 + 2.0 * F64(i), z: 5.6 }
    sweep = beats * pi / 8.0 + F64(i) * 1.7
    aim = Vector { x: 4.5 + 4.0 * sweep.sin(), y: 3.2 + 2.5 * (sweep * 0.7).cos(), z: 1.5 }
    paint_beam(easel, lamp, aim, "{color}58", "{color}00")
    easel.ball(lamp, 0.2, "{color}50")
    easel.ball(lamp, 0.09, "#ffffff")
  }

  for place in spotlit {
    lamp = Vector { x: place.x * 0.5 + 3.0, y: 3.2, z: 8.0 }
    paint_beam(easel, lamp, lamp.toward(place, 1.25), "#ffe9b838", "#ffe9b800")
  }

  easel.pen.global_composite_operation = :source_over
}

fn paint_beam(easel: Easel, lamp: Vector, aim: Vector, bright: Str, faded: Str) {
  (from, to) = (easel.camera.project(lamp), easel.camera.project(aim))
  glow = easel.pen.create_linear_gradient(from.x, from.y, to.x, to.y)
  glow.add_color_stop(0, bright)
  glow.add_color_stop(1, faded)
  spread = (aim - lamp).cross(aim - easel.camera.eye).unit() * 1.3
  easel.trace([lamp, aim + spread, aim - spread])
  easel.pen.fill_style = glow
  easel.pen.fill()
}

data Flake { velocity: Vector, spin: F64 }

const flakes = make_flakes()
const flake_colors = ["#ffd83d", "#ff7ac8", "#5ee7ff", "#7dffb2", "#ffffff"]

fn make_flakes() -> List<Flake> {
  var rng = random.new(3)
  List.filled_by(90, _ => Flake {
    velocity: Vector {
      x: rng.normal() * 2.6 - 1.5,
      y: rng.normal() * 3.0,
      z: 4.0 + rng.float() * 6.0,
    },
    spin: 5.0 + rng.float() * 9.0,
  })
}

// A burst goes up when a thing lands on the stage. The air soon slows each flake, and it flutters
// down.
pub fn paint_confetti(easel: Easel, thing: Thing) {
  seconds = thing.seconds_on_stage
  if seconds == 0.0 { return }
  cannon = Vector { x: hall.stage_edge + 0.5, y: thing.body.center().y, z: hall.stage_height }
  travel = (1.0 - (-2.2 * seconds).exp()) / 2.2
  for i, flake in flakes {
    place = cannon + flake.velocity * travel - up * (1.3 * (seconds - travel))
    if place.z < hall.stage_height { continue }
    edge = Vector { x: 0.03, z: 0.035 }.turned(seconds * flake.spin)
    easel.limb([place - edge, place + edge], 0.035, flake_colors[i % flake_colors.size])
  }
}
