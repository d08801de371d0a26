// Paints the hall itself.
import browser
import math { pi }
import ./dye { Dye }
import ./easel { Easel }
import ../hall { aisle, stage_back, stage_edge, stage_height, width }
import ../vector { Vector, up }

const wall_height = 9.0

pub fn paint_room(easel: Easel, beats: F64) {
  easel.pen.fill_style = "#0b0719"
  easel.pen.fill_rect(0, 0, easel.camera.width, easel.camera.height)
  floor = level(-aisle, stage_back, 0.0)
  easel.panel(floor, "#3a2452")
  for board in 1..15 {
    y = F64(board) * 0.5 - aisle
    easel.limb([Vector { x: -aisle, y }, Vector { x: stage_edge, y }], 0.015, "#2a1a40")
  }

  // Like a doll's house, the hall has no walls on the camera's side.
  for i, corner in floor {
    next = floor[(i + 1) % 4]
    if not easel.camera.faces(corner, up.cross(next - corner)) { continue }
    paint_wall(easel, corner, next)
    if i == 1 { paint_equalizer(easel, beats) } else { paint_festoon(easel, corner, next, beats) }
  }
}

fn paint_wall(easel: Easel, from: Vector, to: Vector) {
  middle = from.toward(to, 0.5)
  (foot, top) = (easel.camera.project(middle), easel.camera.project(middle + up * 6.5))
  paint = easel.pen.create_linear_gradient(foot.x, foot.y, foot.x, top.y)
  paint.add_color_stop(0, "#24123f")
  paint.add_color_stop(0.35, "#321653")
  paint.add_color_stop(1, "#0b0719")
  easel.trace([from, to, to + up * wall_height, from + up * wall_height])
  easel.pen.fill_style = paint
  easel.pen.fill()
}

const bulbs = [Dye(0xffd83d), Dye(0xff7ac8), Dye(0x5ee7ff)]

// A string of lights, which hangs in swags from one pillar to the next.
fn paint_festoon(easel: Easel, from: Vector, to: Vector, beats: F64) {
  swags = (from.distance_to(to) / 2.6).round().to_int_clamped()
  for pillar in 0..=swags {
    foot = from.toward(to, F64(pillar) / F64(swags))
    easel.limb([foot + up * 0.1, foot + up * wall_height], 0.16, "#0b071970")
  }

  wire = List.filled_by(swags * 7 + 1, i => {
    sag = (F64(i % 7) / 7.0 * pi).sin() * 0.4
    from.toward(to, F64(i) / F64(swags * 7)).at_height(3.45 - sag)
  })

  easel.limb(wire, 0.014, "#0b0719")
  for i, place in wire {
    color = bulbs[i % 3].lit(0.8 + 0.2 * ((beats / 2.0 + F64(i) / 3.0) * 2.0 * pi).sin())
    easel.ball(place, 0.12, "{color}26")
    easel.ball(place, 0.042, color)
  }
}

// Bars of light on the wall behind the band, which jump with the music.
fn paint_equalizer(easel: Easel, beats: F64) {
  for bar in 0..14 {
    foot = Vector { x: stage_back, y: F64(bar) * 0.5, z: stage_height + 0.4 }
    size = 1.5 + 0.7 * (F64(bar) * 1.9 + beats * 0.8).sin() + 0.5 * (beats * pi).cos().abs()
    easel.limb([foot, foot + up * size], 0.1, bulbs[1 + bar % 2].lit(0.6))
  }
}

// A level rectangle that spans the hall's width.
fn level(from: F64, to: F64, z: F64) -> [Vector; 4] {
  (near, far) = (-aisle, width + aisle)
  [
    Vector { x: from, y: near, z },
    Vector { x: to, y: near, z },
    Vector { x: to, y: far, z },
    Vector { x: from, y: far, z },
  ]
}

pub fn paint_stage(easel: Easel) {
  top = level(stage_edge, stage_back, stage_height)
  for i, corner in top {
    next = top[(i + 1) % 4]
    if easel.camera.faces(corner, (next - corner).cross(up)) {
      easel.panel([corner, next, next.flat(), corner.flat()], ["#1a1030", "#150d28"][i % 2])
    }
  }

  easel.panel(top, "#5a3068")
  easel.limb([top[3], top[0], top[1]], 0.04, "#ff7ac8")
}
