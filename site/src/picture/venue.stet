// Paints the hall itself.
import browser
import ./easel { Easel }
import ../hall { aisle, stage_back, stage_edge, stage_height, width }
import ../vector { Vector }

pub fn paint_floor(easel: Easel) {
  (pen, camera) = (easel.pen, easel.camera)
  dark = pen.create_linear_gradient(0, 0, 0, camera.height)
  dark.add_color_stop(0, "#0b0719")
  dark.add_color_stop(0.45, "#21103a")
  dark.add_color_stop(1, "#0b0719")
  pen.fill_style = dark
  pen.fill_rect(0, 0, camera.width, camera.height)

  easel.panel(level(-aisle, stage_edge, 0.0), "#35214d")
  for board in 1..15 {
    y = F64(board) * 0.5 - aisle
    easel.limb([Vector { x: -aisle, y }, Vector { x: stage_edge, y }], 0.015, "#2a1a40")
  }
}

// A level rectangle that spans the hall's width.
fn level(from: F64, to: F64, z: F64) -> [Vector; 4] {
  (near, far) = (-aisle, width + aisle)
  [
    Vector { x: from, y: near, z },
    Vector { x: to, y: near, z },
    Vector { x: to, y: far, z },
    Vector { x: from, y: far, z },
  ]
}

pub fn paint_stage(easel: Easel) {
  top = level(stage_edge, stage_back, stage_height)
  for i, corner in top {
    next = top[(i + 1) % 4]
    if easel.camera.faces(corner, (next - corner).cross(vector.up)) {
      easel.panel([corner, next, next.flat(), corner.flat()], ["#1a1030", "#150d28"][i % 2])
    }
  }

  easel.panel(top, "#4d2b5c")
  easel.limb([top[3], top[0], top[1]], 0.04, "#ff7ac8")
}
