// Paints simple solids on the canvas, as the camera sees them. Sizes are in meters.
import browser
import math { tau }
import ../camera { Camera }
import ../vector { Vector }

pub data Easel { pen: CanvasRenderingContext2D, camera: Camera }

pub fn Easel.ball(self, place: Vector, radius: F64, color: Str) {
  point = @camera.project(place)
  @pen.fill_style = color
  @pen.begin_path()
  @pen.arc(point.x, point.y, radius * point.scale, 0, tau)
  @pen.fill()
}

// A thick line with round ends, which bends at each of the places.
pub fn Easel.limb(self, places: [Vector], thickness: F64, color: Str) {
  @trace(places)
  @pen.stroke_style = color
  @pen.line_width = thickness * @camera.project(places[0]).scale
  @pen.stroke()
}

pub fn Easel.panel(self, corners: [Vector], color: Str) {
  @trace(corners)
  @pen.fill_style = color
  @pen.fill()
}

pub fn Easel.trace(self, places: [Vector]) {
  @pen.begin_path()
  for place in places {
    point = @camera.project(place)
    @pen.line_to(point.x, point.y)
  }
}
