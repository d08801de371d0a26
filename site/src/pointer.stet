// What the mouse, or a finger, is doing to the picture.
import ./camera { Point }
import ./concert
import ./director
import ./grips { Spot }
import ./pulling { dragging_height }
import ./vector { up }

// `rise` is how far the spot was above the middle of its thing, as the top of a sofa's back is.
data Drag { pointer_id: Int, point: Point, spot: Spot, rise: F64 }

var drag: Drag? = none
var is_over_thing = false

pub type Cursor = drop | grab | grabbing

pub live cursor: Cursor = if @drag is not none {
  :grabbing
} else if @is_over_thing {
  :grab
} else {
  :drop
}

pub fn pressed_at() -> Point? { @drag?.point }

fn spot_at(point: Point) -> Spot? {
  pulling.spot_at(point, try director.camera, concert.show.things)
}

pub fn press(event: PointerEvent) {
  camera = director.camera else return
  if event.button != 0 or @drag is not none { return }
  point = Point { x: event.x, y: event.y }
  spot = spot_at(point) else return concert.drop_surfer(camera.place_under(point, 1.8))
  body = concert.show.things[spot.thing].body
  rise = (body.balls[spot.ball].place().z - body.center().z).clamp(0.0, 0.6)
  @drag = Drag { pointer_id: event.id, point, spot, rise }
  act()
}

pub fn move(event: PointerEvent) {
  point = Point { x: event.x, y: event.y }
  if edit @drag is some(held) and held.pointer_id == event.id { held.point = point }
  @is_over_thing = spot_at(point) is not none
}

pub fn lift(event: PointerEvent) {
  if @drag?.pointer_id == event.id { end_drag() }
}

fn end_drag() {
  @drag = none
  concert.let_go()
}

// A button that's let go in another window is never reported.
task end_drag_on_leaving {
  loop {
    await Window.wait_for(["blur"])
    end_drag()
  }
}

// This runs in every frame, since the camera can move under a pointer that's still.
pub fn act() {
  held = @drag else return
  camera = director.camera else return
  if not concert.show.things.has(held.spot.thing) { return end_drag() }
  concert.pull(
    held.spot,
    camera.place_under(held.point, dragging_height + held.rise) - up * held.rise,
  )
}
