// What the mouse, or a finger, is doing to the picture.
import ./camera { Point }
import ./concert
import ./director
import ./grips { Spot }
import ./pulling { dragging_height }
import ./vector { Vector, up }

pub table Tool | label: Str | hint: Str {
  drag         | "Drag"     | "Drag anything around, or press the crowd to drop a surfer in."
  thin         | "Thin out" | "Press on the crowd to send people away. Hold it to clear a hole."
  fill         | "Fill in"  | "Press on a thin patch to call people back."
}

// `rise` is how far the spot was above the middle of its thing, as the top of a sofa's back is.
type Gesture = pulling(spot: Spot, rise: F64) | brushing(people_owed: F64)

data Press { pointer_id: Int, point: Point, gesture: Gesture }

pub var tool = Tool.drag

// Only one pointer is followed at a time.
var pressed: Press? = none
var hovered: Point? = none
var is_over_thing = false

pub type Cursor = drop | grab | grabbing | brush

pub live cursor = cursor_for(@tool, @pressed is not none, @is_over_thing)

table cursor_for(chosen: Tool, is_pressed: Bool, is_over: Bool) -> Cursor {
  :drag | true | _    => :grabbing
  :drag | _    | true => :grab
  :drag | _    | _    => :drop
  _     | _    | _    => :brush
}

pub fn pick_up(chosen: Tool) {
  end_gesture()
  @tool = chosen
}

pub fn pressed_at() -> Point? { @pressed?.point }

// The brush hovers at the height of people's heads, since those are what the player points at.
pub fn brush_place() -> Vector? {
  if @tool == :drag { return none }
  point = try (if @pressed is some(held) { held.point } else { @hovered })
  (try director.camera).place_under(point, 1.5).at_height(1.5)
}

fn spot_at(point: Point) -> Spot? {
  pulling.spot_at(point, try director.camera, concert.show.things)
}

pub fn press(event: PointerEvent) {
  camera = director.camera else return
  if event.button != 0 or @pressed is not none { return }
  point = Point { x: event.x, y: event.y }
  gesture = gesture_at(point) else return concert.make(:drop_surfer(camera.place_under(point, 1.8)))

  @pressed = Press { pointer_id: event.id, point, gesture }
  act(0.0)
}

// The briefest press of a brush still changes a few people.
fn gesture_at(point: Point) -> Gesture? {
  if @tool != :drag { return :brushing(3.0) }
  spot = try spot_at(point)
  body = concert.show.things[spot.thing].body
  :pulling(spot, (body.balls[spot.ball].place().z - body.center().z).clamp(0.0, 0.6))
}

pub fn move(event: PointerEvent) {
  point = Point { x: event.x, y: event.y }
  if edit @pressed is some(held) and held.pointer_id == event.id { held.point = point }
  @hovered = point
  @is_over_thing = spot_at(point) is not none
}

// Moves the brush by some pixels, as the pointer would. It starts in the middle of the picture.
pub fn nudge_brush(right: F64, down: F64) {
  camera = director.camera else return
  from = @hovered else Point { x: camera.width / 2.0, y: camera.height / 2.0 }
  @hovered = Point {
    x: (from.x + right).clamp(0.0, camera.width),
    y: (from.y + down).clamp(0.0, camera.height),
  }
}

pub fn leave() { @hovered = none }

pub fn lift(event: PointerEvent) {
  if @pressed?.pointer_id == event.id { end_gesture() }
}

fn end_gesture() {
  @pressed = none
  concert.make(:let_go)
}

// A button that's let go in another window is never reported.
task end_gesture_on_leaving {
  loop {
    await Window.wait_for(["blur"])
    end_gesture()
  }
}

// This runs in every frame, since the camera can move under a pointer that's still.
pub fn act(seconds: F64) {
  held = @pressed else return
  match held.gesture {
    :pulling(spot, rise) => pull(held.point, spot, rise)
    :brushing(owed) => @pressed = Press { ..held, gesture: :brushing(brush(owed, seconds)) }
  }
}

fn pull(point: Point, spot: Spot, rise: F64) {
  camera = director.camera else return
  if not concert.show.things.has(spot.thing) { return end_gesture() }
  concert.make(:pull(spot, camera.place_under(point, dragging_height + rise) - up * rise))
}

const people_brushed_per_second = 30.0

// Changes the people who are `owed`, and more for the time. Returns the part of one that's left.
pub fn brush(owed: F64, seconds: F64) -> F64 {
  place = brush_place() else return 0.0
  due = owed + seconds * people_brushed_per_second
  for _ in 0..due.floor().to_int_clamped() { concert.make(:brush(place, @tool == :fill)) }
  due - due.floor()
}
