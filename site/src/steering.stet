// Dragging and brushing by the arrow keys, for someone who has no pointer.
import ./concert
import ./director
import ./grips { Spot }
import ./hall
import ./pointer
import ./pulling { dragging_height }

const arrows = ["ArrowLeft", "ArrowRight", "ArrowUp", "ArrowDown"]

// How far ahead of a thing its target is kept, which sets its speed.
const lead = 0.7

const lifting_speed = 3.0  // In m/s.
const brush_speed = 200.0  // In pixels a second.

var held_keys = Set<Text>()
var is_shifted = false
var height = dragging_height
var people_owed = 0.0

pub fn press(event: KeyEvent) {
  @is_shifted = event.shift
  if event.in_text_field or event.alt or event.meta or not arrows.has(event.key) { return }
  event.prevent_default()
  @held_keys.add(event.key)
}

pub fn release(event: KeyEvent) {
  @is_shifted = event.shift
  if @held_keys.has(event.key) and @held_keys.size == 1 { stop() }
  @held_keys.swap_remove(event.key)
}

fn stop() {
  @held_keys = Set()
  @height = dragging_height
  if pointer.pressed_at() is none { concert.make(:let_go) }
}

// A key that's let go in another window is never reported.
task stop_on_leaving {
  loop {
    await Window.wait_for(["blur"])
    stop()
  }
}

fn axis(backward: Str, forward: Str) -> F64 {
  (if @held_keys.has(forward) { 1.0 } else { 0.0 })
    - (if @held_keys.has(backward) { 1.0 } else { 0.0 })
}

// This runs in every frame, and gives way to the pointer.
pub fn act(seconds: F64) {
  if @held_keys.is_empty() or pointer.pressed_at() is not none { return }
  (right, up) = (axis("ArrowLeft", "ArrowRight"), axis("ArrowDown", "ArrowUp"))
  if pointer.tool == :drag { drag(right, up, seconds) } else { sweep(right, up, seconds) }
}

// Shift presses the brush, as the pointer's button would.
fn sweep(right: F64, up: F64, seconds: F64) {
  pointer.nudge_brush(right * brush_speed * seconds, -up * brush_speed * seconds)
  if @is_shifted { @people_owed = pointer.brush(@people_owed, seconds) }
}

// This holds the subject by its first ball. With Shift, up and down lift it and lower it.
fn drag(right: F64, up: F64, seconds: F64) {
  id = concert.subject() else return
  camera = director.camera else return
  (away, lift) = if @is_shifted { (0.0, up) } else { (up, 0.0) }
  @height = (@height + lift * lifting_speed * seconds).clamp(dragging_height, hall.highest_drag)
  heading = camera.right * right + camera.ahead.flat().unit() * away
  target = concert.show.things[id].body.balls[0].place() + heading.unit() * lead
  concert.make(:pull(Spot { thing: id, ball: 0 }, hall.nearest_inside(target.at_height(@height))))
}
