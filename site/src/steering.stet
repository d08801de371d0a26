// Dragging by the arrow keys, for someone who has no pointer.
import ./concert
import ./director
import ./grips { Spot }
import ./hall
import ./pointer
import ./pulling { dragging_height }

const arrows = ["ArrowLeft", "ArrowRight", "ArrowUp", "ArrowDown"]

// How far ahead of a thing its target is kept, which sets its speed.
const lead = 0.7

var held_keys = Set<Text>()

pub fn press(event: KeyEvent) {
  if event.in_text_field or event.alt or event.meta or not arrows.has(event.key) { return }
  event.prevent_default()
  @held_keys.add(event.key)
}

pub fn release(event: KeyEvent) {
  if @held_keys.has(event.key) and @held_keys.size == 1 { stop() }
  @held_keys.swap_remove(event.key)
}

fn stop() {
  @held_keys = Set()
  if pointer.pressed_at() is none { concert.let_go() }
}

// A key that's let go in another window is never reported.
task stop_on_leaving {
  loop {
    await Window.wait_for(["blur"])
    stop()
  }
}

fn axis(backward: Str, forward: Str) -> F64 {
  (if @held_keys.has(forward) { 1.0 } else { 0.0 })
    - (if @held_keys.has(backward) { 1.0 } else { 0.0 })
}

// This runs in every frame. It holds the subject by its first ball, and gives way to the pointer.
pub fn act() {
  if @held_keys.is_empty() or pointer.pressed_at() is not none { return }
  id = concert.subject() else return
  camera = director.camera else return
  heading = camera.right * axis("ArrowLeft", "ArrowRight")
    + camera.ahead.flat().unit() * axis("ArrowDown", "ArrowUp")
  target = concert.show.things[id].body.balls[0].place() + heading.unit() * lead
  concert.pull(Spot { thing: id, ball: 0 }, hall.nearest_inside(target.at_height(dragging_height)))
}
