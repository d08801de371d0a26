// What the page's tests share: how to open the page, read it and point at it.
import test_tabs { BrowserTab, TestColor, css, open_tab, wait }

// The show runs at its full speed down to ten frames a second, and fewer frames are quicker to
// test.
pub fn open_show() -> BrowserTab {
  tab = open_tab("/")
  tab.set_frame_rate(10)
  tab
}

pub fn news(tab: BrowserTab) -> Text { tab.texts(css("hgroup p")).join("") }

pub const in_the_air = "The surfer is in the air!"
pub const passed_along = "The surfer is being passed along."
pub const in_hand = "The surfer is in your hand."
pub const made_it = "The surfer made it to the stage!"
pub const empty_hall = "The crowd is waiting. Toss something in!"

pub fn figure(tab: BrowserTab, selector: Str) -> Int {
  tab.texts(css(selector)).join("").replace(" kg", "").to_int() else panic("it isn't a number")
}

pub fn is_pressed(tab: BrowserTab, button: Str) -> Bool {
  state = tab.attribute(button, "aria-pressed")
  expect state == "true" or state == "false"
  state == "true"
}

pub fn is_wait_on(tab: BrowserTab) -> Bool { is_pressed(tab, "Wait here") }

pub const canvas = css("canvas")

pub data Pixel { x: F64, y: F64 }

// Places in the picture, in a window of the tests' usual size. The close camera keeps its subject
// in the same place, a little left of the middle.
pub const on_the_subject = Pixel { x: 520.0, y: 360.0 }
pub const on_its_rider = Pixel { x: 500.0, y: 322.0 }
pub const high_over_the_crowd = Pixel { x: 800.0, y: 130.0 }
pub const middle_of_the_crowd = Pixel { x: 600.0, y: 420.0 }
pub const crowd_ahead = Pixel { x: 1000.0, y: 430.0 }  // This is well clear of the subject.
pub const foreground = Pixel { x: 430.0, y: 690.0 }

pub fn point_at(tab: BrowserTab, point: Pixel) { tab.point_at(canvas, point.x, point.y) }

pub fn touch(tab: BrowserTab, point: Pixel) { tab.finger_down(canvas, point.x, point.y) }

pub fn tap_with_second_finger(tab: BrowserTab, point: Pixel) {
  tab.finger_down(canvas, point.x, point.y, finger: 2)
  tab.finger_up(finger: 2)
}

// Presses the pointer where it is, and lets go at once.
pub fn tap(tab: BrowserTab) {
  tab.pointer_down()
  tab.pointer_up()
}

// The two arrows cancel out, so they hold the subject where it is.
pub fn hold_by_keys(tab: BrowserTab) {
  for arrow in ["left", "right"] { tab.key_down(arrow) }
}

pub fn is_shirt_at(tab: BrowserTab, x: F64, y: F64) -> Bool {
  tab.color_at(canvas, x, y) == TestColor { r: 255, g: 216, b: 61, a: 255 }
}

// Finds a carried surfer by their yellow shirt, in a box around `on_the_subject`.
pub fn find_surfer(tab: BrowserTab) -> Pixel {
  for y in 330..410 by 16 {
    for x in 440..620 by 16 {
      if is_shirt_at(tab, F64(x), F64(y)) { return Pixel { x: F64(x), y: F64(y) } }
    }
  }

  panic("the surfer isn't in the picture")
}

pub fn grab_surfer(tab: BrowserTab) {
  wait(3s)
  point_at(tab, find_surfer(tab))
  tab.pointer_down()
}
