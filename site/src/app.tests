import test_tabs { BrowserTab, TestColor, becomes_true, css, open_blank_tab, open_tab, role, wait }
import ./commands
import ./pointer { Tool }

with test_tabs

// The show runs at its full speed down to ten frames a second, and fewer frames are quicker to
// test.
fn open_show() -> BrowserTab {
  tab = open_tab("/")
  tab.set_frame_rate(10)
  tab
}

fn news(tab: BrowserTab) -> Text { tab.texts(css("hgroup p")).join("") }

fn figure(tab: BrowserTab, selector: Str) -> Int {
  tab.texts(css(selector)).join("").replace(" kg", "").to_int() else panic("it isn't a number")
}

test "the page opens with a surfer, who is caught and carried to the stage" {
  set_time_limit(2m)
  tab = open_show()
  expect news(tab) == in_the_air
  wait(4s)
  expect news(tab) == passed_along
  expect 10 <= figure(tab, "#hands") <= 18 and 55 <= figure(tab, "#weight") <= 75
  expect figure(tab, "#arrivals") == 0
  expect becomes_true(14s, () => news(tab) == made_it)
  expect figure(tab, "#arrivals") == 1
  wait(5.5s)
  expect news(tab) == empty_hall and figure(tab, "#arrivals") == 1
}

test "clearing the hall empties every hand, and a surfer who follows a sofa rides on it" {
  set_time_limit(2m)
  tab = open_show()
  wait(2s)
  tab.click("Clear the hall")
  expect tab.texts(css(".figures dd")) == ["325", "0", "0 kg", "0"]
  tab.click("Sofa")
  wait(3s)
  expect news(tab) == "The sofa is being passed along." and 45 <= figure(tab, "#weight") <= 65
  tab.click("Surfer")
  wait(2s)
  expect news(tab) == "The surfer is riding on the sofa." and 100 <= figure(tab, "#weight") <= 140
}

const canvas = css("canvas")

data Pixel { x: F64, y: F64 }

// Places in the picture, in a window of the tests' usual size. The close camera keeps its subject
// in the same place, a little left of the middle.
const on_the_subject = Pixel { x: 520.0, y: 360.0 }
const on_its_rider = Pixel { x: 500.0, y: 322.0 }
const high_over_the_crowd = Pixel { x: 800.0, y: 130.0 }
const middle_of_the_crowd = Pixel { x: 600.0, y: 420.0 }
const crowd_ahead = Pixel { x: 1000.0, y: 430.0 }  // This is well clear of the subject.
const foreground = Pixel { x: 430.0, y: 690.0 }

fn point_at(tab: BrowserTab, point: Pixel) { tab.point_at(canvas, point.x, point.y) }

fn touch(tab: BrowserTab, point: Pixel) { tab.finger_down(canvas, point.x, point.y) }

fn tap_with_second_finger(tab: BrowserTab, point: Pixel) {
  tab.finger_down(canvas, point.x, point.y, finger: 2)
  tab.finger_up(finger: 2)
}

// Presses the pointer where it is, and lets go at once.
fn tap(tab: BrowserTab) {
  tab.pointer_down()
  tab.pointer_up()
}

// The two arrows cancel out, so they hold the subject where it is.
fn hold_by_keys(tab: BrowserTab) {
  for arrow in ["left", "right"] { tab.key_down(arrow) }
}

// Finds a carried surfer by their yellow shirt, in a box around `on_the_subject`.
fn find_surfer(tab: BrowserTab) -> Pixel {
  for y in 330..410 by 16 {
    for x in 440..620 by 16 {
      if is_shirt_at(tab, F64(x), F64(y)) { return Pixel { x: F64(x), y: F64(y) } }
    }
  }

  panic("the surfer isn't in the picture")
}

fn is_shirt_at(tab: BrowserTab, x: F64, y: F64) -> Bool {
  tab.color_at(canvas, x, y) == TestColor { r: 255, g: 216, b: 61, a: 255 }
}

fn grab_surfer(tab: BrowserTab) {
  wait(3s)
  point_at(tab, find_surfer(tab))
  tab.pointer_down()
}

test "a surfer who is dragged high leaves the hands, and falls back onto them when let go" {
  set_time_limit(2m)
  tab = open_show()
  grab_surfer(tab)
  point_at(tab, high_over_the_crowd)
  wait(2s)
  expect news(tab) == in_hand and figure(tab, "#hands") == 0

  // They hang a little below the pointer.
  Pixel { x, y } = high_over_the_crowd
  expect [x - 30.0, x, x + 30.0].any(across => {
    [y + 15.0, y + 30.0, y + 45.0].any(down => is_shirt_at(tab, across, down))
  })

  tab.pointer_up()
  wait(3s)
  expect news(tab) == passed_along
}

test "a second finger doesn't disturb a drag, and an interrupted touch lets go" {
  set_time_limit(2m)
  tab = open_show()
  wait(3s)
  touch(tab, find_surfer(tab))
  tap_with_second_finger(tab, crowd_ahead)
  wait(1s)
  expect news(tab) == in_hand
  tab.cancel_touch()
  wait(2s)
  expect news(tab) == passed_along and figure(tab, "#weight") < 90
}

test "a click on the crowd drops a second surfer there" {
  tab = open_show()
  wait(2s)
  point_at(tab, crowd_ahead)
  tap(tab)
  expect news(tab) == in_the_air
  wait(3s)
  expect 110 <= figure(tab, "#weight") <= 150
}

test "the brushes send people away and call them back, and never drop a surfer" {
  tab = open_show()
  tab.click("Clear the hall")
  tab.click("Thin out")
  wait(3s)
  point_at(tab, middle_of_the_crowd)
  tap(tab)
  expect figure(tab, "#people") == 322 and tab.value("Turnout") == "own"

  // A circle with a radius of a meter holds about 13 people, at four to a square meter.
  tab.pointer_down()
  wait(1s)
  tab.pointer_up()
  expect 11 <= 325 - figure(tab, "#people") <= 15
  tab.click("Fill in")
  point_at(tab, middle_of_the_crowd)
  tab.pointer_down()
  wait(1s)
  tab.pointer_up()
  expect figure(tab, "#people") == 325 and news(tab) == empty_hall
}

test "thin patches lower the surfer to the floor, and a sell-out brings everyone back" {
  set_time_limit(2m)
  tab = open_show()
  tab.click("Help up")
  tab.type("Turnout", "Thin patches")
  expect 200 < figure(tab, "#people") < 250
  expect becomes_true(15s, () => news(tab) == "The surfer is down on the floor. Drag to lift.")
  tab.type("Turnout", "Sold out")
  expect figure(tab, "#people") == 325
}

test "Help up is on at the start, its button and H both switch it, and the help has it" {
  tab = open_show()
  expect is_pressed(tab, "Help up")
  tab.click("Help up")
  expect not is_pressed(tab, "Help up")
  tab.press("h")
  expect is_pressed(tab, "Help up")
  tab.press("?")
  expect tab.is_visible("Switch Help up on or off")
}

test "a surfer in a thin patch is helped up once it's filled, let down by H, and helped again" {
  set_time_limit(3m)
  tab = open_show()
  tab.type("Turnout", "Thin patches")
  too_few = "Too few people to help the surfer up. Fill in, or drag to lift."
  expect becomes_true(25s, () => news(tab) == too_few)
  tab.type("Turnout", "Sold out")
  expect becomes_true(3s, () => news(tab) == "The surfer is being helped up.")
  wait(1s)
  expect figure(tab, "#hands") >= 10
  tab.press("h")
  expect not is_pressed(tab, "Help up")
  wait(3s)
  expect news(tab) == "The surfer is down on the floor. Drag to lift."
    and figure(tab, "#hands") == 0
  tab.press("h")
  expect news(tab) == "The surfer is down. Help is coming."
  expect becomes_true(20s, () => news(tab) == made_it)
  expect figure(tab, "#arrivals") == 1
}

test "from the stage, the stage's floor fills the foreground, and from the side it doesn't" {
  tab = open_show()
  stage_floor = TestColor { r: 90, g: 48, b: 104, a: 255 }
  wait(1s)
  expect tab.color_at(canvas, foreground.x, foreground.y) != stage_floor
  tab.type("Camera", "From the stage")
  wait(3s)
  expect tab.color_at(canvas, foreground.x, foreground.y) == stage_floor
}

test "a pause holds a surfer in the air, and a toss ends it" {
  tab = open_show()
  tab.click("Pause")
  wait(3s)
  expect news(tab) == "The show is paused." and figure(tab, "#hands") == 0
  tab.click("Sofa")
  wait(3s)
  expect figure(tab, "#hands") > 0 and tab.is_visible("Pause")
}

test "slow motion takes four times as long" {
  tab = open_show()
  tab.click("Slow motion")

  // At full speed, the surfer is caught within a second.
  wait(2.5s)
  expect news(tab) == in_the_air
  wait(2s)
  expect news(tab) == passed_along
}

test "someone who has asked for less motion gets a still picture until they press Play" {
  tab = open_blank_tab()
  tab.set_reduced_motion(true)
  tab.visit("/")
  expect news(tab) == "The show is paused." and figure(tab, "#hands") >= 10
  tab.click("Play")
  expect news(tab) == passed_along
}

test "each key does what the help says, and a held one only acts once" {
  tab = open_show()
  for (key, name) in [("1", "surfer"), ("2", "air mattress"), ("3", "sofa")] {
    tab.press(key)
    expect news(tab) == "The {name} is in the air!"
  }

  for name in ["surfer", "surfer", "air mattress", "sofa"] {
    tab.press("n")
    expect news(tab) == "The {name} is in the air!"
  }

  tab.key_down("b")
  tab.key_repeat("b")
  tab.key_up("b")
  for key in ["x", "c", "s"] { tab.press(key) }
  expect news(tab) == empty_hall and tab.value("Camera") == "hall"
  for button in ["Bounce", "Slow motion"] { expect is_pressed(tab, button) }
  tab.press("p")
  expect news(tab) == "The show is paused."
  tab.press("?")
  expect tab.is_visible("Things to try")
  tab.click("Back to the show")
  expect not tab.is_visible("Things to try")
}

test "on a phone, either way up, everything fits and the picture has most of the screen" {
  tab = open_show()
  for (width, height) in [(360, 740), (844, 390)] {
    tab.resize(width, height)
    wait(200ms)
    expect not tab.overflows_horizontally(css("html"))
      and not tab.overflows_horizontally(css("header"))
    expect tab.bounding_box(canvas).height > F64(height) * 0.65
    (bounce, help_up) = (tab.bounding_box("Bounce"), tab.bounding_box("Help up"))
    expect help_up.y == bounce.y and bounce.x < help_up.x < F64(width) - help_up.width
  }
}

test "on a phone, the news keeps clear of the buttons beside it" {
  tab = open_show()
  tab.resize(360, 740)
  words = tab.bounding_box(css("hgroup p"))
  expect words.x + words.width <= tab.bounding_box("Slow motion").x
}

test "the arrow keys drag a surfer to the stage, much sooner than the crowd would" {
  tab = open_show()
  wait(1s)
  tab.key_down("right")
  tab.key_down("up")
  tab.key_up("up")
  wait(5s)
  expect news(tab) == in_hand
  tab.key_up("right")
  wait(1.5s)
  expect news(tab) == made_it
}

test "clearing the hall in the middle of a drag ends the drag" {
  tab = open_show()
  grab_surfer(tab)
  tab.press("x")
  tab.press("3")
  point_at(tab, high_over_the_crowd)
  wait(2s)
  expect news(tab) == "The sofa is being passed along."
}

test "the music is off until it's asked for, and the show goes on while it plays" {
  tab = open_show()
  expect not is_pressed(tab, "Music")
  tab.click("Music")
  tab.click("Bounce")
  wait(3s)
  expect is_pressed(tab, "Music") and figure(tab, "#weight") > 0
  tab.press("m")
  expect not is_pressed(tab, "Music")
}

test "nothing that's pressed at random breaks the page" {
  set_time_limit(3m)
  tab = open_show()
  tab.run_random_steps(40)
}

// Whether the middle of the picture, where the camera keeps its subject, has a color that fits.
fn shows_color(tab: BrowserTab, fits: fn(TestColor) -> Bool) -> Bool {
  Pixel { x, y } = on_the_subject
  [y - 20.0, y, y + 20.0].any(down => {
    [x - 40.0, x, x + 40.0].any(across => fits(tab.color_at(canvas, across, down)))
  })
}

test "the mattress is painted turquoise and the sofa orange, like their buttons" {
  tab = open_show()
  for name in ["Air mattress", "Sofa"] {
    tab.click("Clear the hall")
    tab.click(name)
    wait(3s)
    expect shows_color(tab, color => color.r < 80 and color.g > 190) == (name == "Air mattress")
    expect shows_color(tab, color => color.r > 200 and color.b < 100) == (name == "Sofa")
  }
}

// Whether a strip of the picture, just under a carried surfer, has a fresh bearer's wristband in
// it.
fn shows_wristband(tab: BrowserTab) -> Bool {
  for y in 390..440 by 5 {
    for x in 480..600 by 5 {
      color = tab.color_at(canvas, F64(x), F64(y))
      if color == TestColor { r: 94, g: 231, b: 255, a: 255 } { return true }
    }
  }

  false
}

test "the arms that bear a surfer are painted under them, and aren't lit before that" {
  set_time_limit(2m)
  tab = open_show()
  wait(200ms)
  expect not shows_wristband(tab)
  wait(3s)
  expect shows_wristband(tab)
}

test "the keys can drag a thing that isn't the newest" {
  tab = open_show()
  wait(3s)
  tab.press("3")
  wait(1s)
  tab.press("n")
  tab.key_down("right")
  wait(1s)
  expect news(tab) == in_hand
}

test "Shift and the up arrow lift a surfer out of reach, and the next drag starts low again" {
  set_time_limit(2m)
  tab = open_show()
  wait(2s)
  tab.key_down("shift")
  tab.key_down("up")
  wait(1.5s)
  expect news(tab) == in_hand and figure(tab, "#hands") == 0
  tab.key_up("up")
  tab.key_up("shift")
  wait(3s)
  expect news(tab) == passed_along
  hold_by_keys(tab)
  expect becomes_true(3s, () => news(tab) == in_hand)
  wait(1s)
  expect figure(tab, "#hands") > 0
}

// A new tool needs a row here, and so a way to use it without a pointer.
test "each of the pointer's tools works by the keys alone" {
  tool = each(Tool.all)
  tab = open_show()
  tab.type("Turnout", "Thin patches")
  wait(4s)
  before = figure(tab, "#people")
  tab.press_in(tool.label, "enter")

  // A brush only moves until Shift is held.
  tab.key_down("right")
  wait(300ms)
  expect figure(tab, "#people") == before
  tab.key_down("shift")
  wait(1s)
  match tool {
    :drag => expect news(tab) == in_hand and figure(tab, "#people") == before
    :thin => expect figure(tab, "#people") < before and news(tab) != in_hand
    :fill => expect figure(tab, "#people") > before and news(tab) != in_hand
  }
}

test "a surfer who is held, either way, is still in the player's hand after eight mattresses" {
  set_time_limit(2m)
  is_by_keys = each(false, true)
  tab = open_show()
  if is_by_keys {
    wait(2s)
    hold_by_keys(tab)
  } else {
    grab_surfer(tab)
    point_at(tab, high_over_the_crowd)
  }

  wait(1s)
  for _ in 0..8 {
    tab.press("2")
    wait(500ms)
  }

  expect news(tab) == in_hand
  if is_by_keys {
    for arrow in ["left", "right"] { tab.key_up(arrow) }
  } else {
    tab.pointer_up()
  }

  // N goes once around the hall, which it can only do when the pointer is holding nothing.
  for name in List.filled(7, "air mattress") + ["surfer"] {
    tab.press("n")
    expect news(tab).starts_with("The {name} ")
  }
}

type Hold = finger | keys
type Toss = button | key | press_on_crowd

test "however a thing is held, and however another is tossed in, the drag goes on" {
  set_time_limit(3m)
  (hold, toss) = (each(Hold.all), each(Toss.all))
  tab = open_show()
  tab.press("x")
  tab.press("3")
  wait(3s)
  match hold {
    :finger => touch(tab, on_the_subject)
    :keys => hold_by_keys(tab)
  }

  wait(1s)
  match toss {
    :button => tab.press_in("Surfer", "enter")
    :key => tab.press("1")
    :press_on_crowd => tap_with_second_finger(tab, crowd_ahead)
  }

  expect news(tab) == "The sofa is in your hand."
  wait(1s)
  expect news(tab) == "The sofa is in your hand."

  // A second finger tosses nothing in. The news stays with what a finger holds, so that lets go.
  if hold == :finger { tab.finger_up() }
  tab.press("n")
  is_ignored = hold == :finger and toss == :press_on_crowd
  expect news(tab).starts_with(if is_ignored { "The sofa " } else { "The surfer " })
}

test "clearing the hall while a surfer is on the stage leaves them in Made it" {
  set_time_limit(3m)
  tab = open_show()
  expect becomes_true(18s, () => news(tab) == made_it)
  expect figure(tab, "#arrivals") == 1
  tab.click("Clear the hall")
  expect news(tab) == empty_hall and figure(tab, "#arrivals") == 1
  tab.click("Surfer")
  expect becomes_true(18s, () => news(tab) == made_it)
  expect figure(tab, "#arrivals") == 2
}

fn is_pressed(tab: BrowserTab, button: Str) -> Bool {
  state = tab.attribute(button, "aria-pressed")
  expect state == "true" or state == "false"
  state == "true"
}

fn is_wait_on(tab: BrowserTab) -> Bool { is_pressed(tab, "Wait here") }

test "W has each kind of thing wait, the button sends it on, and the help has both" {
  set_time_limit(5m)
  (key, name) = each(("1", "surfer"), ("2", "air mattress"), ("3", "sofa"))
  tab = open_show()
  for pressed in ["x", key] { tab.press(pressed) }
  wait(5s)
  expect not is_wait_on(tab)
  tab.press("w")
  expect is_wait_on(tab) and news(tab) == "The {name} is waiting here."

  // Unless it waited, it would be on the stage by now. waiting.tests has the full 30 s.
  wait(10s)
  expect is_wait_on(tab) and news(tab) == "The {name} is waiting here."
  expect figure(tab, "#arrivals") == 0
  tab.click("Wait here")
  expect not is_wait_on(tab) and news(tab) == "The {name} is being passed along."
  expect becomes_true(15s, () => figure(tab, "#arrivals") == 1)
  tab.press("?")
  expect tab.is_visible("Wait here, or go on") and tab.has_text(css(".help"), "Wait here has")
}

test "for a surfer on a waiting sofa, the button is on, and W sends them both on" {
  set_time_limit(3m)
  tab = open_show()
  for key in ["x", "3"] { tab.press(key) }
  wait(5s)
  tab.press("w")
  wait(2s)
  tab.press("1")
  expect not is_wait_on(tab)
  wait(8s)
  expect news(tab) == "The surfer is riding on the sofa." and is_wait_on(tab)
  expect figure(tab, "#arrivals") == 0
  tab.press("w")
  expect not is_wait_on(tab)
  expect becomes_true(15s, () => figure(tab, "#arrivals") == 2)
}

test "the button follows the news from a waiting thing to another, and back" {
  set_time_limit(2m)
  tab = open_show()
  for key in ["x", "2"] { tab.press(key) }
  wait(3s)
  tab.press("3")
  wait(2s)
  tab.press("w")
  tab.press("n")
  expect news(tab) == "The air mattress is being passed along." and not is_wait_on(tab)
  tab.press("n")
  expect news(tab) == "The sofa is waiting here." and is_wait_on(tab)
}

test "grabbing a waiting surfer ends the wait, and W does nothing until they're let go" {
  set_time_limit(3m)
  tab = open_show()
  wait(2s)
  tab.press("w")
  wait(2s)
  tab.key_down("right")
  wait(600ms)
  expect news(tab) == in_hand and not is_wait_on(tab)
  tab.press("w")
  expect not is_wait_on(tab)
  tab.key_up("right")
  expect becomes_true(15s, () => figure(tab, "#arrivals") == 1)
}

test "even the briefest grab ends a wait, and letting go over the button doesn't press it" {
  set_time_limit(2m)
  tab = open_show()
  wait(3s)
  surfer = find_surfer(tab)
  tab.press("w")
  point_at(tab, surfer)
  expect is_wait_on(tab)
  tap(tab)
  expect not is_wait_on(tab)

  tab.pointer_down()
  tab.point_at("Wait here", 10.0, 10.0)
  wait(600ms)
  expect news(tab) == in_hand
  tab.pointer_up()
  wait(600ms)
  expect news(tab) != in_hand and not is_wait_on(tab)
}

test "W does nothing in an empty hall, or to a surfer on the stage" {
  set_time_limit(3m)
  tab = open_show()
  for key in ["x", "w", "1"] {
    tab.press(key)
    expect not is_wait_on(tab)
  }

  expect becomes_true(18s, () => figure(tab, "#arrivals") == 1)
  tab.press("w")
  expect not is_wait_on(tab)

  // The figures and the news can each be up to half a second behind.
  wait(4.3s)
  expect news(tab) == made_it
  wait(1.3s)
  expect news(tab) == empty_hall
}

test "a sofa doesn't take over the wait of one that was cleared away" {
  set_time_limit(3m)
  tab = open_show()
  for key in ["x", "3"] { tab.press(key) }
  wait(2s)
  tab.press("w")
  expect is_wait_on(tab)
  for button in ["Clear the hall", "Sofa"] {
    tab.click(button)
    expect not is_wait_on(tab)
  }

  expect becomes_true(18s, () => figure(tab, "#arrivals") == 1)
}

test "on a phone, Wait here and every other control is on the screen, and can be pressed" {
  set_time_limit(2m)
  tab = open_show()
  tab.resize(390, 800)
  wait(2s)
  expect not tab.overflows_horizontally(css("html"))
  buttons = [
    "Wait here", "Surfer", "Air mattress", "Sofa", "Clear the hall", "Bounce", "Help up", "Drag",
    "Thin out", "Fill in", "Slow motion", "Music", "Pause", "How it works",
  ]

  expect tab.count(css("button")) == buttons.size
  for control in buttons[..] + ["Turnout", "Camera"] {
    box = tab.bounding_box(control)
    expect 0.0 <= box.x <= 390.0 - box.width and 0.0 <= box.y <= 800.0 - box.height
  }

  // A real browser refuses to click on what's covered.
  tab.click("Wait here")
  expect is_wait_on(tab)
  for button in buttons { tab.click(button) }
}

test "the keys go on working after a turnout is chosen, and don't choose another" {
  set_time_limit(2m)
  tab = open_show()
  wait(3s)
  tab.type("Turnout", "School trip")
  expect tab.is_focused("Turnout")
  tab.press("w")
  expect is_wait_on(tab)
  tab.press("s")
  expect is_pressed(tab, "Slow motion") and tab.value("Turnout") == "school_trip"
  tab.press("3")
  expect news(tab) == "The sofa is in the air!"
}

test "with the focus on Camera, W has the surfer wait, and the arrows choose a camera" {
  set_time_limit(2m)
  tab = open_show()
  wait(3s)
  tab.focus("Camera")
  tab.press("w")
  expect news(tab) == "The surfer is waiting here." and tab.value("Camera") == "close"
  tab.key_down("down")
  wait(500ms)
  tab.key_up("down")
  expect news(tab) == "The surfer is waiting here." and tab.value("Camera") == "hall"
}

const lists = ["Turnout", "Camera"]

// The news, whether the help is open, which buttons are on, and what each list has chosen.
fn state_of(tab: BrowserTab) -> List<Text> {
  if tab.is_visible("Things to try") { return ["help"] }
  switches = ["Wait here", "Bounce", "Help up", "Slow motion", "Music"]
  var state = lists.map(list => tab.value(list))
  state.push(news(tab))
  for name in switches {
    if is_pressed(tab, name) { state.push(name) }
  }

  state
}

// The key is held until it repeats, which would also choose from a list by its first letter.
fn state_after(key: Str, focused: Str) -> List<Text> {
  tab = open_show()
  expect tab.count(css("select, input, textarea")) == lists.size

  // From here, with a surfer waiting and a mattress tossed in, each key changes something.
  for first in ["w", "2", "n"] { tab.press(first) }
  tab.type("Turnout", "Thin patches")
  tab.focus(focused)
  before = state_of(tab)
  tab.key_down(key)
  tab.key_repeat(key)
  tab.key_up(key)
  after = state_of(tab)
  expect after != before
  tab.close()
  after
}

test "each key in the help does just the same with the focus on a list as on a button" {
  set_time_limit(3m)
  key = each(commands.all.map(command => command.keys))
  usual = state_after(key, "Drag")
  for list in lists { expect state_after(key, list) == usual }
}

const in_the_air = "The surfer is in the air!"
const passed_along = "The surfer is being passed along."
const in_hand = "The surfer is in your hand."
const made_it = "The surfer made it to the stage!"
const empty_hall = "The crowd is waiting. Toss something in!"

// A sofa is waiting, and the news is about a surfer who has a second or less left on the stage.
fn surfer_about_to_leave() -> BrowserTab {
  tab = open_show()
  wait(8s)
  tab.press("3")
  wait(2s)
  for key in ["w", "n"] { tab.press(key) }
  expect becomes_true(10s, () => news(tab) == made_it)
  wait(4s)
  tab
}

test "while the news is that a surfer made it, the button is off and W leaves a sofa waiting" {
  set_time_limit(3m)
  tab = surfer_about_to_leave()
  if each(false, true) { tab.press("s") }
  expect news(tab) == made_it
  for _ in 0..50 {
    if news(tab) != made_it { break }
    expect not is_wait_on(tab)
    tab.press("w")
    wait(100ms)
  }

  expect news(tab) == "The sofa is waiting here." and is_wait_on(tab)
}

// Only a sofa has been asked to wait. So in each frame, the button is on exactly when the news is
// of that or of its rider, until its wait is over. Returns whether the button was ever switched.
fn watch_button(tab: BrowserTab, frames: Int, was_on: Bool) -> Bool {
  var has_switched = false
  for _ in 0..frames {
    (said, is_on) = (news(tab), is_wait_on(tab))
    expect is_on == (said == "The sofa is waiting here." or said.ends_with("riding on the sofa."))
    has_switched = has_switched or is_on != was_on
    wait(100ms)
  }

  has_switched
}

// Each way that the button can come to stand for something else.
type Handover =
  | toss
  | next
  | clear
  | rider_lands
  | rider_is_grabbed
  | other_is_grabbed
  | sofa_is_grabbed

test "whatever changes what the button stands for, the news changes in the same frame" {
  set_time_limit(3m)
  (handover, is_slow) = (each(Handover.all), each(false, true))
  tab = open_show()
  for key in ["x", "3"] { tab.press(key) }
  wait(2s)
  tab.press("w")
  if handover is :next | :rider_is_grabbed | :other_is_grabbed {
    tab.press("1")
    wait(2s)
    if handover == :next { tab.press("2") }
    if handover == :other_is_grabbed { tab.press("n") }
  }

  if is_slow { tab.press("s") }
  was_on = is_wait_on(tab)
  match handover {
    :toss => tab.press("2")
    :next => tab.press("n")
    :clear => tab.press("x")
    :rider_lands => tab.press("1")
    :rider_is_grabbed | :sofa_is_grabbed => hold_by_keys(tab)
    :other_is_grabbed => {
      touch(tab, on_its_rider)
      expect news(tab) == in_hand
    }
  }

  expect watch_button(tab, if handover == :rider_lands { 30 } else { 4 }, was_on)
}
