// Wait here, and how its button keeps in step with the news.
import test_tabs { BrowserTab, becomes_true, css, wait }
import ./tab {
  empty_hall, figure, find_surfer, hold_by_keys, in_hand, is_wait_on, made_it, news, on_its_rider,
  open_show, point_at, tap, touch,
}

with test_tabs

test "W has each kind of thing wait, the button sends it on, and the help has both" {
  set_time_limit(5m)
  (key, name) = each(("1", "surfer"), ("2", "air mattress"), ("3", "sofa"))
  tab = open_show()
  for pressed in ["x", key] { tab.press(pressed) }
  wait(5s)
  expect not is_wait_on(tab)
  tab.press("w")
  expect is_wait_on(tab) and news(tab) == "The {name} is waiting here."

  // Unless it waited, it would be on the stage by now. waiting.tests has the full 30 s.
  wait(10s)
  expect is_wait_on(tab) and news(tab) == "The {name} is waiting here."
  expect figure(tab, "#arrivals") == 0
  tab.click("Wait here")
  expect not is_wait_on(tab) and news(tab) == "The {name} is being passed along."
  expect becomes_true(15s, () => figure(tab, "#arrivals") == 1)
  tab.press("?")
  expect tab.is_visible("Wait here, or go on") and tab.has_text(css(".help"), "Wait here has")
}

test "for a surfer on a waiting sofa, the button is on, and W sends them both on" {
  set_time_limit(3m)
  tab = open_show()
  for key in ["x", "3"] { tab.press(key) }
  wait(5s)
  tab.press("w")
  wait(2s)
  tab.press("1")
  expect not is_wait_on(tab)
  wait(8s)
  expect news(tab) == "The surfer is riding on the sofa." and is_wait_on(tab)
  expect figure(tab, "#arrivals") == 0
  tab.press("w")
  expect not is_wait_on(tab)
  expect becomes_true(15s, () => figure(tab, "#arrivals") == 2)
}

test "W works during a pause, and the surfer waits once the show goes on" {
  set_time_limit(3m)
  tab = open_show()
  wait(3s)
  for key in ["p", "w"] { tab.press(key) }
  expect news(tab) == "The show is paused." and is_wait_on(tab)
  tab.press("p")
  wait(15s)
  expect news(tab) == "The surfer is waiting here." and figure(tab, "#arrivals") == 0
}

test "grabbing a waiting surfer ends the wait, and W does nothing until they're let go" {
  set_time_limit(3m)
  tab = open_show()
  wait(2s)
  tab.press("w")
  wait(2s)
  tab.key_down("right")
  wait(600ms)
  expect news(tab) == in_hand and not is_wait_on(tab)
  tab.press("w")
  expect not is_wait_on(tab)
  tab.key_up("right")
  expect becomes_true(15s, () => figure(tab, "#arrivals") == 1)
}

test "even the briefest grab ends a wait, and letting go over the button doesn't press it" {
  set_time_limit(2m)
  tab = open_show()
  wait(3s)
  surfer = find_surfer(tab)
  tab.press("w")
  point_at(tab, surfer)
  expect is_wait_on(tab)
  tap(tab)
  expect not is_wait_on(tab)

  tab.pointer_down()
  tab.point_at("Wait here", 10.0, 10.0)
  wait(600ms)
  expect news(tab) == in_hand
  tab.pointer_up()
  wait(600ms)
  expect news(tab) != in_hand and not is_wait_on(tab)
}

test "W does nothing in an empty hall, or to a surfer on the stage" {
  set_time_limit(3m)
  tab = open_show()
  for key in ["x", "w", "1"] {
    tab.press(key)
    expect not is_wait_on(tab)
  }

  expect becomes_true(18s, () => figure(tab, "#arrivals") == 1)
  tab.press("w")
  expect not is_wait_on(tab)

  // The figures and the news can each be up to half a second behind.
  wait(4.3s)
  expect news(tab) == made_it
  wait(1.3s)
  expect news(tab) == empty_hall
}

test "a sofa doesn't take over the wait of one that was cleared away" {
  set_time_limit(3m)
  tab = open_show()
  for key in ["x", "3"] { tab.press(key) }
  wait(2s)
  tab.press("w")
  expect is_wait_on(tab)
  for button in ["Clear the hall", "Sofa"] {
    tab.click(button)
    expect not is_wait_on(tab)
  }

  expect becomes_true(18s, () => figure(tab, "#arrivals") == 1)
}

test "the button follows the news from a waiting thing to another, and back" {
  set_time_limit(2m)
  tab = open_show()
  for key in ["x", "2"] { tab.press(key) }
  wait(3s)
  tab.press("3")
  wait(2s)
  tab.press("w")
  tab.press("n")
  expect news(tab) == "The air mattress is being passed along." and not is_wait_on(tab)
  tab.press("n")
  expect news(tab) == "The sofa is waiting here." and is_wait_on(tab)
}

// A sofa is waiting, and the news is about a surfer who has a second or less left on the stage.
fn surfer_about_to_leave() -> BrowserTab {
  tab = open_show()
  wait(8s)
  tab.press("3")
  wait(2s)
  for key in ["w", "n"] { tab.press(key) }
  expect becomes_true(10s, () => news(tab) == made_it)
  wait(4s)
  tab
}

test "while the news is that a surfer made it, the button is off and W leaves a sofa waiting" {
  set_time_limit(3m)
  tab = surfer_about_to_leave()
  if each(false, true) { tab.press("s") }
  expect news(tab) == made_it
  for _ in 0..50 {
    if news(tab) != made_it { break }
    expect not is_wait_on(tab)
    tab.press("w")
    wait(100ms)
  }

  expect news(tab) == "The sofa is waiting here." and is_wait_on(tab)
}

// Only a sofa has been asked to wait. So in each frame, the button is on exactly when the news is
// of that or of its rider, until its wait is over. Returns whether the button was ever switched.
fn watch_button(tab: BrowserTab, frames: Int, was_on: Bool) -> Bool {
  var has_switched = false
  for _ in 0..frames {
    (said, is_on) = (news(tab), is_wait_on(tab))
    expect is_on == (said == "The sofa is waiting here." or said.ends_with("riding on the sofa."))
    has_switched = has_switched or is_on != was_on
    wait(100ms)
  }

  has_switched
}

// Each way that the button can come to stand for something else.
type Handover =
  | toss
  | next
  | clear
  | rider_lands
  | rider_is_grabbed
  | other_is_grabbed
  | sofa_is_grabbed

test "whatever changes what the button stands for, the news changes in the same frame" {
  set_time_limit(3m)
  (handover, is_slow) = (each(Handover.all), each(false, true))
  tab = open_show()
  for key in ["x", "3"] { tab.press(key) }
  wait(2s)
  tab.press("w")
  if handover is :next | :rider_is_grabbed | :other_is_grabbed {
    tab.press("1")
    wait(2s)
    if handover == :next { tab.press("2") }
    if handover == :other_is_grabbed { tab.press("n") }
  }

  if is_slow { tab.press("s") }
  was_on = is_wait_on(tab)
  match handover {
    :toss => tab.press("2")
    :next => tab.press("n")
    :clear => tab.press("x")
    :rider_lands => tab.press("1")
    :rider_is_grabbed | :sofa_is_grabbed => hold_by_keys(tab)
    :other_is_grabbed => {
      touch(tab, on_its_rider)
      expect news(tab) == in_hand
    }
  }

  expect watch_button(tab, if handover == :rider_lands { 30 } else { 4 }, was_on)
}
