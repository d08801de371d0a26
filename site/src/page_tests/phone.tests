// The fit on a phone.
import test_tabs { css, wait }
import ./tab { canvas, is_wait_on, open_show }

with test_tabs

test "on a phone, either way up, everything fits and the picture has most of the screen" {
  set_time_limit(2m)
  tab = open_show()
  for (width, height) in [(360, 740), (844, 390)] {
    tab.resize(width, height)
    wait(200ms)
    expect not tab.overflows_horizontally(css("html"))
      and not tab.overflows_horizontally(css("header"))
    expect tab.bounding_box(canvas).height > F64(height) * 0.65
    (bounce, help_up) = (tab.bounding_box("Bounce"), tab.bounding_box("Help up"))
    expect help_up.y == bounce.y and bounce.x < help_up.x < F64(width) - help_up.width
  }
}

test "on a phone, the news keeps clear of the buttons beside it" {
  set_time_limit(2m)
  tab = open_show()
  tab.resize(360, 740)
  words = tab.bounding_box(css("hgroup p"))
  expect words.x + words.width <= tab.bounding_box("Slow motion").x
}

test "on a phone, Wait here and every other control is on the screen, and can be pressed" {
  set_time_limit(2m)
  tab = open_show()
  tab.resize(390, 800)
  wait(2s)
  expect not tab.overflows_horizontally(css("html"))
  buttons = [
    "Wait here", "Surfer", "Air mattress", "Sofa", "Clear the hall", "Bounce", "Help up", "Drag",
    "Thin out", "Fill in", "Slow motion", "Music", "Pause", "How it works",
  ]

  expect tab.count(css("button")) == buttons.size
  for control in buttons[..] + ["Turnout", "Camera"] {
    box = tab.bounding_box(control)
    expect 0.0 <= box.x <= 390.0 - box.width and 0.0 <= box.y <= 800.0 - box.height
  }

  // A real browser refuses to click on what's covered.
  tab.click("Wait here")
  expect is_wait_on(tab)
  for button in buttons { tab.click(button) }
}
