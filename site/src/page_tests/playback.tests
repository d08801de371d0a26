// Pausing, slow motion and the music.
import test_tabs { open_blank_tab, wait }
import ./tab { figure, in_the_air, is_pressed, news, open_show, passed_along }

with test_tabs

test "a pause holds a surfer in the air, and a toss ends it" {
  set_time_limit(2m)
  tab = open_show()
  tab.click("Pause")
  wait(3s)
  expect news(tab) == "The show is paused." and figure(tab, "#hands") == 0
  tab.click("Sofa")
  wait(3s)
  expect figure(tab, "#hands") > 0 and tab.is_visible("Pause")
}

test "someone who has asked for less motion gets a still picture until they press Play" {
  set_time_limit(2m)
  tab = open_blank_tab()
  tab.set_reduced_motion(true)
  tab.visit("/")
  expect news(tab) == "The show is paused." and figure(tab, "#hands") >= 10
  tab.click("Play")
  expect news(tab) == passed_along
}

test "slow motion takes four times as long" {
  set_time_limit(2m)
  tab = open_show()
  tab.click("Slow motion")

  // At full speed, the surfer is caught within a second.
  wait(2.5s)
  expect news(tab) == in_the_air
  wait(2s)
  expect news(tab) == passed_along
}

test "the music is off until it's asked for, and the show goes on while it plays" {
  set_time_limit(2m)
  tab = open_show()
  expect not is_pressed(tab, "Music")
  tab.click("Music")
  tab.click("Bounce")
  wait(3s)
  expect is_pressed(tab, "Music") and figure(tab, "#weight") > 0
  tab.press("m")
  expect not is_pressed(tab, "Music")
}
