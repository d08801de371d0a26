// Changing who is in the crowd, and having them help a fallen surfer up.
import test_tabs { becomes_true, wait }
import ./tab {
  empty_hall, figure, is_pressed, made_it, middle_of_the_crowd, news, open_show, point_at, tap,
}

with test_tabs

test "thin patches lower the surfer to the floor, and a sell-out brings everyone back" {
  set_time_limit(2m)
  tab = open_show()
  tab.click("Help up")
  tab.type("Turnout", "Thin patches")
  expect 200 < figure(tab, "#people") < 250
  expect becomes_true(15s, () => news(tab) == "The surfer is down on the floor. Drag to lift.")
  tab.type("Turnout", "Sold out")
  expect figure(tab, "#people") == 325
}

test "the brushes send people away and call them back, and never drop a surfer" {
  set_time_limit(2m)
  tab = open_show()
  tab.click("Clear the hall")
  tab.click("Thin out")
  wait(3s)
  point_at(tab, middle_of_the_crowd)
  tap(tab)
  expect figure(tab, "#people") == 322 and tab.value("Turnout") == "own"

  // A circle with a radius of a meter holds about 13 people, at four to a square meter.
  tab.pointer_down()
  wait(1s)
  tab.pointer_up()
  expect 11 <= 325 - figure(tab, "#people") <= 15
  tab.click("Fill in")
  point_at(tab, middle_of_the_crowd)
  tab.pointer_down()
  wait(1s)
  tab.pointer_up()
  expect figure(tab, "#people") == 325 and news(tab) == empty_hall
}

test "filling in a crowd that's already full leaves it sold out" {
  set_time_limit(2m)
  tab = open_show()
  for button in ["Clear the hall", "Fill in"] { tab.click(button) }
  wait(200ms)
  point_at(tab, middle_of_the_crowd)
  tab.pointer_down()
  wait(1s)
  tab.pointer_up()
  expect figure(tab, "#people") == 325 and tab.value("Turnout") == "sold_out"

  // The brush is over people, so it's only that there was nobody to call back.
  tab.click("Thin out")
  point_at(tab, middle_of_the_crowd)
  tap(tab)
  expect tab.value("Turnout") == "own"
}

test "Help up is on at the start, its button and H both switch it, and the help has it" {
  set_time_limit(2m)
  tab = open_show()
  expect is_pressed(tab, "Help up")
  tab.click("Help up")
  expect not is_pressed(tab, "Help up")
  tab.press("h")
  expect is_pressed(tab, "Help up")
  tab.press("?")
  expect tab.is_visible("Switch Help up on or off")
}

test "a surfer in a thin patch is helped up once it's filled, let down by H, and helped again" {
  set_time_limit(3m)
  tab = open_show()
  tab.type("Turnout", "Thin patches")
  too_few = "Too few people to help the surfer up. Fill in, or drag to lift."
  expect becomes_true(25s, () => news(tab) == too_few)
  tab.type("Turnout", "Sold out")
  expect becomes_true(3s, () => news(tab) == "The surfer is being helped up.")
  wait(1s)
  expect figure(tab, "#hands") >= 10
  tab.press("h")
  expect not is_pressed(tab, "Help up")
  wait(3s)
  expect news(tab) == "The surfer is down on the floor. Drag to lift."
    and figure(tab, "#hands") == 0
  tab.press("h")
  expect news(tab) == "The surfer is down. Help is coming."
  expect becomes_true(20s, () => news(tab) == made_it)
  expect figure(tab, "#arrivals") == 1
}
