// The news and the figures, as things are tossed in, carried and counted.
import test_tabs { becomes_true, css, wait }
import ./tab {
  crowd_ahead, empty_hall, figure, in_the_air, made_it, news, open_show, passed_along, point_at,
  tap,
}

with test_tabs

test "the page opens with a surfer, who is caught and carried to the stage" {
  set_time_limit(2m)
  tab = open_show()
  expect news(tab) == in_the_air
  wait(4s)
  expect news(tab) == passed_along
  expect 10 <= figure(tab, "#hands") <= 18 and 55 <= figure(tab, "#weight") <= 75
  expect figure(tab, "#arrivals") == 0
  expect becomes_true(14s, () => news(tab) == made_it)
  expect figure(tab, "#arrivals") == 1
  wait(5.5s)
  expect news(tab) == empty_hall and figure(tab, "#arrivals") == 1
}

test "clearing the hall empties every hand, and a surfer who follows a sofa rides on it" {
  set_time_limit(2m)
  tab = open_show()
  wait(2s)
  tab.click("Clear the hall")
  expect tab.texts(css(".figures dd")) == ["325", "0", "0 kg", "0"]
  tab.click("Sofa")
  wait(3s)
  expect news(tab) == "The sofa is being passed along." and 45 <= figure(tab, "#weight") <= 65
  tab.click("Surfer")
  wait(2s)
  expect news(tab) == "The surfer is riding on the sofa." and 100 <= figure(tab, "#weight") <= 140
}

test "clearing the hall while a surfer is on the stage leaves them in Made it" {
  set_time_limit(3m)
  tab = open_show()
  expect becomes_true(18s, () => news(tab) == made_it)
  expect figure(tab, "#arrivals") == 1
  tab.click("Clear the hall")
  expect news(tab) == empty_hall and figure(tab, "#arrivals") == 1
  tab.click("Surfer")
  expect becomes_true(18s, () => news(tab) == made_it)
  expect figure(tab, "#arrivals") == 2
}

test "a click on the crowd drops a second surfer there" {
  set_time_limit(2m)
  tab = open_show()
  wait(2s)
  point_at(tab, crowd_ahead)
  tap(tab)
  expect news(tab) == in_the_air
  wait(3s)
  expect 110 <= figure(tab, "#weight") <= 150
}
