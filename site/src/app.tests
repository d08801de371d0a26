// The page as a whole. page_tests/ has a file for each part of it.
import test_tabs { becomes_true, wait }
import ./page_tests/tab { empty_hall, figure, in_the_air, made_it, news, open_show, passed_along }

with test_tabs

// If this changes, change README.md along with it.
test "the first minute goes as README.md says" {
  set_time_limit(4m)
  tab = open_show()
  expect news(tab) == in_the_air
  expect becomes_true(2s, () => news(tab) == passed_along) and figure(tab, "#arrivals") == 0

  wait(2s)
  tab.press("w")
  wait(3s)
  expect news(tab) == "The surfer is waiting here." and figure(tab, "#arrivals") == 0

  tab.press("w")
  expect news(tab) == passed_along
  expect becomes_true(15s, () => news(tab) == made_it) and figure(tab, "#arrivals") == 1
  expect becomes_true(5.5s, () => news(tab) == empty_hall)

  tab.press("3")
  wait(3s)
  expect news(tab) == "The sofa is being passed along."
  tab.press("1")
  expect becomes_true(2s, () => news(tab) == "The surfer is riding on the sofa.")
  expect becomes_true(15s, () => news(tab) == made_it and figure(tab, "#arrivals") == 3)
}

test "nothing that's pressed at random breaks the page" {
  set_time_limit(3m)
  tab = open_show()
  tab.run_random_steps(40)
}
