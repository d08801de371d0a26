import test_tabs { BrowserTab, becomes_true, css, open_tab, role, wait }

with test_tabs

// The show runs at its full speed down to ten frames a second, and fewer frames are quicker to
// test.
fn open_show() -> BrowserTab {
  tab = open_tab("/")
  tab.set_frame_rate(10)
  tab
}

fn news(tab: BrowserTab) -> Text { tab.texts(css("hgroup p")).join("") }

fn figure(tab: BrowserTab, selector: Str) -> Int {
  tab.texts(css(selector)).join("").replace(" kg", "").to_int() else panic("it isn't a number")
}

test "the page opens with a surfer, who is caught and carried to the stage" {
  tab = open_show()
  expect news(tab) == "The surfer is in the air!"
  wait(4s)
  expect news(tab) == "The surfer is being passed along."
  expect 10 <= figure(tab, "#hands") <= 18 and 55 <= figure(tab, "#weight") <= 75
  expect figure(tab, "#arrivals") == 0
  expect becomes_true(14s, () => news(tab) == "The surfer made it to the stage!")
  expect figure(tab, "#arrivals") == 1
  wait(5.5s)
  expect news(tab) == "The crowd is waiting. Toss something in!" and figure(tab, "#arrivals") == 1
}

test "clearing the hall empties every hand, and a surfer who follows a sofa rides on it" {
  tab = open_show()
  wait(2s)
  tab.click("Clear the hall")
  expect tab.texts(css(".figures dd")) == ["0", "0 kg", "0"]
  tab.click("Sofa")
  wait(3s)
  expect news(tab) == "The sofa is being passed along." and 45 <= figure(tab, "#weight") <= 65
  tab.click("Surfer")
  wait(2s)
  expect news(tab) == "The surfer is riding on the sofa." and 100 <= figure(tab, "#weight") <= 140
}
