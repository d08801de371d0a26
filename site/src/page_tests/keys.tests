// The keys, wherever the focus is. drags.tests has dragging by the arrows.
import test_tabs { BrowserTab, css, wait }
import ../commands
import ../pointer { Tool }
import ./tab { empty_hall, figure, in_hand, is_pressed, is_wait_on, news, open_show }

with test_tabs

test "each key does what the help says, and a held one only acts once" {
  set_time_limit(2m)
  tab = open_show()
  for (key, name) in [("1", "surfer"), ("2", "air mattress"), ("3", "sofa")] {
    tab.press(key)
    expect news(tab) == "The {name} is in the air!"
  }

  for name in ["surfer", "surfer", "air mattress", "sofa"] {
    tab.press("n")
    expect news(tab) == "The {name} is in the air!"
  }

  tab.key_down("b")
  tab.key_repeat("b")
  tab.key_up("b")
  for key in ["x", "c", "s"] { tab.press(key) }
  expect news(tab) == empty_hall and tab.value("Camera") == "hall"
  for button in ["Bounce", "Slow motion"] { expect is_pressed(tab, button) }
  tab.press("p")
  expect news(tab) == "The show is paused."
  tab.press("?")
  expect tab.is_visible("Things to try")
  tab.click("Back to the show")
  expect not tab.is_visible("Things to try")
}

// A new tool needs a row here, and so a way to use it without a pointer.
test "each of the pointer's tools works by the keys alone" {
  set_time_limit(2m)
  tool = each(Tool.all)
  tab = open_show()
  tab.type("Turnout", "Thin patches")
  wait(4s)
  before = figure(tab, "#people")
  tab.press_in(tool.label, "enter")

  // A brush only moves until Shift is held.
  tab.key_down("right")
  wait(300ms)
  expect figure(tab, "#people") == before
  tab.key_down("shift")
  wait(1s)
  match tool {
    :drag => expect news(tab) == in_hand and figure(tab, "#people") == before
    :thin => expect figure(tab, "#people") < before and news(tab) != in_hand
    :fill => expect figure(tab, "#people") > before and news(tab) != in_hand
  }
}

test "the keys go on working after a turnout is chosen, and don't choose another" {
  set_time_limit(2m)
  tab = open_show()
  wait(3s)
  tab.type("Turnout", "School trip")
  expect tab.is_focused("Turnout")
  tab.press("w")
  expect is_wait_on(tab)
  tab.press("s")
  expect is_pressed(tab, "Slow motion") and tab.value("Turnout") == "school_trip"
  tab.press("3")
  expect news(tab) == "The sofa is in the air!"
}

test "with the focus on Camera, W has the surfer wait, and the arrows choose a camera" {
  set_time_limit(2m)
  tab = open_show()
  wait(3s)
  tab.focus("Camera")
  tab.press("w")
  expect news(tab) == "The surfer is waiting here." and tab.value("Camera") == "close"
  tab.key_down("down")
  wait(500ms)
  tab.key_up("down")
  expect news(tab) == "The surfer is waiting here." and tab.value("Camera") == "hall"
}

const lists = ["Turnout", "Camera"]

// The news, whether the help is open, which buttons are on, and what each list has chosen.
fn state_of(tab: BrowserTab) -> List<Text> {
  if tab.is_visible("Things to try") { return ["help"] }
  switches = ["Wait here", "Bounce", "Help up", "Slow motion", "Music"]
  var state = lists.map(list => tab.value(list))
  state.push(news(tab))
  for name in switches {
    if is_pressed(tab, name) { state.push(name) }
  }

  state
}

// The key is held until it repeats, which would also choose from a list by its first letter.
fn state_after(key: Str, focused: Str) -> List<Text> {
  tab = open_show()
  expect tab.count(css("select, input, textarea")) == lists.size

  // From here, with a surfer waiting and a mattress tossed in, each key changes something.
  for first in ["w", "2", "n"] { tab.press(first) }
  tab.type("Turnout", "Thin patches")
  tab.focus(focused)
  before = state_of(tab)
  tab.key_down(key)
  tab.key_repeat(key)
  tab.key_up(key)
  after = state_of(tab)
  expect after != before
  tab.close()
  after
}

test "each key in the help does just the same with the focus on a list as on a button" {
  set_time_limit(3m)
  key = each(commands.all.map(command => command.keys))
  usual = state_after(key, "Drag")
  for list in lists { expect state_after(key, list) == usual }
}
