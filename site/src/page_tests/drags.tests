// Dragging by the pointer, a finger or the arrow keys, and what may interrupt it.
import test_tabs { becomes_true, wait }
import ./tab {
  Pixel, crowd_ahead, figure, find_surfer, grab_surfer, high_over_the_crowd, hold_by_keys, in_hand,
  is_shirt_at, made_it, news, on_the_subject, open_show, passed_along, point_at,
  tap_with_second_finger, touch,
}

with test_tabs

test "a surfer who is dragged high leaves the hands, and falls back onto them when let go" {
  set_time_limit(2m)
  tab = open_show()
  grab_surfer(tab)
  point_at(tab, high_over_the_crowd)
  wait(2s)
  expect news(tab) == in_hand and figure(tab, "#hands") == 0

  // They hang a little below the pointer.
  Pixel { x, y } = high_over_the_crowd
  expect [x - 30.0, x, x + 30.0].any(across => {
    [y + 15.0, y + 30.0, y + 45.0].any(down => is_shirt_at(tab, across, down))
  })

  tab.pointer_up()
  wait(3s)
  expect news(tab) == passed_along
}

test "a second finger doesn't disturb a drag, and an interrupted touch lets go" {
  set_time_limit(2m)
  tab = open_show()
  wait(3s)
  touch(tab, find_surfer(tab))
  tap_with_second_finger(tab, crowd_ahead)
  wait(1s)
  expect news(tab) == in_hand
  tab.cancel_touch()
  wait(2s)
  expect news(tab) == passed_along and figure(tab, "#weight") < 90
}

test "clearing the hall in the middle of a drag ends the drag" {
  set_time_limit(2m)
  tab = open_show()
  grab_surfer(tab)
  tab.press("x")
  tab.press("3")
  point_at(tab, high_over_the_crowd)
  wait(2s)
  expect news(tab) == "The sofa is being passed along."
}

test "the arrow keys drag a surfer to the stage, much sooner than the crowd would" {
  set_time_limit(2m)
  tab = open_show()
  wait(1s)
  tab.key_down("right")
  tab.key_down("up")
  tab.key_up("up")
  wait(5s)
  expect news(tab) == in_hand
  tab.key_up("right")
  wait(1.5s)
  expect news(tab) == made_it
}

test "the keys can drag a thing that isn't the newest" {
  set_time_limit(2m)
  tab = open_show()
  wait(3s)
  tab.press("3")
  wait(1s)
  tab.press("n")
  tab.key_down("right")
  wait(1s)
  expect news(tab) == in_hand
}

test "Shift and the up arrow lift a surfer out of reach, and the next drag starts low again" {
  set_time_limit(2m)
  tab = open_show()
  wait(2s)
  tab.key_down("shift")
  tab.key_down("up")
  wait(1.5s)
  expect news(tab) == in_hand and figure(tab, "#hands") == 0
  tab.key_up("up")
  tab.key_up("shift")
  wait(3s)
  expect news(tab) == passed_along
  hold_by_keys(tab)
  expect becomes_true(3s, () => news(tab) == in_hand)
  wait(1s)
  expect figure(tab, "#hands") > 0
}

test "a surfer who is held, either way, is still in the player's hand after eight mattresses" {
  set_time_limit(2m)
  is_by_keys = each(false, true)
  tab = open_show()
  if is_by_keys {
    wait(2s)
    hold_by_keys(tab)
  } else {
    grab_surfer(tab)
    point_at(tab, high_over_the_crowd)
  }

  wait(1s)
  for _ in 0..8 {
    tab.press("2")
    wait(500ms)
  }

  expect news(tab) == in_hand
  if is_by_keys {
    for arrow in ["left", "right"] { tab.key_up(arrow) }
  } else {
    tab.pointer_up()
  }

  // N goes once around the hall, which it can only do when the pointer is holding nothing.
  for name in List.filled(7, "air mattress") + ["surfer"] {
    tab.press("n")
    expect news(tab).starts_with("The {name} ")
  }
}

type Hold = finger | keys
type Toss = button | key | press_on_crowd

test "however a thing is held, and however another is tossed in, the drag goes on" {
  set_time_limit(3m)
  (hold, toss) = (each(Hold.all), each(Toss.all))
  tab = open_show()
  tab.press("x")
  tab.press("3")
  wait(3s)
  match hold {
    :finger => touch(tab, on_the_subject)
    :keys => hold_by_keys(tab)
  }

  wait(1s)
  match toss {
    :button => tab.press_in("Surfer", "enter")
    :key => tab.press("1")
    :press_on_crowd => tap_with_second_finger(tab, crowd_ahead)
  }

  expect news(tab) == "The sofa is in your hand."
  wait(1s)
  expect news(tab) == "The sofa is in your hand."

  // A second finger tosses nothing in. The news stays with what a finger holds, so that lets go.
  if hold == :finger { tab.finger_up() }
  tab.press("n")
  is_ignored = hold == :finger and toss == :press_on_crowd
  expect news(tab).starts_with(if is_ignored { "The sofa " } else { "The surfer " })
}
