// A few of the canvas's pixels.
import test_tabs { BrowserTab, TestColor, wait }
import ./tab { Pixel, canvas, foreground, on_the_subject, open_show }

with test_tabs

test "from the stage, the stage's floor fills the foreground, and from the side it doesn't" {
  set_time_limit(2m)
  tab = open_show()
  stage_floor = TestColor { r: 90, g: 48, b: 104, a: 255 }
  wait(1s)
  expect tab.color_at(canvas, foreground.x, foreground.y) != stage_floor
  tab.type("Camera", "From the stage")
  wait(3s)
  expect tab.color_at(canvas, foreground.x, foreground.y) == stage_floor
}

// Whether the middle of the picture, where the camera keeps its subject, has a color that fits.
fn shows_color(tab: BrowserTab, fits: fn(TestColor) -> Bool) -> Bool {
  Pixel { x, y } = on_the_subject
  [y - 20.0, y, y + 20.0].any(down => {
    [x - 40.0, x, x + 40.0].any(across => fits(tab.color_at(canvas, across, down)))
  })
}

test "the mattress is painted turquoise and the sofa orange, like their buttons" {
  set_time_limit(2m)
  tab = open_show()
  for name in ["Air mattress", "Sofa"] {
    tab.click("Clear the hall")
    tab.click(name)
    wait(3s)
    expect shows_color(tab, color => color.r < 80 and color.g > 190) == (name == "Air mattress")
    expect shows_color(tab, color => color.r > 200 and color.b < 100) == (name == "Sofa")
  }
}

// Whether a strip of the picture, just under a carried surfer, has a fresh bearer's wristband in
// it.
fn shows_wristband(tab: BrowserTab) -> Bool {
  for y in 390..440 by 5 {
    for x in 480..600 by 5 {
      color = tab.color_at(canvas, F64(x), F64(y))
      if color == TestColor { r: 94, g: 231, b: 255, a: 255 } { return true }
    }
  }

  false
}

test "the arms that bear a surfer are painted under them, and aren't lit before that" {
  set_time_limit(2m)
  tab = open_show()
  wait(200ms)
  expect not shows_wristband(tab)
  wait(3s)
  expect shows_wristband(tab)
}
