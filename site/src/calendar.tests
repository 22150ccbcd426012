import test_tabs { css, wait }
import ./helpers { let_days_pass, open_at_width }

with test_tabs

test "on a narrow touch screen, Pause is in the window, and a tap on it stops a week" {
  width = each(320, 360)
  tab = open_at_width(width, has_touch: true)
  tab.tap("Wait a week")
  wait(700ms)
  pause = tab.bounding_box("Pause")
  expect pause.x + pause.width <= F64(width)
  tab.tap("Pause")
  let_days_pass(1)
  expect tab.texts(css(".today")) == ["2 Mar evening"]
}
