import test_tabs { BrowserTab, css, wait }
import ./helpers { let_days_pass, open_bin, save_elsewhere }
import ./home { Home }
import ./menu

with test_tabs

test "on a narrow touch screen, Pause is in the window, and a tap on it stops a week" {
  width = each(320, 360)
  tab = open_bin(width: width, has_touch: true)
  tab.tap("Wait a week")
  wait(700ms)
  pause = tab.bounding_box("Pause")
  expect pause.x + pause.width <= F64(width)
  tab.tap("Pause")
  let_days_pass(1)
  expect tab.texts(css(".today")) == ["2 Mar evening"]
}

fn expect_all_in_reach(tab: BrowserTab, width: Int, has_touch: Bool) {
  boxes = tab.bounding_boxes(css(".calendar > *"))
  expect boxes.size == 4 and not tab.overflows_horizontally(css(".calendar, .calendar > *"))
  for index, box in boxes {
    expect box.x >= 0.0 and box.x + box.width <= F64(width)
    expect box.y >= 0.0 and box.y + box.height <= 700.0
    expect not boxes[..index].any(other => other.overlaps(box))
  }

  if has_touch {
    expect tab.bounding_boxes(css(".calendar button"))
      .all(box => box.width >= 44.0 and box.height >= 44.0)
  }
}

// A scroll bar leaves 305 px of a window that's 320 wide.
test "at every width, the date and the buttons for time are apart and wholly in the window" {
  set_time_limit(120s)
  has_touch = each(true, false)
  var bin = menu.opening()
  while words.date(bin.day()) != "28 May" { bin.tick() }
  bin.tick()
  tab = open_bin(width: 320, has_touch: has_touch)
  save_elsewhere(tab, Home(bin))
  expect tab.texts(css(".today")) == ["28 May afternoon"]
  for width in List.filled_by(24, step => 305 + 5 * step) + [719, 720, 1119, 1120, 1920] {
    tab.resize(width, 700)
    expect_all_in_reach(tab, width, has_touch)
  }
}
