import test_tabs { css, open_tab, wait }
import ./helpers { new_house, open_bin, serve }
import ./menu

with test_tabs

test "each layer has a tag with its date and its dinner, newest on top" {
  tab = open_tab("/")
  expect tab.texts(css(".tag")) == [
    "27 Feb Potato soup",
    "22 Feb Pizza night",
    "16 Feb Sunday roast",
    "12 Feb Stir-fry",
    "7 Feb Green omelette",
    "1 Feb Potato soup",
  ]
}

test "time stands still until it's asked to pass, and waits add up" {
  tab = open_tab("/")
  tab.set_frame_rate(4)
  wait(3s)
  expect tab.texts(css(".today")) == ["2 Mar morning"] and tab.is_disabled("Pause")
  tab.click("Wait a day")
  tab.click("Wait a day")
  wait(5s)
  expect tab.texts(css(".today")) == ["4 Mar morning"] and tab.is_disabled("Pause")
}

test "Pause cuts a week short" {
  tab = open_tab("/")
  tab.set_frame_rate(4)
  tab.click("Wait a week")
  wait(1900ms)
  tab.click("Pause")
  wait(3s)
  expect tab.texts(css(".today")) == ["3 Mar evening"]
}

test "the page fits a phone, and serving brings the bin back into view" {
  tab = open_bin()
  tab.resize(360, 700)
  serve(tab)
  expect not tab.overflows_horizontally(css("html"))
  expect -1.0 <= tab.bounding_box(css("#life")).y < 100.0
  pause = tab.bounding_box("Pause")
  expect pause.x + pause.width <= 360.0 and pause.y + pause.height <= 700.0
}

test "random clicks, typing and reloads break nothing" {
  set_time_limit(120s)
  open_bin().run_random_steps(60)
}

test "random clicks break nothing in a house whose pail is about to overflow" {
  set_time_limit(120s)
  var kept = new_house(menu.roast)
  helpers.pass_ticks(edit kept, 23)
  helpers.open_home(kept).run_random_steps(60)
}
