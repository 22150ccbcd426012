import test_tabs { css }
import ./helpers { open_bin }

with test_tabs

test "one lens is on at a time, with its own scale, and a second press takes it off" {
  (pressed, scale_ends) = (css(".lenses [aria-pressed=true]"), css(".scale span:not(.ramp)"))
  tab = open_bin()
  tab.click("Air")
  expect tab.texts(pressed) == ["Air"] and tab.texts(scale_ends) == ["airy", "airless"]
  tab.click("Damp")
  expect tab.texts(pressed) == ["Damp"] and tab.texts(scale_ends) == ["dry", "wet"]
  tab.click("Damp")
  expect tab.count(pressed) == 0 and tab.count(css(".scale")) == 0
}
