import json
import test_tabs { BrowserTab, TestColor, css }
import ./helpers {
  color_in_picture, free_play, let_days_pass, melons, new_house, open_bin, open_home, pass_ticks,
  repaint, save_elsewhere, saved_text, with_bad_pocket,
}
import ./home as homes { Home }
import ./menu
import ./picture/soil
import ./picture/strata { Strata }

with test_tabs

const salad = menu.fruit_salad.caddy

// Pockets count from 1, and `depth` is how many layers lie above.
fn pick_pocket(tab: BrowserTab, pocket: Int, depth: Int = 0) {
  tab.focus(css("#life"))
  tab.press("escape")
  for _ in 0..pocket { tab.press("right") }
  for _ in 0..depth { tab.press("down") }
}

fn acidity(tab: BrowserTab) -> Text { tab.texts(css(".inspector dd"))[1] }

fn air(tab: BrowserTab) -> Text { tab.texts(css(".inspector dd"))[2] }

fn offers(tab: BrowserTab) -> List<Text> { tab.texts(css(".inspector .cure button")) }

// One of the table's columns, with the newest dinner first.
fn column(tab: BrowserTab, caption: Str) -> List<Text> {
  tab.texts(css(".books [data-of='{caption}']"))
}

test "paper opens a fruit salad's airless pocket, isn't a serving, and outlasts a reload" {
  set_time_limit(120s)
  tab = open_bin()
  tab.type("From the menu", "Party fruit salad")
  helpers.serve(tab)
  pick_pocket(tab, 3)
  expect air(tab) == "48%" and offers(tab) == []
  tab.click("Wait a day")
  let_days_pass(1)
  expect air(tab) == "18%" and offers(tab) == ["Tuck in paper"]
  expect tab.has_text(css(".advice"), "tuck in paper")

  tab.click("Tuck in paper")
  expect not tab.has_text(css(".advice"), "tuck")
  expect air(tab) == "81%" and offers(tab) == [] and tab.is_focused(css(".inspector"))
  for _ in 0..2 {
    let_days_pass(1)
    pick_pocket(tab, 2)
    expect air(tab) == "44%"
    tab.press("right")
    expect air(tab) == "81%" and offers(tab) == [] and column(tab, "served")[0] == "498 g"
    expect tab.texts(css(".today")) == ["4 Mar morning"]
      and tab.is_enabled(css(".kitchen .primary"))
    expect tab.texts(css(".room-left b")) == ["5 more dinners"]
    tab.reload()
  }
}

test "eggshell sweetens a lemon tart's sour pocket" {
  tab = open_home(with_bad_pocket(free_play(), menu.lemon_tart.caddy, 2))
  pick_pocket(tab, 3)
  expect acidity(tab) == "pH 5.4" and offers(tab) == ["Tuck in eggshell"]
  tab.click("Tuck in eggshell")
  expect acidity(tab) == "pH 7.0" and offers(tab) == [] and column(tab, "served")[0] == "548 g"
}

test "a pocket that's only hot offers nothing" {
  tab = open_home(with_bad_pocket(free_play(), menu.breakfast.caddy, 2))
  pick_pocket(tab, 3)
  expect tab.texts(css(".inspector dd"))[0] == "31 °C" and offers(tab) == []
  expect tab.has_text(css(".advice"), "Give it time to recover.")
}

test "a pocket that's sour and airless offers both, each for as long as its trouble lasts" {
  set_time_limit(120s)
  tab = open_home(with_bad_pocket(free_play(), melons(16), 0))
  pick_pocket(tab, 1)
  expect acidity(tab) == "pH 3.9" and air(tab) == "0%"
  expect offers(tab) == ["Tuck in paper", "Tuck in eggshell"]
  tab.click("Tuck in eggshell")
  expect acidity(tab) == "pH 7.0" and offers(tab) == ["Tuck in paper"]
  for _ in 0..5 { tab.click("Tuck in paper") }
  expect air(tab) == "29%"
  tab.click("Tuck in paper")
  expect air(tab) == "93%" and offers(tab) == [] and column(tab, "served")[0] == "1,198 g"
}

test "in a full bin, paper goes into a buried layer, and on the books of that layer's dinner" {
  set_time_limit(120s)
  var kept = free_play()
  for _ in 0..6 {
    kept.serve(menu.fruit_salad, 2)
    pass_ticks(edit kept, 4)
  }

  tab = open_home(kept)
  pick_pocket(tab, 3, depth: 1)
  expect tab.is_visible("Layer of 6 Mar, pocket 3 of 8") and air(tab) == "12%"
  expect tab.texts(css(".room-left b")) == ["0 more dinners"]
  tab.click("Tuck in paper")
  expect air(tab) == "75%"
  expect column(tab, "served")[..6] == ["448 g", "498 g", "448 g", "448 g", "448 g", "448 g"]
}

test "a cure goes in on a day that the bin was fed, and time that's passing goes on" {
  tab = open_home(with_bad_pocket(free_play(), salad, 2))
  tab.click(css(".kitchen .primary"))
  pick_pocket(tab, 3, depth: 1)
  expect tab.is_visible("The worms have had today's dinner.")
  tab.click("Tuck in paper")
  let_days_pass(2)
  expect column(tab, "served")[..2] == ["648 g", "498 g"]
  expect tab.texts(css(".today")) == ["5 Mar morning"]
}

test "a house's paper comes from the pail, even if it's in the caddy" {
  set_time_limit(120s)
  tab = open_home(with_bad_pocket(new_house(menu.picnic), melons(4), 0))
  if each(false, true) { tab.click("More paper") }
  pick_pocket(tab, 1)
  expect air(tab) == "6%" and tab.is_visible("Takes 50 g from the pail.")
  tab.click("Tuck in paper")
  expect air(tab) == "69%"
    and tab.texts(css(".pail b")) == ["0 of 20"]
    and tab.is_visible("Serve 0 g")
  expect ["served", "in pail", "thrown out"].map(caption => column(tab, caption)[0])
    == ["298 g", "0 g", "0 g"]
}

test "with no paper in the pail, the button is off and says why" {
  tab = open_home(with_bad_pocket(new_house(menu.fruit_salad), salad, 2))
  pick_pocket(tab, 3)
  expect air(tab) == "18%" and tab.is_disabled("Tuck in paper")
  expect tab.texts(css(".cure")) == ["Tuck in paper The pail has no paper."]
  expect tab.texts(css(".advice"))
    == ["Worms shun a bad pocket, so its food is rotting uneaten. Give it time to recover."]
}

test "the picture follows a cure at once" {
  set_time_limit(120s)
  var kept = with_bad_pocket(free_play(), salad, 2)
  tab = open_home(kept)
  (spot, scrap) = (Spot { layer: 6, column: 2 }, kept.bin.scraps.size)
  pick_pocket(tab, 3)
  expect look_at(tab, kept, spot, scrap) == (true, 0)
  tab.click("Tuck in paper")
  expect kept.tuck_in(:paper, spot) and look_at(tab, kept, spot, scrap) == (false, 8)
}

// Whether a pocket has the badge for airless, and how many of the places for a scrap's first eight
// pieces have the color of paper.
fn look_at(tab: BrowserTab, kept: Home, spot: Spot, scrap: Size) -> (Bool, Int) {
  repaint()
  shown = Strata(kept.bin.survey())
  badge = color_in_picture(tab, "#life", shown.point(spot, across: 0.1))
  places = List.filled_by(8, index => soil.scatter(shown, spot, soil.seed_of(spot, scrap), index))
  (
    (badge.r, badge.g, badge.b) == (0xc5, 0x8b, 0xf5),
    places.map(at => color_in_picture(tab, "#soil", at)).count(is_beige),
  )
}

// A strip of paper is a pale beige, with darker print along its middle.
fn is_beige(color: TestColor) -> Bool { 100 < color.b < color.g < color.r < color.g + 20 }

// Worms come back to the cured pocket, and so get to the picnic above it sooner.
test "the forecast follows a cure at once" {
  tab = open_home(with_bad_pocket(free_play(), salad, 2))
  tab.type("From the menu", "Melon picnic")
  pick_pocket(tab, 3)
  expect tab.texts(css(".outlook dd"))[2] == "49%"
  tab.click("Tuck in paper")
  expect tab.texts(css(".outlook dd"))[2] == "67%"
}

test "another tab sees a cure at once" {
  set_time_limit(120s)
  (first, second) = (open_home(with_bad_pocket(free_play(), salad, 2)), open_bin())
  pick_pocket(first, 3)
  pick_pocket(second, 3)
  expect offers(second) == ["Tuck in paper"]
  first.click("Tuck in paper")
  repaint()
  expect air(second) == "81%" and offers(second) == [] and column(second, "served")[0] == "498 g"
}

test "a tab that has missed another's cure catches up, and doesn't tuck in a second" {
  var kept = with_bad_pocket(free_play(), salad, 2)
  tab = open_home(kept)
  pick_pocket(tab, 3)
  expect kept.tuck_in(:paper, Spot { layer: 6, column: 2 })
  save_elsewhere(tab, kept, is_heard: false)
  tab.click("Tuck in paper")
  expect tab.has_text(css(".toast"), "another tab")
  expect air(tab) == "81%" and saved_text(tab) == json.encode(kept)
}
