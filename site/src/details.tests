import test_tabs { BrowserTab, css }
import ./helpers { color_in_picture, harvest_early, new_house, open_bin, point_in_picture, repaint }
import ./kinds { Kind }
import ./menu
import ./picture/soil
import ./picture/strata { Strata }

with test_tabs

fn click_pocket(tab: BrowserTab, spot: Spot) {
  at = Strata(menu.opening().survey()).point(spot)
  point_in_picture(tab, at.x, at.y)
  tab.pointer_down()
  tab.pointer_up()
}

test "a pocket shows its own residents, readings and contents" {
  bin = menu.opening()
  spot = Spot { layer: 3, column: 4 }
  here = bin.residents.filter(resident => resident.spot == spot)
  cocoons = here.count(resident => resident.stage != :worm)
  climate = bin.survey().climate(spot)
  roast = bin.scraps.filter(scrap => scrap.meal == 3).sum(scrap => scrap.portion_at(spot).mass())

  tab = open_bin()
  click_pocket(tab, spot)
  expect tab.is_visible("Layer of 16 Feb, pocket 5 of 8")
  expect cocoons > 0
    and tab.texts(css(".occupants")) == [words.residents(here.size - cocoons, cocoons)]
  expect tab.texts(css(".inspector dd")) == [
    "{climate.temperature} °C",
    "pH {climate.ph / 10}.{climate.ph % 10}",
    "{climate.air}%",
    "{climate.moisture}%",
    "{climate.food}%",
    "{climate.comfort() / 10}%",
  ]
  expect tab.texts(css(".contents li"))[0] == "Sunday roast {(roast + 500) / 1000} g"
}

test "the arrow keys move among the pockets, and stop at the walls" {
  tab = open_bin()
  tab.focus(css("#life"))
  for key in ["down", "up", "left", "down", "right"] { tab.press(key) }
  expect tab.is_visible("Layer of 22 Feb, pocket 2 of 8")
  tab.press("escape")
  expect tab.count(css(".inspector h3")) == 0
}

test "a pocket that's harvested is no longer shown" {
  tab = open_bin()
  click_pocket(tab, Spot { layer: 0, column: 0 })
  expect tab.is_visible("Layer of 1 Feb, pocket 1 of 8")
  harvest_early(tab)
  tab.click("Put it on the shelf")
  repaint()
  expect tab.count(css(".inspector h3")) == 0 and tab.count(css(".key")) == 1
}

test "a tag shows what its dinner has become, and lights up the pockets that it's in" {
  tab = open_bin()
  tab.click("16 Feb Sunday roast")
  account = Account(menu.opening().fate_of(3))
  expect tab.texts(css(".inspector p b")) == ["648 g"]
  expect tab.texts(css(".contents li")) == [
    "Food {account.food} g",
    "Worm {account.worm} g",
    "Compost {account.compost} g",
    "Gas {account.gas} g",
    "Water {account.water} g",
  ]

  whole = tab.bounding_box(css(".inspector .bar")).width
  parts = tab.bounding_boxes(css(".inspector .bar span"))
  for index, grams in [account.food, account.worm, account.compost, account.gas, account.water] {
    expect (parts[index].width / whole).is_near(F64(grams) / 648.0, 0.005)
  }

  repaint()
  expect sparks_seen(tab, Spot { layer: 3, column: 5 }) > 0
  expect sparks_seen(tab, Spot { layer: 0, column: 0 }) == 0
}

fn sparks_seen(tab: BrowserTab, spot: Spot) -> Int {
  shown = Strata(menu.opening().survey())
  points = List.filled_by(10, step => shown.point(spot, across: 0.05 + 0.1 * F64(step)))
  points.count(at => color_in_picture(tab, "#soil", at).g > 150)
}

test "a mixed layer's tag has the day it was served, and names its dinners, each of which can be followed" {
  set_time_limit(120s)
  var kept = new_house(menu.roast)
  helpers.pass_ticks(edit kept, 23)
  helpers.serve_handfuls(edit kept, List.filled(9, Kind.peelings))
  tab = helpers.open_home(kept)
  expect tab.texts(css(".tag"))[..2] == ["7 Mar 2 dinners", "27 Feb Potato soup"]
  tab.click("7 Mar 2 dinners")
  expect tab.texts(css(".meals button")) == ["Sunday roast, 2 Mar", "Potato soup, 5 Mar"]
  expect tab.texts(css(".inspector p b")) == ["398 g"]
  repaint()
  (bedding_only, shown) = (Spot { layer: 6, column: 7 }, Strata(kept.bin.survey()))
  expect bright_points(tab, shown, bedding_only) > 0

  tab.click(css(".meals button", showing: "soup"))
  expect tab.texts(css(".inspector p b")) == ["100 g"]
  expect tab.is_visible("Of the rest, 250 g is in the pail, and 0 g was thrown out.")
  repaint()
  expect bright_points(tab, shown, bedding_only) == 0
  expect bright_points(tab, shown, Spot { layer: 6, column: 2 }) > 0
  tab.click("7 Mar 2 dinners")
  expect tab.count(css(".key")) == 1
}

// Looks where a pocket's first sparks would be.
fn bright_points(tab: BrowserTab, shown: Strata, spot: Spot) -> Int {
  points =
    List.filled_by(4, index => soil.scatter(shown, spot, spot.layer * columns + spot.column, index))
  points.count(at => {
    color = color_in_picture(tab, "#soil", at)
    max(color.r, max(color.g, color.b)) > 180
  })
}

test "a dinner that's served in two goes has two tags, and only the one that's picked is pressed" {
  var kept = new_house(menu.roast)
  for kind in [Kind.peelings, :greens] {
    helpers.serve_handfuls(edit kept, [kind])
    helpers.pass_ticks(edit kept, 4)
  }

  tab = helpers.open_home(kept)
  tab.click("3 Mar Sunday roast")
  expect tab.texts(css(".tag[aria-pressed=true]")) == ["3 Mar Sunday roast"]
  expect tab.texts(css(".inspector h3")) == ["Sunday roast, 2 Mar"]
  expect tab.texts(css(".inspector p b")) == ["196 g"]
  tab.press_in(css("#life"), "up")
  expect tab.is_visible("Layer of 3 Mar, pocket 1 of 8")
}

test "a house's tag says what its dinner has had served, has in the pail and has had thrown out" {
  set_time_limit(120s)
  tab = helpers.play_past_an_overflow()
  tab.click("7 Mar 2 dinners")
  expect tab.texts(css(".inspector p")) == [
    "Sparks show where it has got to. Its 398 g served, with any bedding, is now:",
    "Of the rest, 100 g is in the pail, and 150 g was thrown out.",
  ]
}
