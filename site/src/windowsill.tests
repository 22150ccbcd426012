import json
import test_tabs { BrowserTab, css, role }
import ./bin { Bin }
import ./harvest { Harvest, Share }
import ./helpers { harvest_early, open_bin, open_home, pass_days, save_text_elsewhere }
import ./home { Home }
import ./menu

with test_tabs

test "a harvested jar stands on the sill, feeds the tomato, and can be read again" {
  compost = menu.opening().survey().pockets[..32].sum(pocket => pocket.compost())
  tab = open_bin()
  expect tab.texts(css(".progress b")) == ["0 g of 3,000 g"] and tab.count(css(".sill button")) == 0
  harvest_early(tab)
  label = tab.texts(css("dialog li"))
  tab.press("escape")

  expect tab.texts(css(".progress b")) == ["{words.grams(compost)} of 3,000 g"]
  expect tab.has_text(css(".story"), "needs {words.grams(3_000_000 - compost)} more")
  expect tab.is_visible(role(:img, "A young tomato plant"))
  tab.click("Read jar 1")
  expect label.size >= 4 and tab.texts(css("dialog li")) == label
}

// Plays until the next harvest is the one that will ripen the tomatoes.
fn nearly_won() -> Bin {
  var played = menu.opening()
  for day in 0..200 {
    tray = played.bottom_tray()
    if played.can_harvest() and (tray.stars() == 3 or played.room() == 0) {
      if garden.compost_in(played.jars) + tray.compost() >= tomato_needs { break }
      _ = played.harvest()
    }

    if day % 4 == 0 { played.serve(menu.dinners[day / 4 % 4], 2 + day / 4 % 2 * 3) }
    pass_days(edit played, 1)
  }

  played
}

test "the jar that brings the compost to three kilos ripens the tomatoes" {
  played = nearly_won()
  tab = open_home(Home(played))
  expect tab.is_visible(role(:img, "A tomato plant with green fruit"))
  tab.click(css(".tray .primary"))
  news = "The tomatoes are ripe! It took {played.day() - 29} days"
  expect tab.has_text(css("dialog"), news)
  tab.click("Put it on the shelf")
  expect tab.has_text(css(".story"), news)
    and tab.is_visible(role(:img, "A tomato plant with ripe fruit"))
  expect not tab.has_text(css(".story"), "threw out") and tab.stored(:local, "worm-bests") is none
  tab.click("Read jar 1")
  expect not tab.has_text(css("dialog"), news)
}

// The opening bin, beside jars that hold just these weights.
fn open_with_jars(milligrams: [Size]) -> BrowserTab {
  jars = milligrams.map(compost => Harvest {
    day: menu.opening_day + 10,
    worms: 0,
    cocoons: 0,
    unfinished: 0,
    shares: [Share { meal: 0, compost }],
  })

  tab = open_bin()
  saved = json.encode(Home(menu.opening())).replace(`"jars":[]`, "\"jars\":{json.encode(jars)}")
  save_text_elsewhere(tab, saved)
  tab
}

test "the tomato is ripe when the stickers make 3,000 g, though the jars hold a little less" {
  tab = open_with_jars([1_499_900, 1_499_800])
  expect tab.texts(css(".sticker")) == ["12 Mar 1,500 g ★★★", "12 Mar 1,500 g ★★★"]
  expect tab.texts(css(".progress b")) == ["3,000 g of 3,000 g"]
  expect tab.has_text(css(".story"), "The tomatoes are ripe!")
}

test "the compost for the tomato is the sum of the stickers, and the rest is what it needs" {
  tab = open_with_jars([700_400, 800_400])
  expect tab.texts(css(".sticker")) == ["12 Mar 700 g ★★★", "12 Mar 800 g ★★★"]
  expect tab.texts(css(".progress b")) == ["1,500 g of 3,000 g"]
  expect tab.has_text(css(".story"), "needs 1,500 g more")
}
