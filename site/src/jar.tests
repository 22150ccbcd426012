import test_tabs { BrowserTab, css }
import ./helpers { harvest_early, open_bin, open_home, pass_days, repaint, save_elsewhere }
import ./home { Home }
import ./menu

with test_tabs

// A hasty player takes each tray as soon as it can come out, so no two jars are alike. The third is
// harvested on the page, and its label is left open.
fn fill_three_jars() -> BrowserTab {
  var played = menu.opening()
  for turn in 0..7 {
    if played.can_harvest() { _ = played.harvest() }
    played.serve(menu.dinners[turn], 2)
    pass_days(edit played, 3)
  }

  tab = open_home(Home(played))
  harvest_early(tab, grams: 220)
  tab
}

fn read_label(tab: BrowserTab) -> List<Text> { tab.texts(css("dialog :is(h2, .census, li)")) }

const first_label: List<Text> = [
  "Jar 1: 785 g of compost",
  "☆☆☆ Harvested on 2 Mar, with 18 worms and 16 cocoons still in the tray, and 132 g of scraps unfinished.",
  "Sunday roast 16 Feb 266 g",
  "Stir-fry 12 Feb 200 g",
  "Potato soup 1 Feb 183 g",
  "Green omelette 7 Feb 131 g",
  "Pizza night 22 Feb 5 g",
]

const second_label: List<Text> = [
  "Jar 2: 380 g of compost",
  "☆☆☆ Harvested on 11 Mar, with 22 worms and 15 cocoons still in the tray, and 795 g of scraps unfinished.",
  "Pizza night 22 Feb 117 g",
  "Potato soup 27 Feb 109 g",
  "Sunday roast 2 Mar 105 g",
  "Potato soup 5 Mar 37 g",
  "Sunday roast 16 Feb 8 g",
  "Stir-fry 12 Feb 2 g",
  "Melon picnic 8 Mar 2 g",
]

// Only 120 mg of the roast is in this one.
const third_label: List<Text> = [
  "Jar 3: 220 g of compost",
  "☆☆☆ Harvested on 23 Mar, with 13 worms and 7 cocoons still in the tray, and 800 g of scraps unfinished.",
  "Melon picnic 8 Mar 94 g",
  "Stir-fry 11 Mar 90 g",
  "Green omelette 14 Mar 17 g",
  "Pizza night 17 Mar 13 g",
  "Potato soup 5 Mar 6 g",
  "Sunday roast 2 Mar a trace",
]

test "a harvest opens the new jar's label, which lists even a dinner that gave less than a gram" {
  expect read_label(fill_three_jars()) == third_label
}

test "each jar on the sill has its own sticker, and opens its own label" {
  tab = fill_three_jars()
  tab.click("Put it on the shelf")
  expect tab.texts(css(".sill .sticker"))
    == ["2 Mar 785 g ☆☆☆", "11 Mar 380 g ☆☆☆", "23 Mar 220 g ☆☆☆"]
  expect tab.texts(css(".progress b")) == ["1,385 g of 3,000 g"]
  for number, expected in [first_label, second_label, third_label] {
    repaint()
    tab.click("Read jar {number + 1}")
    expect read_label(tab) == expected
    tab.press("escape")
  }
}

test "a label that was open when another tab started over doesn't come back with the next jar" {
  set_time_limit(120s)
  tab = open_bin()
  harvest_early(tab, grams: 785)
  tab.press("escape")
  repaint()
  tab.click("Read jar 1")
  save_elsewhere(tab, Home(menu.opening()))
  repaint()
  harvest_early(tab, grams: 785)
  expect read_label(tab) == first_label
}
