import test_tabs { BrowserTab, css }
import ./bin { Bin }
import ./helpers {
  coax_everyone_up, harvest_early, let_days_pass, new_house, open_bin, open_home, pass_days,
  repaint,
}
import ./home { Home }
import ./menu

with test_tabs

// Counts the opening's bottom four layers without the harvest's help.
fn downstairs() -> (Int, Int) {
  residents = menu.opening().residents.filter(resident => resident.spot.layer < 4)
  worms = residents.count(resident => resident.stage == :worm)
  (worms, residents.size - worms)
}

test "an early harvest asks first, and then reports just who was left in the tray" {
  (worms, cocoons) = downstairs()
  expect worms != cocoons
  tab = open_bin()
  expect tab.texts(css(".figure"))[..2] == ["{worms}", "{cocoons}"]
  tab.click(css(".tray button"))
  expect tab.is_visible(
    "{worms} worms and {cocoons} cocoons would leave the bin with it, for good. The tray is only 85% compost."
  )
  tab.click("Harvest anyway")
  expect tab.texts(css(".census b")) == ["{worms} worms and {cocoons} cocoons"]
  expect tab.texts(css(".census .stars")) == ["☆☆☆"]
  tab.click("Put it on the shelf")
  expect tab.texts(css(".tag")) == ["27 Feb Potato soup", "22 Feb Pizza night"]
  expect tab.is_disabled(css(".tray button"))
}

// The tray has 266.618, 199.667, 183.393, 130.959 and 4.792 g. Rounded one by one, they'd make 786.
test "the lines of a label add up to its heading" {
  tab = open_bin()
  harvest_early(tab, grams: 785)
  expect tab.texts(css("dialog h2")) == ["Jar 1: 785 g of compost"]
  expect tab.texts(css("dialog .weight")) == ["266 g", "200 g", "183 g", "131 g", "5 g"]
}

test "time stops while the question is open, and the tray stays if the answer is no" {
  tab = open_bin()
  tab.click("Wait a week")
  tab.click(css(".tray button"))
  let_days_pass(2)
  tab.click("Leave it")
  expect tab.texts(css(".today")) == ["2 Mar morning"] and tab.count(css(".tag")) == 6
}

// Plays games with a dinner every few days, until the bottom tray is as wanted.
fn play_until(is_wanted: fn(Harvest) -> Bool) -> Bin {
  for ticks_apart in [16, 12, 20, 8] {
    var played = menu.opening()
    for tick in 0..300 {
      if played.can_harvest() {
        if is_wanted(played.bottom_tray()) { return played }
        if played.room() == 0 { _ = played.harvest() }
      }

      if tick % ticks_apart == 0 { played.serve(menu.dinners[tick / ticks_apart % 4], 2) }
      played.tick()
    }
  }

  panic("no such tray came up")
}

fn expect_question(saved: Bin, detail: Str) {
  tab = open_home(Home(saved))
  tab.click(css(".tray button"))
  expect tab.is_visible("Harvest this tray already?") and tab.is_visible(detail)
  tab.click("Leave it")
  expect tab.count(css(".sill button")) == saved.jars.size
  repaint()
  harvest_early(tab)
  expect tab.texts(css(".census .stars")) == ["★★☆"]
  expect tab.count(css(".sill button")) == saved.jars.size + 1
}

test "one cocoon in a ripe tray is enough to ask first" {
  set_time_limit(120s)
  saved = play_until(tray => tray.worms == 0 and tray.cocoons == 1 and tray.is_ripe())
  expect_question(saved, "0 worms and 1 cocoon would leave the bin with it, for good.")
}

test "one worm in a ripe tray is enough to ask first" {
  set_time_limit(120s)
  saved = play_until(tray => tray.worms == 1 and tray.cocoons == 0 and tray.is_ripe())
  expect_question(saved, "1 worm and 0 cocoons would leave the bin with it, for good.")
}

test "an empty tray that isn't quite ripe asks first too" {
  set_time_limit(120s)
  saved = play_until(tray => tray.worms == 0 and tray.cocoons == 0 and tray.ripeness() == 89)
  expect_question(saved, "Nobody is in it, but it's only 89% compost.")
}

test "a yes to one tray doesn't harvest the next, if another tab takes the first meanwhile" {
  set_time_limit(120s)
  var saved = menu.opening()
  for _ in 0..3 {
    saved.serve(menu.roast, 2)
    pass_days(edit saved, 1)
  }

  first = open_home(Home(saved))
  second = open_bin()
  for tab in [first, second] { tab.click(css(".tray button")) }
  second.click("Harvest anyway")
  first.click("Harvest anyway")
  expect first.count(css(".sill button")) == 1 and first.count(css(".tag")) == 5
  expect first.is_visible("The tray changed in another tab, so it wasn't harvested here.")
}

test "three dinners empty the tray, and its jar names the dinners that it came from" {
  set_time_limit(120s)
  tab = open_bin()
  coax_everyone_up(tab)
  expect tab.is_visible("The bottom tray is empty and ripe.")
  expect tab.texts(css(".today")) == ["13 Mar evening"]
  expect tab.texts(css(".figure")) == ["0", "0", "90%"]
  tab.double_click("Harvest 794 g")
  expect tab.texts(css(".census")) == [
    "★★★ Harvested on 13 Mar, with 0 worms and 0 cocoons still in the tray, and 79 g of scraps unfinished.",
  ]

  // The pizza was served in the tray above, and worms carried a little of it down.
  expect tab.texts(css("dialog li")) == [
    "Sunday roast 16 Feb 273 g",
    "Stir-fry 12 Feb 200 g",
    "Potato soup 1 Feb 184 g",
    "Green omelette 7 Feb 133 g",
    "Pizza night 22 Feb 4 g",
  ]

  // The stripes are in the order of the dinners, in a jar that holds 1,100 g.
  stripes = tab.bounding_boxes(css("dialog .stripe"))
  full = tab.bounding_box(css("dialog .glass")).height * 0.964
  for index, grams in [184.0, 133.0, 200.0, 273.0] {
    expect (stripes[index].height / full).is_near(grams / 1100.0, 0.01)
  }
}

test "a new house's first harvest asks the same question, and an emptied pail gets no advice to serve" {
  set_time_limit(120s)
  tab = helpers.open_home(new_house(menu.roast))
  tab.click("Harvest 785 g")
  expect tab.is_visible(
    "18 worms and 16 cocoons would leave the bin with it, for good. The tray is only 85% compost."
  )
  tab.click("Harvest anyway")
  tab.press("escape")
  expect tab.has_text(css(".advice"), "Serve")
  for kind in menu.roast.caddy { tab.click("More {kind.name}") }
  helpers.serve(tab)
  expect tab.texts(css(".today")) == ["3 Mar morning"] and tab.texts(css(".pail b")) == ["0 of 20"]
  expect not tab.has_text(css(".advice"), "Serve")
  expect tab.is_visible("The pail is empty until the next dinner is cooked.")
}
