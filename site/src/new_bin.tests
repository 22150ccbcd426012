import json
import test_tabs { BrowserTab, css }
import ./helpers {
  harvest_early, house_nearly_won, keep_house, let_days_pass, new_house, open_bin, open_home,
  recipe_for, repaint, save_elsewhere, start_free_play,
}
import ./score { Bests, Score }

with test_tabs

test "a newcomer gets free play, and can keep house from the kitchen, after a yes" {
  set_time_limit(120s)
  tab = open_bin()
  tags = tab.texts(css(".tag"))
  for answer in ["Cancel", "Start over"] {
    expect tab.texts(css(".kitchen h2")) == ["Tonight's dinner"]
    tab.click(css(".kitchen .offer button"))
    expect tab.texts(css(".first b")) == menu.dinners.map(dinner => dinner.name)
    tab.click(css(".first", showing: "Melon picnic"))
    repaint()
    expect tab.has_text(css("dialog"), "You'll keep house, with Melon picnic first.")
    tab.click(answer)
    repaint()
  }

  tab.reload()
  expect tab.texts(css(".kitchen h2")) == ["Keeping house"] and tab.texts(css(".tag")) == tags
  expect tab.texts(css(".handfuls"))[2] == "0 of 4"
    and tab.texts(css(".today")) == ["2 Mar morning"]
}

test "a new bin can go back to free play" {
  tab = open_bin()
  keep_house(tab, "Pizza night")
  tab.click("More bread")
  start_free_play(tab)
  expect tab.value("Label it as") == "Sunday roast" and tab.is_visible("Serve 600 g")
}

fn read_bests(tab: BrowserTab) -> List<Text> {
  tab.click("Start a new bin")
  bests = tab.texts(css(".best"))
  tab.press("escape")
  repaint()
  bests
}

// The winning jar has two stars, as did the two before it.
fn win(tab: BrowserTab) { harvest_early(tab) }

const first_win = "Best: 3 stars missed, 700 g thrown out, 85 days"

test "a win reports what was thrown out by then, and is kept through more waste, a new bin and a reload" {
  set_time_limit(120s)
  tab = open_home(house_nearly_won(menu.roast))
  other = open_bin()
  expect tab.texts(css(".unserved b")) == ["200 g", "700 g"]
    and read_bests(tab).all(best => best == "No win yet")
  win(tab)
  news = "You threw out 700 g of scraps."
  expect tab.has_text(css("dialog"), news)
    and tab.has_text(css("dialog"), "85 days, you won 12 of 15 stars")
  tab.click("Put it on the shelf")
  expect read_bests(other)[0] == first_win
  other.close()

  while tab.texts(css(".unserved b"))[1] == "700 g" {
    tab.click("Wait a week")
    let_days_pass(3)
  }

  expect tab.has_text(css(".story"), news)
  keep_house(tab, "Lemon tart")
  tab.reload()
  expect read_bests(tab) == [Text(first_win)] + List.filled(8, Text("No win yet"))
}

test "a win replaces a worse best, and not a better one" {
  set_time_limit(120s)
  (grams, expected) =
    each((750, first_win), (650, "Best: 3 stars missed, 650 g thrown out, 99 days"))
  var bests = Bests()
  bests.enter(recipe_for(menu.roast), Score { stars_missed: 3, thrown_out: grams * 1000, days: 99 })
  tab = open_home(house_nearly_won(menu.roast))
  tab.store(:local, "worm-bests", json.encode(bests))
  win(tab)
  tab.reload()
  expect read_bests(tab)[0] == expected
}

test "a win that came while the storage was full is saved once there's room" {
  set_time_limit(120s)
  tab = open_home(house_nearly_won(menu.roast))
  tab.set_storage_full(true)
  win(tab)
  tab.press("escape")
  tab.set_storage_full(false)
  if each(true, false) {
    keep_house(tab, "Lemon tart")
  } else {
    tab.click("Wait a day")
    let_days_pass(1)
  }

  tab.reload()
  expect read_bests(tab)[0] == first_win
}

test "a win that came while the storage was full is saved by a move in a new bin of either game" {
  set_time_limit(120s)
  tab = open_home(house_nearly_won(menu.roast))
  tab.set_storage_full(true)
  win(tab)
  tab.press("escape")
  expect read_bests(tab)[0] == first_win
  if each(true, false) { helpers.start_free_play(tab) } else { keep_house(tab, "Lemon tart") }
  tab.set_storage_full(false)
  tab.click("Wait a day")
  let_days_pass(1)
  tab.reload()
  expect tab.texts(css(".today")) == ["3 Mar morning"]
  expect read_bests(tab) == [Text(first_win)] + List.filled(8, Text("No win yet"))
}

test "every best that has been shown is saved by the next move that is, whatever came between" {
  set_time_limit(120s)
  meanwhile = each("nothing", "free play", "a new house", "another tab's bests")
  move = each("a day", "a handful", "a new bin", "another tab's move")
  tab = open_home(house_nearly_won(menu.roast))
  tab.set_storage_full(true)
  win(tab)
  tab.press("escape")
  expect read_bests(tab)[0] == first_win
  if meanwhile == "free play" { helpers.start_free_play(tab) }
  if meanwhile == "a new house" { keep_house(tab, "Lemon tart") }
  tab.set_storage_full(false)

  var expected = [Text(first_win)] + List.filled(8, Text("No win yet"))
  if meanwhile == "another tab's bests" {
    var theirs = Bests()
    for first in [menu.roast, menu.soup] {
      theirs.enter(recipe_for(first), Score { stars_missed: 4, thrown_out: 0, days: 60 })
    }

    tab.store(:local, "worm-bests", json.encode(theirs))
    expected[1] = "Best: 4 stars missed, 0 g thrown out, 60 days"
  }

  expect read_bests(tab) == expected
  match move {
    "a day" => tab.click("Wait a day")
    "a handful" => tab.click("More citrus")
    "a new bin" => keep_house(tab, "Pizza night")
    else => save_elsewhere(tab, new_house(menu.pizza))
  }

  test_tabs.wait(400ms)
  tab.reload()
  expect read_bests(tab) == expected
}

test "a win is entered under the dinner that its house started with, and no other" {
  set_time_limit(120s)
  tab = open_home(house_nearly_won(menu.stir_fry))
  win(tab)
  tab.reload()
  tab.click("Start a new bin")
  expect tab.texts(css(".first:has(.best:not(.none)) b")) == ["Stir-fry"]
  expect tab.count(css(".best.none")) == 8
}
