import json
import test_tabs { BrowserTab, css }
import ./helpers {
  free_play, harvest_early, let_days_pass, melons, new_house, open_bin, open_home, recipe_for,
  repaint, save_elsewhere, save_text_elsewhere, saved_text, with_bad_pocket,
}

with test_tabs

test "the bin, its date and its jars are still there after a reload" {
  tab = open_bin()
  helpers.serve(tab)
  harvest_early(tab)
  totals = tab.texts(css(".totals"))
  tab.reload()
  expect tab.texts(css(".today")) == ["3 Mar morning"] and tab.texts(css(".totals")) == totals
  expect tab.count(css(".tag")) == 3 and tab.is_visible("Read jar 1")
}

test "a second tab follows the first, and both may wait at once without losing a dinner" {
  set_time_limit(120s)
  first = open_bin()
  second = open_bin()
  second.click("Wait a week")
  first.click("Serve 600 g")
  let_days_pass(2)
  expect second.texts(css(".tag"))[0] == "2 Mar Sunday roast"
  expect second.texts(css(".today")) == first.texts(css(".today"))
}

test "a saved bin whose books don't balance is refused" {
  var kept = menu.opening()
  kept.tick()
  honest = json.encode(Home(kept))
  forged = honest.replace(`"served":48000`, `"served":48001`)
  for (text, today) in [(honest, "2 Mar afternoon"), (forged, "2 Mar morning")] {
    tab = open_bin()
    save_text_elsewhere(tab, text)
    tab.reload()
    expect tab.texts(css(".today")) == [today]
    tab.close()
  }
}

test "starting over asks first, and lasts" {
  set_time_limit(120s)
  tab = open_bin()
  helpers.serve(tab)
  tab.click("2 Mar Sunday roast")
  tab.click("Start a new bin")
  tab.press("escape")
  tab.click("Start a new bin")
  tab.click("Free play")
  tab.press("escape")
  expect tab.count(css(".tag")) == 7
  tab.click("Start a new bin")
  tab.click("Free play")
  tab.click("Start over")
  repaint()
  expect tab.count(css(".tag")) == 6 and tab.count(css(".key")) == 1
  tab.reload()
  expect tab.texts(css(".today")) == ["2 Mar morning"]
}

test "a dinner is saved as it's served, and so is each tick" {
  tab = open_bin()
  tab.click("Serve 600 g")
  tab.reload()
  expect tab.texts(css(".tag"))[0] == "2 Mar Sunday roast"
  tab.click("Wait a day")
  let_days_pass(1)
  today = tab.texts(css(".today"))
  tab.reload()
  expect today == ["3 Mar morning"] and tab.texts(css(".today")) == today
}

test "a tab that missed another's dinner and harvest doesn't save over them" {
  var elsewhere = menu.opening()
  elsewhere.serve(menu.soup, 2)
  _ = elsewhere.harvest()
  tab = open_bin()
  save_elsewhere(tab, Home(elsewhere), is_heard: false)
  tab.click("Wait a day")
  let_days_pass(1)
  tab.reload()
  expect tab.texts(css(".tag"))[0] == "2 Mar Potato soup" and tab.is_visible("Read jar 1")
}

test "whatever the move, a tab that's behind catches up and says so, and can then play on" {
  set_time_limit(120s)
  move = each("Wait a day", "Serve 600 g", "Harvest 785 g")
  var elsewhere = menu.opening()
  elsewhere.tick()
  newest = json.encode(Home(elsewhere))
  tab = open_bin()
  save_text_elsewhere(tab, newest, is_heard: false)
  tab.click(move)
  if move.starts_with("Harvest") { tab.click("Harvest anyway") }
  let_days_pass(1)
  expect saved_text(tab) == newest
  expect tab.texts(css(".today")) == ["2 Mar afternoon"] and tab.count(css(".tag")) == 6
  expect tab.count(css(".toast")) == 1 and tab.has_text(css(".toast"), "another tab")
  expect tab.value("Label it as") == "Sunday roast"

  helpers.serve(tab)
  tab.reload()
  expect tab.texts(css(".tag"))[0] == "2 Mar Sunday roast"
}

test "a tab says that it has caught up each time, and tells of an undone move only once" {
  set_time_limit(120s)
  var theirs = free_play()
  tab = open_bin()
  tab.click("Serve 600 g")
  for is_first_time in [true, false] {
    theirs.tick()
    save_elsewhere(tab, theirs, is_heard: false)
    tab.click("Wait a day")
    let_days_pass(1)
    expect tab.count(css(".toast")) == 1 and tab.has_text(css(".toast"), "caught up instead")
    expect tab.has_text(css(".toast"), "undid 1 serving") == is_first_time
    tab.click(css(".toast button"))
  }
}

// A browser has no lock on its storage. A window that's waiting may read the bin just before
// another serves, and save its next tick just after.
test "a dinner that a waiting window saves over is back in its caddy, and its window says so" {
  set_time_limit(120s)
  var ticked = menu.opening()
  ticked.tick()
  (first, second) = (open_bin(), open_bin())
  second.type("Label it as", "Birthday supper")
  second.click("Serve 600 g")
  save_elsewhere(first, Home(ticked))
  let_days_pass(1)
  expect second.value("Label it as") == "Birthday supper" and second.is_visible("Serve 600 g")
  expect second.has_text(css(".toast"), "caught up instead")
  for tab in [first, second] {
    expect tab.count(css(".tag")) == 6 and tab.texts(css(".today")) == ["2 Mar afternoon"]
  }

  second.reload()
  expect second.count(css(".tag")) == 6
    and second.value("From the menu") == "{recipe_for(menu.roast)}"
  helpers.serve(second)
  expect first.texts(css(".tag"))[0] == "2 Mar Birthday supper"
}

test "a dinner that's served at any moment of another window's week goes in" {
  set_time_limit(120s)
  (first, second) = (open_bin(), open_bin())
  second.type("Label it as", "Birthday supper")
  first.click("Wait a week")
  test_tabs.wait(each(299ms, 300ms, 600ms))
  second.click("Serve 600 g")
  let_days_pass(2)
  for _ in 0..2 {
    for tab in [first, second] {
      expect tab.count(css(".tag")) == 7 and tab.texts(css(".tag"))[0] == "2 Mar Birthday supper"
      expect tab.texts(css(".books [data-of='served']"))[0] == "648 g"
        and tab.count(css(".toast")) == 0
    }

    second.reload()
  }
}

test "a new bin in another window isn't taken for a lost dinner" {
  set_time_limit(120s)
  (first, second) = (open_bin(), open_bin())
  second.type("Label it as", "Birthday supper")
  helpers.serve(second)
  helpers.start_free_play(first)
  first.click("Wait a day")
  let_days_pass(1)
  expect second.count(css(".tag")) == 6 and second.count(css(".toast")) == 0
  expect second.value("Label it as") == "Sunday roast"
}

test "a lost dinner doesn't replace one that another window has made up since" {
  set_time_limit(120s)
  var ticked = menu.opening()
  ticked.tick()
  tab = open_bin()
  tab.click("Serve 600 g")
  tab.store(:local, "worm-dinner", first_plan, is_heard: each(true, false))
  save_elsewhere(tab, Home(ticked))
  repaint()
  expect tab.texts(css(".toast"))
    .any(text => text.contains("That undid 1 serving that you made here."))
  expect tab.value("Label it as") == "Half made"
}

test "one notice tells of a lost cure and a lost dinner, and stays up" {
  set_time_limit(120s)
  tab = open_bin()
  tab.type("From the menu", "Party fruit salad")
  helpers.serve(tab)
  tab.click("Wait a day")
  let_days_pass(1)
  var theirs = json.decode<Home>(saved_text(tab))
  for _ in 0..3 { tab.press_in(css("#life"), "right") }
  tab.click("Tuck in paper")
  tab.type("Label it as", "Birthday supper")
  tab.click("Serve 600 g")
  theirs.tick()
  save_elsewhere(tab, theirs)
  test_tabs.wait(30s)

  expect tab.count(css(".toast")) == 1
  expect tab.is_visible(
    "The bin changed in another tab, so this one has caught up instead. That undid 1 serving and 1 cure that you made here."
  )
  expect tab.texts(css(".today")) == ["4 Mar afternoon"] and tab.count(css(".tag")) == 7
  expect tab.texts(css(".books [data-of='served']"))[0] == "448 g"
  expect tab.value("Label it as") == "Birthday supper"
}

type Move = serving | cure | harvest
type Rival = tick | serving | harvest

// Opens a game on 5 Mar, with an airless pocket picked. A house has greens in its caddy.
fn open_for_any_move(is_house: Bool) -> BrowserTab {
  fresh = if is_house { new_house(menu.picnic) } else { free_play() }
  var kept = with_bad_pocket(fresh, melons(4), 0, days: 3)
  kept.pick(:greens)
  tab = open_home(kept)
  tab.press_in(css("#life"), "up")
  tab
}

fn play(tab: BrowserTab, move: Move) {
  match move {
    :serving => {
      tab.click(css(".kitchen .primary"))
      tab.click("Pause")
    }
    :cure => tab.click("Tuck in paper")
    :harvest => {
      harvest_early(tab)
      tab.click("Put it on the shelf")
      repaint()
    }
  }
}

// Another window's move, which is never the very one that `play` makes.
fn play_elsewhere(edit kept: Home, rival: Rival) {
  kept.tick()
  if rival == :harvest and kept.bin.can_harvest() { kept.harvest() }
  if rival != :serving or kept.bin.refusal(1) is not none { return }
  if kept.house is none {
    kept.serve(menu.roast, 2)
  } else {
    kept.put_back(:greens)
    helpers.serve_handfuls(edit kept, [:peelings])
  }
}

type Game = free_play | house

// This window makes the moves in `seen` and then those in `lost`. The other has seen only the first
// lot when it saves its `rival`. This one hears that save in the game `heard_in`, and in the other
// game finds out only at its next move.
data Race { seen: List<Move>, lost: List<Move>, rival: Rival, heard_in: Game }

// Every combination would take six minutes. In these, each move comes first with none, one, two and
// all three lost, and each number that's lost meets every rival, both heard and unheard.
const races: List<Race> = [
  Race { seen: [:serving, :cure, :harvest], lost: [], rival: :tick, heard_in: :free_play },
  Race { seen: [:serving, :cure], lost: [:harvest], rival: :serving, heard_in: :house },
  Race { seen: [:serving], lost: [:cure, :harvest], rival: :harvest, heard_in: :free_play },
  Race { seen: [], lost: [:serving, :cure, :harvest], rival: :tick, heard_in: :house },
  Race { seen: [:cure, :serving, :harvest], lost: [], rival: :serving, heard_in: :house },
  Race { seen: [:cure, :serving], lost: [:harvest], rival: :harvest, heard_in: :free_play },
  Race { seen: [:cure], lost: [:serving, :harvest], rival: :tick, heard_in: :house },
  Race { seen: [], lost: [:cure, :serving, :harvest], rival: :serving, heard_in: :free_play },
  Race { seen: [:harvest, :serving, :cure], lost: [], rival: :harvest, heard_in: :free_play },
  Race { seen: [:harvest, :serving], lost: [:cure], rival: :tick, heard_in: :house },
  Race { seen: [:harvest], lost: [:serving, :cure], rival: :serving, heard_in: :free_play },
  Race { seen: [], lost: [:harvest, :serving, :cure], rival: :harvest, heard_in: :house },
]

test "a window tells of just those moves that another has saved over" {
  set_time_limit(120s)
  Race { seen, lost, rival, heard_in } = each(races)
  played = each(Game.all)
  (is_house, is_heard) = (played == :house, played == heard_in)
  tab = open_for_any_move(is_house)
  if not is_house { tab.type("Label it as", "Birthday supper") }
  for move in seen { play(tab, move) }
  var theirs = json.decode<Home>(saved_text(tab))
  for move in lost { play(tab, move) }
  play_elsewhere(edit theirs, rival)
  save_elsewhere(tab, theirs, is_heard: is_heard)
  if not is_heard { tab.click("Wait a day") }
  let_days_pass(1)

  news = tab.texts(css(".toast"))
  expect news.size == if is_heard and lost.is_empty() { 0 } else { 1 }
  expect news.all(text => text.contains("caught up instead"))
  for move in Move.all {
    expect news.any(text => text.contains(move.name)) == lost.has(move)
  }

  expect saved_text(tab) == json.encode(theirs)
  expect tab.count(css(".tag")) == theirs.bin.layers.size - theirs.bin.floor
  if not is_house {
    expect tab.value("Label it as")
      == if lost.has(:serving) { "Birthday supper" } else { "Potato soup" }
  } else if lost.has(:serving) and rival != :serving {
    expect tab.is_enabled("Serve 50 g")
  }
}

test "play goes on while the storage is full, and is saved once there's room" {
  set_time_limit(120s)
  tab = open_bin()
  tab.set_storage_full(true)
  for _ in 0..2 { helpers.serve(tab) }
  expect tab.count(css(".tag")) == 8
  expect tab.has_text(test_tabs.role(:alert), "couldn't be saved")
  tab.set_storage_full(false)
  helpers.serve(tab)
  tab.reload()
  expect tab.count(css(".tag")) == 9
}

test "a dinner that can't be saved is told of, even after the storage's notice was dismissed" {
  set_time_limit(120s)
  tab = open_bin()
  tab.set_storage_full(true)
  helpers.serve(tab)
  tab.click("Dismiss")
  tab.click("Serve 350 g")
  expect tab.count(css(".tag")) == 8 and tab.has_text(css("body"), "couldn't be saved")
}

test "a harvest that can't be saved still opens its label, and is told of by name" {
  set_time_limit(120s)
  tab = open_bin()
  tab.set_storage_full(true)
  helpers.serve(tab)
  tab.click("Dismiss")
  harvest_early(tab)
  expect tab.texts(css("dialog h2")) == ["Jar 1: 787 g of compost"]
  expect tab.is_visible("That harvest couldn't be saved.")
}

test "each serving, cure and harvest is either saved or said not to be" {
  set_time_limit(120s)
  is_full = each(false, true)
  tab = open_for_any_move(each(false, true))
  tab.set_storage_full(is_full)
  for move in Move.all.reversed() {
    before = saved_text(tab)
    play(tab, move)
    expect (saved_text(tab) == before) == is_full
    expect tab.has_text(css("body"), "couldn't be saved") == is_full
    if tab.count(css("button", text: "Dismiss")) > 0 { tab.click(css("button", text: "Dismiss")) }
    expect test_tabs.becomes_true(10s, () => not tab.has_text(css("body"), "couldn't be saved"))
  }
}

test "a bin in play outlasts a save that can't be read, whether or not the tab hears of it" {
  tab = open_bin()
  helpers.serve(tab)
  save_text_elsewhere(tab, "garbled", is_heard: each(true, false))
  helpers.serve(tab)
  tab.reload()
  expect tab.count(css(".tag")) == 8 and tab.texts(css(".today")) == ["4 Mar morning"]
}

test "a player whose saved bin can't be read is told so, and its text is kept" {
  news = "Your saved bin couldn't be read, so this is a new one."
  tab = open_bin()
  expect not tab.is_visible(news)
  helpers.serve(tab)
  cut_short = Text(saved_text(tab).first_bytes(99))
  save_text_elsewhere(tab, cut_short)
  expect not tab.is_visible(news)
  tab.reload()
  expect tab.is_visible(news)
  helpers.serve(tab)
  expect not tab.is_visible(news) and tab.stored(:local, "worm-bin.unread") == cut_short
}

test "nothing that was picked before another tab started over is picked again in the new bin" {
  set_time_limit(120s)
  var played = menu.opening()
  played.serve(menu.roast, 2)
  _ = played.harvest()
  tab = open_bin()
  pick = each("the tag", "a pocket", "a jar", "a new jar")
  if pick != "a new jar" { save_elsewhere(tab, Home(played)) }
  match pick {
    "the tag" => tab.click("2 Mar Sunday roast")
    "a pocket" => tab.press_in(css("#life"), "up")
    "a jar" => tab.click("Read jar 1")
    else => harvest_early(tab, grams: 785)
  }

  picked = css("dialog[open], .inspector h3")
  expect tab.count(picked) == 1
  for saved in [menu.opening(), played] {
    save_elsewhere(tab, Home(saved))
    repaint()
    expect tab.count(picked) == 0
  }
}

// These are as the page saved them before there was a second game.
const first_save: Str = embed "first_save.json"

const first_plan =
  `{"recipe":1,"draft":{"name":"Half made","caddy":["peelings","melon"]},"middle":6}`

test "a bin from the first version opens with its dinners, worms, jars and half-made dinner" {
  tab = open_bin()
  save_text_elsewhere(tab, first_save)
  tab.store(:local, "worm-dinner", first_plan)
  tab.reload()
  expect tab.texts(css(".today")) == ["3 Mar morning"]
  expect tab.texts(css(".tag"))
    == ["2 Mar Nan's birthday", "27 Feb Potato soup", "22 Feb Pizza night"]
  expect tab.texts(css(".figure")) == ["35", "3", "11%"]
  expect tab.texts(css(".sticker")) == ["2 Mar 785 g ☆☆☆"]
  expect tab.texts(css(".totals"))
    == ["3,286 g served = 1,237 g food + 29 g worm + 922 g compost + 506 g gas + 592 g water"]
  expect tab.count(css(".pail")) == 0 and tab.is_visible("Keep house")
  expect tab.value("Label it as") == "Half made" and tab.value("Where to heap it") == "6"

  tab.click("Serve 100 g")
  tab.reload()
  expect tab.texts(css(".tag"))[..2] == ["3 Mar Half made", "2 Mar Nan's birthday"]
}
