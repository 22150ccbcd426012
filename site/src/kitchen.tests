import json
import test_tabs { BrowserTab, css }
import ./helpers {
  add_handfuls, free_play, let_days_pass, new_house, open_bin, open_home, point_in_picture,
  recipe_for, save_elsewhere, saved_text, serve,
}

with test_tabs

test "a dinner from the menu fills the caddy, and handfuls can be added and taken out" {
  tab = open_bin()
  tab.type("From the menu", "Melon picnic")
  expect tab.texts(css(".handfuls")) == ["0", "0", "4", "0", "0", "0", "0", "1"]
  tab.click("More coffee")
  tab.click("More coffee")
  tab.click("Less paper")
  expect tab.texts(css(".handfuls")) == ["0", "0", "4", "0", "0", "2", "0", "0"]
  expect tab.is_disabled("Less paper") and tab.is_visible("Serve 300 g")
}

test "a served dinner becomes a dated layer, under the name that it was given" {
  tab = open_bin()
  tab.type("Label it as", " Nan's birthday ")
  serve(tab)
  expect tab.value("Label it as") == "Potato soup"
  tab.type("Label it as", " ")
  serve(tab)
  expect tab.texts(css(".tag"))[..2] == ["3 Mar Leftovers", "2 Mar Nan's birthday"]
}

test "a double click serves one dinner" {
  tab = open_bin()
  tab.double_click("Serve 600 g")
  expect tab.is_visible("The worms have had today's dinner.")
  let_days_pass(2)
  expect tab.count(css(".tag")) == 7
}

test "Enter in the name or on the slider serves nothing, and on Serve it does" {
  tab = open_bin()
  tab.type("Label it as", "Birthday supper")
  tab.press("enter")
  tab.press_in("Where to heap it", "enter")
  let_days_pass(1)
  expect tab.texts(css(".today")) == ["2 Mar morning"]
    and tab.texts(css(".room-left b")) == ["6 more dinners"]
  expect tab.value("Label it as") == "Birthday supper"

  tab.press_in("Serve 600 g", "enter")
  let_days_pass(2)
  expect tab.texts(css(".tag"))[0] == "2 Mar Birthday supper"
  expect tab.texts(css(".today")) == ["3 Mar morning"]
    and tab.texts(css(".room-left b")) == ["5 more dinners"]
}

test "Enter on a house's slider serves nothing" {
  tab = open_home(new_house(menu.roast))
  add_handfuls(tab, 3, :peelings)
  tab.press_in("Where to heap it", "enter")
  let_days_pass(1)
  expect tab.texts(css(".today")) == ["2 Mar morning"] and tab.texts(css(".pail b")) == ["12 of 20"]
  expect tab.is_visible("Serve 150 g")
}

test "of all the kitchen's controls, only Serve serves by the keyboard" {
  set_time_limit(120s)
  (is_house, key) = (each(false, true), each("enter", "space"))
  tab = open_home(if is_house { new_house(menu.roast) } else { free_play() })
  add_handfuls(tab, 2, :peelings)
  tab.focus(if is_house { "Less peelings" } else { "From the menu" })
  while not tab.is_focused(css(".kitchen .primary")) {
    expect tab.count(css(".kitchen :focus")) == 1
    tab.press(key)
    tab.press("escape")
    expect tab.count(css(".tag")) == 6 and tab.is_disabled("Pause")
    tab.press("tab")
  }

  tab.press(key)
  expect tab.count(css(".tag")) == 7
}

test "the caddy holds sixteen handfuls, and an empty one can't be served" {
  set_time_limit(120s)
  tab = open_bin()
  for _ in 0..4 { tab.click("More paper") }
  expect tab.is_disabled("More melon") and tab.is_visible("Serve 800 g")
  tab.type("From the menu", "Melon picnic")
  for _ in 0..4 { tab.click("Less melon") }
  tab.click("Less paper")
  expect tab.is_disabled("Serve 0 g")
    and tab.is_visible("The caddy is empty. Add a handful of something.")
}

test "a full bin takes no more" {
  set_time_limit(120s)
  tab = open_bin()
  expect tab.texts(css(".room-left b")) == ["6 more dinners"]
  for _ in 0..6 { serve(tab) }
  expect tab.texts(css(".room-left b")) == ["0 more dinners"]
  expect tab.is_disabled(css(".kitchen .primary"))
  expect tab.is_visible("All three trays are full. Harvest the bottom one to make room.")
}

test "the caddy can be dragged along the top of the bin, until it's let go" {
  tab = open_bin()
  point_in_picture(tab, 176.0, 40.0)
  tab.pointer_down()
  point_in_picture(tab, 640.0, 20.0)
  tab.pointer_up()
  point_in_picture(tab, 50.0, 40.0)
  expect tab.value("Where to heap it") == "7"
}

test "the forecast warns of a sour dinner, and its cure works" {
  tab = open_bin()
  expect tab.is_visible("This layer would stay cool, sweet and airy.")
  tab.type("From the menu", "Lemon tart")
  expect tab.texts(css(".outlook .verdict"))
    == ["This would turn sour. Add eggshell, or serve less citrus."]
  expect tab.texts(css(".outlook .bad dt")) == ["Acidity"]
  for _ in 0..4 { tab.click("More eggshell") }
  expect tab.is_visible("This layer would stay cool, sweet and airy.")
}

test "the forecast's figures are for the chosen dinner in the chosen place" {
  tab = open_bin()
  tab.type("From the menu", "Late breakfast")
  tab.type("Where to heap it", "7")
  worst =
    helpers.foresee_dinner(menu.opening(), menu.breakfast, 7)?.worst else panic("it was refused")
  expect tab.texts(css(".outlook dd"))
    == ["{worst.temperature} °C", "pH {worst.ph / 10}.{worst.ph % 10}", "{worst.air}%"]
}

test "a dinner lands where it was aimed" {
  tab = open_bin()
  tab.type("Where to heap it", "7")
  tab.click("Serve 600 g")
  tab.click("Pause")
  tab.focus(css("#life"))
  tab.press("right")
  expect tab.texts(css(".contents li")) == ["Sunday roast 6 g"]

  // Against the wall, one pocket takes six ninths of the heap, on top of its 6 g of bedding.
  for _ in 0..7 { tab.press("right") }
  expect tab.texts(css(".contents li")) == ["Sunday roast 406 g"]
}

test "a dinner that's half made up is still there after a reload" {
  tab = open_bin()
  tab.type("Label it as", "Nan's birthday")
  tab.click("More melon")
  tab.reload()
  expect tab.value("Label it as") == "Nan's birthday" and tab.is_visible("Serve 650 g")
}

fn read_kitchen(tab: BrowserTab) -> List<Text> {
  fields = ["From the menu", "Label it as", "Where to heap it"].map(field => tab.value(field))
  fields + tab.texts(css(".handfuls"))
}

test "whatever was last done in the kitchen, a reload leaves it as it was" {
  set_time_limit(120s)
  tab = open_bin()
  for step in 0..6 {
    before = read_kitchen(tab)
    match step {
      0 => tab.type("From the menu", "Lemon tart")
      1 => tab.type("Label it as", "Marmalade")
      2 => tab.click("More eggshell")
      3 => tab.click("Less citrus")
      4 => tab.type("Where to heap it", "6")
      else => serve(tab)
    }

    after = read_kitchen(tab)
    tab.reload()
    expect after != before and read_kitchen(tab) == after
  }
}

test "the forecast warns of a dinner that would overheat last night's, and its cure works" {
  tab = open_bin()
  serve(tab)
  expect tab.value("Label it as") == "Potato soup"
  expect tab.texts(css(".outlook .verdict.bad"))
    == ["This would turn the scraps below it hot. Heap it elsewhere, or wait a few days."]
  tab.type("Where to heap it", "5")
  expect tab.texts(css(".outlook .verdict.good")) == ["This layer would stay cool, sweet and airy."]
}

// The browser cancels a touch once it takes it for a scroll.
test "scrolling with a finger from above the bin doesn't move the heap" {
  tab = open_bin(width: 360, has_touch: true)
  tab.type("Where to heap it", "7")
  tab.finger_down(css("#life"), 30.0, 90.0)
  tab.cancel_touch()
  expect tab.value("Where to heap it") == "7"
}

test "a touch anywhere on the bin takes effect if it's finished, and not if it's canceled" {
  set_time_limit(120s)
  tab = open_bin(width: 360, has_touch: true)
  for y in [20.0, 90.0, 200.0, 300.0] {
    tab.type("Where to heap it", "7")
    picked = css(".inspector h3")
    for is_finished in [false, true] {
      before = (tab.value("Where to heap it"), tab.texts(picked))
      tab.finger_down(css("#life"), 30.0, y)
      tab.finger_move(css("#life"), 90.0, y)
      if is_finished { tab.finger_up() } else { tab.cancel_touch() }
      expect ((tab.value("Where to heap it"), tab.texts(picked)) != before) == is_finished
    }
  }
}

test "a house's caddy starts empty, takes only what the pail has, and is empty after a serving" {
  set_time_limit(120s)
  tab = open_home(new_house(menu.roast))
  expect tab.texts(css(".handfuls"))
    == ["0 of 7", "0 of 3", "0 of 0", "0 of 0", "0 of 1", "0 of 1", "0 of 0", "0 of 0"]
  expect tab.is_disabled("Serve 0 g") and tab.is_disabled("More melon")
  expect not tab.is_visible("From the menu") and not tab.is_visible("Label it as")
  add_handfuls(tab, 3, :greens)
  expect tab.is_disabled("More greens")
  tab.click("Less greens")
  tab.click("More bread")
  expect tab.is_visible("Serve 150 g")
    and tab.is_visible("This layer would stay cool, sweet and airy.")
  serve(tab)
  expect tab.texts(css(".handfuls"))
    == ["0 of 7", "0 of 1", "0 of 0", "0 of 0", "0 of 0", "0 of 1", "0 of 0", "0 of 0"]
  expect tab.texts(css(".room-left b")) == ["5 more servings"]
}

test "two tabs fill one caddy, and can't both serve it" {
  set_time_limit(120s)
  first = open_home(new_house(menu.roast))
  second = open_bin()
  first.click("More bread")
  expect second.is_disabled("More bread")
  second.click("More coffee")
  first.click("Serve 100 g")
  expect second.is_disabled("Serve 0 g") and second.count(css(".tag")) == 7
}

test "a tab that missed a serving can't put the same handfuls in its caddy or its bin" {
  move = each("More bread", "Less coffee", "Serve 50 g")
  var elsewhere = new_house(menu.roast)
  elsewhere.pick(:coffee)
  tab = open_home(elsewhere)
  helpers.serve_handfuls(edit elsewhere, [:bread])
  save_elsewhere(tab, elsewhere, is_heard: false)
  tab.click(move)
  expect saved_text(tab) == json.encode(elsewhere)
  expect tab.has_text(css(".toast"), "another tab") and tab.is_disabled("More bread")
}

test "the menu goes round after its last dinner, the heap stays put, and each game has its advice" {
  set_time_limit(120s)
  fading = "The scent from upstairs is fading."
  tab = open_bin()
  expect tab.texts(css(".advice")) == ["{fading} Serve a dinner to draw the worms up."]
  tab.type("From the menu", "Party fruit salad")
  tab.type("Where to heap it", "6")
  serve(tab)
  expect tab.value("From the menu") == "{recipe_for(menu.roast)}"
    and tab.value("Label it as") == "Sunday roast"
  expect tab.is_visible("Serve 600 g") and tab.value("Where to heap it") == "6"
  helpers.keep_house(tab, "Sunday roast")
  expect tab.texts(css(".advice")) == ["{fading} Serve from the pail to draw the worms up."]
}

test "the forecast waits while time passes, and comes back for the new day" {
  tab = open_bin()
  tab.type("From the menu", "Lemon tart")
  expect tab.texts(css(".outlook dd"))[1] == "pH 3.3"
  tab.click("Wait a day")
  expect tab.texts(css(".outlook")) == ["Time is passing. Pause to see this dinner's forecast."]
  let_days_pass(1)
  expect tab.texts(css(".today")) == ["3 Mar morning"]
  expect tab.texts(css(".outlook dd"))[1] == "pH 3.2"
}

test "five small servings leave a house room for one more" {
  set_time_limit(120s)
  tab = open_home(new_house(menu.roast))
  for _ in 0..5 {
    tab.click("More peelings")
    serve(tab)
  }

  expect tab.texts(css(".today")) == ["7 Mar morning"] and tab.texts(css(".pail b")) == ["14 of 20"]
  expect tab.texts(css(".room-left")) == ["The bin has room for 1 more serving."]
}
