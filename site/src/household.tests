import test_tabs { BrowserTab, css, role }
import ./helpers {
  add_handfuls, let_days_pass, melons, new_house, open_home, pass_ticks, repaint, save_elsewhere,
  serve_handfuls,
}
import ./menu

with test_tabs

fn in_pail(tab: BrowserTab) -> Text { tab.texts(css(".pail b")).join("") }

fn today(tab: BrowserTab) -> Text { tab.texts(css(".today")).join("") }

test "the kitchen shows the pail, and the next three dinners with their dates and scraps" {
  tab = open_home(new_house(menu.roast))
  expect in_pail(tab) == "12 of 20"
  expect tab.is_visible(role(:img, "The pail holds 7 peelings, 3 greens, 1 bread and 1 coffee"))
  expect tab.texts(css(".upcoming li")) == [
    "Potato soup 5 Mar 5 peelings and 2 greens",
    "Melon picnic 8 Mar 4 melon and 1 paper",
    "Stir-fry 11 Mar 3 peelings, 4 greens and 1 paper",
  ]
  expect tab.texts(css(".overflow")) == ["The next dinner would fit, with nothing thrown out."]
}

test "time stops on the night before an overflow, and goes on when it's asked again" {
  set_time_limit(120s)
  tab = open_home(new_house(menu.roast))
  tab.click("Wait a week")
  let_days_pass(7)
  news = "The next dinner would throw out 4 peelings."
  expect today(tab) == "7 Mar night" and in_pail(tab) == "19 of 20"
  expect tab.is_visible("The pail is about to overflow. {news}")
    and tab.texts(css(".overflow")) == [news]

  add_handfuls(tab, 12, :peelings)
  tab.click("Wait a day")
  let_days_pass(1)
  for _ in 0..2 {
    expect today(tab) == "8 Mar night" and in_pail(tab) == "20 of 20"
    expect tab.texts(css(".handfuls"))[0] == "8 of 8" and tab.is_visible("Serve 400 g")
    tab.reload()
  }
}

// Lets time run into the game's next stop before an overflow.
fn open_at_stop(take kept: home.Home) -> BrowserTab {
  var next = copy kept
  while not next.is_last_chance() {
    kept = copy next
    next.tick()
  }

  tab = open_home(kept)
  tab.click("Wait a week")
  repaint()
  expect tab.has_text(css(".toast"), "about to overflow")
  tab
}

test "the notice stays while the caddy is filled, and comes down as it's served" {
  set_time_limit(120s)
  tab = open_at_stop(new_house(menu.roast))
  add_handfuls(tab, 9, :peelings)
  expect tab.has_text(css(".toast"), "throw out 4 peelings")
  tab.click("Serve 450 g")
  expect today(tab) == "7 Mar night" and not tab.has_text(css("body"), "4 peelings")
  expect tab.count(css(".toast")) == 0
}

test "the notice comes down when time goes on, the bin is replaced or another tab serves" {
  set_time_limit(120s)
  tab = open_at_stop(new_house(menu.roast))
  match each("time", "a new bin", "another tab") {
    "time" => tab.click("Wait a day")
    "a new bin" => helpers.keep_house(tab, "Sunday roast")
    else => {
      var elsewhere = new_house(menu.roast)
      pass_ticks(edit elsewhere, 23)
      serve_handfuls(edit elsewhere, [:bread])
      save_elsewhere(tab, elsewhere)
    }
  }

  repaint()
  expect tab.count(css(".toast")) == 0
}

test "the notice comes down when a cure from the pail changes what would go" {
  set_time_limit(120s)
  var kept = new_house(menu.picnic)
  serve_handfuls(edit kept, melons(4), middle: 0)
  tab = open_at_stop(kept)
  tab.press_in(css("#life"), "up")
  expect tab.has_text(css(".toast"), "throw out 1 peelings and 1 paper.")
  tab.click("Tuck in paper")
  expect tab.texts(css(".overflow")) == ["The next dinner would throw out 1 peelings."]
  expect tab.count(css(".toast")) == 0
}

test "on a phone, the notice's button brings the pail into view" {
  set_time_limit(120s)
  tab = open_at_stop(new_house(menu.roast))
  tab.resize(360, 700)
  expect tab.bounding_box(css(".pail")).y > 700.0
  tab.click("See the pail")
  repaint()
  expect -1.0 <= tab.bounding_box(css(".pail")).y < 500.0
}

test "a pail that's filled exactly doesn't stop time, and the next stop names each kind" {
  set_time_limit(120s)
  tab = open_home(new_house(menu.fruit_salad))
  tab.click("Wait a week")
  let_days_pass(7)
  expect today(tab) == "7 Mar night" and in_pail(tab) == "20 of 20"
  expect tab.has_text(css(".toast"), "throw out 1 peelings and 6 melon.")
}

test "time doesn't stop for an overflow when the bin is full" {
  set_time_limit(120s)
  var kept = new_house(menu.roast)
  for _ in 0..6 {
    serve_handfuls(edit kept, [:peelings])
    pass_ticks(edit kept, 4)
  }

  tab = open_home(kept)
  expect today(tab) == "8 Mar morning" and in_pail(tab) == "18 of 20"
  tab.click("Wait a week")
  let_days_pass(3)
  expect today(tab) == "11 Mar morning" and tab.is_enabled("Pause")
}

// The color in the middle of a handful's place, and at its corner.
fn colors_at(tab: BrowserTab, index: Int) -> List<(Int, Int, Int)> {
  scale = tab.bounding_box(css(".pail canvas")).width / pail_picture.width
  at = pail_picture.place_of(index)
  [(0.0, 0.0), (-6.5, -6.5)].map(((right, down)) => {
    color = tab.color_at(css(".pail canvas"), (at.x + right) * scale, (at.y + down) * scale)
    (color.r, color.g, color.b)
  })
}

test "the pail's picture follows its contents, and marks what would go" {
  set_time_limit(120s)
  bare = (0x5a, 0x3f, 0x2a)
  marked = (0xb3, 0x26, 0x1e)
  tab = open_home(new_house(menu.roast))
  repaint()
  expect colors_at(tab, 10)[0] == (0xf0, 0xd9, 0xa8) and colors_at(tab, 17)[0] == bare
  expect colors_at(tab, 3)[1] == bare
  for _ in 0..3 { tab.click("Wait a day") }
  let_days_pass(3)
  expect colors_at(tab, 17)[0] != bare and colors_at(tab, 19)[0] == bare
  expect colors_at(tab, 3)[1] == marked and colors_at(tab, 4)[1] == bare
}
