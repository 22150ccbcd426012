// What the page tests share.
import json
import test_tabs { BrowserTab, TestColor, css, open_blank_tab, wait }
import ./bin { Bin, ticks_per_day }
import ./caddy { Caddy }
import ./dinner { Dinner }
import ./forecast { Forecast }
import ./garden
import ./grid { Column }
import ./home as homes { Home }
import ./kinds { Kind }
import ./menu { Recipe }
import ./picture/strata { Point }

// Few frames and no gliding keep the tests quick, and their pictures exact. A window that's given a
// `width` has it from the start, since the picture is sized as it's first painted.
pub fn open_bin(width: Int? = none, pixel_ratio: F64 = 1.0, has_touch: Bool = false) -> BrowserTab {
  tab = open_blank_tab()
  if has_touch { tab.add_touch_screen() }
  tab.set_reduced_motion(true)
  if width is some(pixels) { tab.resize(pixels, 700, pixel_ratio: pixel_ratio) }
  tab.visit("/")
  tab.set_frame_rate(2)
  tab
}

pub fn open_home(home: Home) -> BrowserTab {
  tab = open_bin()
  save_elsewhere(tab, home)
  tab
}

const game_key = "worm-bin"

// Saves a game as another tab would. A tab that's frozen, or in the back/forward cache, doesn't
// hear of that.
pub fn save_elsewhere(tab: BrowserTab, home: Home, is_heard: Bool = true) {
  save_text_elsewhere(tab, json.encode(home), is_heard: is_heard)
}

pub fn save_text_elsewhere(tab: BrowserTab, text: Str, is_heard: Bool = true) {
  tab.store(:local, game_key, text, is_heard: is_heard)
}

pub fn saved_text(tab: BrowserTab) -> Text {
  tab.stored(:local, game_key) else panic("nothing was saved")
}

pub fn let_days_pass(days: Int) { wait(1200ms * days + 100ms) }

pub fn repaint() { wait(1s) }

pub fn serve(tab: BrowserTab) {
  tab.click(css(".kitchen .primary"))
  let_days_pass(1)
}

// Moves the pointer to a place in the picture, which is 660 wide and 760 high.
pub fn point_in_picture(tab: BrowserTab, x: F64, y: F64) {
  scale = tab.bounding_box(css("#life")).width / 660.0
  tab.point_at(css("#life"), x * scale, y * scale)
}

// The color of one of the two canvases at a place in the picture.
pub fn color_in_picture(tab: BrowserTab, canvas: Str, at: Point) -> TestColor {
  scale = tab.bounding_box(css(canvas)).width / 660.0
  tab.color_at(css(canvas), at.x * scale, at.y * scale)
}

// Three dinners, four days apart, empty the first tray. Time stops by itself when they have.
pub fn coax_everyone_up(tab: BrowserTab) {
  for _ in 0..3 {
    serve(tab)
    for _ in 0..3 { tab.click("Wait a day") }
    let_days_pass(3)
  }
}

pub fn recipe_for(dinner: Dinner) -> Recipe {
  menu.dinners.find(dinner) else panic("that isn't on the menu")
}

pub fn new_house(first: Dinner) -> Home { homes.start(recipe_for(first)) }

pub fn free_play() -> Home { homes.start(none) }

pub fn pass_ticks(edit home: Home, ticks: Int) {
  for _ in 0..ticks { home.tick() }
}

pub fn pass_days(edit bin: Bin, days: Int) {
  for _ in 0..days * ticks_per_day { bin.tick() }
}

pub fn serve_handfuls(edit home: Home, kinds: [Kind], middle: Column = 2) {
  for kind in kinds { home.pick(kind) }
  home.serve_caddy(middle)
}

pub fn melons(handfuls: Size) -> List<Kind> { List.filled(handfuls, Kind.melon) }

// Heaps some scraps over `middle`, in either game, and gives them time to turn their pockets bad.
pub fn with_bad_pocket(take home: Home, scraps: [Kind], middle: Column, days: Int = 2) -> Home {
  if home.house is none {
    home.serve(Dinner { name: "Glut", caddy: scraps }, middle)
  } else {
    serve_handfuls(edit home, scraps, middle: middle)
  }

  pass_ticks(edit home, days * ticks_per_day)
  home
}

// The forecast for a dinner in free play.
pub fn foresee_dinner(bin: Bin, dinner: Dinner, middle: Column) -> Forecast? {
  forecast.foresee(Home(bin), Caddy(none, dinner), middle)
}

// Harvests a tray that has fewer than three stars, which leaves the jar's label open. With `grams`,
// the button has to offer just that much.
pub fn harvest_early(tab: BrowserTab, grams: Int? = none) {
  tab.click(if grams is some(weight) { "Harvest {weight} g" } else { css(".tray button") })
  tab.click("Harvest anyway")
}

pub fn keep_house(tab: BrowserTab, first: Str) {
  tab.click("Start a new bin")
  tab.click(css(".first", showing: first))
  repaint()
  tab.click("Start over")
}

pub fn start_free_play(tab: BrowserTab) {
  tab.click("Start a new bin")
  tab.click("Free play")
  repaint()
  tab.click("Start over")
}

pub fn add_handfuls(tab: BrowserTab, count: Int, kind: Kind) {
  for _ in 0..count { tab.click("More {kind.name}") }
}

// Keeps house with a serving every four days, until the next harvest would ripen the tomatoes.
pub fn house_nearly_won(first: Dinner) -> Home {
  var kept = new_house(first)
  for day in 0..200 {
    tray = kept.bin.bottom_tray()
    if kept.bin.can_harvest() and (tray.stars() == 3 or kept.bin.room() == 0) {
      if garden.compost_in(kept.bin.jars) + tray.compost() >= garden.tomato_needs { return kept }
      kept.harvest()
    }

    if day % 4 == 0 {
      serve_handfuls(
        edit kept,
        kept.house?.pail.waiting.map(item => item.kind).filter(kind => kind != :citrus) else [],
      )
    }

    pass_ticks(edit kept, 4)
  }

  panic("the tomatoes never ripened")
}

// Keeps house with the roast first, serves 9 peelings at the stop on the night of 7 Mar, and waits
// until the night of 11 Mar.
pub fn play_past_an_overflow() -> BrowserTab {
  tab = open_home(new_house(menu.roast))
  tab.click("Wait a week")
  let_days_pass(6)
  add_handfuls(tab, 9, :peelings)
  serve(tab)

  // Time stops again on the night of 10 Mar.
  tab.click("Wait a week")
  let_days_pass(2)
  tab.click("Wait a day")
  let_days_pass(1)
  expect tab.texts(css(".today")) == ["11 Mar night"]
  tab
}
