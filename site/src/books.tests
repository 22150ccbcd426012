import test_tabs { BrowserTab, css }
import ./helpers {
  free_play, harvest_early, new_house, open_bin, open_home, pass_ticks, save_elsewhere, serve,
  serve_handfuls,
}
import ./kinds { Kind }
import ./menu

with test_tabs

fn figures(tab: BrowserTab, selector: Str) -> List<Int> {
  tab.texts(css(selector)).filter_map(text => text.strip_suffix(" g")?.replace(",", "").to_int())
}

test "each dinner's row adds up to what was served, and shows each form in its own column" {
  tab = open_bin()
  rows = figures(tab, ".books td").chunks(6).map(row => List.filled_by(6, column => row[column]))

  // These are 50 g for each handful on the menu, and 48 g of bedding, newest first.
  expect rows.map(row => row[0]) == [398, 398, 648, 448, 348, 398]
  expect rows.all(row => row[0] == row[1..].sum())

  fate = menu.opening().fate_of(4)
  for column, mass in [fate.food, fate.worm, fate.compost, fate.gas, fate.water] {
    expect (rows[1][column + 1] * 1000 - mass).abs() < 1000
  }

  expect figures(tab, ".totals b") == List.filled_by(6, column => rows.sum(row => row[column]))
}

test "the totals still add up after a dinner, and a harvest doesn't change them" {
  set_time_limit(120s)
  tab = open_bin()
  serve(tab)
  totals = figures(tab, ".totals b")
  expect totals[0] == 2638 + 648 and totals[1..].sum() == totals[0]
  harvest_early(tab)
  tab.click("Put it on the shelf")
  expect figures(tab, ".totals b") == totals
}

test "each row is headed by its own dinner and date" {
  tab = open_bin()
  expect tab.texts(css(".books tbody tr")).map(row => Text(row.cut_text(" g ").0)) == [
    "Potato soup 27 Feb 398",
    "Pizza night 22 Feb 398",
    "Sunday roast 16 Feb 648",
    "Stir-fry 12 Feb 448",
    "Green omelette 7 Feb 348",
    "Potato soup 1 Feb 398",
  ]
}

// The newest dinners' names and dates, and their grams in the pail, thrown out and served.
fn newest(tab: BrowserTab, count: Size) -> List<Text> {
  tab.texts(css(".books tbody tr"))[..count]
    .map(row => row.split_text(" g ").list()[..3].join(", "))
}

test "a dinner is listed as soon as it's cooked, and free play has no pail" {
  set_time_limit(120s)
  expect not open_bin().has_text(css(".books"), "pail")
  tab = open_home(new_house(menu.roast))
  expect tab.texts(css(".books th"))[..5]
    == ["Dinner", "Date", "In the pail", "Thrown out", "Served"]
  expect newest(tab, 2) == ["Sunday roast 2 Mar 600, 0, 0", "Potato soup 27 Feb 0, 0, 398"]
  expect tab.texts(css(".unserved")) == ["600 g in the pail and 0 g thrown out"]
}

test "each dinner has its own grams in the pail, thrown out and served, and the totals add them up" {
  var kept = new_house(menu.roast)
  pass_ticks(edit kept, 23)
  serve_handfuls(edit kept, List.filled(9, Kind.peelings))
  tab = open_home(kept)
  expect newest(tab, 2) == ["Potato soup 5 Mar 250, 0, 100", "Sunday roast 2 Mar 250, 0, 398"]

  // The picnic and the stir-fry make 23 handfuls, so the roast's three greens go.
  pass_ticks(edit kept, 13)
  save_elsewhere(tab, kept)
  expect newest(tab, 4) == [
    "Stir-fry 11 Mar 400, 0, 0",
    "Melon picnic 8 Mar 250, 0, 0",
    "Potato soup 5 Mar 250, 0, 100",
    "Sunday roast 2 Mar 100, 150, 398",
  ]

  totals = figures(tab, ".totals b")
  expect totals[0] == 2638 + 498 and totals[1..6].sum() == totals[0] and totals[6..] == [1000, 150]
}

test "a dinner that took two servings has one line in the table, and one on a label" {
  set_time_limit(120s)
  var kept = new_house(menu.roast)
  serve_handfuls(edit kept, List.filled(7, Kind.peelings))
  pass_ticks(edit kept, 4)
  serve_handfuls(edit kept, [:greens, :greens, :greens, :bread, :coffee])
  tab = open_home(kept)
  expect tab.count(css(".tag")) == 8
  expect newest(tab, 2) == ["Sunday roast 2 Mar 0, 0, 696", "Potato soup 27 Feb 0, 0, 398"]

  pass_ticks(edit kept, 8)
  serve_handfuls(edit kept, menu.soup.caddy)
  pass_ticks(edit kept, 32)
  save_elsewhere(tab, kept)
  expect tab.texts(css(".today")) == ["13 Mar morning"]
  kept.harvest()
  save_elsewhere(tab, kept)
  harvest_early(tab)
  names = tab.texts(css("dialog li .name"))
  expect tab.has_text(css("dialog h2"), "Jar 2")
    and names.count(name => name == "Sunday roast 2 Mar") == 1

  // These two are still in the pail.
  expect not names.has("Melon picnic 8 Mar") and not names.has("Stir-fry 11 Mar")
}

test "on a phone a dinner takes three lines, and no figure runs into the next" {
  set_time_limit(120s)
  var kept = each(new_house(menu.roast), free_play())
  if kept.house is none {
    kept.serve(dinner.Dinner { name: "W".repeat(40), caddy: List.filled(16, Kind.peelings) }, 2)
  } else {
    serve_handfuls(edit kept, List.filled(7, Kind.peelings))
  }

  pass_ticks(edit kept, 36)
  tab = open_home(kept)
  for width in [320, 390, 768] {
    tab.resize(width, 800)
    expect not tab.overflows_horizontally(css("html"))
    rows = tab.bounding_boxes(css(".books tr:has(.name)"))
    boxes = tab.bounding_boxes(css(".books td :is(.name, .grams, .bar)"))
    expect rows.size >= 6 and rows.all(row => row.height < 76.0)
    for index, box in boxes {
      expect box.x + box.width <= rows[0].x + rows[0].width + 0.5
      expect not boxes[..index].any(other => other.overlaps(box))
    }
  }
}

test "on a tablet or a small laptop, every heading and figure shows without scrolling sideways" {
  set_time_limit(120s)
  var kept = if each(true, false) { helpers.house_nearly_won(menu.roast) } else { free_play() }
  if kept.house is none {
    kept.serve(dinner.Dinner { name: "W".repeat(40), caddy: List.filled(30, Kind.peelings) }, 2)
  }

  tab = open_home(kept)
  for width in [769, 900, 1120, 1299, 1300] {
    tab.resize(width, 800)
    expect not tab.overflows_horizontally(css("html"))
      and not tab.overflows_horizontally(css(".books .data-table"))
    for number in 1..=tab.count(css(".books th")) {
      heading = ".books th:nth-child({number})"
      label = if tab.count(css("{heading} button")) == 0 {
        heading
      } else {
        "{heading} button > span:first-child"
      }

      expect not tab.overflows_horizontally(css(label))
    }

    panel = tab.bounding_box(css(".books"))
    cells = tab.bounding_boxes(css(".books td:has(.grams)"))
    shown = tab.bounding_boxes(css(".books .grams"))
    expect shown.size >= 42 and shown.size == cells.size
    for index, box in shown {
      expect box.x >= cells[index].x and box.x + box.width <= cells[index].x + cells[index].width
      expect box.x + box.width < panel.x + panel.width
    }
  }
}

test "a click on a heading sorts by that column, and a second click reverses it" {
  set_time_limit(120s)
  tab = helpers.play_past_an_overflow()
  rising: List<Int> = [0, 0, 100, 348, 398, 398, 398, 398, 448, 648]
  for expected in [rising, rising.reversed()] {
    tab.click(css(".books th button", showing: "Served"))
    expect figures(tab, ".books [data-of='served']") == expected
  }
}

test "each column of figures sorts by the figures that it shows" {
  set_time_limit(120s)
  var kept = new_house(menu.roast)
  pass_ticks(edit kept, 36)
  tab = open_home(kept)
  for heading in [
    "In the pail", "Thrown out", "Served", "Food", "Worm", "Compost", "Gas", "Water",
  ] {
    cells = ".books td[data-label='{heading}']"
    before = figures(tab, cells)
    tab.click(css(".books th button", showing: heading))
    expect before.size == 10 and figures(tab, cells) == before.sorted()
  }
}
