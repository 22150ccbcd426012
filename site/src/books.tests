import test_tabs { BrowserTab, css }
import ./helpers { open_bin, serve }
import ./menu

with test_tabs

fn figures(tab: BrowserTab, selector: Str) -> List<Int> {
  tab.texts(css(selector)).filter_map(text => text.strip_suffix(" g")?.replace(",", "").to_int())
}

test "each dinner's row adds up to what was served, and shows each form in its own column" {
  tab = open_bin()
  rows = figures(tab, ".books td").chunks(6).map(row => List.filled_by(6, column => row[column]))

  // These are 50 g for each handful on the menu, and 48 g of bedding, newest first.
  expect rows.map(row => row[0]) == [398, 398, 648, 448, 348, 398]
  expect rows.all(row => row[0] == row[1..].sum())

  fate = menu.opening().fate_of(4)
  for column, mass in [fate.food, fate.worm, fate.compost, fate.gas, fate.water] {
    expect (rows[1][column + 1] * 1000 - mass).abs() < 1000
  }

  expect figures(tab, ".totals b") == List.filled_by(6, column => rows.sum(row => row[column]))
}

test "the totals still add up after a dinner, and a harvest doesn't change them" {
  tab = open_bin()
  serve(tab)
  totals = figures(tab, ".totals b")
  expect totals[0] == 2638 + 648 and totals[1..].sum() == totals[0]
  tab.click(css(".tray button"))
  tab.click("Harvest anyway")
  tab.click("Put it on the shelf")
  expect figures(tab, ".totals b") == totals
}

test "each row is headed by its own dinner and date" {
  tab = open_bin()
  expect tab.texts(css(".books tbody tr")).map(row => Text(row.cut_text(" g ").0)) == [
    "Potato soup 27 Feb 398",
    "Pizza night 22 Feb 398",
    "Sunday roast 16 Feb 648",
    "Stir-fry 12 Feb 448",
    "Green omelette 7 Feb 348",
    "Potato soup 1 Feb 398",
  ]
}
