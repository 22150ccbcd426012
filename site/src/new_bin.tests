import test_tabs { css }
import ./helpers { keep_house, open_bin, repaint }

with test_tabs

test "a newcomer gets free play, and can keep house from the kitchen, after a yes" {
  tab = open_bin()
  tags = tab.texts(css(".tag"))
  for answer in ["Cancel", "Start over"] {
    expect tab.texts(css(".kitchen h2")) == ["Tonight's dinner"]
    tab.click(css(".kitchen .offer button"))
    expect tab.texts(css(".first b")) == menu.dinners.map(dinner => dinner.name)
    tab.click(css(".first", showing: "Melon picnic"))
    repaint()
    expect tab.has_text(css("dialog"), "You'll keep house, with Melon picnic first.")
    tab.click(answer)
    repaint()
  }

  tab.reload()
  expect tab.texts(css(".kitchen h2")) == ["Keeping house"] and tab.texts(css(".tag")) == tags
  expect tab.texts(css(".handfuls"))[2] == "0 of 4"
    and tab.texts(css(".today")) == ["2 Mar morning"]
}

test "a new bin can go back to free play" {
  tab = open_bin()
  keep_house(tab, "Pizza night")
  tab.click("More bread")
  tab.click("Start a new bin")
  tab.click("Free play")
  repaint()
  tab.click("Start over")
  expect tab.value("Label it as") == "Sunday roast" and tab.is_visible("Serve 600 g")
}
