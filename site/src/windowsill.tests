import test_tabs { css, role }
import ./helpers { open_bin }
import ./menu

with test_tabs

test "a harvested jar stands on the sill, feeds the tomato, and can be read again" {
  compost = menu.opening().survey().pockets[..32].sum(pocket => pocket.compost())
  tab = open_bin()
  expect tab.texts(css(".progress b")) == ["0 g of 3,000 g"] and tab.count(css(".sill button")) == 0
  tab.click(css(".tray button"))
  tab.click("Harvest anyway")
  label = tab.texts(css("dialog li"))
  tab.press("escape")

  expect tab.texts(css(".progress b")) == ["{words.grams(compost)} of 3,000 g"]
  expect tab.has_text(css(".story"), "needs {words.grams(3_000_000 - compost)} more")
  expect tab.is_visible(role(:img, "A young tomato plant"))
  tab.click("Read jar 1")
  expect label.size >= 4 and tab.texts(css("dialog li")) == label
}
