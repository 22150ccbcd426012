import test_tabs { css, open_tab }

with test_tabs

test "each layer has a tag with its date and its dinner, newest on top" {
  tab = open_tab("/")
  expect tab.texts(css(".tag")) == [
    "27 Feb Potato soup",
    "22 Feb Pizza night",
    "16 Feb Sunday roast",
    "12 Feb Stir-fry",
    "7 Feb Green omelette",
    "1 Feb Potato soup",
  ]
}
