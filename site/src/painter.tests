import test_tabs { BrowserTab, css }
import ./grid { Spot }
import ./helpers { color_in_picture, let_days_pass, open_bin, pass_days, repaint, serve }
import ./menu
import ./picture/crawler as crawlers { place_of }
import ./picture/strata { Point }

with test_tabs

test "every cocoon is drawn in its pocket, and the worms are where the rules have them" {
  bin = menu.opening()
  shown = Strata(bin.survey())
  tab = open_bin()
  repaint()
  for resident in bin.residents.filter(resident => resident.spot.layer < 4) {
    at = place_of(resident, shown)
    color = color_in_picture(tab, "#life", at)
    expect shown.spot_at(at) == resident.spot and color.a > 200
    if not resident.is_worm() { expect color.r > 200 and color.g > 160 }
  }

  vacant = Spot { layer: 0, column: 7 }
  expect not bin.residents.any(resident => resident.spot == vacant)
  expect color_in_picture(tab, "#life", shown.point(vacant)).a == 0
}

test "a pocket that turns sour is marked, and shows through the acid lens, but not the heat lens" {
  var bin = menu.opening()
  bin.serve(menu.lemon_tart, 2)
  pass_days(edit bin, 3)
  shown = Strata(bin.survey())
  (sour, sweet) =
    (shown.point(Spot { layer: 6, column: 2 }), shown.point(Spot { layer: 6, column: 7 }))

  tab = open_bin()
  tab.type("From the menu", "Lemon tart")
  serve(tab)
  for _ in 0..2 { tab.click("Wait a day") }
  let_days_pass(2)
  repaint()
  badge = color_in_picture(tab, "#life", Point { ..sour, x: sour.x - 15.5 })
  expect (badge.r, badge.g, badge.b) == (0xd4, 0xf0, 0x30)

  tab.click("Acid")
  repaint()
  expect color_in_picture(tab, "#soil", sour).g > 180
    and color_in_picture(tab, "#soil", sweet).g < 110
  tab.click("Heat")
  repaint()
  expect color_in_picture(tab, "#soil", sour).g < 130
}

test "a narrow window shows the bin down to its legs, and a click on the lowest layer picks it" {
  set_time_limit(120s)
  shown = Strata(menu.opening().survey())
  tab = open_bin(width: each(320, 319, 321, 335))
  repaint()
  leg = color_in_picture(tab, "#soil", Point { x: 46.0, y: 730.0 })
  expect (leg.r, leg.g, leg.b) == (0x6f, 0x46, 0x23)

  // Each tag is at the end of the string from its layer.
  picture = tab.bounding_box(css("#soil"))
  for tag in tab.bounding_boxes(css(".tag")) {
    y = tag.y + tag.height / 2.0 - picture.y
    expect tab.color_at(css("#soil"), tag.x - picture.x - 1.0, y).a > 0
  }

  lowest = shown.point(Spot { layer: 0, column: 3 })
  expect color_in_picture(tab, "#soil", lowest).a == 255
  helpers.point_in_picture(tab, lowest.x, lowest.y)
  tab.pointer_down()
  tab.pointer_up()
  expect tab.is_visible("Layer of 1 Feb, pocket 4 of 8")
}

// A canvas whose pixels have another shape than its box is stretched, and its picture is cut off.
fn expect_true_proportions(tab: BrowserTab) {
  repaint()
  for canvas in [css("#soil"), css("#life")] {
    box = tab.bounding_box(canvas)
    width = tab.attribute(canvas, "width")?.to_float() else panic("it has no width")
    height = tab.attribute(canvas, "height")?.to_float() else panic("it has no height")
    expect (height - width * 760.0 / 660.0).abs() <= 1.0
    expect (box.height - box.width * 760.0 / 660.0).abs() <= 1.0 and box.x >= 0.0
  }

  expect not tab.overflows_horizontally(css("html"))
}

// A page that's zoomed out has a ratio below 1.
test "the picture keeps its proportions, whatever size the window has at first or is given later" {
  set_time_limit(120s)
  (width, ratio) = each((320, 1.0), (320, 3.0), (420, 0.75), (720, 1.25), (1120, 0.5), (2560, 4.0))
  tab = open_bin(width: width, pixel_ratio: ratio)
  expect_true_proportions(tab)
  for later in [320, 321, 390, 719, 720, 1119, 1120, 1920] {
    tab.resize(later, 700, pixel_ratio: ratio)
    expect_true_proportions(tab)
  }
}
