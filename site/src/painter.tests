import test_tabs
import ./grid { Spot }
import ./helpers { color_in_picture, let_days_pass, open_bin, repaint, serve }
import ./menu
import ./picture/crawler as crawlers { place_of }
import ./picture/strata { Point }

with test_tabs

test "every cocoon is drawn in its pocket, and the worms are where the rules have them" {
  bin = menu.opening()
  shown = Strata(bin.survey())
  tab = open_bin()
  repaint()
  for resident in bin.residents.filter(resident => resident.spot.layer < 4) {
    at = place_of(resident, shown)
    color = color_in_picture(tab, "#life", at)
    expect shown.spot_at(at) == resident.spot and color.a > 200
    if not resident.is_worm() { expect color.r > 200 and color.g > 160 }
  }

  vacant = Spot { layer: 0, column: 7 }
  expect not bin.residents.any(resident => resident.spot == vacant)
  expect color_in_picture(tab, "#life", shown.point(vacant)).a == 0
}

test "a pocket that turns sour is marked, and shows through the acid lens, but not the heat lens" {
  var bin = menu.opening()
  bin.serve(menu.dinners[7], 2)
  for _ in 0..12 { bin.tick() }
  shown = Strata(bin.survey())
  (sour, sweet) =
    (shown.point(Spot { layer: 6, column: 2 }), shown.point(Spot { layer: 6, column: 7 }))

  tab = open_bin()
  tab.type("From the menu", "Lemon tart")
  serve(tab)
  for _ in 0..2 { tab.click("Wait a day") }
  let_days_pass(2)
  repaint()
  badge = color_in_picture(tab, "#life", Point { ..sour, x: sour.x - 15.5 })
  expect (badge.r, badge.g, badge.b) == (0xd4, 0xf0, 0x30)

  tab.click("Acid")
  repaint()
  expect color_in_picture(tab, "#soil", sour).g > 180
    and color_in_picture(tab, "#soil", sweet).g < 110
  tab.click("Heat")
  repaint()
  expect color_in_picture(tab, "#soil", sour).g < 130
}
