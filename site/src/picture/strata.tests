import ../dinner
import ../helpers { pass_days }
import ../menu

test "a point in a pocket is found to be in that pocket" {
  survey = menu.opening().survey()
  strata = Strata(survey)
  for spot in survey.span.spots() {
    expect strata.spot_at(strata.point(spot, across: 0.05, up: 0.95)) == spot
    expect strata.spot_at(strata.point(spot, across: 0.95, up: 0.05)) == spot
  }
}

test "the air, the rails and the wall are in no pocket" {
  strata = Strata(menu.opening().survey())
  expect strata.spot_at(Point { x: 200.0, y: 20.0 }) is none
  expect strata.spot_at(Point { x: 200.0, y: strata.trays[0].top - rail / 2.0 }) is none
  expect strata.spot_at(Point { x: glass_right + 1.0, y: 600.0 }) is none
}

test "the largest heaps stay inside their trays" {
  var bin = menu.opening()
  while bin.refusal(menu.roast.caddy.size) is none {
    bin.serve(dinner.Dinner { name: "Feast", caddy: List.filled(16, :peelings) }, 0)
    pass_days(edit bin, 1)
    strata = Strata(bin.survey())
    expect strata.surface().ys.all(y => y > strata.trays[strata.trays.size - 1].top)
  }
}

test "once a tray is full, the next dinner lands on the floor of the one above" {
  var bin = menu.opening()
  for _ in 0..2 {
    strata = Strata(bin.survey())
    expect strata.trays.size == 2 and strata.landing() == strata.surface()
    bin.serve(menu.roast, 3)
    pass_days(edit bin, 1)
  }

  full = Strata(bin.survey())
  expect full.trays.size == 3 and full.landing().y_at(100.0) == full.trays[2].bottom
}
