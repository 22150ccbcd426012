import ./climate { Trouble }
import ./kinds { Kind }
import ./menu

test "three of the menu's dinners go wrong, each in its own way" {
  troubles =
    menu.dinners.map(dinner => worst_climate(menu.opening(), dinner, 2)?.troubles() else [])
  expect troubles == [[], [], [], [], [], [], [:hot], [:sour], [:airless]]
}

test "the troubles that are forecast are just those that come in the next month" {
  dinner = Dinner { name: "Glut", caddy: List.filled(each(3, 5, 9, 16), each(Kind.all)) }
  var bin = menu.opening(), seen = Set<Trouble>()
  foreseen = worst_climate(bin, dinner, 4)?.troubles() else panic("the dinner was refused")
  bin.serve(dinner, 4)
  for _ in 0..30 * ticks_per_day {
    bin.tick()
    survey = bin.survey()
    for column in 0..columns {
      for trouble in survey.climate(Spot { layer: 6, column }).troubles() { seen.add(trouble) }
    }
  }

  expect foreseen == Trouble.all.filter(trouble => seen.has(trouble))
}
