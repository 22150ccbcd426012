import ./dinner { Dinner }
import ./grid { Spot }
import ./helpers { foresee_dinner, new_house, pass_days }
import ./kinds { Kind }
import ./menu

test "three of the menu's dinners go wrong, each in its own way" {
  troubles =
    menu.dinners.map(dinner => foresee_dinner(menu.opening(), dinner, 2)?.worst.troubles() else [])
  expect troubles == [[], [], [], [], [], [], [:hot], [:sour], [:airless]]
}

test "the troubles that are forecast are just those that come in the next month" {
  dinner = Dinner { name: "Glut", caddy: List.filled(each(3, 5, 9, 16), each(Kind.all)) }
  var bin = menu.opening(), seen = Set<Trouble>()
  foreseen = foresee_dinner(bin, dinner, 4)?.worst.troubles() else panic("the dinner was refused")
  bin.serve(dinner, 4)
  for _ in 0..30 * ticks_per_day {
    bin.tick()
    survey = bin.survey()
    for column in 0..columns {
      for trouble in survey.climate(Spot { layer: 6, column }).troubles() { seen.add(trouble) }
    }
  }

  expect foreseen == Trouble.all.filter(trouble => seen.has(trouble))
}

test "the forecast's figures are just the worst that the new layer goes on to reach" {
  (dinner, middle) = (each(menu.dinners), each(0, 4))
  var bin = menu.opening(), seen = List<Climate>()
  worst = foresee_dinner(bin, dinner, middle)?.worst else panic("the dinner was refused")
  bin.serve(dinner, middle)
  for _ in 0..24 * ticks_per_day {
    seen.extend(bin.survey().climates[6 * columns..])
    bin.tick()
  }

  expect seen.map(climate => climate.temperature).max() == worst.temperature
  expect seen.map(climate => climate.ph).min() == worst.ph
  expect seen.map(climate => climate.air).min() == worst.air
}

test "a dinner that doesn't turn sour until its thirteenth day is forecast to" {
  dinner = Dinner { name: "Lemon curd", caddy: [:citrus, :citrus, :citrus, :eggshell] }
  var bin = menu.opening()
  foreseen = foresee_dinner(bin, dinner, 4)?.worst.troubles()
  bin.serve(dinner, 4)
  for _ in 0..49 { bin.tick() }
  expect bin.survey().climate(Spot { layer: 6, column: 4 }).has(:sour) and foreseen == [:sour]
}

// Eggshell rots away as citrus softens, so these are the dinners that take longest to go wrong.
test "however nearly its eggshell cancels its citrus, a dinner's forecast holds for six weeks" {
  set_time_limit(120s)
  caddy = List.filled(each(3, 4, 5), Kind.citrus) + List.filled(each(1, 2, 3), Kind.eggshell)
  (dinner, middle) = (Dinner { name: "Lemon curd", caddy }, each(0, 1, 4))
  var bin = Bin(Dinner { name: "Bedding", caddy: [:paper] }, each(0, 15, 48)), turns_sour = false
  pass_days(edit bin, 1)
  worst = foresee_dinner(bin, dinner, middle)?.worst else panic("the dinner was refused")
  bin.serve(dinner, middle)
  for _ in 0..42 * ticks_per_day {
    bin.tick()
    if bin.survey().climates[columns..].any(climate => climate.has(:sour)) { turns_sour = true }
  }

  expect worst.has(:sour) == turns_sour
}

// Each pocket that goes bad in the next month, and how.
fn spoiled(take bin: Bin) -> Set<(Spot, Trouble)> {
  var seen = Set<(Spot, Trouble)>()
  for _ in 0..30 * ticks_per_day {
    survey = bin.survey()
    for spot in survey.span.spots() {
      for trouble in survey.climate(spot).troubles() { seen.add((spot, trouble)) }
    }

    bin.tick()
  }

  seen
}

test "a forecast is all clear just when the dinner would spoil no pocket, in any layer" {
  set_time_limit(120s)
  var bin = menu.opening()
  bin.serve(each(menu.dinners), 2)
  pass_days(edit bin, 1)
  (dinner, middle) = (each(menu.dinners), each(2, 6))
  is_all_clear = foresee_dinner(bin, dinner, middle)?.is_all_clear()
  anyway = spoiled(bin)
  bin.serve(dinner, middle)
  var is_harmless = true
  for harm in spoiled(bin) {
    if not anyway.has(harm) { is_harmless = false }
  }

  expect is_all_clear == is_harmless
}

test "a caddy of several dinners is forecast exactly, though the household goes on cooking" {
  var kept = new_house(each(menu.roast, menu.pizza, menu.lemon_tart)), seen = List<Climate>()
  for _ in 0..6 * ticks_per_day { kept.tick() }
  for kind in Kind.all.flat_map(kind => List.filled(7, kind)) { kept.pick(kind) }
  worst = foresee(kept, Caddy(kept.house, menu.roast), 6)?.worst else panic("the caddy was refused")
  kept.serve_caddy(6)
  for _ in 0..24 * ticks_per_day {
    seen.extend(kept.bin.survey().climates[6 * columns..])
    kept.tick()
  }

  expect kept.bin.layers[6].meals.size > 1
  expect seen.map(climate => climate.temperature).max() == worst.temperature
  expect seen.map(climate => climate.ph).min() == worst.ph
  expect seen.map(climate => climate.air).min() == worst.air
}
