import ./kinds { Kind }

const soup = Dinner { name: "Soup", caddy: [:peelings, :peelings, :peelings, :greens, :coffee] }

fn pass_days(edit bin: Bin, days: Int) {
  for _ in 0..days * ticks_per_day { bin.tick() }
}

fn worms_in_layer(bin: Bin, layer: Int) -> Int {
  bin.residents.count(resident => resident.is_worm() and resident.spot.layer == layer)
}

test "a bin takes one dinner a night, and twelve in all" {
  var bin = Bin(soup, 0)
  expect bin.serve(soup, 3) fails Refusal.already_fed
  pass_days(edit bin, 1)
  expect bin.serve(Dinner { name: "Takeaway", caddy: [] }, 3) fails Refusal.empty_caddy
  for _ in 0..11 {
    bin.serve(soup, 3)
    pass_days(edit bin, 1)
  }

  expect bin.serve(soup, 3) fails Refusal.full
  expect bin.meals.map(meal => meal.day) == List.filled_by(12, day => day)
}

test "worms climb to a new meal, and bring some of the old one with them" {
  var bin = Bin(soup, 30)
  pass_days(edit bin, 20)
  bin.serve(soup, 5)
  pass_days(edit bin, 5)
  expect worms_in_layer(bin, 1) >= 25
  expect bin.scraps.any(
    scrap => scrap.meal == 0
      and scrap.portions.any((spot, portion) => spot.layer == 1 and portion.compost > 0)
  )
}

test "worms make much more compost than rot does" {
  var wormy = Bin(soup, 30), bare = Bin(soup, 0)
  pass_days(edit wormy, 40)
  pass_days(edit bare, 40)
  expect wormy.fate_of(0).compost > 3 * bare.fate_of(0).compost
}

test "a cocoon stays where it was laid, and hatches sixteen days later" {
  var bin = Bin(Dinner { name: "Stew", caddy: List.filled(12, Kind.peelings) }, 30)
  while bin.residents.size == 30 and bin.day() < 30 { bin.tick() }
  laid = copy bin.residents[30]
  for _ in 1..16 * ticks_per_day {
    bin.tick()
    expect bin.residents[30] == laid
  }

  bin.tick()
  expect not laid.is_worm() and bin.residents[30].is_worm()
}

test "worms get out of a pocket that has turned bad" {
  var bin = Bin(soup, 30)
  pass_days(edit bin, 10)
  bin.serve(Dinner { name: "Marmalade", caddy: List.filled(14, Kind.citrus) }, 3)
  pass_days(edit bin, 5)
  heap = Spot { layer: 1, column: 3 }
  expect bin.survey().climate(heap).has(:sour) and bin.survey().pocket(heap).worms == 0
}
