import ./helpers { melons, pass_days, with_bad_pocket }
import ./home { Home }
import ./kinds { Kind }

const soup = Dinner { name: "Soup", caddy: [:peelings, :peelings, :peelings, :greens, :coffee] }

fn worms_in_layer(bin: Bin, layer: Int) -> Int {
  bin.residents.count(resident => resident.is_worm() and resident.spot.layer == layer)
}

test "a bin takes one dinner a night, and twelve in all" {
  var bin = Bin(soup, 0)
  expect bin.serve(soup, 3) fails Refusal.already_fed
  pass_days(edit bin, 1)
  expect bin.serve(Dinner { name: "Takeaway", caddy: [] }, 3) fails Refusal.empty_caddy
  for _ in 0..11 {
    bin.serve(soup, 3)
    pass_days(edit bin, 1)
  }

  expect bin.serve(soup, 3) fails Refusal.full
  expect bin.meals.map(meal => meal.day) == List.filled_by(12, day => day)
}

test "worms climb to a new meal, and bring some of the old one with them" {
  var bin = Bin(soup, 30)
  pass_days(edit bin, 20)
  bin.serve(soup, 5)
  pass_days(edit bin, 5)
  expect worms_in_layer(bin, 1) >= 25
  expect bin.scraps.any(
    scrap => scrap.meal == 0
      and scrap.portions.any((spot, portion) => spot.layer == 1 and portion.compost > 0)
  )
}

test "worms make much more compost than rot does" {
  var wormy = Bin(soup, 30), bare = Bin(soup, 0)
  pass_days(edit wormy, 40)
  pass_days(edit bare, 40)
  expect wormy.fate_of(0).compost > 3 * bare.fate_of(0).compost
}

test "a cocoon stays where it was laid, and hatches twelve days later" {
  var bin = Bin(Dinner { name: "Stew", caddy: List.filled(12, Kind.peelings) }, 30)
  while bin.residents.size == 30 and bin.day() < 30 { bin.tick() }
  laid = copy bin.residents[30]
  for _ in 1..12 * ticks_per_day {
    bin.tick()
    expect bin.residents[30] == laid
  }

  bin.tick()
  expect not laid.is_worm() and bin.residents[30].is_worm()
}

test "worms get out of a pocket that has turned bad" {
  var bin = Bin(soup, 30)
  pass_days(edit bin, 10)
  bin.serve(Dinner { name: "Marmalade", caddy: List.filled(14, Kind.citrus) }, 3)
  pass_days(edit bin, 5)
  heap = Spot { layer: 1, column: 3 }
  expect bin.survey().climate(heap).has(:sour) and bin.survey().pocket(heap).worms == 0
}

test "a harvest takes the lowest four layers, and leaves the rest as they were" {
  var bin = Bin(soup, 30)
  for _ in 0..4 {
    expect not bin.can_harvest()
    pass_days(edit bin, 3)
    bin.serve(soup, 3)
  }

  pass_days(edit bin, 2)
  upstairs = worms_in_layer(bin, 4)
  downstairs = [0, 1, 2, 3].sum(layer => worms_in_layer(bin, layer))
  fates = List.filled_by(5, meal => bin.fate_of(meal))
  expect upstairs > 0 and downstairs > 0

  expect bin.harvest().worms == downstairs
  expect bin.span() == Span { floor: 4, top: 5 } and worms_in_layer(bin, 4) == upstairs
  expect List.filled_by(5, meal => bin.fate_of(meal)) == fates
}

// A player's turn: a dinner, a wait, and perhaps a harvest.
data Turn { caddy: List<Kind>, middle: Column, ticks: u8, harvests: Bool }

test "whatever is served, the pockets and the jars hold what the books say" (turns: List<Turn>) {
  var bin = Bin(soup, 8), jarred = 0, served = 298_000
  for turn in turns[..min(turns.size, 14)] {
    for _ in 0..4 + turn.ticks % 4 { bin.tick() }
    dinner = Dinner { name: "Dinner", caddy: turn.caddy }
    if bin.refusal(dinner.caddy.size) is none {
      bin.serve(dinner, turn.middle)
      served += 48_000 + 50_000 * turn.caddy.size
    }

    if turn.harvests and bin.can_harvest() { jarred += bin.harvest().compost() }
  }

  fates = List.filled_by(bin.meals.size, meal => bin.fate_of(meal))
  expect fates.sum(fate => fate.total()) == served
  expect fates.sum(fate => fate.compost)
    == jarred + bin.survey().pockets.sum(pocket => pocket.compost())
}

test "a worm with nothing to eat still drags old compost into the next layer" {
  var bin = Bin(soup, 30)
  while bin.fate_of(0).food > 0 { pass_days(edit bin, 5) }
  bin.serve(soup, 3)
  pass_days(edit bin, 3)
  above = Span { floor: 1, top: 2 }
  expect bin.scraps.sum(scrap => if scrap.meal == 0 { scrap.compost_in(above) } else { 0 }) >= 3000
}

test "a worm that's caught in a bad pocket doesn't eat, and leaves as soon as it can" {
  var bin = Bin(Dinner { name: "Marmalade", caddy: List.filled(16, Kind.citrus) }, 40), caught = 0
  for _ in 0..12 {
    survey = bin.survey()
    before = copy bin.residents
    bin.tick()
    for index, worm in before {
      if survey.climate(worm.spot).is_safe() { continue }
      caught += 1
      after = bin.residents[index]
      has_way_out = survey.span.neighbors(worm.spot).any(spot => survey.climate(spot).is_safe())
      expect after.mass <= worm.mass and survey.climate(after.spot).is_safe() == has_way_out
    }
  }

  expect caught > 0
}

// The proof says that a safe worm chooses unless it tosses a rest, and not that the coin is fair.
test "a safe worm with a clearly better pocket next door moves about half the time" {
  var bin = Bin(soup, 40), moves = [0; 40], chances = [0; 40]
  for tick in 1..48 * ticks_per_day {
    if tick % 16 == 0 { bin.serve(soup, 1 + tick / 16 % 2 * 5) }
    survey = bin.survey()
    founders = copy bin.residents[..40]
    bin.tick()
    for id, worm in founders {
      here = survey.climate(worm.spot)
      is_tempted = survey.span.neighbors(worm.spot)
        .any(spot => survey.climate(spot).comfort() > here.comfort() + 40)
      if not (here.is_safe() and is_tempted) { continue }
      chances[id] += 1
      if bin.residents[id].spot != worm.spot { moves[id] += 1 }
    }
  }

  expect chances.sum() > 1000 and 46 <= 100 * moves.sum() / chances.sum() < 54
  for id in 0..40 { expect 0 < moves[id] < chances[id] }
}

test "a bin that's saved and read back at every tick ends up just like one that never was" {
  var kept = Bin(soup, 30), reloaded = Bin(soup, 30)
  for tick in 1..=30 * ticks_per_day {
    play(edit kept, tick)
    play(edit reloaded, tick)
    reloaded = json.decode<Bin>(json.encode(reloaded))
  }

  expect kept.jars.size == 1 and kept.residents.any(resident => not resident.is_worm())
  expect reloaded == kept
}

fn play(edit bin: Bin, tick: Int) {
  bin.tick()
  if tick % 16 == 0 { bin.serve(soup, tick / 16) }
  if tick == 100 { _ = bin.harvest() }
}

test "a layer can mix meals, and a meal can be spread over layers" {
  var bin = Bin(soup, 0)
  (stew, salad) = (bin.add_meal("Stew"), bin.add_meal("Salad"))
  (peel, leaf) = (Handful { meal: stew, kind: :peelings }, Handful { meal: salad, kind: :greens })
  pass_days(edit bin, 1)
  bin.add_layer([leaf, peel, Handful { ..peel, meal: salad }, peel], 3)
  pass_days(edit bin, 2)
  bin.add_layer([leaf], 3)
  expect bin.layers[1..] == [Layer { day: 1, meals: [1, 2] }, Layer { day: 3, meals: [2] }]
  expect bin.fate_of(stew).total() == 148_000 and bin.fate_of(salad).total() == 198_000
}

// A bin of soup that has had ten days to settle.
fn settled() -> Home {
  var bin = Bin(soup, 30)
  pass_days(edit bin, 10)
  Home(bin)
}

const worst = Spot { layer: 1, column: 0 }

test "a cure goes into its own pocket alone, and changes nothing else" {
  cure = each(Cure.paper, Cure.eggshell)
  before = with_bad_pocket(settled(), melons(16), 0).bin
  var bin = copy before
  bin.tuck_in(cure, worst, 1)
  expect bin == Bin { ..before, scraps: bin.scraps }
  for spot in bin.span().spots() {
    added = Morsel {
      scrap: before.scraps.size,
      kind: cure.kind,
      meal: 1,
      portion: Portion { firm: 50_000 },
    }

    expect bin.survey().pocket(spot).morsels
      == before.survey().pocket(spot).morsels + if spot == worst { [added] } else { [] }
  }
}

test "a cure softens, is eaten and is harvested like any scrap" {
  var bin = with_bad_pocket(settled(), melons(16), 0).bin
  bin.tuck_in(:paper, worst, 1)
  tucked = bin.scraps.size - 1
  bin.tick()
  expect bin.scraps[tucked].portion_at(worst).soft > 0
  for _ in 0..3 {
    pass_days(edit bin, 20)
    bin.serve(soup, 0)
  }

  // Rot alone would leave at most 15% of it as compost.
  fate = bin.scraps[tucked].fate()
  expect fate.total() == 50_000 and fate.compost > 7500
  _ = bin.harvest()
  expect bin.scraps[tucked].fate() == fate and not bin.scraps[tucked].portions.has(worst)
}

test "a pocket that isn't in the bin needs no cure" {
  bin = with_bad_pocket(settled(), melons(16), 0).bin
  expect bin.needs(:paper, worst)
  expect not bin.needs(:paper, Spot { layer: 2, column: 0 })
}
