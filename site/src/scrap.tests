const here = Spot { layer: 3, column: 0 }
const upstairs = Spot { layer: 4, column: 0 }

fn lump(kind: Kind) -> Scrap { Scrap(kind, 3, 3, [100 * gram, 0, 0, 0, 0, 0, 0, 0]) }

fn aged(kind: Kind, ticks: Int, warmth: Size = 0) -> Scrap {
  var scrap = lump(kind)
  for _ in 0..ticks { scrap.decay(here, warmth) }
  scrap
}

test "a scrap starts out firm, in the pockets where it was laid" {
  scrap = Scrap(:peelings, 0, 0, [0, 333, 333, 334, 0, 0, 0, 0])
  expect scrap.portions.map((spot, portion) => (spot.column, portion.firm))
    == [(1, 333), (2, 333), (3, 334)]
}

test "melon softens before peelings, and peelings before paper" {
  expect [Kind.melon, :peelings, :paper].map(kind => aged(kind, 1).portion_at(here).soft)
    == [10_000, 4800, 3000]
}

test "warmth softens a scrap sooner, and wastes more of it as gas" {
  (cool, warm) = (aged(:bread, 8), aged(:bread, 8, warmth: 15))
  expect warm.portion_at(here).firm < cool.portion_at(here).firm
  expect warm.fate().gas > 3 * cool.fate().gas
}

test "left alone, every kind rots away completely" {
  expect aged(each(Kind.all), 2000).fate().food == 0
}

test "a mouthful becomes worm, gas, water and a casting in the next pocket" {
  var scrap = aged(:melon, 1)
  expect scrap.digest(here, upstairs, 1000, 500) == 48
  expect scrap.portion_at(upstairs) == Portion { compost: 520 }
  expect scrap.fate() == Fate { food: 99_000, worm: 48, compost: 520, gas: 65, water: 367 }
}

test "a worm can't eat what's still firm" {
  var scrap = lump(:peelings)
  expect scrap.digest(here, here, 1000, 500) == 0
  expect scrap.fate() == Fate { food: 100 * gram }
}

test "compost that was carried upstairs misses the harvest, and the books still balance" {
  var scrap = aged(:melon, 1)
  _ = scrap.digest(here, here, 1000, 500)
  scrap.carry(here, upstairs, 200)
  before = scrap.fate()
  scrap.take_from_worms(40, :harvest)
  scrap.empty_tray(Span { floor: 0, top: 4 })
  expect scrap.portions.map((spot, portion) => (spot, portion.mass())) == [(upstairs, 200)]
  expect scrap.fate() == before
}
