import ./grid { Spot }
import ./resident { Stage }

const tray = Span { floor: 4, top: 8 }

fn at(layer: Size, stage: Stage) -> Resident {
  Resident { id: 0, spot: Spot { layer, column: 0 }, mass: 0, stage }
}

// Ten grams of melon, of which a worm has eaten one and cast 520 mg in `cast_in`.
fn nibbled(meal: Size, cast_in: Size) -> Scrap {
  spot = Spot { layer: meal, column: 0 }
  var scrap = Scrap(:melon, meal, meal, [10_000, 0, 0, 0, 0, 0, 0, 0])
  scrap.decay(spot, 0)
  _ = scrap.digest(spot, Spot { layer: cast_in, column: 0 }, 1000, 0)
  scrap
}

test "only those inside the tray are counted, and cocoons apart from worms" {
  residents = [at(4, :worm), at(7, :worm), at(7, :cocoon(9)), at(8, :worm), at(8, :cocoon(9))]
  harvest = Harvest(0, tray, 9, [], residents)
  expect (harvest.worms, harvest.cocoons) == (2, 1)
}

test "the label goes by where compost is now, and not by where its dinner was served" {
  harvest = Harvest(0, tray, 9, [nibbled(5, 5), nibbled(5, 6), nibbled(7, 8), nibbled(8, 7)], [])
  expect harvest.shares == [Share { meal: 5, compost: 1040 }, Share { meal: 8, compost: 520 }]
  expect harvest.unfinished == 27_000 and harvest.ripeness() == 5
}

test "each of the three stars is won by itself" {
  perfect = Harvest {
    day: 0,
    worms: 0,
    cocoons: 0,
    unfinished: 100,
    shares: [Share { meal: 0, compost: 900 }],
  }

  expect perfect.stars() == 3
  expect Harvest { ..perfect, worms: 1 }.stars() == 2
  expect Harvest { ..perfect, cocoons: 1 }.stars() == 2
  expect Harvest { ..perfect, unfinished: 101 }.stars() == 2
}
