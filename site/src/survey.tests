import ./climate { Trouble }
import ./grid { Column }

const span = Span { floor: 0, top: 6 }
const heap = Spot { layer: 5, column: 3 }

// Some grams of one kind in one pocket, three days after they were served.
fn softened(kind: Kind, grams: Size, spot: Spot = heap) -> Scrap {
  var amounts: [Mass; columns] = [0; columns]
  amounts[spot.column] = grams * gram
  var scrap = Scrap(kind, spot.layer, spot.layer, amounts)
  for _ in 0..12 { scrap.decay(spot, 0) }
  scrap
}

fn troubles(scraps: [Scrap]) -> List<Trouble> { Survey(span, scraps, []).climate(heap).troubles() }

test "a little of anything is safe" { expect troubles([softened(each(Kind.all), 40)]) == [] }

test "too much bread is hot, too much citrus is sour, and too much melon is airless" {
  expect troubles([softened(:bread, 130)]) == [:hot]
  expect troubles([softened(:citrus, 100)]) == [:sour]
  expect troubles([softened(:melon, 100)]) == [:airless]
}

test "eggshell cures a sour pocket, and paper an airless one" {
  expect troubles([softened(:citrus, 100), softened(:eggshell, 17)]) == []
  expect troubles([softened(:melon, 100), softened(:paper, 34)]) == []
}

test "a heap that's safe alone turns hot on top of another" {
  below = softened(:bread, 90, spot: Spot { ..heap, layer: 4 })
  expect troubles([softened(:bread, 90)]) == []
  expect troubles([softened(:bread, 90), below]) == [:hot]
}

test "the scent of a meal leads up to it from five layers down" {
  survey = Survey(span, [softened(:melon, 80)], [])
  for layer in 0..5 {
    expect survey.climate(Spot { ..heap, layer }).food
      < survey.climate(Spot { ..heap, layer: layer + 1 }).food
  }
}

test "food appeals less in a crowd" {
  scraps = [softened(:peelings, 40)]
  expect Survey(span, scraps, List.filled(9, heap)).climate(heap).food
    < Survey(span, scraps, []).climate(heap).food
}

test "a pocket is as damp as what's in it and next to it" {
  beside = Spot { ..heap, column: 4 }
  (wet, dry) =
    (Survey(span, [softened(:melon, 40)], []), Survey(span, [softened(:eggshell, 40)], []))

  // An empty pocket is at 55%. The heap's own 98% or 15% counts twice, beside its three neighbors.
  expect [heap, beside].map(spot => wet.climate(spot).moisture) == [72, 63]
  expect [heap, beside].map(spot => dry.climate(spot).moisture) == [39, 47]
}

test "each layer down is a little damper, and has a little less air" {
  survey = Survey(span, [], [])
  climates = [5, 4, 0].map(layer => survey.climate(Spot { ..heap, layer }))
  expect climates.map(climate => (climate.moisture, climate.air)) == [(55, 88), (56, 87), (60, 83)]
}

test "a harvest renumbers no pocket, so a bin that starts higher has the same climates" {
  higher = Survey(
    Span { floor: 8, top: 14 },
    [softened(:citrus, 100, spot: Spot { ..heap, layer: 13 })],
    [],
  )
  expect higher.climates == Survey(span, [softened(:citrus, 100)], []).climates
  expect higher.climate(Spot { ..heap, layer: 13 }).troubles() == [:sour]
}

data Pile { kind: Kind, grams: u8, layer: u8, column: Column }

fn Pile.spot(self) -> Spot { Spot { layer: @layer % 6, column: @column } }

// Each pile has a worm on it.
fn survey_of(piles: [Pile]) -> Survey {
  scraps = piles.map(pile => softened(pile.kind, pile.grams, spot: pile.spot()))
  Survey(span, scraps, piles.map(pile => pile.spot()))
}

test "a bin that's mirrored from left to right has mirrored climates" (piles: List<Pile>) {
  plain = survey_of(piles)
  mirrored = survey_of(piles.map(pile => Pile { ..pile, column: 7 - pile.column }))
  for spot in span.spots() {
    expect plain.climate(spot) == mirrored.climate(Spot { ..spot, column: 7 - spot.column })
  }
}

test "a pile lies in its own pocket, and is felt only nearby or below" (
  piles: List<Pile>,
  added: Pile,
) {
  (before, after) = (survey_of(piles), survey_of(piles + [added]))
  for spot in span.spots() {
    (was, now) = (before.climate(spot), after.climate(spot))
    (down, across) = (added.spot().layer - spot.layer, (added.column - spot.column).abs())
    is_here = down == 0 and across == 0
    expect after.pocket(spot).worms - before.pocket(spot).worms == if is_here { 1 } else { 0 }
    expect (after.pocket(spot).mass() > before.pocket(spot).mass()) == (is_here and added.grams > 0)
    expect now.air == was.air or is_here
    expect now.ph == was.ph or (across == 0 and 0 <= down <= 1)
    expect now.temperature == was.temperature or down.abs() + across <= 1
    expect now.moisture == was.moisture or down.abs() + across <= 1
    expect now.food == was.food or across <= down
  }
}
