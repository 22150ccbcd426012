import ./grid { Span }

const plain = Climate { moisture: 60, air: 60, food: 20 }
const here = Spot { layer: 1, column: 3 }
const above = Spot { layer: 2, column: 3 }

// Where 200 worms go from the middle of a plain bin, in which one pocket is different.
fn choices(spot: Spot, climate: Climate) -> Set<Spot> {
  span = Span { floor: 0, top: 4 }
  climates = span.spots().map(other => if other == spot { climate } else { plain })
  survey = Survey { span, pockets: [], climates }
  Set.of(List.filled_by(200, seed => choose(survey, here, seed)))
}

test "with nothing to choose between, worms wander every way or stay" {
  expect choices(above, plain).size == 5
}

test "moisture, air and food each draw every worm" {
  better = each(
    Climate { ..plain, food: 40 },
    Climate { ..plain, air: 90 },
    Climate { ..plain, moisture: 75, air: 65 },
  )
  expect choices(above, better) == Set.of([above])
}

test "a worm leaves a feast that has turned sour" {
  expect not choices(here, Climate { ..plain, food: 100, ph: 50 }).has(here)
}

test "a worm can't jump to a better pocket that isn't next to it" {
  far = Spot { layer: 2, column: 4 }
  expect not choices(far, Climate { ..plain, food: 100 }).has(far)
}

test "a whim can pass over a pocket that's a little better, but not one that's over 40 better" {
  expect choices(above, Climate { ..plain, food: 24 }).size == 5
  expect choices(above, Climate { ..plain, food: 27, air: 63 }) == Set.of([above])
}
