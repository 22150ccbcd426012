import ./scrap { Mass }

fn jar_of(masses: [Mass]) -> Harvest {
  shares = List.filled_by(masses.size, meal => Share { meal, compost: masses[meal] })
  Harvest { day: 0, worms: 0, cocoons: 0, unfinished: 0, shares }
}

fn weights(masses: [Mass]) -> List<Text> { lines(jar_of(masses)).map(line => line.weight()) }

test "the line that's rounded the other way is the one that was nearest to half a gram" {
  expect weights([10_900, 20_550, 30_700]) == ["31 g", "20 g", "11 g"]
  expect weights([10_100, 20_450, 30_300]) == ["30 g", "21 g", "10 g"]
}

test "a dinner that gave next to nothing is listed as a trace" {
  expect weights([1, 1_200_000, 700]) == ["1,200 g", "1 g", "a trace"]
}

test "ties, whole grams and an empty jar add up too" {
  expect weights([1500, 1500, 1500, 1500]) == ["2 g", "2 g", "1 g", "1 g"]
  expect weights([400, 400, 400, 2000]) == ["2 g", "1 g", "a trace", "a trace"]
  expect weights([]) == []
}

type FewGrams = Int where 1 <= it <= 5000

test "no line shows more grams than the one above it" (masses: List<FewGrams>) {
  shown = lines(jar_of(masses.map(mass => Mass(mass)))).map(line => -line.grams)
  expect shown == shown.sorted()
}
