// What one dinner leaves in the kitchen caddy, and how that lies once it's tipped into the bin.
//
// The page says "dinner" for three things, which the code tells apart:
// - A `Dinner` is a name and some scraps, whether it's on the menu or made up. It has no date.
// - A `menu.Recipe` is a number, which says which of the menu's Dinners is meant.
// - A `bin.Meal` is the record that a Dinner was cooked on a certain day. Scraps and handfuls name
//   their `meal` by its place in the bin's list. The roast is one Recipe, but a new Meal each time.
import json { Json }
import ./grid { Column, columns }
import ./kinds { Kind }
import ./scrap { Mass, Scrap, gram }

pub const handful = 50 * gram
const most_handfuls = 16

// Every layer starts with this much shredded paper in each pocket, so the worms can get round a
// heap.
const bedding_per_pocket = 6 * gram
pub const bedding = columns * bedding_per_pocket

// The caddy has one item for each handful.
pub data Dinner is Json { name: Text, caddy: List<Kind> }

pub fn has_room(caddy: [Kind]) -> Bool { caddy.size < most_handfuls }

// Takes one handful of a kind out of a caddy, if it has any.
pub fn put_back(edit caddy: List<Kind>, kind: Kind) {
  if caddy.find(kind) is some(index) { _ = caddy.remove(index) }
}

// A handful of scraps, and the meal that it came from.
pub data Handful is Json { meal: Size, kind: Kind }

pub spec fn count_in(handfuls: [Handful], meal: Int, kind: Kind) -> Int {
  handfuls.count(item => item.meal == meal and item.kind == kind)
}

// Older meals come first, and within a meal the kinds are in the order of the kitchen's list.
pub spec fn is_oldest_first(handfuls: [Handful]) -> Bool {
  every later in 0..handfuls.size {
    every earlier in 0..later { comes_by(handfuls[earlier], handfuls[later]) }
  }
}

pub spec fn comes_by(a: Handful, b: Handful) -> Bool {
  a.meal < b.meal or (a.meal == b.meal and Int(a.kind) <= Int(b.kind))
}

// This dinner's handfuls, put down to `meal`, in the order of the kitchen's list.
pub fn Dinner.handfuls_as(self, meal: Size) -> List<Handful> {
  claim result.size == @caddy.size and is_oldest_first(result)
  claim every item in result { item.meal == meal }
  claim every kind: Kind {
    count_in(result, meal, kind) == @caddy.count(other => other == kind)
  }

  @caddy.map(kind => Handful { meal, kind }).sorted_by(item => Int(item.kind))
}

pub fn mass_from(meal: Size, handfuls: [Handful]) -> Mass {
  handfuls.count(item => item.meal == meal) * handful
}

// The meals that some handfuls came from, oldest first.
pub fn meals_in(handfuls: [Handful]) -> List<Size> {
  claim every meal: Size { result.has(meal) == handfuls.any(item => item.meal == meal) }
  claim every later in 0..result.size {
    every earlier in 0..later { result[earlier] < result[later] }
  }

  sorted = handfuls.map(item => item.meal).sorted()
  var meals = List<Size>()
  for index, meal in sorted {
    invariant every other: Size { meals.has(other) == sorted[..index].has(other) }

    if meals.last() != meal { meals.push(meal) }
  }

  meals
}

// A heap is five pockets wide. Against a wall it has less room, and so is deeper.
fn heap(mass: Mass, middle: Column) -> [Mass; columns] {
  claim result.sum() == mass

  var amounts: [Mass; columns] = [0; columns]
  amounts[middle] = mass
  for (offset, ninths) in [(-2, 1), (-1, 2), (1, 2), (2, 1)] {
    slid = mass * ninths / 9
    amounts[middle] -= slid
    amounts[(middle + offset).clamp(0, columns - 1)] += slid
  }

  amounts
}

pub spec fn served_as(scraps: [Scrap], meal: Int, kind: Kind) -> Int {
  scraps.sum(scrap => if scrap.meal == meal and scrap.kind == kind { scrap.served } else { 0 })
}

// The scraps of a new layer: its bedding, which is put down to the meal `oldest`, and then a heap
// for each meal's handfuls of each kind.
pub fn scraps_of(handfuls: [Handful], oldest: Size, layer: Size, middle: Column) -> List<Scrap> {
  claim result.sum(scrap => scrap.served) == bedding + handfuls.size * handful
  claim every meal: Size, kind: Kind {
    served_as(result, meal, kind)
      == count_in(handfuls, meal, kind) * handful
        + if meal == oldest and kind == :paper { bedding } else { 0 }
  }

  claim every scrap in result {
    (scrap.meal == oldest or handfuls.any(item => item.meal == scrap.meal))
      and scrap.worm == 0
      and every spot, _ in scrap.portions { spot.layer == layer }
  }

  var scraps: List<Scrap> = [Scrap(:paper, oldest, layer, [bedding_per_pocket; columns])]
  var rest: List<Handful> = handfuls
  while not rest.is_empty() {
    invariant scraps.sum(scrap => scrap.served) + rest.size * handful
      == bedding + handfuls.size * handful
    invariant every meal: Size, kind: Kind {
      served_as(scraps, meal, kind) + count_in(rest, meal, kind) * handful
        == count_in(handfuls, meal, kind) * handful
          + if meal == oldest and kind == :paper { bedding } else { 0 }
    }

    invariant every item in rest { handfuls.has(item) }
    invariant every scrap in scraps {
      (scrap.meal == oldest or handfuls.any(item => item.meal == scrap.meal))
        and scrap.worm == 0
        and every spot, _ in scrap.portions { spot.layer == layer }
    }

    next = copy rest[0]
    mass = rest.count(item => item == next) * handful
    scraps.push(Scrap(next.kind, next.meal, layer, heap(mass, middle)))
    rest = rest.filter(item => item != next)
  }

  scraps
}

expect heap(900, 3) == [0, 100, 200, 300, 200, 100, 0, 0]
expect heap(900, 0) == [600, 200, 100, 0, 0, 0, 0, 0]
expect heap(10, 6) == [0, 0, 0, 0, 1, 2, 4, 3]

test "a dinner makes one scrap of each kind, over a bed of paper" {
  dinner = Dinner { name: "Brunch", caddy: [:coffee, :melon, :coffee] }
  expect scraps_of(dinner.handfuls_as(0), 0, 0, 4).map(scrap => (scrap.kind, scrap.served))
    == [(:paper, 48_000), (:melon, 50_000), (:coffee, 100_000)]
}
