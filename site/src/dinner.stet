// What one dinner leaves in the kitchen caddy, and how that lies once it's tipped into the bin.
import json { Json }
import ./grid { Column, columns }
import ./kinds { Kind }
import ./scrap { Mass, Scrap, gram }

pub const handful = 50 * gram
pub const most_handfuls = 16

// Every layer starts with this much shredded paper in each pocket, so the worms can get round a
// heap.
const bedding_per_pocket = 6 * gram
pub const bedding = columns * bedding_per_pocket

// The caddy has one item for each handful.
pub data Dinner is Json { name: Text, caddy: List<Kind> }

pub fn Dinner.handfuls(self, kind: Kind) -> Size { @caddy.count(other => other == kind) }

pub fn Dinner.mass(self) -> Mass { @caddy.size * handful }

// A heap is five pockets wide. Against a wall it has less room, and so is deeper.
fn heap(mass: Mass, middle: Column) -> [Mass; columns] {
  claim result.sum() == mass

  var amounts: [Mass; columns] = [0; columns]
  amounts[middle] = mass
  for (offset, ninths) in [(-2, 1), (-1, 2), (1, 2), (2, 1)] {
    slid = mass * ninths / 9
    amounts[middle] -= slid
    amounts[(middle + offset).clamp(0, columns - 1)] += slid
  }

  amounts
}

// The scraps of a new layer: its bedding, and then a heap of each kind that's in the caddy.
pub fn Dinner.scraps(self, meal: Size, middle: Column) -> List<Scrap> {
  claim result.sum(scrap => scrap.served) == bedding + @caddy.size * handful
  claim every scrap in result {
    scrap.meal == meal
      and scrap.worm == 0
      and every spot, _ in scrap.portions { spot.layer == meal }
  }

  var scraps: List<Scrap> = [Scrap(:paper, meal, [bedding_per_pocket; columns])]
  for index, kind in Kind.all {
    invariant scraps.sum(scrap => scrap.served)
      == bedding + @caddy.count(item => Int(item) < index) * handful

    if @handfuls(kind) > 0 {
      scraps.push(Scrap(kind, meal, heap(@handfuls(kind) * handful, middle)))
    }
  }

  scraps
}

expect heap(900, 3) == [0, 100, 200, 300, 200, 100, 0, 0]
expect heap(900, 0) == [600, 200, 100, 0, 0, 0, 0, 0]
expect heap(10, 6) == [0, 0, 0, 0, 1, 2, 4, 3]

test "a dinner makes one scrap of each kind, over a bed of paper" {
  dinner = Dinner { name: "Brunch", caddy: [:coffee, :melon, :coffee] }
  expect dinner.scraps(0, 4).map(scrap => (scrap.kind, scrap.served))
    == [(:paper, 48_000), (:melon, 50_000), (:coffee, 100_000)]
}
