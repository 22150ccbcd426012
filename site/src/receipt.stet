// What a serving, a cure or a harvest added to a bin. No scrap or jar ever leaves a bin's books, so
// this tells whether a later bin has had that move.
import ./bin { Bin, Meal }
import ./grid { Spot }
import ./harvest { Harvest }
import ./kinds { Kind }
import ./scrap { Mass }
import ./words

pub type Deed = serving | cure | harvest

// A scrap as it went in. `number` is its place among the bin's scraps.
data AddedScrap { number: Size, meal: Meal, kind: Kind, served: Mass, spots: List<Spot> }

pub type Receipt {
  pub readonly deed: Deed,
  scraps: List<AddedScrap>,
  // Each has its place on the shelf.
  jars: List<(Size, Harvest)>,
}

// This is for one move. It's none if that added nothing, as when time passes.
pub fn between(before: Bin, after: Bin) -> Receipt? {
  deed: Deed = if after.jars.size > before.jars.size {
    :harvest
  } else if after.layers.size > before.layers.size {
    :serving
  } else if after.scraps.size > before.scraps.size {
    :cure
  } else {
    return none
  }

  var receipt = Receipt { deed, scraps: [], jars: [] }
  for number in before.scraps.size..after.scraps.size {
    scrap = after.scraps[number]
    receipt.scraps.push(AddedScrap {
      number,
      meal: after.meals[scrap.meal],
      kind: scrap.kind,
      served: scrap.served,
      spots: scrap.portions.keys(),
    })
  }

  for number in before.jars.size..after.jars.size {
    receipt.jars.push((number, after.jars[number]))
  }

  receipt
}

pub fn Receipt.is_in(self, bin: Bin) -> Bool {
  @scraps.all(added => added.is_in(bin))
    and @jars.all(((number, jar)) => bin.jars.get(number) == jar)
}

// Worms spread a scrap to more pockets, but it keeps its place in each until that's harvested.
fn AddedScrap.is_in(self, bin: Bin) -> Bool {
  scrap = bin.scraps.get(@number) else return false
  bin.meals[scrap.meal] == @meal
    and scrap.kind == @kind
    and scrap.served == @served
    and @spots.all(spot => spot.layer < bin.floor or scrap.portions.has(spot))
}

// Counts them as in "1 serving and 2 cures".
pub fn counted(receipts: [Receipt]) -> Text {
  words.listed(Deed.all.filter_map(deed => {
    count = receipts.count(receipt => receipt.deed == deed)
    if count > 0 { count.with_noun(deed.name, "{deed.name}s") } else { none }
  }))
}
