// The first version's save. This is a part of bin.stet, since only that module can build a Bin.
part of bin

// A bin as it was first saved, when each meal was one layer.
pub type BinV1 {
  ticks: Size = 0,
  meals: List<Meal>,
  floor: Size = 0,
  scraps: List<Scrap>,
  residents: List<Resident>,
  jars: List<Harvest> = [],
  next_id: Int,
}
  claim @floor < @meals.size <= @floor + most_layers
  claim every resident in @residents { @floor <= resident.spot.layer < @meals.size }
  claim every scrap in @scraps {
    every spot, _ in scrap.portions { @floor <= spot.layer < @meals.size }
  }
  claim every scrap in @scraps { scrap.meal < @meals.size }
  claim @residents.sum(resident => resident.mass) == @scraps.sum(scrap => scrap.worm)

pub BinV1 is Json

pub fn BinV1.with_layers(take self) -> Bin {
  BinV1 { ticks, meals, floor, scraps, residents, jars, next_id } = take self
  layers = List.filled_by(meals.size, meal => Layer { day: meals[meal].day, meals: [meal] })
  Bin { ticks, meals, layers, floor, scraps, residents, jars, next_id }
}
