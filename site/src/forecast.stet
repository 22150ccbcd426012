// What a dinner would do to its layer, found by serving it into a copy of the bin.
import ./bin { Bin, ticks_per_day }
import ./climate { Climate }
import ./dinner { Dinner }
import ./grid { Column, Spot, columns }

// Citrus with a little eggshell is the slowest to do harm, and may take 16 days.
const days_ahead = 24

// The worst temperature, pH and air that any of the new layer's pockets would reach, if nothing
// more were served or harvested. It's none if the bin would refuse the dinner.
pub fn worst_climate(take bin: Bin, dinner: Dinner, middle: Column) -> Climate? {
  layer = bin.meals.size
  bin.serve(dinner, middle) catch _ { return none }
  var worst = Climate { moisture: 0, food: 0, air: 100 }
  for _ in 0..days_ahead * ticks_per_day {
    survey = bin.survey()
    for column in 0..columns {
      climate = survey.climate(Spot { layer, column })
      worst.temperature = max(worst.temperature, climate.temperature)
      worst.ph = min(worst.ph, climate.ph)
      worst.air = min(worst.air, climate.air)
    }

    bin.tick()
  }

  worst
}
