// A lens tints each pocket by one of its readings.
import browser
import ../climate { Climate, hot_temperature, neutral_ph, room_temperature, sour_ph, least_air }
import ../grid { Spot, columns }
import ../survey { Survey }
import ./colors { hex }
import ./pen { Pen, fill_band }
import ./strata { Strata }

// `low` and `high` name the two ends of the lens's scale, whose colors are `from` and `to`.
pub table Lens | label: Str | low: Str | high: Str  | from: Int | to: Int {
  heat         | "Heat"     | "cool"   | "hot"      | 0x1d3557  | 0xff7a1a
  acid         | "Acid"     | "sweet"  | "sour"     | 0x1f3a44  | 0xd4f030
  air          | "Air"      | "airy"   | "airless"  | 0x27505c  | 0xb565f0
  damp         | "Damp"     | "dry"    | "wet"      | 0xb89455  | 0x1667d9
  food         | "Food"     | "bare"   | "tempting" | 0x16202e  | 0x54e08a
}

// Where a climate comes on the lens's scale, from 0 to 1.
fn Lens.level(self, climate: Climate) -> F64 {
  (value, low, high) = match self {
    :heat => (climate.temperature, room_temperature, hot_temperature)
    :acid => (climate.ph, neutral_ph, sour_ph)
    :air => (climate.air, 95, least_air)
    :damp => (climate.moisture, 45, 85)
    :food => (climate.food, 10, 95)
  }

  (F64(value - low) / F64(high - low)).clamp(0.0, 1.0)
}

pub fn draw_lens(pen: Pen, strata: Strata, survey: Survey, lens: Lens) {
  for band in strata.bands {
    tints = List.filled_by(columns, column => {
      level = lens.level(survey.climate(Spot { layer: band.layer, column }))
      hex(lens.from).mix(hex(lens.to), level).css(alpha: 0.75)
    })

    fill_band(pen, band, tints)
  }
}

const mild = Climate { moisture: 65, air: 65, food: 27, temperature: 41, ph: 67 }

expect Lens.all.map(lens => lens.level(mild)) == [1.0, 0.2, 0.5, 0.5, 0.2]
