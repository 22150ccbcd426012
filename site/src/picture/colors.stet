// The colors of scraps, soil and dinners.
import ../bin { Layer }
import ../kinds { Kind }
import ../survey { Pocket }

pub data Color { red: F64, green: F64, blue: F64 }

pub fn hex(code: Int) -> Color {
  Color { red: F64(code >> 16), green: F64((code >> 8) & 255), blue: F64(code & 255) }
}

pub fn Color.mix(self, other: Color, part: F64) -> Color {
  Color {
    red: @red + (other.red - @red) * part,
    green: @green + (other.green - @green) * part,
    blue: @blue + (other.blue - @blue) * part,
  }
}

pub fn Color.css(self, alpha: F64 = 1.0) -> Text {
  "rgb({@red.round()} {@green.round()} {@blue.round()} / {alpha.round_to(2)})"
}

pub const humus = hex(0x2f1d14)
pub const mush = hex(0x5e4023)

// A fresh scrap has a main color, and another for its skin, vein or print.
pub table colors_of(kind: Kind) -> (Color, Color) {
  :peelings => (hex(0xf08c2e), hex(0xf6d79b))
  :greens   => (hex(0x6aab45), hex(0xcfe8a0))
  :melon    => (hex(0xf2645f), hex(0x4c9a4a))
  :citrus   => (hex(0xf7d038), hex(0xfff6c9))
  :bread    => (hex(0xf0d9a8), hex(0xb5732f))
  :coffee   => (hex(0x22120b), hex(0x80522f))
  :eggshell => (hex(0xfbf3e4), hex(0xdcb48c))
  :paper    => (hex(0xd9cdb4), hex(0x857b6a))
}

// The ground between a pocket's scraps darkens as it turns to compost.
pub fn soil_color(pocket: Pocket) -> Color {
  var color = mush.mix(humus, 0.3), mass = 12_000
  for morsel in pocket.morsels {
    food = morsel.portion.food()
    mass += food
    color = color.mix(colors_of(morsel.kind).0.mix(mush, 0.78), F64(food) / F64(mass))
  }

  color.mix(humus, F64(pocket.compost()) / F64(mass + pocket.compost()))
}

// Each dinner has a hue, which marks its tag, its crumbs in other layers and its stripe in a jar.
// Stepping by the golden angle keeps dinners that are close in time far apart in color.
pub fn meal_hue(meal: Int) -> Int { (35 + meal * 137) % 360 }

// A layer goes by its oldest dinner.
pub fn layer_hue(layer: Layer) -> Int { meal_hue(layer.meals[0]) }

expect hex(0x102030).mix(hex(0x304050), 0.5) == hex(0x203040)
