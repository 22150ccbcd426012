// What a caddy would do to the bin, found by serving it into a copy.
import ./bin { Bin, ticks_per_day }
import ./caddy { Caddy }
import ./climate { Climate, Trouble }
import ./grid { Column, columns }
import ./home { Home }

// Citrus with a little eggshell is the slowest to do harm, and may take 16 days.
const days_ahead = 24

// `worst` has the worst temperature, pH and air that any of the new layer's pockets would reach.
// `below` has the troubles that would come to older pockets, and wouldn't without this dinner.
pub data Forecast { worst: Climate, below: List<Trouble> }

pub fn Forecast.is_all_clear(self) -> Bool { @worst.is_safe() and @below.is_empty() }

// This supposes that nothing more is served or harvested. It's none if the bin would refuse the
// caddy.
pub fn foresee(home: Home, caddy: Caddy, middle: Column) -> Forecast? {
  fed = caddy.served_into(home, middle) catch _ { return none }
  ahead = worst_of_each_pocket(fed.bin)
  older = ahead[..ahead.size - columns]
  var worst = ahead[older.size]
  for climate in ahead[older.size..] { worst = worse_of(worst, climate) }
  Forecast { worst, below: troubles_added(older, home.bin) }
}

// The troubles that `pockets` have, and that the same pockets wouldn't if the bin were left alone.
fn troubles_added(pockets: [Climate], bin: Bin) -> List<Trouble> {
  // This is the usual case, and needs no second look ahead.
  if pockets.all(climate => climate.is_safe()) { return [] }

  anyway = worst_of_each_pocket(bin)
  var added = Set<Trouble>()
  for index, climate in pockets {
    for trouble in climate.troubles() {
      if not anyway[index].has(trouble) { added.add(trouble) }
    }
  }

  Trouble.all.filter(trouble => added.has(trouble))
}

// These are in the order of a survey's climates.
fn worst_of_each_pocket(take bin: Bin) -> List<Climate> {
  var worst = bin.survey().climates
  for _ in 1..days_ahead * ticks_per_day {
    bin.tick()
    for index, climate in bin.survey().climates { worst[index] = worse_of(worst[index], climate) }
  }

  worst
}

// Moisture and food aren't forecast, since neither can put a pocket in trouble.
fn worse_of(a: Climate, b: Climate) -> Climate {
  claim every trouble: Trouble { result.has(trouble) == (a.has(trouble) or b.has(trouble)) }

  Climate {
    moisture: 0,
    food: 0,
    air: min(a.air, b.air),
    temperature: max(a.temperature, b.temperature),
    ph: min(a.ph, b.ph),
  }
}
