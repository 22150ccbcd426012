// The household's usual dinners, and the bin as the player finds it.
import ./bin { Bin, ticks_per_day }
import ./dinner { Dinner }
import ./grid { Column }
import ./kinds { Kind }

fn dinner(name: Str, scraps: [(Size, Kind)]) -> Dinner {
  Dinner { name, caddy: scraps.flat_map(((handfuls, kind)) => List.filled(handfuls, kind)) }
}

pub const soup = dinner("Potato soup", [(5, :peelings), (2, :greens)])
pub const picnic = dinner("Melon picnic", [(4, :melon), (1, :paper)])
pub const roast = dinner("Sunday roast", [(7, :peelings), (3, :greens), (1, :bread), (1, :coffee)])
pub const omelette = dinner("Green omelette", [(3, :greens), (2, :eggshell), (1, :coffee)])
pub const breakfast = dinner("Late breakfast", [(4, :coffee), (3, :bread), (1, :eggshell)])
pub const stir_fry = dinner("Stir-fry", [(4, :greens), (3, :peelings), (1, :paper)])
pub const lemon_tart = dinner("Lemon tart", [(5, :citrus), (3, :peelings), (1, :paper)])
pub const fruit_salad = dinner("Party fruit salad", [(7, :melon), (1, :peelings)])
pub const pizza = dinner("Pizza night", [(3, :bread), (3, :paper), (1, :greens)])

pub const dinners: List<Dinner> = [
  roast,
  soup,
  picnic,
  stir_fry,
  omelette,
  pizza,
  breakfast,
  lemon_tart,
  fruit_salad,
]

// A dinner's place on the menu. dinner.stet says how a Recipe, a Dinner and a Meal differ.
pub type Recipe = Int where 0 <= it < dinners.size

const founders = 48

// Each of the last keeper's dinners, with where it went and how many days passed before the next.
const history: List<(Dinner, Column, Int)> = [
  (omelette, 5, 5),
  (stir_fry, 2, 4),
  (roast, 5, 6),
  (pizza, 1, 5),
  (soup, 5, 3),
]

const days_alone = 6

pub const opening_day = days_alone + history.sum(((_, _, days)) => days)

// The first screen is a bin with a past. That past is played out by the same rules as the rest.
pub fn opening() -> Bin {
  var bin = Bin(soup, founders)
  pass_days(edit bin, days_alone)
  for (served, middle, days) in history {
    bin.serve(served, middle) catch _ { panic("the opening serves one dinner a night") }
    pass_days(edit bin, days)
  }

  bin
}

fn pass_days(edit bin: Bin, days: Int) {
  for _ in 0..days * ticks_per_day { bin.tick() }
}
