// One scrap, such as the peelings from Tuesday's soup, and where every milligram of it is now.
// Only this file can move any of it, so the claim on Scrap holds whatever the rest of the game
// does.
import json { Json }
import ./grid { Column, Span, Spot, columns }
import ./kinds { Kind, Percent }

// In milligrams. Whole numbers lose nothing to rounding.
pub type Mass = Int where it >= 0

pub const gram = 1000

// Half a gram rounds up.
pub fn nearest_gram(mass: Mass) -> Int {
  claim -500 < result * 1000 - mass <= 500

  (mass + gram / 2) / gram
}

// The share of a mouthful that a worm casts as compost, and the share that microbes leave of what
// they rot. Feeding worms makes far more compost than feeding microbes.
const cast_percent = 52
const rot_leaves_percent = 15

// The part of a scrap that's in one pocket. Worms can only eat what has gone soft.
pub data Portion is Json { firm: Mass = 0, soft: Mass = 0, compost: Mass = 0 }

pub fn Portion.food(self) -> Mass { @firm + @soft }

pub fn Portion.mass(self) -> Mass { @firm + @soft + @compost }

// What some scraps have become.
pub data Fate { food: Mass = 0, worm: Mass = 0, compost: Mass = 0, gas: Mass = 0, water: Mass = 0 }

pub fn Fate.total(self) -> Mass { @food + @worm + @compost + @gas + @water }

pub fn Fate.plus(self, other: Fate) -> Fate {
  Fate {
    food: @food + other.food,
    worm: @worm + other.worm,
    compost: @compost + other.compost,
    gas: @gas + other.gas,
    water: @water + other.water,
  }
}

spec fn held_in(portions: Map<Spot, Portion>) -> Int {
  portions.values().sum(portion => portion.firm + portion.soft)
    + portions.values().sum(portion => portion.compost)
}

pub type Scrap {
  pub readonly kind: Kind,
  pub readonly meal: Size,
  pub readonly served: Mass,
  pub readonly portions: Map<Spot, Portion>,
  // This is in the bodies of the bin's worms and cocoons.
  pub readonly worm: Mass = 0,
  gas: Mass = 0,
  water: Mass = 0,
  // These three have left the bin in harvested trays.
  harvested_food: Mass = 0,
  harvested_compost: Mass = 0,
  harvested_worm: Mass = 0,
}
  // Every milligram that was served is somewhere, and in only one place.
  claim @served
    == held_in(@portions)
      + @worm
      + @gas
      + @water
      + @harvested_food
      + @harvested_compost
      + @harvested_worm

pub Scrap is Json

// Whose a scrap is and what it has become, as proofs see it.
pub spec data Tally {
  meal: Int,
  kind: Kind,
  served: Int,
  food: Int,
  worm: Int,
  compost: Int,
  gas: Int,
  water: Int,
}

pub spec fn Scrap.tally(self) -> Tally {
  Tally {
    meal: @meal,
    kind: @kind,
    served: @served,
    food: @harvested_food + @portions.values().sum(portion => portion.firm + portion.soft),
    worm: @worm + @harvested_worm,
    compost: @harvested_compost + @portions.values().sum(portion => portion.compost),
    gas: @gas,
    water: @water,
  }
}

// Time runs one way. A scrap stays its own dinner's, nothing turns back into food, and compost, gas
// and water never turn into anything else.
pub spec fn Tally.can_follow(self, before: Tally) -> Bool {
  @meal == before.meal
    and @kind == before.kind
    and @served == before.served
    and @food <= before.food
    and @compost >= before.compost
    and @gas >= before.gas
    and @water >= before.water
}

// Lays a scrap in a layer, with `amounts` of it in the pockets from left to right.
pub fn Scrap.new(kind: Kind, meal: Size, layer: Size, amounts: [Mass; columns]) -> Scrap {
  claim result.served == amounts.sum() and result.worm == 0
  claim result.tally().food == result.served
  claim result.meal == meal and result.kind == kind
  claim every spot, _ in result.portions { spot.layer == layer }

  var portions = Map<Spot, Portion>()
  for column, firm in amounts {
    invariant held_in(portions) == amounts[..column].sum()
    invariant portions.values().sum(portion => portion.compost) == 0
    invariant every spot, _ in portions { spot.layer == layer and spot.column < column }

    if firm > 0 { portions[Spot { layer, column }] = Portion { firm } }
  }

  Scrap { kind, meal, served: amounts.sum(), portions }
}

// A scrap that's all in one pocket.
pub fn Scrap.in_pocket(kind: Kind, meal: Size, spot: Spot, firm: Mass) -> Scrap {
  var portions = Map<Spot, Portion>()
  portions[spot] = Portion { firm }
  Scrap { kind, meal, served: firm, portions }
}

pub fn Scrap.portion_at(self, spot: Spot) -> Portion { @portions.get(spot) else Portion {} }

pub spec fn Scrap.compost_lying_in(self, tray: Span) -> Int {
  @portions.entry_list()
    .sum((MapEntry { key: spot, value: portion }) => if tray.floor <= spot.layer < tray.top {
      portion.compost
    } else {
      0
    })
}

pub spec fn Scrap.food_lying_in(self, tray: Span) -> Int {
  @portions.entry_list()
    .sum((MapEntry { key: spot, value: portion }) => if tray.floor <= spot.layer < tray.top {
      portion.firm + portion.soft
    } else {
      0
    })
}

pub fn Scrap.food_in(self, tray: Span) -> Mass {
  claim result == @food_lying_in(tray)

  @portions.keys().sum(spot => if tray.has(spot) { @portion_at(spot).food() } else { 0 })
}

pub fn Scrap.compost_in(self, tray: Span) -> Mass {
  claim result == @compost_lying_in(tray)

  @portions.keys().sum(spot => if tray.has(spot) { @portion_at(spot).compost } else { 0 })
}

pub fn Scrap.fate(self) -> Fate {
  spec tally = @tally()
  claim result.total() == @served
  claim result.food == tally.food and result.worm == tally.worm and result.compost == tally.compost
  claim result.gas == tally.gas and result.water == tally.water

  food = @harvested_food + @portions.values().sum(portion => portion.firm + portion.soft)
  compost = @harvested_compost + @portions.values().sum(portion => portion.compost)

  Fate { food, worm: @worm + @harvested_worm, compost, gas: @gas, water: @water }
}

fn percent_of(mass: Mass, percent: Percent) -> Mass {
  claim result <= mass

  mass * percent / 100
}

// This rounds up, so that the last crumb goes too.
fn thousandths_of(mass: Mass, thousandths: Size) -> Mass {
  claim result <= mass

  min(mass, (mass * thousandths).ceil_div(1000))
}

// Splits what's given off into gas and water. Wetter scraps give more water.
fn vapor(kind: Kind, mass: Mass) -> (Mass, Mass) {
  claim result.0 + result.1 == mass

  water = percent_of(percent_of(mass, kind.wetness), 85)
  (mass - water, water)
}

// One tick in a pocket: some of what's firm softens, and microbes rot some of what's soft. Both go
// faster when the pocket is `warmth` degrees above the room.
pub fn Scrap.decay(edit self, spot: Spot, warmth: Size) {
  claim @tally().can_follow(old @tally()) and @tally().worm == old @tally().worm

  portion = @portions.get(spot) else return
  softened = thousandths_of(portion.firm, @kind.pace + @kind.pace * warmth / 20)
  rotted = thousandths_of(portion.soft, 8 + 2 * warmth)
  left = percent_of(rotted, rot_leaves_percent)
  (gas, water) = vapor(@kind, rotted - left)
  @portions[spot] = Portion {
    firm: portion.firm - softened,
    soft: portion.soft + softened - rotted,
    compost: portion.compost + left,
  }

  @gas += gas
  @water += water
}

// A worm eats up to `appetite` at `from`, and casts it at `to`. Returns how much the worm grew,
// which is at most `room`.
pub fn Scrap.digest(edit self, from: Spot, to: Spot, appetite: Mass, room: Mass) -> Mass {
  claim @worm == old @worm + result and result <= room
  claim @tally().can_follow(old @tally())

  source = @portions.get(from) else return 0
  bite = min(appetite, source.soft)
  cast = percent_of(bite, cast_percent)
  growth = min(room, (bite - cast) / 10)
  (gas, water) = vapor(@kind, bite - cast - growth)
  @portions[from] = Portion { ..source, soft: source.soft - bite }
  @portions.get_or_insert(to, Portion {}).compost += cast
  @worm += growth
  @gas += gas
  @water += water
  growth
}

// A worm drags up to `load` of old compost from one pocket to another.
pub fn Scrap.carry(edit self, from: Spot, to: Spot, load: Mass) {
  claim @tally() == old @tally()

  source = @portions.get(from) else return
  moved = min(load, source.compost)
  @portions[from] = Portion { ..source, compost: source.compost - moved }
  @portions.get_or_insert(to, Portion {}).compost += moved
}

// How mass leaves the colony: it's breathed out, or it goes with worms in a harvested tray.
pub type Exit = breath | harvest

pub fn Scrap.take_from_worms(edit self, mass: Mass, exit: Exit) {
  require mass <= @worm
  claim @worm == old @worm - mass
  claim @tally() == match exit {
    :breath => Tally { ..old @tally(), worm: old @tally().worm - mass, gas: old @gas + mass }
    :harvest => old @tally()
  }

  @worm -= mass
  match exit {
    :breath => @gas += mass
    :harvest => @harvested_worm += mass
  }
}

// Takes out whatever is in a tray.
pub fn Scrap.empty_tray(edit self, tray: Span) {
  claim @tally() == old @tally()
  claim every spot, portion in @portions { (old @portions).get(spot) == portion }
  claim every spot: Spot {
    @portions.has(spot) == (old @portions.has(spot) and not tray.has(spot))
  }

  for spot in @portions.keys().filter(spot => tray.has(spot)) {
    portion = @portions.swap_remove(spot) else continue
    @harvested_food += portion.food()
    @harvested_compost += portion.compost
  }
}
