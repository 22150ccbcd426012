// The whole bin: its meals, its scraps and its residents, and what happens to them as time passes.
import json { Json }
import ./choice
import ./climate { Cure, room_temperature }
import ./dinner { Dinner, Handful, bedding, handful, count_in, meals_in, scraps_of, served_as }
import ./grid { Column, Span, Spot, columns, layers_per_tray, most_layers }
import ./harvest { Harvest, compost_from }
import ./kinds { Kind }
import ./noise
import ./resident { Resident, cocoon_mass, full_grown }
import ./scrap { Exit, Fate, Mass, Portion, Scrap }
import ./survey { Morsel, Survey }

part bin_v1

pub const ticks_per_day = 4
pub const days_to_hatch = 12

// With the bin to itself, a well-fed adult lays about this often. It lays less and less as the
// colony nears the size that's `crowded`.
const ticks_per_cocoon = 70
const crowded = 140

// How much old compost clings to a worm as it changes layers, in milligrams.
const load = 120

// One cooking of a dinner. dinner.stet says how a Meal, a Dinner and a Recipe differ.
pub data Meal is Json { name: Text, day: Size }

// One serving: the day that it went in, and the meals that it came from, oldest first.
pub data Layer is Json { day: Size, meals: List<Size> } where meals.size > 0

pub type Refusal = empty_caddy | already_fed | full

pub type Bin {
  pub readonly ticks: Size = 0,
  // Every meal and every layer that there has been, oldest first. The layers before `floor` have
  // been harvested.
  pub readonly meals: List<Meal>,
  pub readonly layers: List<Layer>,
  pub readonly floor: Size = 0,
  pub readonly scraps: List<Scrap>,
  pub readonly residents: List<Resident>,
  pub readonly jars: List<Harvest> = [],
  next_id: Int,
}
  claim @floor < @layers.size <= @floor + most_layers
  claim every resident in @residents { @floor <= resident.spot.layer < @layers.size }
  // No scrap is stranded in a pocket that isn't in the bin, where it could be neither seen nor
  // eaten.
  claim every scrap in @scraps {
    every spot, _ in scrap.portions { @floor <= spot.layer < @layers.size }
  }
  claim every scrap in @scraps { scrap.meal < @meals.size }
  claim every layer in @layers {
    every meal in layer.meals { meal < @meals.size }
  }
  // What the scraps' books put down as worm is just what the worms and cocoons weigh.
  claim @residents.sum(resident => resident.mass) == @scraps.sum(scrap => scrap.worm)

pub Bin is Json

// The founders hatch into the first meal too small to weigh, so all of a worm comes from scraps.
pub fn Bin.new(first: Dinner, founders: Size) -> Bin {
  residents = List.filled_by(founders, id => Resident {
    id,
    spot: Spot { layer: 0, column: id % columns },
    mass: 0,
    stage: :worm,
  })

  Bin {
    meals: [Meal { name: first.name, day: 0 }],
    layers: [Layer { day: 0, meals: [0] }],
    scraps: scraps_of(first.handfuls_as(0), 0, 0, 3),
    residents,
    next_id: founders,
  }
}

pub fn Bin.day(self) -> Size { @ticks / ticks_per_day }

pub fn Bin.span(self) -> Span { Span { floor: @floor, top: @layers.size } }

pub fn Bin.survey(self) -> Survey {
  Survey(@span(), @scraps, @residents.filter(resident => resident.is_worm()).map(worm => worm.spot))
}

// How many more layers fit before a tray has to come out.
pub fn Bin.room(self) -> Size { @floor + most_layers - @layers.size }

pub fn Bin.last_fed(self) -> Size { @layers[@layers.size - 1].day }

// Why this many handfuls can't be served now, if they can't.
pub fn Bin.refusal(self, handfuls: Size) -> Refusal? {
  spec is_fed = @layers[@layers.size - 1].day == @ticks / 4
  claim (result is none) == (@layers.size - @floor < 12 and not is_fed and handfuls > 0)

  if @room() == 0 { return :full }
  if @last_fed() == @day() { return :already_fed }
  if handfuls == 0 { return :empty_caddy }
  none
}

// How much of a meal's scraps of one kind has gone in, not counting its layers' bedding.
pub spec fn Bin.fed(self, meal: Int, kind: Kind) -> Int {
  beds = if kind == :paper { @layers.count(layer => layer.meals[0] == meal) } else { 0 }
  served_as(@scraps, meal, kind) - beds * bedding
}

// Puts a meal on the books under today's date, and returns its number. None of it is served yet.
pub fn Bin.add_meal(edit self, name: Str) -> Size {
  claim result == old @meals.size and @meals == old @meals + [Meal { name, day: old @day() }]
  claim identical(self, Bin { ..old self, meals: @meals })
  claim every kind: Kind { @fed(result, kind) == 0 }
  claim every meal: Size, kind: Kind { @fed(meal, kind) == old @fed(meal, kind) }

  @meals.push(Meal { name, day: @day() })
  @meals.size - 1
}

// Adds a layer, with the handfuls heaped over the column `middle`.
pub fn Bin.add_layer(edit self, handfuls: [Handful], middle: Column) {
  require every item in handfuls { item.meal < @meals.size }
  claim fails == (old @refusal(handfuls.size) is not none)
  claim if fails { identical(self, old self) }
  claim identical(self, Bin { ..old self, layers: @layers, scraps: @scraps })

  // The layer has today's date, and names just the meals that its handfuls came from.
  claim if succeeds {
    @layers == old @layers + [Layer { day: old @day(), meals: meals_in(handfuls) }]
  }

  // Each handful is put down to its own meal, and the bedding to the oldest of them.
  claim if succeeds {
    every meal: Size, kind: Kind {
      @fed(meal, kind) == old @fed(meal, kind) + count_in(handfuls, meal, kind) * handful
    }
  }

  claim if succeeds {
    served_in(@scraps) == old served_in(@scraps) + bedding + handfuls.size * handful
  }

  claim @scraps.size >= old @scraps.size
  claim every index, scrap in @scraps {
    if index < old @scraps.size {
      identical(scrap, (old @scraps)[index])
    } else {
      handfuls.any(item => item.meal == scrap.meal)
    }
  }

  if @refusal(handfuls.size) is some(refusal) { fail refusal }
  layer = Layer { day: @day(), meals: meals_in(handfuls) }
  @scraps.append(scraps_of(handfuls, layer.meals[0], @layers.size, middle))
  @layers.push(layer)
}

// Cooks a dinner and serves all of it, as one layer.
pub fn Bin.serve(edit self, dinner: Dinner, middle: Column) {
  claim fails == (old @refusal(dinner.caddy.size) is not none)
  claim if fails { identical(self, old self) }
  claim if succeeds {
    served_in(@scraps) == old served_in(@scraps) + bedding + dinner.caddy.size * handful
  }

  // The layer has the dinner's name and today's date, and nothing else changes but the scraps.
  claim if succeeds {
    @meals == old @meals + [Meal { name: dinner.name, day: old @day() }]
      and @layers == old @layers + [Layer { day: old @day(), meals: [old @meals.size] }]
  }

  claim identical(self, Bin { ..old self, meals: @meals, layers: @layers, scraps: @scraps })

  // The new scraps are put down to the new dinner, and the older ones are left alone.
  claim @scraps.size >= old @scraps.size
  claim every index, scrap in @scraps {
    if index < old @scraps.size {
      identical(scrap, (old @scraps)[index])
    } else {
      scrap.meal == old @meals.size
    }
  }

  if @refusal(dinner.caddy.size) is some(refusal) { fail refusal }
  meal = @add_meal(dinner.name)
  handfuls = dinner.handfuls_as(meal)
  spec named = meals_in(handfuls)
  prove named.has(handfuls[0].meal) and named[0] == meal and named[named.size - 1] == meal
  @add_layer(handfuls, middle)
}

pub fn Bin.needs(self, cure: Cure, spot: Spot) -> Bool {
  // Any pocket that's in the bin counts, however deep.
  claim result == (@floor <= spot.layer < @layers.size and @survey().climate(spot).needs(cure))

  @span().has(spot) and @survey().climate(spot).needs(cure)
}

// Puts a handful of a cure into one pocket, and on the books of `meal`.
pub fn Bin.tuck_in(edit self, cure: Cure, spot: Spot, meal: Size) {
  require meal < @meals.size and @needs(cure, spot)
  claim @only_adds_a_scrap_to(old self)

  // The new one is 50 g, all in that pocket, and no other meal or kind gains by it.
  claim is_fresh_handful(@scraps[old @scraps.size], cure.kind, meal, spot)
  claim every other: Size, kind: Kind {
    @fed(other, kind)
      == old @fed(other, kind) + if other == meal and kind == cure.kind { handful } else { 0 }
  }

  @scraps.push(Scrap.in_pocket(cure.kind, meal, spot, handful))
}

// No time has passed, nobody has moved, there's no new layer, and every older scrap is as it was.
pub spec fn Bin.only_adds_a_scrap_to(self, before: Bin) -> Bool {
  identical(self, Bin { ..before, scraps: @scraps })
    and @scraps.size == before.scraps.size + 1
    and identical(@scraps[..before.scraps.size], before.scraps)
}

pub spec fn is_fresh_handful(scrap: Scrap, kind: Kind, meal: Int, spot: Spot) -> Bool {
  scrap.kind == kind
    and scrap.meal == meal
    and scrap.served == 50_000
    and scrap.portions.get(spot) == Portion { firm: 50_000 }
    and every other, _ in scrap.portions { other == spot }
}

// Only a serving claims this total. Time and harvests keep each scrap's own `served`, which says
// more.
spec fn served_in(scraps: [Scrap]) -> Int { scraps.sum(scrap => scrap.served) }

spec fn have_aged(before: [Scrap], after: [Scrap]) -> Bool {
  after.size == before.size
    and every index in 0..after.size { after[index].tally().can_follow(before[index].tally()) }
}

spec fn have_same_tallies(before: [Scrap], after: [Scrap]) -> Bool {
  after.size == before.size
    and every index in 0..after.size { after[index].tally() == before[index].tally() }
}

// A toss of a coin, which is new for each worm at each tick.
spec fn tosses_rest(tick: Size, worm: Resident) -> Bool {
  noise.roll(noise.mix(tick, worm.id), 10, 2) == 0
}

// What one tick may do to a resident. A cocoon lies where it was laid until it's due. A worm goes
// where it chooses, and only one that's safe may rest instead. So by `is_good_choice`, nobody moves
// more than one pocket, and a worm that's safe stays safe.
spec fn spends_tick(survey: Survey, tick: Size, before: Resident, after: Resident) -> Bool {
  opaque
  has_stayed = after.spot == before.spot
  after.id == before.id and match before.stage {
    :cocoon(due) => has_stayed and after.stage == if tick < due { before.stage } else { :worm }
    :worm if survey.climate(before.spot).is_safe() and tosses_rest(tick, before) =>
      has_stayed and after.stage == :worm
    :worm => choice.is_good_choice(survey, before.spot, after.spot) and after.stage == :worm
  }
}

// Twelve days are 48 ticks.
spec fn is_newly_laid(tick: Size, resident: Resident) -> Bool {
  resident.stage is :cocoon(due) and due == tick + 48
}

// A quarter of a day. Everyone goes by the climate as it was when the tick began.
pub fn Bin.tick(edit self) {
  claim @ticks == old @ticks + 1
  claim @meals == old @meals
    and @layers == old @layers
    and @floor == old @floor
    and @jars == old @jars

  // Time takes no scrap off the books.
  claim have_aged(old @scraps, @scraps)

  // Nobody vanishes, which `spends_tick` can't say, since it's about one resident.
  claim @residents.size >= old @residents.size
  claim every index, before in old @residents {
    spends_tick(old @survey(), old @ticks, before, @residents[index])
  }

  // Every newcomer is a cocoon, and none is laid once there are 140 residents.
  claim @residents.size <= max(old @residents.size, 140)
  claim every index in old @residents.size..@residents.size {
    is_newly_laid(old @ticks, @residents[index])
  }

  survey = @survey()
  decay(edit @scraps, survey)
  for index in 0..@residents.size {
    invariant have_aged(old @scraps, @scraps)
    invariant @residents.size <= max(old @residents.size, 140)
    invariant every other, before in old @residents {
      if other < index {
        spends_tick(survey, @ticks, before, @residents[other])
      } else {
        @residents[other] == before
      }
    }

    invariant every other in old @residents.size..@residents.size {
      is_newly_laid(@ticks, @residents[other])
    }

    match @residents[index].stage {
      :cocoon(due) => if @ticks >= due { @residents[index].stage = :worm }
      :worm => @live(index, survey)
    }
  }

  // This step isn't needed, but makes the proof quicker and steadier.
  prove identical(survey, old @survey()) and @ticks == old @ticks
  @ticks += 1
}

fn decay(edit scraps: List<Scrap>, survey: Survey) {
  claim have_aged(old scraps, scraps)
  claim every index, scrap in scraps {
    every spot, _ in scrap.portions { (old scraps)[index].portions.has(spot) }
  }

  for spot in survey.span.spots() {
    warmth = max(0, survey.climate(spot).temperature - room_temperature)
    for morsel in survey.pocket(spot).morsels {
      if morsel.portion.food() > 0 { scraps[morsel.scrap].decay(spot, warmth) }
    }
  }
}

// One worm's tick. It eats where it is and casts where it goes, which is what mixes the layers.
fn Bin.live(edit self, index: Size, survey: Survey) {
  require survey.span == @span()
  proved require @residents.get(index)?.stage == :worm
  claim spends_tick(survey, @ticks, old @residents[index], @residents[index])
  claim @ticks == old @ticks and have_aged(old @scraps, @scraps)

  // It may lay a cocoon, and leaves everyone else alone.
  claim old @residents.size <= @residents.size <= max(old @residents.size, 140)
  claim every other, before in old @residents { other == index or @residents[other] == before }
  claim every other in old @residents.size..@residents.size {
    is_newly_laid(@ticks, @residents[other])
  }

  worm = copy @residents[index]
  seed = noise.mix(@ticks, worm.id)
  (here, pocket) = (worm.spot, survey.pocket(worm.spot))
  is_safe = survey.climate(here).is_safe()

  // A worm that's in no danger rests half the time.
  is_resting = is_safe and noise.roll(seed, 10, 2) == 0
  next = if is_resting { here } else { choice.choose(survey, here, seed) }

  var growth = 0
  if is_safe and pocket.pick(seed, temptation) is some(eaten) {
    growth = @scraps[eaten].digest(here, next, worm.appetite(), max(0, full_grown - worm.mass))
  }

  if next.layer != here.layer
      and pocket.pick(seed + 1, morsel => morsel.portion.compost) is some(older) {
    @scraps[older].carry(here, next, load)
  }

  @residents[index] = Resident { ..worm, spot: next, mass: worm.mass + growth - worm.breath() }
  take_from_worms(edit @scraps, worm.breath(), :breath)

  is_thriving = is_safe and worm.is_adult() and pocket.soft() >= 2 * worm.appetite()
  if is_thriving and noise.roll(seed, 11, ticks_per_cocoon * crowded) < crowded - @residents.size {
    @lay(index, here)
  }
}

// Worms favor what lures them, but will eat anything that's soft.
fn temptation(morsel: Morsel) -> Int { morsel.portion.soft * (2 + morsel.kind.lure) }

fn Bin.lay(edit self, parent: Size, spot: Spot) {
  require @span().has(spot)

  @residents[parent].mass -= cocoon_mass
  due = @ticks + days_to_hatch * ticks_per_day
  @residents.push(Resident { id: @next_id, spot, mass: cocoon_mass, stage: :cocoon(due) })
  @next_id += 1
}

// The colony's bodies are one pool, which gives up its oldest scraps first.
fn take_from_worms(edit scraps: List<Scrap>, mass: Mass, exit: Exit) {
  require mass <= scraps.sum(scrap => scrap.worm)
  claim have_aged(old scraps, scraps)
  claim if exit == :harvest { have_same_tallies(old scraps, scraps) }
  claim scraps.sum(scrap => scrap.worm) == old scraps.sum(scrap => scrap.worm) - mass

  var left = mass
  for index in 0..scraps.size {
    invariant scraps.size == old scraps.size
      and 0 <= left <= scraps[index..].sum(scrap => scrap.worm)
    invariant scraps.sum(scrap => scrap.worm) - left == old scraps.sum(scrap => scrap.worm) - mass

    taken = min(left, scraps[index].worm)
    if taken > 0 { scraps[index].take_from_worms(taken, exit) }
    left -= taken
  }
}

// What a harvest would bring out right now.
pub fn Bin.bottom_tray(self) -> Harvest {
  Harvest(@day(), @span().bottom_tray(), @meals.size, @scraps, @residents)
}

// The worms need somewhere to live, so the only tray in use can't be taken.
pub fn Bin.can_harvest(self) -> Bool { @layers.size > @floor + layers_per_tray }

// Takes out the bottom tray, with anyone who's still in it.
pub fn Bin.harvest(edit self) -> Harvest {
  require @can_harvest()
  claim have_same_tallies(old @scraps, @scraps)
  claim @floor == old @floor + 4
    and @meals == old @meals
    and @layers == old @layers
    and @ticks == old @ticks
  claim result == old @bottom_tray() and @jars == old @jars + [result]
  claim result.worms
    == (old @residents).count(resident => resident.spot.layer < @floor and resident.stage is :worm)

  // The jar has all the compost of the lowest four layers, and each dinner's is put down to it.
  spec tray = Span { floor: old @floor, top: old @floor + 4 }
  claim result.shares.sum(share => share.compost)
    == (old @scraps).sum(scrap => scrap.compost_lying_in(tray))
  claim every share in result.shares {
    share.compost == compost_from(share.meal, old @scraps, tray)
  }

  // No scrap upstairs is touched.
  claim every index, before in old @scraps {
    every spot, portion in before.portions {
      if spot.layer >= @floor { @scraps[index].portions.get(spot) == portion }
    }
  }

  // Nobody goes missing without being counted, and nobody upstairs is disturbed.
  claim result.worms + result.cocoons == old @residents.size - @residents.size
  claim @residents == (old @residents).filter(resident => resident.spot.layer >= @floor)

  report = @bottom_tray()
  lowest = @span().bottom_tray()
  for edit scrap in @scraps { scrap.empty_tray(lowest) }
  evicted = @residents.sum(resident => if lowest.has(resident.spot) { resident.mass } else { 0 })
  take_from_worms(edit @scraps, evicted, :harvest)
  @residents = @residents.filter(resident => not lowest.has(resident.spot))
  @floor += layers_per_tray
  @jars.push(report)
  report
}

// What has become of one meal's scraps, in the bin or out of it.
pub fn Bin.fate_of(self, meal: Size) -> Fate {
  claim result.total() == @scraps.sum(scrap => if scrap.meal == meal { scrap.served } else { 0 })

  claim result.food == @scraps.sum(scrap => if scrap.meal == meal { scrap.tally().food } else { 0 })
  claim result.worm == @scraps.sum(scrap => if scrap.meal == meal { scrap.tally().worm } else { 0 })
  claim result.compost
    == @scraps.sum(scrap => if scrap.meal == meal { scrap.tally().compost } else { 0 })
  claim result.gas == @scraps.sum(scrap => if scrap.meal == meal { scrap.tally().gas } else { 0 })
  claim result.water
    == @scraps.sum(scrap => if scrap.meal == meal { scrap.tally().water } else { 0 })

  var fate = Fate {}
  for scrap in @scraps {
    if scrap.meal == meal { fate = fate.plus(scrap.fate()) }
  }

  fate
}
