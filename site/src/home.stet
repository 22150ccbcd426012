// One game, as it's saved: a bin, and for a player who keeps house, the household that feeds it.
import json { Json }
import ./bin as bins { Bin, BinV1, Meal, ticks_per_day }
import ./climate { Cure }
import ./cooking
import ./dinner { Dinner, Handful, count_in, handful }
import ./garden
import ./grid { Column, Spot }
import ./kinds { Kind }
import ./menu { Recipe }
import ./pail as pails { Pail, of_kind }
import ./score { Score }

pub data House is Json {
  first: Recipe,
  // The bin's meals before this one were the last keeper's.
  first_meal: Size,
  // Every handful that there has been, wherever it is now.
  cooked: List<Handful>,
  pail: Pail,
  // This is set by the jar that ripens the tomato.
  win: Score? = none,
}

// Every handful that's cooked is in just one place, under its own dinner: in the pail, thrown out
// or served. Nothing else is in any of them.
spec fn House.adds_up(self, bin: Bin) -> Bool {
  @first_meal <= bin.meals.size
    and (every item in @cooked { @first_meal <= item.meal < bin.meals.size })
    and (every item in @pail.waiting { @first_meal <= item.meal < bin.meals.size })
    and (every item in @pail.thrown_out { @first_meal <= item.meal < bin.meals.size })
    and every meal in @first_meal..bin.meals.size {
      every kind in Kind.all {
        unserved = count_in(@pail.waiting, meal, kind) + count_in(@pail.thrown_out, meal, kind)
        count_in(@cooked, meal, kind) * handful == unserved * handful + bin.fed(meal, kind)
      }
    }
}

// Free play has no house.
pub type Home { pub readonly bin: Bin, pub readonly house: House? = none }
  // allow(slow-guard): a game is won in some 30 dinners, and 200 take a few milliseconds to check.
  claim if @house is some(house) { house.adds_up(@bin) }

pub Home is Json {
  is_saved = true
  version = 2
  fn upgrade(take old: BinV1) -> Home { Home(old.with_layers()) }
}

// Free play, with this bin.
pub fn Home.new(take bin: Bin) -> Home { Home { bin } }

// A new game. With a `first` dinner it keeps house, and with none it's free play.
pub fn start(first: Recipe?) -> Home {
  var bin = menu.opening()
  var house = House {
    first: first else return Home(bin),
    first_meal: bin.meals.size,
    cooked: [],
    pail: Pail(),
  }

  house.cook(edit bin)
  Home { bin, house }
}

fn House.cook(edit self, edit bin: Bin) {
  proved require @adds_up(bin)
  claim @adds_up(bin)

  dinner = cooking.dinner_on(bin.day(), @first)
  newest = bin.add_meal(dinner.name)
  handfuls = dinner.handfuls_as(newest)
  prove every kind: Kind {
    count_in(@cooked, newest, kind) == 0
      and count_in(@pail.waiting, newest, kind) == 0
      and count_in(@pail.thrown_out, newest, kind) == 0
  }

  @cooked.extend(handfuls)
  @pail.add(handfuls)
  prove every meal: Size, kind: Kind {
    count_in(@cooked, meal, kind)
      == count_in(old @cooked, meal, kind) + count_in(handfuls, meal, kind)
  }
}

// 2 Mar is the bin's day 29, so its morning is tick 116. Three days are 12 ticks.
spec fn is_cooking_time(ticks: Int) -> Bool { (ticks - 116).floor_mod(12) == 0 }

spec fn dinner_at(ticks: Int, first: Int) -> Dinner {
  menu.dinners[(first + (ticks - 116).floor_div(12)).floor_mod(9)]
}

pub fn Home.tick(edit self) {
  claim @bin.ticks == old @bin.ticks + 1 and (@house is none) == (old @house is none)
  claim @bin.layers == old @bin.layers and @bin.jars == old @bin.jars
  claim @house?.win == old @house?.win and @house?.first == old @house?.first

  // The pail changes only when a dinner is cooked, and loses just what the kitchen said it would.
  claim if old @house is some(before) and @house is some(after) and is_cooking_time(@bin.ticks) {
    dinner = dinner_at(@bin.ticks, before.first)
    @bin.meals == old @bin.meals + [Meal { name: dinner.name, day: @bin.day() }]
      and after.cooked == before.cooked + dinner.handfuls_as(old @bin.meals.size)
      and after.pail.thrown_out == before.pail.thrown_out + old @next_overflow()
  } else {
    @house == old @house and @bin.meals == old @bin.meals
  }

  // Nothing is thrown out without a last chance, unless the bin was full or had been fed that day.
  claim if @house?.pail.thrown_out != old @house?.pail.thrown_out {
    old @is_last_chance() or old @bin.room() == 0 or old @bin.last_fed() == old @bin.day()
  }

  // Nor is there a false alarm.
  claim if old @is_last_chance() {
    @house?.pail.thrown_out != old @house?.pail.thrown_out
      and old @bin.room() > 0
      and old @bin.last_fed() != old @bin.day()
  }

  @bin.tick()
  if @bin.ticks % ticks_per_day == 0 and cooking.is_cooking_day(@bin.day()) {
    if edit @house is some(house) { house.cook(edit @bin) }
  }
}

// Free play has no pail, and never runs out.
pub fn Home.is_pail_empty(self) -> Bool { @house is some(house) and house.pail.waiting.is_empty() }

// What the next dinner would throw out, if nothing were served before it.
pub fn Home.next_overflow(self) -> List<Handful> {
  house = @house else return []
  dinner = cooking.dinner_on(cooking.next_day(@bin.day()), house.first)
  house.pail.overflow(dinner.handfuls_as(@bin.meals.size))
}

// Whether it's the night before an overflow, and the bin could still take a serving.
pub fn Home.is_last_chance(self) -> Bool {
  @bin.ticks + 1 == cooking.next_day(@bin.day()) * ticks_per_day
    and @bin.refusal(1) is none
    and not @next_overflow().is_empty()
}

pub fn Home.pick(edit self, kind: Kind) {
  if edit @house is some(house) { house.pail.pick(kind) }
}

pub fn Home.put_back(edit self, kind: Kind) {
  if edit @house is some(house) { house.pail.put_back(kind) }
}

// Only free play has dinners that don't come from the pail.
pub fn Home.serve(edit self, dinner: Dinner, middle: Column) {
  require @house is none

  @bin.serve(dinner, middle)
}

pub fn Home.serve_caddy(edit self, middle: Column) {
  claim if old @house is some(before) and @house is some(after) {
    fails == (old @bin.refusal(before.pail.caddy.size) is not none)
      and after == House { ..before, pail: after.pail }
      and after.pail.thrown_out == before.pail.thrown_out
      and if succeeds {
        after.pail.caddy.is_empty() and every kind: Kind {
          of_kind(after.pail.waiting, kind)
            == of_kind(before.pail.waiting, kind) - before.pail.caddy.count(other => other == kind)
        }
      }
  }

  claim if fails {
    identical(self, old self)
  } else {
    @house is not none and @bin.layers.size == old @bin.layers.size + 1
  }

  claim @bin.meals == old @bin.meals and @bin.jars == old @bin.jars

  // No handful is served while an older one of its kind is left waiting.
  claim if old @house is some(before) and @house is some(after) {
    every left in after.pail.waiting {
      every meal in 0..@bin.meals.size {
        meal <= left.meal
          or count_in(after.pail.waiting, meal, left.kind)
            == count_in(before.pail.waiting, meal, left.kind)
      }
    }
  }

  edit house = @house else panic("only a house has a pail")
  if @bin.refusal(house.pail.caddy.size) is some(refusal) { fail refusal }
  @bin.add_layer(house.pail.take_caddy(), middle)
}

// The caddy's handfuls count, since they're in the pail until they're served.
pub fn Home.has_to_hand(self, cure: Cure) -> Bool {
  @house is not some(house) or of_kind(house.pail.waiting, cure.kind) > 0
}

// Returns false if the pocket doesn't need the cure, or there's none to hand.
pub fn Home.tuck_in(edit self, cure: Cure, spot: Spot) -> Bool {
  // Nothing else stands in the way, such as a bin that's full or was fed that day.
  claim result
    == (old @bin.needs(cure, spot)
      and if old @house is some(before) { before.pail.waiting.any(item => item.kind == cure.kind) })
  claim if not result { identical(self, old self) }

  // Paper goes only into an airless pocket, and eggshell only into a sour one.
  claim if result {
    climate = old @bin.survey().climate(spot)
    (cure.kind == :paper and climate.air < 35) or (cure.kind == :eggshell and climate.ph <= 55)
  }

  // It passes no time, moves nobody and makes no layer, and no other pocket's scraps change.
  claim if result { @bin.only_adds_a_scrap_to(old @bin) }

  // In free play it's the layer's dinner's. In a house it's the pail's oldest, and stays with its
  // own.
  claim (@house is none) == (old @house is none)
  claim if result {
    tucked = @bin.scraps[old @bin.scraps.size]
    bins.is_fresh_handful(tucked, cure.kind, tucked.meal, spot)
      and if old @house is some(before) and @house is some(after) {
        before.pail.waiting.has(Handful { meal: tucked.meal, kind: cure.kind })
          and (every item in before.pail.waiting {
            item.kind != cure.kind or tucked.meal <= item.meal
          })
          and after == House { ..before, pail: after.pail }
          and after.pail.waiting.size == before.pail.waiting.size - 1
          and after.pail.thrown_out == before.pail.thrown_out
      } else {
        tucked.meal == @bin.layers[spot.layer].meals[0]
      }
  }

  if not (@bin.needs(cure, spot) and @has_to_hand(cure)) { return false }
  meal = if edit @house is some(house) {
    house.pail.take_oldest(cure.kind).meal
  } else {
    @bin.layers[spot.layer].meals[0]
  }

  @bin.tuck_in(cure, spot, meal)
  true
}

pub fn Home.harvest(edit self) {
  require @bin.can_harvest()
  claim (@house is none) == (old @house is none)

  // The win is scored once, by the jar that ripens the tomato.
  claim if old @house is some(before) and @house is some(after) {
    after == House { ..before, win: after.win }
      and if before.win is none and garden.winning_jars(@bin.jars) is some(jars) {
        after.win is some(win)
          and win.is_for(jars)
          and win.thrown_out == before.pail.thrown_out.size * 50_000
      } else {
        after.win == before.win
      }
  }

  _ = @bin.harvest()
  edit house = @house else return
  if house.win is none and garden.winning_jars(@bin.jars) is some(jars) {
    house.win = Score(jars, house.pail.thrown_out.size * handful)
  }
}
