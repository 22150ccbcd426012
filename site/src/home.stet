// One game, as it's saved: a bin, and for a player who keeps house, the household that feeds it.
import json { Json }
import ./bin as bins { Bin, BinV1, ticks_per_day }
import ./cooking
import ./dinner { Dinner, Handful, handful }
import ./garden
import ./grid { Column }
import ./kinds { Kind }
import ./menu { Recipe }
import ./pail as pails { Pail }
import ./score { Score }

// `cooked` has every handful that there has been, wherever it is now. `win` is set by the jar that
// ripens the tomato.
pub data House is Json { first: Recipe, cooked: List<Handful>, pail: Pail, win: Score? = none }

// Free play has no house.
pub type Home { pub readonly bin: Bin, pub readonly house: House? = none }

pub Home is Json {
  is_saved = true
  version = 2
  fn upgrade(take old: BinV1) -> Home { Home(old.with_layers()) }
}

// Free play, with this bin.
pub fn Home.new(take bin: Bin) -> Home { Home { bin } }

// A new game. With a `first` dinner it keeps house, and with none it's free play.
pub fn start(first: Recipe?) -> Home {
  var bin = menu.opening()
  var house = House { first: first else return Home(bin), cooked: [], pail: Pail() }
  house.cook(edit bin)
  Home { bin, house }
}

fn House.cook(edit self, edit bin: Bin) {
  dinner = cooking.dinner_on(bin.day(), @first)
  handfuls = dinner.handfuls_as(bin.add_meal(dinner.name))
  @cooked.extend(handfuls)
  @pail.add(handfuls)
}

pub fn Home.tick(edit self) {
  @bin.tick()
  if @bin.ticks % ticks_per_day == 0 and cooking.is_cooking_day(@bin.day()) {
    if edit @house is some(house) { house.cook(edit @bin) }
  }
}

// Free play has no pail, and never runs out.
pub fn Home.is_pail_empty(self) -> Bool { @house is some(house) and house.pail.waiting.is_empty() }

// What the next dinner would throw out, if nothing were served before it.
pub fn Home.next_overflow(self) -> List<Handful> {
  house = @house else return []
  dinner = cooking.dinner_on(cooking.next_day(@bin.day()), house.first)
  house.pail.overflow(dinner.handfuls_as(@bin.meals.size))
}

// Whether it's the night before an overflow, and the bin could still take a serving.
pub fn Home.is_last_chance(self) -> Bool {
  @bin.ticks + 1 == cooking.next_day(@bin.day()) * ticks_per_day
    and @bin.refusal(1) is none
    and not @next_overflow().is_empty()
}

pub fn Home.pick(edit self, kind: Kind) {
  if edit @house is some(house) { house.pail.pick(kind) }
}

pub fn Home.put_back(edit self, kind: Kind) {
  if edit @house is some(house) { house.pail.put_back(kind) }
}

// Only free play has dinners that don't come from the pail.
pub fn Home.serve(edit self, dinner: Dinner, middle: Column) {
  require @house is none

  @bin.serve(dinner, middle)
}

pub fn Home.serve_caddy(edit self, middle: Column) {
  edit house = @house else panic("only a house has a pail")
  if @bin.refusal(house.pail.caddy.size) is some(refusal) { fail refusal }
  @bin.add_layer(house.pail.take_caddy(), middle)
}

pub fn Home.harvest(edit self) {
  require @bin.can_harvest()

  _ = @bin.harvest()
  edit house = @house else return
  if house.win is none and garden.winning_jars(@bin.jars) is some(jars) {
    house.win = Score(jars, house.pail.thrown_out.size * handful)
  }
}
