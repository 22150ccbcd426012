import codec
import sha256
import ./bin { Layer, Refusal }
import ./helpers { free_play, new_house, pass_ticks, recipe_for, serve_handfuls }
import ./noise

// A house's meals come after the last keeper's six. These are the first two when the roast is
// first.
const first_meal = 6
const roast_meal = first_meal
const soup_meal = first_meal + 1

fn pail_of(home: Home) -> Pail { home.house?.pail else panic("this is free play") }

// A dinner's grams served, in the pail and thrown out.
fn grams_of(home: Home, meal: Size) -> (Int, Int, Int) {
  (
    home.bin.fate_of(meal).total() / 1000,
    50 * pail_of(home).waiting.count(item => item.meal == meal),
    50 * pail_of(home).thrown_out.count(item => item.meal == meal),
  )
}

fn wait_for_stop(edit home: Home) -> Int {
  home.tick()
  while not home.is_last_chance() { home.tick() }
  home.bin.ticks
}

fn night_of_march(date: Int) -> Int { (menu.opening_day + date - 2) * 4 + 3 }

test "both games open on the same bin, and keeping house has its first dinner in the pail" {
  (free, home) = (free_play(), new_house(menu.roast))
  expect free.bin == menu.opening() and free.house is none
  expect home.bin.scraps == free.bin.scraps and home.bin.residents == free.bin.residents
  expect pail_of(home).waiting.map(item => item.kind) == menu.roast.caddy
  expect grams_of(home, roast_meal) == (0, 600, 0) and pail_of(home).caddy == []
}

test "a caddy that isn't served shrinks with the overflow" {
  var home = new_house(menu.roast)
  expect wait_for_stop(edit home) == night_of_march(7) and pail_of(home).waiting.size == 19
  expect home.next_overflow() == List.filled(4, Handful { meal: roast_meal, kind: :peelings })
  for _ in 0..12 { home.pick(:peelings) }
  home.tick()
  expect pail_of(home).waiting.size == 20 and pail_of(home).caddy == List.filled(8, Kind.peelings)
  expect grams_of(home, roast_meal) == (0, 400, 200)
}

test "nine peelings make one layer of two dinners, and the older has the bedding" {
  var home = new_house(menu.roast)
  _ = wait_for_stop(edit home)
  serve_handfuls(edit home, List.filled(9, Kind.peelings))
  expect home.bin.layers[6..]
    == [Layer { day: menu.opening_day + 5, meals: [roast_meal, soup_meal] }]
  expect grams_of(home, roast_meal) == (398, 250, 0) and grams_of(home, soup_meal) == (100, 250, 0)
  home.tick()
  expect pail_of(home).waiting.size == 15 and pail_of(home).thrown_out == []
}

test "a serving that's refused leaves the pail and the caddy as they were" {
  var home = new_house(menu.roast)
  expect home.serve_caddy(2) fails Refusal.empty_caddy
  serve_handfuls(edit home, [:bread])
  home.pick(:coffee)
  before = copy home
  expect home.serve_caddy(2) fails Refusal.already_fed
  expect home == before
}

test "a full bin has no last chance" {
  var home = new_house(menu.roast)
  for _ in 0..6 {
    serve_handfuls(edit home, [:peelings])
    pass_ticks(edit home, 4)
  }

  expect home.bin.room() == 0 and pail_of(home).waiting.size == 18
  pass_ticks(edit home, 11)
  expect home.bin.ticks == night_of_march(10) and not home.is_last_chance()
  home.tick()
  expect grams_of(home, roast_meal) == (588, 0, 300)
}

test "a bin that was fed that day has no last chance, and one fed the day before has" {
  (date, is_offered) = each((6, true), (7, false))
  var home = new_house(menu.roast)
  pass_ticks(edit home, (date - 2) * 4)
  serve_handfuls(edit home, [:bread])
  pass_ticks(edit home, night_of_march(7) - home.bin.ticks)
  expect home.next_overflow().size == 3 and home.is_last_chance() == is_offered
}

test "a pail that's filled exactly loses nothing, and a dinner's peelings go before its melon" {
  var home = new_house(menu.fruit_salad)
  expect wait_for_stop(edit home) == night_of_march(7)
  expect pail_of(home).waiting.size == 20 and pail_of(home).thrown_out == []
  expect home.next_overflow().map(item => item.kind) == [Kind.peelings] + List.filled(6, Kind.melon)
}

const under_heap = Spot { layer: 6, column: 2 }

test "a cure is refused by a pocket without its trouble, or outside the bin" {
  (served, cure) = each(
    (menu.fruit_salad, Cure.eggshell),
    (menu.lemon_tart, Cure.paper),
    (menu.breakfast, Cure.paper),
    (menu.breakfast, Cure.eggshell),
  )
  var home = free_play()
  home.serve(served, 2)
  pass_ticks(edit home, 8)
  before = copy home
  expect not home.bin.survey().climate(under_heap).is_safe()
  for spot in [under_heap, Spot { layer: 6, column: 7 }, Spot { layer: 7, column: 2 }] {
    expect not home.tuck_in(cure, spot) and home == before
  }
}

test "a house's cure waits for a dinner that has some, and stays with that dinner" {
  var home = new_house(menu.fruit_salad)
  serve_handfuls(edit home, menu.fruit_salad.caddy)
  pass_ticks(edit home, 35)
  expect home.bin.needs(:paper, under_heap) and pail_of(home).waiting.size == 19
  before = copy home
  expect not home.tuck_in(:paper, under_heap) and home == before

  // The picnic of 11 Mar has one handful of paper.
  home.tick()
  (salad_meal, picnic_meal) = (first_meal, first_meal + 3)
  expect home.tuck_in(:paper, under_heap) and home.bin.layers == before.bin.layers
  expect grams_of(home, salad_meal) == (448, 0, 0) and grams_of(home, picnic_meal) == (50, 200, 0)
  expect json.decode<Home>(json.encode(home)) == home
}

fn counts_of(kinds: [Kind]) -> List<Int> {
  Kind.all.map(kind => Int(kinds.count(other => other == kind)))
}

// The rules again, with a row of counts for each dinner in place of a queue.
data Model {
  first: Recipe,
  pail: List<List<Int>> = [],
  served: List<Int> = [],
  thrown_out: List<Int> = [],
}

fn Model.new(first: Recipe) -> Model {
  var model = Model { first }
  model.cook()
  model
}

fn Model.has(self, kind: Kind) -> Int { @pail.sum(row => row[Int(kind)]) }

fn Model.cook(edit self) {
  dinner = menu.dinners[(@first + @pail.size) % 9]
  @pail.push(counts_of(dinner.caddy))
  @served.push(0)
  @thrown_out.push(0)
  for meal in 0..@pail.size {
    for kind in 0..8 {
      lost = (@pail.sum(row => row.sum()) - 20).clamp(0, @pail[meal][kind])
      @pail[meal][kind] -= lost
      @thrown_out[meal] += 50 * lost
    }
  }
}

fn Model.serve(edit self, take caddy: List<Int>) {
  var bedding = 48
  for meal in 0..@pail.size {
    for kind in 0..8 {
      taken = min(caddy[kind], @pail[meal][kind])
      caddy[kind] -= taken
      @pail[meal][kind] -= taken
      if taken > 0 { @served[meal] += 50 * taken + replace(edit bedding, 0) }
    }
  }
}

// Returns false if the pail has none.
fn Model.tuck_in(edit self, kind: Kind) -> Bool {
  meal = @pail.find_where(row => row[Int(kind)] > 0) else return false
  @pail[meal][Int(kind)] -= 1
  @served[meal] += 50
  true
}

// Takes both through the game's tick of this number, after harvesting a bin that's full. Each
// twelfth brings a dinner, and then the game is saved and read back.
fn tick_and_compare(edit home: Home, edit model: Model, tick: Int) {
  if home.bin.room() == 0 { home.harvest() }
  home.tick()
  if tick % 12 == 0 {
    model.cook()
    home = json.decode<Home>(json.encode(home))
  }

  expect home.bin.meals.size == first_meal + model.pail.size
  for index, row in model.pail {
    expect grams_of(home, first_meal + index)
      == (model.served[index], 50 * row.sum(), model.thrown_out[index])
  }
}

test "with every cure tried on every pocket, each dinner's grams are where the model has them" {
  set_time_limit(120s)
  first = recipe_for(each(menu.picnic, menu.omelette, menu.lemon_tart))
  var home = start(first), model = Model(first), tucked = Set<Kind>()
  for tick in 1..=240 {
    // Holding the cures back, and heaping the rest against a wall, makes for bad pockets.
    caddy =
      pail_of(home).waiting.map(item => item.kind).filter(kind => kind is not :paper | :eggshell)
    if tick % 24 == 1 and home.bin.refusal(caddy.size) is none {
      for kind in caddy { home.pick(kind) }
      model.serve(counts_of(pail_of(home).caddy))
      home.serve_caddy(0)
    }

    for spot in if tick % 6 == 0 {
      home.bin.span().spots().filter(spot => spot.column < 2)
    } else {
      []
    } {
      for cure in Cure.all {
        climate = home.bin.survey().climate(spot)
        is_bad = if cure == :paper { climate.air < 35 } else { climate.ph <= 55 }
        is_tucked = is_bad and model.tuck_in(cure.kind)
        expect home.tuck_in(cure, spot) == is_tucked
        if is_tucked { tucked.add(cure.kind) }
      }
    }

    tick_and_compare(edit home, edit model, tick)
  }

  expect tucked.size == 2 and model.thrown_out.sum() > 0
}

test "over two months of odd moves, every dinner's grams are where a plain model has them" {
  set_time_limit(120s)
  first: Recipe = each(0..9)
  var home = start(first), model = Model(first), caddy = List.filled(8, 0)
  for tick in 1..=240 {
    for salt in 0..noise.roll(tick, first, 2 + first) {
      kind = Kind.all[noise.roll(tick, 100 + salt, 8)]
      home.pick(kind)
      if caddy.sum() < 16 {
        caddy[Int(kind)] = min(caddy[Int(kind)] + 1, model.has(kind))
      }
    }

    if noise.roll(tick, 50 + first, 16) == 0 and home.bin.refusal(caddy.sum()) is none {
      home.serve_caddy(tick % 8)
      model.serve(replace(edit caddy, List.filled(8, 0)))
    }

    tick_and_compare(edit home, edit model, tick)
    caddy = Kind.all.map(kind => min(caddy[Int(kind)], model.has(kind)))
    expect counts_of(pail_of(home).caddy) == caddy
  }

  expect model.thrown_out.sum() > 0 and home.bin.jars.size > 0
}

test "a later jar doesn't change the win, though more has been thrown out" {
  var home = helpers.house_nearly_won(menu.roast)
  expect home.house?.win is none
  home.harvest()
  won = Score { stars_missed: 3, thrown_out: 700_000, days: 85 }
  expect home.house?.win == won and pail_of(home).thrown_out.size == 14
  pass_ticks(edit home, 60)
  home.harvest()
  expect home.house?.win == won and pail_of(home).thrown_out.size > 14
}

test "a save is refused if a handful is missing, in two places or under the wrong dinner" {
  var home = new_house(menu.roast)
  serve_handfuls(edit home, [:bread])
  honest = json.encode(home)
  (bread, peel) = (`{"meal":6,"kind":"bread"}`, `{"meal":6,"kind":"peelings"}`)
  forged = each(
    honest.replace("\"waiting\":[{peel},", `"waiting":[`),
    honest.replace(`"thrown_out":[]`, "\"thrown_out\":[{bread}]"),
    honest.replace("\"waiting\":[{peel}", `"waiting":[{"meal":5,"kind":"peelings"}`),
    honest.replace(`"caddy":[]`, `"caddy":["bread"]`),
  )
  expect json.try_decode<Home>(honest) == home and json.try_decode<Home>(forged) is none
}

// The digest was taken before there were cures. It covers the whole save.
test "a house with nothing tucked in gives the same bin, pail and jars as it always has" {
  var home = helpers.house_nearly_won(menu.fruit_salad)
  home.harvest()
  expect codec.hex(sha256.sha256(json.encode(home))[..8]) == "2759d29d3ebff6cb"
}
