// Tonight's dinner, while the player is still making it up.
import json { Json }
import storage
import ./clock
import ./dinner { Dinner, most_handfuls }
import ./forecast
import ./game
import ./grid { Column }
import ./kinds { Kind }
import ./menu

// `recipe` is the dinner on the menu that the caddy was last filled from.
data Plan is Json { recipe: Size, draft: Dinner, middle: Column }

// The plan as this tab last served it, until another tab changes the plan.
var as_last_served: Plan? = none

live saved = storage.slot(
  "worm-dinner",
  Plan { recipe: 0, draft: menu.dinners[0], middle: 2 },
  on.outside_change: @as_last_served = none,
)

pub live current = @saved.value
pub live recipe = @current.recipe
pub live middle = @current.middle

// A house's caddy is saved with its pail, so that the two always agree.
pub live draft = match game.house {
  some(house) => Dinner { name: "", caddy: house.pail.caddy }
  none => @current.draft
}

// The picture watches these, to show a dinner falling into the bin.
pub var servings = 0
pub var last_served = menu.dinners[0]

pub live refusal = game.bin.refusal(@draft.caddy.size)

// The name is left out, so that typing it doesn't run the forecast again at each key.
live scraps = Dinner { name: "", caddy: @draft.caddy }

// Working this out takes too long to do at every tick, so it waits until time stands still.
pub live outlook = if clock.is_running {
  none
} else if game.house is none {
  forecast.foresee(game.bin, @scraps, @middle)
} else {
  forecast.foresee_caddy(game.home, @middle)
}

pub fn can_add(kind: Kind) -> Bool {
  game.house?.pail.can_pick(kind) else (@draft.caddy.size < most_handfuls)
}

pub fn choose_recipe(index: Size) {
  @saved.change(plan => {
    plan.recipe = index % menu.dinners.size
    plan.draft = menu.dinners[plan.recipe]
  })
}

pub fn rename(name: Str) { @saved.change(plan => plan.draft.name = name) }

pub fn add_handful(kind: Kind) {
  if game.house is not none { return game.pick(kind) }
  @saved.change(plan => if plan.draft.caddy.size < most_handfuls { plan.draft.caddy.push(kind) })
}

pub fn remove_handful(kind: Kind) {
  if game.house is not none { return game.put_back(kind) }
  @saved.change(plan => {
    if plan.draft.caddy.find(kind) is some(index) { _ = plan.draft.caddy.remove(index) }
  })
}

pub fn aim(column: Column) { @saved.change(plan => plan.middle = column) }

pub fn serve() {
  if @refusal is not none { return }
  name = if @draft.name.is_blank() { "Leftovers" } else { @draft.name.trim() }
  dinner = Dinner { ..@draft, name }
  if not game.serve(dinner, @middle) { return }
  @last_served = dinner
  @servings += 1
  @as_last_served = @current
  if game.house is none { choose_recipe(@recipe + 1) }
}

// This is for when another tab has saved over a serving. A house's caddy isn't in the plan, and
// comes back with the bin.
pub fn take_back_last_dinner() {
  // This tab may not have heard yet that another has changed the plan.
  @saved.read_again()
  if @as_last_served.take() is some(plan) { @saved.set(plan) }
}
