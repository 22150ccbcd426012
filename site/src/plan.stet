// Tonight's dinner, while the player is still making it up.
import json { Json }
import storage
import ./caddy as caddies { Caddy }
import ./clock
import ./dinner { Dinner }
import ./forecast
import ./game
import ./grid { Column }
import ./kinds { Kind }
import ./menu

// `recipe` is the dinner on the menu that the caddy was last filled from.
data Plan is Json { recipe: Size, draft: Dinner, middle: Column }

// The plan as this tab last served it, until another tab changes the plan.
var as_last_served: Plan? = none

live saved = storage.slot(
  "worm-dinner",
  Plan { recipe: 0, draft: menu.dinners[0], middle: 2 },
  on.outside_change: @as_last_served = none,
)

pub live current = @saved.value
pub live recipe = @current.recipe
pub live middle = @current.middle
pub live name = @current.draft.name
pub live caddy = Caddy(game.house, @current.draft)

// The picture watches these, to show a dinner falling into the bin.
pub var servings = 0
pub var last_served: List<Kind> = []

pub live refusal = game.bin.refusal(@caddy.handfuls.size)

// The name is left out, so that typing it doesn't run the forecast again at each key.
live unnamed_caddy = Caddy(game.house, Dinner { ..@current.draft, name: "" })

// Working this out takes too long to do at every tick, so it waits until time stands still.
pub live outlook = if clock.is_running {
  none
} else {
  forecast.foresee(game.home, @unnamed_caddy, @middle)
}

pub fn choose_recipe(index: Size) {
  @saved.change(plan => {
    plan.recipe = index % menu.dinners.size
    plan.draft = menu.dinners[plan.recipe]
  })
}

pub fn rename(name: Str) { @saved.change(plan => plan.draft.name = name) }

pub fn aim(column: Column) { @saved.change(plan => plan.middle = column) }

// A house's caddy is saved with its pail, so that the two always agree. So changing it is one of
// the game's moves, and leaves the plan's menu and draft alone.
live is_from_pail = @caddy.source is :pail

pub fn pick(kind: Kind) {
  if @is_from_pail { return game.pick(kind) }
  @saved.change(plan => if dinner.has_room(plan.draft.caddy) { plan.draft.caddy.push(kind) })
}

pub fn put_back(kind: Kind) {
  if @is_from_pail { return game.put_back(kind) }
  @saved.change(plan => dinner.put_back(edit plan.draft.caddy, kind))
}

pub fn serve() {
  served = copy @caddy
  if @refusal is not none or not game.serve(served, @middle) { return }
  @last_served = served.handfuls
  @servings += 1
  @as_last_served = @current
  if not @is_from_pail { choose_recipe(@recipe + 1) }
}

// This is for when another tab has saved over a serving. A house's caddy isn't in the plan, and
// comes back with the bin.
pub fn take_back_last_dinner() {
  // This tab may not have heard yet that another has changed the plan.
  @saved.read_again()
  if @as_last_served.take() is some(plan) { @saved.set(plan) }
}
