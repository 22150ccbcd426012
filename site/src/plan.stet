// Tonight's dinner, while the player is still making it up.
import ./dinner { Dinner, most_handfuls }
import ./game
import ./grid { Column }
import ./kinds { Kind }
import ./menu

// The dinner on the menu that the caddy was last filled from.
pub var recipe: Size = 0
pub var draft = menu.dinners[0]
pub var middle: Column = 2

// The picture watches these, to show a dinner falling into the bin.
pub var servings = 0
pub var last_served = menu.dinners[0]

pub live refusal = game.bin.refusal(@draft)
pub live is_caddy_full = @draft.caddy.size >= most_handfuls

pub fn choose_recipe(index: Size) {
  @recipe = index % menu.dinners.size
  @draft = menu.dinners[@recipe]
}

pub fn rename(name: Str) { @draft.name = name }

pub fn add_handful(kind: Kind) {
  if not @is_caddy_full { @draft.caddy.push(kind) }
}

pub fn remove_handful(kind: Kind) {
  if @draft.caddy.find(kind) is some(index) { _ = @draft.caddy.remove(index) }
}

pub fn aim(column: Column) { @middle = column }

pub fn serve() {
  if @refusal is not none { return }
  name = if @draft.name.is_blank() { "Leftovers" } else { @draft.name.trim() }
  game.serve(Dinner { ..@draft, name }, @middle)
  @last_served = @draft
  @servings += 1
  choose_recipe(@recipe + 1)
}
