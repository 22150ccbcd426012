// Starting a new bin, and picking which game it's for.
import widgets/dialog
import ./bests
import ./clock
import ./game
import ./inspection
import ./menu { Recipe }
import ./pail
import ./plan
import ./words

var is_open = false

pub fn open() {
  clock.pause()
  @is_open = true
}

action start_over(first: Recipe?) {
  skip if running

  @is_open = false
  chosen = match first {
    some(recipe) => "You'll keep house, with {menu.dinners[recipe].name} first."
    none => "You'll be in free play."
  }

  if await dialog.confirm(
    "Start a new bin?",
    detail: "This bin, its worms and its jars will be gone for good. {chosen}",
    accept: "Start over",
    is_destructive: true,
  ) {
    game.start_over(first)
    plan.choose_recipe(0)
    inspection.clear()
  }
}

pub view GamePicker() {
  if not @is_open { return }

  <dialog.Dialog class="picker" aria-label="Pick a game" on.close={@is_open = false}>
    <h2>"Keep house"</h2>
    <p>
      "A dinner is cooked every third day, and its scraps wait in a pail of {pail.capacity} handfuls. "
      "Serve them before it overflows. Which dinner comes first?"
    </p>
    <div class="firsts">
      for first in 0..menu.dinners.size { <First first={first}/> }
    </div>
    <div class="choices">
      <span>"Or start again in " <button on.click={start_over(none)}>"Free play"</button></span>
      <button class="ghost" on.click={@is_open = false}>"Close"</button>
    </div>
  </dialog.Dialog>
}

view First(first: Recipe) {
  dinner = menu.dinners[first]

  <button class="first plain" on.click={start_over(first)}>
    <b>{dinner.name}</b>
    " "
    <small>{words.handfuls(dinner.caddy)}</small>
    " "
    if bests.all.by_first.get(first) is some(best) {
      <span class="best">
        "Best: {best.stars_missed.with_noun("star", "stars")} missed, {words.grams(best.thrown_out)} thrown out, {best.days.with_noun("day", "days")}"
      </span>
    } else {
      <span class="best none">"No win yet"</span>
    }
  </button>
}
