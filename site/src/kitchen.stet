// The panel in which the player makes up a dinner and serves it.
import browser
import icons { Icon }
import ./bin { Refusal }
import ./climate { Trouble }
import ./dinner { handful }
import ./game
import ./grid { columns }
import ./household { Household }
import ./kinds { Kind }
import ./menu
import ./new_bin
import ./pail
import ./picture/pieces { draw_piece }
import ./picture/strata { Point }
import ./plan
import ./readings { Hazards }
import ./words

table character(kind: Kind) -> Str {
  :peelings => "steady and mild"
  :greens   => "quick and warm"
  :melon    => "best lure, but smothers"
  :citrus   => "slow and sour"
  :bread    => "heats up fast"
  :coffee   => "tempting, but hot"
  :eggshell => "cancels acid"
  :paper    => "lets air in, slow"
}

table explain(refusal: Refusal, is_pail_empty: Bool) -> Str {
  :empty_caddy | true  => "The pail is empty until the next dinner is cooked."
  :empty_caddy | false => "The caddy is empty. Add a handful of something."
  :already_fed | _     => "The worms have had today's dinner."
  :full        | _     => "All three trays are full. Harvest the bottom one to make room."
}

fn listed(troubles: [Trouble]) -> Text { words.listed(troubles.map(trouble => "{trouble.name}")) }

// On a phone the bin is above the kitchen, and nobody should miss their dinner going in.
fn submit() {
  plan.serve()
  if Window.matches_media("(width < 720px)") { Window.scroll_to("stage") }
}

pub view Kitchen() {
  live title = if game.house is none { "Tonight's dinner" } else { "Keeping house" }
  live unit = if game.house is none { "more dinner" } else { "more serving" }

  // In a form, Enter in any field would serve.
  <section class="panel kitchen" aria-label={@title}>
    <h2>{@title}</h2>
    <p class="room-left">
      "The bin has room for " <b>{game.bin.room().with_noun(@unit, "{@unit}s")}</b> "."
    </p>
    if game.house is some(house) { <Household house={house}/> } else { <FreePlay/> }
    <h3 id="handfuls">"Scraps, in handfuls of {words.grams(handful)}"</h3>
    <ul class="caddy" aria-labelledby="handfuls">
      for kind in Kind.all { <Handfuls kind={kind}/> }
    </ul>
    <label class="aim">
      "Where to heap it"
      <input type="range" min="0" max={columns - 1} value={plan.middle} on.input={plan.aim(value)}/>
    </label>
    <Outlook/>
    <button class="primary" disabled={plan.refusal is not none} on.click={submit()}>
      <Icon name={icons.utensils}/>
      "Serve {words.grams(plan.caddy.mass())}"
    </button>
  </section>
}

view FreePlay() {
  <p class="offer">
    <span>"In free play, scraps are endless. Want more to plan?"</span>
    <button class="small" on.click={new_bin.open()}>"Keep house"</button>
  </p>
  <div class="naming">
    <label>
      "From the menu"
      <select value={plan.recipe} on.change={plan.choose_recipe(value)}>
        for index, recipe in menu.dinners key index {
          <option value={index}>{recipe.name}</option>
        }
      </select>
    </label>
    <label>
      "Label it as"
      <input
        maxlength="40"
        placeholder="Leftovers"
        value={plan.name}
        on.input={plan.rename(value)}
      />
    </label>
  </div>
}

view Outlook() {
  <div class="outlook">
    if plan.refusal is some(refusal) {
      <p class="verdict">{explain(refusal, game.home.is_pail_empty())}</p>
    } else if plan.outlook is some(ahead) {
      troubles = ahead.worst.troubles()
      is_all_clear = ahead.is_all_clear()
      <h3>"Forecast, at its worst"</h3>
      <dl class="readings"><Hazards climate={ahead.worst}/></dl>
      <p class="verdict" class.bad={not is_all_clear} class.good={is_all_clear} role="status">
        if troubles.first() is some(first) {
          <b>"This would turn {listed(troubles)}."</b>
          " {first.prevention}"
        } else if not is_all_clear {
          <b>"This would turn the scraps below it {listed(ahead.below)}."</b>
          " Heap it elsewhere, or wait a few days."
        } else {
          "This layer would stay cool, sweet and airy."
        }
      </p>
    } else {
      <p class="verdict">"Time is passing. Pause to see this dinner's forecast."</p>
    }
  </div>
}

view Handfuls(kind: Kind) {
  live count = plan.caddy.count(kind)
  live in_pail = game.house.map(house => pail.of_kind(house.pail.waiting, kind))

  <li class.none={(@in_pail else @count) == 0}>
    <canvas
      width="64"
      height="56"
      aria-hidden="true"
      on.mount={draw_sample(element, kind)}
    ></canvas>
    <span class="kind"><b>{kind.label}</b> " " <small>{character(kind)}</small></span>
    <button
      class="icon small ghost"
      aria-label="Less {kind.name}"
      disabled={@count == 0}
      on.click={plan.put_back(kind)}
    >
      <Icon name={icons.minus}/>
    </button>
    <span class="handfuls">
      {@count}
      if @in_pail is some(in_pail) { <small>" of {in_pail}"</small> }
    </span>
    <button
      class="icon small ghost"
      aria-label="More {kind.name}"
      disabled={not plan.caddy.on_offer.has(kind)}
      on.click={plan.pick(kind)}
    >
      <Icon name={icons.plus}/>
    </button>
  </li>
}

// Each row shows a piece as it looks in the bin, so the list is also the picture's key.
fn draw_sample(canvas: HTMLCanvasElement, kind: Kind) {
  pen = canvas.get_context("2d") else return
  draw_piece(pen, kind, Point { x: 32.0, y: 28.0 }, -0.35, 1.9, 0.0)
}
