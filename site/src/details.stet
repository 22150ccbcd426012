// What the inspector says about one pocket, or one dinner.
import ./account { Account, Form }
import ./climate { Cure }
import ./cures { TuckIn }
import ./dinner { mass_from }
import ./game
import ./grid { Spot, columns }
import ./inspection
import ./picture/colors { meal_hue }
import ./readings { Hazards, Reading }
import ./scrap { gram }
import ./words

pub view PocketDetails(spot: Spot) {
  if not game.survey.span.has(spot) { return }

  climate = game.survey.climate(spot)
  here = game.bin.residents.filter(resident => resident.spot == spot)
  worms = here.count(resident => resident.is_worm())

  <h3>
    "Layer of {words.date(game.bin.layers[spot.layer].day)}, pocket {spot.column + 1} of {columns}"
  </h3>
  <p class="occupants"><b>{words.residents(worms, here.size - worms)}</b></p>
  <dl class="readings">
    <Hazards climate={climate}/>
    <Reading label="Damp" text="{climate.moisture}%"/>
    <Reading label="Food" text="{climate.food}%"/>
    <Reading
      label="Comfort"
      text={if climate.is_safe() { "{climate.comfort() / 10}%" } else { "none" }}
      is_bad={not climate.is_safe()}
    />
  </dl>
  for cure in Cure.all {
    if climate.needs(cure) { <TuckIn cure={cure} spot={spot}/> }
  }
  <ul class="contents" aria-label="What's in it">
    for (meal, mass) in game.survey.pocket(spot).by_meal() key meal {
      if mass >= gram / 2 {
        <li>
          <span class="swatch" style.background-color="hsl({meal_hue(meal)} 55% 58%)"></span>
          <span>{game.bin.meals[meal].name}</span>" "
          <b>{words.grams(mass)}</b>
        </li>
      }
    }
  </ul>
}

// The dinners of a layer that mixes several, any of which can be followed.
pub view LayerMeals(layer: Size, chosen: Size) {
  serving = game.bin.layers.get(layer) else return

  if serving.meals.size == 1 { return }

  <h3>"The layer of {words.date(serving.day)} has scraps from"</h3>
  <div class="meals" role="group" aria-label="The layer's dinners">
    for number in serving.meals {
      meal = game.bin.meals[number]
      <button
        class="small"
        aria-pressed={number == chosen}
        on.click={inspection.follow(number, layer)}
      >
        <span class="swatch" style.background-color="hsl({meal_hue(number)} 55% 58%)"></span>
        "{meal.name}, {words.date(meal.day)}"
      </button>
    }
  </div>
}

pub view MealDetails(number: Size) {
  meal = game.bin.meals.get(number) else return
  account = Account(game.bin.fate_of(number))

  <h3>"{meal.name}, {words.date(meal.day)}"</h3>
  <p>
    "Sparks show where it has got to. Its "
    <b>"{account.total()} g"</b>
    if game.house is none {
      ", with the bedding, is now:"
    } else {
      " served, with any bedding, is now:"
    }
  </p>
  <AccountBar account={account}/>
  <ul class="contents" aria-label="What it has become">
    for form in Form.all {
      <li>
        <span class="swatch" style.background-color={form.color}></span>
        <span>{form.label}</span>" "
        <b>"{account.grams(form)} g"</b>
      </li>
    }
  </ul>
  if game.house is some(house) {
    (waiting, lost) =
      (mass_from(number, house.pail.waiting), mass_from(number, house.pail.thrown_out))
    if waiting + lost > 0 {
      <p class="unserved">
        "Of the rest, {words.grams(waiting)} is in the pail, and {words.grams(lost)} was thrown out."
      </p>
    }
  }
}

pub view AccountBar(account: Account) {
  <span class="bar" aria-hidden="true">
    for form in Form.all {
      <span style.flex-grow={account.grams(form)} style.background-color={form.color}></span>
    }
  </span>
}
