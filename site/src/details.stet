// What the inspector says about one pocket, or one dinner.
import ./account { Account, Form }
import ./game
import ./grid { Spot, columns }
import ./picture/colors { meal_hue }
import ./readings { Hazards, Reading }
import ./scrap { gram }
import ./words

pub view PocketDetails(spot: Spot) {
  if not game.survey.span.has(spot) { return }

  climate = game.survey.climate(spot)
  here = game.bin.residents.filter(resident => resident.spot == spot)
  worms = here.count(resident => resident.is_worm())

  <h3>
    "Layer of {words.date(game.bin.layers[spot.layer].day)}, pocket {spot.column + 1} of {columns}"
  </h3>
  <p class="occupants"><b>{words.residents(worms, here.size - worms)}</b></p>
  <dl class="readings">
    <Hazards climate={climate}/>
    <Reading label="Damp" text="{climate.moisture}%"/>
    <Reading label="Food" text="{climate.food}%"/>
    <Reading
      label="Comfort"
      text={if climate.is_safe() { "{climate.comfort() / 10}%" } else { "none" }}
      is_bad={not climate.is_safe()}
    />
  </dl>
  <ul class="contents" aria-label="What's in it">
    for (meal, mass) in game.survey.pocket(spot).by_meal() key meal {
      if mass >= gram / 2 {
        <li>
          <span class="swatch" style.background-color="hsl({meal_hue(meal)} 55% 58%)"></span>
          <span>{game.bin.meals[meal].name}</span>" "
          <b>{words.grams(mass)}</b>
        </li>
      }
    }
  </ul>
}

pub view MealDetails(number: Size) {
  meal = game.bin.meals.get(number) else return
  account = Account(game.bin.fate_of(number))

  <h3>"{meal.name}, {words.date(meal.day)}"</h3>
  <p>
    "Sparks show where it has got to. Its "
    <b>"{account.total()} g"</b>
    ", with the bedding, is now:"
  </p>
  <AccountBar account={account}/>
  <ul class="contents" aria-label="What it has become">
    for form in Form.all {
      <li>
        <span class="swatch" style.background-color={form.color}></span>
        <span>{form.label}</span>" "
        <b>"{account.grams(form)} g"</b>
      </li>
    }
  </ul>
}

pub view AccountBar(account: Account) {
  <span class="bar" aria-hidden="true">
    for form in Form.all {
      <span style.flex-grow={account.grams(form)} style.background-color={form.color}></span>
    }
  </span>
}
