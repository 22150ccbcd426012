// A jar of harvested compost, and its label.
import widgets/dialog
import ./game
import ./garden
import ./harvest { Harvest }
import ./label { Line }
import ./picture/colors { meal_hue }
import ./scrap { gram }
import ./tomato { Tomato }
import ./words

// A jar looks full with this much in it.
const capacity = 1100 * gram

// Each dinner's compost is a stripe, with the oldest at the bottom.
pub view Jar(harvest: Harvest) {
  live whole = F64(max(capacity, harvest.compost()))

  <span class="jar" aria-hidden="true">
    <span class="glass">
      for share in harvest.shares key share.meal {
        <span
          class="stripe"
          style.height="{100.0 * F64(share.compost) / @whole}%"
          style.--hue={meal_hue(share.meal)}
        ></span>
      }
    </span>
    <span class="sticker">
      <b>{words.date(harvest.day)}</b>
      {words.grams(harvest.compost())}
      <Stars count={harvest.stars()}/>
    </span>
  </span>
}

view Stars(count: Size) {
  <span class="stars" role="img" aria-label="{count} of 3 stars">
    "{"★".repeat(count)}{"☆".repeat(3 - count)}"
  </span>
}

// `number` is the jar's place on the shelf, from 0.
pub view JarLabel(number: Size, on.close) {
  // Another tab may start over, and a later jar may then take this one's place.
  task close_when_gone {
    run while number >= game.bin.jars.size

    on.close()
  }

  harvest = game.bin.jars.get(number) else return

  is_winner = garden.winning_jars(game.bin.jars)?.size == number + 1

  <dialog.Dialog class="label" aria-label="Jar {number + 1}" on.close={on.close()}>
    <div class="sheet">
      <div class="portrait">
        if is_winner { <div class="plant"><Tomato growth={1.0}/></div> }
        <Jar harvest={harvest}/>
      </div>
      <div class="words">
        <h2>"Jar {number + 1}: {words.grams(harvest.compost())} of compost"</h2>
        <p class="census">
          <Stars count={harvest.stars()}/>
          " Harvested on {words.date(harvest.day)}, with "
          <b>{words.residents(harvest.worms, harvest.cocoons)}</b>
          " still in the tray, and {words.grams(harvest.unfinished)} of scraps unfinished."
        </p>
        if is_winner {
          <p class="verdict good">
            {garden.victory(game.bin.jars[..number + 1], thrown_out: game.win?.thrown_out)}
          </p>
        }
        <h3>"Made from"</h3>
        <ul>
          for line in label.lines(harvest) key line.share.meal {
            <Ingredient line={line}/>
          }
        </ul>
        <button class="primary" on.click={on.close()}>"Put it on the shelf"</button>
      </div>
    </div>
  </dialog.Dialog>
}

view Ingredient(line: Line) {
  meal = game.bin.meals.get(line.share.meal) else return

  <li style.--hue={meal_hue(line.share.meal)}>
    <span class="name">"{meal.name} " <small>{words.date(meal.day)}</small></span>
    " "
    <span class="weight">{line.weight()}</span>
  </li>
}
