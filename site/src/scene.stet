// The bin as it's seen through the glass, with a dated tag on each layer.
import browser
import ./game
import ./painter { resolution }
import ./picture/colors { meal_hue }
import ./picture/strata
import ./words

pub view Scene() {
  <div class="scene">
    <canvas
      id="soil"
      width={strata.width * resolution}
      height={strata.height * resolution}
      aria-hidden="true"
    ></canvas>
    <canvas
      id="life"
      width={strata.width * resolution}
      height={strata.height * resolution}
      role="img"
      aria-label="The worm bin"
      on.mount={await painter.animate(element)}
    ></canvas>
    for layer in reverse game.bin.floor..game.bin.meals.size { <Tag layer={layer}/> }
  </div>
}

view Tag(layer: Size) {
  meal = game.bin.meals.get(layer) else return

  <button
    class="tag plain"
    style.top="{100.0 * painter.layout.tag_y(layer) / strata.height}%"
    style.--hue={meal_hue(layer)}
  >
    <b>{words.date(meal.day)}</b>
    " "
    <span>{meal.name}</span>
  </button>
}
