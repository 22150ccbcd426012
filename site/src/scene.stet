// The bin as it's seen through the glass, with a dated tag on each layer.
import browser
import ./game
import ./picture/cabinet
import ./picture/colors { meal_hue }
import ./picture/pen { Pen }
import ./picture/soil
import ./picture/strata { Strata }
import ./words

// The canvases have this many pixels for each unit of the picture, which keeps them sharp.
const resolution = 2.0

live layout = Strata(game.survey)

fn wipe(pen: Pen) {
  pen.set_transform(resolution, 0, 0, resolution, 0, 0)
  pen.clear_rect(0, 0, strata.width, strata.height)
}

fn paint_backdrop(pen: Pen, shown: Strata) {
  wipe(pen)
  cabinet.draw_back(pen, shown)
  pen.save()
  pen.begin_path()
  pen.rect(strata.glass_left, 0, strata.glass_width, strata.ground)
  pen.clip()
  soil.draw_soil(pen, shown, game.survey)
  pen.restore()
  cabinet.draw_front(pen, shown)
}

pub view Scene() {
  <div class="scene">
    <canvas
      id="soil"
      width={strata.width * resolution}
      height={strata.height * resolution}
      role="img"
      aria-label="The worm bin"
      on.mount={paint_backdrop(element.get_context("2d") else return, @layout)}
    ></canvas>
    for layer in reverse game.bin.floor..game.bin.meals.size { <Tag layer={layer}/> }
  </div>
}

view Tag(layer: Size) {
  meal = game.bin.meals.get(layer) else return

  <button
    class="tag plain"
    style.top="{100.0 * @layout.tag_y(layer) / strata.height}%"
    style.--hue={meal_hue(layer)}
  >
    <b>{words.date(meal.day)}</b>
    " "
    <span>{meal.name}</span>
  </button>
}
