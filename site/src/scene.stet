// The bin as it's seen through the glass, with a dated tag on each layer.
import browser
import ./game
import ./grid { Column }
import ./inspection
import ./painter
import ./picture/colors { layer_hue, meal_hue }
import ./picture/strata { Point }
import ./plan
import ./words

// The event is in pixels on the screen, and the picture may be drawn at any size.
fn point_of(event: PointerEvent) -> Point {
  Point { x: event.x * strata.width / event.width, y: event.y * strata.height / event.height }
}

fn is_over_bin(point: Point) -> Bool {
  point.x <= strata.glass_right and point.y < painter.layout.surface().y_at(point.x)
}

fn pick(point: Point) {
  if painter.layout.spot_at(point) is some(spot) { inspection.toggle(:pocket(spot)) }
}

fn press_key(event: KeyEvent) {
  match event.key {
    "ArrowLeft" => inspection.step(-1, 0)
    "ArrowRight" => inspection.step(1, 0)
    "ArrowUp" => inspection.step(0, 1)
    "ArrowDown" => inspection.step(0, -1)
    "Escape" => inspection.clear()
    else => return
  }

  event.prevent_default()
}

pub view Scene() {
  // While the caddy is being dragged, this is where it was picked up.
  var dragged_from: Column? = none

  fn press(point: Point) {
    @dragged_from = if is_over_bin(point) { plan.middle } else { none }
    drag(point)
  }

  fn release(point: Point) {
    if @dragged_from is none { pick(point) }
    @dragged_from = none
  }

  fn drag(point: Point) {
    if @dragged_from is not none { plan.aim(strata.column_at(point.x)) }
  }

  // The browser cancels a touch that turns out to be a scroll.
  fn cancel() {
    if @dragged_from.take() is some(column) { plan.aim(column) }
  }

  <div class="scene">
    <canvas id="soil" aria-hidden="true"></canvas>
    <canvas
      id="life"
      role="application"
      aria-label="The worm bin. Use the arrow keys to look at its pockets."
      tabindex="0"
      on.keydown={press_key(event)}
      on.pointerdown={if event.button == 0 { press(point_of(event)) }}
      on.pointermove={drag(point_of(event))}
      on.pointerup={if event.button == 0 { release(point_of(event)) }}
      on.pointercancel={cancel()}
      on.mount={await painter.animate(element)}
    ></canvas>
    for layer in reverse game.bin.floor..game.bin.layers.size { <Tag layer={layer}/> }
  </div>
}

// A tag's edge has a stripe for each of its layer's dinners.
view Tag(layer: Size) {
  serving = game.bin.layers.get(layer) else return

  <button
    class="tag plain"
    aria-pressed={inspection.is_tag_picked(layer)}
    on.click={inspection.toggle_tag(layer)}
    style.top="{100.0 * painter.layout.tag_y(layer) / strata.height}%"
    style.--hue={layer_hue(serving)}
  >
    <span class="edge">
      for meal in serving.meals { <span style.--hue={meal_hue(meal)}></span> }
    </span>
    <b>{words.date(serving.day)}</b>
    " "
    <span class="name">
      if serving.meals is [only] {
        {game.bin.meals[only].name}
      } else {
        "{serving.meals.size} dinners"
      }
    </span>
  </button>
}
