// Keeps the two canvases up to date. The soil is only repainted when it changes, and the worms
// are painted over it on every frame.
import browser
import ./game
import ./picture/cabinet
import ./picture/crawler { Crawler }
import ./picture/life
import ./picture/pen { Pen }
import ./picture/soil
import ./picture/strata { Strata }

// The canvases have this many pixels for each unit of the picture, which keeps them sharp.
pub const resolution = 2.0

pub live layout = Strata(game.survey)

pub fn animate(front_canvas: HTMLCanvasElement) {
  front = front_canvas.get_context("2d") else return
  back = document.element("canvas#soil").get_context("2d") else return
  var shown = @layout, crawlers = Map<Int, Crawler>()
  paint_back(back, shown)
  var last_frame = await Window.next_frame()
  loop {
    now = await Window.next_frame()
    seconds = min(now - last_frame, 100.0) / 1000.0
    last_frame = now
    is_calm = Window.matches_media("(prefers-reduced-motion: reduce)")
    if shown != @layout {
      is_near = shown.distance_to(@layout) < 2.5
      shown = if is_calm or is_near { @layout } else { shown.toward(@layout, 7.0 * seconds) }
      paint_back(back, shown)
    }

    if is_calm { crawlers.clear() }
    move_worms(edit crawlers, shown, now / 1000.0, seconds)
    paint_front(front, shown, crawlers)
  }
}

fn move_worms(edit crawlers: Map<Int, Crawler>, shown: Strata, clock: F64, seconds: F64) {
  var moved = Map<Int, Crawler>()
  for worm in game.bin.residents {
    if not worm.is_worm() { continue }
    if crawlers.swap_remove(worm.id) is some(known) {
      moved.get_or_insert(worm.id, known).crawl(worm, shown, clock, seconds)
    } else {
      moved[worm.id] = Crawler(worm, shown)
    }
  }

  crawlers = moved
}

fn wipe(pen: Pen) {
  pen.set_transform(resolution, 0, 0, resolution, 0, 0)
  pen.clear_rect(0, 0, strata.width, strata.height)
}

fn behind_glass(pen: Pen, shown: Strata, draw: fn()) {
  pen.save()
  pen.begin_path()
  for tray in shown.trays {
    pen.rect(strata.glass_left, tray.top, strata.glass_width, tray.bottom - tray.top)
  }

  pen.clip()
  draw()
  pen.restore()
}

fn paint_back(pen: Pen, shown: Strata) {
  wipe(pen)
  cabinet.draw_back(pen, shown)
  behind_glass(pen, shown, () => soil.draw_soil(pen, shown, game.survey))
  cabinet.draw_front(pen, shown)
}

fn paint_front(pen: Pen, shown: Strata, crawlers: Map<Int, Crawler>) {
  wipe(pen)
  behind_glass(pen, shown, () => life.draw_residents(pen, shown, game.bin.residents, crawlers))
}
