// Keeps the two canvases up to date. The soil is only repainted when it changes, and whatever moves
// is painted over it on every frame.
import browser
import math { pi }
import ./game
import ./inspection { Subject }
import ./picture/cabinet
import ./picture/caddy
import ./picture/crawler { Crawler }
import ./picture/highlight
import ./picture/lens { Lens }
import ./picture/life
import ./picture/pen { Pen }
import ./picture/soil
import ./picture/strata { Strata, between, middle_of }
import ./picture/trouble
import ./plan

pub live layout = Strata(game.survey)

// The picture trails a little behind the game, so that things glide to their places. Times are in
// seconds.
data Frame {
  strata: Strata,
  caddy_x: F64,
  crawlers: Map<Int, Crawler> = Map(),
  clock: F64 = 0.0,
  servings: Int = 0,
  since_serving: F64 = caddy.fall_seconds,
}

// The soil is repainted when any of this changes.
data Backdrop { strata: Strata, lens: Lens?, subject: Subject?, pixels: Int }

pub fn animate(front_canvas: HTMLCanvasElement) {
  front = front_canvas.get_context("2d") else return
  back = document.element("canvas#soil").get_context("2d") else return
  var frame = Frame { strata: @layout, caddy_x: middle_of(plan.middle) }
  var painted: Backdrop? = none
  var last_time = await Window.next_frame()
  loop {
    now = await Window.next_frame()
    if Window.matches_media("(prefers-reduced-motion: reduce)") {
      frame.jump(@layout)
    } else {
      frame.glide(@layout, min(now - last_time, 100.0) / 1000.0)
    }

    last_time = now
    pixels = (F64(front_canvas.client_width) * window.device_pixel_ratio).to_int_clamped(1, 2000)
    backdrop = Backdrop {
      strata: frame.strata,
      lens: inspection.lens,
      subject: inspection.subject,
      pixels,
    }

    if painted != backdrop { paint_back(back, backdrop) }
    painted = backdrop
    paint_front(front, frame, pixels)
  }
}

fn Frame.jump(edit self, goal: Strata) {
  self = Frame { strata: goal, caddy_x: middle_of(plan.middle), servings: plan.servings }
  @move_worms(0.0)
}

fn Frame.glide(edit self, goal: Strata, seconds: F64) {
  @clock += seconds
  @since_serving = if @servings == plan.servings { @since_serving + seconds } else { 0.0 }
  @servings = plan.servings
  @caddy_x = between(@caddy_x, middle_of(plan.middle), min(1.0, 14.0 * seconds))
  @strata = if @strata.distance_to(goal) < 2.5 { goal } else { @strata.toward(goal, 6.0 * seconds) }
  @move_worms(seconds)
}

fn Frame.move_worms(edit self, seconds: F64) {
  var moved = Map<Int, Crawler>()
  for worm in game.bin.residents {
    if not worm.is_worm() { continue }
    if @crawlers.swap_remove(worm.id) is some(known) {
      moved.get_or_insert(worm.id, known).crawl(worm, @strata, @clock, seconds)
    } else {
      moved[worm.id] = Crawler(worm, @strata)
    }
  }

  @crawlers = moved
}

// Clears a canvas, and gives it the width in pixels that it has on the screen, so that it's sharp.
fn wipe(pen: Pen, pixels: Int) {
  scale = F64(pixels) / strata.width
  height = (strata.height * scale).round()

  // A new canvas is 300 by 150, and in a window 320 px wide the picture is 300 wide too. So a
  // canvas with the right width may never have been sized.
  if pen.canvas.width != pixels or F64(pen.canvas.height) != height {
    pen.canvas.width = pixels
    pen.canvas.height = height
  }

  pen.set_transform(scale, 0, 0, scale, 0, 0)
  pen.clear_rect(0, 0, strata.width, strata.height)
}

fn behind_glass(pen: Pen, shown: Strata, draw: fn()) {
  pen.save()
  pen.begin_path()
  for tray in shown.trays {
    pen.rect(strata.glass_left, tray.top, strata.glass_width, tray.bottom - tray.top)
  }

  pen.clip()
  draw()
  pen.restore()
}

fn paint_back(pen: Pen, backdrop: Backdrop) {
  shown = backdrop.strata
  wipe(pen, backdrop.pixels)
  cabinet.draw_back(pen, shown)
  behind_glass(pen, shown, () => {
    soil.draw_soil(pen, shown, game.survey, game.bin.layers)
    match backdrop.lens {
      some(chosen) => lens.draw_lens(pen, shown, game.survey, chosen)
      none => trouble.draw_glow(pen, shown, game.survey)
    }

    if backdrop.subject is some(:meal(meal, _)) {
      highlight.draw_trace(pen, shown, game.survey, meal)
    }
  })

  cabinet.draw_front(pen, shown, game.bin.layers)
}

fn paint_front(pen: Pen, frame: Frame, pixels: Int) {
  wipe(pen, pixels)
  behind_glass(pen, frame.strata, () => {
    // Worms fade while a dinner is traced, so that they don't hide it.
    if inspection.subject is some(:meal(_, _)) { pen.global_alpha = 0.25 }
    life.draw_residents(pen, frame.strata, game.bin.residents, frame.crawlers)
    trouble.draw_warnings(pen, frame.strata, game.survey, frame.clock)
  })

  if inspection.subject is some(:pocket(spot)) {
    highlight.draw_pocket_outline(pen, frame.strata, spot)
  }

  paint_caddy(pen, frame)
}

fn paint_caddy(pen: Pen, frame: Frame) {
  poured = frame.since_serving / caddy.fall_seconds
  if poured < 1.0 {
    caddy.draw_falling(pen, frame.strata, plan.last_served, plan.middle, frame.since_serving)
    caddy.draw_caddy(pen, frame.strata, plan.last_served, frame.caddy_x, (poured * pi).sin().sqrt())
  } else {
    if plan.refusal is none {
      caddy.draw_heap_outline(pen, frame.strata, plan.caddy.handfuls, frame.caddy_x)
    }

    caddy.draw_caddy(pen, frame.strata, plan.caddy.handfuls, frame.caddy_x, 0.0)
  }
}
