// Keeps the two canvases up to date. The soil is only repainted when it changes, and whatever moves
// is painted over it on every frame.
import browser
import math { pi }
import ./game
import ./picture/cabinet
import ./picture/caddy
import ./picture/crawler { Crawler }
import ./picture/life
import ./picture/pen { Pen }
import ./picture/soil
import ./picture/strata { Strata, between, middle_of }
import ./plan

// The canvases have this many pixels for each unit of the picture, which keeps them sharp.
pub const resolution = 2.0

pub live layout = Strata(game.survey)

// The picture trails a little behind the game, so that things glide to their places. Times are in
// seconds.
data Frame {
  strata: Strata,
  caddy_x: F64,
  crawlers: Map<Int, Crawler> = Map(),
  clock: F64 = 0.0,
  servings: Int = 0,
  since_serving: F64 = caddy.fall_seconds,
}

pub fn animate(front_canvas: HTMLCanvasElement) {
  front = front_canvas.get_context("2d") else return
  back = document.element("canvas#soil").get_context("2d") else return
  var frame = Frame { strata: @layout, caddy_x: middle_of(plan.middle) }
  paint_back(back, frame.strata)
  var last_time = await Window.next_frame()
  loop {
    now = await Window.next_frame()
    is_stale = frame.strata != @layout
    if Window.matches_media("(prefers-reduced-motion: reduce)") {
      frame.jump(@layout)
    } else {
      frame.glide(@layout, min(now - last_time, 100.0) / 1000.0)
    }

    last_time = now
    if is_stale { paint_back(back, frame.strata) }
    paint_front(front, frame)
  }
}

fn Frame.jump(edit self, goal: Strata) {
  self = Frame { strata: goal, caddy_x: middle_of(plan.middle), servings: plan.servings }
  @move_worms(0.0)
}

fn Frame.glide(edit self, goal: Strata, seconds: F64) {
  @clock += seconds
  @since_serving = if @servings == plan.servings { @since_serving + seconds } else { 0.0 }
  @servings = plan.servings
  @caddy_x = between(@caddy_x, middle_of(plan.middle), min(1.0, 14.0 * seconds))
  @strata = if @strata.distance_to(goal) < 2.5 { goal } else { @strata.toward(goal, 6.0 * seconds) }
  @move_worms(seconds)
}

fn Frame.move_worms(edit self, seconds: F64) {
  var moved = Map<Int, Crawler>()
  for worm in game.bin.residents {
    if not worm.is_worm() { continue }
    if @crawlers.swap_remove(worm.id) is some(known) {
      moved.get_or_insert(worm.id, known).crawl(worm, @strata, @clock, seconds)
    } else {
      moved[worm.id] = Crawler(worm, @strata)
    }
  }

  @crawlers = moved
}

fn wipe(pen: Pen) {
  pen.set_transform(resolution, 0, 0, resolution, 0, 0)
  pen.clear_rect(0, 0, strata.width, strata.height)
}

fn behind_glass(pen: Pen, shown: Strata, draw: fn()) {
  pen.save()
  pen.begin_path()
  for tray in shown.trays {
    pen.rect(strata.glass_left, tray.top, strata.glass_width, tray.bottom - tray.top)
  }

  pen.clip()
  draw()
  pen.restore()
}

fn paint_back(pen: Pen, shown: Strata) {
  wipe(pen)
  cabinet.draw_back(pen, shown)
  behind_glass(pen, shown, () => soil.draw_soil(pen, shown, game.survey))
  cabinet.draw_front(pen, shown)
}

fn paint_front(pen: Pen, frame: Frame) {
  wipe(pen)
  behind_glass(
    pen,
    frame.strata,
    () => life.draw_residents(pen, frame.strata, game.bin.residents, frame.crawlers),
  )
  paint_caddy(pen, frame)
}

fn paint_caddy(pen: Pen, frame: Frame) {
  poured = frame.since_serving / caddy.fall_seconds
  if poured < 1.0 {
    caddy.draw_falling(pen, frame.strata, plan.last_served, plan.middle, frame.since_serving)
    caddy.draw_caddy(pen, frame.strata, plan.last_served, frame.caddy_x, (poured * pi).sin().sqrt())
  } else {
    if plan.refusal is none {
      caddy.draw_heap_outline(pen, frame.strata, plan.draft, frame.caddy_x)
    }

    caddy.draw_caddy(pen, frame.strata, plan.draft, frame.caddy_x, 0.0)
  }
}
