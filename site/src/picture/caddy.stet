// Draws the caddy, which looks like a bowl over the bin, along with the heap that it would make,
// and scraps as they fall.
import browser
import math { pi, tau }
import ../grid { Column }
import ../kinds { Kind }
import ../noise { fraction }
import ./pen { Pen, fill_box, stroke }
import ./pieces { draw_piece }
import ./strata { Point, Strata, between, column_width, glass_left, glass_right, middle_of }

pub const fall_seconds = 0.9

fn rim_height(strata: Strata) -> F64 { strata.trays[strata.trays.size - 1].top - 44.0 }

// `tilt` goes from 0 for upright, to 1 for pouring.
pub fn draw_caddy(pen: Pen, strata: Strata, handfuls: [Kind], x: F64, tilt: F64) {
  pen.save()
  pen.translate(x, rim_height(strata) + 11.0 * tilt)
  pen.rotate(tilt * 2.2)
  for index, kind in if tilt > 0.0 { [] } else { handfuls } {
    // The first handfuls line the rim, and later ones pile up toward the middle.
    row = F64(index / 6)
    at = Point { x: (F64(index * 5 % 6) - 2.5) * (11.0 - 2.5 * row), y: -4.0 - 8.0 * row }
    draw_piece(pen, kind, at, tau * fraction(index, 0), 0.9, 0.0)
  }

  pen.fill_style = "#e9efe6"
  pen.begin_path()
  pen.ellipse(0, 0, 40, 33, 0, 0, pi)
  pen.fill()
  fill_box(pen, "#c9d3c8", -17.0, 29.0, 34.0, 6.0, radius: 2.0)
  fill_box(pen, "#3f6fa0", -43.0, -2.0, 86.0, 6.0, radius: 3.0)
  fill_box(pen, "#3f6fa0", -35.0, 11.0, 70.0, 2.0)
  pen.restore()
}

// A dashed mound on the surface, which is taller for a larger dinner.
pub fn draw_heap_outline(pen: Pen, strata: Strata, handfuls: [Kind], middle: F64) {
  reach = 2.5 * column_width
  peak = 10.0 + 3.2 * F64(handfuls.size)
  ground = strata.landing()
  pen.begin_path()
  for step in 0..=40 {
    offset = F64(step) / 20.0 - 1.0
    x = middle + offset * reach
    if glass_left <= x <= glass_right {
      pen.line_to(x, ground.y_at(x) - 3.0 - peak * (0.5 + 0.5 * (offset * pi).cos()))
    }
  }

  pen.set_line_dash([5.0, 6.0])
  stroke(pen, "rgb(255 233 189 / 0.7)", 1.6)
  pen.set_line_dash(List<F64>())
}

// `elapsed` is how many seconds ago the caddy was tipped.
pub fn draw_falling(pen: Pen, strata: Strata, handfuls: [Kind], middle: Column, elapsed: F64) {
  for index, kind in handfuls + handfuls {
    part = elapsed / fall_seconds * 2.0 - fraction(index, 1)
    if not (0.0 <= part <= 1.0) { continue }
    landing = (middle_of(middle) + (fraction(index, 2) - 0.5) * 3.0 * column_width).clamp(
      glass_left + 12.0,
      glass_right - 12.0,
    )
    at = Point {
      x: between(middle_of(middle), landing, part),
      y: between(rim_height(strata) + 16.0, strata.surface().y_at(landing) + 8.0, part * part),
    }

    draw_piece(pen, kind, at, tau * (fraction(index, 3) + part), 1.0, 0.0)
  }
}
