// Draws the pail, cut away to show its handfuls.
import browser
import math { pi }
import ../kinds { Kind }
import ../noise { fraction }
import ./pen { Pen, fill_box, stroke }
import ./pieces { draw_piece }
import ./strata { Point, between }

pub const width = 108.0
pub const height = 132.0

const middle = width / 2.0
const rim = 26.0
const base = 126.0
const per_row = 4

// The pail tapers, and this is half of its width at a height.
fn reach(y: F64) -> F64 { between(50.0, 40.0, (y - rim) / (base - rim)) }

// The oldest handful is at the bottom left, and the twentieth is just under the rim.
pub fn place_of(index: Int) -> Point {
  y = base - 13.0 - 18.5 * F64(index / per_row)
  Point { x: middle + (F64(index % per_row) - 1.5) * (reach(y) - 4.0) / 2.0, y }
}

// The first `doomed` handfuls are those that the next dinner would throw out.
pub fn draw_pail(pen: Pen, kinds: [Kind], doomed: Size) {
  scale = F64(pen.canvas.width) / width
  pen.set_transform(scale, 0, 0, scale, 0, 0)
  pen.clear_rect(0, 0, width, height)
  pen.line_join = :round
  pen.begin_path()
  pen.ellipse(middle, rim, 47, 22, 0, pi, 0)
  stroke(pen, "#7d8a8c", 2.2)
  fill_box(pen, "#a9743f", middle - 14.0, 1.0, 28.0, 7.0, radius: 3.5)

  pen.begin_path()
  for (side, y) in [(-1.0, rim), (-1.0, base), (1.0, base), (1.0, rim)] {
    pen.line_to(middle + side * reach(y), y)
  }

  pen.fill_style = "#5a3f2a"
  pen.fill()
  stroke(pen, "#9aa8aa", 4.0)

  for index in 0..doomed {
    at = place_of(index)
    fill_box(pen, "#b3261e", at.x - 9.5, at.y - 8.7, 19.0, 17.4, radius: 4.0)
  }

  for index, kind in kinds {
    draw_piece(pen, kind, place_of(index), (fraction(index, 0) - 0.5) * 1.4, 0.76, 0.0)
  }

  fill_box(pen, "#b9c5c6", 0.0, rim - 4.0, width, 7.0, radius: 3.5)
  fill_box(pen, "#7d8a8c", middle - 43.0, base - 1.0, 86.0, 6.0, radius: 2.0)
}
