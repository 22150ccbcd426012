// What one piece of each kind of scrap looks like.
import browser
import math { pi }
import ../kinds { Kind }
import ./colors { colors_of, mush }
import ./pen { Pen, dot, stroke }
import ./strata { Point }

// Draws a piece that's about 24 wide at a `scale` of 1. It browns as `decay` goes from 0 to 1.
pub fn draw_piece(pen: Pen, kind: Kind, at: Point, angle: F64, scale: F64, decay: F64) {
  (fresh_main, fresh_trim) = colors_of(kind)
  (main, trim) = (fresh_main.mix(mush, decay).css(), fresh_trim.mix(mush, decay).css())
  pen.save()
  pen.translate(at.x, at.y)
  pen.rotate(angle)
  pen.scale(scale, scale)
  pen.line_cap = :round
  pen.line_join = :round
  pen.fill_style = main
  pen.begin_path()
  match kind {
    :peelings => peel(pen, trim)
    :greens => leaf(pen, trim)
    :melon => rind(pen, trim)
    :citrus => half_slice(pen, main, trim)
    :bread => crust(pen, trim)
    :coffee => grounds(pen, trim)
    :eggshell => shard(pen, trim)
    :paper => strip(pen, main, trim)
  }

  pen.restore()
}

fn peel(pen: Pen, trim: Str) {
  pen.move_to(-13, 4)
  pen.bezier_curve_to(-9, -9, 8, -9, 13, 1)
  pen.line_to(8, 5)
  pen.quadratic_curve_to(-2, -1, -13, 4)
  pen.fill()
  pen.begin_path()
  pen.move_to(-8, 0)
  pen.quadratic_curve_to(0, -5, 8, 0)
  stroke(pen, trim, 1.1)
}

fn leaf(pen: Pen, trim: Str) {
  pen.move_to(-10, 0)
  pen.bezier_curve_to(-7, -10, 6, -8, 12, 0)
  pen.bezier_curve_to(5, 7, -6, 9, -10, 0)
  pen.fill()
  pen.begin_path()
  pen.move_to(-13, 1)
  pen.quadratic_curve_to(0, -2, 8, 0)
  stroke(pen, trim, 1.1)
}

fn rind(pen: Pen, trim: Str) {
  pen.arc(0, -8, 13, 0.2 * pi, 0.8 * pi)
  pen.line_to(-4, -4)
  pen.line_to(0, -2)
  pen.line_to(4, -5)
  pen.fill()
  pen.begin_path()
  pen.arc(0, -8, 13.5, 0.2 * pi, 0.8 * pi)
  stroke(pen, trim, 3.0)
}

fn half_slice(pen: Pen, main: Str, trim: Str) {
  pen.arc(0, -4, 10, 0, pi)
  pen.fill()
  stroke(pen, main, 1.0)
  pen.begin_path()
  pen.arc(0, -4, 8, 0, pi)
  for spoke in 1..4 {
    pen.move_to(0, -3.5)
    pen.line_to(8.0 * (F64(spoke) * pi / 4.0).cos(), 8.0 * (F64(spoke) * pi / 4.0).sin() - 4.0)
  }

  stroke(pen, trim, 1.0)
}

fn crust(pen: Pen, trim: Str) {
  pen.round_rect(-9, -5, 18, 11, 4)
  pen.fill()
  pen.begin_path()
  pen.move_to(-9, 1)
  pen.bezier_curve_to(-10, -8, 10, -8, 9, 1)
  stroke(pen, trim, 2.8)
}

fn grounds(pen: Pen, trim: Str) {
  for (x, y, radius) in [
    (-7.0, 1.0, 3.0), (-2.0, -3.0, 3.8), (4.0, 2.0, 4.0), (8.0, -3.0, 2.2), (-2.0, 4.0, 2.5),
  ] {
    dot(pen, x, y, radius)
  }

  stroke(pen, trim, 1.2)
  pen.fill()
}

fn shard(pen: Pen, trim: Str) {
  for (x, y) in [(-7, 1), (-4, -4), (-1, -1), (2, -5), (4, -1), (7, -2)] { pen.line_to(x, y) }
  pen.bezier_curve_to(6, 6, -4, 7, -7, 1)
  pen.fill()
  stroke(pen, trim, 0.8)
}

fn strip(pen: Pen, main: Str, trim: Str) {
  for (x, y) in [(-11, 1), (3, -1), (11, 2)] { pen.line_to(x, y) }
  pen.line_cap = :butt
  pen.line_join = :miter
  stroke(pen, main, 5.5)
  pen.set_line_dash([1.2, 1.8, 2.6, 1.4])
  stroke(pen, trim, 1.2)
}
