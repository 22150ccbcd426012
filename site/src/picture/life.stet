// Draws the worms, their burrows and their cocoons.
import browser
import math { tau }
import ../noise { fraction }
import ../resident { Resident }
import ./colors { hex }
import ./crawler { Crawler, place_of, stature }
import ./pen { Pen, stroke }
import ./strata { Point, Strata }

// `crawlers` has the body of each worm, by its id.
pub fn draw_residents(
  pen: Pen,
  strata: Strata,
  residents: [Resident],
  crawlers: Map<Int, Crawler>,
) {
  pen.line_cap = :round
  pen.line_join = :round
  pen.begin_path()
  for _, crawler in crawlers { follow(pen, crawler.burrow) }
  stroke(pen, "rgb(14 7 4 / 0.3)", 5.5)

  for resident in residents {
    if crawlers.get(resident.id) is some(crawler) { draw_worm(pen, resident, crawler.body) }
  }

  for resident in residents {
    if not resident.is_worm() {
      draw_cocoon(pen, place_of(resident, strata), tau * fraction(resident.id, -1))
    }
  }
}

fn follow(pen: Pen, points: [Point]) {
  first = points.first() else return
  pen.move_to(first.x, first.y)
  for point in points[1..] { pen.line_to(point.x, point.y) }
}

fn stroke_along(pen: Pen, points: [Point], color: Str, width: F64) {
  pen.begin_path()
  follow(pen, points)
  stroke(pen, color, width)
}

// Hatchlings are pale. Adults are red, and wear the saddle that makes their cocoons.
fn draw_worm(pen: Pen, worm: Resident, body: [Point]) {
  girth = 5.0 * stature(worm)
  skin =
    hex(0xffdcd6).mix(hex(0xe8737c), min(1.0, stature(worm) * (0.8 + 0.3 * fraction(worm.id, -3))))
  stroke_along(pen, body, "rgb(48 12 14 / 0.75)", girth + 1.4)
  stroke_along(pen, body, skin.css(), girth * 0.72)
  stroke_along(pen, body[1..body.size - 1], skin.css(), girth)
  pen.line_cap = :butt
  pen.set_line_dash([0.6, 2.4])
  stroke(pen, "rgb(120 30 45 / 0.3)", girth)
  pen.set_line_dash(List<F64>())
  if worm.is_adult() { stroke_along(pen, body[3..5], "#ffc0a8", girth + 0.8) }
  pen.line_cap = :round
  stroke_along(pen, body[..body.size - 2], "rgb(255 240 235 / 0.4)", girth * 0.22)
}

fn draw_cocoon(pen: Pen, at: Point, angle: F64) {
  pen.save()
  pen.translate(at.x, at.y)
  pen.rotate(angle)
  pen.begin_path()
  pen.move_to(-6, 0)
  pen.bezier_curve_to(-3, -5.6, 3, -5.6, 6, 0)
  pen.bezier_curve_to(3, 5.6, -3, 5.6, -6, 0)
  stroke(pen, "rgb(255 220 110 / 0.22)", 7.0)
  stroke(pen, "#4a3008", 1.6)
  pen.fill_style = "#f2c744"
  pen.fill()
  stroke_along(pen, [Point { x: -2.0, y: -1.5 }, Point { x: 1.0, y: -1.9 }], "#fff6cf", 1.3)
  pen.restore()
}
