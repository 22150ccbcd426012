// Marks the pockets that have turned hot, sour or airless.
import browser
import ../climate { Trouble }
import ../grid { Spot, columns }
import ../noise { fraction }
import ../survey { Survey }
import ./colors { Color, hex }
import ./pen { Pen, dot, fill_band, fill_box, stroke }
import ./strata { Strata, between }

table color_of(trouble: Trouble) -> Color {
  :hot     => hex(0xff7a1a)
  :sour    => hex(0xd4f030)
  :airless => hex(0xc58bf5)
}

// This goes over the soil, and under the worms.
pub fn draw_glow(pen: Pen, strata: Strata, survey: Survey) {
  for band in strata.bands {
    for trouble in Trouble.all {
      marked = List.filled_by(
        columns,
        column => survey.climate(Spot { layer: band.layer, column }).has(trouble),
      )
      if not marked.has(true) { continue }
      fill_band(
        pen,
        band,
        marked.map(is_marked => color_of(trouble).css(alpha: if is_marked { 0.38 } else { 0.0 })),
      )
    }
  }
}

// Bubbles rise through each bad pocket, and a word says what's wrong, for those who can't tell by
// the color.
pub fn draw_warnings(pen: Pen, strata: Strata, survey: Survey, clock: F64) {
  for spot in survey.span.spots() {
    troubles = survey.climate(spot).troubles()
    for row, trouble in troubles {
      draw_bubbles(pen, strata, spot, trouble, clock)
      middle = strata.point(spot)
      draw_word(pen, trouble, middle.x, middle.y + 17.0 * (F64(row) - F64(troubles.size - 1) / 2.0))
    }
  }
}

fn draw_bubbles(pen: Pen, strata: Strata, spot: Spot, trouble: Trouble, clock: F64) {
  for bubble in 0..4 {
    seed = (spot.layer * columns + spot.column) * 16 + Int(trouble) * 4 + bubble
    rise = (clock * 0.35 + fraction(seed, 0)).floor_mod(1.0)
    at = strata.point(spot, across: fraction(seed, 1), up: rise)
    pen.begin_path()
    dot(pen, at.x + 2.0 * (rise * 9.0).sin(), at.y, between(1.5, 4.0, rise))
    stroke(pen, color_of(trouble).css(alpha: 1.0 - rise * rise), 1.2)
  }
}

fn draw_word(pen: Pen, trouble: Trouble, x: F64, y: F64) {
  width = 12.0 + 6.0 * F64(trouble.name.size)
  fill_box(pen, color_of(trouble).css(), x - width / 2.0, y - 8.0, width, 16.0, radius: 8.0)
  pen.fill_style = "#25140a"
  pen.font = "700 12px system-ui, sans-serif"
  pen.text_align = :center
  pen.fill_text(trouble.name, x, y + 4.0)
}
