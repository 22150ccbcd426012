// Picks out one pocket, or all that's left of one dinner.
import browser
import ../grid { Spot }
import ../scrap { Mass, gram }
import ../survey { Survey }
import ./colors { meal_hue }
import ./pen { Pen, outline_band, stroke }
import ./soil { sprinkle }
import ./strata { Strata, column_width, middle_of }

pub fn draw_pocket_outline(pen: Pen, strata: Strata, spot: Spot) {
  middle = middle_of(spot.column)
  outline_band(
    pen,
    strata.band(spot.layer),
    left: middle - column_width / 2.0,
    right: middle + column_width / 2.0,
  )
  pen.line_join = :round
  stroke(pen, "rgb(0 0 0 / 0.6)", 5.0)
  stroke(pen, "#fff3d6", 2.2)
}

// Dims the soil, and lights a spark for about each half gram of the meal, wherever it has got to.
pub fn draw_trace(pen: Pen, strata: Strata, survey: Survey, meal: Size) {
  pen.fill_style = "rgb(10 6 4 / 0.66)"
  for band in strata.bands {
    outline_band(pen, band)
    pen.fill()
  }

  for index, spot in survey.span.spots() {
    mass: Mass = survey.pocket(spot).morsels
      .sum(morsel => if morsel.meal == meal { morsel.portion.mass() } else { 0 })
    sparks = min(200, (2 * mass + gram * 3 / 4) / gram)
    sprinkle(pen, strata, spot, index, sparks, "hsl({meal_hue(meal)} 90% 68%)", 2.0)
  }
}
