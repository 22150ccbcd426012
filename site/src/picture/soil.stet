// Draws what's behind the glass: the layers, their scraps and their crumbs.
import browser
import math { tau }
import ../bin { Layer }
import ../grid { Spot, columns }
import ../kinds { Kind }
import ../noise { fraction }
import ../scrap { gram }
import ../survey { Morsel, Pocket, Survey }
import ./colors { hex, layer_hue, meal_hue, soil_color }
import ./pen { Pen, dot, fill_band, follow_edge, stroke }
import ./pieces { draw_piece }
import ./strata { Band, Point, Strata, glass_left, glass_right }

pub fn draw_soil(pen: Pen, strata: Strata, survey: Survey, layers: [Layer]) {
  for band in strata.bands { draw_ground(pen, band, survey, layers[band.layer]) }
  for spot in survey.span.spots() {
    draw_crumbs(pen, strata, spot, survey.pocket(spot), layers[spot.layer])
  }

  for spot in survey.span.spots() {
    for morsel in survey.pocket(spot).morsels { draw_food(pen, strata, spot, morsel) }
  }
}

// Every other layer is a shade lighter, so that they can be told apart once all are compost.
fn draw_ground(pen: Pen, band: Band, survey: Survey, layer: Layer) {
  shade = if band.layer % 2 == 0 { 0.0 } else { 0.13 }
  fill_band(pen, band, List.filled_by(columns, column => {
    soil_color(survey.pocket(Spot { layer: band.layer, column })).mix(hex(0x9a7048), shade).css()
  }))

  pen.begin_path()
  follow_edge(pen, band.top, glass_left, glass_right)
  stroke(pen, "hsl({layer_hue(layer)} 30% 55% / 0.5)", 1.5)
}

// Seeds depend only on what a thing is and where, so it stays put from one drawing to the next.
pub fn seed_of(spot: Spot, scrap: Int) -> Int {
  (spot.layer * columns + spot.column) * 4099 + scrap
}

pub fn scatter(strata: Strata, spot: Spot, seed: Int, index: Int) -> Point {
  strata.point(
    spot,
    across: fraction(seed, 3 * index),
    up: 0.1 + 0.8 * fraction(seed, 3 * index + 1),
  )
}

fn draw_crumbs(pen: Pen, strata: Strata, spot: Spot, pocket: Pocket, layer: Layer) {
  count = 8 + min(34, pocket.compost() / gram)
  sprinkle(pen, strata, spot, seed_of(spot, -1), count, "rgb(12 6 3 / 0.42)", 2.6)
  sprinkle(pen, strata, spot, seed_of(spot, -2), count, "rgb(176 130 88 / 0.24)", 1.5)

  // Compost that worms have brought from another layer keeps the color of its dinner.
  for morsel in pocket.morsels {
    flecks = min(5, morsel.portion.compost / 450)
    if layer.meals.has(morsel.meal) or flecks == 0 { continue }
    sprinkle(
      pen,
      strata,
      spot,
      seed_of(spot, morsel.scrap),
      flecks,
      "hsl({meal_hue(morsel.meal)} 45% 58% / 0.8)",
      1.5,
    )
  }
}

pub fn sprinkle(
  pen: Pen,
  strata: Strata,
  spot: Spot,
  seed: Int,
  count: Int,
  color: Str,
  size: F64,
) {
  pen.fill_style = color
  pen.begin_path()
  for index in 0..count {
    at = scatter(strata, spot, seed, index)
    dot(pen, at.x, at.y, size * (0.5 + 0.6 * fraction(seed, 3 * index + 2)))
  }

  pen.fill()
}

// How much of a scrap one piece in the picture stands for, in milligrams.
table piece_mass(kind: Kind) -> F64 {
  :paper               => 1900.0
  :eggshell or :coffee => 3000.0
  else                 => 4500.0
}

// Pieces go one at a time as the food does, and each shrinks away before it goes.
fn draw_food(pen: Pen, strata: Strata, spot: Spot, morsel: Morsel) {
  food = morsel.portion.food()
  if food < 100 { return }
  pieces = (F64(food) / piece_mass(morsel.kind)).pow(0.8)
  softness = F64(morsel.portion.soft) / F64(food)
  decay = min(0.7, 0.6 * softness + 0.5 * F64(morsel.portion.compost) / F64(morsel.portion.mass()))
  seed = seed_of(spot, morsel.scrap)
  for index in 0..pieces.ceil().to_int_clamped(1, 24) {
    scale = (0.75 + 0.4 * fraction(seed, -index - 1)) * min(1.0, pieces - F64(index)).sqrt()
    angle = (fraction(seed, 3 * index + 2) - 0.5) * if morsel.kind == :paper { 1.6 } else { tau }
    draw_piece(pen, morsel.kind, scatter(strata, spot, seed, index), angle, scale, decay)
  }
}
