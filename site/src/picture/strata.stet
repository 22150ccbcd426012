// Where each tray, layer and pocket lies in the picture. A pocket is as thick as it's heavy, so a
// heap bulges and then sinks as it's eaten.
import ../grid { Column, Spot, columns, layers_per_tray }
import ../scrap { gram }
import ../survey { Survey }

pub const width = 660.0
pub const height = 760.0
pub const glass_left = 26.0
pub const glass_right = 506.0
pub const glass_width = glass_right - glass_left
pub const column_width = glass_width / F64(columns)

// The stack stands on the sump at `ground`, and a wooden rail runs under each tray.
pub const ground = 672.0
pub const rail = 14.0
const stack_height = 594.0

pub data Point { x: F64, y: F64 }

// The height of a layer's top or bottom, at the middle of each column.
pub data Edge { ys: List<F64> }

fn level(y: F64) -> Edge { Edge { ys: List.filled(columns, y) } }

// The edge runs in a smooth wave from one column's middle to the next.
pub fn Edge.y_at(self, x: F64) -> F64 {
  across = ((x - glass_left) / column_width - 0.5).clamp(0.0, F64(columns - 1))
  left = across.floor().to_int_clamped(0, columns - 2)
  part = across - F64(left)
  between(@ys[left], @ys[left + 1], part * part * (3.0 - 2.0 * part))
}

fn Edge.toward(self, other: Edge, part: F64) -> Edge {
  Edge { ys: List.filled_by(columns, column => between(@ys[column], other.ys[column], part)) }
}

pub fn between(from: F64, to: F64, part: F64) -> F64 { from + (to - from) * part }

pub fn middle_of(column: Int) -> F64 { glass_left + (F64(column) + 0.5) * column_width }

pub fn column_at(x: F64) -> Column {
  ((x - glass_left) / column_width).floor().to_int_clamped(0, columns - 1)
}

pub data Band { layer: Size, bottom: Edge, top: Edge }

// `top` and `bottom` are those of the tray's glass.
pub data Tray { first_layer: Size, bottom: F64, top: F64 }

// Both lists go from the bottom up, and neither is empty.
pub data Strata { trays: List<Tray>, bands: List<Band> }

pub fn Strata.new(survey: Survey) -> Strata {
  span = survey.span

  // There's always an upstairs to see, and a tray for the next dinner if the bin has room for one.
  count = ((span.top - span.floor) / layers_per_tray + 1).clamp(2, grid.trays)
  tray_height = stack_height / F64(count)
  var strata = Strata { trays: [], bands: [] }
  for index in 0..count {
    base = ground - F64(index) * tray_height
    tray = Tray {
      first_layer: span.floor + index * layers_per_tray,
      bottom: base - rail,
      top: base - tray_height,
    }

    strata.trays.push(tray)
    is_pressed = index < count - 1 and span.top >= tray.first_layer + layers_per_tray
    if tray.first_layer < span.top {
      strata.bands.append(fill_tray(tray, survey, is_pressed: is_pressed))
    }
  }

  strata
}

// A full tray is pressed level by the one on top. Until then it has hills and hollows.
fn fill_tray(tray: Tray, survey: Survey, is_pressed: Bool = false) -> List<Band> {
  last = min(survey.span.top, tray.first_layer + layers_per_tray)
  bulks = List.filled_by(last - tray.first_layer, index => {
    List.filled_by(columns, column => bulk(survey, Spot {
      layer: tray.first_layer + index,
      column,
    }))
  })

  totals = List.filled_by(columns, column => bulks.sum(row => row[column]))
  depth = tray.bottom - tray.top
  loose_scale = min(depth / 68.0, depth * 0.94 / (totals.max() else 1.0))

  var bands = List<Band>(), bottom = level(tray.bottom)
  for index, row in bulks {
    ys = List.filled_by(columns, column => {
      bottom.ys[column]
        - row[column] * if is_pressed { depth / totals[column] } else { loose_scale }
    })

    bands.push(Band { layer: tray.first_layer + index, bottom, top: Edge { ys } })
    bottom = Edge { ys }
  }

  bands
}

// Even an empty pocket is drawn thick enough to hold a worm.
fn bulk(survey: Survey, spot: Spot) -> F64 {
  7.0 + (F64(survey.pocket(spot).mass()) / F64(gram)).pow(0.62)
}

pub fn Strata.band(self, layer: Int) -> read Band { @bands[layer - @bands[0].layer] }

pub fn Strata.surface(self) -> read Edge { @bands[@bands.size - 1].top }

// What the next dinner would land on, which may be the floor of an empty tray.
pub fn Strata.landing(self) -> Edge {
  next = @bands[@bands.size - 1].layer + 1
  tray = @trays.first_where(tray => tray.first_layer == next) else return @surface()
  level(tray.bottom)
}

// A place in a pocket. `across` and `up` go from 0 to 1, from its bottom left.
pub fn Strata.point(self, spot: Spot, across: F64 = 0.5, up: F64 = 0.5) -> Point {
  x = glass_left + (F64(spot.column) + across) * column_width
  band = @band(spot.layer)
  Point { x, y: between(band.bottom.y_at(x), band.top.y_at(x), up) }
}

pub fn Strata.spot_at(self, point: Point) -> Spot? {
  if not (glass_left <= point.x <= glass_right) { return none }
  band =
    try @bands.first_where(band => band.top.y_at(point.x) <= point.y <= band.bottom.y_at(point.x))
  Spot { layer: band.layer, column: column_at(point.x) }
}

// How far these strata have yet to move to reach a `goal`.
pub fn Strata.distance_to(self, goal: Strata) -> F64 {
  if @bands.map(band => band.layer) != goal.bands.map(band => band.layer) { return height }
  var distance = (@trays[@trays.size - 1].top - goal.trays[goal.trays.size - 1].top).abs()
  for index, band in @bands {
    for column, y in band.top.ys {
      distance = max(distance, (y - goal.bands[index].top.ys[column]).abs())
    }
  }

  distance
}

// These strata, part of the way to a `goal`. A layer or a tray that's new grows up from nothing.
pub fn Strata.toward(self, goal: Strata, part: F64) -> Strata {
  summit = @trays[@trays.size - 1].top
  trays = goal.trays.map(tray => {
    flat = Tray { ..tray, bottom: summit - rail, top: summit - rail }
    now = @trays.first_where(other => other.first_layer == tray.first_layer) else flat
    Tray {
      ..tray,
      bottom: between(now.bottom, tray.bottom, part),
      top: between(now.top, tray.top, part),
    }
  })

  bands = goal.bands.map(band => {
    now = @bands.first_where(other => other.layer == band.layer)
      else Band { ..band, bottom: @landing(), top: @landing() }
    Band {
      ..band,
      bottom: now.bottom.toward(band.bottom, part),
      top: now.top.toward(band.top, part),
    }
  })

  Strata { trays, bands }
}

// The height of a layer's tag. Tags are evenly spaced, so that those of thin layers don't overlap.
pub fn Strata.tag_y(self, layer: Int) -> F64 {
  tray = @trays[(layer - @bands[0].layer) / layers_per_tray]
  between(
    tray.bottom,
    tray.top - rail,
    (F64(layer - tray.first_layer) + 0.4) / F64(layers_per_tray),
  )
}
