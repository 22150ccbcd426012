// The shape of the bin. Each serving makes a layer, and each layer is a row of pockets.
import json { Json }

pub const columns = 8
pub const layers_per_tray = 4
pub const trays = 3
pub const most_layers = trays * layers_per_tray

pub type Column = Int where 0 <= it < columns

// A pocket's address. Layers are numbered from the first ever served, so a harvest changes no
// address.
pub data Spot is Json { layer: Size, column: Column }

// The layers that are in the bin, from `floor` up to but not including `top`.
pub data Span { floor: Size, top: Size }

pub fn Span.has(self, spot: Spot) -> Bool { @floor <= spot.layer < @top }

pub fn Span.bottom_tray(self) -> Span { Span { floor: @floor, top: @floor + layers_per_tray } }

// Every pocket, a layer at a time from the bottom left.
pub fn Span.spots(self) -> List<Spot> {
  var spots = List<Spot>()
  for layer in @floor..@top {
    for column in 0..columns { spots.push(Spot { layer, column }) }
  }

  spots
}

// Where a pocket comes in `spots`.
pub fn Span.index_of(self, spot: Spot) -> Int { (spot.layer - @floor) * columns + spot.column }

pub spec fn steps_between(a: Spot, b: Spot) -> Int {
  (a.layer - b.layer).abs() + (a.column - b.column).abs()
}

// The pockets that share a wall with this one. The mesh between two trays is no obstacle.
pub fn Span.neighbors(self, spot: Spot) -> List<Spot> {
  require @has(spot)
  claim every other: Spot {
    result.has(other) == (@has(other) and steps_between(spot, other) == 1)
  }

  var found = List<Spot>()
  if spot.layer > @floor { found.push(Spot { ..spot, layer: spot.layer - 1 }) }
  if spot.layer + 1 < @top { found.push(Spot { ..spot, layer: spot.layer + 1 }) }
  if spot.column > 0 { found.push(Spot { ..spot, column: spot.column - 1 }) }
  if spot.column + 1 < columns { found.push(Spot { ..spot, column: spot.column + 1 }) }
  found
}

test "a corner has two neighbors, and a pocket in the middle has four" {
  span = Span { floor: 4, top: 7 }
  expect span.neighbors(Spot { layer: 4, column: 0 })
    == [Spot { layer: 5, column: 0 }, Spot { layer: 4, column: 1 }]
  expect span.neighbors(Spot { layer: 5, column: 3 }).size == 4
}

test "each pocket's index is its place in the list" {
  span = Span { floor: 4, top: 7 }
  expect span.spots().size == 24
  for index, spot in span.spots() { expect span.index_of(spot) == index }
}
