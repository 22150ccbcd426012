// What the player has chosen to look at.
import ./game
import ./grid { Spot, columns }
import ./picture/lens as lenses { Lens }

// A meal is picked through the tag of a layer that it went into.
pub type Subject = pocket(Spot) | meal(meal: Size, layer: Size)

// With none, the bin is seen through plain glass.
pub var lens: Lens? = none

var chosen: Subject? = none

// A harvest or a new bin can take away what was chosen.
pub live subject = match @chosen {
  some(:pocket(spot)) if not game.bin.span().has(spot) => none
  some(:meal(meal, layer)) if not (game.bin.layers.get(layer)?.meals.has(meal) else false) => none
  else => @chosen
}

// A new bin comes to have the same layers and meals, which nobody has chosen yet.
task forget_when_gone {
  run while @chosen != @subject

  clear()
}

// Choosing the lens that's already on takes it off.
pub fn toggle_lens(picked: Lens) {
  @lens = if @lens == picked { none } else { picked }
}

pub fn toggle(picked: Subject) {
  @chosen = if @subject == picked { none } else { picked }
}

pub fn is_tag_picked(layer: Size) -> Bool { @subject is some(:meal(_, picked)) and picked == layer }

// A tag starts with the oldest of its layer's meals.
pub fn toggle_tag(layer: Size) {
  if is_tag_picked(layer) { clear() } else { follow(game.bin.layers[layer].meals[0], layer) }
}

pub fn follow(meal: Size, layer: Size) { @chosen = :meal(meal, layer) }

pub fn clear() { @chosen = none }

// Moves to the next pocket, or starts at the top left if none is chosen.
pub fn step(right: Int, up: Int) {
  span = game.bin.span()
  @chosen = :pocket(match @subject {
    some(:pocket(spot)) => Spot {
      layer: (spot.layer + up).clamp(span.floor, span.top - 1),
      column: (spot.column + right).clamp(0, columns - 1),
    }
    else => Spot { layer: span.top - 1, column: 0 }
  })
}
