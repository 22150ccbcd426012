// What the player has chosen to look at.
import ./picture/lens as lenses { Lens }

// With none, the bin is seen through plain glass.
pub var lens: Lens? = none

// Choosing the lens that's already on takes it off.
pub fn toggle_lens(chosen: Lens) {
  @lens = if @lens == chosen { none } else { chosen }
}
