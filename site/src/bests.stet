// The best win from each first dinner. The storage may be full when one is won, so they're saved
// again at every move: around this tab's, as its plan changes, and after another tab's.
import json
import storage
import ./game
import ./plan
import ./score { Bests }

// They have a slot of their own, so that they outlast a new bin, or one that can't be read.
const storage_key = "worm-bests"
live saved = storage.slot(storage_key, Bests())

// The best of the wins that this tab has seen, which the storage may not have yet.
var wins = Bests()

pub live all = @saved.value.merged(@wins)

// They're saved before a move, so that a best has first call on any room, and after it, since the
// move may have won or made room.
pub fn save_around<Result: Owned>(save_move: fn() -> Result) -> Result {
  save()
  outcome = save_move()
  save()
  outcome
}

// Making up a dinner is a move too.
task save_with_plan {
  restart on plan.current

  save()
}

live other_tabs = storage.watch("worm-", on.outside_change: save())

fn save() {
  if game.house is some(house) and house.win is some(score) { @wins.enter(house.first, score) }
  if @wins.by_first.is_empty() { return }

  // After a failed save, a slot's `change` neither takes in what another tab has saved nor saves
  // over it.
  stored = json.try_decode<Bests>(Storage.get(:local, storage_key) else "") else Bests()
  @saved.set(stored.merged(@all))
}
