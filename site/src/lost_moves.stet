// Tells the player of a move that didn't last: one that this tab was too far behind to make, that
// couldn't be saved, or that another tab has saved over.
import widgets/toasts
import ./home as homes { Home }
import ./receipt { Deed, Receipt }
import ./saving { Outcome }

// A browser has no lock on its storage, so another tab may save over a move that it hasn't heard of
// yet. These are for the servings, cures and harvests that this tab has made in this bin.
var receipts: List<Receipt> = []

// What catching up has cost, until the player is told.
var undone: List<Receipt> = []
var has_dropped_move = false

// `made` is none for a move that leaves no receipt, such as a tick.
pub fn record(made: Receipt?, outcome: Outcome) {
  if outcome == :caught_up {
    @has_dropped_move = true
  } else if made is some(kept) {
    @receipts.push(kept)

    // The storage's own notice comes only at the first failure, and may have been dismissed.
    if outcome == :failed_again {
      toasts.show("That {kept.deed.name} couldn't be saved.", kind: :warning)
    }
  }
}

// Returns those of this tab's moves that another tab's game has undone.
pub fn catch_up_with(theirs: Home) -> List<Deed> {
  missing = @receipts.filter(made => not made.is_in(theirs.bin))
  @receipts.retain(made => made.is_in(theirs.bin))

  // Whoever starts a new bin has agreed to lose the old one.
  if missing.is_empty() or theirs == homes.start(theirs.house?.first) { return [] }
  @undone.extend(missing)
  missing.map(made => made.deed)
}

pub fn forget_receipts() { @receipts = [] }

const caught_up = "The bin changed in another tab, so this one has caught up instead."

// Catching up can both undo earlier moves and drop the one that was being made. A task runs after
// both, so that they share one notice.
task tell_of_catching_up {
  run while @has_dropped_move or not @undone.is_empty()

  if @undone.is_empty() {
    toasts.show(caught_up)
  } else {
    news = "{caught_up} That undid {receipt.counted(@undone)} that you made here."
    toasts.show(news, kind: :warning, duration: 0s)
  }

  @undone = []
  @has_dropped_move = false
}
