// The state of play.
import storage
import widgets/toasts
import ./bests
import ./climate { Cure }
import ./clock
import ./dinner { Dinner }
import ./grid { Column, Spot }
import ./harvest as harvests { Harvest }
import ./home as homes { Home }
import ./kinds { Kind }
import ./menu { Recipe }
import ./receipt { Receipt }

// Every tab shows the one saved bin. If another tab plays on, this one stops and follows it.
live saved = storage.slot<Home?>("worm-bin", none, on.outside_change: follow_other_tab())

pub live home = @saved.value else homes.start(none)
pub live house = @home.house
pub live win = @house?.win
pub live bin = @home.bin
pub live has_lost_save = @saved.is_unreadable and @saved.value is none
pub live survey = @bin.survey()
pub live tray = @bin.bottom_tray()
pub live is_tray_ready = @bin.can_harvest() and @tray.stars() == 3

// A browser has no lock on its storage, so another tab may save over a move that it hasn't heard of
// yet. These are for the servings, cures and harvests that this tab has made in this bin.
var receipts: List<Receipt> = []

// The ones that have been saved over.
var lost_moves: List<Receipt> = []

// The kitchen watches this, to take a lost dinner back.
pub live servings_lost = @lost_moves.count(made => made.deed == :serving)

const caught_up = "The bin changed in another tab, so this one has caught up instead."

fn follow_other_tab() {
  clock.pause()
  missing = @receipts.filter(made => not made.is_in(@bin))
  @receipts.retain(made => made.is_in(@bin))

  // Whoever starts a new bin has agreed to lose the old one.
  if missing.is_empty() or @home == homes.start(@house?.first) { return }
  @lost_moves.extend(missing)
  news = "{caught_up} That undid {receipt.counted(missing)} that you made here."
  toasts.show(news, kind: :warning, duration: 0s)
}

// With no `first` dinner, the new bin is free play.
pub fn start_over(first: Recipe?) {
  clock.pause()
  @receipts = []
  bests.save_around(() => @saved.set(homes.start(first)))
}

// Saves the game that a move has led to. A tab that was frozen may have missed another's moves, and
// then it catches up instead, and returns false.
fn move_to(next: Home) -> Bool {
  (known, losses, was_failing) = (copy @saved.value, @lost_moves.size, @saved.has_failed)
  made = receipt.between(@bin, next.bin)
  is_saved = bests.save_around(() => @saved.change(newest => {
    if newest != known { return false }
    newest = next
    true
  }))

  if not is_saved {
    clock.pause()

    // If catching up undid an earlier move too, that notice has said it all.
    if @lost_moves.size == losses { toasts.show(caught_up) }
  } else if made is some(kept) {
    @receipts.push(kept)

    // The storage's own notice comes only at the first failure, and may have been dismissed.
    if was_failing and @saved.has_failed {
      toasts.show("That {kept.deed.name} couldn't be saved.", kind: :warning)
    }
  }

  is_saved
}

pub fn pick(kind: Kind) {
  var next = copy @home
  next.pick(kind)
  _ = move_to(next)
}

pub fn put_back(kind: Kind) {
  var next = copy @home
  next.put_back(kind)
  _ = move_to(next)
}

// Serves `dinner` in free play, and otherwise the pail's caddy. Returns whether it went in. A day
// passes after it, so that the next one can be served.
pub fn serve(dinner: Dinner, middle: Column) -> Bool {
  var next = copy @home
  if next.house is none { next.serve(dinner, middle) } else { next.serve_caddy(middle) }
  if not move_to(next) { return false }
  clock.wait_at_least_a_day()
  true
}

pub fn tuck_in(cure: Cure, spot: Spot) {
  var next = copy @home
  if next.tuck_in(cure, spot) { _ = move_to(next) }
}

// Returns the new jar's place on the shelf. `agreed` is the tray as the player saw it, and if
// another tab has changed it since, nothing is harvested.
pub fn harvest(agreed: Harvest) -> Size? {
  var next = copy @home
  if not next.bin.can_harvest() or next.bin.bottom_tray() != agreed {
    toasts.show("The tray changed in another tab, so it wasn't harvested here.")
    return none
  }

  next.harvest()
  if move_to(next) { next.bin.jars.size - 1 } else { none }
}

// Returns whether the quarter of a day has passed.
pub fn tick() -> Bool {
  var next = copy @home
  next.tick()
  move_to(next)
}
