// The game as it stands, and the moves that change it.
import widgets/toasts
import ./bests
import ./caddy { Caddy }
import ./climate { Cure }
import ./clock
import ./grid { Column, Spot }
import ./harvest as harvests { Harvest }
import ./home as homes { Home }
import ./kinds { Kind }
import ./lost_moves
import ./menu { Recipe }
import ./plan
import ./receipt
import ./saving

live saved = saving.shared_game(on.outside_change: follow_other_tab())

pub live home = @saved.home()
pub live house = @home.house
pub live win = @house?.win
pub live bin = @home.bin
pub live has_lost_save = @saved.is_lost
pub live survey = @bin.survey()
pub live tray = @bin.bottom_tray()
pub live is_tray_ready = @bin.can_harvest() and @tray.stars() == 3

// If another tab plays on, this one stops and follows it.
fn follow_other_tab() {
  clock.pause()
  undone = lost_moves.catch_up_with(@home)
  if undone.has(:serving) { plan.take_back_last_dinner() }
}

// Goes on to the game that a move has led to. Returns false if the tab has caught up with another
// instead.
fn move_to(next: Home) -> Bool {
  made = receipt.between(@bin, next.bin)
  outcome = bests.save_around(() => @saved.advance(next))
  lost_moves.record(made, outcome)
  if outcome == :caught_up { clock.pause() }
  outcome != :caught_up
}

// With no `first` dinner, the new bin is free play.
pub fn start_over(first: Recipe?) {
  clock.pause()
  lost_moves.forget_receipts()
  bests.save_around(() => @saved.overwrite(homes.start(first)))
}

pub fn pick(kind: Kind) {
  var next = copy @home
  next.pick(kind)
  _ = move_to(next)
}

pub fn put_back(kind: Kind) {
  var next = copy @home
  next.put_back(kind)
  _ = move_to(next)
}

// Returns whether the caddy went in. A day passes after it, so that the next one can be served.
pub fn serve(caddy: Caddy, middle: Column) -> Bool {
  if not move_to(caddy.served_into(@home, middle)) { return false }
  clock.wait_at_least_a_day()
  true
}

pub fn tuck_in(cure: Cure, spot: Spot) {
  var next = copy @home
  if next.tuck_in(cure, spot) { _ = move_to(next) }
}

// Returns the new jar's place on the shelf. `agreed` is the tray as the player saw it, and if
// another tab has changed it since, nothing is harvested.
pub fn harvest(agreed: Harvest) -> Size? {
  var next = copy @home
  if not next.bin.can_harvest() or next.bin.bottom_tray() != agreed {
    toasts.show("The tray changed in another tab, so it wasn't harvested here.")
    return none
  }

  next.harvest()
  if move_to(next) { next.bin.jars.size - 1 } else { none }
}

// Returns whether the quarter of a day has passed.
pub fn tick() -> Bool {
  var next = copy @home
  next.tick()
  move_to(next)
}
