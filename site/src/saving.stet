// The one saved game, which every tab shares.
import storage
import ./home as homes { Home }

// What came of saving a move. While the storage fails, play goes on in this tab alone.
pub type Outcome = saved | failed | failed_again | caught_up

// `on.outside_change` runs whenever this tab takes another's game, even in the middle of `advance`.
pub helper shared_game(on.outside_change) {
  live slot = storage.slot<Home?>("worm-bin", none, on.outside_change: on.outside_change())

  pub live is_lost = @slot.is_unreadable and @slot.value is none

  // A newcomer gets free play.
  pub fn home() -> Home { @slot.value else homes.start(none) }

  // Saves the game that a move has led to. A tab that was frozen may have missed another's moves,
  // and then it catches up instead.
  pub fn advance(next: Home) -> Outcome {
    (known, was_failing) = (copy @slot.value, @slot.has_failed)
    is_made = @slot.change(newest => {
      if newest != known { return false }
      newest = next
      true
    })

    if not is_made { return :caught_up }
    if not @slot.has_failed { return :saved }
    if was_failing { :failed_again } else { :failed }
  }

  // Saves a new game, whatever another tab has saved.
  pub fn overwrite(take next: Home) { @slot.set(next) }
}
