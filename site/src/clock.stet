// The passing of time, which stands still until it's asked for.
import widgets/toasts
import ./bin { ticks_per_day }
import ./game
import ./overflow

const tick_length = 300ms

var ticks_to_wait = 0
pub live is_running = @ticks_to_wait > 0

// Asking again while time is passing adds to the wait.
pub fn wait_days(days: Int) { @ticks_to_wait += days * ticks_per_day }

pub fn wait_at_least_a_day() { @ticks_to_wait = max(@ticks_to_wait, ticks_per_day) }

pub fn pause() { @ticks_to_wait = 0 }

task pass_time {
  run while @is_running

  loop {
    await sleep(tick_length)
    was_ready = game.is_tray_ready
    if not game.tick() { return }
    @ticks_to_wait -= 1

    // The moment may last only a tick or two, so it mustn't slip by in the middle of a week.
    if game.is_tray_ready and not was_ready {
      pause()
      toasts.show("The bottom tray is empty and ripe.", kind: :success)
    }

    // The next tick is a morning's, so asking for time again goes on.
    if game.home.is_last_chance() {
      pause()
      overflow.warn()
    }
  }
}
