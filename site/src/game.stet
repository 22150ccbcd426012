// The state of play, and the passing of time.
import ./bin as bins { ticks_per_day }
import ./dinner { Dinner }
import ./grid { Column }
import ./menu

const tick_length = 300ms

pub var bin = menu.opening()
pub live survey = @bin.survey()

var ticks_to_wait = 0
pub live is_waiting = @ticks_to_wait > 0

// Asking again while time is passing adds to the wait.
pub fn wait_days(days: Int) { @ticks_to_wait += days * ticks_per_day }

pub fn pause() { @ticks_to_wait = 0 }

// A day passes after each dinner, so that the next one can be served.
pub fn serve(dinner: Dinner, middle: Column) {
  @bin.serve(dinner, middle)
  @ticks_to_wait = max(@ticks_to_wait, ticks_per_day)
}

task pass_time {
  run while @is_waiting

  loop {
    await sleep(tick_length)
    @bin.tick()
    @ticks_to_wait -= 1
  }
}
