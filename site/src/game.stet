// The state of play, and the passing of time.
import storage
import widgets/toasts
import ./bin as bins { Bin, ticks_per_day }
import ./dinner { Dinner }
import ./grid { Column }
import ./harvest as harvests { Harvest }
import ./menu

const tick_length = 300ms

// If another tab plays on, this one follows it, so that neither saves over the other's progress.
live saved = storage.slot<Bin?>("worm-bin", none, on.outside_change: follow_other_tab())

pub var bin = @saved.value else menu.opening()
pub live survey = @bin.survey()
pub live tray = @bin.bottom_tray()
pub live is_tray_ready = @bin.can_harvest() and @tray.stars() == 3

var ticks_to_wait = 0
pub live is_waiting = @ticks_to_wait > 0

// Asking again while time is passing adds to the wait.
pub fn wait_days(days: Int) { @ticks_to_wait += days * ticks_per_day }

pub fn pause() { @ticks_to_wait = 0 }

pub fn start_over() {
  pause()
  @bin = menu.opening()
  save()
}

fn save() { @saved.set(@bin) }

fn follow_other_tab() {
  pause()
  @bin = @saved.value else menu.opening()
}

// A day passes after each dinner, so that the next one can be served.
pub fn serve(dinner: Dinner, middle: Column) {
  @bin.serve(dinner, middle)
  save()
  @ticks_to_wait = max(@ticks_to_wait, ticks_per_day)
}

// Returns the new jar's place on the shelf. `agreed` is the tray as the player saw it, and if
// another tab has changed it since, nothing is harvested.
pub fn harvest(agreed: Harvest) -> Size? {
  if not @bin.can_harvest() or @bin.bottom_tray() != agreed { return none }
  _ = @bin.harvest()
  save()
  @bin.jars.size - 1
}

task pass_time {
  run while @is_waiting

  loop {
    await sleep(tick_length)
    was_ready = @is_tray_ready
    @bin.tick()
    save()
    @ticks_to_wait -= 1

    // The moment may last only a tick or two, so it mustn't slip by in the middle of a week.
    if @is_tray_ready and not was_ready {
      pause()
      toasts.show("The bottom tray is empty and ripe.", kind: :success)
    }
  }
}
