// The date, and the buttons that let time pass.
import icons { Icon }
import ./bin { ticks_per_day }
import ./clock
import ./game
import ./words

const times_of_day = ["morning", "afternoon", "evening", "night"]

pub view Calendar() {
  <div class="calendar">
    <p class="today">
      <b>{words.date(game.bin.day())}</b>
      " "
      <small>{times_of_day[game.bin.ticks % ticks_per_day]}</small>
    </p>
    <button on.click={clock.wait_days(1)}><Icon name={icons.step_forward}/>"Wait a day"</button>
    <button on.click={clock.wait_days(7)}><Icon name={icons.fast_forward}/>"Wait a week"</button>
    <button
      class="icon"
      aria-label="Pause"
      disabled={not clock.is_running}
      on.click={clock.pause()}
    >
      <Icon name={icons.pause}/>
    </button>
  </div>
}
