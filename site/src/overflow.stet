// What the page says about a pail that's about to overflow.
import widgets/toasts
import ./game
import ./words

pub live news = match game.home.next_overflow() {
  [] => "The next dinner would fit, with nothing thrown out."
  lost => "The next dinner would throw out {words.handfuls(lost.map(item => item.kind))}."
}

live warning: Text? = if game.home.is_last_chance() {
  "The pail is about to overflow. {@news}"
} else {
  none
}

var warning_shown: Text? = none

// Only a toast with a button can be taken down early, which is done by stopping its caller.
pub action warn() {
  restart if running

  @warning_shown = @warning
  text = copy (@warning else return)
  if await toasts.show_with_button(text, "See the pail", kind: :warning) {
    Window.scroll_to("pail")
  }
}

// Any move may put the warning out of date, in this tab or another.
task take_down_old_warning {
  run while warn.running and @warning_shown != @warning

  warn.stop()
}
