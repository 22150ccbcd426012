// The page: a kitchen on the left, the bin in the middle, and what's going on in it on the right.
import widgets/dialog
import widgets/toasts
import ./bin { Bin }
import ./books { Books }
import ./calendar { Calendar }
import ./game
import ./inspection
import ./inspector { Inspector }
import ./kitchen { Kitchen }
import ./plan
import ./scene { Scene }
import ./tray { BottomTray, confirm_early }
import ./windowsill { Progress, Windowsill }

// Neither of these can be undone, so no handler or task does them without asking.
claim before Bin.harvest(harvested) {
  spec taken = harvested.bottom_tray()
  (taken.worms == 0 and taken.cocoons == 0 and taken.is_ripe())
    or confirm_early(tray: taken) returned true
}

claim before game.start_over() { dialog.confirm returned true }

fn start_over() {
  game.pause()
  detail = "This bin, its worms and its jars will be gone for good."
  if await dialog.confirm(
    "Start a new bin?",
    detail: detail,
    accept: "Start over",
    is_destructive: true,
  ) {
    game.start_over()
    plan.choose_recipe(0)
    inspection.clear()
  }
}

view Page() {
  <div class="room light">
    <header class="masthead">
      <hgroup>
        <h1>"The Worms Move Upstairs"</h1>
        <p>"Feed the top of the bin to coax everyone out of the bottom tray. Then harvest it."</p>
      </hgroup>
      <Progress/>
      <Calendar/>
    </header>
    <main>
      if game.has_lost_save {
        <p class="verdict bad" role="alert">
          "Your saved bin couldn't be read, so this is a new one."
        </p>
      }
      <div class="bench">
        <Kitchen/>
        <section id="stage" class="stage" aria-label="The bin"><Scene/></section>
        <div class="notes"><BottomTray/><Inspector/></div>
      </div>
      <Windowsill/>
      <Books/>
    </main>
    <footer>
      <p>"Your bin is saved in this browser, and no time passes while you're away."</p>
      <button on.click={await start_over()}>"Start a new bin"</button>
    </footer>
    <dialog.ConfirmDialog/>
    <toasts.ToastList/>
  </div>
}
