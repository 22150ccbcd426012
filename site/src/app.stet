// The page: a kitchen on the left, the bin in the middle, and what's going on in it on the right.
import widgets/dialog
import widgets/toasts
import ./bin { Bin }
import ./books { Books }
import ./calendar { Calendar }
import ./game
import ./inspector { Inspector }
import ./kitchen { Kitchen }
import ./new_bin { GamePicker }
import ./scene { Scene }
import ./tray { BottomTray, confirm_early }
import ./windowsill { Progress, Windowsill }

// Neither of these can be undone, so no handler or task does them without asking.
claim before Bin.harvest(harvested) {
  spec taken = harvested.bottom_tray()
  (taken.worms == 0 and taken.cocoons == 0 and taken.is_ripe())
    or confirm_early(tray: taken) returned true
}

claim before game.start_over(_) { dialog.confirm returned true }

view Page() {
  <div class="room light">
    <header class="masthead">
      <hgroup>
        <h1>"The Worms Move Upstairs"</h1>
        <p>"Feed the top of the bin to coax everyone out of the bottom tray. Then harvest it."</p>
      </hgroup>
      <Progress/>
      <Calendar/>
    </header>
    <main>
      if game.has_lost_save {
        <p class="verdict bad" role="alert">
          "Your saved bin couldn't be read, so this is a new one."
        </p>
      }
      <div class="bench">
        <Kitchen/>
        <section id="stage" class="stage" aria-label="The bin"><Scene/></section>
        <div class="notes"><BottomTray/><Inspector/></div>
      </div>
      <Windowsill/>
      <Books/>
    </main>
    <footer>
      <p>"Your bin is saved in this browser, and no time passes while you're away."</p>
      <button on.click={new_bin.open()}>"Start a new bin"</button>
    </footer>
    <GamePicker/>
    <dialog.ConfirmDialog/>
    <toasts.ToastList/>
  </div>
}
