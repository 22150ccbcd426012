// The page: a kitchen on the left, the bin in the middle, and what's going on in it on the right.
import widgets/dialog
import widgets/toasts
import ./books { Books }
import ./calendar { Calendar }
import ./inspector { Inspector }
import ./kitchen { Kitchen }
import ./scene { Scene }
import ./tray { BottomTray }
import ./windowsill { Progress, Windowsill }

view Page() {
  <div class="room light">
    <header class="masthead">
      <hgroup>
        <h1>"The Worms Move Upstairs"</h1>
        <p>"Feed the top of the bin to coax everyone out of the bottom tray. Then harvest it."</p>
      </hgroup>
      <Progress/>
      <Calendar/>
    </header>
    <main>
      <div class="bench">
        <Kitchen/>
        <section class="stage" aria-label="The bin"><Scene/></section>
        <div class="notes"><BottomTray/><Inspector/></div>
      </div>
      <Windowsill/>
      <Books/>
    </main>
    <dialog.ConfirmDialog/>
    <toasts.ToastList/>
  </div>
}
