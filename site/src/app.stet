// The page: a kitchen on the left, the bin in the middle, and what's going on in it on the right.
import ./calendar { Calendar }
import ./kitchen { Kitchen }
import ./scene { Scene }

view Page() {
  <div class="room dark">
    <header class="masthead">
      <hgroup>
        <h1>"The Worms Move Upstairs"</h1>
        <p>"Feed the top of the bin to coax everyone out of the bottom tray. Then harvest it."</p>
      </hgroup>
      <Calendar/>
    </header>
    <main>
      <div class="bench">
        <Kitchen/>
        <section class="stage" aria-label="The bin"><Scene/></section>
      </div>
    </main>
  </div>
}
