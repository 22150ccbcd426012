// The jars that have been harvested, and the tomato plant that they feed.
import ./game
import ./garden { tomato_needs }
import ./jar { Jar, JarLabel }
import ./tomato { Tomato }
import ./words

live harvested = garden.compost_in(game.bin.jars)
live growth = min(1.0, F64(@harvested) / F64(tomato_needs))

pub view Progress() {
  <a class="progress" href="#windowsill">
    <span>
      "Compost for the tomato: " <b>"{words.grams(@harvested)} of {words.grams(tomato_needs)}"</b>
    </span>
    <span class="track"><span style.width="{100.0 * @growth}%"></span></span>
  </a>
}

pub view Windowsill() {
  var open_jar: Size? = none

  <section id="windowsill" class="windowsill">
    <h2>"The windowsill"</h2>
    <p class="story">
      if garden.winning_jars(game.bin.jars) is some(jars) {
        {garden.victory(jars, thrown_out: game.win?.thrown_out)}
      } else if game.bin.jars.is_empty() {
        "This seedling needs {words.grams(tomato_needs)} of compost to bear fruit. Your jars will stand beside it."
      } else {
        "The tomato needs {words.grams(tomato_needs - @harvested)} more. Pick a jar to read its label."
      }
    </p>
    <div class="sill">
      <div class="plant"><Tomato growth={@growth}/></div>
      for number, jar in game.bin.jars key number {
        <button class="plain" aria-label="Read jar {number + 1}" on.click={@open_jar = number}>
          <Jar harvest={jar}/>
        </button>
      }
    </div>
  </section>
  if @open_jar is some(number) { <JarLabel number={number} on.close={@open_jar = none}/> }
}
