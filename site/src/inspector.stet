// The panel for looking closer.
import ./bin { days_to_hatch }
import ./details { LayerMeals, MealDetails, PocketDetails }
import ./inspection
import ./picture/colors { hex }
import ./picture/lens { Lens }

pub view Inspector() {
  // A cure's button goes once it has worked, and then the panel takes the focus.
  <section class="panel inspector" aria-label="Look closer" tabindex="-1">
    <h2>"Look closer"</h2>
    <div class="lenses" role="group" aria-label="Tint the pockets by">
      for choice in Lens.all {
        <button
          class="small"
          aria-pressed={inspection.lens == choice}
          on.click={inspection.toggle_lens(choice)}
        >
          {choice.label}
        </button>
      }
    </div>
    if inspection.lens is some(chosen) { <Scale chosen={chosen}/> }
    match inspection.subject {
      some(:pocket(spot)) => <PocketDetails spot={spot}/>
      some(:meal(meal, layer)) => {
        <LayerMeals layer={layer} chosen={meal}/>
        <MealDetails number={meal}/>
      }
      none => <Key/>
    }
  </section>
}

view Key() {
  <ul class="key">
    <li>"Worms tunnel from pocket to pocket, toward moisture, air and food."</li>
    <li>"The yellow beads are cocoons. They hatch where they lie, after {days_to_hatch} days."</li>
    <li>
      <b>"Pick a pocket"</b>
      " to take its readings, or "
      <b>"a dated tag"</b>
      " to see where that dinner went."
    </li>
  </ul>
}

view Scale(chosen: Lens) {
  (from, to) = (hex(chosen.from), hex(chosen.to))

  <p
    class="scale"
    style.--from="rgb({from.red} {from.green} {from.blue})"
    style.--to="rgb({to.red} {to.green} {to.blue})"
  >
    <span>{chosen.low}</span>
    <span class="ramp"></span>
    <span>{chosen.high}</span>
  </p>
}
