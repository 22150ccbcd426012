// The pail, and the dinners that are on their way to it.
import browser
import ./cooking
import ./game
import ./home { House }
import ./overflow
import ./pail { capacity }
import ./picture/pail as pail_picture
import ./words

pub view Household(house: House) {
  live kinds = house.pail.waiting.map(item => item.kind)
  live doomed = game.home.next_overflow().size
  live contents = if @kinds.is_empty() { "nothing" } else { words.handfuls(@kinds) }

  fn draw(canvas: HTMLCanvasElement) {
    pen = canvas.get_context("2d") else return
    pail_picture.draw_pail(pen, @kinds, @doomed)
  }

  <div id="pail" class="household">
    <figure class="pail">
      <canvas
        key={(@kinds, @doomed)}
        width={3.0 * pail_picture.width}
        height={3.0 * pail_picture.height}
        role="img"
        aria-label="The pail holds {@contents}"
        on.mount={draw(element)}
      ></canvas>
      <figcaption>"The pail: " <b>"{@kinds.size} of {capacity}"</b></figcaption>
    </figure>
    <h3 id="upcoming">"The next dinners"</h3>
    <ol class="upcoming" aria-labelledby="upcoming">
      for (day, dinner) in cooking.upcoming(game.bin.day(), house.first) key day {
        <li>
          <b>{dinner.name}</b>
          " "
          <span class="date">{words.date(day)}</span>
          " "
          <small>{words.handfuls(dinner.caddy)}</small>
        </li>
      }
    </ol>
  </div>
  <p class="verdict overflow" class.bad={@doomed > 0}>{overflow.news}</p>
}
