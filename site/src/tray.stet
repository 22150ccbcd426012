// The panel that counts who's in the bottom tray, and harvests it.
import icons { Icon }
import widgets/dialog
import ./advice
import ./clock
import ./game
import ./harvest { Harvest, ripe_percent }
import ./jar { JarLabel }
import ./words

pub view BottomTray() {
  var fresh_jar: Size? = none

  action harvest() {
    skip if running

    clock.pause()
    tray = copy game.tray
    if tray.stars() < 3 and not await confirm_early(tray) { return }
    @fresh_jar = game.harvest(tray)
  }

  <section class="panel tray" aria-label="The bottom tray">
    <h2>"The bottom tray"</h2>
    <dl class="goals">
      <Goal label="Worms" figure="{game.tray.worms}" aim="aim for 0" is_met={game.tray.worms == 0}/>
      <Goal
        label="Cocoons"
        figure="{game.tray.cocoons}"
        aim="aim for 0"
        is_met={game.tray.cocoons == 0}
      />
      <Goal
        label="Compost"
        figure="{game.tray.ripeness()}%"
        aim="aim for {ripe_percent}%"
        is_met={game.tray.is_ripe()}
      />
    </dl>
    <p class="verdict advice" class.good={game.is_tray_ready}>
      {advice.advise(game.home, game.survey)}
    </p>
    <button
      class.primary={game.is_tray_ready}
      disabled={not game.bin.can_harvest()}
      on.click={harvest()}
    >
      <Icon name={icons.shovel}/>
      "Harvest {words.grams(game.tray.compost())}"
    </button>
  </section>
  if @fresh_jar is some(number) { <JarLabel number={number} on.close={@fresh_jar = none}/> }
}

pub fn confirm_early(tray: Harvest) -> Bool {
  claim if result { dialog.confirm returned true }

  loss = "{words.residents(tray.worms, tray.cocoons)} would leave the bin with it, for good."
  detail = if tray.is_vacant() {
    "Nobody is in it, but it's only {tray.ripeness()}% compost."
  } else if tray.is_ripe() {
    loss
  } else {
    "{loss} The tray is only {tray.ripeness()}% compost."
  }

  await dialog.confirm(
    "Harvest this tray already?",
    detail: detail,
    accept: "Harvest anyway",
    decline: "Leave it",
  )
}

view Goal(label: Str, figure: Str, aim: Str, is_met: Bool) {
  <div class.met={is_met}>
    <dt>{label}</dt>
    <dd class="figure">{figure}</dd>
    <dd class="aim">
      if is_met { "★ Done" } else { {aim} }
    </dd>
  </div>
}
