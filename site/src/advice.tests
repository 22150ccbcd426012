import ./dinner { Dinner }
import ./helpers { new_house, pass_days, pass_ticks, serve_handfuls }
import ./kinds { Kind }
import ./menu

fn advice_for(bin: Bin) -> Text { advise(Home(bin), bin.survey()) }

test "a player who does just as advised gets a three-star harvest" {
  var bin = menu.opening()
  while not advice_for(bin).starts_with("Everyone") and bin.day() < 60 {
    if advice_for(bin).contains("Serve") { bin.serve(menu.dinners[bin.meals.size - 6], 2) }
    pass_days(edit bin, 1)
  }

  expect bin.harvest().stars() == 3
}

test "the last cocoon hatches in the day before the date that's given" {
  var bin = menu.opening()
  bin.serve(menu.roast, 2)
  pass_days(edit bin, 5)
  day = last_hatching(bin) else panic("there are no cocoons")
  while bin.day() < day {
    expect bin.bottom_tray().cocoons > 0
    pass_days(edit bin, 1)
  }

  expect bin.bottom_tray().cocoons == 0
}

test "a lone tray, a bad pocket and an empty bin each get their own advice" {
  var bin = menu.opening()
  _ = bin.harvest()
  expect advice_for(bin) == "Upstairs is still empty. Serve 3 more dinners to start filling it."

  bin = menu.opening()
  bin.serve(menu.fruit_salad, 2)
  pass_days(edit bin, 3)
  expect advice_for(bin).starts_with("Worms shun")
  expect advice_for(Bin(menu.roast, 0)).starts_with("No worms are left")
}

test "all through a game, what the advice says about the bin is true" {
  var heard = Set<Text>()
  for ticks_apart in [8, 12, 16] {
    var bin = menu.opening()
    for tick in 0..200 {
      (said, tray) = (advice_for(bin), bin.bottom_tray())
      heard.add(said.first_bytes(8))
      is_empty = tray.worms + tray.cocoons == 0
      expect said.starts_with("Everyone") == (bin.can_harvest() and is_empty and tray.is_ripe())
      if said.starts_with("Nobody's") { expect is_empty and not tray.is_ripe() }
      if said.starts_with("There's no room") { expect bin.room() == 0 }
      if said.contains("Serve") { expect bin.room() > 0 }
      if said.starts_with("Everyone") { _ = bin.harvest() }
      if tick % ticks_apart == 0 and bin.room() > 0 {
        bin.serve(menu.dinners[tick / ticks_apart % 4], 2)
      }

      bin.tick()
    }
  }

  for start in ["Everyone", "Nobody's", "There's ", "The scen"] { expect heard.has(start) }
}

test "with a lone tray and an empty pail, the advice is to wait for the next dinner" {
  var kept = new_house(menu.roast)
  kept.harvest()
  expect advise(kept, kept.bin.survey()).contains("Serve 3 more times")
  serve_handfuls(edit kept, menu.roast.caddy)
  pass_ticks(edit kept, ticks_per_day)
  expect kept.is_pail_empty()
    and advise(kept, kept.bin.survey())
      == "Upstairs is still empty, and so is the pail. Wait for the next dinner's scraps."
}

test "however the pail is emptied, the advice never says to serve from it then" {
  (ticks_apart, is_hasty) = (each(5, 12, 23), each(true, false))
  var kept = new_house(each(menu.roast, menu.picnic)), times_empty = 0
  for tick in 0..160 {
    waiting = kept.house?.pail.waiting.map(item => item.kind) else []
    if waiting.is_empty() {
      times_empty += 1
      expect not advise(kept, kept.bin.survey()).lower_ascii().contains("serve")
    }

    if kept.bin.can_harvest() and (is_hasty or kept.bin.room() == 0) { kept.harvest() }
    if tick % ticks_apart == 0 and kept.bin.refusal(waiting.size) is none {
      serve_handfuls(edit kept, waiting)
    }

    kept.tick()
  }

  expect times_empty > 0
}

const shunned = "Worms shun a bad pocket, so its food is rotting uneaten."

test "the advice about a bad pocket names just the cures that it would take" {
  (dinner, middle, expected) = each(
    (menu.fruit_salad, 2, "Pick one that's airless, and tuck in paper."),
    (menu.lemon_tart, 2, "Pick one that's sour, and tuck in eggshell."),
    (menu.breakfast, 2, "Give it time to recover."),
    (
      Dinner { name: "Melons", caddy: List.filled(16, Kind.melon) },
      0,
      "Pick one, and tuck in paper if it's airless, or eggshell if sour.",
    ),
  )
  var bin = menu.opening()
  bin.serve(dinner, middle)
  pass_days(edit bin, 2)
  expect advice_for(bin) == "{shunned} {expected}"
}

test "in a house, the advice about a bad pocket names just the cures that can be tucked in" {
  set_time_limit(120s)
  var heard = Set<Text>()
  for first in [menu.picnic, menu.omelette, menu.lemon_tart] {
    var kept = new_house(first)
    for tick in 0..160 {
      rest = kept.house?.pail.waiting.map(item => item.kind) else []
      if tick % 12 == 0 and kept.bin.room() > 0 {
        serve_handfuls(
          edit kept,
          rest.filter(kind => tick % 48 == 0 or kind is not :paper | :eggshell),
        )
      }

      said = advise(kept, kept.bin.survey())
      if tick % 4 == 0 and said.strip_prefix(shunned) is some(remedy) {
        heard.add(remedy)
        for cure in Cure.all {
          var tried = copy kept
          is_taken = kept.bin.span().spots().any(spot => tried.tuck_in(cure, spot))
          expect remedy.contains(cure.kind.name) == is_taken
        }
      }

      if kept.bin.room() == 0 { kept.harvest() }
      kept.tick()
    }
  }

  expect heard.size == 4
}
