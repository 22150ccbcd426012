import ./menu

fn advice_for(bin: Bin) -> Text { advise(bin, bin.survey()) }

fn pass_day(edit bin: Bin) {
  for _ in 0..ticks_per_day { bin.tick() }
}

test "a player who does just as advised gets a three-star harvest" {
  var bin = menu.opening()
  while not advice_for(bin).starts_with("Everyone") and bin.day() < 60 {
    if advice_for(bin).contains("Serve") { bin.serve(menu.dinners[bin.meals.size - 6], 2) }
    pass_day(edit bin)
  }

  expect bin.harvest().stars() == 3
}

test "the last cocoon hatches in the day before the date that's given" {
  var bin = menu.opening()
  bin.serve(menu.dinners[0], 2)
  for _ in 0..5 { pass_day(edit bin) }
  day = last_hatching(bin) else panic("there are no cocoons")
  while bin.day() < day {
    expect bin.bottom_tray().cocoons > 0
    pass_day(edit bin)
  }

  expect bin.bottom_tray().cocoons == 0
}

test "a lone tray, a bad pocket and an empty bin each get their own advice" {
  var bin = menu.opening()
  _ = bin.harvest()
  expect advice_for(bin) == "Upstairs is still empty. Serve 3 more dinners to start filling it."

  bin = menu.opening()
  bin.serve(menu.dinners[8], 2)
  for _ in 0..3 { pass_day(edit bin) }
  expect advice_for(bin).starts_with("Worms shun")
  expect advice_for(Bin(menu.dinners[0], 0)).starts_with("No worms are left")
}

test "all through a game, what the advice says about the bin is true" {
  var heard = Set<Text>()
  for ticks_apart in [8, 12, 16] {
    var bin = menu.opening()
    for tick in 0..200 {
      (said, tray) = (advice_for(bin), bin.bottom_tray())
      heard.add(said.first_bytes(8))
      is_empty = tray.worms + tray.cocoons == 0
      expect said.starts_with("Everyone") == (bin.can_harvest() and is_empty and tray.is_ripe())
      if said.starts_with("Nobody's") { expect is_empty and not tray.is_ripe() }
      if said.starts_with("There's no room") { expect bin.room() == 0 }
      if said.contains("Serve") { expect bin.room() > 0 }
      if said.starts_with("Everyone") { _ = bin.harvest() }
      if tick % ticks_apart == 0 and bin.room() > 0 {
        bin.serve(menu.dinners[tick / ticks_apart % 4], 2)
      }

      bin.tick()
    }
  }

  for start in ["Everyone", "Nobody's", "There's ", "The scen"] { expect heard.has(start) }
}
