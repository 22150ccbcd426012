import ./menu

fn advice_for(bin: Bin) -> Text { advise(bin, bin.survey()) }

fn pass_day(edit bin: Bin) {
  for _ in 0..ticks_per_day { bin.tick() }
}

test "a player who does just as advised gets a three-star harvest" {
  var bin = menu.opening()
  while not advice_for(bin).starts_with("Everyone") and bin.day() < 60 {
    if advice_for(bin).contains("Serve") { bin.serve(menu.dinners[bin.meals.size - 6], 2) }
    pass_day(edit bin)
  }

  expect bin.harvest().stars() == 3
}

test "the last cocoon hatches in the day before the date that's given" {
  var bin = menu.opening()
  bin.serve(menu.dinners[0], 2)
  for _ in 0..5 { pass_day(edit bin) }
  day = last_hatching(bin) else panic("there are no cocoons")
  while bin.day() < day {
    expect bin.bottom_tray().cocoons > 0
    pass_day(edit bin)
  }

  expect bin.bottom_tray().cocoons == 0
}

test "a lone tray, a bad pocket and an empty bin each get their own advice" {
  var bin = menu.opening()
  _ = bin.harvest()
  expect advice_for(bin) == "Upstairs is still empty. Serve 3 more dinners to start filling it."

  bin = menu.opening()
  bin.serve(menu.dinners[8], 2)
  for _ in 0..3 { pass_day(edit bin) }
  expect advice_for(bin).starts_with("Worms shun")
  expect advice_for(Bin(menu.dinners[0], 0)).starts_with("No worms are left")
}
