// These tests hold the game's balance, so that a change to a rate can't quietly spoil it.
import codec
import json
import sha256
import ./harvest { Harvest }

// Serves the dinners in turn, `gap` days apart, and harvests whenever that would earn three stars.
fn perfect_harvests(plan: [Dinner], gap: Int, days: Int) -> List<Harvest> {
  var bin = opening(), harvests = List<Harvest>()
  for day in 0..days {
    if bin.can_harvest() and bin.bottom_tray().stars() == 3 { harvests.push(bin.harvest()) }

    turn = day / gap
    if day % gap == 0 and bin.refusal(soup.caddy.size) is none {
      bin.serve(plan[turn % plan.size], 2 + turn % 2 * 3)
    }

    pass_days(edit bin, 1)
  }

  harvests
}

test "the opening has a ripening tray with residents to coax out, and no trouble" {
  bin = opening()
  tray = bin.bottom_tray()
  expect bin.can_harvest() and bin.refusal(soup.caddy.size) is none
  expect tray.worms > 0 and tray.cocoons > 0 and 80 <= tray.ripeness() < 90
  expect bin.survey().climates.all(climate => climate.is_safe())
}

test "regular meals empty one tray after another" {
  harvests = perfect_harvests([picnic, soup, roast, stir_fry], 4, 80)
  expect harvests.size >= 4 and harvests[0].day <= opening().day() + 14
}

test "waiting is no substitute for feeding, since hungry worms go back down" {
  var bin = opening()
  at_first = bin.bottom_tray().worms
  for _ in 0..40 {
    pass_days(edit bin, 1)
    expect not bin.bottom_tray().is_vacant()
  }

  expect bin.bottom_tray().worms > 2 * at_first
}

test "a feast every night makes less compost than small, regular meals" {
  reckless = perfect_harvests([breakfast, fruit_salad, lemon_tart], 1, 80)
  careful = perfect_harvests([picnic, soup, roast, stir_fry], 4, 80)
  expect reckless.sum(harvest => harvest.compost())
    < careful.sum(harvest => harvest.compost()) * 4 / 5
}

// The digest was taken before there was a second game. It covers every scrap, worm and jar.
test "free play gives the same bin and jars as it always has" {
  var bin = opening()
  for turn in 0..20 {
    if bin.room() == 0 { _ = bin.harvest() }
    bin.serve(Dinner { name: "Mixed", caddy: dinners[turn % 9].caddy.reversed() }, turn % 8)
    pass_days(edit bin, 1 + turn % 4)
  }

  parts = [json.encode(bin.scraps), json.encode(bin.residents), json.encode(bin.jars)]
  expect bin.jars.size == 4 and codec.hex(sha256.sha256(parts.join(""))[..8]) == "92e26a3eca61e42b"
}
