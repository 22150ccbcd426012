// What's in a tray, as it would be written on the label of its jar.
import json { Json }
import ./grid { Span }
import ./kinds { Percent }
import ./resident { Resident }
import ./scrap { Mass, Scrap }

// A tray is ripe once this much of it is compost.
pub const ripe_percent = 90

// How much of the compost came from one meal.
pub data Share is Json { meal: Size, compost: Mass }

pub data Harvest is Json {
  day: Size,
  worms: Size,
  cocoons: Size,
  unfinished: Mass,
  shares: List<Share>,
}

pub fn Harvest.compost(self) -> Mass { @shares.sum(share => share.compost) }

// This rounds down, so a tray never looks riper than it is.
pub fn Harvest.ripeness(self) -> Percent {
  if @unfinished == 0 { 100 } else { 100 * @compost() / (@compost() + @unfinished) }
}

pub fn Harvest.is_ripe(self) -> Bool {
  claim result == (100 * @compost() >= 90 * (@compost() + @unfinished))

  @ripeness() >= ripe_percent
}

pub fn Harvest.is_vacant(self) -> Bool { @worms == 0 and @cocoons == 0 }

// There's a star each for no worms, no cocoons and ripe compost.
pub fn Harvest.stars(self) -> Size {
  claim result == 3 - min(@worms, 1) - min(@cocoons, 1) - if @is_ripe() { 0 } else { 1 }

  [@worms == 0, @cocoons == 0, @is_ripe()].count(won => won)
}

pub spec fn compost_from(meal: Int, scraps: [Scrap], tray: Span) -> Int {
  scraps.sum(scrap => if scrap.meal == meal { scrap.compost_lying_in(tray) } else { 0 })
}

// `meals` is how many there have been. Any of them may be on the label, since worms carry compost
// from tray to tray.
pub fn Harvest.new(
  day: Size,
  tray: Span,
  meals: Size,
  scraps: [Scrap],
  residents: [Resident],
) -> Harvest {
  claim result.worms
    == residents.count(resident => tray.has(resident.spot) and resident.stage is :worm)
  claim result.cocoons
    == residents.count(resident => tray.has(resident.spot) and resident.stage is :cocoon(_))
  claim every share in result.shares {
    share.compost > 0 and share.compost == compost_from(share.meal, scraps, tray)
  }

  claim every meal in 0..meals {
    result.shares.count(share => share.meal == meal)
      == if compost_from(meal, scraps, tray) > 0 { 1 } else { 0 }
  }

  claim result.unfinished == scraps.sum(scrap => scrap.food_lying_in(tray))
  claim result.shares.sum(share => share.compost)
    == scraps.sum(scrap => if scrap.meal < meals { scrap.compost_lying_in(tray) } else { 0 })

  var worms = 0, cocoons = 0
  for resident in residents {
    if not tray.has(resident.spot) { continue }
    if resident.is_worm() { worms += 1 } else { cocoons += 1 }
  }

  var shares = List<Share>()
  for meal in 0..meals {
    invariant every share in shares { share.meal < meal }
    invariant shares.sum(share => share.compost)
      == scraps.sum(scrap => if scrap.meal < meal { scrap.compost_lying_in(tray) } else { 0 })
    invariant every done in 0..meal {
      shares.count(share => share.meal == done)
        == if compost_from(done, scraps, tray) > 0 { 1 } else { 0 }
    }

    compost = scraps.sum(scrap => if scrap.meal == meal { scrap.compost_in(tray) } else { 0 })

    proof sum_same(
      scraps,
      scrap => if scrap.meal == meal { scrap.compost_in(tray) } else { 0 },
      scrap => if scrap.meal == meal { scrap.compost_lying_in(tray) } else { 0 },
    )
    prove compost == compost_from(meal, scraps, tray)

    if compost > 0 { shares.push(Share { meal, compost }) }
  }

  Harvest { day, worms, cocoons, unfinished: scraps.sum(scrap => scrap.food_in(tray)), shares }
}
