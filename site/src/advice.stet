// What a seasoned keeper would say to do next.
import ./bin as bins { Bin, ticks_per_day }
import ./climate { Cure }
import ./grid { layers_per_tray }
import ./home { Home }
import ./survey { Survey }
import ./words

// A meal's scent has mostly faded after this many days.
const days_between_meals = 3

pub fn advise(home: Home, survey: Survey) -> Text {
  bin = home.bin
  tray = bin.bottom_tray()
  layers = bin.layers.size - bin.floor
  if bin.residents.is_empty() {
    return "No worms are left, so scraps will only rot. Start a new bin, at the foot of the page."
  }

  if not bin.can_harvest() {
    if home.is_pail_empty() {
      return "Upstairs is still empty, and so is the pail. Wait for the next dinner's scraps."
    }

    unit = if home.house is none { "more dinner" } else { "more time" }
    needed = (layers_per_tray + 1 - layers).with_noun(unit, "{unit}s")
    return "Upstairs is still empty. Serve {needed} to start filling it."
  }

  if tray.stars() == 3 {
    return "Everyone has moved upstairs. Harvest before anyone wanders back!"
  }

  if not survey.climates.all(climate => climate.is_safe()) {
    return "Worms shun a bad pocket, so its food is rotting uneaten. {remedy(home, survey)}"
  }

  if bin.room() == 0 and tray.worms > 0 {
    return "There's no room for another lure. Wait for a good moment, or accept a few stowaways."
  }

  can_serve = bin.room() > 0 and not home.is_pail_empty()
  if can_serve and bin.day() - bin.last_fed() >= days_between_meals {
    lure = if home.house is none { "a dinner" } else { "from the pail" }
    return "The scent from upstairs is fading. Serve {lure} to draw the worms up."
  }

  if last_hatching(bin) is some(day) {
    return "Cocoons can't be coaxed, so let some days pass. The last of these hatches by {words.date(day)}."
  }

  if tray.worms > 0 {
    return "The stragglers are following their noses. Give them a day or two."
  }

  "Nobody's home, but the last scraps need a few more days."
}

// A cure is only suggested if some pocket would take it right now.
fn remedy(home: Home, survey: Survey) -> Text {
  cures = Cure.all.filter(
    cure => home.has_to_hand(cure) and survey.climates.any(climate => climate.needs(cure))
  )
  match cures {
    [] => "Give it time to recover."
    [only] => "Pick one that's {only.trouble.name}, and tuck in {only.kind.name}."
    else => "Pick one, and tuck in paper if it's airless, or eggshell if sour."
  }
}

// The first day that begins with all of the bottom tray's cocoons hatched.
fn last_hatching(bin: Bin) -> Size? {
  due = try bin.residents
    .filter_map(resident => match resident.stage {
      :cocoon(tick) if bin.span().bottom_tray().has(resident.spot) => some(tick)
      else => none
    })
    .max()
  due / ticks_per_day + 1
}
