// Works out every pocket's climate from what's in it and around it. Nothing here is stored between
// ticks, so a climate can't drift away from the scraps that cause it.
import ./climate { Climate, neutral_ph, room_temperature }
import ./grid { Span, Spot, columns }
import ./kinds { Kind, Percent }
import ./noise
import ./scrap { Mass, Portion, Scrap, gram }

const compost_wetness = 70

// A gram of eggshell cancels this much acid.
const shell_strength = 25

// The part of one scrap that's in a pocket. `scrap` is that scrap's place in the bin's list.
pub data Morsel { scrap: Size, kind: Kind, meal: Size, portion: Portion }

pub data Pocket { morsels: List<Morsel> = [], worms: Int = 0 }

pub fn Pocket.mass(self) -> Mass { @morsels.sum(morsel => morsel.portion.mass()) }

pub fn Pocket.soft(self) -> Mass { @morsels.sum(morsel => morsel.portion.soft) }

pub fn Pocket.compost(self) -> Mass { @morsels.sum(morsel => morsel.portion.compost) }

// How much of each meal is here, with the most first.
pub fn Pocket.by_meal(self) -> List<(Size, Mass)> {
  var masses = Map<Size, Mass>()
  for morsel in @morsels {
    masses.get_or_insert(morsel.meal, 0) += morsel.portion.mass()
  }

  masses.map((meal, mass) => (meal, mass)).sorted_by(((_, mass)) => -mass)
}

// Draws one of the pocket's scraps by lot. It's none if nothing there has any weight.
pub fn Pocket.pick(self, seed: Int, weight: fn(Morsel) -> Int) -> Size? {
  total = @morsels.sum(morsel => weight(morsel))
  if total <= 0 { return none }
  var ticket = noise.roll(seed, 20, total)
  for morsel in @morsels {
    ticket -= weight(morsel)
    if ticket < 0 { return morsel.scrap }
  }

  none
}

// What a pocket's contents give off, each in the units of Kind's column, times grams.
data Output { heat: Int = 0, acid: Int = 0, lure: Int = 0, loft: Int = 0, wetness: Int = 0 }

fn Pocket.output(self) -> Output {
  // A little damp bedding is assumed, so that an empty pocket has a moisture too.
  var heat = 0, acid = 0, lure = 0, loft = 0, water = 55 * gram, mass = gram
  for morsel in @morsels {
    (kind, portion) = (morsel.kind, morsel.portion)
    heat += portion.soft * kind.heat
    acid += portion.soft * kind.acid
    if kind == :eggshell { acid -= portion.food() * shell_strength }
    lure += portion.soft * kind.lure

    // A scrap props a pocket open while it's firm, and only packs it shut once it's soft.
    loft += kind.loft * (if kind.loft > 0 { portion.food() } else { portion.soft })
    water += portion.food() * kind.wetness + portion.compost * compost_wetness
    mass += portion.mass()
  }

  Output {
    heat: heat / gram,
    acid: acid / gram,
    lure: lure / gram,
    loft: loft / gram,
    wetness: water / mass,
  }
}

// The two lists are in the order of `span.spots()`.
pub data Survey { span: Span, pockets: List<Pocket>, climates: List<Climate> }

pub fn Survey.pocket(self, spot: Spot) -> read Pocket { @pockets[@span.index_of(spot)] }

pub fn Survey.climate(self, spot: Spot) -> Climate { @climates[@span.index_of(spot)] }

// `worms` has the address of each worm.
pub fn Survey.new(span: Span, scraps: [Scrap], worms: [Spot]) -> Survey {
  claim result.span == span

  pockets = fill_pockets(span, scraps, worms)
  outputs = pockets.map(pocket => pocket.output())
  scents = trace_scents(span, outputs)
  climates = span.spots().map(spot => {
    index = span.index_of(spot)
    (pocket, output) = (pockets[index], outputs[index])
    depth = span.top - 1 - spot.layer
    nearby = span.neighbors(spot).map(other => outputs[span.index_of(other)])
    heat_nearby = nearby.sum(other => other.heat)
    wetness = (2 * output.wetness + nearby.sum(other => other.wetness)) / (2 + nearby.size)
    acid_above = if depth > 0 { max(0, outputs[index + columns].acid) } else { 0 }
    Climate {
      moisture: percent(wetness + depth),
      air: percent(88 - depth - pocket.soft() / (4 * gram) + output.loft / 11),
      food: appeal(output.lure, pocket.worms, scents[index]),
      temperature: room_temperature + (output.heat + heat_nearby / 3) / 75,
      ph: max(30, neutral_ph - max(0, output.acid + acid_above / 4) / 40),
    }
  })

  Survey { span, pockets, climates }
}

fn fill_pockets(span: Span, scraps: [Scrap], worms: [Spot]) -> List<Pocket> {
  var pockets = List.filled((span.top - span.floor) * columns, Pocket {})
  for index, scrap in scraps {
    for spot, portion in scrap.portions {
      morsel = Morsel { scrap: index, kind: scrap.kind, meal: scrap.meal, portion }
      pockets[span.index_of(spot)].morsels.push(morsel)
    }
  }

  for spot in worms { pockets[span.index_of(spot)].worms += 1 }
  pockets
}

// Juices seep down from soft food, fading and spreading as they go. This trail is what lets a meal
// at the top coax a worm that's several layers below it.
fn trace_scents(span: Span, outputs: [Output]) -> List<F64> {
  var scents = List.filled(outputs.size, 0.0)
  for layer in reverse span.floor..span.top - 1 {
    for column in 0..columns {
      seepage = [max(0, column - 1), column, column, min(columns - 1, column + 1)].sum(source => {
        above = span.index_of(Spot { layer: layer + 1, column: source })
        F64(outputs[above].lure) * 0.3 + scents[above] * 0.68
      })

      scents[span.index_of(Spot { layer, column })] = seepage / 4.0
    }
  }

  scents
}

// Food counts for less when many mouths share it, and the first taste counts for most.
fn appeal(lure: Int, worms: Int, scent: F64) -> Percent {
  strength = F64(lure) * 3.0 / F64(3 + worms) + scent
  (18.0 * (1.0 + strength / 1.5).ln()).to_int_clamped(0, 100)
}

fn percent(value: Int) -> Percent { value.clamp(0, 100) }
