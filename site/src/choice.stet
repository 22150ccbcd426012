// How a worm picks where to go next.
import ./climate { Climate }
import ./grid { Spot, steps_between }
import ./noise
import ./survey { Survey }

// Worms aren't perfect judges. One may misjudge a pocket by up to this much comfort, out of 1000.
const whim = 40

// The pocket that a worm at `here` likes best, out of its own and the ones next to it.
pub fn choose(survey: Survey, here: Spot, seed: Int) -> Spot {
  require survey.span.has(here)
  spec nearby = survey.span.neighbors(here)
  spec chosen = survey.climate(result)
  claim survey.span.has(result) and steps_between(here, result) <= 1
  claim survey.climate(here).comfort() <= chosen.comfort() + whim
  claim every other in nearby { survey.climate(other).comfort() <= chosen.comfort() + whim }

  // No meal is so tempting that a worm would go into harm for it, or stay there with a way out.
  claim if survey.climate(here).is_safe() { chosen.is_safe() }
  claim every other in nearby {
    if survey.climate(other).is_safe() { chosen.is_safe() }
  }

  var best = here, best_score = judge(survey.climate(here), seed, 0)
  neighbors = survey.span.neighbors(here)
  for index, other in neighbors {
    invariant best_score <= survey.climate(best).comfort() + whim
    invariant every seen in neighbors[..index] { survey.climate(seen).comfort() <= best_score }

    score = judge(survey.climate(other), seed, index + 1)
    if score > best_score { (best, best_score) = (other, score) }
  }

  best
}

fn judge(climate: Climate, seed: Int, salt: Int) -> Int {
  claim climate.comfort() <= result <= climate.comfort() + whim

  climate.comfort() + noise.roll(seed, salt, whim + 1)
}
